// Copies the owner's files from one folder to another, much as `cp -a` does. It follows no link.
import file_details { Opened }
import io
import system { OpenFile }
import unix { FileControl, FileInfo, Metadata }

// Until a copy has its original's permissions, nobody else can read it.
const private_file = 0o600
const private_folder = 0o700

// These hold such things as an SELinux label. As with `cp -a`, one that can't be copied is left
// out.
fn copy_attributes(from: OpenFile, to: OpenFile) {
  :ok(names) = FileInfo.read_attributes(from) else return
  for raw in names {
    if raw.utf8() is some(name) and FileInfo.get_attribute(from, name) is :ok(value) {
      _ = FileControl.set_attribute(to, name, value)
    }
  }
}

// Gives a copy its original's permissions and time, and its owner if this user may. Returns false
// if it would need a group that this user can't give it.
fn copy_details(from: any Opened, to: any Opened) -> Bool {
  if not file_details.copy_permissions(from, to) { return false }

  // A program mustn't come to run as someone else.
  (was, now) = (file_details.metadata_of(from), file_details.metadata_of(to))
  is_same_owner = now.user == was.user and now.group == was.group
  mode = if is_same_owner or was.kind == :folder { was.mode } else { was.mode & 0o777 }
  file_details.set_metadata(to, mode: mode, modified: was.modified)
  true
}

fn copy_file(from: io.Folder, to: io.Folder, name: Str) {
  original = from.open(name)
  duplicate = to.create_new(name, replacing: none, mode: private_file)
  original.read_with(chunk => duplicate.add(chunk))
  copy_attributes(original.handle, duplicate.handle)
  if not copy_details(original, duplicate) { fail original.error(:denied) }
  duplicate.close()
}

// Only root may give a file away.
fn try_to_keep_owner(to: io.Folder, name: Str, was: Metadata) {
  file_details.set_metadata(to, name, user: was.user, group: was.group) catch e {
    if e.reason is not :denied { fail e }
  }
}

// Copies anything but a folder. It fails for a socket or a device.
fn copy_entry(from: io.Folder, to: io.Folder, name: Str, found: Metadata) {
  to.remove(name, durable: false)
  raw = system.raw_name_bytes(name)
  match found.kind {
    :link => {
      made = FileControl.any_link_in(file_details.link_target_in(from, name), to.handle, raw)
      if made is :failed(reason) { fail to.error(name, reason) }
      try_to_keep_owner(to, name, found)
    }
    :pipe => {
      made = FileControl.make_pipe_in(to.handle, raw, private_file)
      if made is :failed(reason) { fail to.error(name, reason) }
      try_to_keep_owner(to, name, found)
      file_details.set_metadata(to, name, mode: found.mode)
    }
    else => copy_file(from, to, name)
  }
}

// Opens the folder to copy one into, which takes the place of anything else with its name.
fn folder_to_fill(to: io.Folder, name: Str) -> io.Folder {
  if file_details.metadata_in(to, name) is some(there) and there.kind == :folder {
    file_details.set_metadata(to, name, mode: there.mode | private_folder)
  } else {
    to.remove(name, durable: false)
    to.make_folders(name, mode: private_folder, durable: false)
  }

  to.subfolder(name)
}

// Copies all that's in and below `from`, over whatever has the same name. `names_to_copy` chooses
// what to take from each folder, given that folder and its copy. Nothing is synced.
pub fn copy_contents(
  from: io.Folder,
  to: io.Folder,
  names_to_copy: fn(io.Folder, io.Folder) -> List<Text> fails io.Error,
) {
  for name in names_to_copy(from, to) {
    found = file_details.metadata_in(from, name) else continue  // It has just been removed.
    if found.kind != :folder {
      copy_entry(from, to, name, found)
      continue
    }

    (original, duplicate) = (from.subfolder(name), folder_to_fill(to, name))
    copy_contents(original, duplicate, names_to_copy)
    copy_attributes(original.handle, duplicate.handle)
    if not copy_details(original, duplicate) { fail from.error(name, :denied) }
  }
}
