// Finds the files of an index that are missing or damaged.
part of disk

spec fn has_found(feed: Feed, wanted: [u8], bytes: Int) -> Bool {
  any io.Folder.stat(place, name) returned found {
    place == feed.shards
      and name == wanted
      and found is some(file)
      and file.kind == :file
      and file.size == bytes
  }
}

pub spec fn has_found_all(feed: Feed, listing: Index) -> Bool {
  (every shard in listing.shards { has_found(feed, shard.name, shard.bytes) })
    and every step in listing.steps {
      every file in step.files { has_found(feed, file.name, file.bytes) }
    }
}

// Each of these is missing, or has the wrong size.
pub data MissingFiles { files: Set<Text> }

fn has_size(feed: Feed, name: Str, bytes: Size) -> Bool {
  feed.shards.stat(name) is some(file) and file.kind == :file and file.size == bytes
}

// It reads no file's contents, so that a small batch stays fast.
pub fn check_files(feed: Feed, listing: Index) {
  claim if succeeds { has_found_all(feed, listing) }
  claim never uses files except [io.Folder.stat]

  var files = Set<Text>()
  for shard in listing.shards {
    if not has_size(feed, shard.name, shard.bytes) { files.add(feed.shards.name_of(shard.name)) }
  }

  for file in listing.change_files() {
    if not has_size(feed, file.name, file.bytes) { files.add(feed.shards.name_of(file.name)) }
  }

  if not files.is_empty() { fail MissingFiles { files } }
}

fn is_shard_lost(feed: Feed, entry: Entry) -> Bool {
  // A shard that can't be read for any other reason isn't lost.
  claim if succeeds and result {
    io.Folder.read(feed.shards, entry.name) failed io.Error { reason: :missing, .. }
      or io.Folder.read(feed.shards, entry.name, entry.bytes) failed io.Error {
        reason: :too_large,
        ..,
      }
      or any products_in(contents, checked) failed _ {
        checked == entry and has_read(feed.shards, entry.name, contents)
      }
  }

  // One that isn't lost has passed the same test as in `verify`.
  claim if succeeds and not result {
    any products_in(contents, checked) returned _ {
      checked == entry and has_read(feed.shards, entry.name, contents)
    }
  }

  contents = read_bounded(feed, entry.name, entry.bytes) else return true
  _ = products_in(contents, entry) catch _ { return true }
  false
}

fn is_change_file_lost(feed: Feed, file: ChangeFile) -> Bool {
  // As with a shard, one that can't be read for any other reason isn't lost.
  claim if succeeds and result {
    io.Folder.read(feed.shards, file.name, file.bytes) failed io.Error {
      reason: :missing | :too_large,
      ..,
    }
      or any changes_in(contents, checked) failed _ {
        checked == file and has_read(feed.shards, file.name, contents)
      }
  }

  claim if succeeds and not result {
    any changes_in(contents, checked) returned _ {
      checked == file and has_read(feed.shards, file.name, contents)
    }
  }

  contents = read_bounded(feed, file.name, file.bytes) else return true
  _ = changes_in(contents, file) catch _ { return true }
  false
}

// Reads every file of an index, and returns those that are missing or damaged.
pub fn find_lost(feed: Feed, current: Index) -> Lost {
  claim if succeeds {
    every shard in current.shards {
      if result.shards.has(shard) {
        is_shard_lost(entry: shard) returned true
      } else {
        is_shard_lost(entry: shard) returned false
      }
    }
  }

  claim if succeeds {
    every file in current.change_files() {
      result.change_files.has(file.name) or is_change_file_lost(file: file) returned false
    }
  }

  claim if succeeds {
    every name in result.change_files {
      any is_change_file_lost(_, file) returned true { file.name == name }
    }
  }

  var shards = Set<Entry>(), change_files = Set<Text>()
  for shard in current.shards {
    invariant every entry: Entry {
      not shards.has(entry) or is_shard_lost(entry: entry) returned true
    }

    if is_shard_lost(feed, shard) { shards.add(shard) }
  }

  for file in current.change_files() {
    if is_change_file_lost(feed, file) { change_files.add(file.name) }
  }

  Lost { shards, change_files }
}
