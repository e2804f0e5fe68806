// Readies a feed to replace another, by giving it that one's shards, promises and owner's files.
part of disk

// The contents of a shard's file, if it's there and they match its name.
fn intact_copy(feed: Feed, name: Str) -> List<u8>? {
  claim if succeeds and result is some(contents) { name_for(contents) == name }

  contents = feed.shards.read(name) catch io.Error { reason: :missing, .. } { return none }
  if name_for(contents) == name { contents } else { none }
}

// The ledger in a feed's folder. If it's missing or damaged, any shard may have been retired just
// now.
fn salvage_ledger(top: io.Folder, feed: Feed, now: Clocks) -> Ledger {
  saved = read_ledger(top) catch Problem(_) { none }
  saved else Ledger { switching: Set.of(shard_names(feed)), as_of: now }
}

// Readies a feed to take the place of another, whose partners may still be reading `last_index` or
// an earlier one.
pub fn inherit(feed: LockedFeed, replaced: Feed, last_index: Index) {
  // It can't harm an intact shard, since it removes nothing and only saves what a name stands for.
  claim before io.Folder.save(folder, name, contents, _, _) {
    (folder == feed.served.shards and name == name_for(contents))
      or (folder == feed.top and name == ledger_file)
  }

  claim never uses files except [files.read, io.Folder.save, io.Folder.sync]

  // It records all that the other feed owes.
  claim if succeeds { save_ledger returned _ }
  claim before save_ledger(_, saved) {
    last Ledger.owed(_, last_index, _) returned owed
      and every name: Text { period_of(saved.promised, name) >= period_of(owed, name) }
  }

  now = read_clocks()
  ours = salvage_ledger(feed.top, feed.served, now)
  var theirs = salvage_ledger(io.Folder.open_to_read(replaced.path), replaced, now)

  // Each of its shards gets a whole period, since the index that named it may have been lost.
  theirs.switching.extend(shard_names(replaced))
  promised = longest(ours.promised, theirs.owed(last_index, now))
  save_ledger(feed, Ledger { ..ours, promised })

  for name in shard_names(replaced) {
    if intact_copy(feed.served, name) is none and intact_copy(replaced, name) is some(contents) {
      feed.served.shards.save(name, contents)
    }
  }

  // A copy that was found there may be from a run that was killed.
  feed.served.shards.sync()
}

fn is_same_folder(first: io.Folder, second: io.Folder) -> Bool {
  file_details.metadata_of(first).is_same_file(file_details.metadata_of(second))
}

// Whatever isn't the program's is the owner's. `public` and `shards` may be links, so the folders
// that they lead to may turn up anywhere, in either feed.
fn copy_owners_files(feed: LockedFeed, replaced: Feed, source: io.Folder, target: io.Folder) {
  copying.copy_contents(source, target, (from, to) => {
    is_top = is_same_folder(to, feed.top)
    is_public = is_same_folder(to, feed.served.public) or is_same_folder(from, replaced.public)
    is_shards = is_same_folder(to, feed.served.shards) or is_same_folder(from, replaced.shards)
    from.list_names().filter(name => {
      is_programs = (is_top and (name == ledger_file or name == public_name))
        or (is_public and (name == index_file or name == shards_name))
        or (is_shards and is_shard_name(name))
      not is_programs
    })
  })
}

// Copies the owner's files into a feed, from the same places in the one that it replaces.
pub fn inherit_owners_files(feed: LockedFeed, replaced: Feed) {
  copy_owners_files(feed, replaced, io.Folder.open_to_read(replaced.path), feed.top)
  copy_owners_files(feed, replaced, replaced.public, feed.served.public)
  copy_owners_files(feed, replaced, replaced.shards, feed.served.shards)
}
