// The work of `inherit` and `replace`, which put another feed in the place of a live one.
import ./disk
import ./index { Index }
import ./verifying { verify }

// Both commands give the new feed the old one's shards, its promises and its owner's files.
fn bring_along(feed: disk.LockedFeed, replaced: disk.Feed) {
  // It goes by the old feed's own index, if that can be read.
  claim before disk.inherit(_, from, promised) {
    (last disk.read_index(from) returned found and found == promised)
      or disk.read_index(from) failed _
  }

  new_index = disk.read_index(feed.served)

  // A lost or damaged index may be the very reason that a backup is being restored.
  last_index = disk.read_index(replaced) catch disk.Problem(_) {
    grace = new_index.grace
    Log.line("shardfeed: the old index is lost, so its grace period is taken to be {grace}")
    Index.empty(new_index.max_shard_bytes, grace)
  }

  disk.inherit(feed, replaced, last_index)
  disk.inherit_owners_files(feed, replaced)
}

// This is the work of `inherit`. The script in README.md holds the lock of the feed that's
// replaced, until it has changed the link.
pub fn inherit(path: Path, replaced_path: Path) {
  disk.check_apart(path, replaced_path)
  replaced = disk.open(replaced_path)
  bring_along(disk.lock(path), replaced)
}

// This is the work of `replace`. It returns false if the next feed fails `verify`.
pub fn replace_feed(path: Path, next_path: Path, aside: Path) -> Bool {
  // A feed only goes live once it has inherited from the old one, and then passed `verify`.
  claim before verify(_) {
    disk.inherit returned _ and disk.inherit_owners_files returned _
  }

  claim before disk.swap(live, next, _) {
    disk.lock(path) returned live
      and disk.lock(next_path) returned next
      and disk.inherit(next, live.served) returned _
      and disk.inherit_owners_files(next, live.served) returned _
      and verify(next_path) returned true
  }

  claim if succeeds and result { disk.swap returned _ }

  disk.check_apart(path, next_path)  // Or it would wait for its own lock.
  live = disk.lock(path)
  next = disk.lock(next_path)
  disk.check_movable(path, next_path, aside)
  bring_along(next, live.served)
  if not verify(next_path) { return false }
  disk.swap(live, next, aside)
  true
}
