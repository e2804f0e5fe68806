// Puts one feed's whole folder in the place of another's.
part of disk

pub table Obstacle | message: LogLine {
  link             | "is a link. README.md has other steps for those"
  other_disk       | "is on another file system. Copy it beside the live feed first"
  taken            | "is already there"
  overlap          | "is the other feed, or is inside it"
  fixed_links      | "has a link that only works where it is now"
  no_swap          | "is on a file system that can't swap two folders"
}

// Fails if the feeds aren't two separate trees of folders.
pub fn check_apart(first: Path, second: Path) {
  if io.is_within(first, second) { fail Problem.not_replaced(first.display(), :overlap) }
  if io.is_within(second, first) { fail Problem.not_replaced(second.display(), :overlap) }
}

// Finds most of what would stop `swap`, before the new feed is changed for nothing.
pub fn check_movable(live: Path, next: Path, aside: Path) {
  here = file_details.metadata(live, follow: false) else fail Problem.not_a_feed(live.display())
  there = file_details.metadata(next, follow: false) else fail Problem.not_a_feed(next.display())
  if here.kind == :link { fail Problem.not_replaced(live.display(), :link) }
  if there.kind == :link { fail Problem.not_replaced(next.display(), :link) }
  if there.device != here.device { fail Problem.not_replaced(next.display(), :other_disk) }
  if file_details.metadata(aside, follow: false) is not none {
    fail Problem.not_replaced(aside.display(), :taken)
  }

  check_apart(aside, live)
}

// Whether a partner who goes by this path gets the feed's index and its shards.
fn is_served_at(path: Path, feed: Feed) -> Bool {
  // Access is denied if a link now leads out of the folder.
  {
    leads_to(public_folder(path), feed.public) and leads_to(shard_folder(path), feed.shards)
  } catch io.Error { reason: :denied, .. } {
    false
  }
}

// The next feed is moved aside first. If the swap left the old feed at the next one's path, a run
// that was killed and repeated would bring the old one back.
fn move_in(live: LockedFeed, next: LockedFeed, aside: Path) {
  origin = next.served.path
  io.rename_new(origin, aside)
  if not is_served_at(aside, next.served) {
    fail Problem.not_replaced(origin.display(), :fixed_links)
  }

  if not io.swap(aside, live.served.path) { fail Problem.not_replaced(origin.display(), :no_swap) }
}

// Puts the next feed in the live one's place atomically, and leaves that one at `aside`.
pub fn swap(live: LockedFeed, next: LockedFeed, aside: Path) {
  next.top.sync_tree()
  move_in(live, next, aside) catch e {
    // A swap that failed may still have happened.
    if leads_to(aside, next.top) { io.rename_new(aside, next.served.path) }
    fail e
  }
}
