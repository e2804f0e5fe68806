// A feed's folder. This is the only module that writes files.
//
//     public/index.json   the current index
//     public/shards/      the shards
//     retired.json        the ledger of grace periods, which partners don't need
import file_changes
import io
import json
import unix { Process }
import ./grace { Clocks, Ledger }
import ./index { Entry, Index, is_shard_name }
import ./product { Product, ids_ascend }
import ./shard { Shard, describes, file_of, name_for, products_in }

pub type Problem =
  | not_a_feed(folder: Text)
  | other_settings(folder: Text)
  | lost_index(folder: Text)
  | damaged(file: Text, reason: LogLine)

pub Problem is Shown {
  fn text(self) -> LogLine {
    match self {
      :not_a_feed(folder) => "{folder} has no index. To start a feed there, use init"
      :other_settings(folder) => "{folder} is already a feed, with other settings"
      :lost_index(folder) => "{folder} has shards but no index"
      :damaged(file, reason) => "{file} is damaged: {reason}"
    }
  }
}

fn lock_folder(feed: Path) -> Path { "{feed}/" }
fn ledger_file(feed: Path) -> Path { "{feed}/retired.json" }
fn public_folder(feed: Path) -> Path { "{feed}/public" }
fn index_file(feed: Path) -> Path { "{feed}/public/index.json" }
fn shard_folder(feed: Path) -> Path { "{feed}/public/shards" }
fn shard_file(feed: Path, name: Str) -> Path { "{feed}/public/shards/{name}" }

spec fn has_read(file: Path, contents: [u8]) -> Bool {
  any io.read(path, _) returned found { path == file and found == contents }
}

spec fn has_saved(file: Path, contents: [u8]) -> Bool {
  any io.save(path, saved, is_durable) returned _ {
    path == file and saved == contents and is_durable
  }
}

// A feed that no other run can write until this is dropped. Whatever changes a file takes one.
pub type LockedFeed { pub readonly path: Path, lock: io.Lock }

// Waits for other writers. It's an flock, so the kernel releases it however the run ends.
pub fn lock(feed: Path) -> LockedFeed {
  claim if succeeds {
    result.path == feed
      and any io.lock(path, _, is_shared) returned _ { path == lock_folder(feed) and not is_shared }
  }

  held = io.lock(lock_folder(feed)) catch io.Error { reason: :missing, .. } {
    fail Problem.not_a_feed(feed.display())
  }

  LockedFeed { path: feed, lock: held }
}

// Starts a feed with an empty index. It's safe to repeat, and then changes nothing.
pub fn create(feed: Path, empty: Index) {
  // Each level is made by itself, so that it's synced even if a killed run had already made it.
  io.make_folders(feed)
  locked = lock(feed)
  io.make_folders(public_folder(feed))
  io.make_folders(shard_folder(feed))

  if io.exists(index_file(feed)) {
    found = read_index(feed)
    if found.max_shard_bytes != empty.max_shard_bytes or found.grace != empty.grace {
      fail Problem.other_settings(feed.display())
    }

    return io.sync(public_folder(feed))
  }

  // An empty index would tell partners that every product is gone.
  if not io.list_names(shard_folder(feed)).is_empty() { fail Problem.lost_index(feed.display()) }
  save_index(locked, empty)
}

pub fn read_index(feed: Path) -> Index {
  claim if succeeds {
    last io.read(index_file(feed)) returned contents
      and result == json.decode_saved<Index>(contents)
  }

  file = index_file(feed)
  saved = io.read(file) catch io.Error { reason: :missing, .. } {
    fail Problem.not_a_feed(feed.display())
  }

  json.decode_saved<Index>(saved) catch e { fail Problem.damaged(file.display(), "{e}") }
}

fn save_index(feed: LockedFeed, next: Index) {
  claim if succeeds { has_saved(index_file(feed.path), json.encode(next) + "\n") }

  io.save(index_file(feed.path), json.encode(next) + "\n")
}

pub fn read_shard(feed: Path, entry: Entry) -> List<Product> {
  claim if succeeds { ids_ascend(result) and describes(entry, result) }
  claim if succeeds { has_read(shard_file(feed, entry.name), file_of(result)) }

  file = shard_file(feed, entry.name)
  contents = io.read(file)
  products_in(contents, entry) catch damage { fail Problem.damaged(file.display(), damage.message) }
}

// The file appears whole or not at all. One that's there already is left alone, so that the time
// and the ETag that a web server gives it stay the same.
pub fn write_shard(feed: LockedFeed, products: [Product]) -> Entry {
  proved require products.size > 0 and ids_ascend(products)
  claim before io.save(path, contents, _) { path == shard_file(feed.path, name_for(contents)) }
  claim never uses files except [files.read, io.save]

  // The entry describes these products, and names a file that holds just them.
  claim if succeeds { describes(result, products) }
  claim if succeeds {
    named = shard_file(feed.path, result.name)
    has_saved(named, file_of(products)) or has_read(named, file_of(products))
  }

  shard = Shard.of(products)
  file = shard_file(feed.path, shard.entry.name)
  is_there = io.exists(file) and io.read(file) == shard.contents
  if not is_there { io.save(file, shard.contents) }
  shard.entry
}

fn read_ledger(feed: Path) -> Ledger? {
  claim if succeeds and result is some(ledger) {
    last io.read(ledger_file(feed)) returned contents
      and identical(ledger, json.decode_saved<Ledger>(contents))
  }

  // A ledger that's damaged or can't be read isn't taken for a missing one.
  claim if succeeds and result is none {
    io.read(ledger_file(feed)) failed io.Error { reason: :missing, .. }
  }

  file = ledger_file(feed)
  saved = io.read(file) catch io.Error { reason: :missing, .. } { return none }
  json.decode_saved<Ledger>(saved) catch e { fail Problem.damaged(file.display(), "{e}") }
}

fn save_ledger(feed: LockedFeed, ledger: Ledger) {
  claim if succeeds {
    has_saved(ledger_file(feed.path), json.encode(ledger) + "\n")
  }

  io.save(ledger_file(feed.path), json.encode(ledger) + "\n")
}

// Switches partners to the next index, by one rename. The caller has to call `recover` afterward,
// to start the grace period.
pub fn publish(feed: LockedFeed, state: Recovered, next: Index) {
  claim before save_index(_, published) { published == next }
  claim if succeeds { save_index returned _ }
  claim never uses files except [io.sync, save_ledger, save_index]

  // The ledger is saved first, or a crash would make the shards of one of the two indexes look as
  // if never published.
  claim before save_index(_, _) {
    last save_ledger(_, saved) returned _
      and (every shard in state.index.shards {
        next.lists(shard.name) or saved.switching.has(shard.name)
      })
      and every shard in next.shards {
        state.index.lists(shard.name) or saved.switching.has(shard.name)
      }
  }

  // The grace periods of earlier switches go on as they were.
  claim before save_ledger(_, saved) {
    identical(saved.grace_left, state.ledger.grace_left)
      and saved.as_of == state.ledger.as_of
      and every name in state.ledger.switching { saved.switching.has(name) }
  }

  // A power cut can't keep the index and lose the name of one of its shards.
  claim before save_index(_, _) { io.sync(shard_folder(feed.path)) returned _ }

  // A shard that was found there may be from a run that was killed.
  io.sync(shard_folder(feed.path))
  save_ledger(feed, state.ledger.before_switch(state.index, next))
  save_index(feed, next)
}

fn read_clocks() -> Clocks {
  claim last Clock.now returned date and result.date == date
  claim last Process.read_clock(:since_boot) returned nanos
    and result.uptime.micros() == nanos / 1000

  Clocks { date: Clock.now(), uptime: Process.read_clock(:since_boot) / 1000 * 1us }
}

fn remove_shard(feed: LockedFeed, name: Str) {
  claim before io.remove(path, _) { path == shard_file(feed.path, name) }
  claim if succeeds { io.remove returned _ }
  claim never uses files except [io.remove]

  io.remove(shard_file(feed.path, name), durable: false)
}

// A feed as recovery left it.
pub type Recovered {
  pub readonly index: Index,
  pub readonly ledger: Ledger,
  pub readonly removed: Size,
}

// Starts the grace period of the last switch, and removes the shards whose grace is over, those
// that were never published, and half-written files.
pub fn recover(feed: LockedFeed) -> Recovered {
  // It never removes a shard that the index names, or one that has any grace left.
  claim before remove_shard(_, name) {
    last read_index(feed.path) returned current and not current.lists(name)
  }

  claim before remove_shard(_, name) {
    last Ledger.settled returned ledger and not ledger.holds(name)
  }

  // It removes every other shard that it finds.
  claim if succeeds {
    last io.list_names(shard_folder(feed.path)) returned found and every name in found {
      not is_shard_name(name)
        or result.index.lists(name)
        or result.ledger.holds(name)
        or remove_shard(name: name) returned _
    }
  }

  // Grace is counted once, by the index and the clocks that were just read.
  claim Ledger.settled.calls.size <= 1
  claim before Ledger.settled(_, current, now) {
    last read_index(feed.path) returned found
      and found == current
      and last read_clocks returned clocks
      and clocks == now
  }

  // It's counted from the saved ledger. If there's none, every shard starts a new period.
  claim before Ledger.settled(ledger, _, _) {
    last read_ledger(feed.path) returned found
      and if found is some(saved) {
        identical(ledger, saved)
      } else {
        last io.list_names(shard_folder(feed.path)) returned listed
          and every name in listed { not is_shard_name(name) or ledger.switching.has(name) }
      }
  }

  // That count is what's saved and returned.
  claim before save_ledger(_, saved) {
    last Ledger.settled returned ledger and identical(saved, ledger)
  }

  claim if succeeds {
    last read_index(feed.path) returned current
      and result.index == current
      and last save_ledger(_, saved) returned _
      and identical(result.ledger, saved)
  }

  claim never uses files except [
    files.read,
    io.sync,
    remove_shard,
    file_changes.remove_temps,
    save_ledger,
  ]

  // Until the index is synced, a power cut could bring back the one before it.
  claim before read_clocks() { io.sync(public_folder(feed.path)) returned _ }

  current = read_index(feed.path)
  io.sync(public_folder(feed.path))
  now = read_clocks()

  // With no ledger, any shard may have been retired just now.
  names = io.list_names(shard_folder(feed.path)).filter(name => is_shard_name(name))
  saved = read_ledger(feed.path)
  ledger = (saved else Ledger { switching: Set.of(names), as_of: now }).settled(current, now)

  // Files are removed before the ledger is saved, so that this can make room on a full disk.
  live = current.names()
  unneeded = names.filter(name => not live.has(name) and not ledger.holds(name))
  for at, name in unneeded {
    invariant every gone in unneeded[..at] { remove_shard(name: gone) returned _ }

    remove_shard(feed, name)
  }

  for folder in [feed.path, public_folder(feed.path), shard_folder(feed.path)] {
    _ = file_changes.remove_temps(folder)
    io.sync(folder)
  }

  save_ledger(feed, ledger)
  Recovered { index: current, ledger, removed: unneeded.size }
}
