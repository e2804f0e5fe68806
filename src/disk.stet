// A feed's folder. This is the only module that writes files, with the help of ./copying.
//
//     public/index.json   the current index
//     public/shards/      the shards and the change files, which are written and retired alike
//     retired.json        the ledger of grace periods, which partners don't need
import file_changes
import file_details
import io
import json
import unix { Process }
import ./copying
import ./grace { Clocks, Ledger, longest, period_of }
import ./index { ChangeFile, Entry, Index, Lost, is_shard_name }
import ./product { Product, ids_ascend }
import ./shard { Damage, Shard, changes_in, describes, file_of, name_for, products_in }

pub type Problem =
  | not_a_feed(folder: Text)
  | other_settings(folder: Text)
  | lost_index(folder: Text)
  | damaged(file: Text, reason: LogLine)
  | not_replaced(path: Text, Obstacle)

pub table Obstacle | message: LogLine {
  link             | "is a link. README.md has other steps for those"
  other_disk       | "is on another file system. Copy it beside the live feed first"
  taken            | "is already there"
  overlap          | "is the other feed, or is inside it"
  fixed_links      | "has a link that only works where it is now"
  no_swap          | "is on a file system that can't swap two folders"
}

pub Problem is Shown {
  fn text(self) -> LogLine {
    match self {
      :not_a_feed(folder) => "{folder} has no index. To start a feed there, use init"
      :other_settings(folder) => "{folder} is already a feed, with other settings"
      :lost_index(folder) => "{folder} has shards but no index"
      :damaged(file, reason) => "{file} is damaged: {reason}"
      :not_replaced(path, obstacle) => "nothing was replaced, since {path} {obstacle.message}"
    }
  }
}

const ledger_file = "retired.json"
const index_file = "index.json"

fn public_folder(feed: Path) -> Path { "{feed}/public" }
fn shard_folder(feed: Path) -> Path { "{feed}/public/shards" }

spec fn has_read(folder: io.Folder, file: [u8], contents: [u8]) -> Bool {
  any io.Folder.read(place, name, _) returned found {
    place == folder and name == file and found == contents
  }
}

spec fn has_saved(folder: io.Folder, file: [u8], contents: [u8]) -> Bool {
  any io.Folder.save(place, name, saved, _, is_durable) returned _ {
    place == folder and name == file and saved == contents and is_durable
  }
}

spec fn has_found(feed: Feed, wanted: [u8], bytes: Int) -> Bool {
  any io.Folder.stat(place, name) returned found {
    place == feed.shards
      and name == wanted
      and found is some(file)
      and file.kind == :file
      and file.size == bytes
  }
}

pub spec fn has_found_all(feed: Feed, listing: Index) -> Bool {
  (every shard in listing.shards { has_found(feed, shard.name, shard.bytes) })
    and every step in listing.steps {
      every file in step.files { has_found(feed, file.name, file.bytes) }
    }
}

// What partners see of a feed. Its folders are held open, since the path may come to lead to
// another feed at any moment, by a move or a link.
pub type Feed { path: Path, public: io.Folder, shards: io.Folder }

// A feed that no other run can write until this is dropped. Whatever changes a file takes one.
pub type LockedFeed { pub readonly served: Feed, top: io.Folder, lock: io.Lock }

pub fn open(path: Path) -> Feed {
  public = io.Folder.open_to_read(public_folder(path)) catch io.Error { reason: :missing, .. } {
    fail Problem.not_a_feed(path.display())
  }

  Feed { path, public, shards: io.Folder.open_to_read(shard_folder(path)) }
}

fn leads_to(path: Path, folder: io.Folder) -> Bool {
  io.stat(path) is some(found) and folder.stat() is some(held) and found.is_same_file(held)
}

// Waits for other writers. It's an flock, so the kernel releases it however the run ends.
pub fn lock(path: Path, remakes_shard_folder: Bool = false) -> LockedFeed {
  claim if succeeds {
    any io.Folder.lock(folder, _, is_shared) returned _ { folder == result.top and not is_shared }
  }

  claim if succeeds {
    leads_to(path, result.top) returned true
      and leads_to(public_folder(path), result.served.public) returned true
  }

  loop {
    (top, held, public) = {
      top = io.Folder.open_to_edit(path)
      held = top.lock()
      (top, held, io.Folder.open_to_edit(public_folder(path)))
    } catch io.Error { reason: :missing, .. } {
      fail Problem.not_a_feed(path.display())
    }

    if remakes_shard_folder and not public.exists("shards") and public.exists(index_file) {
      public.make_folders("shards")
    }

    shards = io.Folder.open_to_edit(shard_folder(path))

    // If the feed was replaced meanwhile, these may be the folders of two different ones.
    if leads_to(path, top) and leads_to(public_folder(path), public) {
      return LockedFeed { served: Feed { path, public, shards }, top, lock: held }
    }
  }
}

// Starts a feed with an empty index. It's safe to repeat, and then changes nothing.
pub fn create(path: Path, empty: Index) {
  // It never replaces an index, or writes an empty one where there are shards.
  claim before save_index(feed, _) {
    last io.Folder.exists(feed.served.public, index_file) returned false
      and last io.Folder.list_names(feed.served.shards, "") returned names
      and every name in names { not is_shard_name(name) }
  }

  // If it succeeds, there's an index with these settings.
  claim if succeeds {
    save_index(next: empty) returned _ or any read_index(_) returned found {
      found.max_shard_bytes == empty.max_shard_bytes
        and found.grace == empty.grace
        and found.keep_changes == empty.keep_changes
    }
  }

  // It only says that an index is lost if it has found a shard.
  claim if fails Problem.lost_index(_) {
    last io.Folder.list_names returned names and any name in names { is_shard_name(name) }
  }

  claim never uses files except [files.read, io.make_folders, io.Folder.sync, lock, save_index]

  // Each level is made by itself, so that it's synced even if a killed run had already made it.
  for folder in [path, public_folder(path), shard_folder(path)] { io.make_folders(folder) }
  feed = lock(path)

  if feed.served.public.exists(index_file) {
    found = read_index(feed.served)
    if found.max_shard_bytes != empty.max_shard_bytes
        or found.grace != empty.grace
        or found.keep_changes != empty.keep_changes {
      fail Problem.other_settings(path.display())
    }

    return feed.served.public.sync()
  }

  // An empty index would tell partners that every product is gone.
  has_shards = feed.served.shards.list_names().any(name => is_shard_name(name))
  if has_shards { fail Problem.lost_index(path.display()) }
  save_index(feed, empty)
}

pub fn read_index(feed: Feed) -> Index {
  claim if succeeds { result.has_right_state() }
  claim if succeeds {
    last io.Folder.read(feed.public, index_file) returned contents
      and result == json.decode_saved<Index>(contents)
  }

  saved = feed.public.read(index_file) catch io.Error { reason: :missing, .. } {
    fail Problem.not_a_feed(feed.path.display())
  }

  found = json.decode_saved<Index>(saved) catch e {
    fail Problem.damaged(feed.public.name_of(index_file), "{e}")
  }

  if found.flaw() is some(flaw) { fail Problem.damaged(feed.public.name_of(index_file), flaw) }
  found
}

fn save_index(feed: LockedFeed, next: Index) {
  claim if succeeds {
    has_saved(feed.served.public, index_file, json.encode(next) + "\n")
  }

  feed.served.public.save(index_file, json.encode(next) + "\n")
}

pub fn read_shard(feed: Feed, entry: Entry) -> List<Product> {
  claim if succeeds { ids_ascend(result) and describes(entry, result) }
  claim if succeeds { has_read(feed.shards, entry.name, file_of(result)) }

  contents = feed.shards.read(entry.name)
  products_in(contents, entry) catch damage {
    fail Problem.damaged(feed.shards.name_of(entry.name), damage.message)
  }
}

// A file among the shards, unless it's missing or longer than it should be. Junk may be of any
// size.
fn read_bounded(feed: Feed, name: Str, bytes: Size) -> List<u8>? {
  claim if succeeds and result is some(contents) { has_read(feed.shards, name, contents) }

  feed.shards.read(name, max_bytes: bytes) catch io.Error { reason: :missing | :too_large, .. } {
    none
  }
}

// Returns its lines, without the last newline.
pub fn read_changes(feed: Feed, file: ChangeFile) -> Text {
  claim if succeeds {
    any changes_in(contents, checked) returned lines {
      checked == file and lines == result and has_read(feed.shards, file.name, contents)
    }
  }

  path = feed.shards.name_of(file.name)
  contents = feed.shards.read(
    file.name,
    max_bytes: file.bytes,
  ) catch io.Error { reason: :too_large, .. } {
    fail Problem.damaged(path, Damage.wrong_entry.message)
  }

  changes_in(contents, file) catch damage { fail Problem.damaged(path, damage.message) }
}

// Each of these is missing, or has the wrong size.
pub data MissingFiles { files: Set<Text> }

fn has_size(feed: Feed, name: Str, bytes: Size) -> Bool {
  feed.shards.stat(name) is some(file) and file.kind == :file and file.size == bytes
}

// It reads no file's contents, so that a small batch stays fast.
pub fn check_files(feed: Feed, listing: Index) {
  claim if succeeds { has_found_all(feed, listing) }
  claim never uses files except [io.Folder.stat]

  var files = Set<Text>()
  for shard in listing.shards {
    if not has_size(feed, shard.name, shard.bytes) { files.add(feed.shards.name_of(shard.name)) }
  }

  for file in listing.change_files() {
    if not has_size(feed, file.name, file.bytes) { files.add(feed.shards.name_of(file.name)) }
  }

  if not files.is_empty() { fail MissingFiles { files } }
}

fn is_lost(feed: Feed, entry: Entry) -> Bool {
  // A shard that can't be read for any other reason isn't lost.
  claim if succeeds and result {
    io.Folder.read(feed.shards, entry.name) failed io.Error { reason: :missing, .. }
      or io.Folder.read(feed.shards, entry.name, entry.bytes) failed io.Error {
        reason: :too_large,
        ..,
      }
      or any products_in(contents, checked) failed _ {
        checked == entry and has_read(feed.shards, entry.name, contents)
      }
  }

  // One that isn't lost has passed the same test as in `verify`.
  claim if succeeds and not result {
    any products_in(contents, checked) returned _ {
      checked == entry and has_read(feed.shards, entry.name, contents)
    }
  }

  contents = read_bounded(feed, entry.name, entry.bytes) else return true
  _ = products_in(contents, entry) catch _ { return true }
  false
}

// Reads every shard, and returns those that are missing or damaged.
pub fn find_lost(feed: Feed, shards: [Entry]) -> Lost {
  claim if succeeds {
    every shard in shards {
      if result.has(shard) {
        is_lost(entry: shard) returned true
      } else {
        is_lost(entry: shard) returned false
      }
    }
  }

  var lost: Lost = Set()
  for shard in shards {
    invariant every entry: Entry { not lost.has(entry) or is_lost(entry: entry) returned true }

    if is_lost(feed, shard) { lost.add(shard) }
  }

  lost
}

fn is_change_file_lost(feed: Feed, file: ChangeFile) -> Bool {
  // As with a shard, one that can't be read for any other reason isn't lost.
  claim if succeeds and result {
    io.Folder.read(feed.shards, file.name, file.bytes) failed io.Error {
      reason: :missing | :too_large,
      ..,
    }
      or any changes_in(contents, checked) failed _ {
        checked == file and has_read(feed.shards, file.name, contents)
      }
  }

  claim if succeeds and not result {
    any changes_in(contents, checked) returned _ {
      checked == file and has_read(feed.shards, file.name, contents)
    }
  }

  contents = read_bounded(feed, file.name, file.bytes) else return true
  _ = changes_in(contents, file) catch _ { return true }
  false
}

// Reads every change file, and returns the names of those that are missing or damaged.
pub fn find_lost_changes(feed: Feed, current: Index) -> Set<Text> {
  claim if succeeds {
    every file in current.change_files() {
      result.has(file.name) or is_change_file_lost(file: file) returned false
    }
  }

  claim if succeeds {
    every name in result {
      any is_change_file_lost(_, file) returned true { file.name == name }
    }
  }

  var lost = Set<Text>()
  for file in current.change_files() {
    if is_change_file_lost(feed, file) { lost.add(file.name) }
  }

  lost
}

// The file appears whole or not at all. One that's there already is left alone, so that the time
// and the ETag that a web server gives it stay the same.
pub fn write_shard(feed: LockedFeed, products: [Product]) -> Entry {
  proved require products.size > 0 and ids_ascend(products)
  claim before io.Folder.save(folder, name, contents, _, _) {
    folder == feed.served.shards and name == name_for(contents)
  }

  claim never uses files except [files.read, io.Folder.save]

  // The entry describes these products, and names a file that holds just them.
  claim if succeeds { describes(result, products) }
  claim if succeeds {
    has_saved(feed.served.shards, result.name, file_of(products))
      or has_read(feed.served.shards, result.name, file_of(products))
  }

  shard = Shard.of(products)
  is_there = read_bounded(feed.served, shard.entry.name, shard.entry.bytes) == shard.contents
  if not is_there { feed.served.shards.save(shard.entry.name, shard.contents) }
  shard.entry
}

fn shard_names(feed: Feed) -> List<Text> {
  feed.shards.list_names().filter(name => is_shard_name(name))
}

fn read_ledger(top: io.Folder) -> Ledger? {
  claim if succeeds and result is some(ledger) {
    last io.Folder.read(top, ledger_file) returned contents
      and identical(ledger, json.decode_saved<Ledger>(contents))
  }

  // A ledger that's damaged or can't be read isn't taken for a missing one.
  claim if succeeds and result is none {
    io.Folder.read(top, ledger_file) failed io.Error { reason: :missing, .. }
  }

  saved = top.read(ledger_file) catch io.Error { reason: :missing, .. } { return none }
  json.decode_saved<Ledger>(saved) catch e { fail Problem.damaged(top.name_of(ledger_file), "{e}") }
}

fn save_ledger(feed: LockedFeed, ledger: Ledger) {
  claim if succeeds { has_saved(feed.top, ledger_file, json.encode(ledger) + "\n") }

  feed.top.save(ledger_file, json.encode(ledger) + "\n")
}

// Switches partners to the next index, by one rename. The caller has to call `recover` afterward,
// to start the grace period.
pub fn publish(feed: LockedFeed, state: Recovered, next: Index) {
  claim before save_index(_, published) { published == next }
  claim if succeeds { save_index returned _ }
  claim never uses files except [io.Folder.sync, save_ledger, save_index]

  // The ledger is saved first, or a crash would make the shards of one of the two indexes look as
  // if never published.
  claim before save_index(_, _) {
    last save_ledger(_, saved) returned _ and saved.covers(state.index, next)
  }

  // The grace periods of earlier switches go on as they were.
  claim before save_ledger(_, saved) {
    identical(saved.grace_left, state.ledger.grace_left)
      and (next.grace != state.index.grace or identical(saved.promised, state.ledger.promised))
      and saved.as_of == state.ledger.as_of
      and (every name in state.ledger.switching { saved.switching.has(name) })
      and every name: Text {
        period_of(saved.promised, name) >= period_of(state.ledger.promised, name)
      }
  }

  // A power cut can't keep the index and lose the name of one of its shards.
  claim before save_index(_, _) { io.Folder.sync(feed.served.shards, "") returned _ }

  // A shard that was found there may be from a run that was killed.
  feed.served.shards.sync()
  save_ledger(feed, state.ledger.before_switch(state.index, next))
  save_index(feed, next)
}

fn read_clocks() -> Clocks {
  claim last Clock.now returned date and result.date == date
  claim last Process.read_clock(:since_boot) returned nanos
    and result.uptime.micros() == nanos / 1000

  Clocks { date: Clock.now(), uptime: Process.read_clock(:since_boot) / 1000 * 1us }
}

fn remove_shard(feed: LockedFeed, name: Str) {
  claim before io.Folder.remove(folder, file, _) { folder == feed.served.shards and file == name }
  claim if succeeds { io.Folder.remove returned _ }
  claim never uses files except [io.Folder.remove]

  feed.served.shards.remove(name, durable: false)
}

// A feed as recovery left it.
pub type Recovered {
  pub readonly index: Index,
  pub readonly ledger: Ledger,
  pub readonly removed: Size,
}
  // A switch starts from one of these, so it never builds on an index whose state is wrong.
  claim @index.has_right_state()

// Starts the grace period of the last switch, and removes the shards whose grace is over, those
// that were never published, and half-written files.
pub fn recover(feed: LockedFeed) -> Recovered {
  // It never removes a shard that the index names, or one that has any grace left.
  claim before remove_shard(_, name) {
    last read_index(feed.served) returned current
      and current.has_right_state()
      and not current.lists(name)
  }

  claim before remove_shard(_, name) {
    last Ledger.settled returned ledger and not ledger.grace_left.has(name)
  }

  // It removes every other shard that it finds.
  claim if succeeds {
    last io.Folder.list_names(feed.served.shards, "") returned found and every name in found {
      not is_shard_name(name)
        or result.index.lists(name)
        or result.ledger.grace_left.has(name)
        or remove_shard(name: name) returned _
    }
  }

  // Grace is counted once, by the index and the clocks that were just read.
  claim Ledger.settled.calls.size <= 1
  claim before Ledger.settled(_, current, now) {
    last read_index(feed.served) returned found
      and found == current
      and last read_clocks returned clocks
      and clocks == now
  }

  // It's counted from the saved ledger. If there's none, every shard starts a new period.
  claim before Ledger.settled(ledger, _, _) {
    last read_ledger(feed.top) returned found
      and if found is some(saved) {
        identical(ledger, saved)
      } else {
        last io.Folder.list_names(feed.served.shards, "") returned listed
          and every name in listed { not is_shard_name(name) or ledger.switching.has(name) }
      }
  }

  // That count is what's saved and returned.
  claim before save_ledger(_, saved) {
    last Ledger.settled returned ledger and identical(saved, ledger)
  }

  claim if succeeds {
    last read_index(feed.served) returned current
      and result.index == current
      and last save_ledger(_, saved) returned _
      and identical(result.ledger, saved)
  }

  claim never uses files except [
    files.read,
    io.Folder.sync,
    io.sync_parent,
    remove_shard,
    file_changes.remove_temps,
    save_ledger,
  ]

  // Until the index is synced, a power cut could bring back the one before it.
  claim before read_clocks() { io.Folder.sync(feed.served.public, "") returned _ }

  current = read_index(feed.served)
  feed.served.public.sync()
  io.sync_parent(feed.served.path)  // Or the feed before it, if `swap` was killed.
  now = read_clocks()

  // With no ledger, any shard may have been retired just now.
  names = shard_names(feed.served)
  saved = read_ledger(feed.top)
  ledger = (saved else Ledger { switching: Set.of(names), as_of: now }).settled(current, now)

  // Files are removed before the ledger is saved, so that this can make room on a full disk.
  live = current.names()
  unneeded = names.filter(name => not live.has(name) and not ledger.holds(name))
  for at, name in unneeded {
    invariant every gone in unneeded[..at] { remove_shard(name: gone) returned _ }

    remove_shard(feed, name)
  }

  // This alone goes by path. It's safe in any feed, since it spares a file that's being saved.
  path = feed.served.path
  for folder in [path, public_folder(path), shard_folder(path)] {
    _ = file_changes.remove_temps(folder)
  }

  feed.top.sync()
  feed.served.public.sync()
  feed.served.shards.sync()
  save_ledger(feed, ledger)
  Recovered { index: current, ledger, removed: unneeded.size }
}

// The contents of a shard's file, if it's there and they match its name.
fn intact_copy(feed: Feed, name: Str) -> List<u8>? {
  claim if succeeds and result is some(contents) { name_for(contents) == name }

  contents = feed.shards.read(name) catch io.Error { reason: :missing, .. } { return none }
  if name_for(contents) == name { contents } else { none }
}

// The ledger in a feed's folder. If it's missing or damaged, any shard may have been retired just
// now.
fn salvage_ledger(top: io.Folder, feed: Feed, now: Clocks) -> Ledger {
  saved = read_ledger(top) catch Problem(_) { none }
  saved else Ledger { switching: Set.of(shard_names(feed)), as_of: now }
}

// Readies a feed to take the place of another, whose partners may still be reading `last_index` or
// an earlier one.
pub fn inherit(feed: LockedFeed, replaced: Feed, last_index: Index) {
  // It can't harm an intact shard, since it removes nothing and only saves what a name stands for.
  claim before io.Folder.save(folder, name, contents, _, _) {
    (folder == feed.served.shards and name == name_for(contents))
      or (folder == feed.top and name == ledger_file)
  }

  claim never uses files except [files.read, io.Folder.save, io.Folder.sync]

  // It records all that the other feed owes.
  claim if succeeds { save_ledger returned _ }
  claim before save_ledger(_, saved) {
    last Ledger.owed(_, last_index, _) returned owed
      and every name: Text { period_of(saved.promised, name) >= period_of(owed, name) }
  }

  now = read_clocks()
  ours = salvage_ledger(feed.top, feed.served, now)
  var theirs = salvage_ledger(io.Folder.open_to_read(replaced.path), replaced, now)

  // Each of its shards gets a whole period, since the index that named it may have been lost.
  theirs.switching.extend(shard_names(replaced))
  promised = longest(ours.promised, theirs.owed(last_index, now))
  save_ledger(feed, Ledger { ..ours, promised })

  for name in shard_names(replaced) {
    if intact_copy(feed.served, name) is none and intact_copy(replaced, name) is some(contents) {
      feed.served.shards.save(name, contents)
    }
  }

  // A copy that was found there may be from a run that was killed.
  feed.served.shards.sync()
}

fn is_same_folder(first: io.Folder, second: io.Folder) -> Bool {
  file_details.metadata_of(first).is_same_file(file_details.metadata_of(second))
}

// Copies all but the program's own files. `public` and `shards` may be links, so the folders that
// they lead to may turn up anywhere, in either feed.
fn copy_own_files(feed: LockedFeed, replaced: Feed, source: io.Folder, target: io.Folder) {
  copying.copy_contents(source, target, (from, to) => {
    is_top = is_same_folder(to, feed.top)
    is_public = is_same_folder(to, feed.served.public) or is_same_folder(from, replaced.public)
    is_shards = is_same_folder(to, feed.served.shards) or is_same_folder(from, replaced.shards)
    from.list_names().filter(name => {
      is_ours = (is_top and (name == ledger_file or name == "public"))
        or (is_public and (name == index_file or name == "shards"))
        or (is_shards and is_shard_name(name))
      not is_ours
    })
  })
}

// Copies the owner's files into a feed, from the same places in the one that it replaces.
pub fn inherit_own_files(feed: LockedFeed, replaced: Feed) {
  copy_own_files(feed, replaced, io.Folder.open_to_read(replaced.path), feed.top)
  copy_own_files(feed, replaced, replaced.public, feed.served.public)
  copy_own_files(feed, replaced, replaced.shards, feed.served.shards)
}

// Fails if the feeds aren't two separate trees of folders.
pub fn check_apart(first: Path, second: Path) {
  if io.is_within(first, second) { fail Problem.not_replaced(first.display(), :overlap) }
  if io.is_within(second, first) { fail Problem.not_replaced(second.display(), :overlap) }
}

// Finds most of what would stop `swap`, before the new feed is changed for nothing.
pub fn check_movable(live: Path, next: Path, aside: Path) {
  here = file_details.metadata(live, follow: false) else fail Problem.not_a_feed(live.display())
  there = file_details.metadata(next, follow: false) else fail Problem.not_a_feed(next.display())
  if here.kind == :link { fail Problem.not_replaced(live.display(), :link) }
  if there.kind == :link { fail Problem.not_replaced(next.display(), :link) }
  if there.device != here.device { fail Problem.not_replaced(next.display(), :other_disk) }
  if file_details.metadata(aside, follow: false) is not none {
    fail Problem.not_replaced(aside.display(), :taken)
  }

  check_apart(aside, live)
}

// Whether a partner who goes by this path gets the feed's index and its shards.
fn is_served_at(path: Path, feed: Feed) -> Bool {
  // Access is denied if a link now leads out of the folder.
  {
    leads_to(public_folder(path), feed.public) and leads_to(shard_folder(path), feed.shards)
  } catch io.Error { reason: :denied, .. } {
    false
  }
}

// The next feed is moved aside first. If the swap left the old feed at the next one's path, a run
// that was killed and repeated would bring the old one back.
fn move_in(live: LockedFeed, next: LockedFeed, aside: Path) {
  origin = next.served.path
  io.rename_new(origin, aside)
  if not is_served_at(aside, next.served) {
    fail Problem.not_replaced(origin.display(), :fixed_links)
  }

  if not io.swap(aside, live.served.path) { fail Problem.not_replaced(origin.display(), :no_swap) }
}

// Puts the next feed in the live one's place in one step, and leaves that one at `aside`.
pub fn swap(live: LockedFeed, next: LockedFeed, aside: Path) {
  next.top.sync_tree()
  move_in(live, next, aside) catch e {
    // A swap that failed may still have happened.
    if leads_to(aside, next.top) { io.rename_new(aside, next.served.path) }
    fail e
  }
}
