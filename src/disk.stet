// A feed's folder. This is the only module that writes files, with the help of ./copying. This file
// opens, locks and creates a feed, and each part in disk/ has one other job.
//
//     public/index.json   the current index
//     public/shards/      the shards and the change files, which are written and retired alike
//     retired.json        the ledger of grace periods, which partners don't need
import file_changes
import file_details
import io
import json
import unix { Process }
import ./copying
import ./grace { Clocks, Ledger, longest, period_of }
import ./index { ChangeFile, Entry, Index, Lost, is_shard_name }
import ./product { Product, ids_ascend }
import ./shard { Damage, Shard, changes_in, describes, file_of, name_for, products_in }

part disk/files, disk/checking, disk/switching, disk/inheriting, disk/swapping

pub type Problem =
  | not_a_feed(folder: Text)
  | other_settings(folder: Text)
  | lost_index(folder: Text)
  | damaged(file: Text, reason: LogLine)
  | not_replaced(path: Text, Obstacle)

pub Problem is Shown {
  fn text(self) -> LogLine {
    match self {
      :not_a_feed(folder) => "{folder} has no index. To start a feed there, use init"
      :other_settings(folder) => "{folder} is already a feed, with other settings"
      :lost_index(folder) => "{folder} has shards but no index"
      :damaged(file, reason) => "{file} is damaged: {reason}"
      :not_replaced(path, obstacle) => "nothing was replaced, since {path} {obstacle.message}"
    }
  }
}

const ledger_file = "retired.json"
const index_file = "index.json"
const public_name = "public"
const shards_name = "shards"

// These have to spell the names out. A name that's put into a path counts as data, and then
// `shards` couldn't be a link that leads out of `public`.
fn public_folder(feed: Path) -> Path { "{feed}/public" }
fn shard_folder(feed: Path) -> Path { "{feed}/public/shards" }

expect public_folder("feed").display() == "feed/{public_name}"
expect shard_folder("feed").display() == "feed/{public_name}/{shards_name}"

// What partners see of a feed. Its folders are held open, since the path may come to lead to
// another feed at any moment, by a move or a link.
pub type Feed { path: Path, public: io.Folder, shards: io.Folder }

// A feed that no other run can write until this is dropped. Whatever changes a file takes one.
pub type LockedFeed { pub readonly served: Feed, top: io.Folder, lock: io.Lock }

pub fn open(path: Path) -> Feed {
  public = io.Folder.open_to_read(public_folder(path)) catch io.Error { reason: :missing, .. } {
    fail Problem.not_a_feed(path.display())
  }

  Feed { path, public, shards: io.Folder.open_to_read(shard_folder(path)) }
}

fn leads_to(path: Path, folder: io.Folder) -> Bool {
  io.stat(path) is some(found) and folder.stat() is some(held) and found.is_same_file(held)
}

// Waits for other writers. It's an flock, so the kernel releases it however the run ends.
pub fn lock(path: Path, remakes_shard_folder: Bool = false) -> LockedFeed {
  claim if succeeds {
    any io.Folder.lock(folder, _, is_shared) returned _ { folder == result.top and not is_shared }
  }

  claim if succeeds {
    leads_to(path, result.top) returned true
      and leads_to(public_folder(path), result.served.public) returned true
  }

  loop {
    (top, held, public) = {
      top = io.Folder.open_to_edit(path)
      held = top.lock()
      (top, held, io.Folder.open_to_edit(public_folder(path)))
    } catch io.Error { reason: :missing, .. } {
      fail Problem.not_a_feed(path.display())
    }

    if remakes_shard_folder and not public.exists(shards_name) and public.exists(index_file) {
      public.make_folders(shards_name)
    }

    shards = io.Folder.open_to_edit(shard_folder(path))

    // If the feed was replaced meanwhile, these may be the folders of two different ones.
    if leads_to(path, top) and leads_to(public_folder(path), public) {
      return LockedFeed { served: Feed { path, public, shards }, top, lock: held }
    }
  }
}

// Starts a feed with an empty index. It's safe to repeat, and then changes nothing.
pub fn create(path: Path, empty: Index) {
  // It never replaces an index, or writes an empty one where there are shards.
  claim before save_index(feed, _) {
    last io.Folder.exists(feed.served.public, index_file) returned false
      and last io.Folder.list_names(feed.served.shards, "") returned names
      and every name in names { not is_shard_name(name) }
  }

  // If it succeeds, there's an index with these settings.
  claim if succeeds {
    save_index(next: empty) returned _ or any read_index(_) returned found {
      found.max_shard_bytes == empty.max_shard_bytes
        and found.grace == empty.grace
        and found.keep_changes == empty.keep_changes
    }
  }

  // It only says that an index is lost if it has found a shard.
  claim if fails Problem.lost_index(_) {
    last io.Folder.list_names returned names and any name in names { is_shard_name(name) }
  }

  claim never uses files except [files.read, io.make_folders, io.Folder.sync, lock, save_index]

  // Each level is made by itself, so that it's synced even if a killed run had already made it.
  for folder in [path, public_folder(path), shard_folder(path)] { io.make_folders(folder) }
  feed = lock(path)

  if feed.served.public.exists(index_file) {
    found = read_index(feed.served)
    if found.max_shard_bytes != empty.max_shard_bytes
        or found.grace != empty.grace
        or found.keep_changes != empty.keep_changes {
      fail Problem.other_settings(path.display())
    }

    return feed.served.public.sync()
  }

  // An empty index would tell partners that every product is gone.
  has_shards = feed.served.shards.list_names().any(name => is_shard_name(name))
  if has_shards { fail Problem.lost_index(path.display()) }
  save_index(feed, empty)
}
