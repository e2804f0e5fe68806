// A feed's folder. This is the only module that writes files.
//
//     public/index.json   the current index
//     public/shards/      the shards
import io
import json
import ./index { Entry, Index }
import ./product { Product }
import ./shard { Shard, products_in }

pub type Problem =
  | not_a_feed(folder: Text)
  | other_settings(folder: Text)
  | lost_index(folder: Text)
  | damaged(file: Text, reason: LogLine)

pub Problem is Shown {
  fn text(self) -> LogLine {
    match self {
      :not_a_feed(folder) => "{folder} has no index. To start a feed there, use init"
      :other_settings(folder) => "{folder} is already a feed, with other settings"
      :lost_index(folder) => "{folder} has shards but no index"
      :damaged(file, reason) => "{file} is damaged: {reason}"
    }
  }
}

fn public_folder(feed: Path) -> Path { "{feed}/public" }
fn index_file(feed: Path) -> Path { "{feed}/public/index.json" }
fn shard_folder(feed: Path) -> Path { "{feed}/public/shards" }
fn shard_file(feed: Path, name: Str) -> Path { "{feed}/public/shards/{name}" }

// Waits for other writers. It's an flock, so the kernel releases it however the run ends.
pub fn lock(feed: Path) -> io.Lock {
  io.lock("{feed}/") catch io.Error { reason: :missing, .. } {
    fail Problem.not_a_feed(feed.display())
  }
}

// Starts a feed with an empty index. It's safe to repeat, and then changes nothing.
pub fn create(feed: Path, empty: Index) {
  // Each level is made by itself, so that it's synced even if a killed run had already made it.
  io.make_folders(feed)
  _lock = lock(feed)
  io.make_folders(public_folder(feed))
  io.make_folders(shard_folder(feed))

  if io.exists(index_file(feed)) {
    found = read_index(feed)
    if found.max_shard_bytes != empty.max_shard_bytes or found.grace != empty.grace {
      fail Problem.other_settings(feed.display())
    }

    return io.sync(public_folder(feed))
  }

  // An empty index would tell partners that every product is gone.
  if not io.list_names(shard_folder(feed)).is_empty() { fail Problem.lost_index(feed.display()) }
  save_index(feed, empty)
}

pub fn read_index(feed: Path) -> Index {
  file = index_file(feed)
  saved = io.read(file) catch io.Error { reason: :missing, .. } {
    fail Problem.not_a_feed(feed.display())
  }

  json.decode_saved<Index>(saved) catch e { fail Problem.damaged(file.display(), "{e}") }
}

fn save_index(feed: Path, next: Index) { io.save(index_file(feed), json.encode(next) + "\n") }

pub fn read_shard(feed: Path, entry: Entry) -> List<Product> {
  file = shard_file(feed, entry.name)
  contents = io.read(file)
  products_in(contents, entry) catch damage { fail Problem.damaged(file.display(), damage.message) }
}

// The file appears whole or not at all. One that's there already is left alone, so that the time
// and the ETag that a web server gives it stay the same.
pub fn write_shard(feed: Path, shard: Shard) {
  file = shard_file(feed, shard.entry.name)
  if io.exists(file) and io.read(file) == shard.contents { return }
  io.save(file, shard.contents)
}

// Switches partners to the next index, by one rename.
pub fn publish(feed: Path, next: Index) {
  io.sync(shard_folder(feed))  // A shard that was found there may be from a run that was killed.
  save_index(feed, next)
}
