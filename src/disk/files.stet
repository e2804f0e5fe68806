// Reads and writes one file at a time: the index, the ledger, a shard or a change file.
part of disk

spec fn has_read(folder: io.Folder, file: [u8], contents: [u8]) -> Bool {
  any io.Folder.read(place, name, _) returned found {
    place == folder and name == file and found == contents
  }
}

spec fn has_saved(folder: io.Folder, file: [u8], contents: [u8]) -> Bool {
  any io.Folder.save(place, name, saved, _, is_durable) returned _ {
    place == folder and name == file and saved == contents and is_durable
  }
}

pub fn read_index(feed: Feed) -> Index {
  claim if succeeds { result.has_right_state() }
  claim if succeeds {
    last io.Folder.read(feed.public, index_file) returned contents
      and result == json.decode_saved<Index>(contents)
  }

  saved = feed.public.read(index_file) catch io.Error { reason: :missing, .. } {
    fail Problem.not_a_feed(feed.path.display())
  }

  found = json.decode_saved<Index>(saved) catch e {
    fail Problem.damaged(feed.public.name_of(index_file), "{e}")
  }

  if found.flaw() is some(flaw) { fail Problem.damaged(feed.public.name_of(index_file), flaw) }
  found
}

fn save_index(feed: LockedFeed, next: Index) {
  claim if succeeds {
    has_saved(feed.served.public, index_file, json.encode(next) + "\n")
  }

  feed.served.public.save(index_file, json.encode(next) + "\n")
}

fn read_ledger(top: io.Folder) -> Ledger? {
  claim if succeeds and result is some(ledger) {
    last io.Folder.read(top, ledger_file) returned contents
      and identical(ledger, json.decode_saved<Ledger>(contents))
  }

  // A ledger that's damaged or can't be read isn't taken for a missing one.
  claim if succeeds and result is none {
    io.Folder.read(top, ledger_file) failed io.Error { reason: :missing, .. }
  }

  saved = top.read(ledger_file) catch io.Error { reason: :missing, .. } { return none }
  json.decode_saved<Ledger>(saved) catch e { fail Problem.damaged(top.name_of(ledger_file), "{e}") }
}

fn save_ledger(feed: LockedFeed, ledger: Ledger) {
  claim if succeeds { has_saved(feed.top, ledger_file, json.encode(ledger) + "\n") }

  feed.top.save(ledger_file, json.encode(ledger) + "\n")
}

fn shard_names(feed: Feed) -> List<Text> {
  feed.shards.list_names().filter(name => is_shard_name(name))
}

// A file among the shards, unless it's missing or longer than it should be. Junk may be of any
// size.
fn read_bounded(feed: Feed, name: Str, bytes: Size) -> List<u8>? {
  claim if succeeds and result is some(contents) { has_read(feed.shards, name, contents) }

  feed.shards.read(name, max_bytes: bytes) catch io.Error { reason: :missing | :too_large, .. } {
    none
  }
}

pub fn read_shard(feed: Feed, entry: Entry) -> List<Product> {
  claim if succeeds { ids_ascend(result) and describes(entry, result) }
  claim if succeeds { has_read(feed.shards, entry.name, file_of(result)) }

  contents = feed.shards.read(entry.name)
  products_in(contents, entry) catch damage {
    fail Problem.damaged(feed.shards.name_of(entry.name), damage.message)
  }
}

// Returns its lines, without the last newline.
pub fn read_changes(feed: Feed, file: ChangeFile) -> Text {
  claim if succeeds {
    any changes_in(contents, checked) returned lines {
      checked == file and lines == result and has_read(feed.shards, file.name, contents)
    }
  }

  path = feed.shards.name_of(file.name)
  contents = feed.shards.read(
    file.name,
    max_bytes: file.bytes,
  ) catch io.Error { reason: :too_large, .. } {
    fail Problem.damaged(path, Damage.wrong_entry.message)
  }

  changes_in(contents, file) catch damage { fail Problem.damaged(path, damage.message) }
}

// The file appears whole or not at all. One that's there already is left alone, so that the time
// and the ETag that a web server gives it stay the same.
pub fn write_shard(feed: LockedFeed, products: [Product]) -> Entry {
  proved require products.size > 0 and ids_ascend(products)
  claim before io.Folder.save(folder, name, contents, _, _) {
    folder == feed.served.shards and name == name_for(contents)
  }

  claim never uses files except [files.read, io.Folder.save]

  // The entry describes these products, and names a file that holds just them.
  claim if succeeds { describes(result, products) }
  claim if succeeds {
    has_saved(feed.served.shards, result.name, file_of(products))
      or has_read(feed.served.shards, result.name, file_of(products))
  }

  shard = Shard.of(products)
  is_there = read_bounded(feed.served, shard.entry.name, shard.entry.bytes) == shard.contents
  if not is_there { feed.served.shards.save(shard.entry.name, shard.contents) }
  shard.entry
}
