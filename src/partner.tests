// Helpers that play the store and a partner in scenario tests. They use none of the program's code.
import codec
import io
import json { Json }
import sha256
import time
import server/scenarios { main_host, read_file }

// Each product's line, by its id.
pub type Catalog = Map<Text, Text>

pub data Listed { name: Text, first_id: Text, last_id: Text, products: Int, bytes: Int }
pub data ListedFile { name: Text, bytes: Int }
pub data ListedStep { from: Text, files: List<ListedFile> }

pub data Published is Json {
  generation: Int,
  max_shard_bytes: Int,
  grace_seconds: time.Seconds,
  shards: List<Listed>,
  keep_changes: Int,
  state: Text,
  changes: List<ListedStep>,
}

// A product that takes this many bytes in a shard, counting its newline.
pub fn product_line(id: Str, bytes: Int) -> Text {
  head = `{"id":"` + id + `","pad":"`
  tail = `","variants":[]}`
  head + "x".repeat(bytes - head.size - tail.size - 1) + tail
}

pub fn put(id: Str, bytes: Int) -> Text { `{"op":"put","product":` + product_line(id, bytes) + `}` }
pub fn delete(id: Str) -> Text { `{"op":"delete","id":"` + id + `"}` }

pub fn fetch_index() -> Published {
  json.decode<Published>(read_file("feed/public/index.json") else panic("the index is missing"))
}

fn Published.fetch(self, name: Str, bytes: Int) -> Text {
  text = read_file("feed/public/shards/{name}") else panic("a file is missing")
  expect name == codec.hex(sha256.sha256(text)) + ".jsonl"
  expect text.size == bytes and text.size <= @max_shard_bytes
  text
}

// The contents of each of a step's files.
pub fn Published.fetch_step(self, step: ListedStep) -> List<Text> {
  step.files.map(file => @fetch(file.name, file.bytes))
}

// Applies the step at this position, and all later ones.
pub fn Published.catch_up(self, first: Int, take catalog: Catalog) -> Catalog {
  for step in @changes[first..] {
    for line in @fetch_step(step).join("").lines() {
      value = json.parse(line)
      if value.at("id").opt_text() is some(id) {
        catalog[id] = line
      } else {
        expect catalog.swap_remove(value.at("deleted").text()) is not none
      }
    }
  }

  catalog
}

// Remembers this index's catalog by its state, and checks that each listed step leads to it.
pub fn follow_steps(index: Published, edit catalogs: Map<Text, Catalog>) {
  expect index.state
    == codec.hex(sha256.sha256(index.shards.map(shard => "{shard.name}\n").join("")))
  catalogs[index.state] = fetch_catalog(index)
  for at, step in index.changes {
    expect index.catch_up(at, catalogs[step.from]) == catalogs[index.state]
  }
}

// Fetches every shard of an index, and checks all that a partner is promised.
pub fn fetch_catalog(index: Published) -> Catalog {
  var catalog: Catalog = Map()
  for shard in index.shards {
    text = index.fetch(shard.name, shard.bytes)
    var ids = List<Text>()
    for line in text.lines() {
      id = json.parse(line).at("id").text()
      expect not catalog.has(id)
      catalog[id] = line
      ids.push(id)
    }

    expect ids.size == shard.products
      and ids.first() == shard.first_id
      and ids.last() == shard.last_id
  }

  expect catalog.keys().is_sorted()
  catalog
}

pub fn Published.names(self) -> List<Text> {
  change_files = @changes.flat_map(step => step.files.map(file => copy file.name))
  Set.of(@shards.map(shard => copy shard.name) + change_files).keys().sorted()
}

pub fn files_in(folder: Path) -> List<Text> {
  main_host().run_function(() => io.list_names(folder))
}
