// Helpers that play the store and a partner in scenario tests. They use none of the program's code.
import codec
import io
import json { Json }
import sha256
import server/scenarios { main_host, read_file }

// Each product's line, by its id.
pub type Catalog = Map<Text, Text>

pub data Listed { name: Text, first_id: Text, last_id: Text, products: Int, bytes: Int }
pub data Published is Json { generation: Int, max_shard_bytes: Int, shards: List<Listed> }

// A product that takes this many bytes in a shard, counting its newline.
pub fn product_line(id: Str, bytes: Int) -> Text {
  head = `{"id":"` + id + `","pad":"`
  tail = `","variants":[]}`
  head + "x".repeat(bytes - head.size - tail.size - 1) + tail
}

pub fn put(id: Str, bytes: Int) -> Text { `{"op":"put","product":` + product_line(id, bytes) + `}` }
pub fn delete(id: Str) -> Text { `{"op":"delete","id":"` + id + `"}` }

pub fn fetch_index() -> Published {
  json.decode<Published>(read_file("feed/public/index.json") else panic("the index is missing"))
}

// Fetches every shard of an index, and checks all that a partner is promised.
pub fn fetch_catalog(index: Published) -> Catalog {
  var catalog: Catalog = Map()
  for shard in index.shards {
    text = read_file("feed/public/shards/{shard.name}") else panic("a shard is missing")
    expect shard.name == codec.hex(sha256.sha256(text)) + ".jsonl"
    expect text.size == shard.bytes and text.size <= index.max_shard_bytes

    var ids = List<Text>()
    for line in text.lines() {
      id = json.parse(line).at("id").text()
      expect not catalog.has(id)
      catalog[id] = line
      ids.push(id)
    }

    expect ids.size == shard.products
      and ids.first() == shard.first_id
      and ids.last() == shard.last_id
  }

  expect catalog.keys().is_sorted()
  catalog
}

pub fn Published.names(self) -> List<Text> { @shards.map(shard => copy shard.name).sorted() }

pub fn files_in(folder: Path) -> List<Text> {
  main_host().run_function(() => io.list_names(folder))
}
