const some_name: Text = "0".repeat(64) + ".jsonl"

fn index_of(ranges: [(Str, Str)], bytes: Int = 100, name: Str = some_name) -> Index {
  shards = ranges.map(((first, last)) => {
    json.object()
      .put("name", name)
      .put("first_id", first)
      .put("last_id", last)
      .put("products", 2)
      .put("bytes", bytes)
      .finish()
  })

  head = `{"generation":1,"max_shard_bytes":100,"grace_seconds":60,"shards":[`
  json.decode_saved<Index>(head + shards.join(",") + `]}`)
}

test "an index that could list a product twice can't be read" {
  expect index_of([("a", "b"), ("c", "d")]).shards.size == 2
  expect index_of([("a", "b"), ("b", "d")]) fails json.Error { .. }
  expect index_of([("c", "d"), ("a", "b")]) fails json.Error { .. }
  expect index_of([("b", "a")]) fails json.Error { .. }
}

test "an index with an oversized shard, or a path for a name, can't be read" {
  expect index_of([("a", "b")], bytes: 101) fails json.Error { .. }
  expect index_of([("a", "b")], name: "../index.json") fails json.Error { .. }
}
