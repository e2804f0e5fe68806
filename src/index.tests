const some_name: Text = "0".repeat(64) + ".jsonl"

fn index_of(ranges: [(Str, Str)], bytes: Int = 100, name: Str = some_name) -> Index {
  shards = ranges.map(((first, last)) => {
    json.object()
      .put("name", name)
      .put("first_id", first)
      .put("last_id", last)
      .put("products", 2)
      .put("bytes", bytes)
      .finish()
  })

  head = `{"generation":1,"max_shard_bytes":100,"grace_seconds":60,"shards":[`
  json.decode_saved<Index>(head + shards.join(",") + `]}`)
}

test "an index that could list a product twice can't be read" {
  expect index_of([("a", "b"), ("c", "d")]).shards.size == 2
  expect index_of([("a", "b"), ("b", "d")]) fails json.Error { .. }
  expect index_of([("c", "d"), ("a", "b")]) fails json.Error { .. }
  expect index_of([("b", "a")]) fails json.Error { .. }
}

test "an index with an oversized shard, or a path for a name, can't be read" {
  expect index_of([("a", "b")], bytes: 101) fails json.Error { .. }
  expect index_of([("a", "b")], name: "../index.json") fails json.Error { .. }
}

test "an index that an earlier version wrote keeps no changes, and has a state all the same" {
  earlier = index_of([("a", "b"), ("c", "d")])
  expect earlier.keep_changes == 0 and earlier.steps.is_empty()
  expect earlier.state() == codec.hex(sha256.sha256("{some_name}\n{some_name}\n"))
}

test "the wrong state, or an oversized change file, is a flaw in an index" {
  empty = Index.empty(100, 1m, each(0, 2))
  expect Index { ..empty, saved_state: "0".repeat(64) }.flaw() is not none

  bytes: Size = each(100, 101)
  step = Step { from: empty.state(), files: [ChangeFile { name: some_name, bytes }] }
  expect (Index { ..empty, steps: [step] }.flaw() is none) == (bytes == 100)
}
