import io
import json
import system { FakeDisk }

with Fs, Disk, FileInfo, FileControl = FakeDisk.new()

// A change that gives the product this many bytes, counting its newline.
fn put(id: Str, bytes: Int) -> Change {
  Change { id, action: :put(json.object().put("id", id).finish().pad_end(bytes - 1)) }
}

fn delete(id: Str) -> Change { Change { id, action: :delete } }

fn Index.repaired(self, shards: LostShards, take changes: List<Change>) -> Rewritten {
  rewrite(disk.lock("feed"), self, Lost { shards }, changes)
}

fn Index.after(self, take changes: List<Change>) -> Index { @repaired(Set(), changes).index }

// The ids in each shard's file, as in "ab cd".
fn Index.layout(self) -> Text {
  @shards
    .map(entry => disk.read_shard(disk.open("feed"), entry).map(product => product.id).join(""))
    .join(" ")
}

// Three shards of 60 bytes, under a limit of 100.
fn three_shards() -> Index {
  empty = Index.empty(100, 1h)
  disk.create("feed", empty)
  start = empty.after(["b", "d", "f", "h", "j", "l"].map(id => put(id, 30)))
  expect start.layout() == "bd fh jl"
  start
}

test "only the shard that changes is read or written" {
  start = three_shards()
  for at in [0, 2] { io.remove("feed/public/shards/{start.shards[at].name}") }
  next = start.after([put("g", 20)])
  expect next.generation == start.generation + 1
  expect next.shards[0] == start.shards[0] and next.shards[2] == start.shards[2]
  expect io.list_names("feed/public/shards") == [start.shards[1].name, next.shards[1].name].sorted()
}

test "a new product goes in a shard beside it" {
  expect three_shards().after([put("a", 20), put("i", 20), put("z", 20)]).layout() == "abd fhi jlz"
}

test "a shard is split when it's one byte over the limit" {
  start = three_shards()
  expect start.after([put("f", 70)]).layout() == "bd fh jl"
  expect start.after([put("f", 71)]).layout() == "bd f h jl"
}

test "a small shard is joined to a neighbor on either side" {
  start = three_shards()
  expect start.after([put("f", 15), delete("h")]).layout() == "bdf jl"
  expect start.after([put("b", 15), delete("d")]).layout() == "bfh jl"
}

test "small shards are joined when the one between them empties" {
  apart = three_shards().after([delete("b"), delete("l")])
  expect apart.layout() == "d fh j"
  expect apart.after([delete("f"), delete("h")]).layout() == "dj"
}

test "changes that change nothing give the same index" {
  start = three_shards()
  expect start.after([put("b", 30), delete("c"), put("f", 101)]) == start
}

test "deleting every product leaves no shard" {
  expect three_shards()
    .after(["b", "d", "f", "h", "j", "l"].map(id => delete(id))).shards
    .is_empty()
}

test "a lost shard holds nothing, and only what's in its range counts as put back" {
  start = three_shards()
  (ids, layout, put_back): (Str, Str, Size) = each(
    ("", "bd jl", 0),
    ("f h", "bd fh jl", 2),
    ("e g i", "bde gi jl", 1),
    ("f g h i", "bd fg hi jl", 3),
  )
  repaired = start.repaired(Set.of([start.shards[1]]), ids.words().map(id => put(id, 30)))
  expect repaired.index.layout() == layout
  expect repaired.losses == [Loss.shard(start.shards[1], put_back)]
}

test "what's put back doesn't disturb a neighbor that has room for it" {
  start = three_shards()
  expect start.repaired(Set.of([start.shards[1]]), [put("f", 30)]).index.layout() == "bd f jl"
}

test "small shards are joined when the one between them is lost" {
  apart = three_shards().after([delete("b"), delete("l")])
  expect apart.repaired(Set.of([apart.shards[1]]), []).index.layout() == "dj"
}

test "no step is listed if a tombstone can't fit in a change file" {
  (limit, steps): (SizeLimit, Int) = each((15, 0), (16, 2))
  empty = Index.empty(limit, 1h, keep_changes: 9)
  disk.create("feed", empty)
  start = empty.after(["a", "b", "c", "d"].map(id => put(id, 11))).after([put("a", 12)])
  expect start.steps.size == 1 and start.after([delete("b")]).steps.size == steps
}
