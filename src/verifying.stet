// The work of `verify`, which `replace` does too.
import ./disk

// Returns whether the feed is intact. It reports every bad file, and not just the first.
pub fn verify(path: Path) -> Bool {
  claim never uses files except [files.read]

  // It passes a feed exactly if every file of its index reads back intact.
  claim if succeeds and result {
    last disk.read_index returned current
      and every shard in current.shards { disk.read_shard(entry: shard) returned _ }
      and every file in current.change_files() { disk.read_changes(file: file) returned _ }
  }

  claim if succeeds and not result { disk.read_shard failed _ or disk.read_changes failed _ }

  feed = disk.open(path)
  current = disk.read_index(feed)
  var problems = Map<Text, LogLine>()  // These are by name, since a shard may be a change file too.
  for entry in current.shards {
    _ = disk.read_shard(feed, entry) catch e { problems[entry.name] = "{e}" }
  }

  for file in current.change_files() {
    _ = disk.read_changes(feed, file) catch e { problems[file.name] = "{e}" }
  }

  for _, problem in problems { Log.line("shardfeed: {problem}") }
  if not problems.is_empty() { return false }
  Console.print("{current.description()}, all intact")
  true
}
