// Writes a step's lines to change files, each as soon as it's full, since a short batch of changes
// to variants can make a step as large as the catalog.
import ./disk { LockedFeed }
import ./index { ChangeFile, SizeLimit }
import ./product { Product }

pub type Recording {
  pub readonly limit: SizeLimit,
  written: List<ChangeFile> = [],
  pending: List<Product> = [],
  pending_bytes: Int = 0,
  // A tombstone is shorter than its product, so only a shard that was made by hand can clear this.
  pub readonly all_fit: Bool = true,
}

pub fn Recording.new(limit: SizeLimit) -> Recording { Recording { limit } }

fn Recording.flush(edit self, feed: LockedFeed) {
  if @pending.is_empty() { return }
  entry = disk.write_shard(feed, @pending)
  @written.push(ChangeFile { name: entry.name, bytes: entry.bytes })
  @pending.clear()
  @pending_bytes = 0
}

pub fn Recording.add(edit self, feed: LockedFeed, take lines: List<Product>) {
  if lines.any(line => line.bytes() > @limit) { @all_fit = false }
  if not @all_fit { return }

  for line in take lines {
    if @pending_bytes + line.bytes() > @limit { @flush(feed) }
    @pending_bytes += line.bytes()
    @pending.push(line)
  }
}

// Returns the step's files, unless a line had to be left out.
pub fn Recording.finish(take self, feed: LockedFeed) -> List<ChangeFile>? {
  if not @all_fit { return none }
  @flush(feed)
  @written
}
