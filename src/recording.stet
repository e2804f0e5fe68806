// Writes a step's lines to change files, each as soon as it's full, since a short batch of changes
// to variants can make a step as large as the catalog.
import ./catalog { Files, agrees_with_disk, lines_of }
import ./disk { LockedFeed }
import ./index { ChangeFile, SizeLimit }
import ./product { Product, ids_ascend, total_bytes }

pub type Recording {
  pub readonly limit: SizeLimit,
  written: List<ChangeFile> = [],
  pending: List<Product> = [],
  pending_bytes: Int = 0,
  // A tombstone is shorter than its product, so only a shard that was made by hand can clear this.
  pub readonly all_fit: Bool = true,
}
  claim every file in @written { file.bytes <= @limit }
  claim ids_ascend(@pending)
    and @pending_bytes == total_bytes(@pending)
    and @pending_bytes <= @limit

pub spec fn Recording.lines(self, files: Files) -> [Product] {
  lines_of(@written, files) + @pending
}

pub spec fn Recording.ends_before(self, id: [u8]) -> Bool {
  every line in @pending { line.id < id }
}

pub fn Recording.new(limit: SizeLimit) -> Recording { Recording { limit } }

fn Recording.flush(edit self, feed: LockedFeed) {
  claim every files: Files {
    if succeeds and agrees_with_disk(files) { lines_of(@written, files) == (old self).lines(files) }
  }

  if @pending.is_empty() { return }
  entry = disk.write_shard(feed, @pending)
  @written.push(ChangeFile { name: entry.name, bytes: entry.bytes })
  @pending.clear()
  @pending_bytes = 0
}

pub fn Recording.add(edit self, feed: LockedFeed, take lines: List<Product>) {
  proved require ids_ascend(lines) and every line in lines { @ends_before(line.id) }
  claim @limit == old @limit
  claim @all_fit == (old @all_fit and every line in old lines { line.line.size < @limit })
  claim every id: Text {
    if (old self).ends_before(id) and every line in old lines { line.id < id } { @ends_before(id) }
  }

  claim every files: Files {
    if succeeds and @all_fit and agrees_with_disk(files) {
      @lines(files) == (old self).lines(files) + old lines
    }
  }

  if lines.any(line => line.bytes() > @limit) { @all_fit = false }
  if not @all_fit { return }

  for done, line in take lines {
    invariant every held in @pending { (old @pending).has(held) or (old lines)[..done].has(held) }
    invariant every files: Files {
      if agrees_with_disk(files) {
        @lines(files) == (old self).lines(files) + (old lines)[..done]
      }
    }

    if @pending_bytes + line.bytes() > @limit { @flush(feed) }
    @pending_bytes += line.bytes()
    @pending.push(line)
  }
}

// Returns the step's files, unless a line had to be left out.
pub fn Recording.finish(take self, feed: LockedFeed) -> List<ChangeFile>? {
  claim if succeeds { (result is not none) == old @all_fit }
  claim if succeeds and result is some(step) {
    every file in step { file.bytes <= old @limit }
  }

  claim every files: Files {
    if succeeds and result is some(step) and agrees_with_disk(files) {
      lines_of(step, files) == (old self).lines(files)
    }
  }

  if not @all_fit { return none }
  @flush(feed)
  @written
}
