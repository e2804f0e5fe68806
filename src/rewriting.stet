// Turns an index and a batch into the next index. It walks the shards in order, reads only those
// that it has to, and writes each new one as soon as its right-hand neighbor is known.
import system
import ./batch { Change, changes_ascend }
import ./catalog {
  Files, agrees_with_disk, all_survive, are_intact, catalog_ascends, catalog_of, group_is_owned,
  follows, is_done_before, is_recorded_before, is_reported_before, others_are_intact, owns,
  products_at, products_of, shard_is_owned, survivors, was_written,
}
import ./differences { is_step }
import ./disk { LockedFeed }
import ./index { Entry, Index, Lost, LostShards, SizeLimit, is_layout }
import ./merging { Refusal, adds_refusals, is_outcome }
import ./product { Product, ids_ascend, product_with, total_bytes }
import ./recording { Recording }
import ./sizing

// A shard of the next index.
type Piece = kept(Entry) | unwritten(List<Product>)

spec fn Piece.fits(self, limit: Int) -> Bool {
  match self {
    :kept(entry) => entry.bytes <= limit and entry.first_id <= entry.last_id
    :unwritten(products) =>
      products.size > 0 and ids_ascend(products) and total_bytes(products) <= limit
  }
}

spec fn Piece.first_id(self) -> [u8] {
  match self {
    :kept(entry) => entry.first_id
    :unwritten(products) => if products.size > 0 { products[0].id } else { "" }
  }
}

spec fn Piece.last_id(self) -> [u8] {
  match self {
    :kept(entry) => entry.last_id
    :unwritten(products) => if products.size > 0 { products[products.size - 1].id } else { "" }
  }
}

spec fn Piece.products(self, files: Files) -> [Product] {
  match self {
    :kept(entry) => products_of(entry, files)
    :unwritten(products) => products
  }
}

spec fn contents_of(pieces: [Piece], files: Files) -> [Product] {
  pieces.flat_map(piece => piece.products(files))
}

fn Piece.bytes(self) -> Int {
  match self {
    :kept(entry) => entry.bytes
    :unwritten(products) => products.sum(product => product.bytes())
  }
}

fn Piece.into_products(take self, feed: LockedFeed) -> List<Product> {
  match take self {
    :kept(entry) => disk.read_shard(feed.served, entry)
    :unwritten(products) => products
  }
}

fn Piece.write(self, feed: LockedFeed) -> Entry {
  proved require if self is :unwritten(products) { products.size > 0 and ids_ascend(products) }

  match self {
    :kept(entry) => entry
    :unwritten(products) => disk.write_shard(feed, products)
  }
}

// The next index so far. Its last piece is held back, since the one after may be joined to it.
type Draft { written: List<Entry> = [], last: Piece? = none }

spec fn Draft.is_valid(self, limit: Int) -> Bool {
  last = @last else return @written.size == 0
  is_layout(@written, limit)
    and last.fits(limit)
    and (@written.size == 0 or @written[@written.size - 1].last_id < last.first_id())
}

spec fn Draft.products(self, files: Files) -> [Product] {
  catalog_of(@written, files) + if @last is some(last) { last.products(files) } else { [] }
}

spec fn Draft.lists(self, entry: Entry) -> Bool { @written.has(entry) or @last == :kept(entry) }

spec fn Draft.ends_before(self, id: [u8]) -> Bool {
  last = @last else return true
  last.last_id() < id
}

fn Draft.add(edit self, feed: LockedFeed, limit: SizeLimit, take piece: Piece) {
  proved require @is_valid(limit) and piece.fits(limit) and @ends_before(piece.first_id())
  claim if succeeds { @is_valid(limit) }
  claim if succeeds {
    @last is some(last) and last.last_id() == (old piece).last_id()
  }

  claim every entry: Entry {
    if succeeds and @lists(entry) {
      (old self).lists(entry) or old piece == :kept(entry) or was_written(entry)
    }
  }

  // A join loses no product, and keeps their order.
  claim every files: Files {
    if succeeds and agrees_with_disk(files) {
      @products(files) == (old self).products(files) + (old piece).products(files)
    }
  }

  last = @last.take() else {
    @last = piece
    return
  }

  if sizing.should_join(last.bytes(), piece.bytes(), limit) {
    var joined = last.into_products(feed)
    joined.append(piece.into_products(feed))
    @last = :unwritten(joined)
  } else {
    @written.push(last.write(feed))
    @last = piece
  }
}

// Returns the changes for each shard, or one group if there are no shards.
fn route(take changes: List<Change>, shards: [Entry]) -> List<List<Change>> {
  proved require changes_ascend(changes)
  claim result.size == max(shards.size, 1)
  claim every group in result { changes_ascend(group) }
  claim every i, group in result {
    every change in group { owns(shards, i, change.id) }
  }

  // Each change is in exactly one group.
  claim result.flat_map(group => group) == old changes

  var groups = List.filled(max(shards.size, 1), List<Change>()), at = 0
  for done, change in take changes {
    spec rest = (old changes)[done..]

    invariant groups.flat_map(group => group) == (old changes)[..done]
    invariant every i in at + 1..groups.size { groups[i].is_empty() }
    invariant every later in rest { at == 0 or shards[at].first_id <= later.id }
    invariant every group in groups {
      every routed in group {
        every later in rest { routed.id < later.id }
      }
    }

    while at + 1 < shards.size and shards[at + 1].first_id <= change.id { at += 1 }
    groups[at].push(change)
  }

  groups
}

// What a repair says of a lost file. `put_back` counts the products that the next index has in the
// shard's range of ids.
pub type Loss = shard(Entry, put_back: Size) | change_file(name: Text)

pub Loss is Shown {
  fn text(self) -> LogLine {
    match self {
      :shard(entry, put_back) => {
        name = system.unquoted_line(entry.name)
        ids: LogLine = "ids {entry.first_id} to {entry.last_id}"
        "lost {name}: {ids}, {entry.products} held, {put_back} put back"
      }
      :change_file(name) =>
        "lost {system.unquoted_line(name)}: its steps and older ones are dropped"
    }
  }
}

// A first load's step would be as large as its shards, and nobody knows what a lost shard held.
fn has_step(current: Index, lost: LostShards) -> Bool {
  current.keep_changes > 0 and not current.shards.is_empty() and lost.is_empty()
}

// `changed` is this shard's part of the step, if there's to be one.
data Revision { pieces: List<Piece>, changed: List<Product> = [], loss: Loss? = none }

fn split_into_pieces(take products: List<Product>, limit: SizeLimit) -> List<Piece> {
  proved require ids_ascend(products)
  proved require every product in products { product.line.size < limit }
  claim every piece in result {
    (any product in old products { product.id == piece.first_id() })
      and any product in old products { product.id == piece.last_id() }
  }

  var pieces = List<Piece>()
  parts = sizing.split(products, limit)
  spec all_parts = parts
  for done, part in take parts {
    invariant every files: Files {
      contents_of(pieces, files) == all_parts[..done].flat_map(each => each)
    }

    pieces.push(:unwritten(part))
  }

  pieces
}

// Returns what takes the place of one shard, or of the whole feed if that has none.
fn revise(
  feed: LockedFeed,
  current: Index,
  lost: LostShards,
  at: Size,
  take changes: List<Change>,
  edit refusals: List<Refusal>,
) -> Revision {
  proved require at < max(current.shards.size, 1) and changes_ascend(changes)
  proved require every change in changes { owns(current.shards, at, change.id) }
  claim if succeeds {
    every piece in result.pieces { piece.fits(current.max_shard_bytes) }
  }

  claim if succeeds {
    every piece in result.pieces {
      owns(current.shards, at, piece.first_id()) and owns(current.shards, at, piece.last_id())
    }
  }

  claim if succeeds {
    every i in 1..result.pieces.size {
      result.pieces[i - 1].last_id() < result.pieces[i].first_id()
    }
  }

  claim if succeeds {
    every piece in result.pieces {
      if piece is :kept(entry) { current.shards.has(entry) and not lost.has(entry) }
    }
  }

  claim every files: Files {
    was = products_at(current.shards, lost, at, files)
    if succeeds and agrees_with_disk(files) {
      is_outcome(contents_of(result.pieces, files), was, old changes, current.max_shard_bytes)
        and adds_refusals(refusals, old refusals, was, old changes, current.max_shard_bytes)
    }
  }

  claim if succeeds {
    ids_ascend(result.changed)
      and every line in result.changed { owns(current.shards, at, line.id) }
  }

  claim every files: Files {
    if succeeds and agrees_with_disk(files) and has_step(current, lost) {
      is_step(
        result.changed,
        products_at(current.shards, lost, at, files),
        contents_of(result.pieces, files),
      )
    }
  }

  limit = current.max_shard_bytes
  entry = current.shards.get(at) else {
    loaded = merging.apply([], changes, limit, edit refusals)
    return Revision { pieces: split_into_pieces(loaded, limit) }
  }

  if lost.has(entry) {
    resent = merging.apply([], changes, limit, edit refusals)
    put_back = resent.count(product => entry.first_id <= product.id <= entry.last_id)
    return Revision { pieces: split_into_pieces(resent, limit), loss: :shard(entry, put_back) }
  }

  if changes.is_empty() { return Revision { pieces: [:kept(entry)] } }
  products = disk.read_shard(feed.served, entry)
  merged = merging.apply(products, changes, limit, edit refusals)
  if merged == products { return Revision { pieces: [:kept(entry)] } }

  prove every product in products { owns(current.shards, at, product.id) }
  changed: List<Product> = if has_step(current, lost) {
    differences.between(products, merged)
  } else {
    []
  }

  prove every line in changed {
    product_with(products, line.id) is not none or product_with(merged, line.id) is not none
  }

  Revision { pieces: split_into_pieces(merged, limit), changed }
}

pub data Rewritten { index: Index, losses: List<Loss>, refusals: List<Refusal> }

// Writes the shards that the changes call for, and returns an index of them, not yet published.
pub fn rewrite(
  feed: LockedFeed,
  current: Index,
  lost: Lost,
  take changes: List<Change>,
) -> Rewritten {
  proved require changes_ascend(changes)

  // A batch can't raise the size limit, or cut the grace period.
  claim if succeeds {
    result.index.max_shard_bytes == current.max_shard_bytes and result.index.grace == current.grace
  }

  claim if succeeds { result.index.keep_changes == current.keep_changes }

  // It names no shard that isn't there.
  claim if succeeds {
    every shard in result.index.shards {
      (current.shards.has(shard) and not lost.shards.has(shard)) or was_written(shard)
    }
  }

  // The new index is intact, whichever shards were lost, and gives no product twice.
  claim every files: Files {
    if succeeds
        and agrees_with_disk(files)
        and others_are_intact(current.shards, lost.shards, files) {
      are_intact(result.index.shards, files) and ids_ascend(catalog_of(result.index.shards, files))
    }
  } by {
    if succeeds and are_intact(result.index.shards, files) {
      all_survive(result.index.shards, Set(), files)
      catalog_ascends(result.index.shards, Set(), current.max_shard_bytes, files)
    }
  }

  // It keeps every untouched product, makes every change that it should, and reports the others.
  claim every files: Files {
    was = survivors(current.shards, lost.shards, files)
    if succeeds
        and agrees_with_disk(files)
        and others_are_intact(current.shards, lost.shards, files) {
      is_outcome(catalog_of(result.index.shards, files), was, old changes, current.max_shard_bytes)
        and adds_refusals(result.refusals, [], was, old changes, current.max_shard_bytes)
    }
  }

  // Its steps are the latest of those that were listed, and then one with just what's different.
  claim every files: Files {
    if succeeds
        and agrees_with_disk(files)
        and others_are_intact(current.shards, lost.shards, files) {
      follows(result.index, current, current.state(), files)
    }
  }

  // Nobody knows what a lost shard held, so no step may lead past it.
  claim if succeeds and not lost.shards.is_empty() and result.index.shards != current.shards {
    result.index.steps.is_empty()
  }

  // Each change file was listed already, or is within the limit.
  claim if succeeds {
    every step in result.index.steps {
      every file in step.files {
        current.steps.has(step) or file.bytes <= current.max_shard_bytes
      }
    }
  }

  limit = current.max_shard_bytes
  var draft = Draft {}, recording = Recording.new(limit)
  var losses = List<Loss>(), refusals = List<Refusal>()
  groups = route(changes, current.shards)
  spec routed = groups
  for at, group in take groups {
    // The draft is a valid layout that ends before this shard, so this one's pieces can follow it.
    invariant draft.is_valid(limit)
    invariant at > 0 or draft.last is none
    invariant at >= current.shards.size or draft.ends_before(current.shards[at].first_id)
    invariant at > 0 or recording == Recording.new(limit)
    invariant at >= current.shards.size or recording.ends_before(current.shards[at].first_id)

    invariant every entry: Entry {
      if draft.lists(entry) {
        (current.shards.has(entry) and not lost.shards.has(entry)) or was_written(entry)
      }
    }

    invariant every files: Files {
      if agrees_with_disk(files) and others_are_intact(current.shards, lost.shards, files) {
        is_done_before(at, current, lost.shards, old changes, files, draft.products(files))
          and is_reported_before(at, current, lost.shards, old changes, files, refusals)
      }
    }

    invariant every files: Files {
      if agrees_with_disk(files)
          and others_are_intact(current.shards, lost.shards, files)
          and has_step(current, lost.shards)
          and recording.all_fit {
        is_recorded_before(at, current, lost.shards, old changes, files, recording.lines(files))
      }
    }

    proof group_is_owned(current.shards, limit, routed, old changes, at)
    proof shard_is_owned(current.shards, lost.shards, limit, at)

    Revision { pieces, changed, loss } =
      revise(feed, current, lost.shards, at, group, edit refusals)
    if take loss is some(found) { losses.push(found) }
    spec (recorded, lines) = (recording, changed)
    recording.add(feed, changed)
    prove every files: Files {
      every id: Text {
        product_with(recorded.lines(files) + lines, id)
          == (product_with(recorded.lines(files), id) else product_with(lines, id))
      }
    }

    spec (so_far, added) = (draft, pieces)
    for done, piece in take pieces {
      invariant every entry: Entry {
        if draft.lists(entry) {
          (current.shards.has(entry) and not lost.shards.has(entry)) or was_written(entry)
        }
      }

      invariant every files: Files {
        if agrees_with_disk(files) {
          draft.products(files) == so_far.products(files) + contents_of(added[..done], files)
        }
      }

      draft.add(feed, limit, piece)
    }

    prove every files: Files {
      (left, right) = (so_far.products(files), contents_of(added, files))
      every id: Text {
        product_with(left + right, id) == (product_with(left, id) else product_with(right, id))
      }
    }
  }

  spec whole = draft
  if draft.last is some(last) { draft.written.push(last.write(feed)) }
  prove every files: Files {
    if agrees_with_disk(files) { catalog_of(draft.written, files) == whole.products(files) }
  }

  // Without this step, the proof takes a long search.
  prove is_layout(draft.written, limit) by { cases whole.last }
  change_files = if has_step(current, lost.shards) { recording.finish(feed) } else { none }
  next = current.without_changes(lost.change_files).followed_by(draft.written, change_files)
  for name in lost.change_files { losses.push(:change_file(name)) }
  Rewritten { index: next, losses, refusals }
}
