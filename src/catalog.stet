// For claims only: the products that a partner gets from an index, and what a batch does to them.
import ./batch { Change, change_to, changes_ascend }
import ./differences { is_step, line_for, tombstone }
import ./disk
import ./index { ChangeFile, Entry, Index, LostShards, Step, are_latest_of, is_layout }
import ./merging { Refusal, product_after, reports, should_refuse }
import ./product { Product, ids_ascend, product_with }
import ./shard { describes }

// The products in each shard's file, by its name. A proof can't see the disk, so a claim is made of
// every such map that agrees with what the run has read and written.
pub type Files = Map<Text, List<Product>>

pub spec fn products_of(entry: Entry, files: Files) -> [Product] { files.get(entry.name) else [] }

pub spec fn agrees_with_disk(files: Files) -> Bool {
  (every disk.read_shard(_, entry) returned products { products == products_of(entry, files) })
    and every disk.write_shard(_, products) returned entry { products == products_of(entry, files) }
}

// This run has saved the shard, or has found its file already there with the same contents.
pub spec fn was_written(entry: Entry) -> Bool {
  any disk.write_shard(_, products) returned written {
    written == entry and ids_ascend(products) and describes(entry, products)
  }
}

spec fn is_intact(entry: Entry, files: Files) -> Bool {
  ids_ascend(products_of(entry, files)) and describes(entry, products_of(entry, files))
}

pub spec fn are_intact(shards: [Entry], files: Files) -> Bool {
  every shard in shards { is_intact(shard, files) }
}

// All the products, as a partner reads them.
pub spec fn catalog_of(shards: [Entry], files: Files) -> [Product] {
  shards.flat_map(shard => products_of(shard, files))
}

// All the lines of a step, as a partner reads them.
pub spec fn lines_of(step: [ChangeFile], files: Files) -> [Product] {
  step.flat_map(file => lines_in(file, files))
}

spec fn lines_in(file: ChangeFile, files: Files) -> [Product] { files.get(file.name) else [] }

// The steps of `next` are those of `current`, less some of the oldest. If the shards differ, they
// end with a step from `state` that has just the differences, unless none is left.
pub spec fn follows(next: Index, current: Index, state: [u8], files: Files) -> Bool {
  if next.shards == current.shards { return are_latest_of(next.steps, current.steps) }
  newest = next.steps.last() else return true
  are_latest_of(next.steps[..next.steps.size - 1], current.steps)
    and newest.from == state
    and is_step(
      lines_of(newest.files, files),
      catalog_of(current.shards, files),
      catalog_of(next.shards, files),
    )
}

spec fn left_in(entry: Entry, lost: LostShards, files: Files) -> [Product] {
  if lost.has(entry) { [] } else { products_of(entry, files) }
}

pub spec fn others_are_intact(shards: [Entry], lost: LostShards, files: Files) -> Bool {
  every shard in shards { lost.has(shard) or is_intact(shard, files) }
}

// The products that a batch builds on.
pub spec fn survivors(shards: [Entry], lost: LostShards, files: Files) -> [Product] {
  shards.flat_map(shard => left_in(shard, lost, files))
}

pub proof fn all_survive(shards: [Entry], lost: LostShards, files: Files) {
  require lost.is_empty()
  claim survivors(shards, lost, files) == catalog_of(shards, files)
}

// An id that's between two shards belongs to the one on its left, and an id that's before them all
// belongs to the first.
pub spec fn owns(shards: [Entry], at: Int, id: [u8]) -> Bool {
  (not (0 < at < shards.size) or shards[at].first_id <= id)
    and (not (0 <= at < shards.size - 1) or id < shards[at + 1].first_id)
}

// Whether a shard before the one at this position owns the id.
spec fn is_passed(shards: [Entry], at: Int, id: [u8]) -> Bool {
  at > 0 and (at >= shards.size or id < shards[at].first_id)
}

// `done` has the outcome for the ids of the shards before this position, and nothing else.
pub spec fn is_done_before(
  at: Int,
  current: Index,
  lost: LostShards,
  changes: [Change],
  files: Files,
  done: [Product],
) -> Bool {
  every id: Text {
    was = product_with(survivors(current.shards, lost, files), id)
    wanted = product_after(was, change_to(changes, id), current.max_shard_bytes)
    product_with(done, id) == if is_passed(current.shards, at, id) { wanted } else { none }
  }
}

// `lines` has the step's lines for those ids, and nothing else.
pub spec fn is_recorded_before(
  at: Int,
  current: Index,
  lost: LostShards,
  changes: [Change],
  files: Files,
  lines: [Product],
) -> Bool {
  ids_ascend(lines) and every id: Text {
    was = product_with(survivors(current.shards, lost, files), id)
    wanted = line_for(was, product_after(was, change_to(changes, id), current.max_shard_bytes))
    product_with(lines, id) == if is_passed(current.shards, at, id) { wanted } else { none }
  }
}

// `refusals` has the refusals for those ids, and for no others.
pub spec fn is_reported_before(
  at: Int,
  current: Index,
  lost: LostShards,
  changes: [Change],
  files: Files,
  refusals: [Refusal],
) -> Bool {
  every id: Text {
    was = product_with(survivors(current.shards, lost, files), id)
    is_refused = should_refuse(was, change_to(changes, id), current.max_shard_bytes)
    reports(refusals, id) == (is_passed(current.shards, at, id) and is_refused)
  }
}

// A feed with no shards has one position, with no products.
pub spec fn products_at(shards: [Entry], lost: LostShards, at: Int, files: Files) -> [Product] {
  if 0 <= at < shards.size { left_in(shards[at], lost, files) } else { [] }
}

proof fn shards_ascend(shards: [Entry], limit: Int) {
  require is_layout(shards, limit)
  claim every j in 0..shards.size {
    every i in 0..j { shards[i].last_id < shards[j].first_id }
  }
}

// An index gives no product twice.
pub proof fn catalog_ascends(shards: [Entry], lost: LostShards, limit: Int, files: Files) {
  require is_layout(shards, limit) and others_are_intact(shards, lost, files)
  claim ids_ascend(survivors(shards, lost, files))
  claim every product in survivors(shards, lost, files) {
    shards.size > 0 and product.id <= shards[shards.size - 1].last_id
  }

  if shards.size > 0 {
    last = shards[shards.size - 1]
    earlier = shards[..shards.size - 1]
    catalog_ascends(earlier, lost, limit, files)
    prove survivors(shards, lost, files)
      == survivors(earlier, lost, files) + left_in(last, lost, files)
  }
}

// A shard has just the products whose ids it owns.
pub proof fn shard_is_owned(shards: [Entry], lost: LostShards, limit: Int, at: Int) {
  require is_layout(shards, limit) and 0 <= at < max(shards.size, 1)
  claim every files: Files {
    if others_are_intact(shards, lost, files) {
      every id: Text {
        product_with(products_at(shards, lost, at, files), id)
          == if owns(shards, at, id) {
            product_with(survivors(shards, lost, files), id)
          } else {
            none
          }
      }
    }
  } by {
    shards_ascend(shards, limit)
    if others_are_intact(shards, lost, files) {
      catalog_ascends(shards, lost, limit, files)
      prove every shard in shards {
        every product in left_in(shard, lost, files) {
          shard.first_id <= product.id <= shard.last_id
        }
      }
    }
  }
}

// A shard's group has just the changes whose ids it owns.
pub proof fn group_is_owned(
  shards: [Entry],
  limit: Int,
  groups: [List<Change>],
  changes: [Change],
  at: Int,
) {
  require is_layout(shards, limit) and changes_ascend(changes)
  require groups.size == max(shards.size, 1) and 0 <= at < groups.size
  require groups.flat_map(group => group) == changes
  require every i, group in groups {
    every change in group { owns(shards, i, change.id) }
  }

  claim every id: Text {
    change_to(groups[at], id) == if owns(shards, at, id) { change_to(changes, id) } else { none }
  }

  shards_ascend(shards, limit)
}

// The products that each state stands for.
pub type Catalogs = Map<Text, List<Product>>

// The catalog before the step at this position, or that of `state` once they're all done.
spec fn catalog_before(at: Int, steps: [Step], state: Text, catalogs: Catalogs) -> [Product] {
  catalogs.get(if 0 <= at < steps.size { steps[at].from } else { state }) else []
}

// Each step leads to the state that the next is from, and the last leads to this one.
pub spec fn lead_to(state: Text, steps: [Step], catalogs: Catalogs, files: Files) -> Bool {
  every at, step in steps {
    is_step(
      lines_of(step.files, files),
      catalog_before(at, steps, state, catalogs),
      catalog_before(at + 1, steps, state, catalogs),
    )
  }
}

// A feed starts with no steps, so this shows that its steps never have a gap.
pub proof fn no_gap_opens(
  current: Index,
  was: Text,
  next: Index,
  now: Text,
  catalogs: Catalogs,
  files: Files,
) {
  require catalogs.get(was) == catalog_of(current.shards, files)
  require catalogs.get(now) == catalog_of(next.shards, files)
  require lead_to(was, current.steps, catalogs, files) and follows(next, current, was, files)
  claim lead_to(now, next.steps, catalogs, files)
}

// What a partner has for one id, after applying these steps.
spec fn caught_up(held: Product?, id: Text, steps: [Step], files: Files) -> Product? {
  oldest = steps.first() else return held
  line = product_with(lines_of(oldest.files, files), id)
  caught_up(if line == tombstone(id) { none } else { line else held }, id, steps[1..], files)
}

// Whichever step a partner starts from, they end up with no product that's stale, missing or extra.
pub proof fn partners_catch_up(
  first: Int,
  id: Text,
  steps: [Step],
  state: Text,
  catalogs: Catalogs,
  files: Files,
) {
  require 0 <= first <= steps.size and lead_to(state, steps, catalogs, files)
  require every _, products in catalogs { not products.has(tombstone(id)) }
  claim caught_up(
    product_with(catalog_before(first, steps, state, catalogs), id),
    id,
    steps[first..],
    files,
  ) == product_with(catalogs.get(state) else [], id)
  decreases steps.size - first

  if first < steps.size {
    partners_catch_up(first + 1, id, steps, state, catalogs, files)
  }
}
