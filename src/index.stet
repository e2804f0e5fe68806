// The index that partners read first. It names each shard, and the range of product ids in it.
// It also lists the steps by which a partner can catch up from an earlier index.
import codec
import json { Json }
import sha256
import time

pub type SizeLimit = Size where it > 0
pub type GracePeriod = time.Seconds where it >= 0s, "can't be negative"
pub type StepLimit = Int where it >= 0, "can't be negative"
pub type ShardName = Text where is_shard_name(it), "isn't a shard's name"

pub type State = Text
  where it.size == 64 and it.bytes.all(byte => byte is '0'..='9' | 'a'..='f'),
    "has to be 64 lower-case hex digits"

// Whether this is a SHA-256 in lower-case hex, followed by ".jsonl".
pub fn is_shard_name(name: Str) -> Bool {
  digest = name.strip_suffix(".jsonl") else return false
  digest.size == 64 and digest.bytes.all(byte => byte is '0'..='9' | 'a'..='f')
}

pub data Entry { name: ShardName, first_id: Text, last_id: Text, products: Size, bytes: Size }

pub type LostShards = Set<Entry>

// The files that a repair gives up on. It takes each of these shards as holding no products, and
// drops the steps that list these change files. In any other run, nothing is lost.
pub data Lost { shards: LostShards = Set(), change_files: Set<Text> = Set() }

pub data ChangeFile { name: ShardName, bytes: Size }

// What changed in one generation, since the state before it.
pub data Step { from: State, files: List<ChangeFile> }

// A name stands for a shard's contents, so a state stands for one catalog, in any feed.
fn state_of(shards: [Entry]) -> Text {
  var names = ""
  for shard in shards {
    names.add(shard.name)
    names.push('\n')
  }

  codec.hex(sha256.sha256(names))
}

pub type Index {
  pub readonly generation: Size,
  pub readonly max_shard_bytes: SizeLimit,
  pub readonly grace: GracePeriod,
  pub readonly shards: List<Entry>,
  pub readonly keep_changes: StepLimit = 0,
  saved_state: State? = none,  // Earlier versions didn't write one.
  pub readonly steps: List<Step> = [],
}
  claim every shard in @shards { shard.bytes <= @max_shard_bytes }, "a shard is over the size limit"
  claim every shard in @shards { shard.first_id <= shard.last_id }, "a shard's range is backward"
  claim every i in 1..@shards.size { @shards[i - 1].last_id < @shards[i].first_id },
    "the shards overlap or are out of order"

pub Index is Json {
  is_saved = true
  grace as "grace_seconds"
  saved_state as "state"
  steps as "changes"
}

pub fn Index.empty(
  max_shard_bytes: SizeLimit,
  grace: GracePeriod,
  keep_changes: StepLimit = 0,
) -> Index {
  Index {
    generation: 0,
    max_shard_bytes,
    grace,
    shards: [],
    keep_changes,
    saved_state: state_of([]),
  }
}

pub fn Index.state(self) -> State { state_of(@shards) }

pub fn Index.description(self) -> Text {
  products = @shards.sum(shard => shard.products).with_noun("product", "products")
  "generation {@generation}: {products} in {@shards.size.with_noun("shard", "shards")}"
}

// Its shards are those that it was published with, or else it's too old to say.
pub spec fn Index.has_right_state(self) -> Bool { @saved_state is none or @saved_state == @state() }

// What's wrong with an index that has been read, besides what its type's claims rule out.
pub fn Index.flaw(self) -> LogLine? {
  if @saved_state is some(saved) and saved != @state() {
    return "the state is wrong for its shards"
  }

  if @steps.any(step => step.files.any(file => file.bytes > @max_shard_bytes)) {
    return "a change file is over the size limit"
  }

  none
}

// The shards are within the limit, and no id is in the range of two of them.
pub spec fn is_layout(shards: [Entry], limit: Int) -> Bool {
  (every shard in shards { shard.bytes <= limit and shard.first_id <= shard.last_id })
    and every i in 1..shards.size { shards[i - 1].last_id < shards[i].first_id }
}

pub spec fn are_latest_of(kept: [Step], steps: [Step]) -> Bool {
  kept.size <= steps.size and kept == steps[steps.size - kept.size..]
}

// Steps are only worth listing while it's less to fetch them than the shards.
spec fn are_worthwhile(steps: [Step], most: Int, shards: [Entry]) -> Bool {
  steps.size <= most
    and steps.sum(step => step.files.sum(file => file.bytes)) < shards.sum(shard => shard.bytes)
}

fn latest(steps: [Step], most: StepLimit, shards: [Entry]) -> [Step] {
  // It drops the oldest steps, and no more of them than it has to.
  claim are_latest_of(result, steps)
  claim result.size == 0 or are_worthwhile(result, most, shards)
  claim result.size == steps.size
    or not are_worthwhile(steps[steps.size - result.size - 1..], most, shards)

  var first = steps.size, room = shards.sum(shard => shard.bytes)
  while first > 0 and steps.size - first < most {
    bytes = steps[first - 1].files.sum(file => file.bytes)
    if bytes >= room { break }
    room -= bytes
    first -= 1
  }

  steps[first..]
}

// The generation only goes up if the shards are different. If there's then no step to them, the
// earlier steps lead nowhere, and are dropped.
pub fn Index.followed_by(self, take shards: List<Entry>, step: List<ChangeFile>? = none) -> Index {
  proved require is_layout(shards, @max_shard_bytes)
  claim result.max_shard_bytes == @max_shard_bytes and result.grace == @grace
  claim result.keep_changes == @keep_changes
  claim result.shards == old shards
  claim result.generation == @generation + if old shards == @shards { 0 } else { 1 }
  claim if old shards == @shards {
    result == self
  } else if result.steps.last() is some(newest) {
    newest.from == @state()
      and step == newest.files
      and are_latest_of(result.steps[..result.steps.size - 1], @steps)
      and are_worthwhile(result.steps, @keep_changes, result.shards)
  }

  if shards == @shards { return self }
  offered: List<Step> = if step is some(files) {
    @steps + [Step { from: @state(), files }]
  } else {
    []
  }

  steps = latest(offered, @keep_changes, shards)
  Index { ..self, generation: @generation + 1, saved_state: state_of(shards), steps, shards }
}

// It differs from the other at most in the two settings, and by some of the oldest steps.
pub spec fn Index.has_catalog_of(self, other: Index) -> Bool {
  @shards == other.shards
    and @generation == other.generation
    and @max_shard_bytes == other.max_shard_bytes
    and (other.saved_state is none or @saved_state == other.saved_state)
    and are_latest_of(@steps, other.steps)
}

// An index that an earlier version wrote gains its state here, so that partners can remember it.
pub fn Index.with_settings(self, grace: GracePeriod, keep_changes: StepLimit) -> Index {
  claim result.grace == grace and result.keep_changes == keep_changes
  claim result.has_catalog_of(self)
  claim if grace == @grace and keep_changes == @keep_changes {
    result == self
  } else {
    result.steps.size == min(@steps.size, keep_changes)
  }

  if grace == @grace and keep_changes == @keep_changes { return self }
  saved_state: State = @saved_state else @state()
  Index { ..self, grace, keep_changes, saved_state, steps: @steps.last_items(keep_changes) }
}

// Drops each step that lists one of these files. A partner couldn't get past it, so the older steps
// go too.
pub fn Index.without_changes(self, lost: Set<Text>) -> Index {
  claim are_latest_of(result.steps, @steps)
  claim every step in result.steps {
    every file in step.files { not lost.has(file.name) }
  }

  claim result.steps.size == @steps.size
    or any file in @steps[@steps.size - result.steps.size - 1].files { lost.has(file.name) }

  broken = @steps.find_last_where(step => step.files.any(file => lost.has(file.name)))
  if broken is some(at) { Index { ..self, steps: @steps[at + 1..] } } else { self }
}

// The steps that bring a partner up to date, or none if they have to fetch the shards.
pub fn Index.steps_since(self, state: Str) -> [Step]? {
  claim (result is none) == (state != @state() and every step in @steps { step.from != state })
  claim if result is some(steps) {
    are_latest_of(steps, @steps)
      and (steps.size == 0) == (state == @state())
      and every at, step in steps { (step.from == state) == (at == 0) }
  }

  if state == @state() { return @steps[@steps.size..] }
  @steps[try @steps.find_last_where(step => step.from == state)..]
}

// Each is given once, though several steps may list it.
pub fn Index.change_files(self) -> List<ChangeFile> {
  claim every file: ChangeFile {
    result.has(file) == any step in @steps { step.files.has(file) }
  }

  Set.of(@steps.flat_map(step => step.files)).keys()
}

pub spec fn Index.lists(self, name: [u8]) -> Bool {
  (any shard in @shards { shard.name == name }) or any step in @steps {
    any file in step.files { file.name == name }
  }
}

// The files that a partner may fetch. One of them can be both a shard and a change file.
pub fn Index.names(self) -> Set<Text> {
  claim every name: Text { result.has(name) == @lists(name) }

  var names = Set<Text>()
  names.reserve(@shards.size)
  for shard in @shards { names.add(shard.name) }
  for file in @change_files() { names.add(file.name) }
  names
}
