// Keeps track of the shards that the current index doesn't name, but a partner may still fetch.
import json { Json }
import time
import ./index { Index }

// Two clocks, read together. The date can be set, and the uptime starts again at each boot.
pub data Clocks { date: Moment, uptime: time.Seconds }

// The time that has surely passed. It's the lesser of what the two clocks say.
pub fn elapsed(then: Clocks, now: Clocks) -> Duration {
  claim result >= 0s
  claim result <= max(now.date - then.date, 0s)

  // If the clocks agree, all of the time counts.
  claim if now.uptime - then.uptime == now.date - then.date and now.date >= then.date {
    result == now.date - then.date
  }

  has_rebooted = now.uptime < then.uptime
  by_uptime: Duration = if has_rebooted { now.uptime } else { now.uptime - then.uptime }
  max(min(by_uptime, now.date - then.date), 0s)
}

// Whatever happens to the date, and with or without a reboot, no more time counts than has passed.
pub proof fn never_runs_fast(then: Clocks, now: Clocks, passed: Duration, has_rebooted: Bool) {
  require then.uptime >= 0s and passed >= 0s
  require if has_rebooted { now.uptime <= passed } else { now.uptime == then.uptime + passed }

  claim elapsed(then, now) <= passed
}

pub data Ledger {
  // The shards that are in only one of the two indexes of a switch. Their grace hasn't begun, since
  // partners can read the old index until the switch is over, however long that takes.
  switching: Set<Text> = Set(),
  grace_left: Map<Text, time.Seconds> = Map(),
  as_of: Clocks,
}

pub Ledger is Json {
  is_saved = true
  grace_left as "grace_seconds_left"
}

pub fn Ledger.holds(self, name: Str) -> Bool { @switching.has(name) or @grace_left.has(name) }

// The ledger to save before a switch. It has the new shards too, because a power cut can bring the
// old index back after a partner has read the new one.
pub fn Ledger.before_switch(self, from: Index, to: Index) -> Ledger {
  // Whichever index is there after a crash, the other one's shards are held.
  claim every shard in from.shards { to.lists(shard.name) or result.switching.has(shard.name) }
  claim every shard in to.shards { from.lists(shard.name) or result.switching.has(shard.name) }
  claim every name in @switching { result.switching.has(name) }
  claim identical(result.grace_left, @grace_left) and result.as_of == @as_of

  (before, after) = (from.names(), to.names())
  Ledger {
    ..self,
    switching: @switching.union(before.difference(after)).union(after.difference(before)),
  }
}

// The ledger as of `now`, which has to be read once `current` is durable.
pub fn Ledger.settled(self, current: Index, now: Clocks) -> Ledger {
  claim result.switching.is_empty() and result.as_of == now

  // A shard gets a whole grace period each time that it leaves the index, and is held exactly until
  // that has run out.
  claim every name: Text {
    left = if current.lists(name) { 0s } else { @left_at(name, current.grace, now) }
    if left > 0s { result.grace_left.get(name) == left } else { not result.grace_left.has(name) }
  }

  passed = elapsed(@as_of, now)
  var grace_left = Map<Text, time.Seconds>()
  for name, left in @grace_left {
    invariant every other: Text {
      if not _rest.has(other) and @grace_left.get(other) is some(was) {
        grace_left.get(other) == was - passed
      } else {
        not grace_left.has(other)
      }
    }

    grace_left[name] = left - passed
  }

  spec aged = grace_left
  for name in @switching {
    invariant every other: Text {
      if not _rest.has(other) and @switching.has(other) {
        grace_left.get(other) == current.grace
      } else {
        grace_left.get(other) == aged.get(other)
      }
    }

    grace_left[name] = current.grace
  }

  live = current.names()
  grace_left.retain((name, left) => left > 0s and not live.has(name))
  Ledger { grace_left, as_of: now }
}

pub spec fn Ledger.left_at(self, name: Text, grace: Duration, now: Clocks) -> Duration {
  if @switching.has(name) { return grace }
  left = @grace_left.get(name) else return 0s
  left - elapsed(@as_of, now)
}
