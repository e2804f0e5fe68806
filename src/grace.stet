// Keeps track of the shards that a partner who read an earlier index may still fetch.
// A change file counts as a shard here.
import json { Json }
import time
import ./index { Index }

// Two clocks, read together. The date can be set, and the uptime starts again at each boot.
pub data Clocks { date: Moment, uptime: time.Seconds }

// The time that has surely passed. It's the lesser of what the two clocks say.
pub fn elapsed(then: Clocks, now: Clocks) -> Duration {
  claim result >= 0s
  claim result <= max(now.date - then.date, 0s)

  // If the clocks agree, all of the time counts.
  claim if now.uptime - then.uptime == now.date - then.date and now.date >= then.date {
    result == now.date - then.date
  }

  has_rebooted = now.uptime < then.uptime
  by_uptime: Duration = if has_rebooted { now.uptime } else { now.uptime - then.uptime }
  max(min(by_uptime, now.date - then.date), 0s)
}

// Whatever happens to the date, and with or without a reboot, no more time counts than has passed.
pub proof fn never_runs_fast(then: Clocks, now: Clocks, passed: Duration, has_rebooted: Bool) {
  require then.uptime >= 0s and passed >= 0s
  require if has_rebooted { now.uptime <= passed } else { now.uptime == then.uptime + passed }

  claim elapsed(then, now) <= passed
}

pub data Ledger {
  // The shards that are in only one of the two indexes of a switch. Their grace hasn't begun, since
  // partners can read the old index until the switch is over, however long that takes.
  switching: Set<Text> = Set(),
  // What's owed to the partners of an index whose period may not be the current one's: that of a
  // feed that this one replaces, or either index of a change of period. That hasn't begun either.
  promised: Map<Text, time.Seconds> = Map(),
  // A shard that's in the index may be here too, as an earlier index may have promised it longer.
  grace_left: Map<Text, time.Seconds> = Map(),
  as_of: Clocks,
}

pub Ledger is Json {
  is_saved = true
  promised as "inherited_seconds"
  grace_left as "grace_seconds_left"
}

pub fn Ledger.holds(self, name: Str) -> Bool {
  @switching.has(name) or @promised.has(name) or @grace_left.has(name)
}

// Whether this holds the shards of both indexes, whichever is there after a crash.
pub spec fn Ledger.covers(self, from: Index, to: Index) -> Bool {
  every name: Text {
    if from.grace == to.grace {
      from.lists(name) == to.lists(name) or @switching.has(name)
    } else {
      (not from.lists(name) or period_of(@promised, name) >= from.grace)
        and (not to.lists(name) or period_of(@promised, name) >= to.grace)
    }
  }
}

// The ledger to save before a switch. It has the new shards too, because a power cut can bring the
// old index back after a partner has read the new one.
pub fn Ledger.before_switch(self, from: Index, to: Index) -> Ledger {
  claim result.covers(from, to)
  claim every name in @switching { result.switching.has(name) }
  claim identical(result.grace_left, @grace_left) and result.as_of == @as_of
  claim every name: Text {
    period_of(result.promised, name) >= period_of(@promised, name)
  }

  claim if from.grace == to.grace { identical(result.promised, @promised) }

  (before, after) = (from.names(), to.names())

  // Even a shard that's in both needs a record then, as it may be retired under the shorter period.
  if from.grace != to.grace {
    by_either = longest(each_with(before, from.grace), each_with(after, to.grace))
    return Ledger { ..self, promised: longest(@promised, by_either) }
  }

  Ledger {
    ..self,
    switching: @switching.union(before.difference(after)).union(after.difference(before)),
  }
}

pub spec fn period_of(periods: Map<Text, time.Seconds>, name: Text) -> Duration {
  periods.get(name) else 0s
}

fn each_with(names: Set<Text>, period: Duration) -> Map<Text, time.Seconds> {
  claim every name: Text {
    if names.has(name) { result.get(name) == period } else { not result.has(name) }
  }

  var periods = Map<Text, time.Seconds>()
  for name in names { periods[name] = period }

  periods
}

// Gives each shard the longer of its two periods, and leaves out those that have run out.
pub fn longest(
  these: Map<Text, time.Seconds>,
  those: Map<Text, time.Seconds>,
) -> Map<Text, time.Seconds> {
  claim every name: Text {
    longer = max(period_of(these, name), period_of(those, name))
    if longer > 0s { result.get(name) == longer } else { not result.has(name) }
  }

  var periods = these
  for name, period in those {
    invariant every other: Text {
      if not _rest.has(other) and those.get(other) is some(offered) {
        periods.get(other) == max(period_of(these, other), offered)
      } else {
        periods.get(other) == these.get(other)
      }
    }

    periods[name] = max(these.get(name) else 0s, period)
  }

  periods.retain((_, period) => period > 0s)
  periods
}

// The ledger as of `now`, which has to be read once `current` is durable.
pub fn Ledger.settled(self, current: Index, now: Clocks) -> Ledger {
  claim result.switching.is_empty() and result.promised.is_empty() and result.as_of == now

  // A shard gets a whole grace period each time that it leaves the index, and is held exactly until
  // all of its periods have run out.
  claim every name: Text {
    left = @left_at(name, current, now)
    if left > 0s { result.grace_left.get(name) == left } else { not result.grace_left.has(name) }
  }

  passed = elapsed(@as_of, now)
  var aged = Map<Text, time.Seconds>()
  for name, left in @grace_left {
    invariant every other: Text {
      if not _rest.has(other) and @grace_left.get(other) is some(was) {
        aged.get(other) == was - passed
      } else {
        not aged.has(other)
      }
    }

    aged[name] = left - passed
  }

  begun = each_with(@switching.difference(current.names()), current.grace)
  Ledger { grace_left: longest(aged, longest(begun, @promised)), as_of: now }
}

pub spec fn Ledger.left_at(self, name: Text, current: Index, now: Clocks) -> Duration {
  aged: Duration = if @grace_left.get(name) is some(left) {
    left - elapsed(@as_of, now)
  } else {
    0s
  }

  begun: Duration = if @switching.has(name) and not current.lists(name) {
    current.grace
  } else {
    0s
  }

  max(aged, max(begun, period_of(@promised, name)))
}

// Whichever index of a switch a partner read, and whichever is there afterward, they get the period
// that they were promised. Either the ledger holds the shard that long, or an index with as long a
// period still lists it.
pub proof fn no_promise_is_cut(
  ledger: Ledger,
  from: Index,
  to: Index,
  seen: Index,
  current: Index,
  name: Text,
  now: Clocks,
) {
  require ledger.covers(from, to) and seen.lists(name)
  require (seen == from or seen == to) and (current == from or current == to)
  claim ledger.left_at(name, current, now) >= seen.grace
    or (current.lists(name) and current.grace >= seen.grace)
}

// How long partners may need each shard of a feed, if it's replaced while it has this index.
pub fn Ledger.owed(self, current: Index, now: Clocks) -> Map<Text, time.Seconds> {
  claim every name: Text {
    not current.lists(name) or period_of(result, name) >= current.grace
  }

  claim every name: Text { period_of(result, name) >= @left_at(name, current, now) }

  empty = Index.empty(current.max_shard_bytes, current.grace)
  @before_switch(current, empty).settled(empty, now).grace_left
}
