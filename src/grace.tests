import ./index { Entry, GracePeriod }

fn clocks(date: Duration, uptime: Duration) -> Clocks {
  Clocks { date: Moment.epoch() + date, uptime }
}

fn at(time: Duration) -> Clocks { clocks(time, time) }
fn shard_name(digit: Str) -> Text { digit.repeat(64) + ".jsonl" }

// An index of one shard.
fn index_of(digit: Str, grace: GracePeriod = 1m) -> Index {
  entry = Entry { name: shard_name(digit), first_id: "p", last_id: "p", products: 1, bytes: 50 }
  Index.empty(100, grace).followed_by([entry])
}

fn Ledger.switch(self, from: Str, to: Str, time: Duration) -> Ledger {
  @before_switch(index_of(from), index_of(to)).settled(index_of(to), at(time))
}

test "only the time that both clocks show counts" {
  then = clocks(100h, 5h)
  expect elapsed(then, clocks(101h, 6h)) == 1h
  expect elapsed(then, clocks(900h, 6h)) == 1h    // The date jumped forward.
  expect elapsed(then, clocks(1h, 6h)) == 0s      // The date jumped back.
  expect elapsed(then, clocks(110h, 2h)) == 2h    // The machine was off.
  expect elapsed(then, clocks(101h, 700h)) == 1h  // The feed moved to another machine.
}

test "grace begins when the switch is over, and lasts exactly its period" {
  ledger = Ledger { as_of: at(0s) }.switch("a", "b", 10h)
  expect ledger.settled(index_of("b"), at(10h + 1m - 1us)).holds(shard_name("a"))
  expect not ledger.settled(index_of("b"), at(10h + 1m)).holds(shard_name("a"))
}

test "a shard that comes back and leaves again gets a new grace period" {
  ledger = Ledger { as_of: at(0s) }.switch("a", "b", 0s).switch("b", "a", 20s).switch("a", "c", 50s)
  expect ledger.grace_left.get(shard_name("a")) == 60s
  expect ledger.grace_left.get(shard_name("b")) == 30s
}

test "if a switch is undone, the new index's shards get the grace period" {
  ledger = Ledger { as_of: at(0s) }.before_switch(index_of("a"), index_of("b"))
  expect ledger.settled(index_of("a"), at(1h)).grace_left.keys() == [shard_name("b")]
}

test "after a change of period, a shard gets the longer one, even if the switch was undone" {
  (long, short) = (index_of("a", 1h), index_of("a", 1m))
  (from, to) = each((long, short), (short, long))
  ledger = Ledger { as_of: at(0s) }.before_switch(from, to).settled(short, at(10h))
  expect ledger.switch("a", "b", 10h + 20m).grace_left.get(shard_name("a")) == 40m
  expect ledger.switch("a", "b", 11h - 1s).grace_left.get(shard_name("a")) == 1m
}

test "a shard that leaves as the period changes gets the one that its index promised" {
  next = index_of("b", each(0s, 1h))
  ledger = Ledger { as_of: at(0s) }.before_switch(index_of("a"), next).settled(next, at(10h))
  expect ledger.grace_left.get(shard_name("a")) == 1m
}
