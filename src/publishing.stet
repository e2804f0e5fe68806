// The work of `apply` and `set`. Each takes its turn at the feed, makes the next index and switches
// to it, in the order that disk/switching.stet gives. Nothing here prints.
import ./batch { Change, changes_ascend }
import ./disk { LockedFeed, Recovered }
import ./index { GracePeriod, Index, Lost, StepLimit }
import ./merging { Refusal }
import ./rewriting { Loss, Rewritten }

// One run's turn at a feed. Other writers wait until it's dropped.
type Turn { feed: LockedFeed, recovered: Recovered, lost: Lost }

// A repair finds out what's lost. Any other run stops at a missing file, before it removes any.
fn Turn.begin(path: Path, is_repair: Bool = false) -> Turn {
  // Shards that went with their whole folder are lost like any others.
  feed = disk.lock(path, remakes_shard_folder: true)
  if is_repair {
    recovered = disk.recover(feed)
    lost = disk.find_lost(feed.served, recovered.index)
    return Turn { feed, recovered, lost }
  }

  disk.check_files(feed.served, disk.read_index(feed.served))
  recovered = disk.recover(feed)
  Turn { feed, recovered, lost: Lost {} }
}

// The index that's now in force, and what went wrong in cleaning up after the switch to it.
pub data Published { index: Index, cleanup_problem: LogLine? = none }

// Publishes an index, unless it's the current one.
fn Turn.switch_to(self, take next: Index) -> Published {
  if next == @recovered.index { return Published { index: next } }
  disk.check_files(@feed.served, next)  // One may have been lost since the run began.
  disk.publish(@feed, @recovered, next)
  _ = disk.recover(@feed) catch e { return Published { index: next, cleanup_problem: "{e}" } }
  Published { index: next }
}

// How many shards are in both indexes, only in the later one, and only in the earlier one.
pub data Turnover { kept: Int, added: Int, retired: Int }

fn Turnover.between(was: Index, now: Index) -> Turnover {
  earlier = Set.of(was.shards.map(shard => shard.name[..]))
  kept = now.shards.count(shard => earlier.has(shard.name))
  Turnover { kept, added: now.shards.size - kept, retired: was.shards.size - kept }
}

// What became of a batch.
pub data Outcome {
  published: Published,
  turnover: Turnover,
  losses: List<Loss>,
  refusals: List<Refusal>,
}

// This is the work of `apply`.
pub fn apply_batch(path: Path, take changes: List<Change>, is_repair: Bool) -> Outcome {
  proved require changes_ascend(changes)

  // If it succeeds, the rewritten index is the published one, and no refusal is left out.
  claim if succeeds {
    any rewriting.rewrite(_, current, _, _) returned rewritten {
      result.refusals == rewritten.refusals
        and (rewritten.index == current or disk.publish(next: rewritten.index) returned _)
    }
  }

  // Only a repair gives up on any file, and then on just those that it found lost.
  claim before rewriting.rewrite(_, current, lost, _) {
    if is_repair {
      last disk.find_lost(_, current) returned found and identical(found, lost)
    } else {
      lost.shards.is_empty() and lost.change_files.is_empty()
    }
  }

  turn = Turn.begin(path, is_repair)
  was = turn.recovered.index
  Rewritten { index: next, losses, refusals } =
    rewriting.rewrite(turn.feed, was, turn.lost, changes)
  turnover = Turnover.between(was, next)
  Outcome { published: turn.switch_to(next), turnover, losses, refusals }
}

// Only the settings differ, and one that wasn't given is as it was.
spec fn has_settings(
  now: Index,
  was: Index,
  grace: GracePeriod?,
  keep_changes: StepLimit?,
) -> Bool {
  now.has_catalog_of(was)
    and now.grace == (grace else was.grace)
    and now.keep_changes == (keep_changes else was.keep_changes)
}

// This is the work of `set`.
pub fn set_settings(path: Path, grace: GracePeriod?, keep_changes: StepLimit?) -> Published {
  // Both settings go out in one switch.
  claim disk.publish.calls.size <= 1
  claim before disk.publish(_, recovered, next) {
    has_settings(next, recovered.index, grace, keep_changes)
  }

  claim if succeeds {
    any disk.recover returned recovered {
      has_settings(result.index, recovered.index, grace, keep_changes)
        and (result.index == recovered.index or disk.publish(next: result.index) returned _)
    }
  }

  // It drops no more steps than it has to.
  claim before disk.publish(_, recovered, next) {
    next.steps.size == min(recovered.index.steps.size, next.keep_changes)
  }

  // If nothing differs, the index is left alone.
  claim before disk.publish(_, recovered, next) {
    next.grace != recovered.index.grace or next.keep_changes != recovered.index.keep_changes
  }

  // This recovers first, so what a crashed run retired gets the period that was in force then.
  turn = Turn.begin(path)
  was = turn.recovered.index
  turn.switch_to(was.with_settings(grace else was.grace, keep_changes else was.keep_changes))
}
