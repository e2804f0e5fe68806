// Switches partners from one index to the next. A switch is safe wherever it's cut short, because a
// run holds the lock throughout and keeps to this order:
//
// 1. `recover` finishes whatever an earlier run left undone.
// 2. `write_shard` saves each new file, which no index lists yet.
// 3. `check_files` sees that every file of the next index is there.
// 4. `publish` syncs the files' names, saves the ledger, and only then replaces the index.
// 5. `recover` syncs the index, and only then starts the grace period of what the switch retired.
part of disk

// A feed as recovery left it.
pub type Recovered {
  pub readonly index: Index,
  pub readonly ledger: Ledger,
  pub readonly removed: Size,
}
  // A switch starts from one of these, so it never builds on an index whose state is wrong.
  claim @index.has_right_state()

// Switches partners to the next index, by one rename. The caller has to call `recover` afterward,
// to start the grace period.
pub fn publish(feed: LockedFeed, recovered: Recovered, next: Index) {
  claim before save_index(_, published) { published == next }
  claim if succeeds { save_index returned _ }
  claim never uses files except [io.Folder.sync, save_ledger, save_index]

  // The ledger is saved first, or a crash would make the shards of one of the two indexes look as
  // if never published.
  claim before save_index(_, _) {
    last save_ledger(_, saved) returned _ and saved.covers(recovered.index, next)
  }

  // The grace periods of earlier switches go on as they were.
  claim before save_ledger(_, saved) {
    identical(saved.grace_left, recovered.ledger.grace_left)
      and (next.grace != recovered.index.grace
        or identical(saved.promised, recovered.ledger.promised))
      and saved.as_of == recovered.ledger.as_of
      and (every name in recovered.ledger.switching { saved.switching.has(name) })
      and every name: Text {
        period_of(saved.promised, name) >= period_of(recovered.ledger.promised, name)
      }
  }

  // A power cut can't keep the index and lose the name of one of its shards.
  claim before save_index(_, _) { io.Folder.sync(feed.served.shards, "") returned _ }

  // A shard that was found there may be from a run that was killed.
  feed.served.shards.sync()
  save_ledger(feed, recovered.ledger.before_switch(recovered.index, next))
  save_index(feed, next)
}

fn read_clocks() -> Clocks {
  claim last Clock.now returned date and result.date == date
  claim last Process.read_clock(:since_boot) returned nanos
    and result.uptime.micros() == nanos / 1000

  Clocks { date: Clock.now(), uptime: Process.read_clock(:since_boot) / 1000 * 1us }
}

fn remove_shard(feed: LockedFeed, name: Str) {
  claim before io.Folder.remove(folder, file, _) { folder == feed.served.shards and file == name }
  claim if succeeds { io.Folder.remove returned _ }
  claim never uses files except [io.Folder.remove]

  feed.served.shards.remove(name, durable: false)
}

// Starts the grace period of the last switch, and removes the shards whose grace is over, those
// that were never published, and half-written files.
pub fn recover(feed: LockedFeed) -> Recovered {
  // It never removes a shard that the index names, or one that has any grace left.
  claim before remove_shard(_, name) {
    last read_index(feed.served) returned current
      and current.has_right_state()
      and not current.lists(name)
  }

  claim before remove_shard(_, name) {
    last Ledger.settled returned ledger and not ledger.grace_left.has(name)
  }

  // It removes every other shard that it finds.
  claim if succeeds {
    last io.Folder.list_names(feed.served.shards, "") returned found and every name in found {
      not is_shard_name(name)
        or result.index.lists(name)
        or result.ledger.grace_left.has(name)
        or remove_shard(name: name) returned _
    }
  }

  // Grace is counted once, by the index and the clocks that were just read.
  claim Ledger.settled.calls.size <= 1
  claim before Ledger.settled(_, current, now) {
    last read_index(feed.served) returned found
      and found == current
      and last read_clocks returned clocks
      and clocks == now
  }

  // It's counted from the saved ledger. If there's none, every shard starts a new period.
  claim before Ledger.settled(ledger, _, _) {
    last read_ledger(feed.top) returned found
      and if found is some(saved) {
        identical(ledger, saved)
      } else {
        last io.Folder.list_names(feed.served.shards, "") returned listed
          and every name in listed { not is_shard_name(name) or ledger.switching.has(name) }
      }
  }

  // That count is what's saved and returned.
  claim before save_ledger(_, saved) {
    last Ledger.settled returned ledger and identical(saved, ledger)
  }

  claim if succeeds {
    last read_index(feed.served) returned current
      and result.index == current
      and last save_ledger(_, saved) returned _
      and identical(result.ledger, saved)
  }

  claim never uses files except [
    files.read,
    io.Folder.sync,
    io.sync_parent,
    remove_shard,
    file_changes.remove_temps,
    save_ledger,
  ]

  // Until the index is synced, a power cut could bring back the one before it.
  claim before read_clocks() { io.Folder.sync(feed.served.public, "") returned _ }

  current = read_index(feed.served)
  feed.served.public.sync()
  io.sync_parent(feed.served.path)  // Or the feed before it, if `swap` was killed.
  now = read_clocks()

  // With no ledger, any shard may have been retired just now.
  names = shard_names(feed.served)
  saved = read_ledger(feed.top)
  ledger = (saved else Ledger { switching: Set.of(names), as_of: now }).settled(current, now)

  // Files are removed before the ledger is saved, so that this can make room on a full disk.
  live = current.names()
  unneeded = names.filter(name => not live.has(name) and not ledger.holds(name))
  for at, name in unneeded {
    invariant every gone in unneeded[..at] { remove_shard(name: gone) returned _ }

    remove_shard(feed, name)
  }

  // This alone goes by path. It's safe in any feed, since it spares a file that's being saved.
  path = feed.served.path
  for folder in [path, public_folder(path), shard_folder(path)] {
    _ = file_changes.remove_temps(folder)
  }

  feed.top.sync()
  feed.served.public.sync()
  feed.served.shards.sync()
  save_ledger(feed, ledger)
  Recovered { index: current, ledger, removed: unneeded.size }
}
