// Changing a feed's settings, and the grace periods that have to outlast the change.
import server/scenarios {
  CommandResult, check_all_or_nothing, check_concurrent, read_file, run_command, wait, write_file,
}
import ../history { Interruption, interrupt_run, most_operations }
import ../partner { delete, fetch_catalog, fetch_index, files_in, put }
import ./helpers {
  FewSteps, expect_no_leftovers, first_state, in_force, path_of, prepare_batch, retire_an_index,
  run_set, saved_index, second_state, send, with_feed, with_two_steps,
}

type QuarterHours = Int where 0 <= it <= 4
type Move = apply(history.Id, history.Form) | set(QuarterHours, FewSteps) | wait

test "set refuses the size limit, and values that make no sense" with scenarios {
  with_feed(() => {
    for options in [
      "--grace 2h --max-shard-size 80",
      "--grace=-1s --keep-changes 1",
      "--grace soon",
      "--grace 2h --keep-changes=-1",
      "--keep-changes 1.5",
    ] {
      outcome = run_set(options)
      expect outcome.exit_code == 2 and outcome.stdout == ""
    }

    expect run_set("") == in_force("60", 0)
  })
}

test "set spells the settings as the index does, and init compares with them" with scenarios {
  with_feed(() => {
    (period, seconds): (Str, Str) =
      each(("0s", "0"), ("1us", "0.000001"), ("1500ms", "1.5"), ("900000h", "3240000000"))
    most = each(0, 1000, Int.max_value())
    options = "--grace {period} --keep-changes {most}"
    expect run_set(options) == in_force(seconds, most)
    expect saved_index().contains(`"grace_seconds":` + seconds + ",")
    expect run_command("init feed --max-shard-size 200 {options}") == CommandResult {}
    expect run_command("init feed --max-shard-size 200 --grace 1m").exit_code == 3
  })
}

test "set only changes the settings that it's given, and drops the oldest steps for good"
    with scenarios {
  with_two_steps(_ => {
    var wanted = fetch_index()
    for _ in 0..2 {
      wanted.keep_changes = each(0..=3)
      while wanted.changes.size > wanted.keep_changes { _ = wanted.changes.remove(0) }
      expect run_set("--keep-changes {wanted.keep_changes}").exit_code == 0
      expect fetch_index() == wanted
    }

    expect run_set("--grace 5s") == in_force("5", wanted.keep_changes)
    expect fetch_index() == partner.Published { ..wanted, grace_seconds: 5s }
  })
}

test "a shorter period doesn't cut the one that a partner was promised" with scenarios {
  with_feed(() => {
    indexes = [retire_an_index(), fetch_index()]
    expect run_set("--grace 0s") == in_force("0", 0)
    expect send([put("a", 70)]).exit_code == 0
    wait(58s)
    expect run_command("recover feed").stdout == "0 shards removed, 2 still in grace\n"
    wait(3s)
    expect run_command("recover feed").stdout == "2 shards removed, 0 still in grace\n"
  })
}

test "as settings change, a file stays just as long as some index promised it" (moves: [Move; 30])
    with scenarios {
  set_time_limit(120s)
  with_feed(grace: 30m, keep_changes: 2, () => {
    _ = send([put("y", 200), put("z", 200)])
    var needed_until = Map<Text, Duration>(), now = 0s
    for move in moves {
      earlier = fetch_index()
      match move {
        :apply(id, form) => {
          line = if form.bytes is some(bytes) { put(id.name, bytes) } else { delete(id.name) }
          expect send([line]).exit_code == 0
        }
        :set(quarter_hours, most) =>
          expect run_set("--grace {15m * quarter_hours} --keep-changes {most}").exit_code == 0
        :wait => {
          wait(14m)  // So no period ends within a minute of a run.
          now += 14m
        }
      }

      for name in earlier.names() {
        needed_until[name] = max(needed_until.get(name) else 0s, now + earlier.grace_seconds)
      }

      needed_until.retain((_, until) => until > now)
      expect run_command("recover feed").exit_code == 0
      expect Set.of(files_in("feed/public/shards"))
        == Set.of(fetch_index().names() + needed_until.keys())
    }
  })
}

test "whatever fails, both settings change or neither does" with scenarios {
  set_time_limit(120s)
  with_two_steps(_ => {
    check_all_or_nothing(
      "set feed --grace 2h --keep-changes 1",
      reads: ["set feed", "verify feed", "changes feed {first_state}"],
      ignored_files: ["feed/retired.json"],
    )
  })
}

test "an index that's read at any point of a stalled set gets the period that it promised"
    with scenarios {
  set_time_limit(120s)
  (from, to) = each((1m, 0s), (0s, 1m))
  with_feed(grace: from, keep_changes: 1, () => {
    _ = send([put("a", 190), put("b", 190)])
    _ = send([delete("b")])
    (operation, interruption) = (each(1..=most_operations), each(Interruption.all))
    seen = interrupt_run("set feed --grace {to} --keep-changes 0", operation, interruption, () => {
      wait(2m)
      fetch_index()
    })

    if operation == most_operations { expect seen is none }  // So no operation was left out.
    published = seen else return
    expect [(from, 1), (to, 0)].has((published.grace_seconds, published.keep_changes))
    expect send([delete("a")]).exit_code == 0
    wait(58s)
    expect run_command("recover feed").exit_code == 0
    if published.grace_seconds == 1m {
      expect published.names().all(name => read_file(path_of(name)) is not none)
    }

    expect_no_leftovers(1m)
  })
}

test "what a crashed batch retired keeps its period, though set is the next run" with scenarios {
  set_time_limit(120s)
  with_feed(() => {
    prepare_batch()
    earlier = fetch_index()
    _ = interrupt_run("apply feed batch", each(1..=most_operations), :killed, () => {})
    expect run_set("--grace 0s") == in_force("0", 0)
    wait(58s)
    expect run_command("recover feed").exit_code == 0
    expect fetch_catalog(earlier).size == 4
  })
}

test "set and another command at once act as if one ran after the other" with scenarios {
  set_time_limit(120s)
  with_two_steps(_ => {
    write_file("batch", delete("a"))
    since = "changes feed {second_state}"
    ours: Str = "set feed --grace 2h --keep-changes 1"
    other: Str = each(
      "apply feed batch",
      "set feed --keep-changes 5",
      "init feed --max-shard-size 40 --keep-changes 2",
    )
    (first, second) = each((ours, other), (other, ours))
    check_concurrent(first, second, reads: ["set feed", "cat feed", since])
  })
}
