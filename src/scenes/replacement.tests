// Replacing a feed by `replace`, by `inherit` and by hand.
import file_details
import io
import sim
import server/scenarios { CommandResult, main_host, read_file, run_command, wait, write_file }
import ../history { most_operations }
import ../main { with_tool }
import ../partner { delete, fetch_catalog, fetch_index, files_in, follow_steps, put }
import ./helpers {
  Fate, changes_since, expect_no_leftovers, ids_in, in_force, listed_states, make_feed, no_step,
  prepare_batch, put_each, retire_an_index, run_set, send, spoil, take_out_second_shard, with_feed,
  with_three_shards,
}

const replace_command = "replace feed --with new --save-as old"

// Starts with a live feed of a, and a new one of z that has one second's grace.
fn with_two_feeds(scene: fn(partner.Published)) {
  with_feed(grace: 1h, () => {
    _ = send([put("a", 50)])
    write_file("feed/public/.htaccess", "Require valid-user")
    make_feed("new", "--max-shard-size 200 --grace 1s", [put("z", 50)])
    scene(fetch_index())
  })
}

// Writes a feed of z at "new", as a backup that has no retired.json.
fn write_backup() {
  name = "41185ee2e26511c137073f68174f9034e99fc4af9fbbcb7895acddeb49d1990d.jsonl"
  state = "574d230dee11617c799dcd45c623620ffffd3bafe20e65ed83d8161fac04648c"
  write_file("new/public/shards/{name}", `{"id":"z","variants":[]}` + "\n")
  write_file(
    "new/public/index.json",
    `{"generation":1,"max_shard_bytes":40,"grace_seconds":0,"shards":[{"name":"`
      + name
      + `","first_id":"z","last_id":"z","products":1,"bytes":25}],"keep_changes":0,"state":"`
      + state
      + `","changes":[]}`
      + "\n",
  )
}

// Moves the folders as `replace` does, but takes no lock and copies nothing.
fn swap_feeds() {
  main_host().run_function(() => {
    io.rename("new", "old")
    expect io.swap("old", "feed")
  })
}

type Replacement = swapped | linked | public_moved

// Afterward, the first feed is at "old", and "feed" leads to the new one.
fn replace_feed_by(way: Replacement) {
  match way {
    :swapped => swap_feeds()
    :linked => main_host().run_function(() => {
      io.remove("feed")
      file_details.make_symlink("new", "feed")
    })
    :public_moved => main_host().run_function(() => {
      io.make_folders("old")
      io.rename("feed/public", "old/public")
      io.rename("new/public", "feed/public")
    })
  }
}

// Puts in a feed that has one second's grace, and checks that partners still get their minute.
fn expect_minute_is_kept(indexes: [partner.Published]) {
  expect run_command("init new --grace 1s").exit_code == 0
  expect run_command("inherit new feed") == CommandResult {}
  wait(5m)  // The old index is served until the move, however long that takes.
  swap_feeds()
  for delay in [0s, 59s] {
    wait(delay)
    expect run_command("recover feed").exit_code == 0
    for published in indexes { _ = fetch_catalog(published) }
  }

  expect_no_leftovers(1s)
}

test "a feed is started, changed and replaced, and keeps its owner's file throughout"
    with scenarios {
  with_tool(() => {
    write_file("feed/public/.htaccess", "Require valid-user\n")
    write_file("taken", "mine\n")
    write_backup()
    expect run_command("init feed --max-shard-size 100") == CommandResult {}
    expect send(put_each("e d c b a")) == CommandResult {
      stdout: "generation 1: 5 products in 2 shards (0 kept, 2 new, 0 retired)\n",
    }

    expect send([delete("a"), delete("e")]) == CommandResult {
      stdout: "generation 2: 3 products in 1 shard (0 kept, 1 new, 2 retired)\n",
    }

    bad = send([delete("b"), `{"op":"move","id":"c"}`])
    expect bad.exit_code == 2 and bad.stdout == "" and bad.stderr.contains("line 2")

    expect run_command("replace feed --with new --save-as old")
      == CommandResult { stdout: "generation 1: 1 product in 1 shard, all intact\n" }
    expect read_file("feed/public/.htaccess") == "Require valid-user\n"
    expect run_command("recover feed")
      == CommandResult { stdout: "0 shards removed, 3 still in grace\n" }

    blocked = run_command("replace feed --with old --save-as taken")
    expect blocked.exit_code == 3 and blocked.stdout == "" and blocked.stderr.contains("already")
    lines = ["b", "c", "d"].map(id => `{"id":"` + id + `","variants":[]}` + "\n")
    expect run_command("cat old") == CommandResult { stdout: lines.join("") }
  })
}

test "what replace has done survives a power cut, and a repeat doesn't undo it" with scenarios {
  with_two_feeds(earlier => {
    expect run_command(replace_command)
      == CommandResult { stdout: "generation 1: 1 product in 1 shard, all intact\n" }
    main_host().power_loss()
    main_host().start()
    expect run_command(replace_command).exit_code == 3
    expect ids_in("feed") == "z" and ids_in("old") == "a"
    expect fetch_catalog(earlier).keys() == ["a"]
    expect read_file("feed/public/.htaccess") == "Require valid-user"
  })
}

test "replace says what's in its way, and changes neither feed" with scenarios {
  with_two_feeds(_ => {
    write_file("taken", "")
    main_host().run_function(() => file_details.make_symlink("new", "link"))
    (operands, reason): (Str, Str) = each(
      ("feed --with new --save-as taken", "taken is already there"),
      ("feed --with feed --save-as old", "feed is the other feed, or is inside it"),
      ("feed --with link --save-as old", "link is a link. README.md has other steps for those"),
      ("link --with feed --save-as old", "link is a link. README.md has other steps for those"),
    )

    expect run_command("replace {operands}")
      == CommandResult { exit_code: 3, stderr: "shardfeed: nothing was replaced, since {reason}\n" }
    expect ids_in("feed") == "a" and files_in("new/public/shards").size == 1
  })
}

test "the old feed's folder wins over a file, but its file doesn't remove a whole folder"
    with scenarios {
  with_two_feeds(_ => {
    write_file("feed/docs", "old")
    write_file("new/docs/terms", "new")
    expect run_command(replace_command).exit_code == 3 and ids_in("feed") == "a"
    expect run_command("replace new --with feed --save-as old").exit_code == 0
    expect read_file("new/docs/terms") == "new"
  })
}

test "whatever fails, replace leaves one whole feed live, and loses neither" with scenarios {
  with_two_feeds(earlier => {
    outcome = simulate(() => run_command(replace_command))
    expect run_command("recover feed").exit_code == 0
    expect fetch_catalog(earlier).keys() == ["a"]
    expect read_file("feed/public/.htaccess") == "Require valid-user"

    other: Str = if read_file("new/public/index.json") is none { "old" } else { "new" }
    found = "{ids_in("feed")} {other} {ids_in(other)}"
    expect found == "z old a" or (outcome.exit_code != 0 and ["a new z", "a old z"].has(found))
  })
}

test "whenever another command comes, replace finishes and partners get their period"
    with scenarios {
  set_time_limit(120s)
  with_two_feeds(earlier => {
    command: Str = each("init feed --max-shard-size 200", "recover new", replace_command)
    operation = each(1..=240)
    (outcome, other) = sim.pause_at_file_operation(
      operation,
      2h,
      () => run_command(replace_command),
      _ => {
        started = scenarios.start_command(command)
        wait(1s)
        expect fetch_catalog(fetch_index()).size == 1 and fetch_catalog(earlier).size == 1
        started
      },
    )

    if operation == 240 { expect other is none }  // So no operation was left out.
    other_code = other?.wait_for_exit(1m)
    if command == replace_command and other_code == 0 {
      expect outcome.exit_code == 3
    } else {
      expect outcome.exit_code == 0
    }

    expect ids_in("feed") == "z" and ids_in("old") == "a"
    for delay in [0s, 1h - 1s] {
      wait(delay)
      expect run_command("recover feed").stdout == "0 shards removed, 1 still in grace\n"
    }
  })
}

test "an inherited grace period runs in full from the move, and then ends" with scenarios {
  with_feed(() => {
    indexes = [retire_an_index(), fetch_index()]
    spoil(each(Fate.intact, Fate.removed, Fate.overwritten), "feed/retired.json")
    expect_minute_is_kept(indexes)
  })
}

test "a period that was promised before set shortened it is inherited too" with scenarios {
  with_feed(() => {
    indexes = [retire_an_index(), fetch_index()]
    expect run_set("--grace 0s") == in_force("0", 0)
    expect send([put("a", 70)]).exit_code == 0
    expect_minute_is_kept(indexes)
  })
}

test "a feed that has lost its index can be replaced, and its shards get the new one's grace"
    with scenarios {
  with_feed(() => {
    indexes = [retire_an_index(), fetch_index()]
    spoil(each(Fate.removed, Fate.overwritten), "feed/public/index.json")
    make_feed("new", "--max-shard-size 1000", [put("z", 500)])
    expect run_command("inherit new feed") == CommandResult {
      stderr: "shardfeed: the old index is lost, so its grace period is taken to be 3600s\n",
    }

    swap_feeds()
    for delay in [0s, 59m] {
      wait(delay)
      expect run_command("recover feed").stdout == "0 shards removed, 2 still in grace\n"
    }

    for published in indexes { _ = fetch_catalog(published) }
  })
}

test "inherit takes an old index whose state is wrong as lost" with scenarios {
  with_three_shards(_ => {
    make_feed("new", "--max-shard-size 40", put_each("a c e"))
    take_out_second_shard()
    expect run_command("inherit new feed") == CommandResult {
      stderr: "shardfeed: the old index is lost, so its grace period is taken to be 3600s\n",
    }
  })
}

test "a restored backup brings back its own steps, and keeps the files of the later ones"
    with scenarios {
  with_feed(keep_changes: 9, () => {
    var catalogs = Map<Text, partner.Catalog>()
    expect run_command("init new --max-shard-size 200 --grace 1s --keep-changes 9").exit_code == 0
    for lines in ["{put("a", 190)}\n{put("b", 190)}\n{put("c", 190)}", delete("b")] {
      for feed in ["feed", "new"] { _ = run_command("apply {feed} -", input: lines) }
      follow_steps(fetch_index(), edit catalogs)
    }

    _ = send([delete("c")])
    last = fetch_index()
    write_file("new/public/shards/{last.changes[0].files[0].name}", "junk")
    expect run_command("inherit new feed") == CommandResult {}
    swap_feeds()
    expect send([put("d", 50)]).exit_code == 0
    wait(59s)
    expect run_command("recover feed").exit_code == 0
    for published in [last, fetch_index()] { follow_steps(published, edit catalogs) }
    expect listed_states().size == 2 and changes_since(last.state) == no_step
    expect_no_leftovers(1s)
  })
}

test "whatever fails, inherit harms neither feed and can be run again" with scenarios {
  with_feed(() => {
    indexes = [retire_an_index(), fetch_index()]
    make_feed("new", "--grace 1s", [put("a", 60)])
    simulate(() => { _ = run_command("inherit new feed") })
    expect ids_in("feed") == "a" and ids_in("new") == "a"
    expect_minute_is_kept(indexes)
  })
}

test "a run acts wholly on one feed, whenever another takes its place" with scenarios {
  set_time_limit(120s)
  with_feed(() => {
    prepare_batch()
    make_feed("new", "--max-shard-size 1000", [put("z", 500)])
    way = each(Replacement.all)
    if way is :linked {
      main_host().run_function(() => {
        io.rename("feed", "old")
        file_details.make_symlink("old", "feed")
      })
    }

    // Each command comes with the ids that it leaves in the two feeds, by acting on either.
    (command, outcomes): (Str, List<Text>) = each(
      ("apply feed batch", ["acdeg z", "aceg degz"]),
      ("recover feed", ["aceg z"]),
      ("set feed --grace 5s", ["aceg z"]),
    )
    operation = each(1..=most_operations)
    ledger_path: Str = if way is :linked { "old/retired.json" } else { "feed/retired.json" }
    ledger = read_file(ledger_path)
    (outcome, had_begun) = sim.pause_at_file_operation(
      operation,
      1m,
      () => run_command(command),
      _ => {
        // A run's first write is to the ledger, by way of a temporary file beside it.
        has_written = read_file(ledger_path) != ledger or files_in("feed").size > 2
        replace_feed_by(way)
        has_written
      },
    )

    if operation == most_operations { expect had_begun is none }  // So no operation was left out.
    if had_begun is none { replace_feed_by(way) }
    found = "{ids_in("old")} {ids_in("feed")}"
    expect outcome.exit_code == 0 and outcomes.has(found)

    // A partner reads the same, though the simulated one can't follow a link.
    if way is not :linked {
      expect fetch_catalog(fetch_index()).keys().join("") == ids_in("feed")
    }

    // A run that has begun to write in the first feed stays there.
    if had_begun == true { expect found == outcomes[0] }
  })
}
