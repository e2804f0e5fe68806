// How each command notices a damaged shard, change file, ledger or index, and stops. Getting past
// the damage is in repair.tests and replacement.tests.
import json
import sim
import server/scenarios { CommandResult, remove_file, run_command, write_file }
import ../history { most_operations }
import ../model { Edit, Id, Model }
import ../partner { fetch_index, files_in, product_line, put }
import ./helpers {
  Fate, FewSteps, first_state, needs_repair, path_of, put_bare, retire_an_index, run_set,
  saved_index, send, spoil, stopped_by, take_out_second_shard, with_feed, with_three_shards,
  with_two_steps,
}

const wrong_state = CommandResult {
  exit_code: 3,
  stderr: "shardfeed: \"feed/public/index.json\" is damaged: the state is wrong for its shards\n",
}

type Tampering = dropped(at: Place) | misspelled(at: Place) | emptied | restated
type Place = Int where 0 <= it < 3

test "verify names each bad shard, and apply won't build on one" with scenarios {
  with_feed(() => {
    _ = send([put("a", 150), put("b", 150), put("c", 150)])
    expect run_command("verify feed")
      == CommandResult { stdout: "generation 1: 3 products in 3 shards, all intact\n" }

    published = fetch_index()
    files = published.shards.map(shard => path_of(shard.name))
    write_file(files[0], product_line("A", 150) + "\n")
    remove_file(files[2])
    damaged = "shardfeed: \"{files[0]}\" is damaged: its contents don't match its name\n"
    missing = "shardfeed: \"{files[2]}\": no such file or folder\n"
    expect run_command("verify feed") == CommandResult { exit_code: 3, stderr: damaged + missing }
    expect send([put("b", 60), put("d", 60)]) == needs_repair([published.shards[2]])

    write_file(files[2], product_line("c", 150) + "\n")
    expect send([put("a", 60)]) == CommandResult { exit_code: 3, stderr: damaged }
    expect fetch_index() == published
  })
}

test "a batch isn't published while a shard that it doesn't touch is missing" with scenarios {
  with_three_shards(shard => {
    remove_file(path_of(shard.name))
    expect send([put_bare("g")]) == needs_repair([shard])
    expect fetch_index().generation == 1
  })
}

test "apply names each shard that's missing or has the wrong size, whatever its batch" (
  fates: [Fate; 3],
  ids: List<Id>,
) with scenarios {
  with_three_shards(_ => {
    published = fetch_index()
    var noticed = List<partner.Listed>()
    for at, shard in published.shards {
      spoil(fates[at], path_of(shard.name))
      if fates[at] is not (:intact | :altered) { noticed.push(shard) }
    }

    if noticed.is_empty() {
      expect send([]).exit_code == 0  // It reads no contents, so it misses an altered shard.
    } else {
      var plain = Model.new()
      expect send([]) == needs_repair(noticed)
      expect send(plain.apply(ids.map(id => (id, Edit.put_small))).lines) == needs_repair(noticed)
    }

    expect fetch_index() == published
  })
}

test "a shard that's lost while a batch is being written stops it too" with scenarios {
  set_time_limit(120s)
  with_three_shards(shard => {
    (outcome, was_removed) = sim.pause_at_file_operation(
      each(1..=most_operations),
      1m,
      () => send([put_bare("g")]),
      _ => {
        is_writing = files_in("feed/public/shards").any(name => name.starts_with("."))
        if is_writing { remove_file(path_of(shard.name)) }
        is_writing
      },
    )

    if was_removed == true {
      expect outcome == needs_repair([shard]) and fetch_index().generation == 1
    } else {
      expect outcome.exit_code == 0
    }
  })
}

test "verify names each bad change file, and apply each that has the wrong size" with scenarios {
  with_two_steps(paths => {
    fate = each(Fate.all[1..])
    bad = [paths[1], paths[3]]
    for path in bad { spoil(fate, path) }
    outcome = run_command("verify feed")
    expect outcome.exit_code == 3 and outcome.stdout == "" and outcome.stderr.lines().size == 2
    expect bad.all(path => outcome.stderr.contains(path))
    if fate is not :altered {
      expect send([put_bare("k")]) == stopped_by(bad) and fetch_index().generation == 3
    }
  })
}

test "a bad file is named once, even if it's both a shard and a change file" with scenarios {
  with_two_steps(paths => {
    remove_file(paths[0])
    expect send([]) == stopped_by(paths[..1])
    expect run_command("verify feed").stderr.lines().size == 1
  })
}

test "set makes apply's first check, even if nothing differs" with scenarios {
  with_two_steps(paths => {
    published = fetch_index()
    path: Text = each(path_of(published.shards[0].name), paths[1])
    spoil(each(Fate.removed, Fate.cut), path)
    expect run_set(each("", "--keep-changes 0", "--keep-changes 5")) == stopped_by([path])
    expect fetch_index() == published
  })
}

test "nothing is removed if the index or the ledger is damaged" with scenarios {
  with_feed(() => {
    _ = retire_an_index()
    write_file(each("feed/retired.json", "feed/public/index.json"), each("", `{}`))
    outcome = run_command("recover feed")
    expect outcome.exit_code == 3 and outcome.stderr.contains("is damaged")
    expect files_in("feed/public/shards").size == 2
  })
}

test "an index that gives the wrong state is damaged" with scenarios {
  with_two_steps(_ => {
    write_file("feed/public/index.json", saved_index().replace(fetch_index().state, first_state))
    outcome = run_command(each("verify feed", "apply feed -"))
    expect outcome.exit_code == 3 and outcome.stderr.contains("the state is wrong")
  })
}

test "an index that keeps no changes is damaged if it has lost an entry" with scenarios {
  with_three_shards(_ => {
    names = fetch_index().names()
    take_out_second_shard()
    damaged = saved_index()
    command: Str = each(
      "verify feed",
      "apply feed -",
      "apply feed - --repair",
      "cat feed",
      // This is the state of the two shards that are left.
      "changes feed aa4abf64d09a6c96a6e6bda050ff7d8783877891d940b3ab16821197faa7bbfa",
    )

    expect run_command(command, input: put_bare("z")) == wrong_state
    expect files_in("feed/public/shards") == names and saved_index() == damaged
  })
}

test "recovery doesn't remove a shard whose name is misspelled in the index" with scenarios {
  with_three_shards(shard => {
    names = fetch_index().names()
    damaged = saved_index().replace(shard.name, "2{shard.name[1..]}")
    write_file("feed/public/index.json", damaged)
    expect run_command("recover feed") == wrong_state
    expect files_in("feed/public/shards") == names and saved_index() == damaged
  })
}

test "set doesn't turn on steps while the index's state is wrong" with scenarios {
  with_three_shards(_ => {
    wrong = saved_index().replace(fetch_index().state, first_state)
    write_file("feed/public/index.json", wrong)
    expect run_set("--keep-changes 5") == wrong_state and saved_index() == wrong
  })
}

test "whatever the settings, no command acts on an index whose state is wrong" (
  keep_changes: FewSteps,
  tampering: Tampering,
) with scenarios {
  with_feed(grace: 0s, keep_changes: keep_changes, () => {
    _ = send(["a", "b", "c"].map(id => put(id, 190)))
    var listing = fetch_index()
    names = listing.names()
    match tampering {
      :dropped(at) => { _ = listing.shards.remove(at) }
      :misspelled(at) => listing.shards[at].name = "{first_state}.jsonl"
      :emptied => listing.shards.clear()
      :restated => listing.state = first_state
    }

    write_file("feed/public/index.json", json.encode(listing))
    for command in [
      "init feed --max-shard-size 200 --grace 0s --keep-changes {keep_changes}",
      "set feed --grace 1h",
      "set feed --keep-changes 0",
      "apply feed -",
      "apply feed - --repair",
      "recover feed",
      "cat feed",
      "changes feed {listing.state}",
      "verify feed",
    ] {
      expect run_command(command, input: put("z", 50)) == wrong_state
      expect files_in("feed/public/shards") == names and fetch_index() == listing
    }
  })
}
