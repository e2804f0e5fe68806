// `apply --repair`, first after shards are lost, and then after change files are.
import io
import tasks
import server/scenarios {
  CommandResult, main_host, read_file, remove_file, run_command, wait, write_file,
}
import ../model { Edit, Id, Model }
import ../partner { delete, fetch_catalog, fetch_index, put }
import ./helpers {
  Fate, expect_no_leftovers, expect_stable, ids_in, listed_states, needs_repair, new_c, path_of,
  put_bare, put_each, repair, second_state, send, spoil, with_feed, with_three_shards,
  with_two_steps,
}

fn loss_of_c(shard: partner.Listed, put_back: Int) -> Text {
  "shardfeed: lost {shard.name}: ids c to c, 1 held, {put_back} put back\n"
}

fn loss_of_change_file(path: Str) -> Text {
  name = path.trim_prefix("feed/public/shards/")
  "shardfeed: lost {name}: its steps and older ones are dropped\n"
}

test "a repair publishes its batch on top of what's left" with scenarios {
  with_three_shards(shard => {
    spoil(:removed, path_of(shard.name))
    line = `{"id":"c","n":1,"variants":[]}`
    expect repair([`{"op":"put","product":` + line + `}`, put_bare("g")]) == CommandResult {
      stdout: "generation 2: 4 products in 4 shards (2 kept, 2 new, 1 retired)\n",
      stderr: loss_of_c(shard, 1),
    }

    expect ids_in("feed") == "aceg" and fetch_catalog(fetch_index())["c"] == line
  })
}

test "if the same shards come out, their files are put right and the generation stays"
    with scenarios {
  with_three_shards(shard => {
    spoil(each(Fate.all[1..]), path_of(shard.name))
    expect repair([put_bare("c")]) == CommandResult {
      stdout: "generation 1: 3 products in 3 shards (3 kept, 0 new, 0 retired)\n",
      stderr: loss_of_c(shard, 1),
    }

    expect run_command("verify feed")
      == CommandResult { stdout: "generation 1: 3 products in 3 shards, all intact\n" }
  })
}

test "a variant doesn't bring a lost product back" with scenarios {
  with_three_shards(shard => {
    write_file(path_of(shard.name), `{"id":"d","variants":[]}` + "\n")
    expect repair([`{"op":"put_variant","id":"c","variant":{"sku":"x"}}`]) == CommandResult {
      exit_code: 1,
      stdout: "generation 2: 2 products in 2 shards (2 kept, 0 new, 1 retired)\n",
      stderr: loss_of_c(shard, 0)
        + "shardfeed: refused c: there's no such product to put a variant in\n",
    }
  })
}

test "on an intact feed, --repair changes no answer" with scenarios {
  with_three_shards(_ => {
    expect run_command(each("apply feed -", "apply feed - --repair"), input: put_bare("g"))
      == CommandResult {
        stdout: "generation 2: 4 products in 4 shards (3 kept, 1 new, 0 retired)\n",
      }
  })
}

test "a lost shard's ids are quoted as in a refusal" with scenarios {
  with_feed(() => {
    _ = send([put("a b", 50), put("z", 50)])
    shard = fetch_index().shards[0]
    spoil(:removed, path_of(shard.name))
    expect repair([delete("z")]) == CommandResult {
      stdout: "generation 2: 0 products in 0 shards (0 kept, 0 new, 1 retired)\n",
      stderr: "shardfeed: lost {shard.name}: ids \"a b\" to z, 2 held, 0 put back\n",
    }
  })
}

test "a feed that has lost its whole folder of shards can be repaired" with scenarios {
  with_three_shards(_ => {
    published = fetch_index()
    main_host().run_function(() => io.remove_tree("feed/public/shards"))
    expect send([]) == needs_repair(published.shards)

    main_host().run_function(() => io.remove_tree("feed/public/shards"))
    expect repair(put_each("a c e")).exit_code == 0
    expect fetch_index() == published and ids_in("feed") == "ace"
  })
}

test "a shard that may not be read isn't lost" with scenarios {
  with_three_shards(shard => {
    published = fetch_index()
    spoil(:removed, path_of(published.shards[0].name))
    main_host().edit_disk(machine => { machine.denied = [path_of(shard.name)] })
    expect repair([put_bare("g")]) == CommandResult {
      exit_code: 3,
      stderr: "shardfeed: \"{path_of(shard.name)}\": access is denied\n",
    }

    expect fetch_index() == published
  })
}

test "after a repair, a partner reads what a plain map holds without the lost products" (
  sizes: [model.SomeSize; 13],
  fates: [Fate?; 13],
  edits: List<(Id, Edit)>,
) with scenarios {
  with_feed(() => {
    var plain = Model.new()
    _ = send(plain.apply(Id.all.map(id => (id, Edit.put(sizes[Int(id)])))).lines)

    (earlier, was) = (fetch_index(), plain.catalog())
    var lost = List<partner.Listed>()
    for at, shard in earlier.shards {
      fate = fates[at] else :intact
      if fate is :intact { continue }
      spoil(fate, path_of(shard.name))
      plain.lose(shard.first_id, shard.last_id)
      lost.push(shard)
    }

    sent = plain.apply(edits)
    outcome = repair(sent.lines)
    expect outcome.exit_code == if sent.refused.is_empty() { 0 } else { 1 }
    expect run_command("verify feed").exit_code == 0

    (published, wanted) = (fetch_index(), plain.catalog())
    expect fetch_catalog(published).entry_list() == wanted.entry_list()
    changed = (was.keys() + wanted.keys()).filter(id => was.get(id) != wanted.get(id))
    expect_stable(earlier.shards, published.shards, changed)

    reports = outcome.stderr.lines()
    expect reports.size == lost.size + sent.refused.size
    for at, shard in lost {
      put_back = wanted.count((id, _) => shard.first_id <= id <= shard.last_id)
      expect reports[at].starts_with("shardfeed: lost {shard.name}: ids ")
      expect reports[at].ends_with(", {shard.products} held, {put_back} put back")
    }
  })
}

test "whatever fails, a repair keeps the intact shards' products and can be repeated"
    with scenarios {
  set_time_limit(120s)
  with_three_shards(shard => {
    published = fetch_index()
    spoil(:altered, path_of(shard.name))
    spoil(:removed, path_of(published.shards[2].name))

    // The first gives the same shards again, and the second takes a switch.
    last_id: Str = each("e", "g")
    lines = [put_bare("c"), put_bare(last_id)]
    outcome = simulate(() => repair(lines))
    if outcome.exit_code == 0 or fetch_index() != published {
      expect ids_in("feed") == "ac{last_id}"
    }

    expect repair(lines).exit_code == 0
    main_host().power_loss()
    main_host().start()
    expect ids_in("feed") == "ac{last_id}"
    expect fetch_index().generation == if last_id == "e" { 1 } else { 2 }
    expect_no_leftovers(1h)
  })
}

test "two repairs at once act as if one ran after the other" with scenarios {
  set_time_limit(120s)
  with_three_shards(shard => {
    spoil(:removed, path_of(shard.name))
    write_file("batch", put_bare("d"))
    write_file("other", put_bare("c"))
    outcomes = simulate(
      only: [],
      () => tasks.map(["batch", "other"], file => run_command("apply feed {file} --repair")),
    )
    expect outcomes.all(outcome => outcome.exit_code == 0)
    expect outcomes.count(outcome => outcome.stderr.contains("lost")) == 1
    expect ids_in("feed") == "acde"
  })
}

test "an empty repair drops a lost change file's step and the older ones" with scenarios {
  with_two_steps(paths => {
    (at, left): (Int, List<Text>) = each((1, [second_state]), (3, []))
    spoil(each(Fate.all[1..]), paths[at])
    expect repair([]) == CommandResult {
      stdout: "generation 3: 4 products in 4 shards (4 kept, 0 new, 0 retired)\n",
      stderr: loss_of_change_file(paths[at]),
    }

    expect listed_states() == left and run_command("verify feed").exit_code == 0
    wait(59m)
    expect run_command("recover feed").exit_code == 0
    expect paths.all(path => path == paths[at] or read_file(path) is not none)
    expect_no_leftovers(1h)
  })
}

test "a repair that only lost a change file lists its own step, even in that file" with scenarios {
  with_two_steps(paths => {
    third_state = fetch_index().state
    spoil(each(Fate.all[1..]), paths[1])
    expect repair([delete("e")]).stderr == loss_of_change_file(paths[1])
    expect listed_states() == [second_state, third_state]
    expect run_command("verify feed").exit_code == 0
  })
}

test "a change file that two steps list is named once, and takes both with it" with scenarios {
  with_feed(keep_changes: 9, () => {
    _ = send(["a", "b", "c"].map(id => put(id, 190)))
    for line in [delete("c"), put("c", 50), delete("c"), put("c", 60)] { _ = send([line]) }
    steps = fetch_index().changes
    path = path_of(steps[0].files[0].name)
    remove_file(path)
    expect repair([]).stderr == loss_of_change_file(path)
    expect fetch_index().changes == [steps[3]]
  })
}

test "after a shard is lost, the steps only stay if the same shards come out" with scenarios {
  with_two_steps(_ => {
    spoil(:removed, path_of(fetch_index().shards[0].name))
    (ids, steps): (Str, Int) = each(("a", 2), ("", 0), ("a k", 0))
    expect repair(put_each(ids)).exit_code == 0
    expect listed_states().size == steps
    expect_no_leftovers(1h)
  })
}

test "a lost change file's step is dropped, even if it's put back as a shard" with scenarios {
  with_two_steps(paths => {
    remove_file(paths[0])
    expect repair([`{"op":"put","product":` + new_c + `}`]) == CommandResult {
      stdout: "generation 3: 4 products in 4 shards (4 kept, 0 new, 0 retired)\n",
      stderr: loss_of_c(fetch_index().shards[1], 1) + loss_of_change_file(paths[0]),
    }

    expect listed_states() == [second_state]
  })
}

test "a change file that may not be read isn't lost" with scenarios {
  with_two_steps(paths => {
    main_host().edit_disk(machine => { machine.denied = [paths[1]] })
    expect repair([]).exit_code == 3 and listed_states().size == 2
  })
}

test "whatever fails, a repair that drops steps can be repeated" with scenarios {
  set_time_limit(120s)
  with_two_steps(paths => {
    remove_file(paths[3])
    simulate(() => { _ = repair([]) })
    expect repair([]).exit_code == 0
    expect listed_states().is_empty() and fetch_index().generation == 3
    expect read_file(paths[1]) is not none
    expect_no_leftovers(1h)
  })
}
