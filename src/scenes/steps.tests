// The steps that an index lists under --keep-changes, and how the `changes` command prints them.
import sim
import tasks
import server/scenarios {
  CommandResult, check_concurrent, read_file, run_command, wait, write_file,
}
import ../main { with_tool }
import ../model { Edit, Id, Model }
import ../partner { delete, fetch_catalog, fetch_index, files_in, follow_steps, product_line, put }
import ./helpers {
  Fate, FewSteps, caught_up_by, changes_since, expect_no_leftovers, first_state, ids_in,
  listed_states, new_c, no_step, put_bare, repair, second_state, send, spoil, with_feed,
  with_two_steps,
}

type FewEdits = List<(Id, Edit)> where it.size <= 8

const first_step: Text = new_c + "\n" + `{"deleted":"e"}` + "\n"
const second_step: Text = `{"id":"e","variants":[]}` + "\n" + `{"deleted":"i"}` + "\n"

test "an index lists its steps by the states that they're from" with scenarios {
  with_two_steps(paths => {
    expect listed_states() == [first_state, second_state]
    expect fetch_index().state == "8dd34877e2a61287e70c39b035f789bedd424766e2b8107ebde9d94ec5662e4d"
    expect paths[1].contains("93fa20047505de6a67bdd7d1e930c0c8206142ec280ede54efd3c825a826b85c")
    expect run_command("verify feed")
      == CommandResult { stdout: "generation 3: 4 products in 4 shards, all intact\n" }
  })
}

test "the steps are a plain model's, and the shards are as they'd be without them" (
  keep_changes: FewSteps,
  sizes: [model.SomeSize?; 13],
  batches: [FewEdits; 6],
) with scenarios {
  set_time_limit(120s)
  with_feed(keep_changes: keep_changes, () => {
    expect run_command("init plain --max-shard-size 200").exit_code == 0
    load = Id.all.filter_map(id => sizes[Int(id)].map(size => (id, Edit.put(size))))
    var plain = Model.new(), catalogs = Map<Text, partner.Catalog>()
    var wanted = List<(Text, List<Text>)>()
    for at in 0..=batches.size {
      (earlier, was) = (fetch_index(), plain.catalog())
      lines = plain.apply(if at == 0 { load[..] } else { batches[at - 1][..] }).lines
      expect send(lines) == run_command("apply plain -", input: lines.join("\n"))

      published = fetch_index()
      expect read_file("plain/public/index.json")?.contains(published.state) == true
      if published.generation > earlier.generation {
        wanted.push((earlier.state, plain.step_from(was)))
      }

      shard_bytes = published.shards.sum(shard => shard.bytes)
      while not wanted.is_empty() {
        step_bytes = wanted.sum(((_, files)) => files.join("").size)
        if wanted.size <= keep_changes and step_bytes < shard_bytes { break }
        _ = wanted.remove(0)
      }

      expect published.changes.map(step => (copy step.from, published.fetch_step(step))) == wanted
      follow_steps(published, edit catalogs)
    }

    expect_no_leftovers(1m)
  })
}

test "a step is only listed if it's smaller than the shards" with scenarios {
  with_feed(keep_changes: 9, () => {
    _ = send([put("a", 50), put("b", 60)])
    _ = send([put("a", 60)])
    _ = send([put("b", 61)])
    expect fetch_index().changes.size == 1  // The two together are exactly as large.

    _ = send([put("a", 70), put("b", 70)])
    expect fetch_index().changes.is_empty()
    expect files_in("feed/public/shards").size == 6  // That's four shards, and the first two steps.
  })
}

test "a change file gets its grace period once it's neither listed nor a shard" with scenarios {
  with_feed(keep_changes: 1, () => {
    _ = send(["a", "b", "c"].map(id => put(id, 190)))
    _ = send([put("a", 200), delete("b")])
    retired = fetch_index()
    expect retired.changes[0].files[0].name == retired.shards[0].name
    wait(5m)
    _ = send([put("d", 190)])
    wait(59s)
    expect run_command("recover feed").stdout == "0 shards removed, 1 still in grace\n"
    expect retired.fetch_step(retired.changes[0]).size == 2
    wait(2s)
    expect run_command("recover feed").stdout == "1 shard removed, 0 still in grace\n"
    expect ids_in("feed") == "acd"
  })
}

test "a shard counts as new, even if it was listed as a change file" with scenarios {
  with_two_steps(_ => {
    _ = send([delete("e")])
    expect send([put_bare("e")]).stdout
      == "generation 5: 4 products in 4 shards (3 kept, 1 new, 0 retired)\n"
  })
}

test "four batches at once leave four steps with no gap" with scenarios {
  with_feed(keep_changes: 9, () => {
    _ = send([put("z", 60)])
    was = fetch_catalog(fetch_index())
    outcomes = simulate(only: [], () => tasks.map_index(4, number => send([put("{number}", 60)])))
    expect outcomes.all(outcome => outcome.exit_code == 0) and listed_states().size == 4
    expect fetch_index().catch_up(0, was) == fetch_catalog(fetch_index())
  })
}

test "changes prints the steps since a state, for as long as they're listed" with scenarios {
  with_two_steps(_ => {
    expect changes_since(first_state) == caught_up_by(first_step + second_step)
    expect changes_since(second_state) == caught_up_by(second_step)
    expect changes_since(fetch_index().state) == caught_up_by("")

    expect send([put_bare("k"), `{"op":"put_variant","id":"k","variant":{"sku":"x"}}`]).stdout
      == "generation 4: 5 products in 5 shards (4 kept, 1 new, 0 retired)\n"
    expect changes_since(first_state) == no_step
  })
}

test "if a state has come back, changes starts from its last time" with scenarios {
  with_feed(keep_changes: 9, () => {
    _ = send([put("a", 190), put("b", 50)])
    state = fetch_index().state
    for bytes in [51, 50] { _ = send([put("b", bytes)]) }
    expect changes_since(state) == caught_up_by("")
    _ = send([put("b", 52)])
    expect listed_states().size == 3
    expect changes_since(state) == caught_up_by(product_line("b", 52) + "\n")
  })
}

test "changes refuses a malformed state before it looks for the feed" with scenarios {
  with_tool(() => {
    for state in ["a".repeat(63), "a".repeat(65), "A".repeat(64), "g".repeat(64)] {
      expect changes_since(state).exit_code == 2
    }

    expect changes_since(first_state).exit_code == 3
  })
}

test "changes prints nothing if a file that it needs is bad, and doesn't mind the others"
    with scenarios {
  with_two_steps(paths => {
    spoil(each(Fate.all[1..]), paths[1])
    outcome = changes_since(first_state)
    expect outcome.exit_code == 3 and outcome.stdout == "" and outcome.stderr.contains(paths[1])
    expect changes_since(second_state) == caught_up_by(second_step)

    expect repair([]).exit_code == 0
    expect changes_since(first_state) == no_step
    expect changes_since(second_state) == caught_up_by(second_step)
  })
}

test "changes reads one index, even if a batch overtakes it" with scenarios {
  with_two_steps(_ => {
    write_file("batch", delete("a"))
    check_concurrent("changes feed {first_state}", "apply feed batch", reads: ["cat feed"])
  })
}

test "changes gives the state that its lines lead to, even if a batch overtakes it" with scenarios {
  with_two_steps(_ => {
    earlier = caught_up_by(second_step)
    operation = each(1..=60)
    (outcome, batch) = sim.pause_at_file_operation(
      operation,
      1m,
      () => changes_since(second_state),
      _ => send([delete("g"), put_bare("k")]),
    )

    if operation == 60 { expect batch is none }  // So no operation was left out.
    third_step = `{"deleted":"g"}` + "\n" + `{"id":"k","variants":[]}` + "\n"
    expect outcome == earlier or outcome == caught_up_by(second_step + third_step)
  })
}
