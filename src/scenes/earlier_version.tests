// Feeds whose index was written before there were states and steps.
import server/scenarios { CommandResult, read_file, run_command, write_file }
import ../main { with_tool }
import ../partner { delete, fetch_index }
import ./helpers {
  caught_up_by, changes_since, in_force, make_feed, no_step, put_bare, put_each, run_set,
  saved_index, send, with_three_shards,
}

// Takes out the members that the index didn't have before --keep-changes, and returns what's left.
fn backdate_index() -> Text {
  earlier = saved_index().cut_text(`,"keep_changes"`).0 + `}`
  write_file("feed/public/index.json", earlier)
  earlier
}

test "an earlier version's index has no state to be wrong" with scenarios {
  with_three_shards(_ => {
    _ = backdate_index()
    expect run_command("verify feed")
      == CommandResult { stdout: "generation 1: 3 products in 3 shards, all intact\n" }
  })
}

test "a feed from an earlier version has a state, and keeps no changes" with scenarios {
  with_three_shards(_ => {
    state = fetch_index().state
    earlier = backdate_index()
    expect changes_since(state) == CommandResult { stderr: "shardfeed: reached {state}\n" }
    expect run_command("init feed --max-shard-size 40") == CommandResult {}
    expect send([]).exit_code == 0 and read_file("feed/public/index.json") == earlier
    expect send([put_bare("g")]).exit_code == 0 and fetch_index().state != state
    expect changes_since(state) == no_step
  })
}

test "if nothing differs, set leaves even an earlier version's index alone" with scenarios {
  with_three_shards(_ => {
    earlier = backdate_index()
    expect run_set(each("", "--grace 60m", "--grace 1h --keep-changes 0")) == in_force("3600", 0)
    expect saved_index() == earlier
  })
}

test "set turns on steps and grace in an earlier version's feed, and batches keep them"
    with scenarios {
  with_tool(() => {
    make_feed("feed", "--max-shard-size 40 --grace 0s", put_each("a b c d"))
    _ = backdate_index()
    state = "68dab124b558bc137f2cca061f4f579060d423cd56da4c804f0b42dfef1ad6ba"
    expect run_set("--grace 1h --keep-changes 5") == in_force("3600", 5)
    expect fetch_index().state == state

    expect send([delete("a")]).stdout
      == "generation 2: 3 products in 3 shards (3 kept, 0 new, 1 retired)\n"
    expect run_command("recover feed").stdout == "0 shards removed, 1 still in grace\n"
    expect fetch_index().state == "a9dc72a6a1a22de798a8915a2847f96dfb0fd35fa56a0517a4f2fab3569ea96d"
    expect changes_since(state) == caught_up_by(`{"deleted":"a"}` + "\n")

    expect run_set("--keep-changes 0") == in_force("3600", 0)
    expect changes_since(state) == no_step
  })
}
