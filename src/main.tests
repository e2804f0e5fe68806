// These tests run the real main on a simulated machine.
import server/scenarios { CommandResult, check_all_or_nothing, read_file, run_command, write_file }

fn with_tool(scene: fn()) { scenarios.run(main, autostart: false, scene) }

test "init publishes an empty index, and never replaces one" with scenarios {
  with_tool(() => {
    for _ in 0..2 {
      expect run_command("init feed --max-shard-size 2KiB --grace 90s") == CommandResult {}
    }

    expect run_command("init feed --max-shard-size 2KiB") == CommandResult {
      exit_code: 3,
      stderr: "shardfeed: \"feed\" is already a feed, with other settings\n",
    }

    expect read_file("feed/public/index.json")
      == `{"generation":0,"max_shard_bytes":2048,"grace_seconds":90,"shards":[]}` + "\n"
  })
}

test "init refuses settings that make no sense" with scenarios {
  with_tool(() => {
    for option in ["--max-shard-size 0", "--max-shard-size big", "--grace=-1s"] {
      expect run_command("init feed {option}").exit_code == 2
    }
  })
}

test "init doesn't empty a feed that has lost its index" with scenarios {
  with_tool(() => {
    write_file("feed/public/shards/a.jsonl", "")
    expect run_command("init feed")
      == CommandResult { exit_code: 3, stderr: "shardfeed: \"feed\" has shards but no index\n" }
  })
}

test "an interrupted init can be run again" with scenarios {
  with_tool(() => check_all_or_nothing("init feed"))
}
