// These tests run the real main on a simulated machine.
import file_details
import random
import unix { Process }
import server/scenarios {
  CommandResult, check_all_or_nothing, main_host, read_file, remove_file, run_command, write_file,
}
import ./history { History, random_event, random_set }
import ./partner { files_in, put }
import ./scenes/helpers { FewSteps, expect_no_leftovers, ids_in, prepare_batch, send, with_feed }

pub fn with_tool(scene: fn()) { scenarios.run(main, autostart: false, scene) }

test "init publishes an empty index, and never replaces one" with scenarios {
  with_tool(() => {
    for _ in 0..2 {
      expect run_command("init feed --max-shard-size 2KiB --grace 90s") == CommandResult {}
    }

    others: Str = each("", " --grace 90s --keep-changes 1")
    expect run_command("init feed --max-shard-size 2KiB{others}") == CommandResult {
      exit_code: 3,
      stderr: "shardfeed: \"feed\" is already a feed, with other settings\n",
    }

    expect read_file("feed/public/index.json")
      == `{"generation":0,"max_shard_bytes":2048,"grace_seconds":90,"shards":[],"keep_changes":0,`
        + `"state":"e3b0c44298fc1c149afbf4c8996fb92427ae41e4649b934ca495991b7852b855","changes":[]}`
        + "\n"
  })
}

test "init refuses settings that make no sense" with scenarios {
  with_tool(() => {
    for option in [
      "--max-shard-size 0",
      "--max-shard-size big",
      "--grace=-1s",
      "--keep-changes=-1",
      "--keep-changes 1.5",
    ] {
      expect run_command("init feed {option}").exit_code == 2
    }
  })
}

test "init doesn't empty a feed that has lost its index" with scenarios {
  with_feed(() => {
    _ = send([put("a", 50)])
    remove_file("feed/public/index.json")
    expect run_command("init feed")
      == CommandResult { exit_code: 3, stderr: "shardfeed: \"feed\" has shards but no index\n" }
  })
}

test "init isn't stopped by the web server's own files among the shards" with scenarios {
  with_tool(() => {
    write_file("feed/public/shards/.htaccess", "")
    expect run_command("init feed") == CommandResult {}
    expect files_in("feed/public/shards") == [".htaccess"]
  })
}

test "an interrupted init can be run again" with scenarios {
  with_tool(() => check_all_or_nothing("init feed"))
}

test "a folder that isn't a feed is refused" with scenarios {
  with_tool(() => {
    write_file("photos/cat.jpg", "")
    folder: Str = each("photos", "nowhere")
    stderr = "shardfeed: \"{folder}\" has no index. To start a feed there, use init\n"
    for command in ["apply F -", "cat F", "recover F", "set F --grace 1h", "verify F"] {
      expect run_command(command.replace("F", folder)) == CommandResult { exit_code: 3, stderr }
    }
  })
}

// The simulated machine's own uptime doesn't start again after a power cut.
shared type Uptime { booted_at: MonotonicTime? = none }

fn Uptime.restart(edit self) { @booted_at = Clock.monotonic() }

Uptime is Process {
  fn read_clock(self, which: unix.SystemClock) -> Int {
    expect which == :since_boot
    booted_at = @booted_at else return Process.read_clock(which)
    (Clock.monotonic() - booted_at).micros() * 1000
  }

  forward pid, user, group, identity, groups, is_alive, resource_limit, priority, host_name
  forward program_name, program_path, system, uname, cpu_count, cpus, resource_usage
}

test "through a long history, each index keeps its files for its grace period" (
  seed: u64,
  keep_changes: FewSteps,
) with scenarios, Process = Uptime {} {
  set_time_limit(120s)
  with_feed(grace: history.grace, keep_changes: keep_changes, () => {
    // These make the shards large enough for several steps to be listed.
    if keep_changes > 0 { _ = send([put("y", 200), put("z", 200)]) }
    var past = History.new(), rng = random.new(seed)
    for _ in 0..150 {
      event = random_event(edit rng)
      past.play(event)
      if event.reboots() { Process.restart() }
    }

    expect_no_leftovers(history.grace)
  })
}

test "the public folder and the shards' may be links within the feed" with scenarios {
  with_feed(() => {
    main_host().run_function(() => {
      io.rename("feed/public/shards", "feed/store")
      io.rename("feed/public", "feed/www")
      file_details.make_symlink("www", "feed/public")
      file_details.make_symlink("../store", "feed/www/shards")
    })

    prepare_batch()
    expect run_command("apply feed batch").exit_code == 0
    expect ids_in("feed") == "acdeg"
  })
}

test "through a long history of settings, each index keeps its files for its own period" (seed: u64)
    with scenarios, Process = Uptime {} {
  set_time_limit(120s)
  with_feed(grace: history.grace, () => {
    _ = send([put("y", 200), put("z", 200)])
    var past = History.new(), rng = random.new(seed)
    for _ in 0..150 {
      event = if rng.below(4) == 0 { random_set(edit rng) } else { random_event(edit rng) }
      past.play(event)
      if event.reboots() { Process.restart() }
    }

    expect_no_leftovers(history.grace)
  })
}
