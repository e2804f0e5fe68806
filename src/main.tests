// These tests run the real main on a simulated machine. They're about starting a feed, and what
// counts as one. Each other subject has a file in scenes/.
import file_details
import server/scenarios {
  CommandResult, check_all_or_nothing, main_host, read_file, remove_file, run_command, write_file,
}
import ./partner { files_in, put }
import ./scenes/helpers { ids_in, prepare_batch, send, with_feed }

pub fn with_tool(scene: fn()) { scenarios.run(main, autostart: false, scene) }

test "init publishes an empty index, and never replaces one" with scenarios {
  with_tool(() => {
    for _ in 0..2 {
      expect run_command("init feed --max-shard-size 2KiB --grace 90s") == CommandResult {}
    }

    others: Str = each("", " --grace 90s --keep-changes 1")
    expect run_command("init feed --max-shard-size 2KiB{others}") == CommandResult {
      exit_code: 3,
      stderr: "shardfeed: \"feed\" is already a feed, with other settings\n",
    }

    expect read_file("feed/public/index.json")
      == `{"generation":0,"max_shard_bytes":2048,"grace_seconds":90,"shards":[],"keep_changes":0,`
        + `"state":"e3b0c44298fc1c149afbf4c8996fb92427ae41e4649b934ca495991b7852b855","changes":[]}`
        + "\n"
  })
}

test "init refuses settings that make no sense" with scenarios {
  with_tool(() => {
    for option in [
      "--max-shard-size 0",
      "--max-shard-size big",
      "--grace=-1s",
      "--keep-changes=-1",
      "--keep-changes 1.5",
    ] {
      expect run_command("init feed {option}").exit_code == 2
    }
  })
}

test "init doesn't empty a feed that has lost its index" with scenarios {
  with_feed(() => {
    _ = send([put("a", 50)])
    remove_file("feed/public/index.json")
    expect run_command("init feed")
      == CommandResult { exit_code: 3, stderr: "shardfeed: \"feed\" has shards but no index\n" }
  })
}

test "init isn't stopped by the web server's own files among the shards" with scenarios {
  with_tool(() => {
    write_file("feed/public/shards/.htaccess", "")
    expect run_command("init feed") == CommandResult {}
    expect files_in("feed/public/shards") == [".htaccess"]
  })
}

test "an interrupted init can be run again" with scenarios {
  with_tool(() => check_all_or_nothing("init feed"))
}

test "a folder that isn't a feed is refused" with scenarios {
  with_tool(() => {
    write_file("photos/cat.jpg", "")
    folder: Str = each("photos", "nowhere")
    stderr = "shardfeed: \"{folder}\" has no index. To start a feed there, use init\n"
    for command in ["apply F -", "cat F", "recover F", "set F --grace 1h", "verify F"] {
      expect run_command(command.replace("F", folder)) == CommandResult { exit_code: 3, stderr }
    }
  })
}

test "the public folder and the shards' may be links within the feed" with scenarios {
  with_feed(() => {
    main_host().run_function(() => {
      io.rename("feed/public/shards", "feed/store")
      io.rename("feed/public", "feed/www")
      file_details.make_symlink("www", "feed/public")
      file_details.make_symlink("../store", "feed/www/shards")
    })

    prepare_batch()
    expect run_command("apply feed batch").exit_code == 0
    expect ids_in("feed") == "acdeg"
  })
}
