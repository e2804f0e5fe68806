// These tests run the real main on a simulated machine.
import file_details
import random
import tasks
import unix { Process }
import server/scenarios {
  CommandResult, check_all_or_nothing, check_concurrent, main_host, move_clock, read_file,
  remove_file, run_command, wait, write_file,
}
import ./history { History, Interruption, interrupt_run, most_operations, random_event, random_set }
import ./model { Edit, Id, Model }
import ./partner { delete, fetch_catalog, fetch_index, files_in, follow_steps, product_line, put }
import ./scenes/helpers {
  FewSteps, expect_no_leftovers, expect_stable, ids_in, prepare_batch, retire_an_index, send,
  with_feed,
}

pub fn with_tool(scene: fn()) { scenarios.run(main, autostart: false, scene) }

test "init publishes an empty index, and never replaces one" with scenarios {
  with_tool(() => {
    for _ in 0..2 {
      expect run_command("init feed --max-shard-size 2KiB --grace 90s") == CommandResult {}
    }

    others: Str = each("", " --grace 90s --keep-changes 1")
    expect run_command("init feed --max-shard-size 2KiB{others}") == CommandResult {
      exit_code: 3,
      stderr: "shardfeed: \"feed\" is already a feed, with other settings\n",
    }

    expect read_file("feed/public/index.json")
      == `{"generation":0,"max_shard_bytes":2048,"grace_seconds":90,"shards":[],"keep_changes":0,`
        + `"state":"e3b0c44298fc1c149afbf4c8996fb92427ae41e4649b934ca495991b7852b855","changes":[]}`
        + "\n"
  })
}

test "init refuses settings that make no sense" with scenarios {
  with_tool(() => {
    for option in [
      "--max-shard-size 0",
      "--max-shard-size big",
      "--grace=-1s",
      "--keep-changes=-1",
      "--keep-changes 1.5",
    ] {
      expect run_command("init feed {option}").exit_code == 2
    }
  })
}

test "init doesn't empty a feed that has lost its index" with scenarios {
  with_feed(() => {
    _ = send([put("a", 50)])
    remove_file("feed/public/index.json")
    expect run_command("init feed")
      == CommandResult { exit_code: 3, stderr: "shardfeed: \"feed\" has shards but no index\n" }
  })
}

test "init isn't stopped by the web server's own files among the shards" with scenarios {
  with_tool(() => {
    write_file("feed/public/shards/.htaccess", "")
    expect run_command("init feed") == CommandResult {}
    expect files_in("feed/public/shards") == [".htaccess"]
  })
}

test "an interrupted init can be run again" with scenarios {
  with_tool(() => check_all_or_nothing("init feed"))
}

test "apply says what it kept, and cat prints the catalog" with scenarios {
  with_feed(() => {
    expect send([put("b", 150), put("a", 150)]) == CommandResult {
      stdout: "generation 1: 2 products in 2 shards (0 kept, 2 new, 0 retired)\n",
    }

    expect send([put("b", 160)]).stdout
      == "generation 2: 2 products in 2 shards (1 kept, 1 new, 1 retired)\n"
    expect send([put("b", 160)]).stdout
      == "generation 2: 2 products in 2 shards (2 kept, 0 new, 0 retired)\n"
    expect run_command("cat feed")
      == CommandResult { stdout: "{product_line("a", 150)}\n{product_line("b", 160)}\n" }
  })
}

test "a product that's too large stays as it was, and the rest are published" with scenarios {
  with_feed(() => {
    expect send([put("a", 200)]).exit_code == 0
    outcome = send([put("a", 201), put("b", 60)])
    expect outcome.exit_code == 1
    expect outcome.stderr == "shardfeed: refused a: it needs 201 bytes, and a shard holds 200\n"
    expect fetch_catalog(fetch_index()).values() == [product_line("a", 200), product_line("b", 60)]
  })
}

test "a batch with a bad line publishes nothing" with scenarios {
  with_feed(() => {
    expect send([put("a", 60), `{"op":"delete"}`])
      == CommandResult { exit_code: 2, stderr: "shardfeed: line 2: \"id\": is needed\n" }
    expect run_command("apply feed missing.jsonl").exit_code == 2
    expect fetch_index().shards.is_empty()
  })
}

test "a folder that isn't a feed is refused" with scenarios {
  with_tool(() => {
    write_file("photos/cat.jpg", "")
    folder: Str = each("photos", "nowhere")
    stderr = "shardfeed: \"{folder}\" has no index. To start a feed there, use init\n"
    for command in ["apply F -", "cat F", "recover F", "set F --grace 1h", "verify F"] {
      expect run_command(command.replace("F", folder)) == CommandResult { exit_code: 3, stderr }
    }
  })
}

test "after each batch, a partner reads what a plain map holds" (batches: [List<(Id, Edit)>; 4])
    with scenarios {
  with_feed(() => {
    var plain = Model.new()
    for edits in batches {
      (earlier, was) = (fetch_index(), plain.catalog())
      sent = plain.apply(edits)
      outcome = send(sent.lines)
      expect outcome.exit_code == if sent.refused.is_empty() { 0 } else { 1 }
      expect outcome.stderr.lines().size == sent.refused.size

      (published, wanted) = (fetch_index(), plain.catalog())
      expect fetch_catalog(published).entry_list() == wanted.entry_list()

      changed = (was.keys() + wanted.keys()).filter(id => was.get(id) != wanted.get(id))
      expect_stable(earlier.shards, published.shards, changed)
      expect published.generation == earlier.generation + if changed.is_empty() { 0 } else { 1 }
      for at in 1..published.shards.size {
        expect published.shards[at - 1].bytes + published.shards[at].bytes > 150
      }
    }
  })
}

test "a retired shard stays for the grace period, and then goes" with scenarios {
  with_feed(() => {
    retired = retire_an_index()
    wait(59s)
    expect run_command("recover feed")
      == CommandResult { stdout: "0 shards removed, 1 still in grace\n" }
    expect fetch_catalog(retired).values() == [product_line("a", 50)]

    wait(2s)
    expect run_command(each("recover feed", "apply feed -")).exit_code == 0
    expect files_in("feed/public/shards") == fetch_index().names()
  })
}

test "setting the date neither cuts a grace period short nor makes it endless" with scenarios {
  with_feed(() => {
    _ = retire_an_index()
    move_clock(each(9000h, -9000h))
    expect run_command("recover feed").stdout == "0 shards removed, 1 still in grace\n"
    wait(61s)
    expect run_command("recover feed").stdout == "1 shard removed, 0 still in grace\n"
  })
}

test "recovery removes an unpublished shard at once, and leaves other people's files"
    with scenarios {
  with_feed(() => {
    _ = send([put("a", 50)])
    write_file("feed/public/shards/{"0".repeat(64)}.jsonl", "")
    write_file("feed/public/shards/robots.txt", "")
    expect run_command("recover feed").stdout == "1 shard removed, 0 still in grace\n"
    expect files_in("feed/public/shards") == fetch_index().names() + ["robots.txt"]
  })
}

test "if the ledger is lost, grace starts again" with scenarios {
  with_feed(() => {
    _ = retire_an_index()
    wait(5m)
    remove_file("feed/retired.json")
    expect run_command("recover feed").stdout == "0 shards removed, 1 still in grace\n"
  })
}

test "whatever fails, a batch is published whole or not at all" with scenarios {
  set_time_limit(120s)
  with_feed(keep_changes: each(0, 1), () => {
    prepare_batch()
    since = "changes feed {fetch_index().state}"
    check_all_or_nothing("apply feed batch", reads: ["cat feed", since], ignored_files: [
      "feed/retired.json",
    ])
  })
}

test "whatever fails, recovery keeps what partners need and nothing else" with scenarios {
  // The grace period has to outlast the simulation's delays and restarts.
  with_feed(grace: 1h, keep_changes: each(0, 1), () => {
    prepare_batch()
    earlier = fetch_index()

    simulate(() => { _ = run_command("apply feed batch") })
    expect run_command("recover feed").exit_code == 0
    expect fetch_catalog(earlier).size == 4
    expect fetch_catalog(fetch_index()).size == if fetch_index() == earlier { 4 } else { 5 }
    expect_no_leftovers(1h)
  })
}

test "an index that's read at any point of a stalled run gets its whole grace period"
    with scenarios {
  set_time_limit(120s)
  with_feed(keep_changes: each(0, 1), () => {
    prepare_batch()
    var catalogs = Map<Text, partner.Catalog>()
    follow_steps(fetch_index(), edit catalogs)
    (operation, interruption) = (each(1..=most_operations), each(Interruption.all))
    seen = interrupt_run("apply feed batch", operation, interruption, () => {
      wait(2m)
      published = fetch_index()
      _ = fetch_catalog(published)
      published
    })

    if operation == most_operations { expect seen is none }  // So no operation was left out.
    for delay in [0s, 58s] {
      wait(delay)
      expect run_command("recover feed").exit_code == 0
      if seen is some(published) { follow_steps(published, edit catalogs) }
    }

    expect_no_leftovers(1m)
  })
}

// The simulated machine's own uptime doesn't start again after a power cut.
shared type Uptime { booted_at: MonotonicTime? = none }

fn Uptime.restart(edit self) { @booted_at = Clock.monotonic() }

Uptime is Process {
  fn read_clock(self, which: unix.SystemClock) -> Int {
    expect which == :since_boot
    booted_at = @booted_at else return Process.read_clock(which)
    (Clock.monotonic() - booted_at).micros() * 1000
  }

  forward pid, user, group, identity, groups, is_alive, resource_limit, priority, host_name
  forward program_name, program_path, system, uname, cpu_count, cpus, resource_usage
}

test "through a long history, each index keeps its files for its grace period" (
  seed: u64,
  keep_changes: FewSteps,
) with scenarios, Process = Uptime {} {
  set_time_limit(120s)
  with_feed(grace: history.grace, keep_changes: keep_changes, () => {
    // These make the shards large enough for several steps to be listed.
    if keep_changes > 0 { _ = send([put("y", 200), put("z", 200)]) }
    var past = History.new(), rng = random.new(seed)
    for _ in 0..150 {
      event = random_event(edit rng)
      past.play(event)
      if event.reboots() { Process.restart() }
    }

    expect_no_leftovers(history.grace)
  })
}

test "recovery makes room on a full disk" with scenarios {
  with_feed(() => {
    _ = retire_an_index()
    wait(61s)
    main_host().edit_disk(machine => { machine.free_bytes = 0 })
    _ = run_command("recover feed")
    expect files_in("feed/public/shards") == fetch_index().names()
  })
}

test "two commands at once act as if one ran after the other" with scenarios {
  set_time_limit(120s)
  with_feed(() => {
    prepare_batch()
    write_file("other", [put("e", 70), delete("a")].join("\n"))
    check_concurrent(
      "apply feed batch",
      each("apply feed other", "recover feed", "cat feed"),
      reads: ["cat feed"],
    )
  })
}

test "a reader that's overtaken by a batch still reads one index" with scenarios {
  with_feed(() => {
    prepare_batch()
    check_concurrent("cat feed", "apply feed batch", reads: ["cat feed"])
  })
}

test "four batches at once lose nothing" with scenarios {
  with_feed(() => {
    outcomes = simulate(only: [], () => tasks.map_index(4, number => send([put("{number}", 60)])))
    expect outcomes.all(outcome => outcome.exit_code == 0)
    expect fetch_catalog(fetch_index()).keys() == ["0", "1", "2", "3"]
  })
}

test "the public folder and the shards' may be links within the feed" with scenarios {
  with_feed(() => {
    main_host().run_function(() => {
      io.rename("feed/public/shards", "feed/store")
      io.rename("feed/public", "feed/www")
      file_details.make_symlink("www", "feed/public")
      file_details.make_symlink("../store", "feed/www/shards")
    })

    prepare_batch()
    expect run_command("apply feed batch").exit_code == 0
    expect ids_in("feed") == "acdeg"
  })
}

const put_shirt: Text = `{"op":"put","product":{"id":"shirt","variants":[{"sku":"S"},{"sku":"M"}]}}`

fn put_variant(sku: Str, stock: Int) -> Text {
  variant = json.object().put("stock", stock).put("sku", sku).finish()
  `{"op":"put_variant","id":"shirt","variant":` + variant + `}`
}

fn delete_variant(sku: Str) -> Text { `{"op":"delete_variant","id":"shirt","sku":"` + sku + `"}` }

test "variants change inside their product, and repeating a batch is harmless" with scenarios {
  with_feed(() => {
    lines: List<Text> = [
      put_shirt,
      delete_variant("S"),
      put_variant("S", 1),
      put_variant("L", 2),
      delete_variant("M"),
      delete_variant("XL"),
    ]
    first_batch = each(0, 1)
    _ = send(lines[..first_batch])
    for _ in 0..2 {
      expect send(lines[first_batch..]).exit_code == 0
      expect fetch_catalog(fetch_index()).values()
        == [`{"id":"shirt","variants":[{"sku":"S","stock":1},{"sku":"L","stock":2}]}`]
    }
  })
}

test "a new variant goes last, even if its batch first deleted it in vain" with scenarios {
  with_feed(() => {
    _ = send([`{"op":"put","product":{"id":"shirt","variants":[]}}`])
    expect send([delete_variant("L"), put_variant("M", 1), put_variant("L", 2)]).exit_code == 0
    expect fetch_catalog(fetch_index()).values()
      == [`{"id":"shirt","variants":[{"sku":"M","stock":1},{"sku":"L","stock":2}]}`]
  })
}

test "a product that gains variants moves whole, until it's too large for any shard"
    with scenarios {
  with_feed(() => {
    _ = send([put("a", 70), put_shirt, put("z", 70)])
    for number in 0..6 { expect send([put_variant("{number}", 1)]).exit_code == 0 }
    published = fetch_index()
    expect published.shards.size == 3 and fetch_catalog(published)["shirt"].count("sku") == 8

    expect send([put_variant("6", 1)]).stderr
      == "shardfeed: refused shirt: it needs 206 bytes, and a shard holds 200\n"
    expect fetch_index() == published
  })
}

test "a variant never makes a product, or brings one back" with scenarios {
  with_feed(() => {
    _ = send([put_shirt, put("z", 70)])
    expect send([delete("shirt"), put_variant("S", 1)]).exit_code == 0
    expect send([delete_variant("S")]).exit_code == 0
    expect send([put_variant("S", 1)]).stderr
      == "shardfeed: refused shirt: there's no such product to put a variant in\n"
    expect fetch_catalog(fetch_index()).keys() == ["z"]
  })
}

test "the deepest variant that's accepted can be read and changed again" with scenarios {
  with_tool(() => {
    _ = run_command("init feed")
    _ = send([put_shirt])
    for (levels, exit_code) in [(98, 2), (97, 0)] {
      nested = "[".repeat(levels) + "]".repeat(levels)
      expect send([put_variant("S", 1).replace("1", nested)]).exit_code == exit_code
    }

    expect send([put_variant("M", 1)]).exit_code == 0
  })
}

test "through a long history of settings, each index keeps its files for its own period" (seed: u64)
    with scenarios, Process = Uptime {} {
  set_time_limit(120s)
  with_feed(grace: history.grace, () => {
    _ = send([put("y", 200), put("z", 200)])
    var past = History.new(), rng = random.new(seed)
    for _ in 0..150 {
      event = if rng.below(4) == 0 { random_set(edit rng) } else { random_event(edit rng) }
      past.play(event)
      if event.reboots() { Process.restart() }
    }

    expect_no_leftovers(history.grace)
  })
}
