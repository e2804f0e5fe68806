// Retired shards stay for their grace period, and recovery then leaves nothing behind.
import server/scenarios {
  CommandResult, main_host, move_clock, remove_file, run_command, wait, write_file,
}
import ../history { Interruption, interrupt_run, most_operations }
import ../partner { fetch_catalog, fetch_index, files_in, follow_steps, product_line, put }
import ./helpers { expect_no_leftovers, prepare_batch, retire_an_index, send, with_feed }

test "a retired shard stays for the grace period, and then goes" with scenarios {
  with_feed(() => {
    retired = retire_an_index()
    wait(59s)
    expect run_command("recover feed")
      == CommandResult { stdout: "0 shards removed, 1 still in grace\n" }
    expect fetch_catalog(retired).values() == [product_line("a", 50)]

    wait(2s)
    expect run_command(each("recover feed", "apply feed -")).exit_code == 0
    expect files_in("feed/public/shards") == fetch_index().names()
  })
}

test "setting the date neither cuts a grace period short nor makes it endless" with scenarios {
  with_feed(() => {
    _ = retire_an_index()
    move_clock(each(9000h, -9000h))
    expect run_command("recover feed").stdout == "0 shards removed, 1 still in grace\n"
    wait(61s)
    expect run_command("recover feed").stdout == "1 shard removed, 0 still in grace\n"
  })
}

test "recovery removes an unpublished shard at once, and leaves other people's files"
    with scenarios {
  with_feed(() => {
    _ = send([put("a", 50)])
    write_file("feed/public/shards/{"0".repeat(64)}.jsonl", "")
    write_file("feed/public/shards/robots.txt", "")
    expect run_command("recover feed").stdout == "1 shard removed, 0 still in grace\n"
    expect files_in("feed/public/shards") == fetch_index().names() + ["robots.txt"]
  })
}

test "if the ledger is lost, grace starts again" with scenarios {
  with_feed(() => {
    _ = retire_an_index()
    wait(5m)
    remove_file("feed/retired.json")
    expect run_command("recover feed").stdout == "0 shards removed, 1 still in grace\n"
  })
}

test "recovery makes room on a full disk" with scenarios {
  with_feed(() => {
    _ = retire_an_index()
    wait(61s)
    main_host().edit_disk(machine => { machine.free_bytes = 0 })
    _ = run_command("recover feed")
    expect files_in("feed/public/shards") == fetch_index().names()
  })
}

test "whatever fails, recovery keeps what partners need and nothing else" with scenarios {
  // The grace period has to outlast the simulation's delays and restarts.
  with_feed(grace: 1h, keep_changes: each(0, 1), () => {
    prepare_batch()
    earlier = fetch_index()

    simulate(() => { _ = run_command("apply feed batch") })
    expect run_command("recover feed").exit_code == 0
    expect fetch_catalog(earlier).size == 4
    expect fetch_catalog(fetch_index()).size == if fetch_index() == earlier { 4 } else { 5 }
    expect_no_leftovers(1h)
  })
}

test "an index that's read at any point of a stalled run gets its whole grace period"
    with scenarios {
  set_time_limit(120s)
  with_feed(keep_changes: each(0, 1), () => {
    prepare_batch()
    var catalogs = Map<Text, partner.Catalog>()
    follow_steps(fetch_index(), edit catalogs)
    (operation, interruption) = (each(1..=most_operations), each(Interruption.all))
    seen = interrupt_run("apply feed batch", operation, interruption, () => {
      wait(2m)
      published = fetch_index()
      _ = fetch_catalog(published)
      published
    })

    if operation == most_operations { expect seen is none }  // So no operation was left out.
    for delay in [0s, 58s] {
      wait(delay)
      expect run_command("recover feed").exit_code == 0
      if seen is some(published) { follow_steps(published, edit catalogs) }
    }

    expect_no_leftovers(1m)
  })
}
