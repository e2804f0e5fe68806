// `apply` on a sound feed: whole products, then variants, and then faults and overlapping runs.
import json
import tasks
import server/scenarios {
  CommandResult, check_all_or_nothing, check_concurrent, run_command, write_file,
}
import ../main { with_tool }
import ../model { Edit, Id, Model }
import ../partner { delete, fetch_catalog, fetch_index, product_line, put }
import ./helpers { expect_stable, prepare_batch, send, with_feed }

const put_shirt: Text = `{"op":"put","product":{"id":"shirt","variants":[{"sku":"S"},{"sku":"M"}]}}`

fn put_variant(sku: Str, stock: Int) -> Text {
  variant = json.object().put("stock", stock).put("sku", sku).finish()
  `{"op":"put_variant","id":"shirt","variant":` + variant + `}`
}

fn delete_variant(sku: Str) -> Text { `{"op":"delete_variant","id":"shirt","sku":"` + sku + `"}` }

test "apply says what it kept, and cat prints the catalog" with scenarios {
  with_feed(() => {
    expect send([put("b", 150), put("a", 150)]) == CommandResult {
      stdout: "generation 1: 2 products in 2 shards (0 kept, 2 new, 0 retired)\n",
    }

    expect send([put("b", 160)]).stdout
      == "generation 2: 2 products in 2 shards (1 kept, 1 new, 1 retired)\n"
    expect send([put("b", 160)]).stdout
      == "generation 2: 2 products in 2 shards (2 kept, 0 new, 0 retired)\n"
    expect run_command("cat feed")
      == CommandResult { stdout: "{product_line("a", 150)}\n{product_line("b", 160)}\n" }
  })
}

test "a product that's too large stays as it was, and the rest are published" with scenarios {
  with_feed(() => {
    expect send([put("a", 200)]).exit_code == 0
    outcome = send([put("a", 201), put("b", 60)])
    expect outcome.exit_code == 1
    expect outcome.stderr == "shardfeed: refused a: it needs 201 bytes, and a shard holds 200\n"
    expect fetch_catalog(fetch_index()).values() == [product_line("a", 200), product_line("b", 60)]
  })
}

test "a batch with a bad line publishes nothing" with scenarios {
  with_feed(() => {
    expect send([put("a", 60), `{"op":"delete"}`])
      == CommandResult { exit_code: 2, stderr: "shardfeed: line 2: \"id\": is needed\n" }
    expect run_command("apply feed missing.jsonl").exit_code == 2
    expect fetch_index().shards.is_empty()
  })
}

test "after each batch, a partner reads what a plain map holds" (batches: [List<(Id, Edit)>; 4])
    with scenarios {
  with_feed(() => {
    var plain = Model.new()
    for edits in batches {
      (earlier, was) = (fetch_index(), plain.catalog())
      sent = plain.apply(edits)
      outcome = send(sent.lines)
      expect outcome.exit_code == if sent.refused.is_empty() { 0 } else { 1 }
      expect outcome.stderr.lines().size == sent.refused.size

      (published, wanted) = (fetch_index(), plain.catalog())
      expect fetch_catalog(published).entry_list() == wanted.entry_list()

      changed = (was.keys() + wanted.keys()).filter(id => was.get(id) != wanted.get(id))
      expect_stable(earlier.shards, published.shards, changed)
      expect published.generation == earlier.generation + if changed.is_empty() { 0 } else { 1 }
      for at in 1..published.shards.size {
        expect published.shards[at - 1].bytes + published.shards[at].bytes > 150
      }
    }
  })
}

test "variants change inside their product, and repeating a batch is harmless" with scenarios {
  with_feed(() => {
    lines: List<Text> = [
      put_shirt,
      delete_variant("S"),
      put_variant("S", 1),
      put_variant("L", 2),
      delete_variant("M"),
      delete_variant("XL"),
    ]
    first_batch = each(0, 1)
    _ = send(lines[..first_batch])
    for _ in 0..2 {
      expect send(lines[first_batch..]).exit_code == 0
      expect fetch_catalog(fetch_index()).values()
        == [`{"id":"shirt","variants":[{"sku":"S","stock":1},{"sku":"L","stock":2}]}`]
    }
  })
}

test "a new variant goes last, even if its batch first deleted it in vain" with scenarios {
  with_feed(() => {
    _ = send([`{"op":"put","product":{"id":"shirt","variants":[]}}`])
    expect send([delete_variant("L"), put_variant("M", 1), put_variant("L", 2)]).exit_code == 0
    expect fetch_catalog(fetch_index()).values()
      == [`{"id":"shirt","variants":[{"sku":"M","stock":1},{"sku":"L","stock":2}]}`]
  })
}

test "a product that gains variants moves whole, until it's too large for any shard"
    with scenarios {
  with_feed(() => {
    _ = send([put("a", 70), put_shirt, put("z", 70)])
    for number in 0..6 { expect send([put_variant("{number}", 1)]).exit_code == 0 }
    published = fetch_index()
    expect published.shards.size == 3 and fetch_catalog(published)["shirt"].count("sku") == 8

    expect send([put_variant("6", 1)]).stderr
      == "shardfeed: refused shirt: it needs 206 bytes, and a shard holds 200\n"
    expect fetch_index() == published
  })
}

test "a variant never makes a product, or brings one back" with scenarios {
  with_feed(() => {
    _ = send([put_shirt, put("z", 70)])
    expect send([delete("shirt"), put_variant("S", 1)]).exit_code == 0
    expect send([delete_variant("S")]).exit_code == 0
    expect send([put_variant("S", 1)]).stderr
      == "shardfeed: refused shirt: there's no such product to put a variant in\n"
    expect fetch_catalog(fetch_index()).keys() == ["z"]
  })
}

test "the deepest variant that's accepted can be read and changed again" with scenarios {
  with_tool(() => {
    _ = run_command("init feed")
    _ = send([put_shirt])
    for (levels, exit_code) in [(98, 2), (97, 0)] {
      nested = "[".repeat(levels) + "]".repeat(levels)
      expect send([put_variant("S", 1).replace("1", nested)]).exit_code == exit_code
    }

    expect send([put_variant("M", 1)]).exit_code == 0
  })
}

test "whatever fails, a batch is published whole or not at all" with scenarios {
  set_time_limit(120s)
  with_feed(keep_changes: each(0, 1), () => {
    prepare_batch()
    since = "changes feed {fetch_index().state}"
    check_all_or_nothing("apply feed batch", reads: ["cat feed", since], ignored_files: [
      "feed/retired.json",
    ])
  })
}

test "two commands at once act as if one ran after the other" with scenarios {
  set_time_limit(120s)
  with_feed(() => {
    prepare_batch()
    write_file("other", [put("e", 70), delete("a")].join("\n"))
    check_concurrent(
      "apply feed batch",
      each("apply feed other", "recover feed", "cat feed"),
      reads: ["cat feed"],
    )
  })
}

test "a reader that's overtaken by a batch still reads one index" with scenarios {
  with_feed(() => {
    prepare_batch()
    check_concurrent("cat feed", "apply feed batch", reads: ["cat feed"])
  })
}

test "four batches at once lose nothing" with scenarios {
  with_feed(() => {
    outcomes = simulate(only: [], () => tasks.map_index(4, number => send([put("{number}", 60)])))
    expect outcomes.all(outcome => outcome.exit_code == 0)
    expect fetch_catalog(fetch_index()).keys() == ["0", "1", "2", "3"]
  })
}
