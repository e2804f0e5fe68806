fn bare_product(id: Str) -> Product { Product { id, line: json.object().put("id", id).finish() } }

test "a shard is named as sha256sum would name it" {
  expect Shard.of([bare_product("a")]).entry.name
    == "3b18c8bfa27eeb355f2f3bf7568833352c719338fa8faa213f1428cfa0fa2975.jsonl"
}

test "a shard reads back, whatever its ids" (first: Text, others: List<Text>) {
  var ids = (others + [first]).sorted()
  ids.dedup()
  products = ids.map(id => bare_product(id))
  shard = Shard.of(products)
  expect products_in(shard.contents, shard.entry) == products
}

test "a changed or shortened file is noticed" {
  shard = Shard.of([bare_product("a"), bare_product("b")])
  at = each(0..22)
  var changed = copy shard.contents
  changed[at] ^= 1
  expect products_in(changed, shard.entry) fails :wrong_contents
  expect products_in(shard.contents[..at], shard.entry) fails :wrong_contents
}

test "a file with the right name is still checked" {
  shard = Shard.of([bare_product("a")])
  twice = shard.contents + shard.contents
  expect products_in(twice, Entry { ..shard.entry, name: name_for(twice) }) fails :out_of_order
  expect products_in("\n", Entry { ..shard.entry, name: name_for("\n") }) fails :bad_line
  expect products_in("", Entry { ..shard.entry, name: name_for("") }) fails :bad_line
  expect products_in(shard.contents, Entry { ..shard.entry, last_id: "b" }) fails :wrong_entry
}
