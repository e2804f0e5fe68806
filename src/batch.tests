fn changes_in(lines: [Str]) -> List<Change> {
  var batch = Batch.new()
  for line in lines { batch.add_line(line) }
  batch.into_changes()
}

test "the last change to a product wins, and the changes come in order of id" {
  changes = changes_in([
    `{"op":"put","product":{"id":"b","variants":[]}}`,
    `{"op":"delete","id":"a"}`,
    " ",
    `{"op":"delete","id":"\u0062"}`,
    `{"op":"put","product":{"id":"a","variants":[]}}`,
  ])
  expect changes == [
    Change { id: "a", action: :put(`{"id":"a","variants":[]}`) },
    Change { id: "b", action: :delete },
  ]
}

test "members are sorted, but numbers and the order of variants are kept" {
  changes = changes_in([
    `{"product": {"variants": [{"sku": "s", "cost": 1.50}, {"sku": "m"}], "id": "a\n"}, "op": "put"}`,
  ])
  expect changes[0].action == :put(`{"id":"a\n","variants":[{"cost":1.50,"sku":"s"},{"sku":"m"}]}`)
}

test "a line that isn't a change is rejected" {
  line: Str = each(
    `{"op":"put","product":{"id":"a","vari`,
    `[]`,
    `{"op":"move","id":"a"}`,
    `{"op":"delete","id":""}`,
    `{"op":"delete","id":7}`,
    `{"op":"delete","id":"\ud83d"}`,
    `{"op":"delete","id":"a","id":"b"}`,
    `{"op":"delete","id":"a","sku":"s"}`,
    `{"op":"put","product":{"id":"a"}}`,
    `{"op":"put","product":{"id":"a","variants":[{}]}}`,
    `{"op":"put","product":{"id":"a","variants":[{"sku":"s"},{"sku":"s"}]}}`,
  )
  expect changes_in([line]) fails json.Error { .. }
}
