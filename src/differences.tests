type Version = first | second

test "matches a model that compares each product by itself" (rows: List<(Version?, Version?)>) {
  var was = List<Product>(), now = List<Product>(), expected = List<Text>()
  for at, (before, after) in rows {
    id = at.zero_pad(6)
    if before is some(version) { was.push(Product { id, line: "{id} {version}" }) }
    if after is some(version) { now.push(Product { id, line: "{id} {version}" }) }
    if before == after { continue }
    expected.push(
      if after is some(version) { "{id} {version}" } else { `{"deleted":"` + id + `"}` }
    )
  }

  expect between(was, now).map(each => copy each.line) == expected
}

test "a tombstone is one line that gives its id, and fits wherever its product did" (suffix: Text) {
  id = "a{suffix}"
  smallest = Product.from_json(json.parse(`{"variants":[],"id":` + json.quote(id) + `}`).root())
  line = tombstone(id).line
  expect json.parse(line).at("deleted").text() == id
  expect not line.has('\n') and line.size < smallest.line.size
}
