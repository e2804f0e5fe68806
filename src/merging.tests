type Slot = absent | present
type Step = nothing | put | put_too_large | delete

test "matches a model that decides each product by itself" (rows: List<(Slot, Step)>) {
  var products = List<Product>(), changes = List<Change>()
  var expected = List<Product>(), refused = List<Text>()
  for at, (slot, step) in rows {
    id = at.zero_pad(6)
    if slot is :present { products.push(Product { id, line: "old" }) }
    if slot is :present and step is :nothing | :put_too_large {
      expected.push(Product { id, line: "old" })
    }

    match step {
      :nothing => {}
      :delete => changes.push(Change { id, action: :delete })
      :put => {
        changes.push(Change { id, action: :put("fits") })
        expected.push(Product { id, line: "fits" })
      }
      :put_too_large => {
        changes.push(Change { id, action: :put("large") })
        refused.push(id)
      }
    }
  }

  var refusals = List<Refusal>()
  expect merge(products, screen(products, changes, 5, edit refusals)) == expected
  expect refusals == refused.map(id => Refusal { id, reason: :too_large(6, 5) })
}
