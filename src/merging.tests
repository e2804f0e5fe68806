import ./batch { Batch }
import ./model { Edit, Id, Model }

type Slot = absent | present
type Request = nothing | put | put_too_large | delete

test "matches a model that decides each product by itself" (rows: List<(Slot, Request)>) {
  var products = List<Product>(), changes = List<Change>()
  var expected = List<Product>(), refused = List<Text>()
  for at, (slot, request) in rows {
    id = at.zero_pad(6)
    if slot is :present { products.push(Product { id, line: "old" }) }
    if slot is :present and request is :nothing | :put_too_large {
      expected.push(Product { id, line: "old" })
    }

    match request {
      :nothing => {}
      :delete => changes.push(Change { id, action: :delete })
      :put => {
        changes.push(Change { id, action: :put("fits") })
        expected.push(Product { id, line: "fits" })
      }
      :put_too_large => {
        changes.push(Change { id, action: :put("large") })
        refused.push(id)
      }
    }
  }

  var refusals = List<Refusal>()
  expect apply(products, changes, 5, edit refusals) == expected
  expect refusals == refused.map(id => Refusal { id, reason: :too_large(6, 5) })
}

// Sends each batch twice, as after a crash, and compares the products with the plain model's.
fn expect_as_modeled(batches: [List<(Id, Edit)>]) {
  var plain = Model.new(), products = List<Product>()
  for edits in batches {
    sent = plain.apply(edits)
    for _ in 0..2 {
      var batch = Batch.new(), refusals = List<Refusal>()
      for line in sent.lines { batch.add_line(line) }
      products = apply(products, batch.into_changes(), model.limit, edit refusals)
      expect products == plain.catalog().map((id, line) => Product { id, line })
      expect refusals.map(refusal => copy refusal.id) == sent.refused
    }
  }
}

test "batches of every kind of change match the model" (batches: [List<(Id, Edit)>; 4]) {
  expect_as_modeled(batches)
}

test "many changes to one product match the model" (batches: [List<Edit>; 4]) {
  expect_as_modeled(batches.map(edits => edits.map(change => (Id.small, change))))
}

test "every run of up to four changes to one product matches the model" {
  samples: List<Edit> = [
    :put(160),  // It has room for one variant.
    :put_with_variants,
    :delete,
    :put_variant(:s, 1),
    :put_variant(:l, 2),
    :delete_variant(:s),
    :delete_variant(:l),
  ]
  first: Edit = each(:delete, :put_small, :put(160), :put_with_variants)
  var runs: List<List<(Id, Edit)>> = [[]]
  for _ in 0..4 {
    runs = runs.flat_map(run => samples.map(sample => run + [(Id.small, sample)]))
    for run in runs { expect_as_modeled([[(Id.small, first)], run]) }
  }
}
