// Applies changes to the products of one shard.
import ./batch { Change, change_to, changes_ascend }
import ./index { SizeLimit }
import ./product { Product, VariantChange, ids_ascend, product_with, with_variants }

pub data Refusal { id: Text, reason: Reason }
pub type Reason = too_large(bytes: Int, limit: SizeLimit) | no_such_product | unreadable

pub Refusal is Shown {
  fn text(self) -> LogLine {
    match @reason {
      :too_large(bytes, limit) => "refused {@id}: it needs {bytes} bytes, and a shard holds {limit}"
      :no_such_product => "refused {@id}: there's no such product to put a variant in"
      :unreadable => "refused {@id}: its published variants can't be read"
    }
  }
}

// A change that has been accepted. It has the product's new line, or none if it's deleted.
pub data Update { id: Text, line: Text? }

spec fn updates_ascend(updates: [Update]) -> Bool {
  every j in 0..updates.size {
    every i in 0..j { updates[i].id < updates[j].id }
  }
}

// What a change should do to a product that's published as `was`. It's none if it's refused.
pub spec fn update_for(change: Change, was: Product?, limit: Int) -> Update? {
  opaque

  claim if result is some(update) { update.id == change.id }

  no_product = Update { id: change.id, line: none }
  line = match change.action {
    :put(whole) => whole
    :delete => return no_product
    :amend(put, variants) => if put is some(base) {
      try amended(base, variants)
    } else if was is some(published) {
      try amended(published.line, variants)
    } else {
      return if variants.any(each => each.variant is not none) { none } else { no_product }
    }
  }

  if line.size + 1 <= limit { Update { id: change.id, line } } else { none }
}

// What a product should be after a batch, where none means that there's no such product or change.
pub spec fn product_after(was: Product?, change: Change?, limit: Int) -> Product? {
  asked = change else return was
  update = update_for(asked, was, limit) else return was
  Product { id: update.id, line: try update.line }
}

// Each product is as its change leaves it, or as it was if it has none or that's refused.
pub spec fn is_outcome(now: [Product], was: [Product], changes: [Change], limit: Int) -> Bool {
  every id: Text {
    product_with(now, id) == product_after(product_with(was, id), change_to(changes, id), limit)
  }
}

// What mustn't happen to a store, whatever `update_for` says.
pub proof fn does_no_harm(now: [Product], was: [Product], changes: [Change], limit: Int) {
  require ids_ascend(now) and ids_ascend(was) and is_outcome(now, was, changes, limit)

  // A product only goes off sale if the batch deletes it.
  claim every product in was {
    product_with(now, product.id) is not none
      or changes.has(Change { id: product.id, action: :delete })
  }

  // A product only changes or appears if the batch names it.
  claim every product in now {
    was.has(product) or change_to(changes, product.id) is not none
  }

  // A deleted product never stays, and one that's put and fits is never left out.
  claim if changes_ascend(changes) {
    every change in changes {
      (change.action is not :delete or product_with(now, change.id) is none)
        and if change.action is :put(line) and line.size < limit {
          now.has(Product { id: change.id, line })
        }
    }
  }
}

pub spec fn should_refuse(was: Product?, change: Change?, limit: Int) -> Bool {
  change is some(asked) and update_for(asked, was, limit) is none
}

pub spec fn reports(refusals: [Refusal], id: [u8]) -> Bool {
  any refusal in refusals { refusal.id == id }
}

// A product has been added to the refusals exactly if its change should be refused.
pub spec fn adds_refusals(
  now: [Refusal],
  earlier: [Refusal],
  products: [Product],
  changes: [Change],
  limit: Int,
) -> Bool {
  every id: Text {
    is_refused = should_refuse(product_with(products, id), change_to(changes, id), limit)
    reports(now, id) == (reports(earlier, id) or is_refused)
  }
}

fn amended(line: Str, variants: [VariantChange]) -> Text? {
  with_variants(line, variants) catch _ { none }
}

fn published_line(products: [Product], id: Str) -> Text? {
  proved require ids_ascend(products)
  claim result == product_with(products, id)?.line

  found = try products.get(products.partition_point(product => product.id < id))
  if found.id == id { found.line } else { none }
}

fn accept(products: [Product], take change: Change, limit: SizeLimit) -> Update {
  proved require ids_ascend(products)
  spec wanted = update_for(old change, product_with(products, (old change).id), limit)
  claim if succeeds { wanted == result } else { wanted is none }
  claim if fails refusal { refusal.id == (old change).id }

  // A product that's put is refused exactly when it wouldn't fit in a shard of its own.
  claim if (old change).action is :put(line) {
    if line.size + 1 > limit { fails } else { succeeds and result.line == line }
  }

  claim if (old change).action is :delete { succeeds and result.line is none }
  claim if succeeds { result.id == (old change).id }
  claim if succeeds and result.line is some(line) { line.size < limit }

  Change { id, action } = take change
  product = match take action {
    :put(line) => Product { id, line }
    :delete => return Update { id, line: none }
    :amend(line, variants) => {
      base = (line else published_line(products, id)) else {
        if variants.all(each => each.variant is none) { return Update { id, line: none } }
        fail Refusal { id, reason: :no_such_product }
      }

      changed = amended(base, variants) else fail Refusal { id, reason: :unreadable }
      Product { id, line: changed }
    }
  }

  if product.bytes() > limit {
    fail Refusal { id: product.id, reason: :too_large(product.bytes(), limit) }
  }

  Update { id: product.id, line: product.line }
}

// Returns the changes that can be made, and adds the others to `refusals`.
fn screen(
  products: [Product],
  take changes: List<Change>,
  limit: SizeLimit,
  edit refusals: List<Refusal>,
) -> List<Update> {
  proved require ids_ascend(products) and changes_ascend(changes)
  claim updates_ascend(result)
  claim every update in result {
    any change in old changes { change.id == update.id }
  }

  claim every update in result {
    if update.line is some(line) { line.size < limit }
  }

  // Each update is just what its change asks for, and each other change is refused.
  claim every update in result {
    any change in old changes {
      update_for(change, product_with(products, change.id), limit) == update
    }
  }

  claim every change in old changes {
    if update_for(change, product_with(products, change.id), limit) is some(update) {
      result.has(update)
    }
  }

  claim refusals.map(refusal => refusal.id)
    == (old refusals).map(refusal => refusal.id)
      + (old changes)
        .filter(change => update_for(change, product_with(products, change.id), limit) is none)
        .map(change => change.id)

  // No change is dropped silently.
  claim result.size + refusals.size == (old changes).size + (old refusals).size

  var updates = List<Update>()
  for change in take changes {
    update = accept(products, change, limit) catch refusal {
      refusals.push(refusal)
      continue
    }

    updates.push(update)
  }

  updates
}

fn merge(products: [Product], take updates: List<Update>) -> List<Product> {
  proved require ids_ascend(products) and updates_ascend(updates)

  // No product appears twice.
  claim ids_ascend(result)

  // A product that no update names stays as it was.
  claim every product in products {
    result.has(product) or any update in old updates { update.id == product.id }
  }

  // Every new version is there.
  claim every update in old updates {
    update.line is none
      or any product in result { product.id == update.id and update.line == product.line }
  }

  // Nothing else is: no deleted product, no stale version, and nothing made up.
  claim every product in result {
    (any update in old updates { product.id == update.id and update.line == product.line })
      or (products.has(product) and every update in old updates { update.id != product.id })
  }

  var merged = List<Product>(), next: Size = 0
  for at, update in take updates {
    spec done = (old updates)[..at]

    invariant next <= products.size and ids_ascend(merged)
    invariant every product in merged { at > 0 and product.id <= done[at - 1].id }
    invariant every i in next..products.size { at == 0 or done[at - 1].id < products[i].id }

    while next < products.size and products[next].id < update.id {
      merged.push(products[next])
      next += 1
    }

    if next < products.size and products[next].id == update.id { next += 1 }
    Update { id, line } = take update
    if take line is some(text) { merged.push(Product { id, line: text }) }
  }

  merged.extend(products[next..])
  merged
}

// Makes the changes that can be made, and adds the others to `refusals`.
pub fn apply(
  products: [Product],
  take changes: List<Change>,
  limit: SizeLimit,
  edit refusals: List<Refusal>,
) -> List<Product> {
  proved require ids_ascend(products) and changes_ascend(changes)
  claim ids_ascend(result)
  claim is_outcome(result, products, old changes, limit)
  claim adds_refusals(refusals, old refusals, products, old changes, limit)

  merge(products, screen(products, changes, limit, edit refusals))
}
