// The lines of a step: one for each product that differs between two generations.
import json
import ./product { Product, ids_ascend, product_with }

// What a step has in place of a product that's gone.
pub fn tombstone(id: Str) -> Product {
  claim result.id == id

  Product { id, line: json.object().put("deleted", id).finish() }
}

// A step's line for one product, where none means that there's no such product or line.
pub spec fn line_for(was: Product?, now: Product?) -> Product? {
  if was == now { none } else { now else tombstone((try was).id) }
}

pub spec fn is_step(lines: [Product], was: [Product], now: [Product]) -> Bool {
  ids_ascend(lines) and every id: Text {
    product_with(lines, id) == line_for(product_with(was, id), product_with(now, id))
  }
}

pub fn between(was: [Product], now: [Product]) -> List<Product> {
  proved require ids_ascend(was) and ids_ascend(now)
  claim is_step(result, was, now)

  var lines = List<Product>(), next: Size = 0
  for product in now {
    while next < was.size and was[next].id < product.id {
      lines.push(tombstone(was[next].id))
      next += 1
    }

    is_new = next == was.size or was[next].id != product.id
    if is_new or was[next].line != product.line { lines.push(product) }
    if not is_new { next += 1 }
  }

  for gone in was[next..] { lines.push(tombstone(gone.id)) }
  lines
}
