// The lines of a step: one for each product that differs between two generations.
import json
import ./product { Product, ids_ascend, product_with }

// What a step has in place of a product that's gone.
pub fn tombstone(id: Str) -> Product {
  claim result.id == id

  Product { id, line: json.object().put("deleted", id).finish() }
}

// A step's line for one product, where none means that there's no such product or line.
pub spec fn line_for(was: Product?, now: Product?) -> Product? {
  if was == now { none } else { now else tombstone((try was).id) }
}

pub spec fn is_step(lines: [Product], was: [Product], now: [Product]) -> Bool {
  ids_ascend(lines) and every id: Text {
    product_with(lines, id) == line_for(product_with(was, id), product_with(now, id))
  }
}

pub fn between(was: [Product], now: [Product]) -> List<Product> {
  proved require ids_ascend(was) and ids_ascend(now)
  claim is_step(result, was, now)

  var lines = List<Product>(), in_was: Size = 0, in_now: Size = 0
  while in_was < was.size or in_now < now.size {
    // Every id that's done comes before every id that's left.
    invariant in_was <= was.size and in_now <= now.size
    invariant in_was == 0 or in_now == now.size or was[in_was - 1].id < now[in_now].id
    invariant in_now == 0 or in_was == was.size or now[in_now - 1].id < was[in_was].id
    invariant every line in lines {
      (in_was == was.size or line.id < was[in_was].id)
        and (in_now == now.size or line.id < now[in_now].id)
    }

    invariant is_step(lines, was[..in_was], now[..in_now])

    if in_now == now.size or (in_was < was.size and was[in_was].id < now[in_now].id) {
      lines.push(tombstone(was[in_was].id))
      in_was += 1
    } else if in_was == was.size or now[in_now].id < was[in_was].id {
      lines.push(now[in_now])
      in_now += 1
    } else {
      if was[in_was].line != now[in_now].line { lines.push(now[in_now]) }
      in_was += 1
      in_now += 1
    }
  }

  lines
}
