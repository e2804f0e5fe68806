// Decides where a full shard is split, and which neighbors are joined.
import ./index { SizeLimit }
import ./product { Product, ids_ascend, total_bytes }

// Splits and joins both aim below the limit, at three quarters of it. So a product that comes and
// goes doesn't split and join the same shards on every run.
fn roomy_size(limit: SizeLimit) -> SizeLimit { limit - limit / 4 }

pub fn should_join(left_bytes: Int, right_bytes: Int, limit: SizeLimit) -> Bool {
  claim if result { left_bytes + right_bytes <= limit }
  claim if 4 * (left_bytes + right_bytes) <= 3 * limit { result }

  left_bytes + right_bytes <= roomy_size(limit)
}

// Divides the products among shards of about equal size. No products need no shard.
pub fn split(take products: List<Product>, limit: SizeLimit) -> List<List<Product>> {
  proved require ids_ascend(products)
  proved require every product in products { product.line.size < limit }

  // Each product is in exactly one piece, whole and in order.
  claim result.flat_map(piece => piece) == old products
  claim every piece in result { piece.size > 0 and total_bytes(piece) <= limit }
  claim every piece in result {
    ids_ascend(piece) and every product in piece { (old products).has(product) }
  }

  claim every i in 1..result.size { result[i - 1][result[i - 1].size - 1].id < result[i][0].id }

  // A shard is only split when it's over the limit.
  claim if total_bytes(old products) <= limit { result.size <= 1 }

  total = products.sum(product => product.bytes())
  target = if total <= limit { limit } else { total.ceil_div(total.ceil_div(roomy_size(limit))) }

  var pieces = List<List<Product>>(), piece = List<Product>(), filled = 0
  for at, product in take products {
    invariant pieces.flat_map(each => each) + piece == (old products)[..at]
    invariant filled == total_bytes(piece) and filled <= limit
    invariant if total <= limit { pieces.is_empty() }

    if not piece.is_empty() and (filled >= target or filled + product.bytes() > limit) {
      pieces.push(replace(edit piece, []))
      filled = 0
    }

    filled += product.bytes()
    piece.push(product)
  }

  if not piece.is_empty() { pieces.push(piece) }
  pieces
}
