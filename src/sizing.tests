// Splits products of these sizes under a limit of 100, and returns the size of each shard.
fn shard_sizes(product_sizes: [Int]) -> List<Int> {
  products = product_sizes.map(size => Product { id: "p", line: "x".repeat(size - 1) })
  split(products, 100).map(piece => piece.sum(product => product.bytes()))
}

test "a shard may be exactly full, but not empty" {
  expect shard_sizes([10; 10]) == [100]
  expect shard_sizes([]).is_empty()
}

test "a split leaves room to grow on both sides" {
  expect shard_sizes([10; 11]) == [60, 50]
  expect shard_sizes([5; 60]) == [75, 75, 75, 75]
}

test "a product as large as the limit gets a shard to itself" {
  expect shard_sizes([10, 100, 10]) == [10, 100, 10]
}

test "undoing the change that split a shard doesn't join it again" {
  expect not should_join(50, 50, 100)
  expect not should_join(50, 26, 100)
  expect should_join(50, 25, 100)
}
