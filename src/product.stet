// A product, as a shard holds it: one line of JSON with all of its variants. Nothing ever divides a
// line, and that's what keeps the variants together.
import json

pub data Product { id: Text, line: Text }

// The room that it takes in a shard, including its newline.
pub fn Product.bytes(self) -> Int { @line.size + 1 }

// The members are sorted, so that a product that's sent again in another order changes no shard.
pub fn Product.from_json(value: json.Node) -> Product {
  id = value.at("id").text(1)
  var skus = Set<Text>()
  for variant in value.at("variants").items() {
    sku = variant.at("sku").text(1)
    if skus.has(sku) { fail variant.at("sku").error("is repeated") }
    skus.add(sku)
  }

  var tree = value.tree()
  tree.sort()
  Product { id, line: tree.json() }
}

// The products are in order of id, and so none is there twice.
pub spec fn ids_ascend(products: [Product]) -> Bool {
  every j in 0..products.size {
    every i in 0..j { products[i].id < products[j].id }
  }
}

pub spec fn total_bytes(products: [Product]) -> Int {
  products.sum(product => product.line.size + 1)
}
