// A product, as a shard holds it: one line of JSON with all of its variants. Nothing ever divides a
// line, and that's what keeps the variants together.
import json

// In a step, this may instead be the line that says that the product with this id was deleted
// (`differences.tombstone`). That lets a change file be sized and written just as a shard is.
pub data Product { id: Text, line: Text }

// The room that it takes in a shard, including its newline.
pub fn Product.bytes(self) -> Int { @line.size + 1 }

// The members are sorted, so that a product that's sent again in another order changes no shard.
pub fn sorted_json(value: json.Node) -> Text {
  var tree = value.tree()
  tree.sort()
  tree.json()
}

pub fn Product.from_json(value: json.Node) -> Product {
  id = value.at("id").text(1)
  var skus = Set<Text>()
  for variant in value.at("variants").items() {
    sku = variant.at("sku").text(1)
    if skus.has(sku) { fail variant.at("sku").error("is repeated") }
    skus.add(sku)
  }

  Product { id, line: sorted_json(value) }
}

// A variant's new JSON, or none if it's deleted.
pub data VariantChange { sku: Text, variant: Text? }

// Returns a product's line with these changes. A variant keeps its place even if it's deleted and
// put back, so making the same changes again gives the same line. A new one goes last.
pub fn with_variants(line: Str, changes: [VariantChange]) -> Text {
  document = json.parse(line)
  var variants = Map<Text, Text?>()
  for variant in document.at("variants").items() {
    variants[variant.at("sku").text()] = variant.json()
  }

  for change in changes {
    // Deleting a variant that isn't there mustn't hold a place for it.
    if change.variant is none and not variants.has(change.sku) { continue }
    variants[change.sku] = change.variant
  }

  remaining = variants.filter_map((_, variant) => variant).join(",")
  var tree = document.tree()
  _ = tree.put("variants", json.parse("[{remaining}]").tree())
  tree.json()
}

// The products are in order of id, and so none is there twice.
pub spec fn ids_ascend(products: [Product]) -> Bool {
  every j in 0..products.size {
    every i in 0..j { products[i].id < products[j].id }
  }
}

pub spec fn product_with(products: [Product], id: [u8]) -> Product? {
  opaque

  claim if result is some(found) { found.id == id and products.has(found) }
  claim if result is none {
    every product in products { product.id != id }
  }

  claim if ids_ascend(products) {
    every product in products { product.id != id or result == product }
  }

  products[try products.find_where(product => product.id == id)]
}

pub spec fn total_bytes(products: [Product]) -> Int {
  products.sum(product => product.line.size + 1)
}
