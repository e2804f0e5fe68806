// A shard's file: a line for each product, in order of id. It's named after its own SHA-256, so a
// name can't come to mean other contents, even if the feed is restored from a backup.
import codec
import json { Json }
import sha256
import ./index { ChangeFile, Entry }
import ./product { Product, ids_ascend, total_bytes }

pub type Shard { pub readonly entry: Entry, pub readonly contents: List<u8> }
  claim @entry.bytes == @contents.size
  claim @entry.name == name_for(@contents)

pub table Damage | message: LogLine {
  wrong_contents | "its contents don't match its name"
  bad_line       | "a line isn't a product"
  out_of_order   | "its products are repeated or out of order"
  wrong_entry    | "it isn't what the index describes"
}

data Identified is Json { id: Text }

pub fn name_for(contents: [u8]) -> Text { "{codec.hex(sha256.sha256(contents))}.jsonl" }

pub spec fn file_of(products: [Product]) -> [u8] {
  products.flat_map(product => product.line.bytes + ['\n'])
}

pub spec fn describes(entry: Entry, products: [Product]) -> Bool {
  entry.products == products.size
    and products.size > 0
    and entry.bytes == total_bytes(products)
    and entry.first_id == products[0].id
    and entry.last_id == products[products.size - 1].id
}

pub fn Shard.of(products: [Product]) -> Shard {
  proved require products.size > 0 and ids_ascend(products)
  claim describes(result.entry, products)
  claim result.contents == file_of(products)

  var contents = List<u8>()
  for product in products {
    contents.extend(product.line)
    contents.push('\n')
  }

  entry = Entry {
    name: name_for(contents),
    first_id: products[0].id,
    last_id: products[products.size - 1].id,
    products: products.size,
    bytes: contents.size,
  }

  Shard { entry, contents }
}

proof fn lines_rejoin(text: [u8]) {
  claim text.parts('\n').flat_map(line => line + ['\n']) == text + ['\n']
  decreases text.size

  (first, after) = text.cut('\n')
  if after is some(rest) { lines_rejoin(rest) }
}

// Reads a shard, and checks all that the index says of it. Otherwise a rewrite would give damaged
// contents a new and valid name.
pub fn products_in(contents: [u8], entry: Entry) -> List<Product> {
  claim if succeeds { entry.name == name_for(contents) }
  claim if succeeds { ids_ascend(result) and describes(entry, result) }

  // The products are the file's lines, all of them, and each has the id that its line gives.
  claim if succeeds { file_of(result) == contents }
  claim if succeeds {
    every product in result {
      not product.line.has('\n') and json.means(product.line, Identified { id: product.id })
    }
  }

  if name_for(contents) != entry.name { fail Damage.wrong_contents }
  text = contents.utf8()?.strip_suffix("\n") else fail Damage.bad_line

  proof lines_rejoin(text)

  var products = List<Product>()
  for line in text.split('\n') {
    invariant file_of(products) + _rest.remaining().flat_map(each => each + ['\n']) == contents

    found = json.try_decode<Identified>(line) else fail Damage.bad_line
    if products.last() is some(previous) and previous.id >= found.id { fail Damage.out_of_order }
    products.push(Product { id: found.id, line })
  }

  is_as_described = entry.products == products.size
    and entry.bytes == products.sum(product => product.bytes())
    and entry.first_id == products[0].id
    and entry.last_id == products[products.size - 1].id
  if not is_as_described { fail Damage.wrong_entry }
  products
}

// Checks a change file against the index, and returns its lines without the last newline.
pub fn changes_in(contents: [u8], file: ChangeFile) -> Str {
  claim if succeeds {
    file.name == name_for(contents) and file.bytes == contents.size
  }

  claim if succeeds { result.bytes + ['\n'] == contents }

  if name_for(contents) != file.name { fail Damage.wrong_contents }
  if contents.size != file.bytes { fail Damage.wrong_entry }
  contents.utf8()?.strip_suffix("\n") else fail Damage.bad_line
}
