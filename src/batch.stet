// Reads a batch of changes, a line of JSON for each, and condenses it to one change for a product.
import json
import ./product { Product, VariantChange, sorted_json }

pub type Action =
  | put(line: Text)
  | delete
  // Changes the variants of the line that this batch has put, or else of the published one.
  | amend(line: Text?, variants: List<VariantChange>)

pub data Change { id: Text, action: Action }
pub type Batch { actions: Map<Text, Action> }

pub spec fn changes_ascend(changes: [Change]) -> Bool {
  every j in 0..changes.size {
    every i in 0..j { changes[i].id < changes[j].id }
  }
}

pub spec fn change_to(changes: [Change], id: [u8]) -> Change? {
  opaque

  claim if result is some(found) { found.id == id and changes.has(found) }
  claim if result is none {
    every change in changes { change.id != id }
  }

  claim if changes_ascend(changes) {
    every change in changes { change.id != id or result == change }
  }

  changes[try changes.find_where(change => change.id == id)]
}

// A product has to read back, and the JSON library reads 100 levels.
const max_depth = 99

pub fn Batch.new() -> Batch { Batch { actions: Map() } }

// A later line overrides an earlier one.
pub fn Batch.add_line(edit self, line: [u8]) {
  if line.trim().is_empty() { return }
  document = json.parse_with(line, json.Options { max_depth })
  change = document.root()

  // Such text would be read with U+FFFD in it, so two different ids could become the same.
  if json.has_lone_surrogate(line) { fail change.error("has half of a surrogate pair") }

  match change.at("op").text() {
    "put" => {
      change.deny_unknown_names(["op", "product"])
      product = Product.from_json(change.at("product"))
      @actions[product.id] = :put(product.line)
    }
    "delete" => {
      change.deny_unknown_names(["op", "id"])
      @actions[change.at("id").text(1)] = :delete
    }
    "put_variant" => {
      change.deny_unknown_names(["op", "id", "variant"])
      variant = change.at("variant")
      sku = variant.at("sku").text(1)
      @amend(change.at("id").text(1), VariantChange { sku, variant: sorted_json(variant) })
    }
    "delete_variant" => {
      change.deny_unknown_names(["op", "id", "sku"])
      sku = change.at("sku").text(1)
      @amend(change.at("id").text(1), VariantChange { sku, variant: none })
    }
    else => fail change.at("op").error("must be put, delete, put_variant or delete_variant")
  }
}

fn Batch.amend(edit self, id: Str, take change: VariantChange) {
  edit action = @actions.get_or_insert(id, :amend(none, []))
  match edit action {
    :amend(_, variants) => variants.push(change)
    :put(line) => action = :amend(line, [change])
    :delete => {}  // A late change to a variant mustn't keep a deleted product on sale.
  }
}

// Returns the changes in order of id.
pub fn Batch.into_changes(take self) -> List<Change> {
  claim changes_ascend(result)
  claim every id, action in old @actions { result.has(Change { id, action }) }
  claim every change in result { (old @actions).get(change.id) == change.action }

  var changes = List<Change>()
  for id, action in take @actions { changes.push(Change { id, action }) }
  changes.sort_with((a, b) => a.id < b.id)
  changes
}
