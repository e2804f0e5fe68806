// Reads a batch of changes, a line of JSON for each, and condenses it to one change for a product.
import json
import ./product { Product }

pub type Action = put(line: Text) | delete
pub data Change { id: Text, action: Action }
pub type Batch { actions: Map<Text, Action> }

pub spec fn changes_ascend(changes: [Change]) -> Bool {
  every j in 0..changes.size {
    every i in 0..j { changes[i].id < changes[j].id }
  }
}

// A product has to read back, and the JSON library reads 100 levels.
const max_depth = 99

pub fn Batch.new() -> Batch { Batch { actions: Map() } }

// A later line overrides an earlier one.
pub fn Batch.add_line(edit self, line: [u8]) {
  if line.trim().is_empty() { return }
  document = json.parse_with(line, json.Options { max_depth })
  change = document.root()

  // Such text would be read with U+FFFD in it, so two different ids could become the same.
  if json.has_lone_surrogate(line) { fail change.error("has half of a surrogate pair") }

  match change.at("op").text() {
    "put" => {
      change.deny_unknown_names(["op", "product"])
      product = Product.from_json(change.at("product"))
      @actions[product.id] = :put(product.line)
    }
    "delete" => {
      change.deny_unknown_names(["op", "id"])
      @actions[change.at("id").text(1)] = :delete
    }
    else => fail change.at("op").error("must be put or delete")
  }
}

// Returns the changes in order of id.
pub fn Batch.into_changes(take self) -> List<Change> {
  claim changes_ascend(result)

  var changes = List<Change>()
  for id, action in take @actions { changes.push(Change { id, action }) }
  changes.sort_with((a, b) => a.id < b.id)
  changes
}
