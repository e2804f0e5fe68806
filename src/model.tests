// A plain version of the rules for a batch in NOTES.md. It makes one change at a time to a map of
// records, and uses none of the program's code.
import ./partner { Catalog }

// These are in order of their bytes. Sorting them as numbers, without case, by their JSON or as
// UTF-16 gives another order, and trimming or normalizing them makes two the same.
pub table Id | text: Text  | in_json: Text | escaped: Text {
  ten        | "10"        | "10"          | `\u0031\u0030`
  nine       | "9"         | "9"           | `\u0039`
  capital    | "E"         | "E"           | `\u0045`
  small      | "e"         | "e"           | `\u0065`
  null       | "e\0"       | `e\u0000`     | `\u0065\u0000`
  newline    | "e\n"       | `e\n`         | `\u0065\u000a`
  space      | "e "        | "e "          | `\u0065\u0020`
  quote      | "e\""       | `e\"`         | `\u0065\u0022`
  slash      | "e/"        | "e/"          | `e\/`
  decomposed | "e\u{301}"  | "e\u{301}"    | `e\u0301`
  composed   | "\u{e9}"    | "\u{e9}"      | `\u00E9`
  mark       | "\u{feff}"  | "\u{feff}"    | `\ufeff`
  emoji      | "\u{1f600}" | "\u{1f600}"   | `\ud83d\ude00`
}

// There are few skus, so that changes often meet.
pub type Sku = s | m | l
pub type Stock = Int where 0 <= it <= 9
pub type SomeSize = Int where 40 <= it <= 210

pub type Edit =
  | put(SomeSize)
  | put_small
  | put_with_variants
  | delete
  | put_variant(Sku, Stock)
  | delete_variant(Sku)

pub const limit = 200

// One that its batch has deleted stays in the list until the batch ends, to keep its place.
data Variant { sku: Sku, stock: Stock, is_deleted: Bool = false }
data Item { padding: Int, variants: List<Variant> = [] }

fn Variant.json(self) -> Text { `{"sku":"` + @sku.name + `","stock":` + "{@stock}" + `}` }

fn Item.json(self, id: Str) -> Text {
  variants = @variants.filter(each => not each.is_deleted).map(each => each.json()).join(",")
  `{"id":"` + id + `","pad":"` + "x".repeat(@padding) + `","variants":[` + variants + `]}`
}

// A product with no variants that takes this many bytes, counting its newline.
fn sized(id: Id, bytes: Int) -> Item {
  Item { padding: bytes - Item { padding: 0 }.json(id.in_json).size - 1 }
}

// A batch that's being put together, and the products as it would leave them.
type Pending {
  items: Map<Id, Item>,
  lines: List<Text> = [],
  deleted: Set<Id> = Set(),
  refused: Set<Id> = Set(),
}

fn Pending.put(edit self, id: Id, item: Item) {
  @lines.push(`{"op":"put","product":` + item.json(id.escaped) + `}`)
  @items[id] = item
  _ = @refused.swap_remove(id)
}

fn Pending.add(edit self, id: Id, change: Edit) {
  head = `{"id":"` + id.in_json + `","op":`
  match change {
    :put(bytes) => @put(id, sized(id, bytes))
    :put_small => @put(id, sized(id, 40))
    :put_with_variants => @put(id, Item {
      padding: 0,
      variants: [Variant { sku: :s, stock: 0 }, Variant { sku: :m, stock: 0 }],
    })
    :delete => {
      @lines.push(head + `"delete"}`)
      _ = @items.swap_remove(id)
      _ = @refused.swap_remove(id)
      @deleted.add(id)
    }
    :put_variant(sku, stock) => {
      variant = Variant { sku, stock }
      @lines.push(head + `"put_variant","variant":` + variant.json() + `}`)
      edit item = @items.get(id) else {
        if not @deleted.has(id) { @refused.add(id) }
        return
      }

      match item.variants.find_where(each => each.sku == sku) {
        some(at) => item.variants[at] = variant
        none => item.variants.push(variant)
      }
    }
    :delete_variant(sku) => {
      @lines.push(head + `"delete_variant","sku":"` + sku.name + `"}`)
      edit item = @items.get(id) else return
      for edit variant in item.variants {
        if variant.sku == sku { variant.is_deleted = true }
      }
    }
  }
}

pub type Model { items: Map<Id, Item> }

// A batch's lines, and the ids that it should refuse, in order.
pub data Sent { lines: List<Text>, refused: List<Text> }

pub fn Model.new() -> Model { Model { items: Map() } }

pub fn Model.apply(edit self, edits: [(Id, Edit)]) -> Sent {
  var pending = Pending { items: @items }, refused = List<Text>()
  for (id, change) in edits { pending.add(id, change) }

  for id in Id.all {
    wanted = pending.items.get(id)
    if pending.refused.has(id) or (wanted is some(item) and item.json(id.in_json).size >= limit) {
      refused.push(id.text)
    } else if wanted is some(item) {
      @items[id] = Item { ..item, variants: item.variants.filter(each => not each.is_deleted) }
    } else {
      _ = @items.swap_remove(id)
    }
  }

  Sent { lines: pending.lines, refused }
}

// What a partner should read, in order.
pub fn Model.catalog(self) -> Catalog {
  var catalog: Catalog = Map()
  for id in Id.all {
    if @items.get(id) is some(item) { catalog[id.text] = item.json(id.in_json) }
  }

  catalog
}

// The contents of the change files that lead here from an earlier catalog.
pub fn Model.step_from(self, was: Catalog) -> List<Text> {
  now = @catalog()
  var files = List<Text>()
  for id in Id.all {
    if was.get(id.text) == now.get(id.text) { continue }
    line = (now.get(id.text) else (`{"deleted":"` + id.in_json + `"}`)) + "\n"
    if files.is_empty() or files[files.size - 1].size + line.size > limit { files.push("") }
    files[files.size - 1].add(line)
  }

  files
}

// The products from the first id to the last are lost.
pub fn Model.lose(edit self, first_id: Str, last_id: Str) {
  @items.retain((id, _) => not (first_id <= id.text <= last_id))
}
