// What the tests of more than one subject share: feeds to start from, commands, the answers that
// they should give, and ways to damage a feed.
import json
import server/scenarios {
  CommandResult, read_file, read_file_bytes, remove_file, run_command, wait, write_file,
}
import ../main { with_tool }
import ../partner { delete, fetch_index, files_in, put }

pub type FewSteps = Int where 0 <= it <= 4

pub fn put_bare(id: Str) -> Text { `{"op":"put","product":{"id":"` + id + `","variants":[]}}` }
pub fn put_each(ids: Str) -> List<Text> { ids.words().map(id => put_bare(id)) }
pub fn path_of(name: Str) -> Text { "feed/public/shards/{name}" }

pub fn saved_index() -> Text {
  read_file("feed/public/index.json") else panic("the index is missing")
}

pub fn listed_states() -> List<Text> { fetch_index().changes.map(step => copy step.from) }

pub fn ids_in(feed: Str) -> Text {
  outcome = run_command("cat {feed}")
  expect outcome.exit_code == 0
  outcome.stdout.lines().map(line => json.parse(line).at("id").text()).join("")
}

pub fn send(lines: [Text]) -> CommandResult { run_command("apply feed -", input: lines.join("\n")) }
pub fn run_set(options: Str) -> CommandResult { run_command("set feed {options}") }
pub fn changes_since(state: Str) -> CommandResult { run_command("changes feed {state}") }

pub fn repair(lines: [Text]) -> CommandResult {
  run_command("apply feed - --repair", input: lines.join("\n"))
}

// Starts with an empty feed, whose shards hold 200 bytes.
pub fn with_feed(grace: Duration = 1m, keep_changes: Int = 0, scene: fn()) {
  with_tool(() => {
    options = "--max-shard-size 200 --grace {grace} --keep-changes {keep_changes}"
    expect run_command("init feed {options}") == CommandResult {}
    scene()
  })
}

// Starts a feed in this folder, and publishes its first batch.
pub fn make_feed(folder: Str, options: Str, lines: [Text]) {
  expect run_command("init {folder} {options}") == CommandResult {}
  expect run_command("apply {folder} -", input: lines.join("\n")).exit_code == 0
}

// Starts with a shard for each of a, c and e, and passes on c's.
pub fn with_three_shards(scene: fn(partner.Listed)) {
  with_tool(() => {
    make_feed("feed", "--max-shard-size 40", put_each("a c e"))
    scene(fetch_index().shards[1])
  })
}

// These are the states that the steps of `with_two_steps` are from, and c's line after the first.
pub const first_state = "e400af307f6fe33289770123f6c76fd91dc7becaa1f8c21c396d3da367a6f2be"
pub const second_state = "bd4774e118035c141eb65749880ffa516862d576af1d73e61e7b7291b6a6a992"
pub const new_c: Text = `{"id":"c","n":1,"variants":[]}`

// Starts with a step that changes c and deletes e, and one that puts e back and deletes i. Passes
// on the paths of those four lines' files, of which the first and the third are shards too.
pub fn with_two_steps(scene: fn([Text])) {
  with_tool(() => {
    make_feed("feed", "--max-shard-size 40 --keep-changes 2", put_each("a c e g i"))
    expect send([
      delete("e"),
      `{"op":"put","product":` + new_c + `}`,
      put_bare("a"),
      delete("z"),
      `{"op":"put_variant","id":"g","variant":{"sku":"extra-large"}}`,
    ])
      == CommandResult {
        exit_code: 1,
        stdout: "generation 2: 4 products in 4 shards (3 kept, 1 new, 2 retired)\n",
        stderr: "shardfeed: refused g: it needs 46 bytes, and a shard holds 40\n",
      }

    expect send([delete("i"), put_bare("e")]) == CommandResult {
      stdout: "generation 3: 4 products in 4 shards (3 kept, 1 new, 1 retired)\n",
    }

    files = fetch_index().changes.flat_map(step => step.files)
    scene(files.map(file => path_of(file.name)))
  })
}

// Publishes four shards, and saves a batch that keeps one, splits one and joins the other two.
pub fn prepare_batch() {
  _ = send([put("a", 190), put("c", 190), put("e", 190), put("g", 190)])
  write_file("batch", [put("d", 190), put("e", 50), put("g", 50)].join("\n"))
}

// Publishes a product, and much later replaces it. Returns the index that was just retired.
pub fn retire_an_index() -> partner.Published {
  _ = send([put("a", 50)])
  retired = fetch_index()
  wait(5m)
  _ = send([put("a", 60)])
  retired
}

pub fn in_force(seconds: Str, keep_changes: Int) -> CommandResult {
  CommandResult { stdout: "grace_seconds {seconds}, keep_changes {keep_changes}\n" }
}

// How changes ends if these lines lead to the current index.
pub fn caught_up_by(lines: Str) -> CommandResult {
  CommandResult { stdout: lines, stderr: "shardfeed: reached {fetch_index().state}\n" }
}

pub const no_step = CommandResult {
  exit_code: 4,
  stderr: "shardfeed: no step is from that state, so fetch the shards\n",
}

// How apply ends if these shards are missing or have the wrong size.
pub fn needs_repair(shards: [partner.Listed]) -> CommandResult {
  stopped_by(shards.map(shard => path_of(shard.name)))
}

pub fn stopped_by(paths: [Text]) -> CommandResult {
  lines = paths.map(path => "shardfeed: \"{path}\" is missing or has the wrong size\n")
  advice = "shardfeed: nothing was published. Restore each from a copy, or use apply --repair\n"
  CommandResult { exit_code: 3, stderr: lines.join("") + advice }
}

// A shard with no change between its first id and the next shard's is kept, or else joined whole.
pub fn expect_stable(before: [partner.Listed], after: [partner.Listed], changed_ids: [Text]) {
  for at, shard in before {
    is_affected = changed_ids.any(id => {
      (at == 0 or shard.first_id <= id) and (at == before.size - 1 or id < before[at + 1].first_id)
    })

    is_joined = after.any(other => {
      other.first_id <= shard.first_id
        and shard.last_id <= other.last_id
        and shard.bytes < other.bytes <= 150
    })

    expect is_affected or is_joined or after.has(shard)
  }
}

// Once every grace period is over, the feed has only what its index needs.
pub fn expect_no_leftovers(grace: Duration) {
  expect run_command("recover feed").exit_code == 0
  wait(grace + 1s)
  expect run_command("recover feed").exit_code == 0
  expect files_in("feed/public/shards") == fetch_index().names()
  expect files_in("feed/public") == ["index.json", "shards"]
  expect files_in("feed") == ["public", "retired.json"]
}

// Of the ways to spoil a file, only `altered` leaves its size as it was.
pub type Fate = intact | removed | emptied | cut | grown | overwritten | altered

pub fn spoil(fate: Fate, path: Str) {
  contents = read_file_bytes(path) else panic("there's no file to spoil")
  match fate {
    :intact => {}
    :removed => remove_file(path)
    :emptied => write_file(path, "")
    :cut => write_file(path, contents[..contents.size - 1])
    :grown => write_file(path, concat([contents, "\n"]))
    :overwritten => write_file(path, "junk")
    :altered =>
      write_file(path, contents.replace("variants", "VARIANTS").replace("deleted", "DELETED"))
  }
}

pub fn take_out_second_shard() {
  var listing = fetch_index()
  _ = listing.shards.remove(1)
  write_file("feed/public/index.json", json.encode(listing))
}
