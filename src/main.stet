// The command line: it runs one command, prints what happened and chooses the exit code.
import cli
import io
import json
import settings
import system
import ./batch { Batch, Change, changes_ascend }
import ./catalog { was_written }
import ./disk
import ./index { Index, SizeLimit, State, StepLimit }
import ./publishing { Outcome, Turnover }
import ./replacing
import ./reporting { Reporter }
import ./rewriting
import ./verifying

// These are the only ways that it changes a file.
claim never uses files except [
  files.read,
  disk.create,
  disk.lock,
  disk.write_shard,
  disk.publish,
  disk.recover,
  disk.inherit,
  disk.inherit_owners_files,
  disk.swap,
]

// A run takes no lock once it has read an index, so no other writer can come between its reading
// and its publishing.
claim before disk.lock(_, _) { disk.read_index never called }

// A switch starts from the index and the ledger that the latest recovery left.
claim before disk.publish(_, recovered, _) {
  last disk.recover returned latest and identical(recovered, latest)
}

// What's published is that index, rewritten by the batch that was read. `set` reads none.
claim before disk.publish(_, recovered, next) {
  if read_batch never called {
    next.has_catalog_of(recovered.index)
  } else {
    last read_batch returned changes
      and last rewriting.rewrite(_, current, _, made_by) returned rewritten
      and current == recovered.index
      and made_by == changes
      and rewritten.index == next
  }
}

// Each of its shards was in the old index, or has been saved and not been swept away since.
claim before disk.publish(_, recovered, next) {
  (every shard in next.shards { recovered.index.shards.has(shard) or was_written(shard) })
    and after disk.write_shard(_, _) returned _ { disk.recover never called }
}

// This run has seen each of its shards and change files, with its stated size.
claim before disk.publish(feed, _, next) { disk.has_found_all(feed.served, next) }

// Publishes a product catalog as size-limited shards, and rewrites only those that change.
data Options { command: Command }

type Command =
  | init(feed: cli.File, Policy)     // start an empty feed in the folder FEED
  | set(feed: cli.File, Adjustment)  // change a feed's settings, and print those now in force
  // publish a batch of changes, from a file or -
  | apply(feed: cli.File, changes: cli.FileOrDash, Mode)
  | recover(feed: cli.File)  // remove the shards that no partner can need
  | cat(feed: cli.File)  // print every product, as a partner would read them
  | changes(feed: cli.File, state: State)  // print what has changed since STATE
  | verify(feed: cli.File)  // check every shard and change file against the index
  | replace(feed: cli.File, Handover)  // put another feed in FEED's place, in one step
  | inherit(feed: cli.File, replaced: cli.File)  // ready FEED to take the place of REPLACED

data Policy {
  max_shard_size: Text = "10MB",  // the most that a shard may hold, such as 50000, 10MB or 4MiB
  grace: Period = 1h,             // how long an index's shards stay after it's replaced
  keep_changes: StepLimit = 0,    // how many generations' changes to publish beside the shards
}

data Adjustment {
  grace: Period?,            // how long an index's shards stay after it's replaced
  keep_changes: StepLimit?,  // how many generations' changes to publish beside the shards
}

data Mode {
  repair: Bool,  // take each missing or damaged shard as empty, and drop each broken step
}

data Handover {
  next: cli.File,   // the feed to put there, from the same file system
  aside: cli.File,  // where to move the feed that it replaces
}

type Period = Duration where it >= 0s, "can't be negative"

Options is cli.Cli { command as "COMMAND" }

Policy is cli.Cli {
  max_shard_size as "--max-shard-size SIZE", keep_changes as "--keep-changes N"
}

Adjustment is cli.Cli { keep_changes as "--keep-changes N" }
Mode is cli.Cli
Handover is cli.Cli { next as "--with NEW", aside as "--save-as OLD" }

const exit_refused: u8 = 1
const exit_bad_input: u8 = 2
const exit_failed: u8 = 3
const exit_no_step: u8 = 4

data BadLine { number: Int, problem: json.Error }

BadLine is Shown {
  fn text(self) -> LogLine { "line {@number}: {@problem}" }
}

fn init(feed: Path, policy: Policy) -> u8 {
  bytes = settings.SizeBase.decimal.parse_size(policy.max_shard_size)
  if bytes is some(size) and SizeLimit.of(size) is some(limit) {
    disk.create(feed, Index.empty(limit, policy.grace, policy.keep_changes))
    return 0
  }

  cli.report(cli.invalid("shardfeed", "--max-shard-size has to be a size above 0, such as 10MB"))
}

fn read_batch(file: Path?) -> List<Change> {
  claim if succeeds { changes_ascend(result) }

  var batch = Batch.new(), number = 0
  io.reader_or_stdin(file).each_line(line => {
    number += 1
    batch.add_line(line) catch problem { fail BadLine { number, problem } }
  })

  batch.into_changes()
}

fn summary(outcome: Outcome) -> Text {
  Turnover { kept, added, retired } = outcome.turnover
  "{outcome.published.index.description()} ({kept} kept, {added} new, {retired} retired)"
}

fn report_missing(missing: disk.MissingFiles) -> u8 {
  for name in missing.files {
    Log.line("shardfeed: {name} is missing or has the wrong size")
  }

  Log.line("shardfeed: nothing was published. Restore each from a copy, or use apply --repair")
  exit_failed
}

fn report_cleanup(problem: LogLine) -> u8 {
  io.report(exit_failed, "shardfeed: published, but couldn't clean up: {problem}")
}

// It reads and prints without the lock, so that a slow pipe doesn't hold up other runs.
fn apply(feed: Path, file: Path?, mode: Mode) -> u8 {
  claim if succeeds and result == 0 {
    last publishing.apply_batch returned outcome and outcome.refusals.is_empty()
  }

  changes = read_batch(file) catch e { return io.report(exit_bad_input, "shardfeed: {e}") }
  outcome = publishing.apply_batch(feed, changes, mode.repair)
  for loss in outcome.losses { Log.line("shardfeed: {loss}") }
  for refusal in outcome.refusals { Log.line("shardfeed: {refusal}") }
  Console.print(summary(outcome))
  if outcome.published.cleanup_problem is some(problem) { return report_cleanup(problem) }
  if outcome.refusals.is_empty() { 0 } else { exit_refused }
}

fn set(feed: Path, wanted: Adjustment) -> u8 {
  published = publishing.set_settings(feed, wanted.grace, wanted.keep_changes)
  now = published.index
  Console.print("grace_seconds {json.encode(now.grace)}, keep_changes {now.keep_changes}")
  if published.cleanup_problem is some(problem) { report_cleanup(problem) } else { 0 }
}

fn recover(feed: Path) -> u8 {
  locked = disk.lock(feed)
  recovered = disk.recover(locked)
  _ = take locked

  removed = recovered.removed.with_noun("shard", "shards")
  live = recovered.index.names()
  in_grace = recovered.ledger.grace_left.count((name, _) => not live.has(name))
  Console.print("{removed} removed, {in_grace} still in grace")
  0
}

// Like a partner, it takes no lock, and relies on the grace period.
fn cat(path: Path) -> u8 {
  claim never uses files except [files.read]

  feed = disk.open(path)
  for entry in disk.read_index(feed).shards {
    for product in disk.read_shard(feed, entry) { Console.print(product.line) }
  }

  0
}

// This takes no lock either.
fn print_changes(path: Path, state: State) -> u8 {
  claim never uses files except [files.read]

  feed = disk.open(path)
  current = disk.read_index(feed)
  steps = current.steps_since(state) else return io.report(
    exit_no_step,
    "shardfeed: no step is from that state, so fetch the shards",
  )

  // Each file is read twice, so that it prints nothing if one is bad, and only holds one at a time.
  files = steps.flat_map(step => step.files)
  for file in files { _ = disk.read_changes(feed, file) }
  for file in files { Console.print(disk.read_changes(feed, file)) }

  // A caller who didn't get every line hasn't reached that state.
  if Stdout.flush() is :done {
    Log.line("shardfeed: reached {system.unquoted_line(current.state())}")
  }

  0
}

fn verify(feed: Path) -> u8 {
  claim if succeeds { (result == 0) == (verifying.verify(feed) returned true) }

  if verifying.verify(feed) { 0 } else { exit_failed }
}

fn replace_feed(feed: Path, wanted: Handover) -> u8 {
  claim if succeeds and result == 0 { disk.swap returned _ }

  is_replaced = replacing.replace_feed(feed, wanted.next.path(), wanted.aside.path())
  if is_replaced { 0 } else { exit_failed }
}

fn inherit(feed: Path, replaced: Path) -> u8 {
  replacing.inherit(feed, replaced)
  0
}

fn run(command: Command) -> u8 {
  match command {
    :init(feed, policy) => init(feed.path(), policy)
    :set(feed, wanted) => set(feed.path(), wanted)
    :apply(feed, changes, mode) => apply(feed.path(), changes.path(), mode)
    :recover(feed) => recover(feed.path())
    :cat(feed) => cat(feed.path())
    :changes(feed, state) => print_changes(feed.path(), state)
    :verify(feed) => verify(feed.path())
    :replace(feed, wanted) => replace_feed(feed.path(), wanted)
    :inherit(feed, replaced) => inherit(feed.path(), replaced.path())
  }
}

fn read_and_run() -> u8 {
  options = cli.read<Options>("shardfeed") catch e { return cli.report(e) }
  run(options.command) catch e {
    match e {
      disk.MissingFiles(missing) => report_missing(missing)
      else => io.report(exit_failed, "shardfeed: {e}")
    }
  }
}

fn main() -> u8 {
  // It takes the lock once, except that a replacement takes one for each of its feeds.
  claim disk.lock.calls.size <= 2
  claim disk.lock.calls.size <= 1 or replacing.replace_feed called
  claim if result == 0 {
    every publishing.apply_batch returned outcome { outcome.refusals.is_empty() }
  }

  var reporter = Reporter.new()
  code = with Log = edit reporter { read_and_run() }
  reporter.finish(code)
}
