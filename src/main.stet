// The command line: it runs one command, prints what happened and chooses the exit code.
import cli
import io
import settings
import ./disk
import ./index { Index, SizeLimit }

// Publishes a product catalog as size-limited shards, and rewrites only those that change.
data Options { command: Command }

type Command =
  | init(feed: cli.File, Policy)  // start an empty feed in the folder FEED

data Policy {
  max_shard_size: Text = "10MB",  // the most that a shard may hold, such as 50000, 10MB or 4MiB
  grace: Period = 1h,             // how long an index's shards stay after it's replaced
}

type Period = Duration where it >= 0s, "can't be negative"

Options is cli.Cli { command as "COMMAND" }
Policy is cli.Cli { max_shard_size as "--max-shard-size SIZE" }

const exit_failed: u8 = 3

fn init(feed: Path, policy: Policy) -> u8 {
  bytes = settings.SizeBase.decimal.parse_size(policy.max_shard_size)
  if bytes is some(size) and SizeLimit.of(size) is some(limit) {
    disk.create(feed, Index.empty(limit, policy.grace))
    return 0
  }

  cli.report(cli.invalid("shardfeed", "--max-shard-size has to be a size above 0, such as 10MB"))
}

fn run(command: Command) -> u8 {
  match command {
    :init(feed, policy) => init(feed.path(), policy)
  }
}

fn main() -> u8 {
  options = cli.read<Options>("shardfeed") catch e { return cli.report(e) }
  run(options.command) catch e { io.report(exit_failed, "shardfeed: {e}") }
}
