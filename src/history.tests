// Plays a long history of batches, waits, crashes and reboots, as a partner who remembers every
// index that they've seen. It uses none of the program's code.
import random
import sim
import server/scenarios { main_host, move_clock, run_command, wait, write_file }
import ./partner {
  Catalog, Published, delete, fetch_catalog, fetch_index, files_in, follow_steps, product_line, put,
}

pub const grace = 1m  // The feed starts with this period, and is never set to a longer one.

// A product has so few forms that its shards often leave and come back. Small ones share a shard.
pub table Form | bytes: Int? {
  large        | 190
  medium       | 160
  small        | 50
  absent       | none
}

pub type Id = a | b
pub type Interruption = resumes | killed | power_cut

// No run makes this many file operations.
pub const most_operations = 160

pub type Event =
  | apply(Id, Form)
  // The run stalls before this file operation, for this long.
  | interrupt(Id, Form, operation: Int, Duration, Interruption)
  | set(command: Text)
  | interrupt_set(command: Text, operation: Int, Duration, Interruption)
  | recover
  | wait(Duration)
  | reboot(downtime: Duration)
  | set_date(by: Duration)

pub fn Event.reboots(self) -> Bool {
  self is :reboot(_) | :interrupt(_, _, _, _, :power_cut) | :interrupt_set(_, _, _, :power_cut)
}

data Sighting { index: Published, catalog: Catalog, last_seen: MonotonicTime }

pub type History {
  // The indexes that may still be in their grace period.
  sightings: List<Sighting> = [],
  // What the feed may hold. There's only a choice after a crash, until a run finishes.
  possible: List<Catalog>,
  // When a run first finished without each shard in its index, since anything last went wrong.
  retired_at: Map<Text, MonotonicTime> = Map(),
  // The catalog of each state that has been seen.
  catalogs: Map<Text, Catalog> = Map(),
}

pub fn History.new() -> History {
  var start = History { possible: [fetch_catalog(fetch_index())] }
  start.look()
  start
}

// Reads the index, and then every file of each index that's still in the period that it promised.
fn History.look(edit self) {
  now = Clock.monotonic()
  index = fetch_index()
  catalog = fetch_catalog(index)
  expect @possible.has(catalog)

  @sightings.retain(seen => seen.index != index and now - seen.last_seen < seen.index.grace_seconds)
  for seen in @sightings { expect fetch_catalog(seen.index) == seen.catalog }
  @sightings.push(Sighting { index, catalog, last_seen: now })
  for seen in @sightings { follow_steps(seen.index, edit @catalogs) }
}

// Runs a command to its end, and checks that it leaves no shard whose grace period is over.
fn History.finish(edit self, command: Str, take wanted: Catalog) {
  started = Clock.monotonic()
  expect run_command(command).exit_code == 0
  @possible = [wanted]

  live = fetch_index().names()
  retired = files_in("feed/public/shards").filter(name => not live.has(name))
  @retired_at.retain((name, _) => retired.has(name))
  for name in retired {
    expect started - @retired_at.get_or_insert(name, Clock.monotonic()) < grace
  }
}

// Saves a batch of one change, and returns the catalog that it should give.
fn save_batch(id: Id, form: Form) -> Catalog {
  var catalog = fetch_catalog(fetch_index())
  if form.bytes is some(bytes) {
    write_file("batch", put(id.name, bytes))
    catalog[id.name] = product_line(id.name, bytes)
  } else {
    write_file("batch", delete(id.name))
    _ = catalog.swap_remove(id.name)
  }

  catalog
}

// Stalls a command before one of its file operations, and returns what `look` saw there.
pub fn interrupt_run<T>(
  command: Str,
  operation: Int,
  interruption: Interruption,
  look: concurrent fn() -> T,
) -> T? {
  (_, seen) = sim.pause_at_file_operation(
    operation,
    3m,
    () => run_command(command),
    _ => {
      found = look()
      match interruption {
        :resumes => {}
        :killed => main_host().kill()
        :power_cut => main_host().power_loss()
      }

      found
    },
  )

  main_host().start()
  seen
}

// Looks at the feed before and after a wait.
fn History.after_wait(self, time: Duration) -> History {
  var later = copy self
  later.look()
  wait(time)
  later.look()
  later
}

fn History.interrupt(edit self, command: Str, operation: Int, stall: Duration, how: Interruption) {
  @retired_at.clear()
  if interrupt_run(command, operation, how, () => @after_wait(stall)) is some(later) {
    self = later
  }
}

pub fn History.play(edit self, event: Event) {
  match event {
    :apply(id, form) => @finish("apply feed batch", save_batch(id, form))
    :recover => @finish("recover feed", fetch_catalog(fetch_index()))
    :wait(time) => wait(time)
    :interrupt(id, form, operation, stall, interruption) => {
      @possible.push(save_batch(id, form))
      @interrupt("apply feed batch", operation, stall, interruption)
    }
    :set(command) => @finish(command, fetch_catalog(fetch_index()))
    :interrupt_set(command, operation, stall, interruption) =>
      @interrupt(command, operation, stall, interruption)
    :reboot(downtime) => {
      main_host().power_loss()
      wait(downtime)
      main_host().start()
      @retired_at.clear()
    }
    :set_date(by) => {
      move_clock(by)
      @retired_at.clear()
    }
  }

  @look()
}

fn pick<T: Copy>(edit rng: random.Rng, choices: [T]) -> T { choices[rng.below(choices.size)] }

// Most events are runs and short waits, so that several grace periods overlap.
pub fn random_event(edit rng: random.Rng) -> Event {
  (id, form) = (pick(edit rng, Id.all), pick(edit rng, Form.all))
  time = pick(edit rng, [1s, 10s, 25s, 45s, 58s, 62s])
  match rng.below(16) {
    0..=3 => :apply(id, form)
    4..=6 =>
      :interrupt(id, form, 1 + rng.below(most_operations), time, pick(edit rng, Interruption.all))
    7..=9 => :recover
    10..=13 => :wait(time)
    14 => :reboot(pick(edit rng, [1s, 10s, 62s]))
    else => :set_date(pick(edit rng, [-9000h, -30s, 30s, 9000h]))
  }
}

pub fn random_set(edit rng: random.Rng) -> Event {
  command = "set feed --grace {pick(edit rng, [0s, 20s, grace])} --keep-changes {rng.below(4)}"
  if rng.below(2) == 0 { return :set(command) }
  stall = pick(edit rng, [1s, 25s, 62s])
  :interrupt_set(command, 1 + rng.below(most_operations), stall, pick(edit rng, Interruption.all))
}
