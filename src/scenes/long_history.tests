// Long random histories from history.tests, on a machine whose uptime starts again at each reboot.
import random
import unix { Process }
import server/scenarios
import ../history { History, random_event, random_set }
import ../partner { put }
import ./helpers { FewSteps, expect_no_leftovers, send, with_feed }

// The simulated machine's own uptime doesn't start again after a power cut.
shared type Uptime { booted_at: MonotonicTime? = none }

fn Uptime.restart(edit self) { @booted_at = Clock.monotonic() }

Uptime is Process {
  fn read_clock(self, which: unix.SystemClock) -> Int {
    expect which == :since_boot
    booted_at = @booted_at else return Process.read_clock(which)
    (Clock.monotonic() - booted_at).micros() * 1000
  }

  forward pid, user, group, identity, groups, is_alive, resource_limit, priority, host_name
  forward program_name, program_path, system, uname, cpu_count, cpus, resource_usage
}

with Process = Uptime {}

fn play_history(seed: u64, keep_changes: FewSteps, changes_settings: Bool) {
  with_feed(grace: history.grace, keep_changes: keep_changes, () => {
    // These make the shards large enough for several steps to be listed.
    if keep_changes > 0 or changes_settings { _ = send([put("y", 200), put("z", 200)]) }
    var past = History.new(), rng = random.new(seed)
    for _ in 0..150 {
      is_set = changes_settings and rng.below(4) == 0
      event = if is_set { random_set(edit rng) } else { random_event(edit rng) }
      past.play(event)
      if event.reboots() { Process.restart() }
    }

    expect_no_leftovers(history.grace)
  })
}

test "through a long history, each index keeps its files for its grace period" (
  seed: u64,
  keep_changes: FewSteps,
) with scenarios {
  set_time_limit(120s)
  play_history(seed, keep_changes, changes_settings: false)
}

test "through a long history of settings, each index keeps its files for its own period" (seed: u64)
    with scenarios {
  set_time_limit(120s)
  play_history(seed, keep_changes: 0, changes_settings: true)
}
