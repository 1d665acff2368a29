// How the scripts in this folder time their calls.
import actorgc { System }
import ./checks { Mismatch, check }

pub const default_size = 1_000_000
pub const slowest_per_actor = 50us  // For a full collection.
pub const step_budget = 1000

// Returns the number of actors that a script has been asked to use.
pub fn size_argument(script: Str) -> Int {
  match Env.args() {
    [] => default_size
    [arg] if arg.to_int() is some(count) and 2 <= count <= 1 << 32 => count
    else => fail Mismatch { what: "usage: {script} [ACTORS], with 2 to 2^32 actors" }
  }
}

// How long each step of a collection took, and the states of the actors that they returned.
pub data TimedSteps { times: List<Duration> = [], freed: List<Int> = [] }

pub fn time_each_step(edit system: System<Int, Int>) -> TimedSteps {
  var timed = TimedSteps {}
  loop {
    start = Clock.monotonic()
    step = system.collect_step(step_budget)
    timed.times.push(Clock.monotonic() - start)
    for freed in step.freed { timed.freed.push(freed.state) }
    if step.has_ended { return timed }
  }
}

// The machine may hold up any one call, so this returns each call's best time in several rounds of
// the same calls. An early round may begin with extra steps that grow tables, so the rounds are
// lined up by their ends.
pub fn best_times(rounds: [List<Duration>]) -> List<Duration> {
  var bests = copy rounds[rounds.size - 1]
  for times in rounds {
    check(times.size >= bests.size, "the last round needed more calls than an earlier one")
    for i, time in times.last_items(bests.size) { bests[i] = min(bests[i], time) }
  }

  bests
}

pub fn longest(times: [Duration]) -> Duration { times.max() else panic("nothing was timed") }
