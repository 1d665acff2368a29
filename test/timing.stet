// How the scripts in this folder time their calls.
import actorgc { System }
import ./checks { check }

pub const step_budget = 1000

// How long each step of a collection took, and the states of the actors that they returned.
pub data TimedSteps { times: List<Duration> = [], freed: List<Int> = [] }

pub fn time_each_step(edit system: System<Int, Int>) -> TimedSteps {
  var timed = TimedSteps {}
  loop {
    start = Clock.monotonic()
    step = system.collect_step(step_budget)
    timed.times.push(Clock.monotonic() - start)
    for freed in step.freed { timed.freed.push(freed.state) }
    if step.has_ended { return timed }
  }
}

// The machine may hold up any one call, so this returns each call's best time in several rounds of
// the same calls. An early round may begin with extra steps that grow tables, so the rounds are
// lined up by their ends.
pub fn best_times(rounds: [List<Duration>]) -> List<Duration> {
  var bests = copy rounds[rounds.size - 1]
  for times in rounds {
    check(times.size >= bests.size, "the last round needed more calls than an earlier one")
    for i, time in times.last_items(bests.size) { bests[i] = min(bests[i], time) }
  }

  bests
}

pub fn longest(times: [Duration]) -> Duration { times.max() else panic("nothing was timed") }
