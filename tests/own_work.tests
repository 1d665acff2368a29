// An actor's own work, such as a timer, is separate from its handling of messages.
import ../actorgc { Address, System }

type Named = System<Text, Int>

// Adds Screen, which faces the outside, and returns Alarm, which knows it. Nobody knows Alarm.
fn add_alarm(edit system: Named) -> Address {
  screen = system.spawn("Screen", faces_outside: true)
  alarm = system.spawn("Alarm")
  system.learn(alarm, screen)
  alarm
}

// Sends an actor a message, and has it receive that.
fn deliver(edit system: Named, actor: Address, mentioned: [Address]) {
  system.send(actor, 0, mentioned)
  expect system.receive(actor) is not none
}

fn freed_names(edit system: Named) -> List<Text> {
  system.collect().map(freed => freed.state).sorted()
}

test "an actor that's waiting for a timer survives handling a message" {
  var system = Named.new()
  alarm = add_alarm(edit system)
  system.start(alarm)
  deliver(edit system, alarm, [])
  system.finish(alarm)
  expect freed_names(edit system) == []
  expect system.is_busy(alarm)

  facts = system.explain(alarm) else []
  expect facts.map(fact => fact.sentence(actor => system.state(actor) else "?")).join(" ")
    == "Screen faces the outside. Alarm knows Screen. Alarm is busy."
}
