// An actor's own work, such as a timer, is separate from its handling of messages.
import ../actorgc { Address, SystemError }
import ./scenes { Named, freed_names, story }

// Adds Screen, which faces the outside, and returns Alarm, which knows it. Nobody knows Alarm.
fn add_alarm(edit system: Named) -> Address {
  screen = system.spawn("Screen", faces_outside: true)
  alarm = system.spawn("Alarm")
  system.learn(alarm, screen)
  alarm
}

// Sends an actor a message, and has it receive that.
fn deliver(edit system: Named, actor: Address, mentioned: [Address]) {
  system.send(actor, 0, mentioned)
  expect system.receive(actor) is not none
}

test "an actor that's waiting for a timer survives handling a message" {
  var system = Named.new()
  alarm = add_alarm(edit system)
  system.start(alarm)
  deliver(edit system, alarm, [])
  system.finish(alarm)
  expect freed_names(edit system) == []
  expect system.is_busy(alarm)

  expect story(system, alarm) == "Screen faces the outside. Alarm knows Screen. Alarm is busy."

  system.stop(alarm)
  expect not system.is_busy(alarm)
  expect freed_names(edit system) == ["Alarm"]
}

test "each start needs its own stop" {
  var system = Named.new()
  alarm = add_alarm(edit system)
  for _ in 0..70_000 { system.start(alarm) }
  for _ in 0..69_999 { system.stop(alarm) }
  expect freed_names(edit system) == []

  system.stop(alarm)
  expect freed_names(edit system) == ["Alarm"]
}

test "stop doesn't end the handling of a message, or drop its addresses" {
  var system = Named.new()
  alarm = add_alarm(edit system)
  note = system.spawn("Note")
  system.start(alarm)
  deliver(edit system, alarm, [note])
  system.stop(alarm)
  expect system.is_busy(alarm)
  expect freed_names(edit system) == []

  system.finish(alarm)
  expect freed_names(edit system) == ["Alarm", "Note"]
}

test "finish drops a started actor's received addresses, but never its start" {
  var system = Named.new()
  alarm = add_alarm(edit system)
  note = system.spawn("Note")
  system.start(alarm)
  deliver(edit system, alarm, [note])
  system.finish(alarm)
  expect freed_names(edit system) == ["Note"]

  system.finish(alarm)
  expect system.is_busy(alarm)
}

test "stop is refused for an actor that's only handling a message" {
  var system = Named.new()
  alarm = add_alarm(edit system)
  deliver(edit system, alarm, [])
  refusal = SystemError.not_started(alarm)
  expect system.stop(alarm) fails refusal
  expect "{refusal}" == "actor 1.0 has no start left to stop"
  expect system.is_busy(alarm)

  system.finish(alarm)
  system.start(alarm)
  expect system.is_busy(alarm)
  system.stop(alarm)
  expect not system.is_busy(alarm)
}

test "a started actor that can't affect the outside is freed, and nobody inherits its starts" {
  var system = Named.new()
  _ = add_alarm(edit system)
  spinner = system.spawn("Spinner")
  for _ in 0..2 { system.start(spinner) }
  expect freed_names(edit system) == ["Alarm", "Spinner"]
  is_gone = SystemError.no_such_actor(spinner)
  expect system.stop(spinner) fails is_gone

  for heir in [system.spawn("First"), system.spawn("Second")] {
    refusal = SystemError.not_started(heir)
    expect not system.is_busy(heir)
    expect system.stop(heir) fails refusal

    system.start(heir)
    system.stop(heir)
    expect not system.is_busy(heir)
  }
}
