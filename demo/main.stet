// A tiny actor runtime. Two actors rally forever with nobody watching, while an alarm that nobody
// knows counts down and then has a herald tell the screen. Ordinary reachability would free the
// alarm too soon, and keeping every busy actor would never free the players.
import actorgc { Address, Message, System }

type Role = screen | herald | alarm | player
data Actor { name: Text, role: Role }
type Body = tick(Int) | ball | say(Text)
type Actors = System<Actor, Body>

fn set_up(edit system: Actors) {
  screen = system.spawn(Actor { name: "Screen", role: :screen }, faces_outside: true)
  herald = system.spawn(Actor { name: "Herald", role: :herald })
  system.learn(herald, screen)

  // The alarm only knows the herald through the message that it keeps sending itself.
  alarm = system.spawn(Actor { name: "Alarm", role: :alarm })
  system.send(alarm, :tick(3), [herald])

  ping = system.spawn(Actor { name: "Ping", role: :player })
  pong = system.spawn(Actor { name: "Pong", role: :player })
  system.send(ping, :ball, [pong])
}

fn handle(edit system: Actors, me: Address, message: Message<Body>) {
  match message.body {
    :tick(0) => system.send(message.addresses[0], :say("Time to get up!"))
    :tick(left) => system.send(me, :tick(left - 1), message.addresses)
    :ball => system.send(message.addresses[0], :ball, [me])
    :say(words) if system.state(me)?.role == :screen => Console.print("On the screen: {words}")
    :say(words) => for listener in system.address_list(me) { system.send(listener, :say(words)) }
  }
}

// Lets each actor handle one message, and returns false if there were none.
fn run_round(edit system: Actors) -> Bool {
  var has_run = false
  for address in system.addresses() {
    message = system.receive(address) else continue
    handle(edit system, address, message)
    system.finish(address)
    has_run = true
  }

  has_run
}

fn name_of(system: Actors, address: Address) -> Text {
  system.state(address)?.name else panic("{address} has been freed")
}

fn collect_and_explain(edit system: Actors) {
  for freed in system.collect() { Console.print("Freed {freed.state.name}") }
  for address in system.addresses() {
    facts = system.explain(address) else panic("every survivor has an explanation")
    sentences = facts.map(fact => fact.sentence(actor => name_of(system, actor)))
    Console.print("Kept {name_of(system, address)}: {sentences.join(" ")}")
  }
}

fn main() {
  var system = Actors.new()
  set_up(edit system)
  _ = run_round(edit system)
  collect_and_explain(edit system)

  // This only ends because the players are gone.
  while run_round(edit system) {}
  collect_and_explain(edit system)
}
