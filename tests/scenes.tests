// What the tests of a System share. In these, each actor's state is its name.
import ../actorgc { Address, Freed, System }

pub type Named = System<Text, Int>

// A System whose first actor, Screen, faces the outside.
pub data Scene { system: Named, screen: Address }

pub fn Scene.new() -> Scene {
  var system = Named.new()
  screen = system.spawn("Screen", faces_outside: true)
  Scene { system, screen }
}

// Adds idle actors that each know the next, and has Screen know the first.
pub fn Scene.add_chain(edit self, length: Size) -> ignorable List<Address> {
  chain = List.filled_by(length, _ => @system.spawn("Link"))
  for i, link in chain {
    @system.learn(if i == 0 { @screen } else { chain[i - 1] }, link)
  }

  chain
}

// Takes steps until a collection ends, or there have been `most`, and returns whether it ended.
pub fn Scene.take_steps(
  edit self,
  edit freed: List<Freed<Text>>,
  most: Size = 1000,
  budget: Size = 1,
) -> Bool {
  for _ in 0..most {
    step = @system.collect_step(budget)
    expect step.freed.size <= budget
    freed.extend(step.freed)
    if step.has_ended { return true }
  }

  false
}

// Takes as many steps as a collection needs.
pub fn Scene.step_to_end(edit self, budget: Size = 100) -> List<Freed<Text>> {
  var freed = List<Freed<Text>>()
  while not @take_steps(edit freed, budget: budget) {}
  freed
}

// Runs a whole collection of a small scene, and returns the names of those that it freed.
pub fn Scene.collect(edit self, in_steps: Bool = false) -> List<Text> {
  if not in_steps { return freed_names(edit @system) }
  var freed = List<Freed<Text>>()
  expect @take_steps(edit freed)
  names(freed)
}

// Returns an actor's explanation, in sentences.
pub fn story(system: Named, actor: Address) -> Text? {
  facts = try system.explain(actor)
  facts.map(fact => fact.sentence(each => system.state(each) else "?")).join(" ")
}

pub fn names(freed: [Freed<Text>]) -> List<Text> { freed.map(each => each.state).sorted() }

pub fn freed_names(edit system: Named) -> List<Text> { names(system.collect()) }
