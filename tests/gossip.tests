// Checks the collector against what actors can really do, with none of its rules. The actors here
// are as talkative as possible: each one that's awake sends every address that it has, and its own,
// to everyone it knows. Talking never takes an address away, so no other behavior reaches further.
import ./worlds { Actor, analyze }

// Runs the actors until nobody learns anything new, and returns those that neither face the outside
// nor ever exchanged a message with one that does.
fn never_in_touch(world: [Actor]) -> List<u32> {
  var address_books = world.map(actor => Set.of(actor.knows))
  var mailboxes = world.map(actor => actor.mail)
  var is_awake = world.map(actor => actor.is_busy or actor.faces_outside)
  var is_in_touch = world.map(actor => actor.faces_outside)
  loop {
    before = (copy address_books, copy is_awake)
    for sender, book in address_books {
      if not is_awake[sender] { continue }
      for recipient in book {
        mailboxes[recipient].push(book.keys() + [u32(sender)])
        if world[recipient].faces_outside { is_in_touch[sender] = true }
        if world[sender].faces_outside { is_in_touch[recipient] = true }
      }
    }

    for number in 0..world.size {
      for addresses in mailboxes[number].take() {
        is_awake[number] = true
        address_books[number].extend(addresses)
      }
    }

    if before == (address_books, is_awake) { break }
  }

  List.filled_by(world.size, number => u32(number)).filter(number => not is_in_touch[number])
}

test "in every small world, exactly the actors that never get in touch are collected" {
  worlds.each_small_world(world => { expect analyze(world).garbage() == never_in_touch(world) })
}

test "in random worlds, exactly the actors that never get in touch are collected" (seed: u64) {
  world = worlds.random_world(seed, 24)
  expect analyze(world).garbage() == never_in_touch(world)
}
