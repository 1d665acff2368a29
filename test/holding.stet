// The ways that an actor can hold addresses, for the scripts here and the tests in tests/.
import actorgc { Address, System }

pub type Holding = listed | in_hand | queued

pub fn Holding.give(self, edit system: System<Int, Int>, holder: Address, targets: [Address]) {
  match self {
    :listed => for target in targets { system.learn(holder, target) }
    :in_hand => {
      system.send(holder, 0, targets)
      _ = system.receive(holder)
    }
    :queued => system.send(holder, 0, targets)
  }
}
