// A slow, obvious collector to compare with. It applies each rule until nothing changes.
import ./worlds { Actor }

pub fn garbage(world: [Actor]) -> List<u32> {
  var can_run =
    world.map(actor => actor.faces_outside or actor.is_busy or not actor.mail.is_empty())
  var is_kept = world.map(actor => actor.faces_outside)
  loop {
    before = (copy can_run, copy is_kept)
    for holder, actor in world {
      if not can_run[holder] { continue }
      for target in actor.knows + actor.mail.flat_map(addresses => addresses) {
        can_run[target] = true
        if is_kept[holder] { is_kept[target] = true }
        if is_kept[target] { is_kept[holder] = true }
      }
    }

    if before == (can_run, is_kept) { break }
  }

  List.filled_by(world.size, number => u32(number)).filter(number => not is_kept[number])
}
