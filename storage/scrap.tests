import random

type Block { size: Size }

Block is Roomy {
  fn room(self) -> Size { @size }
}

fn Scrap.kept(self) -> Int { @bundles.sum(bundle => bundle.sum(item => item.room())) }

test "what's kept and what's in use are never more than was once in use" (seed: u64) {
  var scrap = Scrap<Block>.new(), blocks = List<Block>(), most = 0, rng = random.new(seed)
  for _ in 0..500 {
    if blocks.is_empty() or rng.chance(0.5) {
      size = 1 + rng.below(1 << rng.below(18))
      blocks.push(Block { size })
      scrap.make_room_later(size)
    } else {
      block = blocks.swap_remove(rng.below(blocks.size))
      match rng.below(3) {
        0 => scrap.keep(block)
        1 => scrap.keep_briefly(block)
        else => scrap.note_freed(block.size)
      }
    }

    scrap.tidy()
    in_use = blocks.sum(block => block.size)
    most = max(most, in_use)
    expect scrap.room == scrap.kept() and scrap.room + in_use <= most
  }
}

test "a steady turnover frees only the room that it needs" {
  var scrap = Scrap<Block>.new()
  for _ in 0..100 { scrap.keep(Block { size: 10 }) }
  for _ in 0..1000 {
    scrap.make_room(25)
    scrap.note_freed(25)
  }

  expect scrap.kept() == 970
}

test "items are freed as room is needed, however many bundles they fill" {
  var scrap = Scrap<Block>.new()
  count = 2 * bundle_size + each(-1, 0, 1)
  for _ in 0..count { scrap.keep(Block { size: 1 }) }
  for left in reverse 0..count {
    scrap.make_room(1)
    expect scrap.kept() == left
  }
}
