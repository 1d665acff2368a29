// A step of none clears them.
test "marks behave like a set, however often they're cleared" (steps: List<u8?>) {
  var marks = Marks.new(), model = Set<u32>()
  for step in steps {
    if step is some(actor) {
      marks.grow_to(Int(actor) + 1)
      expect marks.room() > actor and marks.add(actor) == model.add(u32(actor))
    } else {
      marks.clear()
      model.clear()
    }

    expect marks.count == model.size
    for actor in 0..300 { expect marks.has(u32(actor)) == model.has(u32(actor)) }
  }
}
