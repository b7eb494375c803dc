import random

test "ceilings agree with a plain list, and each peak is as low as it can be" (seed: u64) {
  var rng = random.new(seed), ceilings = Ceilings(), model = List<Offset>()
  for step in 0..500 {
    (index, value) = (rng.below(model.size + 1), rng.below(1 << rng.below(12)))
    if index == model.size or step < 150 or rng.chance(0.3) {
      ceilings.insert(index, value)
      model.insert(index, value)
    } else if rng.chance(0.5) {
      ceilings.set(index, value)
      model[index] = value
    } else {
      ceilings.remove(index)
      _ = model.remove(index)
    }

    (from, need) = (rng.below(model.size + 1), rng.below(2048))
    first = model[from..].find_where(each => each >= need) else model.size - from
    expect ceilings.values == model and ceilings.first_reaching(from, need) == from + first
    expect ceilings.peaks == model.chunks(group_size).filter_map(group => group.max())
  }
}
