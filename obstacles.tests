import random { Rng }

fn random_box(edit rng: Rng) -> Bounds {
  (left, top) = (F64(rng.below(40)), F64(rng.below(40)))
  Bounds { left, right: left + F64(rng.below(9)), top, bottom: top + F64(rng.below(9)) }
}

test "a box is found just when one is in the way" (seed: u64) {
  var rng = random.new(seed)
  var boxes = List.filled_by(1 + rng.below(20), _ => random_box(edit rng))
  var obstacles = Obstacles(boxes)
  for _ in 0..50 {
    own = rng.below(boxes.size)
    bounds = random_box(edit rng)
    in_the_way = List.filled_by(boxes.size, i => i).filter(i => not boxes[i].is_clear_of(bounds))
    expect obstacles.is_clear_of_others(own, bounds) == in_the_way.all(i => i == own)
    if obstacles.find(bounds) is some(found) {
      expect in_the_way.has(found)
    } else {
      expect in_the_way.is_empty()
    }

    boxes[own] = bounds
    obstacles.replace(own, bounds)
  }
}

expect Obstacles([]).find(Bounds { left: 0.0, right: 1.0, top: 0.0, bottom: 1.0 }) is none
