import random

// A unit of size 0 is blank.
fn places_of(sizes: [Size]) -> List<Place> {
  List.filled_by(sizes.size + 1, unit => Place {
    unit,
    offset: sizes[..unit].sum(),
    nonblank: sizes[..unit].count(size => size > 0),
  })
}

test "each level may be possible alone, and not inside the other" {
  places = places_of(List.filled(12, 1))
  fours = Level { min_size: 4, max_size: 4 }
  threes = Level { min_size: 3, max_size: 3 }
  var nesting = Nesting.new(places, [fours, threes])
  expect nesting.can_divide(1, 0, 12)
  expect not nesting.can_divide(0, 0, 12)

  nesting = Nesting.new(places, [Level { min_size: 4, max_size: 6 }, threes])
  expect nesting.can_divide(0, 0, 12) and nesting.can_divide(0, 1, 7)
  expect not nesting.can_divide(0, 0, 9)
}

test "a stretch is only divided in ways that break at its heading" {
  var places = places_of(List.filled(12, 1))
  for edit place in places[5..] { place.heading = 4 }
  var nesting = Nesting.new(places, [Level {}, Level { min_size: 3, max_size: 3 }])
  expect nesting.can_divide(0, 1, 10) and nesting.can_divide(0, 4, 7)
  expect not nesting.can_divide(0, 0, 12) and not nesting.can_divide(1, 3, 6)
}

// Tries every next section, after those that are already made.
fn can_divide_slowly(sizes: [Size], levels: [Level], made: Int = 0) -> Bool {
  if levels.is_empty() { return true }
  if sizes.is_empty() {
    return levels[0].min_sections <= made <= (levels[0].max_sections else made)
  }

  for end in 1..=sizes.size {
    size = sizes[..end].sum()
    if levels[0].min_size <= size <= (levels[0].max_size else size)
        and (size > 0 or levels[0].min_sections == 1)
        and can_divide_slowly(sizes[..end], levels[1..])
        and can_divide_slowly(sizes[end..], levels, made + 1) {
      return true
    }
  }

  false
}

test "the answers agree with trying everything, in whatever order they're asked for" (seed: u32) {
  var rng = random.new(seed)
  sizes: List<Size> = List.filled_by(rng.between(1, 10), _ => rng.below(4))
  var levels = List.filled_by(rng.between(1, 3), level => {
    min_size = rng.below(7 - 2 * level)
    Level { min_size, max_size: if rng.chance(0.2) { none } else { min_size + rng.below(4) } }
  })

  if each(false, true) {
    for edit level in levels {
      level.min_sections = rng.between(1, 3)
      if rng.chance(0.7) { level.max_sections = level.min_sections + rng.below(3) }
    }
  }

  var nesting = Nesting.new(places_of(sizes), levels)
  for _ in 0..30 {
    level = rng.below(levels.size)
    origin = rng.below(sizes.size)
    end = rng.between(origin + 1, sizes.size)
    expect nesting.can_divide(level, origin, end)
      == can_divide_slowly(sizes[origin..end], levels[level..])
  }
}

// How many places have been swept so far, from all origins and at all levels.
fn Nesting.work(self) -> Int {
  @layers.sum(layer => layer.reaches.sum(reach => reach.explored))
}

test "a large minimum doesn't have the finer level swept again from every place" {
  places = places_of(List.filled(1000, 1))
  var nesting = Nesting.new(places, [Level { min_size: 300 }, Level { min_size: 5, max_size: 50 }])
  expect nesting.can_divide(0, 0, 1000)
  expect nesting.work() <= 2000
}

test "past a heading, the finer level is only swept again from the heading" {
  var places = places_of(List.filled(1000, 1))
  for edit place in places[401..] { place.heading = 400 }
  var nesting = Nesting.new(places, [Level { min_size: 300 }, Level { min_size: 5, max_size: 50 }])
  expect nesting.can_divide(0, 0, 1000)
  expect nesting.work() <= 3000
}

test "if only the finest level has a maximum, each level sweeps a stretch just once" (seed: u32) {
  var rng = random.new(seed)
  sizes: List<Size> = List.filled_by(rng.between(1, 60), _ => rng.below(4))
  coarser = List.filled_by(rng.between(1, 3), _ => Level { min_size: rng.below(30) })
  min_size = rng.below(6)
  levels = coarser + [Level { min_size, max_size: min_size + rng.below(6) }]

  var nesting = Nesting.new(places_of(sizes), levels)
  for end in 1..=sizes.size { _ = nesting.can_divide(0, 0, end) }
  expect nesting.work() <= levels.size * sizes.size
}
