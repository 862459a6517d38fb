import random
import ./breaks { Search }
import ./places { places_with_sizes }

test "each level may be possible alone, and not inside the other" {
  places = places_with_sizes(List.filled(12, 1))
  fours = Level { min_size: 4, max_size: 4 }
  threes = Level { min_size: 3, max_size: 3 }
  var nesting = Nesting.new(places, [fours, threes])
  expect nesting.can_divide(1, 0, 12)
  expect not nesting.can_divide(0, 0, 12)

  nesting = Nesting.new(places, [Level { min_size: 4, max_size: 6 }, threes])
  expect nesting.can_divide(0, 0, 12) and nesting.can_divide(0, 1, 7)
  expect not nesting.can_divide(0, 0, 9)
}

test "a stretch is only divided in ways that break at its heading" {
  var places = places_with_sizes(List.filled(12, 1))
  for edit place in places[5..] { place.last_heading = 4 }
  var nesting = Nesting.new(places, [Level {}, Level { min_size: 3, max_size: 3 }])
  expect nesting.can_divide(0, 1, 10) and nesting.can_divide(0, 4, 7)
  expect not nesting.can_divide(0, 0, 12) and not nesting.can_divide(1, 3, 6)
}

// Tries every next section, after those that are already made.
fn can_divide_slowly(sizes: [Size], levels: [Level], made: Int = 0) -> Bool {
  if levels.is_empty() { return true }
  if sizes.is_empty() {
    return levels[0].min_sections <= made <= (levels[0].max_sections else made)
  }

  for end in 1..=sizes.size {
    size = sizes[..end].sum()
    if levels[0].min_size <= size <= (levels[0].max_size else size)
        and (size > 0 or levels[0].min_sections == 1)
        and can_divide_slowly(sizes[..end], levels[1..])
        and can_divide_slowly(sizes[end..], levels, made + 1) {
      return true
    }
  }

  false
}

test "the answers agree with trying everything, in whatever order they're asked for" (seed: u32) {
  var rng = random.new(seed)
  sizes: List<Size> = List.filled_by(rng.between(1, 10), _ => rng.below(4))
  var levels = List.filled_by(rng.between(1, 3), level => {
    min_size = rng.below(7 - 2 * level)
    Level { min_size, max_size: if rng.chance(0.2) { none } else { min_size + rng.below(4) } }
  })

  if each(false, true) {
    for edit level in levels {
      level.min_sections = rng.between(1, 3)
      if rng.chance(0.7) { level.max_sections = level.min_sections + rng.below(3) }
    }
  }

  var nesting = Nesting.new(places_with_sizes(sizes), levels)
  for _ in 0..30 {
    level = rng.below(levels.size)
    origin = rng.below(sizes.size)
    end = rng.between(origin + 1, sizes.size)
    expect nesting.can_divide(level, origin, end)
      == can_divide_slowly(sizes[origin..end], levels[level..])
  }
}

// How many places have been swept so far, from all origins, at all levels and for all counts.
fn Nesting.work(self) -> Int {
  @layers.sum(layer => explored(layer.reaches) + layer.counted.sum(rows => explored(rows)))
}

fn explored(reaches: [Reach]) -> Int { reaches.sum(reach => reach.explored) }

test "a large minimum doesn't have the finer level swept again from every place" {
  places = places_with_sizes(List.filled(1000, 1))
  var nesting = Nesting.new(places, [Level { min_size: 300 }, Level { min_size: 5, max_size: 50 }])
  expect nesting.can_divide(0, 0, 1000)
  expect nesting.work() <= 2000
}

test "a heading doesn't have a loose finer level swept again from every place" {
  var places = places_with_sizes(List.filled(1000, 1))
  for edit place in places[401..] { place.last_heading = 400 }
  var nesting = Nesting.new(places, [Level { min_size: 300 }, Level { min_size: 5, max_size: 50 }])
  expect nesting.can_divide(0, 0, 1000)
  expect nesting.work() <= 3000
}

// These limits are tight enough to need sweeps. Without `has_section_from_heading`, there are 2,003
// origins, and the work is 1.2 million.
test "past a heading, the finer level is only swept again from the heading" {
  var places = places_with_sizes(List.filled(3000, 1))
  for edit place in places[401..] { place.last_heading = 400 }
  levels: List<Level> = [Level {}, Level { min_size: 300 }, Level { min_size: 20, max_size: 30 }]
  var nesting = Nesting.new(places, levels)
  expect nesting.can_divide(0, 0, 3000)
  expect nesting.work() <= 15_000

  origins = places.filter(place => nesting.layers[2].reaches[place.unit].explored > 0)
  expect origins.map(place => place.unit) == [0, 400]
}

test "if only the finest level has a maximum, each level sweeps a stretch just once" (seed: u32) {
  var rng = random.new(seed)
  sizes: List<Size> = List.filled_by(rng.between(1, 60), _ => rng.below(4))
  coarser = List.filled_by(rng.between(1, 3), _ => Level { min_size: rng.below(30) })
  min_size = rng.below(6)
  levels = coarser + [Level { min_size, max_size: min_size + rng.below(6) }]

  var nesting = Nesting.new(places_with_sizes(sizes), levels)
  for end in 1..=sizes.size { _ = nesting.can_divide(0, 0, end) }
  expect nesting.work() <= levels.size * sizes.size
}

// The units have sizes of 1 to 3. Some are blank, a few are headings, and some breaks are
// forbidden.
fn draw_places(edit rng: random.Rng) -> List<Place> {
  (blank_chance, forbidden_chance) = (0.8 * rng.float(), 0.3 * rng.float())
  var places: List<Place> = [Place { unit: 0, offset: 0 }]
  var offset = 0
  var nonblank = 0
  var last_heading = 0
  for unit in 1..=300 {
    offset += rng.between(1, 3)
    if not rng.chance(blank_chance) { nonblank += 1 }
    if unit % 2 == 0 or not rng.chance(forbidden_chance) {
      places.push(Place { unit, offset, nonblank, last_heading })
      if rng.chance(0.005) { last_heading = unit }
    }
  }

  places
}

type Limits = minimums | maximums

fn Limits.draw_level(self, edit rng: random.Rng) -> Level {
  count = rng.between(1, 4)
  match self {
    :minimums => Level {
      min_size: if rng.chance(0.5) { rng.below(12) } else { 0 },
      min_sections: count,
      max_sections: if rng.chance(0.7) { count + rng.below(3) } else { none },
    }
    :maximums => Level {
      max_size: if rng.chance(0.5) { rng.between(6, 60) } else { none },
      max_sections: if rng.chance(0.7) { count + rng.below(8) } else { none },
    }
  }
}

test "with sizes that are limited on one side, only the input's start is swept from" (seed: u32) {
  var rng = random.new(seed)
  (places, limits) = (draw_places(edit rng), each(Limits.all))
  levels = List.filled_by(rng.between(2, 4), _ => limits.draw_level(edit rng))
  var nesting = Nesting.new(places, levels)
  search = Search { places, levels, level: 0, first: 0, last: places.size - 1 }
  _ = search.choose(quota_of(levels[0]), edit nesting)
  expect nesting.work() <= levels.size * places.size
}
