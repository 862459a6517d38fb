// Lists the places among units of size 1, whose gaps have these strengths.
fn places_with_strengths(strengths: List<F64>) -> List<Place> {
  var places: List<Place> = [Place { unit: 0, offset: 0 }]
  for strength in strengths + [0.0] {
    places.push(Place { unit: places.size, offset: places.size, strength: to_score(strength) })
  }

  places
}

fn divide(strengths: List<F64>, level: Level, finer: List<Level> = []) -> List<Size>? {
  choose_coarsest(places_with_strengths(strengths), [level] + finer)
}

fn choose_coarsest(places: [Place], levels: [Level], quota: Quota = Quota {}) -> List<Size>? {
  var nesting = Nesting.new(places, levels)
  Search { places, levels, level: 0, first: 0, last: places.size - 1 }.choose(quota, edit nesting)
}

test "with no limits, it breaks wherever the strength is over the threshold" {
  expect divide([0.5, 0.1, 0.0, 0.11], Level {}) == [0, 1, 4, 5]
  expect divide([0.0, 0.0], Level { threshold: 0.0 }) == [0, 3]
}

test "of two breaks that are too close, the stronger wins" {
  expect divide([0.0, 0.5, 0.6, 0.0], Level { min_size: 2 }) == [0, 3, 5]
}

test "two good breaks beat one better break that rules both out" {
  expect divide([0.0, 0.5, 0.6, 0.5, 0.0], Level { min_size: 2 }) == [0, 2, 4, 6]
}

test "a strong break is given up if it leaves a piece that can't be divided" {
  expect divide([0.0, 0.0, 0.0, 0.9, 0.0, 0.0, 0.0, 0.0], Level { min_size: 3, max_size: 4 })
    == [0, 3, 6, 9]
}

test "a weak break is made if a section would be too large" {
  expect divide([0.0, 0.05, 0.0, 0.0], Level { max_size: 4 }) == [0, 2, 5]
}

test "with no dip to go by, it breaks where the sides are least alike, and then as late as it can" {
  curve = [0, 9, 8, 9, 0]
  places = List.filled_by(5, at => Place { unit: at, offset: at, similarity: curve[at] })
  expect choose_coarsest(places, [Level { max_size: 3 }]) == [0, 2, 4]
  expect divide([0.0, 0.0, 0.0], Level { max_size: 3 }) == [0, 3, 4]
}

test "limits that can't be met give none" {
  expect divide([0.0, 0.0, 0.0, 0.0], Level { min_size: 3, max_size: 4 }) is none
  expect divide([], Level { min_size: 2 }) is none
  expect divide([], Level { max_size: 0 }) is none
}

test "a strong break is given up if the finer level couldn't divide its sections" {
  strengths: List<F64> = [0.0, 0.0, 0.5, 0.0, 0.9, 0.0, 0.0, 0.0, 0.0]
  coarse = Level { min_size: 3 }
  expect divide(strengths, coarse) == [0, 5, 10]
  expect divide(strengths, coarse, [Level { min_size: 3, max_size: 4 }]) == [0, 3, 10]
}

test "a heading is always a break, and rules out a stronger one that's too close" {
  var places = places_with_strengths([0.0, 0.0, 0.9, 0.0, 0.5, 0.0])
  for edit place in places[3..] { place.last_heading = 2 }
  expect choose_coarsest(places, [Level {}]) == [0, 2, 3, 5, 7]
  expect choose_coarsest(places, [Level { min_size: 2 }]) == [0, 2, 5, 7]
  expect choose_coarsest(places, [Level { min_size: 3 }]) is none
  expect choose_coarsest(places, [Level {}], Quota.exactly(2)) == [0, 2, 7]
  expect choose_coarsest(places, [Level {}], Quota.exactly(1)) is none
}

fn divide_into(fewest: Size, most: Size?) -> List<Size>? {
  choose_coarsest(places_with_strengths([0.5, 0.05, 0.0, 0.7, 0.0]), [Level {}], Quota {
    fewest,
    most,
  })
}

test divide_into {
  1, 1    => [0, 6]
  1, 2    => [0, 4, 6]
  2, 5    => [0, 1, 4, 6]
  2, none => [0, 1, 4, 6]
  4, none => [0, 1, 2, 4, 6]
  5, 5    => [0, 1, 2, 4, 5, 6]
  7, none => none
}

test "the best two breaks needn't include the best one" {
  places = places_with_strengths([0.0, 0.3, 0.9, 0.3, 0.0])
  expect choose_coarsest(places, [Level { min_size: 2 }], Quota.exactly(2)) == [0, 3, 6]
  expect choose_coarsest(places, [Level { min_size: 2 }], Quota.exactly(3)) == [0, 2, 4, 6]
}

test "a huge limit takes no row for each section" {
  expect divide_into(2, 1 << 56) == [0, 1, 4, 6]
  expect divide_into(1 << 56, none) is none
}

fn count_sections(goal: Goal, fewest: Size, most: Size?) -> Int? {
  places = places_with_strengths([0.0, 0.0, 0.9, 0.0, 0.0, 0.9, 0.0, 0.0, 0.0])
  levels: List<Level> = [Level { min_size: 2, max_size: 5 }]
  var nesting = Nesting.new(places, levels)
  search = Search { places, levels, level: 0, first: 0, last: 10, goal }
  (try search.choose(Quota { fewest, most }, edit nesting)).size - 1
}

test count_sections {
  :strongest_breaks, 0, none => 3
  :fewest_sections, 0, none  => 2
  :fewest_sections, 4, none  => 4
  :fewest_sections, 6, none  => none
  :most_sections, 0, none    => 5
  :most_sections, 0, 4       => 4
  :most_sections, 0, 1       => none
}
