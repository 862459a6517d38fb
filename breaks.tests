import ./nesting { Nesting }

// Divides units of size 1, whose gaps have these strengths.
fn divide(strengths: List<F64>, level: Level, finer: List<Level> = []) -> List<Size>? {
  var places: List<Place> = [Place { unit: 0, offset: 0 }]
  for strength in strengths + [0.0] {
    places.push(Place { unit: places.size, offset: places.size, strength: to_score(strength) })
  }

  choose_coarsest(places, [level] + finer)
}

fn choose_coarsest(places: [Place], levels: [Level]) -> List<Size>? {
  var nesting = Nesting.new(places, levels)
  choose(places, levels, 0, 0, places.size - 1, edit nesting)
}

test "with no limits, it breaks wherever the strength is over the threshold" {
  expect divide([0.5, 0.1, 0.0, 0.11], Level {}) == [0, 1, 4, 5]
  expect divide([0.0, 0.0], Level { threshold: 0.0 }) == [0, 3]
}

test "of two breaks that are too close, the stronger wins" {
  expect divide([0.0, 0.5, 0.6, 0.0], Level { min_size: 2 }) == [0, 3, 5]
}

test "two good breaks beat one better break that rules both out" {
  expect divide([0.0, 0.5, 0.6, 0.5, 0.0], Level { min_size: 2 }) == [0, 2, 4, 6]
}

test "a strong break is given up if it leaves a piece that can't be divided" {
  expect divide([0.0, 0.0, 0.0, 0.9, 0.0, 0.0, 0.0, 0.0], Level { min_size: 3, max_size: 4 })
    == [0, 3, 6, 9]
}

test "a weak break is made if a section would be too large" {
  expect divide([0.0, 0.05, 0.0, 0.0], Level { max_size: 4 }) == [0, 2, 5]
}

test "with no dip to go by, it breaks where the sides are least alike, and then as late as it can" {
  curve = [0, 9, 8, 9, 0]
  places = List.filled_by(5, at => Place { unit: at, offset: at, similarity: curve[at] })
  expect choose_coarsest(places, [Level { max_size: 3 }]) == [0, 2, 4]
  expect divide([0.0, 0.0, 0.0], Level { max_size: 3 }) == [0, 3, 4]
}

test "limits that can't be met give none" {
  expect divide([0.0, 0.0, 0.0, 0.0], Level { min_size: 3, max_size: 4 }) is none
  expect divide([], Level { min_size: 2 }) is none
  expect divide([], Level { max_size: 0 }) is none
}

test "a strong break is given up if the finer level couldn't divide its sections" {
  strengths: List<F64> = [0.0, 0.0, 0.5, 0.0, 0.9, 0.0, 0.0, 0.0, 0.0]
  coarse = Level { min_size: 3 }
  expect divide(strengths, coarse) == [0, 5, 10]
  expect divide(strengths, coarse, [Level { min_size: 3, max_size: 4 }]) == [0, 3, 10]
}
