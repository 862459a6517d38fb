// The examples in the comments of starts.stet.

import ./places { places_with_sizes }

const three_or_four = Level { min_size: 3, max_size: 4 }

fn tier_of(places: [Place]) -> ProofOnly<Tier> {
  proof_only(Tier { places, levels: [three_or_four], level: 0 })
}

fn one_section(places: [Place]) -> List<Starts> {
  section_starts(places, three_or_four, all_starts(places.size), tier_of(places))
}

test "the starts of two sections follow from those of one" {
  places = places_with_sizes([1; 10])
  one = one_section(places)
  expect one[10] == Starts { first: 6, sure: 6, too_late: 8 }
  expect repeated(one, 2, tier_of(places))[10] == Starts { first: 2, sure: 2, too_late: 5 }
}

test "a large unit makes the sure starts skip a place" {
  one = one_section(places_with_sizes([1, 1, 1, 1, 3]))
  expect one[4..] == [Starts { too_late: 2 }, Starts { first: 3, sure: 3, too_late: 5 }]
  expect list_unbroken(one) == [0, 0, 0, 0, 0, 5]
}

fn starts_of_at_least(count: Count) -> Starts {
  places = places_with_sizes([1; 10])
  division_starts(one_section(places), Quota { fewest: count }, tier_of(places))[10]
}

test starts_of_at_least {
  2 => Starts { first: 0, sure: 0, too_late: 5 }
  1 => Starts { first: 0, sure: 6, too_late: 8 }
}
