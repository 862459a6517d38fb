// Examples that use the package as a caller does.

import sections {
  Gap, InvalidInput, Level, Obstruction, Options, Section, TermUnit, VectorUnit, split_terms,
  split_vectors,
}
import ./helpers { starts }

// Each word is a unit, its letters are its terms, and its length is its size.
fn words(text: Str) -> List<TermUnit> {
  text.words().map(word => {
    var counts = Map<Text, Int>()
    for letter in word.chars { counts.increment("{letter}") }
    TermUnit { counts, size: word.size }
  })
}

const sharp = Options { window: 1, smoothing: 0 }

test "the defaults find where the subject changes" {
  units = words("ab abc bc ac ab xy yz xyz xz xy yz pq qr pr pqr pq")
  expect starts(split_terms(units)) == [0, 5, 11]
}

test "the defaults are those in README.md" {
  level = Level { min_size: 0, max_size: none, threshold: 0.1, min_sections: 1, max_sections: none }
  expect Options {}
    == Options { levels: [level], forbidden_breaks: [], headings: [], window: 3, smoothing: 1 }
}

test "a section has its range, size, representative and strength" {
  expect split_terms(words("a ab b xx x"), sharp).sections == [
    Section { start: 0, end: 3, size: 4, representative: 1, strength: none, children: [] },
    Section { start: 3, end: 5, size: 3, representative: 3, strength: 0.707106781, children: [] },
  ]
}

test "vectors that point opposite ways make the strongest break" {
  units = [1.0, 2.0, -1.0, -3.0].map(x => VectorUnit { vector: [x], size: 1 })
  found = split_vectors(units, sharp)
  expect starts(found) == [0, 2]
  expect found.gaps == [
    Gap { unit: 1, similarity: 1.0, unsmoothed_similarity: 1.0, strength: 0.0 },
    Gap { unit: 2, similarity: -1.0, unsmoothed_similarity: -1.0, strength: 2.0 },
    Gap { unit: 3, similarity: 1.0, unsmoothed_similarity: 1.0, strength: 0.0 },
  ]
}

test "finer sections nest inside coarser ones" {
  levels: List<Level> = [Level { threshold: 0.7 }, Level { threshold: 0.2 }]
  found = split_terms(words("ab ab ac ac xy xy"), Options { ..sharp, levels })
  expect found.sections.map(section => section.children.map(child => child.start)) == [[0, 2], [4]]
  expect starts(found) == [0, 4]
  expect starts(found, 1) == [0, 2, 4]
  expect found.at_level(each(2, 1 << 56)).is_empty()
}

test "a forbidden break moves to the next best gap of its dip" {
  units = words("a a a a ab b b b b")
  expect starts(split_terms(units)) == [0, 4]
  expect starts(split_terms(units, Options { forbidden_breaks: [9, 4, 0, 4] })) == [0, 5]
}

test "one subject stays in one section, even with fillers and no threshold" {
  var units = words("abc abc abc abc abc abc abc abc abc abc abc abc")
  for filler in 4..8 { units[filler].counts = Map() }
  expect starts(split_terms(units, Options { levels: [Level { threshold: 0.0 }] })) == [0]
}

test "no units have no sections, and one unit has one" {
  expect split_terms([], Options { levels: [Level { min_size: 5 }] }).sections.is_empty()
  expect split_vectors([]).sections.is_empty()
  expect starts(split_vectors([VectorUnit { vector: [], size: 0 }])) == [0]
}

test "limits that can't be met fail with the obstruction" {
  options = Options { levels: [Level { max_size: 4 }], forbidden_breaks: [2] }
  expect split_terms(words("a bbb cc d"), options) fails Obstruction {
    cause: :unbreakable,
    level: 0,
    start: 1,
    end: 3,
    size: 5,
    nearest_below: none,
    nearest_above: none,
  }
}

test "invalid options are refused" {
  units = words("a b")
  expect split_terms(units, Options { levels: [] }) fails InvalidInput.no_levels
  expect split_terms(units, Options { window: 0 }) fails InvalidInput.zero_window
  expect split_terms(units, Options {
    levels: [Level {}, Level { min_size: 2, max_size: 1 }],
  }) fails InvalidInput.min_above_max(1)

  expect split_terms(units, Options {
    levels: [Level { threshold: each(-0.1, 2.1, F64.nan()) }],
  }) fails InvalidInput.threshold_out_of_range(0)

  expect split_terms(units, Options {
    forbidden_breaks: [-1],
  }) fails InvalidInput.break_out_of_range(-1)

  expect split_terms(units, Options {
    forbidden_breaks: [3],
  }) fails InvalidInput.break_out_of_range(3)
}

test "invalid units are refused" {
  var units = words("a b")
  units[1].counts["b"] = -1
  expect split_terms(units) fails InvalidInput.negative_count(1)

  good = VectorUnit { vector: [1.0], size: 1 << 56 }
  expect split_vectors([
    good,
    VectorUnit { ..good, vector: [] },
  ]) fails InvalidInput.different_length(1)
  expect split_vectors([
    good,
    VectorUnit { ..good, vector: [each(F64.nan(), F64.infinity())] },
  ]) fails InvalidInput.not_finite(1)

  expect split_vectors(List.filled(127, good)) succeeds
  expect split_vectors(List.filled(128, good)) fails InvalidInput.total_size_overflows
}

fn describe(fault: InvalidInput) -> Text { "{fault}" }

test describe {
  :no_levels                 => "there has to be at least one level"
  :zero_window               => "the window has to be at least 1"
  :min_above_max(2)          => "level 2 has a minimum size above its maximum"
  :threshold_out_of_range(2) => "level 2 has a threshold that isn't from 0 to 2"
  :break_out_of_range(-1)    => "forbidden break -1 is outside the input"
  :total_size_overflows      => "the units' total size doesn't fit in an Int"
  :negative_count(7)         => "unit 7 has a negative count"
  :different_length(7)       => "unit 7 has a vector of a different length than the first"
  :not_finite(7)             => "unit 7 has a number that isn't finite"
  :fewest_below_one(2)       => "level 2 has a minimum number of sections below 1"
  :most_below_fewest(2)      => "level 2 has a maximum number of sections below its minimum"
  :heading_out_of_range(-1)  => "heading -1 is outside the input"
  :forbidden_heading(7)      => "heading 7 is at a forbidden break"
}

test "any finite numbers and any window give scores in range" (
  vectors: List<[F64; 2]>,
  window: Size,
  smoothing: Size,
) {
  finite = vectors.filter(vector => vector.all(number => number.is_finite()))
  units = finite.map(vector => VectorUnit { vector: copy vector[..], size: 1 })
  found = split_vectors(units, Options { window: max(window, 1), smoothing })
  expect found.gaps.all(gap => -1.0 <= gap.similarity <= 1.0 and 0.0 <= gap.strength <= 2.0)
  expect found.sections.sum(section => section.size) == units.size
}

type Count = Int where it >= 0

test "any counts give scores in range" (rows: List<[Count; 2]>, window: Size, smoothing: Size) {
  units = rows.map(([a, b]) => TermUnit { counts: Map.of_pairs([("a", a), ("b", b)]), size: 1 })
  found = split_terms(units, Options { window: max(window, 1), smoothing })
  expect found.gaps.all(gap => 0.0 <= gap.similarity <= 1.0 and 0.0 <= gap.strength <= 1.0)
}

test "vectors that cancel out are like nothing, and the earliest represents them" {
  before_last = [3.0, -2.0, -1.0, 1.0].map(x => VectorUnit { vector: [x], size: 1 })
  expect split_vectors(before_last, Options { window: 3, smoothing: 0 }).gaps[2].similarity == 0.0

  whole = [5.0, -4.0, -1.0].map(x => VectorUnit { vector: [x], size: 1 })
  expect split_vectors(whole).sections.map(section => section.representative) == [0]
}

test "the trace that's left when vectors nearly cancel out counts like any other sum" {
  units = [0.3, -0.2, -0.1, 1.0].map(x => VectorUnit { vector: [x], size: 1 })
  expect split_vectors(units).gaps[2].unsmoothed_similarity == -1.0
}

test "a long section whose vectors nearly cancel out has the right representative" {
  var units = List<VectorUnit>()
  for x in [0.7, 0.1, -0.7, -0.1] {
    units.grow_by(10_000, VectorUnit { vector: [x, 0.0], size: 1 })
  }

  // The sum points straight up, and the first of these is a little closer to that.
  units.push(VectorUnit { vector: [5e-4, 5.000005e-4], size: 1 })
  units.push(VectorUnit { vector: [-5e-4, 5e-4], size: 1 })
  found = split_vectors(units, Options { levels: [Level { min_size: units.size }] })
  expect found.sections.map(section => section.representative) == [40_000]
}

test "equally similar neighbors stay together, even halfway between two billionths" {
  x = 0.0016666555
  pair: List<List<F64>> = [[1.0, 0.0], [x, (1.0 - x * x).sqrt()]]
  units = List.filled_by(9, unit => VectorUnit { vector: pair[unit % 2], size: 1 })
  options = Options { window: 1, levels: [Level { threshold: 0.0 }] }
  expect starts(split_vectors(units, options)) == [0]
}
