// Asking for a number of sections.

import sections { InvalidInput, Level, Obstruction }
import ./helpers { exactly, ranges, refusal, starts, strengths }
import ./letters { blamed, split, three_subjects }

test "a most keeps the strongest breaks that are allowed" {
  expect ranges(split(three_subjects, [Level { max_sections: 2 }])) == [(0, 8), (8, 12)]
  expect ranges(split(three_subjects, [exactly(2)], forbidden_breaks: [8])) == [(0, 3), (3, 12)]
}

test "the threshold decides the number within a range" {
  level = Level { min_sections: 2, max_sections: each(5, Int.max_value()) }
  expect ranges(split(three_subjects, [level])) == [(0, 3), (3, 8), (8, 12)]
  expect ranges(split(three_subjects, [Level { ..level, threshold: 2.0 }])) == [(0, 8), (8, 12)]
}

test "more sections than dips gives slivers, unless there's a minimum size" {
  expect ranges(split(three_subjects, [exactly(4)])) == [(0, 3), (3, 8), (8, 9), (9, 12)]
  expect ranges(split(three_subjects, [exactly(4, min_size: 2)]))
    == [(0, 3), (3, 6), (6, 8), (8, 12)]
}

test "a finer level counts each section's children, and can move a coarser break" {
  loose = split(three_subjects, [exactly(2), exactly(2, min_size: 2)])
  expect ranges(loose) == [(0, 8), (8, 12)]
  expect ranges(loose, 1) == [(0, 3), (3, 8), (8, 10), (10, 12)]

  tight = split(three_subjects, [exactly(2), exactly(2, min_size: 3)])
  expect ranges(tight) == [(0, 6), (6, 12)]
  expect ranges(tight, 1) == [(0, 3), (3, 6), (6, 9), (9, 12)]
}

test "counts change no gap" {
  found = split(three_subjects, [exactly(each(1, 4))])
  expect found.gaps == split(three_subjects).gaps
  expect strengths(found) == [(3, 0.521749194), (8, 0.559016994)]
}

test "a finer level's counts are blamed for the units that coarsest sections can't reach" {
  expect split(three_subjects, [
    exactly(2),
    exactly(5, min_size: 1, max_size: 1),
  ]) fails Obstruction {
    cause: :section_count,
    level: 1,
    start: 10,
    end: 12,
    size: 2,
    nearest_below: none,
    nearest_above: none,
  }
}

test "sizes that can't be met are blamed before counts" {
  expect split(three_subjects, [exactly(3, min_size: 5, max_size: 5)]) fails Obstruction {
    cause: :leftover,
    level: 0,
    start: 10,
    end: 12,
    size: 2,
    nearest_below: none,
    nearest_above: none,
  }
}

test "counts that make no sense are refused, even with no units" {
  text = each(three_subjects, "")
  expect split(text, [
    Level {},
    Level { min_sections: each(0, -1) },
  ]) fails InvalidInput.fewest_below_one(1)
  expect split(text, [
    Level { min_sections: 3, max_sections: each(2, -1) },
  ]) fails InvalidInput.most_below_fewest(0)
}

test "no units have no sections, whatever the counts" {
  expect split("", [exactly(3)]).sections.is_empty()
}

test "blanks don't make up the number" {
  expect ranges(split("a a a _ _ b b b", [exactly(3)])) == [(0, 3), (3, 6), (6, 8)]
  expect ranges(split("a _ _ _ b b b", [exactly(2), exactly(2)]), 1)
    == [(0, 4), (4, 5), (5, 6), (6, 7)]
}

test "a section may be blank if its level's fewest is 1" {
  expect ranges(split("a a _ _ b b", [Level { max_size: 2, max_sections: 3 }]))
    == [(0, 2), (2, 4), (4, 6)]
}

test "the nearest numbers that would work are offered" {
  expect refusal(() => split("a a a _ _ b b b", [exactly(7)]))
    == blamed(:section_count, 0, 0, 8, below: 6)
  expect refusal(() => split(three_subjects, [exactly(2, max_size: 5)]))
    == blamed(:section_count, 0, 0, 12, above: 3)
  expect refusal(() => split(three_subjects, [exactly(3), exactly(2, min_size: 3)]))
    == blamed(:section_count, 0, 0, 12, below: 2)
  expect refusal(() => split(three_subjects, [exactly(Int.max_value())]))
    == blamed(:section_count, 0, 0, 12, below: 12)
}

test "an offer goes by the rule on blanks for exactly that many" {
  expect refusal(() => split("_ _ _ _", [exactly(3)])) == blamed(:section_count, 0, 0, 4, below: 1)
  expect refusal(() => split("a a _ _ b b", [Level { max_size: 2, max_sections: 2 }]))
    == blamed(:section_count, 0, 0, 6, above: 4)
}

test "a number can be offered on both sides, and both work" {
  (text, finer) = ("a ".repeat(30), Level { min_size: 5, max_size: 6 })
  found = refusal(() => split(text, [exactly(4, 6, 10), finer]))
  expect found == blamed(:section_count, 0, 0, 30, below: 3, above: 5)
  expect "{found}".ends_with("exactly 3 or exactly 5 would work")
  expect starts(split(text, [exactly(3, 6, 10), finer])) == [0, 10, 20]
  expect starts(split(text, [exactly(5, 6, 10), finer])) == [0, 6, 12, 18, 24]
}
