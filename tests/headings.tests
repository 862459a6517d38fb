// Starting a section at each of the caller's headings.

import sections { InvalidInput, Level, Obstruction, Options, VectorUnit, split_vectors }
import ./helpers { exactly, ranges, refusal }
import ./letters { blamed, split, three_subjects }

test "a heading starts a section where there's no dip, and changes no gap" {
  found = split(three_subjects, headings: [5])
  expect ranges(found) == [(0, 3), (3, 5), (5, 8), (8, 12)]
  expect found.sections[2].strength == 0.0
  expect found.gaps == split(three_subjects).gaps
}

test "a heading at a dip has the dip's strength, and those at the ends do nothing" {
  found = split(three_subjects, headings: [8])
  expect ranges(found) == [(0, 3), (3, 8), (8, 12)]
  expect found.sections[2].strength == 0.559016994
  expect split(three_subjects, headings: [0, 12]) == found
}

test "headings may repeat and come in any order, and hold whatever the threshold" {
  found = split(three_subjects, [Level { threshold: 2.0 }], headings: [10, 5, 10])
  expect ranges(found) == [(0, 5), (5, 10), (10, 12)]
  expect found.sections.map(section => section.representative) == [0, 5, 10]
}

test "a heading starts a section at every level" {
  found = split(three_subjects, [Level { threshold: 2.0 }, Level { threshold: 0.1 }], headings: [5])
  expect ranges(found) == [(0, 5), (5, 12)]
  expect ranges(found, 1) == [(0, 3), (3, 5), (5, 8), (8, 12)]
  expect found.sections[1].representative == 8
}

test "a heading's section counts like any other" {
  expect ranges(split(three_subjects, [exactly(3)], headings: [5])) == [(0, 5), (5, 8), (8, 12)]
}

test "headings divide vectors that are all alike" {
  units = List.filled(4, VectorUnit { vector: [1.0, 0.0], size: 1 })
  found = split_vectors(units, Options { headings: [1, 3] })
  expect ranges(found) == [(0, 1), (1, 3), (3, 4)]
  expect found.sections.map(section => section.strength) == [none, 0.0, 0.0]
}

test "a dip right beside a heading makes its own break, unless there's a minimum size" {
  expect ranges(split(three_subjects, headings: [4])) == [(0, 3), (3, 4), (4, 8), (8, 12)]
  expect ranges(split(three_subjects, [Level { min_size: 2 }], headings: [4]))
    == [(0, 4), (4, 8), (8, 12)]
}

test "a heading outside the input is refused" {
  expect split(three_subjects, headings: [13]) fails InvalidInput.heading_out_of_range(13)
  expect split(three_subjects, headings: [-1]) fails InvalidInput.heading_out_of_range(-1)
  expect split("", headings: [1]) fails InvalidInput.heading_out_of_range(1)
  expect split("", headings: [0]).sections.is_empty()
}

test "a heading at a forbidden break is refused, except at the ends" {
  expect split(three_subjects, headings: [3, 5], forbidden_breaks: [
    4, 5,
  ]) fails InvalidInput.forbidden_heading(5)

  expect split(three_subjects, headings: [0, 12], forbidden_breaks: [0, 12])
    == split(three_subjects)
}

test "units that headings leave under the minimum are left over" {
  levels: List<Level> = [Level {}, Level { min_size: 3, max_size: 4 }]
  expect refusal(() => split(three_subjects, levels, headings: [2])) == blamed(:leftover, 1, 0, 2)
  expect refusal(() => split(three_subjects, levels, headings: [4, 6]))
    == blamed(:leftover, 1, 4, 6)
  expect refusal(() => split(three_subjects, levels, headings: [5])) == blamed(:leftover, 1, 4, 5)
  expect refusal(() => split(three_subjects, levels, headings: [11]))
    == blamed(:leftover, 1, 11, 12)
}

test "the units that defeat a finer level stop at the next heading" {
  conflict: List<Level> = [Level { min_size: 5, max_size: 6 }, Level { min_size: 3, max_size: 4 }]
  expect split(three_subjects + " c c c c", conflict, headings: [10]) fails Obstruction {
    cause: :levels_conflict,
    level: 0,
    start: 6,
    end: 10,
    ..,
  }

  expect refusal(() => split(three_subjects, [Level {}, exactly(2)], headings: [4, 5]))
    == blamed(:section_count, 1, 4, 5)
}

test "if there are too many headings for the most, a number that has room for them is offered" {
  expect split(three_subjects, [Level { max_sections: 2 }], headings: [
    2, 5, 10,
  ]) fails Obstruction {
    cause: :section_count,
    level: 0,
    start: 0,
    end: 12,
    size: 12,
    nearest_below: none,
    nearest_above: 4,
  }
}

test "a heading takes the strength of a dip that only blanks part it from" {
  heading = each(3, 4, 5)
  found = split("a a a _ _ b b b", headings: [heading])
  expect ranges(found) == [(0, heading), (heading, 8)]
  expect found.sections[1].strength == 0.521749194
}

test "of several headings among the same blanks, the first gets the strength" {
  found = split("a a a _ _ b b b", headings: [5, 4])
  expect ranges(found) == [(0, 4), (4, 5), (5, 8)]
  expect found.sections.map(section => section.strength) == [none, 0.521749194, 0.0]
}

test "a filler before a heading doesn't use up one of the sections" {
  levels: List<Level> = [Level { max_sections: 3 }]
  expect ranges(split(three_subjects, levels, headings: [8])) == [(0, 3), (3, 8), (8, 12)]
  expect ranges(split("a a a b b b b b _ c c c c", levels, headings: [9]))
    == [(0, 3), (3, 9), (9, 13)]
}

test "blanks that a heading cuts off are a section, but can't make up a number" {
  text = "_ _ a a a b b b"
  expect ranges(split(text, headings: [2])) == [(0, 2), (2, 5), (5, 8)]
  expect ranges(split(text, [Level { max_sections: 2 }], headings: [2])) == [(0, 2), (2, 8)]
  expect split(text, [exactly(3)], headings: [2]) fails Obstruction {
    cause: :only_blanks,
    level: 0,
    ..,
  }

  expect split(text, headings: [0]) == split(text)
}
