// Starting a section at each of the caller's headings.

import sections {
  Cause, InvalidInput, Level, Obstruction, Options, Outline, VectorUnit, split_vectors,
}
import ./letters { Form, ranges }

const three_subjects = "a a a b b b b b c c c c"

fn exactly(count: Int) -> Level { Level { min_sections: count, max_sections: count } }

fn split(
  headings: List<Int>,
  levels: List<Level> = [Level {}],
  text: Str = three_subjects,
) -> Outline {
  each(Form.all).split(text, Options { levels, headings })
}

test "a heading starts a section where there's no dip, and changes no gap" {
  found = split([5])
  expect ranges(found) == [(0, 3), (3, 5), (5, 8), (8, 12)]
  expect found.sections[2].strength == 0.0
  expect found.gaps == split([]).gaps
}

test "a heading at a dip has the dip's strength, and those at the ends do nothing" {
  found = split([8])
  expect ranges(found) == [(0, 3), (3, 8), (8, 12)]
  expect found.sections[2].strength == 0.559016994
  expect split([0, 12]) == found
}

test "headings may repeat and come in any order, and hold whatever the threshold" {
  found = split([10, 5, 10], [Level { threshold: 2.0 }])
  expect ranges(found) == [(0, 5), (5, 10), (10, 12)]
  expect found.sections.map(section => section.representative) == [0, 5, 10]
}

test "a heading starts a section at every level" {
  found = split([5], [Level { threshold: 2.0 }, Level { threshold: 0.1 }])
  expect ranges(found) == [(0, 5), (5, 12)]
  expect ranges(found, 1) == [(0, 3), (3, 5), (5, 8), (8, 12)]
  expect found.sections[1].representative == 8
}

test "a heading's section counts like any other" {
  expect ranges(split([5], [exactly(3)])) == [(0, 5), (5, 8), (8, 12)]
}

test "headings divide vectors that are all alike" {
  units = List.filled(4, VectorUnit { vector: [1.0, 0.0], size: 1 })
  found = split_vectors(units, Options { headings: [1, 3] })
  expect ranges(found) == [(0, 1), (1, 3), (3, 4)]
  expect found.sections.map(section => section.strength) == [none, 0.0, 0.0]
}

test "a dip right beside a heading makes its own break, unless there's a minimum size" {
  expect ranges(split([4])) == [(0, 3), (3, 4), (4, 8), (8, 12)]
  expect ranges(split([4], [Level { min_size: 2 }])) == [(0, 4), (4, 8), (8, 12)]
}

test "a heading outside the input is refused" {
  expect split([13]) fails InvalidInput.heading_out_of_range(13)
  expect split([-1]) fails InvalidInput.heading_out_of_range(-1)
  expect split([1], text: "") fails InvalidInput.heading_out_of_range(1)
  expect split([0], text: "").sections.is_empty()
}

test "a heading at a forbidden break is refused, except at the ends" {
  form = each(Form.all)
  clash = Options { headings: [3, 5], forbidden_breaks: [4, 5] }
  expect form.split(three_subjects, clash) fails InvalidInput.forbidden_heading(5)

  ends = Options { headings: [0, 12], forbidden_breaks: [0, 12] }
  expect form.split(three_subjects, ends) == form.split(three_subjects)
}

// Returns the obstruction's cause, level, start and end.
fn blame(headings: List<Int>, levels: List<Level>) -> (Cause, Int, Int, Int) {
  _ = split(headings, levels) catch Obstruction(found) {
    return (found.cause, found.level, found.start, found.end)
  }

  panic("the headings weren't refused")
}

test "units that headings leave under the minimum are left over" {
  levels: List<Level> = [Level {}, Level { min_size: 3, max_size: 4 }]
  expect blame([2], levels) == (:leftover, 1, 0, 2)
  expect blame([4, 6], levels) == (:leftover, 1, 4, 6)
  expect blame([5], levels) == (:leftover, 1, 4, 5)
  expect blame([11], levels) == (:leftover, 1, 11, 12)
}

test "the units that defeat a finer level stop at the next heading" {
  conflict: List<Level> = [Level { min_size: 5, max_size: 6 }, Level { min_size: 3, max_size: 4 }]
  expect split([10], conflict, three_subjects + " c c c c") fails Obstruction {
    cause: :levels_conflict,
    level: 0,
    start: 6,
    end: 10,
    ..,
  }

  expect blame([4, 5], [Level {}, exactly(2)]) == (:section_count, 1, 4, 5)
}

test "if there are too many headings for the most, a number that has room for them is offered" {
  expect split([2, 5, 10], [Level { max_sections: 2 }]) fails Obstruction {
    cause: :section_count,
    level: 0,
    start: 0,
    end: 12,
    size: 12,
    nearest_below: none,
    nearest_above: 4,
  }
}

test "a heading takes the strength of a dip that only blanks part it from" {
  heading = each(3, 4, 5)
  found = split([heading], text: "a a a _ _ b b b")
  expect ranges(found) == [(0, heading), (heading, 8)]
  expect found.sections[1].strength == 0.521749194
}

test "of several headings among the same blanks, the first gets the strength" {
  found = split([5, 4], text: "a a a _ _ b b b")
  expect ranges(found) == [(0, 4), (4, 5), (5, 8)]
  expect found.sections.map(section => section.strength) == [none, 0.521749194, 0.0]
}

test "a filler before a heading doesn't use up one of the sections" {
  levels: List<Level> = [Level { max_sections: 3 }]
  expect ranges(split([8], levels)) == [(0, 3), (3, 8), (8, 12)]
  expect ranges(split([9], levels, "a a a b b b b b _ c c c c")) == [(0, 3), (3, 9), (9, 13)]
}

test "blanks that a heading cuts off are a section, but can't make up a number" {
  text = "_ _ a a a b b b"
  expect ranges(split([2], text: text)) == [(0, 2), (2, 5), (5, 8)]
  expect ranges(split([2], [Level { max_sections: 2 }], text)) == [(0, 2), (2, 8)]
  expect split([2], [exactly(3)], text) fails Obstruction { cause: :only_blanks, level: 0, .. }
  expect split([0], text: text) == split([], text: text)
}
