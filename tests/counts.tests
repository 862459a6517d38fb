// Asking for a number of sections.

import sections { InvalidInput, Level, Obstruction, Options, Outline }
import ./letters { Form, ranges }

const three_subjects = "a a a b b b b b c c c c"

fn exactly(count: Int, min_size: Size = 0, max_size: Size? = none) -> Level {
  Level { min_size, max_size, min_sections: count, max_sections: count }
}

fn split(levels: List<Level>, text: Str = three_subjects) -> Outline {
  each(Form.all).split(text, Options { levels })
}

test "a most keeps the strongest breaks that are allowed" {
  expect ranges(split([Level { max_sections: 2 }])) == [(0, 8), (8, 12)]

  options = Options { levels: [exactly(2)], forbidden_breaks: [8] }
  expect ranges(each(Form.all).split(three_subjects, options)) == [(0, 3), (3, 12)]
}

test "the threshold decides the number within a range" {
  level = Level { min_sections: 2, max_sections: each(5, Int.max_value()) }
  expect ranges(split([level])) == [(0, 3), (3, 8), (8, 12)]
  expect ranges(split([Level { ..level, threshold: 2.0 }])) == [(0, 8), (8, 12)]
}

test "more sections than dips gives slivers, unless there's a minimum size" {
  expect ranges(split([exactly(4)])) == [(0, 3), (3, 8), (8, 9), (9, 12)]
  expect ranges(split([exactly(4, min_size: 2)])) == [(0, 3), (3, 6), (6, 8), (8, 12)]
}

test "a finer level counts each section's children, and can move a coarser break" {
  loose = split([exactly(2), exactly(2, min_size: 2)])
  expect ranges(loose) == [(0, 8), (8, 12)]
  expect ranges(loose, 1) == [(0, 3), (3, 8), (8, 10), (10, 12)]

  tight = split([exactly(2), exactly(2, min_size: 3)])
  expect ranges(tight) == [(0, 6), (6, 12)]
  expect ranges(tight, 1) == [(0, 3), (3, 6), (6, 9), (9, 12)]
}

test "counts change no gap" {
  gaps = split([exactly(each(1, 4))]).gaps
  expect gaps == split([Level {}]).gaps
  expect gaps.filter(gap => gap.strength > 0.0).map(gap => (gap.unit, gap.strength))
    == [(3, 0.521749194), (8, 0.559016994)]
}

test "a finer level's counts are blamed for the units that coarsest sections can't reach" {
  expect split([exactly(2), exactly(5, min_size: 1, max_size: 1)]) fails Obstruction {
    cause: :section_count,
    level: 1,
    start: 10,
    end: 12,
    size: 2,
  }
}

test "sizes that can't be met are blamed before counts" {
  expect split([exactly(3, min_size: 5, max_size: 5)]) fails Obstruction {
    cause: :leftover,
    level: 0,
    start: 10,
    end: 12,
    size: 2,
  }
}

test "counts that make no sense are refused, even with no units" {
  text = each(three_subjects, "")
  expect split(
    [Level {}, Level { min_sections: each(0, -1) }],
    text,
  ) fails InvalidInput.fewest_below_one(1)
  expect split(
    [Level { min_sections: 3, max_sections: each(2, -1) }],
    text,
  ) fails InvalidInput.most_below_fewest(0)
}

test "no units have no sections, whatever the counts" {
  expect split([exactly(3)], "").sections.is_empty()
}
