// Asking for a number of sections.

import sections { InvalidInput, Level, Obstruction, Options, Outline }
import ./letters { Form, ranges }

const three_subjects = "a a a b b b b b c c c c"

fn exactly(count: Int, min_size: Size = 0, max_size: Size? = none) -> Level {
  Level { min_size, max_size, min_sections: count, max_sections: count }
}

fn split(levels: List<Level>, text: Str = three_subjects) -> Outline {
  each(Form.all).split(text, Options { levels })
}

test "a most keeps the strongest breaks that are allowed" {
  expect ranges(split([Level { max_sections: 2 }])) == [(0, 8), (8, 12)]

  options = Options { levels: [exactly(2)], forbidden_breaks: [8] }
  expect ranges(each(Form.all).split(three_subjects, options)) == [(0, 3), (3, 12)]
}

test "the threshold decides the number within a range" {
  level = Level { min_sections: 2, max_sections: each(5, Int.max_value()) }
  expect ranges(split([level])) == [(0, 3), (3, 8), (8, 12)]
  expect ranges(split([Level { ..level, threshold: 2.0 }])) == [(0, 8), (8, 12)]
}

test "more sections than dips gives slivers, unless there's a minimum size" {
  expect ranges(split([exactly(4)])) == [(0, 3), (3, 8), (8, 9), (9, 12)]
  expect ranges(split([exactly(4, min_size: 2)])) == [(0, 3), (3, 6), (6, 8), (8, 12)]
}

test "a finer level counts each section's children, and can move a coarser break" {
  loose = split([exactly(2), exactly(2, min_size: 2)])
  expect ranges(loose) == [(0, 8), (8, 12)]
  expect ranges(loose, 1) == [(0, 3), (3, 8), (8, 10), (10, 12)]

  tight = split([exactly(2), exactly(2, min_size: 3)])
  expect ranges(tight) == [(0, 6), (6, 12)]
  expect ranges(tight, 1) == [(0, 3), (3, 6), (6, 9), (9, 12)]
}

test "counts change no gap" {
  gaps = split([exactly(each(1, 4))]).gaps
  expect gaps == split([Level {}]).gaps
  expect gaps.filter(gap => gap.strength > 0.0).map(gap => (gap.unit, gap.strength))
    == [(3, 0.521749194), (8, 0.559016994)]
}

test "a finer level's counts are blamed for the units that coarsest sections can't reach" {
  expect split([exactly(2), exactly(5, min_size: 1, max_size: 1)]) fails Obstruction {
    cause: :section_count,
    level: 1,
    start: 10,
    end: 12,
    size: 2,
    nearest_below: none,
    nearest_above: none,
  }
}

test "sizes that can't be met are blamed before counts" {
  expect split([exactly(3, min_size: 5, max_size: 5)]) fails Obstruction {
    cause: :leftover,
    level: 0,
    start: 10,
    end: 12,
    size: 2,
    nearest_below: none,
    nearest_above: none,
  }
}

test "counts that make no sense are refused, even with no units" {
  text = each(three_subjects, "")
  expect split(
    [Level {}, Level { min_sections: each(0, -1) }],
    text,
  ) fails InvalidInput.fewest_below_one(1)
  expect split(
    [Level { min_sections: 3, max_sections: each(2, -1) }],
    text,
  ) fails InvalidInput.most_below_fewest(0)
}

test "no units have no sections, whatever the counts" {
  expect split([exactly(3)], "").sections.is_empty()
}

test "blanks don't make up the number" {
  expect ranges(split([exactly(3)], "a a a _ _ b b b")) == [(0, 3), (3, 6), (6, 8)]
  expect ranges(split([exactly(2), exactly(2)], "a _ _ _ b b b"), 1)
    == [(0, 4), (4, 5), (5, 6), (6, 7)]
}

test "a section may be blank if its level's fewest is 1" {
  expect ranges(split([Level { max_size: 2, max_sections: 3 }], "a a _ _ b b"))
    == [(0, 2), (2, 4), (4, 6)]
}

// Returns the numbers below and above that are offered when the coarsest level's counts are blamed.
fn offers(levels: List<Level>, text: Str = three_subjects) -> (Size?, Size?) {
  _ = split(levels, text) catch Obstruction(found) {
    count = text.words().count()
    expect (found.cause, found.level) == (:section_count, 0)
    expect (found.start, found.end, found.size) == (0, count, count)
    return (found.nearest_below, found.nearest_above)
  }

  panic("the counts weren't refused")
}

test "the nearest numbers that would work are offered" {
  expect offers([exactly(7)], "a a a _ _ b b b") == (6, none)
  expect offers([exactly(2, max_size: 5)]) == (none, 3)
  expect offers([exactly(3), exactly(2, min_size: 3)]) == (2, none)
  expect offers([exactly(Int.max_value())]) == (12, none)
}

test "an offer goes by the rule on blanks for exactly that many" {
  expect offers([exactly(3)], "_ _ _ _") == (1, none)
  expect offers([Level { max_size: 2, max_sections: 2 }], "a a _ _ b b") == (none, 4)
}
