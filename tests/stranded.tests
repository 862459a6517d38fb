// Blanks that can't share a section with a nonblank unit are named when they defeat a count.

import sections { Level, Obstruction, Options }
import ./letters { Form, ranges }

const two = Level { min_sections: 2, max_sections: 2 }
const several = Level { min_sections: 2 }
const silence = "a a a _ _ _ _ _ _ _ b b b"

fn refusal(text: Str, options: Options) -> Obstruction {
  _ = each(Form.all).split(text, options) catch Obstruction(found) { return found }
  panic("the call wasn't refused")
}

// Returns the level, start, end and size of the blanks that are blamed.
fn stranded(text: Str, options: Options) -> (Int, Int, Int, Int) {
  found = refusal(text, options)
  expect found.cause == :only_blanks
  expect found.nearest_below is none and found.nearest_above is none
  (found.level, found.start, found.end, found.size)
}

test "blanks that headings cut off are named" {
  expect stranded("_ a a a b b b", Options { levels: [two], headings: [1] }) == (0, 0, 1, 1)
  expect stranded("a a a _ _ b b b _", Options { levels: [several], headings: [3, 5, 8] })
    == (0, 3, 5, 2)
  expect stranded("a a a b b b _", Options { levels: [Level {}, several], headings: [6] })
    == (1, 6, 7, 1)
}

test "blanks that are too far from a nonblank unit are named, whatever breaks are forbidden" {
  levels: List<Level> = [Level { ..several, max_size: 4 }]
  expect stranded(silence, Options { levels }) == (0, 6, 7, 1)
  expect stranded(silence, Options { levels, forbidden_breaks: [2, 6, 7] }) == (0, 6, 7, 1)
}

test "a run of stranded blanks goes on past a heading" {
  expect stranded("a _ _ b", Options { levels: [several], headings: [1, 2, 3] }) == (0, 1, 3, 2)
}

test "the coarsest level is named that has a stranded blank, going by its own maximum" {
  finer = Level { ..several, max_size: 3 }
  expect stranded(silence, Options { levels: [several, finer] }) == (1, 5, 8, 3)
  expect stranded("{silence} _", Options { levels: [several, finer], headings: [13] })
    == (0, 13, 14, 1)
}

test "the sentence says why the blanks are in the way" {
  found = refusal("_ a a a b b b", Options { levels: [two], headings: [1] })
  expect "{found}"
    == "no division meets the limits of level 0: units 0..1 (size 1) are blank, and can't share a section with a nonblank unit"
}

test "an input that's all blank still fails for its counts" {
  expect refusal("_ _ _", Options { levels: [two] })
    == Obstruction { cause: :section_count, level: 0, start: 0, end: 3, size: 3, nearest_below: 1 }
}

test "sizes are blamed before stranded blanks" {
  options = Options { levels: [Level { ..two, min_size: 2 }], headings: [1] }
  expect refusal("_ a a a b b b", options).cause == :leftover
}

test "a stranded blank is a section if its level's fewest is 1" {
  options = Options { levels: [Level { max_sections: 2 }], headings: [1] }
  expect ranges(each(Form.all).split("_ a a a b b b", options)) == [(0, 1), (1, 7)]
}
