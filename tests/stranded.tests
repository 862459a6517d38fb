// Blanks that can't share a section with a nonblank unit are named when they defeat a count.

import sections { Level, Obstruction }
import ./helpers { exactly, ranges, refusal }
import ./letters { blamed, split }

const two = exactly(2)
const several = Level { min_sections: 2 }
const silence = "a a a _ _ _ _ _ _ _ b b b"

test "blanks that headings cut off are named" {
  expect refusal(() => split("_ a a a b b b", [two], headings: [1]))
    == blamed(:only_blanks, 0, 0, 1)
  expect refusal(() => split("a a a _ _ b b b _", [several], headings: [3, 5, 8]))
    == blamed(:only_blanks, 0, 3, 5)
  expect refusal(() => split("a a a b b b _", [Level {}, several], headings: [6]))
    == blamed(:only_blanks, 1, 6, 7)
}

test "blanks that are too far from a nonblank unit are named, whatever breaks are forbidden" {
  levels: List<Level> = [Level { ..several, max_size: 4 }]
  expect refusal(() => split(silence, levels)) == blamed(:only_blanks, 0, 6, 7)
  expect refusal(() => split(silence, levels, forbidden_breaks: [2, 6, 7]))
    == blamed(:only_blanks, 0, 6, 7)
}

test "a run of stranded blanks goes on past a heading" {
  expect refusal(() => split("a _ _ b", [several], headings: [1, 2, 3]))
    == blamed(:only_blanks, 0, 1, 3)
}

test "the coarsest level is named that has a stranded blank, going by its own maximum" {
  finer = Level { ..several, max_size: 3 }
  expect refusal(() => split(silence, [several, finer])) == blamed(:only_blanks, 1, 5, 8)
  expect refusal(() => split("{silence} _", [several, finer], headings: [13]))
    == blamed(:only_blanks, 0, 13, 14)
}

test "the sentence says why the blanks are in the way" {
  found = refusal(() => split("_ a a a b b b", [two], headings: [1]))
  expect "{found}"
    == "no division meets the limits of level 0: units 0..1 (size 1) are blank, and can't share a section with a nonblank unit"
}

test "an input that's all blank still fails for its counts" {
  expect refusal(() => split("_ _ _", [two])) == blamed(:section_count, 0, 0, 3, below: 1)
}

test "sizes are blamed before stranded blanks" {
  expect refusal(() => split("_ a a a b b b", [Level { ..two, min_size: 2 }], headings: [1])).cause
    == :leftover
}

test "a stranded blank is a section if its level's fewest is 1" {
  expect ranges(split("_ a a a b b b", [Level { max_sections: 2 }], headings: [1]))
    == [(0, 1), (1, 7)]
}

test "stranding goes by size" {
  text = "a a _ _ b b"
  sizes: List<Size> = [1, 3, 2, 2, 3, 1]
  expect refusal(() => split(text, [Level { ..several, max_size: 4 }], sizes: sizes))
    == Obstruction { cause: :only_blanks, level: 0, start: 2, end: 4, size: 4 }
  expect ranges(split(text, [Level { ..several, max_size: 5 }], sizes: sizes))
    == [(0, 1), (1, 3), (3, 5), (5, 6)]
}

test "blanks can defeat a count with none stranded" {
  expect refusal(() => split("_ _ a _ _ b _ _", [Level { ..several, max_size: 3 }]))
    == blamed(:section_count, 0, 0, 8)
}
