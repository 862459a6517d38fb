// A dip's strength moves to a neighboring gap that's less alike before smoothing.

import random
import sections { Gap }
import ./helpers { ranges, strengths }
import ./letters { split }

const long_sentence = "a a a a a a3 b b b b b b"
const with_blanks = "a a a a a a3 _ _ b _ b b b b b"

test "a long sentence doesn't move the break" {
  found = split(long_sentence)
  expect ranges(found) == [(0, 6), (6, 12)]
  expect found.gaps[5..7] == [
    Gap { unit: 6, similarity: 0.26864648, unsmoothed_similarity: 0.0, strength: 0.740057138 },
    Gap { unit: 7, similarity: 0.259942862, unsmoothed_similarity: 0.242535625, strength: 0.0 },
  ]

  expect split(long_sentence, headings: [6]) == found
  expect ranges(split("a a a a a a b3 b b b b b")) == [(0, 6), (6, 12)]
}

test "strength doesn't move to a forbidden break" {
  found = split(long_sentence, forbidden_breaks: [6])
  expect ranges(found) == [(0, 7), (7, 12)] and strengths(found) == [(7, 0.740057138)]
}

test "among blanks, strength lands on the first heading, or else the first allowed gap" {
  plain = split(with_blanks)
  expect ranges(plain) == [(0, 6), (6, 15)] and strengths(plain) == [(6, 0.740057138)]

  headed = split(with_blanks, headings: [8])
  expect ranges(headed) == [(0, 8), (8, 15)] and strengths(headed) == [(8, 0.740057138)]

  expect strengths(split(with_blanks, headings: [8, 7])) == [(7, 0.740057138)]
  expect strengths(split(with_blanks, forbidden_breaks: [6])) == [(7, 0.740057138)]
  expect strengths(split(with_blanks, forbidden_breaks: [6, 7, 8])) == [(9, 0.740057138)]
}

test "of two equal neighbors, the earlier gets the strength" {
  found = split("a a a a a a b b c c c c c c")
  expect ranges(found) == [(0, 6), (6, 14)] and strengths(found) == [(6, 0.9)]
}

test "strength stays if no neighbor is strictly lower" {
  expect ranges(split("a a a a a a b b a a a a a a")) == [(0, 5), (5, 9), (9, 14)]
}

test "a heading doesn't keep the strength from moving on" {
  found = split(long_sentence, headings: [7])
  expect ranges(found) == [(0, 6), (6, 7), (7, 12)] and strengths(found) == [(6, 0.740057138)]
}

test "unrelated lines at either end make no dip" {
  expect strengths(split(each("p q r s t u a a a a a a", "a a a a a a p q r s t u"))).is_empty()
}

test "clean changes of subject are found exactly, however long the sentences are" (seed: u32) {
  var rng = random.new(seed), text = "", starts = List<Int>()
  blank_chance = each(0.0, 0.3)
  for subject in ["a", "b", "c", "d", "e"] {
    starts.push(text.words().count())
    for _ in 0..rng.between(6, 12) {
      while rng.chance(blank_chance) { text += "_ " }
      text += "{subject}{rng.between(2, 20)} "
    }
  }

  expect ranges(split(text)).map(range => range.0) == starts
}
