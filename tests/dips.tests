// A dip's strength moves to a neighboring gap that's less alike before smoothing.

import random
import sections { Gap, Level }
import ./helpers { ranges, strengths }
import ./letters { split }

const long_sentence = "a a a a a a3 b b b b b b"
const with_blanks = "a a a a a a3 _ _ b _ b b b b b"

test "a long sentence doesn't move the break" {
  found = split(long_sentence)
  expect ranges(found) == [(0, 6), (6, 12)]
  expect found.gaps[5..7] == [
    Gap { unit: 6, similarity: 0.26864648, unsmoothed_similarity: 0.0, strength: 0.740057138 },
    Gap { unit: 7, similarity: 0.259942862, unsmoothed_similarity: 0.242535625, strength: 0.0 },
  ]

  expect split(long_sentence, headings: [6]) == found
  expect ranges(split("a a a a a a b3 b b b b b")) == [(0, 6), (6, 12)]
}

test "strength doesn't move to a forbidden break" {
  found = split(long_sentence, forbidden_breaks: [6])
  expect ranges(found) == [(0, 7), (7, 12)] and strengths(found) == [(7, 0.740057138)]
}

test "among blanks, strength lands on the first heading, or else the first allowed gap" {
  plain = split(with_blanks)
  expect ranges(plain) == [(0, 6), (6, 15)] and strengths(plain) == [(6, 0.740057138)]

  headed = split(with_blanks, headings: [8])
  expect ranges(headed) == [(0, 8), (8, 15)] and strengths(headed) == [(8, 0.740057138)]

  expect strengths(split(with_blanks, headings: [8, 7])) == [(7, 0.740057138)]
  expect strengths(split(with_blanks, forbidden_breaks: [6])) == [(7, 0.740057138)]
  expect strengths(split(with_blanks, forbidden_breaks: [6, 7, 8])) == [(9, 0.740057138)]
}

test "of two equal neighbors, the earlier gets the strength" {
  found = split("a a a a a a b b c c c c c c")
  expect ranges(found) == [(0, 6), (6, 14)] and strengths(found) == [(6, 0.9)]
}

test "strength stays if no neighbor is strictly lower" {
  expect ranges(split("a a a a a a b b a a a a a a")) == [(0, 5), (5, 9), (9, 14)]
}

test "a heading doesn't keep the strength from moving on" {
  found = split(long_sentence, headings: [7])
  expect ranges(found) == [(0, 6), (6, 7), (7, 12)] and strengths(found) == [(6, 0.740057138)]
}

test "unrelated lines at either end make no dip" {
  expect strengths(split(each("p q r s t u a a a a a a", "a a a a a a p q r s t u"))).is_empty()
}

test "clean changes of subject are found exactly, however long the sentences are" (seed: u32) {
  var rng = random.new(seed), text = "", starts = List<Int>()
  blank_chance = each(0.0, 0.3)
  for subject in ["a", "b", "c", "d", "e"] {
    starts.push(text.words().count())
    for _ in 0..rng.between(6, 12) {
      while rng.chance(blank_chance) { text += "_ " }
      text += "{subject}{rng.between(2, 20)} "
    }
  }

  expect ranges(split(text)).map(range => range.0) == starts
}

test "of two lower neighbors, the lower gets the strength" {
  found = split("a a3 b a b b")
  expect found.gaps[1..4].map(gap => gap.unsmoothed_similarity)
    == [0.447213595, 0.650791373, 0.242535625]
  expect ranges(found) == [(0, 4), (4, 6)] and strengths(found) == [(4, 0.17929701)]
}

test "a gap that gets two dips keeps the stronger" {
  text = "a a3 b a b a b a b a3"
  expect strengths(split(text, forbidden_breaks: [2])) == [(4, 0.010288288)]

  // With nowhere to move to, both dips show.
  expect strengths(split(text, forbidden_breaks: [2, 4, 6])) == [(3, 0.010288288), (5, 0.006744609)]
}

test "the first gap takes no strength, even if it's less alike" {
  found = split("a3 b a b b", forbidden_breaks: [3])
  expect found.gaps[..2].map(gap => gap.unsmoothed_similarity) == [0.447213595, 0.707106781]
  expect strengths(found) == [(2, 0.007853961)]
}

test "a break has to beat the threshold" {
  text = "a a a b b b"
  expect strengths(split(text)) == [(3, 0.521749194)]
  expect ranges(split(text, [Level { threshold: 0.521749194 }])) == [(0, 6)]
  expect ranges(split(text, [Level { threshold: 0.521749193 }])) == [(0, 3), (3, 6)]
}
