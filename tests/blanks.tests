// Blank units, such as fillers in a transcript, say nothing about where the subject changes.

import sections { Level, Options, Outline, TermUnit, VectorUnit, split_terms, split_vectors }

type Form = terms | vectors

// Splits units of size 1, where `a` and `b` have that one term and `_` is blank.
fn Form.split(self, text: Str, options: Options = Options {}) -> Outline {
  match self {
    :terms => split_terms(text.words().map(term_unit), options)
    :vectors => split_vectors(text.words().map(vector_unit), options)
  }
}

fn term_unit(word: Str) -> TermUnit {
  var counts = Map<Text, Int>()
  if word != "_" { counts.increment(word) }
  TermUnit { counts, size: 1 }
}

fn vector_unit(word: Str) -> VectorUnit {
  VectorUnit { vector: ["a", "b"].map(term => if term == word { 1.0 } else { 0.0 }), size: 1 }
}

fn ranges(found: Outline) -> List<(Int, Int)> {
  found.sections.map(section => (section.start, section.end))
}

fn break_strengths(found: Outline) -> List<F64> {
  found.sections.filter_map(section => section.strength)
}

fn similarities(found: Outline) -> List<F64> { found.gaps.map(gap => gap.similarity) }

fn strengths(found: Outline) -> List<F64> { found.gaps.map(gap => gap.strength) }

test "blanks at the ends don't weaken a break" {
  found = each(Form.all).split("_ a a a b b b _")
  expect ranges(found) == [(0, 4), (4, 8)]
  expect found.sections.map(section => section.representative) == [1, 4]
  expect break_strengths(found) == [0.521749194]
  expect similarities(found)
    == [0.745355992, 0.745355992, 0.447213595, 0.223606798, 0.447213595, 0.745355992, 0.745355992]
}

test "blanks in a shallow dip don't make a break" {
  found = each(Form.all).split("a a _ _ b b b b")
  expect ranges(found) == [(0, 8)]
  expect similarities(found)[1..4] == [0.223606798, 0.223606798, 0.223606798]
  expect strengths(found) == [0.0, 0.074535599, 0.0, 0.0, 0.0, 0.0, 0.0]
}

test "blanks in a deep dip don't deepen it, and the break comes before them" {
  form = each(Form.all)
  found = form.split("a a a _ _ b b b")
  expect ranges(found) == [(0, 3), (3, 8)] and break_strengths(found) == [0.521749194]

  strict = Options { levels: [Level { threshold: 0.6 }] }
  expect ranges(form.split("a a a _ _ b b b", strict)) == [(0, 8)]
}

test "the first allowed gap among blanks gets the strength" {
  found = each(Form.all).split("a a a _ _ b b b", Options { forbidden_breaks: [3] })
  expect ranges(found) == [(0, 4), (4, 8)] and break_strengths(found) == [0.521749194]
}

test "if every gap among blanks is forbidden, the dip goes to its lowest allowed gap" {
  found = each(Form.all).split("a a a _ _ b b b", Options { forbidden_breaks: [3, 4, 5] })
  expect ranges(found) == [(0, 2), (2, 8)] and break_strengths(found) == [0.298142397]
}

test "a blank counts toward a maximum, but doesn't attract the break" {
  found = each(Form.all).split("_ a a a a a a", Options { levels: [Level { max_size: 6 }] })
  expect similarities(found) == List.filled(6, 1.0)
  expect ranges(found) == [(0, 6), (6, 7)] and break_strengths(found) == [0.0]
}

test "with fewer than two nonblank units, every score is 0" {
  (text, representative) = each(("_ _ a _", 2), ("_ _ _ _", 0))
  found = each(Form.all).split(text)
  expect ranges(found) == [(0, 4)] and found.sections[0].representative == representative
  expect similarities(found) == [0.0, 0.0, 0.0] and strengths(found) == [0.0, 0.0, 0.0]
}

test "no other gap stands in for one that a size limit rules out" {
  found = each(Form.all).split("a a a a _ b b b b b", Options { levels: [Level { min_size: 5 }] })
  expect ranges(found) == [(0, 10)]
  expect similarities(found)[3..5] == [0.223606798, 0.223606798]
  expect strengths(found)[3..5] == [0.741202266, 0.0]
}
