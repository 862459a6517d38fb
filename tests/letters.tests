// Short inputs for other tests, written as letters.

import sections {
  Cause, Level, Obstruction, Options, Outline, TermUnit, VectorUnit, split_terms, split_vectors,
}

pub const three_subjects = "a a a b b b b b c c c c"

pub type Form = terms | vectors

// A letter has that one term, `a3` has it three times, and `_` is blank. Sizes are 1 unless given.
// The test is run with term counts, and again with vectors.
pub fn split(
  text: Str,
  levels: List<Level> = [Level {}],
  headings: List<Int> = [],
  forbidden_breaks: List<Int> = [],
  sizes: List<Size> = [],
) -> Outline {
  options = Options { levels, headings, forbidden_breaks }
  words = text.words().list()
  units = List.filled_by(words.size, at => (words[at], sizes.get(at) else 1))
  match each(Form.all) {
    :terms => split_terms(units.map(((word, size)) => term_unit(word, size)), options)
    :vectors => split_vectors(units.map(((word, size)) => vector_unit(word, size)), options)
  }
}

// The obstruction that blames these units, if each has a size of 1.
pub fn blamed(
  cause: Cause,
  level: Size,
  start: Size,
  end: Size,
  below: Size? = none,
  above: Size? = none,
) -> Obstruction {
  Obstruction {
    cause,
    level,
    start,
    end,
    size: end - start,
    nearest_below: below,
    nearest_above: above,
  }
}

fn times(word: Str) -> Int { word[1..].to_int() else 1 }

fn term_unit(word: Str, size: Size) -> TermUnit {
  var counts = Map<Text, Int>()
  if word != "_" { counts[word[..1]] = times(word) }
  TermUnit { counts, size }
}

fn vector_unit(word: Str, size: Size) -> VectorUnit {
  var vector = List.filled(26, 0.0)
  if word != "_" { vector[word[0] - 'a'] = F64(times(word)) }
  VectorUnit { vector, size }
}
