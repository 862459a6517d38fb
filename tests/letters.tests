// Short inputs for other tests, written as letters.

import sections { Options, Outline, TermUnit, VectorUnit, split_terms, split_vectors }

pub type Form = terms | vectors

// Splits units of size 1, where `a`, `b` and `c` have that one term and `_` is blank.
pub fn Form.split(self, text: Str, options: Options = Options {}) -> Outline {
  match self {
    :terms => split_terms(text.words().map(term_unit), options)
    :vectors => split_vectors(text.words().map(vector_unit), options)
  }
}

fn term_unit(word: Str) -> TermUnit {
  var counts = Map<Text, Int>()
  if word != "_" { counts.increment(word) }
  TermUnit { counts, size: 1 }
}

fn vector_unit(word: Str) -> VectorUnit {
  VectorUnit { vector: ["a", "b", "c"].map(term => if term == word { 1.0 } else { 0.0 }), size: 1 }
}

pub fn ranges(found: Outline, level: Size = 0) -> List<(Int, Int)> {
  found.at_level(level).map(section => (section.start, section.end))
}
