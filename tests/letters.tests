// Short inputs for other tests, written as letters.

import sections { Options, Outline, TermUnit, VectorUnit, split_terms, split_vectors }

pub type Form = terms | vectors

// Splits units of size 1. A letter has that one term, `a3` has it three times, and `_` is blank.
pub fn Form.split(self, text: Str, options: Options = Options {}) -> Outline {
  match self {
    :terms => split_terms(text.words().map(term_unit), options)
    :vectors => split_vectors(text.words().map(vector_unit), options)
  }
}

fn times(word: Str) -> Int { word[1..].to_int() else 1 }

fn term_unit(word: Str) -> TermUnit {
  var counts = Map<Text, Int>()
  if word != "_" { counts[word[..1]] = times(word) }
  TermUnit { counts, size: 1 }
}

fn vector_unit(word: Str) -> VectorUnit {
  var vector = List.filled(26, 0.0)
  if word != "_" { vector[word[0] - 'a'] = F64(times(word)) }
  VectorUnit { vector, size: 1 }
}

pub fn ranges(found: Outline, level: Size = 0) -> List<(Int, Int)> {
  found.at_level(level).map(section => (section.start, section.end))
}
