// Splits a sequence of units, such as sentences, into nested sections where the subject changes.
//
// Units are numbered from 0, and a break has the number of the unit that follows it.

pub module

part invalid_input, promises, proofs/sections

import ./features { Features }
import ./gaps { follow_dips, score_gaps }
import ./limits
import ./obstructions
import ./outline
import ./results
import ./rules { Input }
import ./units { list_units }
import ./valleys

pub type Level = limits.Level
pub type Gap = results.Gap
pub type Section = results.Section
pub type Obstruction = obstructions.Obstruction
pub type Cause = obstructions.Cause

// A unit's size is in whatever the limits count, such as words, tokens or seconds.
pub data TermUnit { counts: Map<Text, Int>, size: Size }
pub data VectorUnit { vector: List<F64>, size: Size }

// A blank unit, such as a filler, says nothing about the subject. These two alone decide which
// units are blank.
pub fn TermUnit.is_blank(self) -> Bool { not @counts.any((_, count) => count > 0) }
pub fn VectorUnit.is_blank(self) -> Bool { @vector.all(number => number == 0.0) }

pub data Options {
  // From the coarsest to the finest.
  levels: List<Level> = [Level {}],
  // No section starts at one of these units, unless it's the first.
  forbidden_breaks: List<Int> = [],
  // Each of these units starts a section at every level. It mustn't be a forbidden break too.
  headings: List<Int> = [],
  // How many nonblank units are compared on each side of a gap.
  window: Size = 3,
  // How many gaps on each side are averaged into a gap's similarity, once blanks are removed.
  smoothing: Size = 1,
}

// `sections` is the coarsest level. `gaps` has every gap in order, which helps to set thresholds.
pub data Outline { sections: List<Section>, gaps: List<Gap> }

// Splits units that are given as term counts. Fails with an Obstruction if no division meets the
// sizes, counts and headings.
pub fn split_terms(units: [TermUnit], options: Options = Options {}) -> Outline
    fails InvalidInput | Obstruction {
  spec sizes = units.map(unit => unit.size)
  spec is_blank = units.map(unit => unit.is_blank())
  claim if succeeds { is_outline(result, sizes, is_blank, options) }
  claim if succeeds { has_strongest_breaks(result, sizes, is_blank, options) }
  claim if succeeds { has_gap_strengths(result, units.size, options) }
  claim if succeeds { has_dip_strengths(result.gaps, is_blank, options) }
  claim if fails Obstruction(found) { is_obstruction(found, sizes, is_blank, options) }
  claim (fails InvalidInput) == not (are_counts(units) and is_valid(sizes, options))
  claim if fails InvalidInput(fault) {
    is_count_fault(fault, units) or is_fault(fault, sizes, options)
  }

  // The exceptions check a score's range, a total over billions of breaks, and the stack.
  claim never panics except [
    valleys.to_score,
    valleys.climbs,
    breaks.Merit.with_break,
    "deep recursion",
  ]
  claim terminates

  for index, unit in units {
    if unit.counts.any((_, count) => count < 0) { fail InvalidInput.negative_count(index) }
  }

  split(
    Features.of_terms(units.map(unit => unit.counts)),
    units.map(unit => unit.size),
    units.map(unit => unit.is_blank()),
    options,
  )
}

// Splits units that are given as vectors, such as embeddings. Fails with an Obstruction if no
// division meets the sizes, counts and headings.
pub fn split_vectors(units: [VectorUnit], options: Options = Options {}) -> Outline
    fails InvalidInput | Obstruction {
  spec sizes = units.map(unit => unit.size)
  spec is_blank = units.map(unit => unit.is_blank())
  claim if succeeds { is_outline(result, sizes, is_blank, options) }
  claim if succeeds { has_strongest_breaks(result, sizes, is_blank, options) }
  claim if succeeds { has_gap_strengths(result, units.size, options) }
  claim if succeeds { has_dip_strengths(result.gaps, is_blank, options) }
  claim if fails Obstruction(found) { is_obstruction(found, sizes, is_blank, options) }
  claim (fails InvalidInput) == not (are_vectors(units) and is_valid(sizes, options))
  claim if fails InvalidInput(fault) {
    is_vector_fault(fault, units) or is_fault(fault, sizes, options)
  }

  // The exceptions check a score's range, a total over billions of breaks, and the stack.
  claim never panics except [
    valleys.to_score,
    valleys.climbs,
    breaks.Merit.with_break,
    "deep recursion",
  ]
  claim terminates

  for index, unit in units {
    if unit.vector.size != units[0].vector.size { fail InvalidInput.different_length(index) }
    if not unit.vector.all(number => number.is_finite()) { fail InvalidInput.not_finite(index) }
  }

  split(
    Features.of_vectors(units.map(unit => unit.vector[..])),
    units.map(unit => unit.size),
    units.map(unit => unit.is_blank()),
    options,
  )
}

// Returns all the sections of one level, in order. Level 0 is the coarsest, and there are none past
// the finest.
pub fn Outline.at_level(self, level: Size) -> List<Section> {
  claim identical(result, rules.descend(@sections, level))
  claim every sizes: List<Size> {
    every is_blank: List<Bool> {
      every options: Options {
        if is_outline(self, sizes, is_blank, options) {
          is_level(result, level, sizes, is_blank, options)
        }
      }
    }
  } by {
    rules.descendants_divide(@sections, input_of(sizes, is_blank, options), options.levels, level)
  }

  var sections = @sections
  for depth in 0..level {
    if sections.is_empty() {
      prove every deeper in depth..level + 1 { rules.descend(@sections, deeper).size == 0 }
      break
    }

    sections = sections.flat_map(section => section.children)
  }

  sections
}

fn split(features: Features, sizes: [Size], is_blank: [Bool], options: Options) -> Outline {
  proved require features.unit_count() == sizes.size and is_blank.size == sizes.size
  claim if succeeds { is_outline(result, sizes, is_blank, options) }
  claim if succeeds { has_strongest_breaks(result, sizes, is_blank, options) }
  claim if succeeds { has_gap_strengths(result, sizes.size, options) }
  claim if succeeds { has_dip_strengths(result.gaps, is_blank, options) }
  claim if fails Obstruction(found) { is_obstruction(found, sizes, is_blank, options) }
  claim (fails InvalidInput) == not is_valid(sizes, options)
  claim if fails InvalidInput(fault) { is_fault(fault, sizes, options) }

  check(sizes, options)
  if sizes.is_empty() { return Outline { sections: [], gaps: [] } }

  spec input = input_of(sizes, is_blank, options)
  units = list_units(sizes, is_blank, options.forbidden_breaks, options.headings)
  gaps =
    score_gaps(features.curves(units, options.window, options.smoothing), units, proof_only(input))
  proof no_outline_is_overlooked(sizes, is_blank, options)
  sections = outline.build(units, gaps, options.levels, features, proof_only(input))
  Outline { sections, gaps }
}
