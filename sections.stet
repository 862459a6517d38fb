// Splits a sequence of units, such as sentences, into nested sections where the subject changes.
//
// Units are numbered from 0, and a break has the number of the unit that follows it.

pub module

part invalid_input, promises

import ./blame
import ./features { Curves, Features }
import ./limits
import ./moves
import ./obstructions
import ./outline
import ./places
import ./results
import ./rules { Input }
import ./stranded { Units }
import ./valleys

pub type Level = limits.Level
pub type Gap = results.Gap
pub type Section = results.Section
pub type Obstruction = obstructions.Obstruction
pub type Cause = obstructions.Cause

// A unit's size is in whatever the limits count, such as words, tokens or seconds.
pub data TermUnit { counts: Map<Text, Int>, size: Size }
pub data VectorUnit { vector: List<F64>, size: Size }

// A blank unit, such as a filler, says nothing about the subject.
pub fn TermUnit.is_blank(self) -> Bool { not @counts.any((_, count) => count > 0) }
pub fn VectorUnit.is_blank(self) -> Bool { @vector.all(number => number == 0.0) }

pub data Options {
  // From the coarsest to the finest.
  levels: List<Level> = [Level {}],
  // No section starts at one of these units, unless it's the first.
  forbidden_breaks: List<Int> = [],
  // Each of these units starts a section at every level. It mustn't be a forbidden break too.
  headings: List<Int> = [],
  // How many nonblank units are compared on each side of a gap.
  window: Size = 3,
  // How many gaps on each side are averaged into a gap's similarity, once blanks are removed.
  smoothing: Size = 1,
}

// `sections` is the coarsest level. `gaps` has every gap in order, which helps to set thresholds.
pub data Outline { sections: List<Section>, gaps: List<Gap> }

// Splits units that are given as term counts. Fails with an Obstruction if no division meets the
// sizes, counts and headings.
pub fn split_terms(units: [TermUnit], options: Options = Options {}) -> Outline
    fails InvalidInput | Obstruction {
  spec sizes = units.map(unit => unit.size)
  spec is_blank = units.map(unit => unit.is_blank())
  claim if succeeds { is_outline(result, sizes, is_blank, options) }
  claim if succeeds { has_strongest_breaks(result, sizes, is_blank, options) }
  claim if succeeds { has_gap_strengths(result, units.size, options) }
  claim if succeeds { has_dip_strengths(result.gaps, is_blank, options) }
  claim if fails Obstruction(found) { is_obstruction(found, sizes, is_blank, options) }
  claim (fails InvalidInput) == not (are_counts(units) and is_valid(sizes, options))
  claim if fails InvalidInput(fault) {
    is_count_fault(fault, units) or is_fault(fault, sizes, options)
  }

  // The exceptions check a score's range, a total over billions of breaks, and the stack.
  claim never panics except [
    valleys.to_score,
    valleys.climbs,
    breaks.Merit.with_break,
    "deep recursion",
  ]
  claim terminates

  for index, unit in units {
    if unit.counts.any((_, count) => count < 0) { fail InvalidInput.negative_count(index) }
  }

  split(
    Features.of_terms(units.map(unit => unit.counts)),
    units.map(unit => unit.size),
    units.map(unit => unit.is_blank()),
    options,
  )
}

// Splits units that are given as vectors, such as embeddings. Fails with an Obstruction if no
// division meets the sizes, counts and headings.
pub fn split_vectors(units: [VectorUnit], options: Options = Options {}) -> Outline
    fails InvalidInput | Obstruction {
  spec sizes = units.map(unit => unit.size)
  spec is_blank = units.map(unit => unit.is_blank())
  claim if succeeds { is_outline(result, sizes, is_blank, options) }
  claim if succeeds { has_strongest_breaks(result, sizes, is_blank, options) }
  claim if succeeds { has_gap_strengths(result, units.size, options) }
  claim if succeeds { has_dip_strengths(result.gaps, is_blank, options) }
  claim if fails Obstruction(found) { is_obstruction(found, sizes, is_blank, options) }
  claim (fails InvalidInput) == not (are_vectors(units) and is_valid(sizes, options))
  claim if fails InvalidInput(fault) {
    is_vector_fault(fault, units) or is_fault(fault, sizes, options)
  }

  // The exceptions check a score's range, a total over billions of breaks, and the stack.
  claim never panics except [
    valleys.to_score,
    valleys.climbs,
    breaks.Merit.with_break,
    "deep recursion",
  ]
  claim terminates

  for index, unit in units {
    if unit.vector.size != units[0].vector.size { fail InvalidInput.different_length(index) }
    if not unit.vector.all(number => number.is_finite()) { fail InvalidInput.not_finite(index) }
  }

  split(
    Features.of_vectors(units.map(unit => unit.vector[..])),
    units.map(unit => unit.size),
    units.map(unit => unit.is_blank()),
    options,
  )
}

// Returns all the sections of one level, in order. Level 0 is the coarsest, and there are none past
// the finest.
pub fn Outline.at_level(self, level: Size) -> List<Section> {
  claim identical(result, rules.descend(@sections, level))
  claim every sizes: List<Size> {
    every is_blank: List<Bool> {
      every options: Options {
        if is_outline(self, sizes, is_blank, options) {
          is_level(result, level, sizes, is_blank, options)
        }
      }
    }
  } by {
    rules.descendants_divide(@sections, input_of(sizes, is_blank, options), options.levels, level)
  }

  var sections = @sections
  for depth in 0..level {
    if sections.is_empty() {
      prove every deeper in depth..level + 1 { rules.descend(@sections, deeper).size == 0 }
      break
    }

    sections = sections.flat_map(section => section.children)
  }

  sections
}

fn split(features: Features, sizes: [Size], is_blank: [Bool], options: Options) -> Outline {
  proved require features.unit_count() == sizes.size and is_blank.size == sizes.size
  claim if succeeds { is_outline(result, sizes, is_blank, options) }
  claim if succeeds { has_strongest_breaks(result, sizes, is_blank, options) }
  claim if succeeds { has_gap_strengths(result, sizes.size, options) }
  claim if succeeds { has_dip_strengths(result.gaps, is_blank, options) }
  claim if fails Obstruction(found) { is_obstruction(found, sizes, is_blank, options) }
  claim (fails InvalidInput) == not is_valid(sizes, options)
  claim if fails InvalidInput(fault) { is_fault(fault, sizes, options) }

  check(sizes, options)
  if sizes.is_empty() { return Outline { sections: [], gaps: [] } }

  is_allowed = allowed_gaps(sizes.size, options.forbidden_breaks)
  is_heading = heading_gaps(sizes.size, options.headings)
  Curves { smoothed: curve, unsmoothed } = features.curves(options.window, options.smoothing)
  may_dip = dip_gaps(is_allowed, is_heading, is_blank)
  depths = valleys.depths(curve, may_dip)
  strengths = moves.move_dips(depths, unsmoothed, may_dip, is_blank)
  gaps = List.filled_by(curve.size, gap => Gap {
    unit: gap + 1,
    similarity: valleys.to_float(curve[gap]),
    unsmoothed_similarity: valleys.to_float(unsmoothed[gap]),
    strength: valleys.to_float(strengths[gap]),
  })

  prove gaps.map(gap => valleys.billionths(gap.similarity)) == curve
  prove gaps.map(gap => valleys.billionths(gap.unsmoothed_similarity)) == unsmoothed
  prove gaps_that_may_dip(gaps, is_blank, options) == may_dip
  prove are_dip_depths(depths, gaps, is_blank, options)
    and has_moved_dips(gaps, depths, is_blank, options)

  candidates = places.list_places(sizes, is_blank, is_allowed, is_heading, curve, strengths)
  spec input = input_of(sizes, is_blank, options)
  prove every unit in options.headings {
    if 0 < unit < sizes.size { is_heading[unit - 1] }
  }

  sections = outline.build(candidates, gaps, options.levels, features, proof_only(input)) else {
    prove every other: Outline { not is_outline(other, sizes, is_blank, options) } by {
      rules.no_division_is_overlooked(
        other.sections,
        0,
        sizes.size,
        input,
        options.levels,
        0,
        limits.quota_at(options.levels, 0),
      )
    }

    units = Units { sizes, is_blank, is_heading }
    fail blame.find_obstruction(candidates, units, options.levels, proof_only(input))
  }

  Outline { sections, gaps }
}

// In both of these, item i is for the gap after unit i.
fn allowed_gaps(unit_count: Size, forbidden_breaks: [Int]) -> List<Bool> {
  require unit_count > 0
  claim result.size == unit_count - 1
  claim every gap, is_allowed in result { is_allowed == not forbidden_breaks.has(gap + 1) }

  forbidden = Set.of(forbidden_breaks)
  List.filled_by(unit_count - 1, gap => not forbidden.has(gap + 1))
}

fn heading_gaps(unit_count: Size, headings: [Int]) -> List<Bool> {
  require unit_count > 0
  claim result.size == unit_count - 1
  claim every gap, is_heading in result { is_heading == headings.has(gap + 1) }

  var is_heading = List.filled(unit_count - 1, false)
  for unit in headings {
    if 0 < unit < unit_count { is_heading[unit - 1] = true }
  }

  is_heading
}

// Says which gaps may have a dip's strength. A gap leaves it to a heading if only blanks lie
// between them. Otherwise a filler before a heading would turn its one break into two.
fn dip_gaps(is_allowed: [Bool], is_heading: [Bool], is_blank: [Bool]) -> List<Bool> {
  require is_heading.size == is_allowed.size and is_blank.size == is_allowed.size + 1
  claim result.size == is_allowed.size
  claim every gap, may in result {
    may
      == (is_allowed[gap]
        and (is_heading[gap] or not leads_to_heading(gap + 1, is_heading, is_blank)))
  }

  var may_dip = copy is_allowed, is_before_heading = false
  for gap in reverse 0..is_allowed.size {
    invariant is_before_heading == leads_to_heading(gap, is_heading, is_blank)

    if is_before_heading and not is_heading[gap] { may_dip[gap] = false }
    is_before_heading = is_blank[gap] and (is_heading[gap] or is_before_heading)
  }

  may_dip
}

// Whether the units from this one up to some later heading are all blank.
spec fn leads_to_heading(unit: Int, is_heading: [Bool], is_blank: [Bool]) -> Bool {
  0 <= unit and is_blank.size == is_heading.size + 1 and any heading in unit + 1..is_blank.size {
    is_heading[heading - 1] and every at in unit..heading { is_blank[at] }
  }
}
