// Splits a sequence of units, such as sentences, into nested sections where the subject changes.
//
// Units are numbered from 0, and a break has the number of the unit that follows it.

pub module

import ./breaks
import ./features { Curves, Features }
import ./moves
import ./obstructions
import ./outline
import ./places
import ./rules { Input }
import ./stranded { Units }
import ./valleys

pub type Level = places.Level
pub type Gap = outline.Gap
pub type Section = outline.Section
pub type Obstruction = obstructions.Obstruction
pub type Cause = obstructions.Cause

// A unit's size is in whatever the limits count, such as words, tokens or seconds.
pub data TermUnit { counts: Map<Text, Int>, size: Size }
pub data VectorUnit { vector: List<F64>, size: Size }

// A blank unit, such as a filler, says nothing about the subject.
pub fn TermUnit.is_blank(self) -> Bool { not @counts.any((_, count) => count > 0) }
pub fn VectorUnit.is_blank(self) -> Bool { @vector.all(number => number == 0.0) }

pub data Options {
  // From the coarsest to the finest.
  levels: List<Level> = [Level {}],
  // No section starts at one of these units, unless it's the first.
  forbidden_breaks: List<Int> = [],
  // Each of these units starts a section at every level. It mustn't be a forbidden break too.
  headings: List<Int> = [],
  // How many nonblank units are compared on each side of a gap.
  window: Size = 3,
  // How many gaps on each side are averaged into a gap's similarity, once blanks are removed.
  smoothing: Size = 1,
}

// `sections` is the coarsest level. `gaps` has every gap in order, which helps to set thresholds.
pub data Outline { sections: List<Section>, gaps: List<Gap> }

// A case's number is the index of the level or the unit that's at fault, or the break or the
// heading itself.
pub type InvalidInput =
  | no_levels
  | zero_window
  | min_above_max(Size)
  | threshold_out_of_range(Size)
  | break_out_of_range(Int)
  | total_size_overflows
  | negative_count(Size)
  | different_length(Size)
  | not_finite(Size)
  | fewest_below_one(Size)
  | most_below_fewest(Size)
  | heading_out_of_range(Int)
  | forbidden_heading(Size)

pub InvalidInput is Shown {
  fn text(self) -> Text {
    match self {
      :no_levels => "there has to be at least one level"
      :zero_window => "the window has to be at least 1"
      :min_above_max(level) => "level {level} has a minimum size above its maximum"
      :threshold_out_of_range(level) => "level {level} has a threshold that isn't from 0 to 2"
      :break_out_of_range(unit) => "forbidden break {unit} is outside the input"
      :total_size_overflows => "the units' total size doesn't fit in an Int"
      :negative_count(unit) => "unit {unit} has a negative count"
      :different_length(unit) => "unit {unit} has a vector of a different length than the first"
      :not_finite(unit) => "unit {unit} has a number that isn't finite"
      :fewest_below_one(level) => "level {level} has a minimum number of sections below 1"
      :most_below_fewest(level) =>
        "level {level} has a maximum number of sections below its minimum"
      :heading_out_of_range(unit) => "heading {unit} is outside the input"
      :forbidden_heading(unit) => "heading {unit} is at a forbidden break"
    }
  }
}

// Splits units that are given as term counts. Fails with an Obstruction if no division meets the
// sizes, counts and headings.
pub fn split_terms(units: [TermUnit], options: Options = Options {}) -> Outline
    fails InvalidInput | Obstruction {
  spec sizes = units.map(unit => unit.size)
  spec is_blank = units.map(unit => unit.is_blank())
  claim if succeeds { is_outline(result, sizes, is_blank, options) }
  claim if succeeds { has_strongest_breaks(result, sizes, is_blank, options) }
  claim if succeeds { has_gap_strengths(result, units.size, options) }
  claim if succeeds { has_dip_strengths(result.gaps, is_blank, options) }
  claim if fails Obstruction(found) { is_obstruction(found, sizes, is_blank, options) }
  claim (fails InvalidInput) == not (are_counts(units) and is_valid(sizes, options))
  claim if fails InvalidInput(fault) {
    is_count_fault(fault, units) or is_fault(fault, sizes, options)
  }

  // The exceptions check a score's range, a total over billions of breaks, and the stack.
  claim never panics except [
    valleys.to_score,
    valleys.climbs,
    breaks.Merit.with_break,
    "deep recursion",
  ]
  claim terminates

  for index, unit in units {
    if unit.counts.any((_, count) => count < 0) { fail InvalidInput.negative_count(index) }
  }

  split(
    Features.of_terms(units.map(unit => unit.counts)),
    units.map(unit => unit.size),
    units.map(unit => unit.is_blank()),
    options,
  )
}

// Splits units that are given as vectors, such as embeddings. Fails with an Obstruction if no
// division meets the sizes, counts and headings.
pub fn split_vectors(units: [VectorUnit], options: Options = Options {}) -> Outline
    fails InvalidInput | Obstruction {
  spec sizes = units.map(unit => unit.size)
  spec is_blank = units.map(unit => unit.is_blank())
  claim if succeeds { is_outline(result, sizes, is_blank, options) }
  claim if succeeds { has_strongest_breaks(result, sizes, is_blank, options) }
  claim if succeeds { has_gap_strengths(result, units.size, options) }
  claim if succeeds { has_dip_strengths(result.gaps, is_blank, options) }
  claim if fails Obstruction(found) { is_obstruction(found, sizes, is_blank, options) }
  claim (fails InvalidInput) == not (are_vectors(units) and is_valid(sizes, options))
  claim if fails InvalidInput(fault) {
    is_vector_fault(fault, units) or is_fault(fault, sizes, options)
  }

  // The exceptions check a score's range, a total over billions of breaks, and the stack.
  claim never panics except [
    valleys.to_score,
    valleys.climbs,
    breaks.Merit.with_break,
    "deep recursion",
  ]
  claim terminates

  for index, unit in units {
    if unit.vector.size != units[0].vector.size { fail InvalidInput.different_length(index) }
    if not unit.vector.all(number => number.is_finite()) { fail InvalidInput.not_finite(index) }
  }

  split(
    Features.of_vectors(units.map(unit => unit.vector[..])),
    units.map(unit => unit.size),
    units.map(unit => unit.is_blank()),
    options,
  )
}

fn split(features: Features, sizes: [Size], is_blank: [Bool], options: Options) -> Outline {
  proved require features.unit_count() == sizes.size and is_blank.size == sizes.size
  claim if succeeds { is_outline(result, sizes, is_blank, options) }
  claim if succeeds { has_strongest_breaks(result, sizes, is_blank, options) }
  claim if succeeds { has_gap_strengths(result, sizes.size, options) }
  claim if succeeds { has_dip_strengths(result.gaps, is_blank, options) }
  claim if fails Obstruction(found) { is_obstruction(found, sizes, is_blank, options) }
  claim (fails InvalidInput) == not is_valid(sizes, options)
  claim if fails InvalidInput(fault) { is_fault(fault, sizes, options) }

  check(sizes, options)
  if sizes.is_empty() { return Outline { sections: [], gaps: [] } }

  is_allowed = allowed_gaps(sizes.size, options.forbidden_breaks)
  is_heading = heading_gaps(sizes.size, options.headings)
  Curves { smoothed: curve, unsmoothed } = features.curves(options.window, options.smoothing)
  may_dip = dip_gaps(is_allowed, is_heading, is_blank)
  depths = valleys.depths(curve, may_dip)
  strengths = moves.move_dips(depths, unsmoothed, may_dip, is_blank)
  gaps = List.filled_by(curve.size, gap => Gap {
    unit: gap + 1,
    similarity: valleys.to_float(curve[gap]),
    unsmoothed_similarity: valleys.to_float(unsmoothed[gap]),
    strength: valleys.to_float(strengths[gap]),
  })

  prove gaps.map(gap => valleys.billionths(gap.similarity)) == curve
  prove gaps.map(gap => valleys.billionths(gap.unsmoothed_similarity)) == unsmoothed
  prove gaps_that_may_dip(gaps, is_blank, options) == may_dip
  prove are_dip_depths(depths, gaps, is_blank, options)
    and has_moved_dips(gaps, depths, is_blank, options)

  candidates = places.list_places(sizes, is_blank, is_allowed, is_heading, curve, strengths)
  spec input = input_of(sizes, is_blank, options)
  prove every unit in options.headings {
    if 0 < unit < sizes.size { is_heading[unit - 1] }
  }

  sections = outline.build(candidates, gaps, options.levels, features, proof_only(input)) else {
    prove every other: Outline { not is_outline(other, sizes, is_blank, options) } by {
      rules.no_division_is_overlooked(
        other.sections,
        0,
        sizes.size,
        input,
        options.levels,
        0,
        places.quota_at(options.levels, 0),
      )
    }

    units = Units { sizes, is_blank, is_heading }
    fail obstructions.find_obstruction(candidates, units, options.levels, proof_only(input))
  }

  Outline { sections, gaps }
}

fn check(sizes: [Size], options: Options) {
  claim succeeds == is_valid(sizes, options)
  claim if fails InvalidInput(fault) { is_fault(fault, sizes, options) }

  if options.levels.is_empty() { fail InvalidInput.no_levels }
  if options.window == 0 { fail InvalidInput.zero_window }
  for index, level in options.levels {
    if level.is_too_large(level.min_size) { fail InvalidInput.min_above_max(index) }
    if not (0.0 <= level.threshold <= 2.0) { fail InvalidInput.threshold_out_of_range(index) }
    if level.min_sections < 1 { fail InvalidInput.fewest_below_one(index) }
    if level.max_sections is some(most) and most < level.min_sections {
      fail InvalidInput.most_below_fewest(index)
    }
  }

  // The input's two ends aren't breaks, so it does no harm to forbid them.
  for unit in options.forbidden_breaks {
    if unit < 0 or unit > sizes.size { fail InvalidInput.break_out_of_range(unit) }
  }

  check_headings(sizes.size, options)

  var total = 0
  for size in sizes {
    total = total.checked_add(size) else fail InvalidInput.total_size_overflows
  }
}

fn check_headings(unit_count: Size, options: Options) {
  for unit in options.headings {
    if unit < 0 or unit > unit_count { fail InvalidInput.heading_out_of_range(unit) }
  }

  // No outline could both break at a unit and avoid it.
  headings = Set.of(options.headings)
  for unit in options.forbidden_breaks {
    if 0 < unit < unit_count and headings.has(unit) { fail InvalidInput.forbidden_heading(unit) }
  }
}

// In both of these, item i is for the gap after unit i.
fn allowed_gaps(unit_count: Size, forbidden_breaks: [Int]) -> List<Bool> {
  require unit_count > 0
  claim result.size == unit_count - 1
  claim every gap, is_allowed in result { is_allowed == not forbidden_breaks.has(gap + 1) }

  forbidden = Set.of(forbidden_breaks)
  List.filled_by(unit_count - 1, gap => not forbidden.has(gap + 1))
}

fn heading_gaps(unit_count: Size, headings: [Int]) -> List<Bool> {
  require unit_count > 0
  claim result.size == unit_count - 1
  claim every gap, is_heading in result { is_heading == headings.has(gap + 1) }

  var is_heading = List.filled(unit_count - 1, false)
  for unit in headings {
    if 0 < unit < unit_count { is_heading[unit - 1] = true }
  }

  is_heading
}

// Says which gaps may have a dip's strength. A gap leaves it to a heading if only blanks lie
// between them. Otherwise a filler before a heading would turn its one break into two.
fn dip_gaps(is_allowed: [Bool], is_heading: [Bool], is_blank: [Bool]) -> List<Bool> {
  require is_heading.size == is_allowed.size and is_blank.size == is_allowed.size + 1
  claim result.size == is_allowed.size
  claim every gap, may in result {
    may
      == (is_allowed[gap]
        and (is_heading[gap] or not leads_to_heading(gap + 1, is_heading, is_blank)))
  }

  var may_dip = copy is_allowed, is_before_heading = false
  for gap in reverse 0..is_allowed.size {
    invariant is_before_heading == leads_to_heading(gap, is_heading, is_blank)

    if is_before_heading and not is_heading[gap] { may_dip[gap] = false }
    is_before_heading = is_blank[gap] and (is_heading[gap] or is_before_heading)
  }

  may_dip
}

// Whether the units from this one up to some later heading are all blank.
spec fn leads_to_heading(unit: Int, is_heading: [Bool], is_blank: [Bool]) -> Bool {
  0 <= unit and is_blank.size == is_heading.size + 1 and any heading in unit + 1..is_blank.size {
    is_heading[heading - 1] and every at in unit..heading { is_blank[at] }
  }
}

// Returns all the sections of one level, in order. Level 0 is the coarsest, and there are none past
// the finest.
pub fn Outline.at_level(self, level: Size) -> List<Section> {
  claim identical(result, rules.descend(@sections, level))
  claim every sizes: List<Size> {
    every is_blank: List<Bool> {
      every options: Options {
        if is_outline(self, sizes, is_blank, options) {
          is_level(result, level, sizes, is_blank, options)
        }
      }
    }
  } by {
    rules.descendants_divide(@sections, input_of(sizes, is_blank, options), options.levels, level)
  }

  var sections = @sections
  for depth in 0..level {
    if sections.is_empty() {
      prove every deeper in depth..level + 1 { rules.descend(@sections, deeper).size == 0 }
      break
    }

    sections = sections.flat_map(section => section.children)
  }

  sections
}

spec fn input_of(sizes: [Size], is_blank: [Bool], options: Options) -> Input {
  Input { sizes, is_blank, forbidden: options.forbidden_breaks, headings: options.headings }
}

// Whether the sections cover units of these sizes, nest, meet each level's sizes and counts, and
// avoid the forbidden breaks. None runs across a heading, and none is blank at a level whose fewest
// is above 1.
pub spec fn is_outline(found: Outline, sizes: [Size], is_blank: [Bool], options: Options) -> Bool {
  input = input_of(sizes, is_blank, options)
  options.levels.size > 0
    and rules.divides(found.sections, 0, sizes.size, input, options.levels, 0)
    and (sizes.size == 0 or rules.has_count(found.sections, options.levels, 0))
}

// Whether these sections have every unit once and in order, and keep the same rules for their
// level. One starts at each heading. There are none past the finest.
pub spec fn is_level(
  found: [Section],
  level: Int,
  sizes: [Size],
  is_blank: [Bool],
  options: Options,
) -> Bool {
  input = input_of(sizes, is_blank, options)
  rules.is_level(found, input, options.levels, level)
}

// Whether, in the whole input and inside each section, no other division that keeps those rules has
// better breaks, going by the scores in `found.gaps`.
pub spec fn has_strongest_breaks(
  found: Outline,
  sizes: [Size],
  is_blank: [Bool],
  options: Options,
) -> Bool {
  input = input_of(sizes, is_blank, options)
  rules.is_strongest(found.sections, 0, sizes.size, input, found.gaps, options.levels, 0)
}

// Whether every gap is listed in order, a forbidden one has no strength, and each section at each
// level has the strength of the gap that it starts at.
pub spec fn has_gap_strengths(found: Outline, unit_count: Int, options: Options) -> Bool {
  found.gaps.size == max(unit_count - 1, 0)
    and rules.has_strengths(found.sections, found.gaps)
    and every at, gap in found.gaps {
      gap.unit == at + 1 and if options.forbidden_breaks.has(gap.unit) { gap.strength == 0.0 }
    }
}

// Whether each gap's strength is the depth of the strongest dip that ends up there, going by the
// similarities in `gaps`.
pub spec fn has_dip_strengths(gaps: [Gap], is_blank: [Bool], options: Options) -> Bool {
  any depths: List<valleys.Score> {
    are_dip_depths(depths, gaps, is_blank, options)
      and has_moved_dips(gaps, depths, is_blank, options)
      and stays_near_dips(gaps, depths, is_blank, options)
  }
}

// The earlier name of `has_dip_strengths`, which callers' own claims may use.
pub spec fn has_dip_depths(gaps: [Gap], is_blank: [Bool], options: Options) -> Bool {
  has_dip_strengths(gaps, is_blank, options)
}

spec fn are_dip_depths(depths: [Int], gaps: [Gap], is_blank: [Bool], options: Options) -> Bool {
  valleys.are_depths(
    depths,
    gaps.map(gap => valleys.billionths(gap.similarity)),
    gaps_that_may_dip(gaps, is_blank, options),
  )
}

spec fn has_moved_dips(gaps: [Gap], depths: [Int], is_blank: [Bool], options: Options) -> Bool {
  moves.Gaps {
    unsmoothed: gaps.map(gap => valleys.billionths(gap.unsmoothed_similarity)),
    may_dip: gaps_that_may_dip(gaps, is_blank, options),
    is_blank,
  }.are_moved(gaps.map(gap => valleys.billionths(gap.strength)), depths)
}

// Whether a strength is only ever at an allowed gap, which is its dip's own, or else a neighbor
// that's less alike before smoothing.
spec fn stays_near_dips(gaps: [Gap], depths: [Int], is_blank: [Bool], options: Options) -> Bool {
  depths.size == gaps.size and every to, gap in gaps {
    if valleys.billionths(gap.strength) != 0 {
      not options.forbidden_breaks.has(gap.unit) and any from, dip in gaps {
        depths[from] == valleys.billionths(gap.strength)
          and (from == to
            or (moves.are_neighbors(from, to, is_blank)
              and valleys.billionths(gap.unsmoothed_similarity)
                < valleys.billionths(dip.unsmoothed_similarity)))
      }
    }
  }
}

spec fn gaps_that_may_dip(gaps: [Gap], is_blank: [Bool], options: Options) -> [Bool] {
  gaps.map(
    gap => not options.forbidden_breaks.has(gap.unit)
      and not yields_to_heading(gap.unit, is_blank, options.headings)
  )
}

// Whether a unit isn't a heading, and is one of some blanks that come right before one.
spec fn yields_to_heading(unit: Int, is_blank: [Bool], headings: [Int]) -> Bool {
  0 <= unit and not headings.has(unit) and any heading in unit + 1..is_blank.size {
    headings.has(heading) and every at in unit..heading { is_blank[at] }
  }
}

// Whether no outline at all would pass `is_outline`, and what the obstruction says is true.
pub spec fn is_obstruction(
  found: Obstruction,
  sizes: [Size],
  is_blank: [Bool],
  options: Options,
) -> Bool {
  input = input_of(sizes, is_blank, options)
  rules.is_in_the_way(found, input, options.levels)
    and not rules.has_division(input, options.levels)
    and every other: Outline { not is_outline(other, sizes, is_blank, options) }
}

pub spec fn are_counts(units: [TermUnit]) -> Bool {
  every unit in units {
    every _, count in unit.counts { count >= 0 }
  }
}

pub spec fn are_vectors(units: [VectorUnit]) -> Bool {
  every unit in units {
    unit.vector.size == units[0].vector.size and every number in unit.vector { number.is_finite() }
  }
}

pub spec fn is_valid(sizes: [Size], options: Options) -> Bool {
  options.levels.size > 0
    and options.window > 0
    and sizes.sum() <= Int.max_value()
    and (every unit in options.forbidden_breaks { 0 <= unit <= sizes.size })
    and (every unit in options.headings {
      0 <= unit <= sizes.size
        and if 0 < unit < sizes.size { not options.forbidden_breaks.has(unit) }
    })
    and every level in options.levels {
      level.min_size <= (level.max_size else level.min_size)
        and 0.0 <= level.threshold <= 2.0
        and 1 <= level.min_sections <= (level.max_sections else level.min_sections)
    }
}

// These three say whether the input really has this fault, in the place that it names.
pub spec fn is_count_fault(fault: InvalidInput, units: [TermUnit]) -> Bool {
  fault is :negative_count(at)
    and at < units.size
    and any _, count in units[at].counts { count < 0 }
}

pub spec fn is_vector_fault(fault: InvalidInput, units: [VectorUnit]) -> Bool {
  match fault {
    :different_length(at) => at < units.size and units[at].vector.size != units[0].vector.size
    :not_finite(at) => at < units.size and any number in units[at].vector { not number.is_finite() }
    else => false
  }
}

pub spec fn is_fault(fault: InvalidInput, sizes: [Size], options: Options) -> Bool {
  match fault {
    :no_levels => options.levels.size == 0
    :zero_window => options.window == 0
    :min_above_max(at) => options.levels.get(at) is some(level)
      and level.min_size > (level.max_size else level.min_size)
    :threshold_out_of_range(at) =>
      options.levels.get(at) is some(level) and not (0.0 <= level.threshold <= 2.0)
    :fewest_below_one(at) => options.levels.get(at) is some(level) and level.min_sections < 1
    :most_below_fewest(at) => options.levels.get(at) is some(level)
      and level.min_sections > (level.max_sections else level.min_sections)
    :break_out_of_range(unit) =>
      options.forbidden_breaks.has(unit) and not (0 <= unit <= sizes.size)
    :heading_out_of_range(unit) => options.headings.has(unit) and not (0 <= unit <= sizes.size)
    :forbidden_heading(unit) =>
      options.headings.has(unit) and options.forbidden_breaks.has(unit) and 0 < unit < sizes.size
    :total_size_overflows => sizes.sum() > Int.max_value()
    :negative_count(_) | :different_length(_) | :not_finite(_) => false
  }
}
