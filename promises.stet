// The terms in which the public calls state their claims. Callers' own claims can use them too.

part of sections

spec fn input_of(sizes: [Size], is_blank: [Bool], options: Options) -> Input {
  Input { sizes, is_blank, forbidden: options.forbidden_breaks, headings: options.headings }
}

// Whether the sections cover units of these sizes, nest, meet each level's sizes and counts, and
// avoid the forbidden breaks. None runs across a heading, and none is blank at a level whose fewest
// is above 1.
pub spec fn is_outline(found: Outline, sizes: [Size], is_blank: [Bool], options: Options) -> Bool {
  input = input_of(sizes, is_blank, options)
  options.levels.size > 0
    and rules.divides(found.sections, 0, sizes.size, input, options.levels, 0)
    and (sizes.size == 0 or rules.has_count(found.sections, options.levels, 0))
}

// Whether these sections have every unit once and in order, and keep the same rules for their
// level. One starts at each heading. There are none past the finest.
pub spec fn is_level(
  found: [Section],
  level: Int,
  sizes: [Size],
  is_blank: [Bool],
  options: Options,
) -> Bool {
  input = input_of(sizes, is_blank, options)
  rules.is_level(found, input, options.levels, level)
}

// Whether, in the whole input and inside each section, no other division that keeps those rules has
// better breaks, going by the scores in `found.gaps`.
pub spec fn has_strongest_breaks(
  found: Outline,
  sizes: [Size],
  is_blank: [Bool],
  options: Options,
) -> Bool {
  input = input_of(sizes, is_blank, options)
  rules.is_strongest(found.sections, 0, sizes.size, input, found.gaps, options.levels, 0)
}

// Whether every gap is listed in order, a forbidden one has no strength, and each section at each
// level has the strength of the gap that it starts at.
pub spec fn has_gap_strengths(found: Outline, unit_count: Int, options: Options) -> Bool {
  found.gaps.size == max(unit_count - 1, 0)
    and rules.has_strengths(found.sections, found.gaps)
    and every at, gap in found.gaps {
      gap.unit == at + 1 and if options.forbidden_breaks.has(gap.unit) { gap.strength == 0.0 }
    }
}

// Whether each gap's strength is the depth of the strongest dip that ends up there, going by the
// similarities in `gaps`.
pub spec fn has_dip_strengths(gaps: [Gap], is_blank: [Bool], options: Options) -> Bool {
  // Sizes play no part in a gap's strength.
  follow_dips(gaps, input_of([], is_blank, options))
}

// The earlier name of `has_dip_strengths`, which callers' own claims may use.
pub spec fn has_dip_depths(gaps: [Gap], is_blank: [Bool], options: Options) -> Bool {
  has_dip_strengths(gaps, is_blank, options)
}

// Whether no outline at all would pass `is_outline`, and what the obstruction says is true.
pub spec fn is_obstruction(
  found: Obstruction,
  sizes: [Size],
  is_blank: [Bool],
  options: Options,
) -> Bool {
  input = input_of(sizes, is_blank, options)
  rules.is_in_the_way(found, input, options.levels)
    and not rules.has_division(input, options.levels)
    and every other: Outline { not is_outline(other, sizes, is_blank, options) }
}

pub spec fn are_counts(units: [TermUnit]) -> Bool {
  every unit in units {
    every _, count in unit.counts { count >= 0 }
  }
}

pub spec fn are_vectors(units: [VectorUnit]) -> Bool {
  every unit in units {
    unit.vector.size == units[0].vector.size and every number in unit.vector { number.is_finite() }
  }
}

pub spec fn is_valid(sizes: [Size], options: Options) -> Bool {
  options.levels.size > 0
    and options.window > 0
    and sizes.sum() <= Int.max_value()
    and (every unit in options.forbidden_breaks { 0 <= unit <= sizes.size })
    and (every unit in options.headings {
      0 <= unit <= sizes.size
        and if 0 < unit < sizes.size { not options.forbidden_breaks.has(unit) }
    })
    and every level in options.levels {
      level.min_size <= (level.max_size else level.min_size)
        and 0.0 <= level.threshold <= 2.0
        and 1 <= level.min_sections <= (level.max_sections else level.min_sections)
    }
}

// These three say whether the input really has this fault, in the place that it names.
pub spec fn is_count_fault(fault: InvalidInput, units: [TermUnit]) -> Bool {
  fault is :negative_count(at)
    and at < units.size
    and any _, count in units[at].counts { count < 0 }
}

pub spec fn is_vector_fault(fault: InvalidInput, units: [VectorUnit]) -> Bool {
  match fault {
    :different_length(at) => at < units.size and units[at].vector.size != units[0].vector.size
    :not_finite(at) => at < units.size and any number in units[at].vector { not number.is_finite() }
    else => false
  }
}

pub spec fn is_fault(fault: InvalidInput, sizes: [Size], options: Options) -> Bool {
  match fault {
    :no_levels => options.levels.size == 0
    :zero_window => options.window == 0
    :min_above_max(at) => options.levels.get(at) is some(level)
      and level.min_size > (level.max_size else level.min_size)
    :threshold_out_of_range(at) =>
      options.levels.get(at) is some(level) and not (0.0 <= level.threshold <= 2.0)
    :fewest_below_one(at) => options.levels.get(at) is some(level) and level.min_sections < 1
    :most_below_fewest(at) => options.levels.get(at) is some(level)
      and level.min_sections > (level.max_sections else level.min_sections)
    :break_out_of_range(unit) =>
      options.forbidden_breaks.has(unit) and not (0 <= unit <= sizes.size)
    :heading_out_of_range(unit) => options.headings.has(unit) and not (0 <= unit <= sizes.size)
    :forbidden_heading(unit) =>
      options.headings.has(unit) and options.forbidden_breaks.has(unit) and 0 < unit < sizes.size
    :total_size_overflows => sizes.sum() > Int.max_value()
    :negative_count(_) | :different_length(_) | :not_finite(_) => false
  }
}
