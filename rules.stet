// What the package promises of its sections, in terms of the caller's own input. Only claims use
// these definitions.

part proofs/rules

import ./limits { Level, quota_at }
import ./obstructions { Obstruction }
import ./quota { Quota }
import ./results { Gap, Section }
import ./valleys { billionths }

// The units' sizes, which of them are blank, the forbidden breaks and the headings.
pub spec data Input {
  sizes: List<Size>,
  is_blank: List<Bool>,
  forbidden: List<Int>,
  headings: List<Int>,
}

// Whether a section may start or end at this unit.
pub spec fn Input.is_edge(self, unit: Int) -> Bool {
  unit == 0 or unit == @sizes.size or (0 < unit < @sizes.size and not @forbidden.has(unit))
}

// Whether a section of these units would run across a heading.
pub spec fn Input.crosses_heading(self, start: Int, end: Int) -> Bool {
  any heading in @headings { start < heading < end }
}

// Whether `end` is the first heading after `start`, or the end of the input if there's none.
pub spec fn Input.is_next_heading(self, start: Int, end: Int) -> Bool {
  (end == @sizes.size or @headings.has(end)) and not @crosses_heading(start, end)
}

pub spec fn Input.size(self, start: Int, end: Int) -> Int {
  if 0 <= start <= end <= @sizes.size { @sizes[start..end].sum() } else { 0 }
}

pub spec fn allows(level: Level, size: Int) -> Bool {
  level.min_size <= size <= (level.max_size else size)
}

// At a level whose fewest is above 1, a section needs a nonblank unit.
pub spec fn Input.has_content(self, level: Level, start: Int, end: Int) -> Bool {
  level.min_sections <= 1
    or (0 <= start <= end <= @is_blank.size and @is_blank[start..end].has(false))
}

// Whether there are as many sections as the level asks for.
pub spec fn has_count(found: [Section], levels: [Level], level: Int) -> Bool {
  limits = levels.get(level) else return true
  limits.min_sections <= found.size <= (limits.max_sections else found.size)
}

// Whether `found` divides the units from `start` to `end` at this level, and so on down. Each
// section's children are counted, but `found` itself isn't, since it may not have just one parent.
pub spec fn divides(
  found: [Section],
  start: Int,
  end: Int,
  input: Input,
  levels: [Level],
  level: Int,
) -> Bool {
  decreases max(levels.size - level, 0)

  if level < 0 or level >= levels.size { return found.size == 0 }
  covers(found, start, end) and every section in found {
    keeps_rules(section, input, levels[level])
      and has_count(section.children, levels, level + 1)
      and divides(section.children, section.start, section.end, input, levels, level + 1)
  }
}

// Whether each section starts where the one before it ends, all the way from `start` to `end`.
pub spec fn covers(found: [Section], start: Int, end: Int) -> Bool {
  if found.size == 0 { return start == end }
  found[0].start == start
    and found[found.size - 1].end == end
    and every at in 1..found.size { found[at].start == found[at - 1].end }
}

// Whether one section keeps the rules for its level, whatever its children are.
pub spec fn keeps_rules(section: Section, input: Input, level: Level) -> Bool {
  section.start <= section.representative < section.end <= input.sizes.size
    and (section.start == 0 or not input.forbidden.has(section.start))
    and not input.crosses_heading(section.start, section.end)
    and section.size == input.sizes[section.start..section.end].sum()
    and allows(level, section.size)
    and input.has_content(level, section.start, section.end)
}

// Sections that pass `divides` never lose a unit, repeat one, or take one from outside their
// parent.
pub proof fn each_unit_once(found: [Section], start: Int, end: Int, unit: Int) {
  require covers(found, start, end), every section in found { section.start < section.end }
  claim start <= end
  claim found.count(section => section.start <= unit < section.end)
    == if start <= unit < end { 1 } else { 0 }

  if found.last() is some(last) {
    each_unit_once(found[..found.size - 1], start, last.start, unit)
  }
}

// The sections that are this many levels below `found`, in order.
pub spec fn descend(found: [Section], depth: Int) -> [Section] {
  if depth <= 0 {
    found
  } else {
    descend(found, depth - 1).flat_map(section => section.children)
  }
}

pub spec fn is_level(found: [Section], input: Input, levels: [Level], level: Int) -> Bool {
  divides(found, 0, input.sizes.size, input, levels, level)
    and if level < levels.size {
      every unit in 0..input.sizes.size {
        found.count(section => section.start <= unit < section.end) == 1
          and if input.headings.has(unit) {
            any section in found { section.start == unit }
          }
      }
    }
}

// Whether the units between two edges have any division, at this level and so on down.
pub spec fn can_divide(start: Int, end: Int, input: Input, levels: [Level], level: Int) -> Bool {
  can_reach(start, end, input, levels, level, quota_at(levels, level))
}

// The same, with a quota in place of this level's own counts.
pub spec fn can_reach(
  start: Int,
  end: Int,
  input: Input,
  levels: [Level],
  level: Int,
  quota: Quota,
) -> Bool {
  decreases (max(levels.size - level, 0), max(end - start, 0))

  if level < 0 or level >= levels.size { return true }
  if start == end { return quota.fewest == 0 }
  quota.most != 0 and any cut in start..end {
    input.is_edge(cut)
      and can_reach(start, cut, input, levels, level, quota.less(1))
      and allows(levels[level], input.size(cut, end))
      and input.has_content(levels[level], cut, end)
      and not input.crosses_heading(cut, end)
      and can_reach(cut, end, input, levels, level + 1, quota_at(levels, level + 1))
  }
}

pub spec fn has_division(input: Input, levels: [Level]) -> Bool {
  can_divide(0, input.sizes.size, input, levels, 0)
}

// The levels, with the counts of those before `level` put back to the defaults.
pub spec fn relaxed(levels: [Level], level: Int) -> [Level] {
  range_list(0, levels.size).map(at => if at < level {
    Level { ..levels[at], min_sections: 1, max_sections: none }
  } else {
    levels[at]
  })
}

// The levels, with exactly this many coarsest sections.
pub spec fn with_exactly(levels: [Level], count: Size) -> [Level] {
  coarsest = levels.first() else return levels
  levels.with_item_at(0, Level { ..coarsest, min_sections: count, max_sections: count })
}

// Whether an obstruction says something true, as README.md's table of causes has it.
pub spec fn is_in_the_way(found: Obstruction, input: Input, levels: [Level]) -> Bool {
  match found.cause {
    :section_count => defeats_counts(found, input, levels)
      and every level in levels { not input.strands_blanks(level) }
    :only_blanks => names_stranded_blanks(found, input, levels)
      and has_division(input, relaxed(levels, levels.size))
    else => defeats_sizes(found, input, relaxed(levels, levels.size))
  }
}

// Whether a unit is blank, and no range within the level's maximum holds both it and a nonblank
// unit without running across a heading.
pub spec fn Input.is_stranded(self, level: Level, unit: Int) -> Bool {
  @is_blank.get(unit) == true and every start in 0..unit + 1 {
    every end in unit + 1..@is_blank.size + 1 { not @holds_nonblank(level, start, end) }
  }
}

pub spec fn Input.holds_nonblank(self, level: Level, start: Int, end: Int) -> Bool {
  0 <= start <= end <= @is_blank.size
    and @is_blank[start..end].has(false)
    and not @crosses_heading(start, end)
    and if level.max_size is some(limit) { @size(start, end) <= limit }
}

// Whether the level's fewest is above 1 and it has a stranded blank, unless all units are blank.
pub spec fn Input.strands_blanks(self, level: Level) -> Bool {
  level.min_sections > 1
    and @is_blank.has(false)
    and any unit in 0..@is_blank.size { @is_stranded(level, unit) }
}

// Whether it names the coarsest level that strands blanks, and its earliest whole run of them.
pub spec fn names_stranded_blanks(found: Obstruction, input: Input, levels: [Level]) -> Bool {
  Obstruction { cause, level, start, end, size, nearest_below, nearest_above } = found
  limits = levels.get(level) else return false
  cause is :only_blanks
    and input.strands_blanks(limits)
    and (every coarser in 0..level { not input.strands_blanks(levels[coarser]) })
    and start < end <= input.sizes.size
    and (every unit in 0..end + 1 { input.is_stranded(limits, unit) == (start <= unit < end) })
    and size == input.size(start, end)
    and nearest_below is none
    and nearest_above is none
}

pub spec fn defeats_counts(found: Obstruction, input: Input, levels: [Level]) -> Bool {
  Obstruction { cause, level, start, end, size, nearest_below, nearest_above } = found
  cause is :section_count
    and level < levels.size
    and start < end
    and input.is_edge(start)
    and input.is_edge(end)
    and size == input.size(start, end)
    and not has_division(input, relaxed(levels, level))
    and (every finer in level + 1..levels.size + 1 { has_division(input, relaxed(levels, finer)) })
    and if level == 0 {
      start == 0
        and end == input.sizes.size
        and is_nearest_below(nearest_below, input, levels)
        and is_nearest_above(nearest_above, input, levels)
    } else {
      stops_at(start, input, relaxed(levels, level), 0)
        and input.is_next_heading(start, end)
        and nearest_below is none
        and nearest_above is none
    }
}

// Whether this is the largest number below the fewest that would work, or none would.
pub spec fn is_nearest_below(offer: Size?, input: Input, levels: [Level]) -> Bool {
  fewest = levels.first()?.min_sections else return false
  (if offer is some(count) {
    1 <= count < fewest and has_division(input, with_exactly(levels, count))
  })
    and every other: Size {
      if (offer else 0) < other < fewest { not has_division(input, with_exactly(levels, other)) }
    }
}

// Whether this is the smallest number above the most that would work, or none would.
pub spec fn is_nearest_above(offer: Size?, input: Input, levels: [Level]) -> Bool {
  most = levels.first()?.max_sections else return offer is none
  (if offer is some(count) {
    count > most and has_division(input, with_exactly(levels, count))
  })
    and every other: Size {
      if other > most and (if offer is some(count) { other < count }) {
        not has_division(input, with_exactly(levels, other))
      }
    }
}

pub spec fn defeats_sizes(found: Obstruction, input: Input, levels: [Level]) -> Bool {
  Obstruction { cause, level, start, end, size, nearest_below, nearest_above } = found
  limits = levels.get(level) else return false
  count = input.sizes.size
  is_over = size > (limits.max_size else size)
  is_under = size < limits.min_size
  start < end
    and input.is_edge(start)
    and input.is_edge(end)
    and size == input.size(start, end)
    and nearest_below is none
    and nearest_above is none
    and match cause {
      :unbreakable => is_over and every unit in start + 1..end { input.forbidden.has(unit) }
      :input_too_small => is_under and start == 0 and end == count
      :leftover =>
        is_under and input.is_next_heading(start, end) and stops_at(start, input, [limits], 0)
      :no_break_fits => is_over
        and not input.crosses_heading(start, end)
        and stops_at(start, input, [limits], 0)
        and every unit in start + 1..end {
          if input.is_edge(unit) { input.size(start, unit) < limits.min_size }
        }
      :levels_conflict => stops_at(start, input, levels, level)
        and can_divide(0, count, input, [limits], 0)
        and can_divide(0, count, input, levels, level + 1)
        and not input.crosses_heading(start, end)
        and (is_over or input.is_next_heading(start, end))
      :section_count | :only_blanks => false
    }
}

// Whether this is the furthest edge that any number of a level's sections can reach from the start.
pub spec fn stops_at(unit: Int, input: Input, levels: [Level], level: Int) -> Bool {
  can_reach(0, unit, input, levels, level, Quota {})
    and every later in unit + 1..input.sizes.size + 1 {
      if input.is_edge(later) { not can_reach(0, later, input, levels, level, Quota {}) }
    }
}

// Whether each section, and so on down, has the strength of the gap that it starts at.
pub spec fn has_strengths(found: [Section], gaps: [Gap]) -> Bool {
  every section in found {
    identical(section.strength, gaps.get(section.start - 1)?.strength)
      and has_strengths(section.children, gaps)
  }
}

// Whether `found` is as good as any other division of its units, and so on down.
pub spec fn is_strongest(
  found: [Section],
  start: Int,
  end: Int,
  input: Input,
  gaps: [Gap],
  levels: [Level],
  level: Int,
) -> Bool {
  decreases max(levels.size - level, 0)

  if level < 0 or level >= levels.size { return true }
  is_best = every other: List<Section> {
    if divides(other, start, end, input, levels, level) and has_count(other, levels, level) {
      is_as_good(found, other, gaps, levels[level])
    }
  }

  is_best and every section in found {
    is_strongest(section.children, section.start, section.end, input, gaps, levels, level + 1)
  }
}

pub spec fn is_as_good(found: [Section], other: [Section], gaps: [Gap], level: Level) -> Bool {
  (ours, theirs) = (rank(found, gaps, level), rank(other, gaps, level))
  ours.beats(theirs) or (ours == theirs and breaks_as_late(found, other))
}

// The totals over some breaks. Gain is their strength less the level's threshold.
pub spec data Rank { gain: Int = 0, break_count: Int = 0, similarity: Int = 0 }

// More gain wins, then fewer breaks, and then less similarity across them.
pub spec fn Rank.beats(self, other: Rank) -> Bool {
  if @gain != other.gain { return @gain > other.gain }
  if @break_count != other.break_count { return @break_count < other.break_count }
  @similarity < other.similarity
}

// Each section but the first starts at a break.
pub spec fn rank(found: [Section], gaps: [Gap], level: Level) -> Rank {
  if found.size <= 1 { return Rank {} }
  earlier = rank(found[..found.size - 1], gaps, level)
  gap = gaps.get(found[found.size - 1].start - 1) else return earlier
  Rank {
    gain: earlier.gain + billionths(gap.strength) - billionths(level.threshold),
    break_count: earlier.break_count + 1,
    similarity: earlier.similarity + billionths(gap.similarity),
  }
}

// Whether `found` has the later break at the last point where the two differ, if they do.
pub spec fn breaks_as_late(found: [Section], other: [Section]) -> Bool {
  ours = found.last() else return other.size == 0
  theirs = other.last() else return true
  ours.start > theirs.start
    or (ours.start == theirs.start
      and breaks_as_late(found[..found.size - 1], other[..other.size - 1]))
}

// If the limits would let some units stay together, they're only split if there's a break that's
// stronger than the threshold.
pub proof fn one_subject_stays_whole(found: [Section], whole: Section, gaps: [Gap], level: Level) {
  require is_as_good(found, [whole], gaps, level)
  require every at in 1..found.size {
    gaps.get(found[at].start - 1) is some(gap)
      and billionths(gap.strength) <= billionths(level.threshold)
  }

  claim found.size <= 1
}

// Units are never left together if the limits allow a break that's stronger than the threshold.
pub proof fn clear_change_is_found(
  found: [Section],
  before: Section,
  after: Section,
  gaps: [Gap],
  level: Level,
) {
  require is_as_good(found, [before, after], gaps, level)
  require gaps.get(after.start - 1) is some(gap)
    and billionths(gap.strength) > billionths(level.threshold)
  claim found.size > 1
}
