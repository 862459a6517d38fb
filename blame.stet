// Explains why no division meets the sizes, counts and headings.

part proofs/blame

import ./breaks { Goal, Search, count_is_extreme, path_has_its_count }
import ./limits { Level, quota_of }
import ./nesting { Nesting, is_furthest }
import ./obstructions { Cause, Obstruction }
import ./places {
  Place, describes, divisions_agree, have_same_sections, quota_widens, reaches,
  same_sections_reach_alike, size_between, sizes_agree,
}
import ./quota { Quota }
import ./rules {
  Input, allows, can_reach, defeats_counts, defeats_sizes, has_division, is_in_the_way,
  is_nearest_above, is_nearest_below, relaxed, stops_at, with_exactly,
}
import ./stranded { blame_blanks }
import ./units { Unit, are_units_of }

// Returns what's in the way of a division. If several things are, it prefers the cause that
// involves the fewest limits, since that's the clearest to act on.
pub fn find_obstruction(
  places: [Place],
  units: [Unit],
  levels: [Level],
  input: ProofOnly<Input>,
) -> Obstruction {
  require places.size >= 2
  proved require describes(places, input)
    and are_units_of(units, input)
    and has_valid_counts(levels)
    and not has_division(input, levels)
  claim is_in_the_way(result, input, levels)

  blame_sizes(places, with_default_counts_before(levels, levels.size), input)
    else blame_blanks(units, levels, input)
    else blame_counts(places, levels, input)
}

// Returns none if the sizes and headings leave a division.
fn blame_sizes(places: [Place], levels: [Level], input: ProofOnly<Input>) -> Obstruction? {
  proved require describes(places, input) and has_default_counts(levels)
  claim if result is none { has_division(input, levels) }
  claim if result is some(found) { defeats_sizes(found, input, levels) }

  blame_unbreakable(places, levels, input)
    else blame_small_input(places, levels, input)
    else blame_level_alone(places, levels, input)
    else blame_conflict(places, levels, input)
}

// Blames the units between two neighboring places, if they're over a level's maximum.
fn blame_unbreakable(places: [Place], levels: [Level], input: ProofOnly<Input>) -> Obstruction? {
  proved require describes(places, input)
  claim if result is some(found) { defeats_sizes(found, input, levels) }

  for index, level in levels {
    for start in 0..places.size - 1 {
      if level.is_too_large(size_between(places, start, start + 1)) {
        return between(places, :unbreakable, index, start, start + 1)
      }
    }
  }

  none
}

fn blame_small_input(places: [Place], levels: [Level], input: ProofOnly<Input>) -> Obstruction? {
  proved require describes(places, input)
  claim if result is some(found) { defeats_sizes(found, input, levels) }

  last = places.size - 1
  index = try levels.find_where(level => level.is_too_small(size_between(places, 0, last)))
  between(places, :input_too_small, index, 0, last)
}

// Blames the coarsest level that has no division even without the other levels.
fn blame_level_alone(places: [Place], levels: [Level], input: ProofOnly<Input>) -> Obstruction? {
  proved require describes(places, input) and has_default_counts(levels)
  claim if result is none {
    every level in levels { has_division(input, [level]) }
  }

  claim if result is some(found) { defeats_sizes(found, input, levels) }

  for index, level in levels {
    invariant every done in 0..index { has_division(input, [levels[done]]) }

    var nesting = Nesting.new(places, [level])
    start = nesting.furthest(0)
    proof furthest_place_is_furthest_unit(places, input, [level], 0, start)
    if start == places.size - 1 { continue }

    end = next_heading(places, start, input)
    proof sizes_agree(places, input, start, end)
    if level.is_too_small(size_between(places, start, end)) {
      return between(places, :leftover, index, start, end)
    }

    too_far = first_too_far(places, level, start, input)
    proof sizes_agree(places, input, start, too_far)
    proof no_break_fits_after(input, level, places[start].unit)
    return between(places, :no_break_fits, index, start, too_far)
  }

  none
}

// Blames a level that has a division by itself, but not with the finer levels. It takes all the
// coarser ones with it, so the finest is the one to blame.
fn blame_conflict(places: [Place], levels: [Level], input: ProofOnly<Input>) -> Obstruction? {
  proved require describes(places, input) and has_default_counts(levels)
  proved require every level in levels { has_division(input, [level]) }
  claim if result is none { has_division(input, levels) }
  claim if result is some(found) { defeats_sizes(found, input, levels) }

  var nesting = Nesting.new(places, levels)
  for index, level in reverse levels {
    start = nesting.furthest(index)
    proof furthest_place_is_furthest_unit(places, input, levels, index, start)
    if start < places.size - 1 {
      too_far = first_too_far(places, level, start, input)
      return between(places, :levels_conflict, index, start, too_far)
    }
  }

  none
}

// Blames the finest level that has no division even if the coarser ones have the default counts.
fn blame_counts(places: [Place], levels: [Level], input: ProofOnly<Input>) -> Obstruction {
  proved require describes(places, input) and has_valid_counts(levels)
  proved require has_division(input, relaxed(levels, levels.size))
    and not has_division(input, levels)
  claim defeats_counts(result, input, levels)

  last = places.size - 1
  for level in reverse 1..levels.size {
    invariant every finer in level..levels.size + 1 { has_division(input, relaxed(levels, finer)) }

    tried = with_default_counts_before(levels, level)
    var nesting = Nesting.new(places, tried)
    start = nesting.furthest(0)
    proof furthest_place_is_furthest_unit(places, input, tried, 0, start)
    if start < last {
      return between(places, :section_count, level, start, next_heading(places, start, input))
    }
  }

  Obstruction {
    ..between(places, :section_count, 0, 0, last),
    nearest_below: nearest_below(places, levels, input),
    nearest_above: nearest_above(places, levels, input),
  }
}

// One section is tried by itself, since unlike two or more, it may be blank.
fn nearest_below(places: [Place], levels: [Level], input: ProofOnly<Input>) -> Size? {
  proved require describes(places, input) and has_valid_counts(levels)
  claim is_nearest_below(result, input, levels)

  below = levels[0].min_sections - 1
  if below >= 2 and find_count(places, levels, 2, below, :most_sections, input) is some(count) {
    return count
  }

  if below >= 1 { find_count(places, levels, 1, 1, :fewest_sections, input) } else { none }
}

fn nearest_above(places: [Place], levels: [Level], input: ProofOnly<Input>) -> Size? {
  proved require describes(places, input) and has_valid_counts(levels)
  claim is_nearest_above(result, input, levels)

  most = try levels[0].max_sections
  find_count(places, levels, try most.checked_add(1), none, :fewest_sections, input)
}

// Of the numbers of coarsest sections in this range that would work, returns the one that best
// meets the goal.
fn find_count(
  places: [Place],
  levels: [Level],
  fewest: Int,
  most: Int?,
  goal: Goal,
  input: ProofOnly<Input>,
) -> Size? {
  proved require describes(places, input) and levels.size > 0
  proved require fewest > 1 or (fewest == 1 and most == 1)
  claim if result is some(count) {
    fewest <= count <= (most else count) and has_division(input, with_exactly(levels, count))
  }

  claim every other: Size {
    if fewest <= other <= (most else other) and has_division(input, with_exactly(levels, other)) {
      result is some(count)
        and (if goal is :most_sections { count >= other })
        and if goal is :fewest_sections { count <= other }
    }
  }

  asked = with_counts(levels, fewest, most)
  quota = quota_of(asked[0])
  var nesting = Nesting.new(places, asked)
  search = Search { places, levels: asked, level: 0, first: 0, last: places.size - 1, goal }
  prove every other: Size {
    if fewest <= other <= (most else other) {
      has_division(input, with_exactly(levels, other))
          == search.reaches(Quota.exactly(other), search.last)
        and if has_division(input, with_exactly(levels, other)) {
          search.reaches(quota, search.last)
        }
    }
  } by {
    exact_counts_agree(places, input, levels, asked, other)
    quota_widens(places, asked, 0, Quota.exactly(other), quota, 0, search.last)
  }

  bounds = try search.choose(quota, edit nesting)
  proof path_has_its_count(search, quota, bounds, search.last)
  prove every other: Size {
    if fewest <= other <= (most else other) and has_division(input, with_exactly(levels, other)) {
      (if goal is :most_sections { bounds.size - 1 >= other })
        and if goal is :fewest_sections { bounds.size - 1 <= other }
    }
  } by {
    count_is_extreme(search, Quota.exactly(other), quota, bounds, search.last)
  }

  bounds.size - 1
}

// Gives the coarsest level other counts.
fn with_counts(levels: [Level], min_sections: Int, max_sections: Int?) -> List<Level> {
  proved require levels.size > 0

  [Level { ..levels[0], min_sections, max_sections }] + levels[1..]
}

// Puts the counts of the levels before `level` back to the defaults.
fn with_default_counts_before(levels: [Level], level: Size) -> List<Level> {
  require level <= levels.size
  claim identical(result, relaxed(levels, level))

  levels[..level].map(coarser => Level { ..coarser, min_sections: 1, max_sections: none })
    + levels[level..]
}

spec fn has_default_counts(levels: [Level]) -> Bool {
  every level in levels { level.min_sections == 1 and level.max_sections is none }
}

pub spec fn has_valid_counts(levels: [Level]) -> Bool {
  levels.size > 0 and every level in levels {
    1 <= level.min_sections <= (level.max_sections else level.min_sections)
  }
}

// Returns the first place that's past the maximum from `start`, but goes no further than the next
// heading or the end of the input.
fn first_too_far(places: [Place], level: Level, start: Size, input: ProofOnly<Input>) -> Size {
  proved require describes(places, input) and start < places.size - 1
  claim start < result < places.size
  claim not input.crosses_heading(places[start].unit, places[result].unit)
  claim level.is_too_large(size_between(places, start, result))
    or input.is_next_heading(places[start].unit, places[result].unit)
  claim every end in start..result { not level.is_too_large(size_between(places, start, end)) }

  last = next_heading(places, start, input)
  places[..last].find_where(place => level.is_too_large(place.offset - places[start].offset))
    else last
}

// Returns the place of the first heading after `start`, or else the end of the input.
fn next_heading(places: [Place], start: Size, input: ProofOnly<Input>) -> Size {
  proved require describes(places, input) and start < places.size - 1
  claim start < result < places.size
  claim input.is_next_heading(places[start].unit, places[result].unit)

  (places.find_where(place => place.last_heading > places[start].unit) else places.size) - 1
}

fn between(places: [Place], cause: Cause, level: Size, start: Size, end: Size) -> Obstruction {
  Obstruction {
    cause,
    level,
    start: places[start].unit,
    end: places[end].unit,
    size: size_between(places, start, end),
  }
}
