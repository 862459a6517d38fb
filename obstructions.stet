// Explains why no division meets the sizes and counts.

part proofs/obstructions

import ./breaks { Goal, Search }
import ./nesting { Nesting, is_furthest }
import ./outline { describes, divisions_agree, sizes_agree }
import ./places {
  Level, Place, counted_from, is_divisible, is_ordered, quota_of, size_between, with_counts,
}
import ./rules { Input, allows, can_divide, is_in_the_way, stops_at }

// For `leftover`, `no_break_fits` and `levels_conflict`, the level's sections can cover the units
// before `start`, and no division of them gets any further. Only the last cause involves counts.
pub type Cause =
  | unbreakable      // One unit, or a run whose breaks are all forbidden, is over the maximum.
  | input_too_small  // The whole input is under the minimum.
  | leftover         // The rest of the input is under the minimum.
  | no_break_fits    // One break comes before the minimum, and the next is past the maximum.
  | levels_conflict  // The level's own limits can be met, but not along with the finer levels'.
  | section_count    // The sizes can be met, but not along with this level's counts and finer ones.

// The units from `start` up to but not including `end` are in the way, and `size` is their total.
// `level` is the index of the level whose limits they defeat.
pub data Obstruction {
  cause: Cause,
  level: Size,
  start: Size,
  end: Size,
  size: Int,
  // If the coarsest level's counts are the cause, the nearest numbers below its minimum and above
  // its maximum that would work, if exactly that many were asked for.
  nearest_below: Size? = none,
  nearest_above: Size? = none,
}

pub Obstruction is Shown {
  fn text(self) -> Text {
    reason = match @cause {
      :unbreakable => "are over the maximum, and have no allowed break"
      :input_too_small => "are the whole input, and are under the minimum"
      :leftover => "are left over, and are under the minimum"
      :no_break_fits => "have no allowed break between the minimum and the maximum"
      :levels_conflict => "don't start with a section that also suits the finer levels"
      :section_count => "can't be divided to give the number of sections that was asked for"
    }

    offer = match (@nearest_below, @nearest_above) {
      (some(below), some(above)) => "; exactly {below} or exactly {above} would work"
      (some(count), none) | (none, some(count)) => "; exactly {count} would work"
      (none, none) => ""
    }

    "no division meets the limits of level {@level}: units {@start}..{@end} (size {@size}) {reason}{offer}"
  }
}

// Returns what's in the way of a division. If several things are, it prefers the cause that
// involves the fewest limits, since that's the clearest to act on.
pub fn find_obstruction(places: [Place], levels: [Level], input: ProofOnly<Input>) -> Obstruction {
  require places.size >= 2
  proved require describes(places, input) and not can_divide(0, input.sizes.size, input, levels, 0)
  claim is_in_the_way(result, input, levels)

  blame_sizes(places, counted_from(levels, levels.size), input) else blame_counts(places, levels)
}

// Takes levels that have the default counts, and returns none if they have a division.
fn blame_sizes(places: [Place], levels: [Level], input: ProofOnly<Input>) -> Obstruction? {
  proved require describes(places, input)
  claim if result is none { can_divide(0, input.sizes.size, input, levels, 0) }
  claim if result is some(found) { is_in_the_way(found, input, levels) }

  prove every end in 0..places.size {
    every start in 0..end {
      places[end].offset - places[start].offset == input.size(places[start].unit, places[end].unit)
    }
  } by {
    sizes_agree(places, input, start, end)
  }

  last = places.size - 1
  for index, level in levels {
    for start in 0..last {
      if level.is_too_large(size_between(places, start, start + 1)) {
        return between(places, :unbreakable, index, start, start + 1)
      }
    }
  }

  if levels.find_where(level => level.is_too_small(size_between(places, 0, last))) is some(index) {
    return between(places, :input_too_small, index, 0, last)
  }

  for index, level in levels {
    invariant every done in 0..index { can_divide(0, input.sizes.size, input, [levels[done]], 0) }

    var alone = Nesting.new(places, [level])
    start = alone.furthest(0)
    proof furthest_place_is_furthest_unit(places, input, [level], 0, start)
    proof no_break_fits_after(input, level, places[start].unit)
    if start < last {
      cause: Cause = if level.is_too_small(size_between(places, start, last)) {
        :leftover
      } else {
        :no_break_fits
      }

      return between(places, cause, index, start, first_too_far(places, level, start))
    }
  }

  // A level that fails takes all the coarser ones with it, so the finest is the one to blame.
  var together = Nesting.new(places, levels)
  for index, level in reverse levels {
    invariant together.is_for(places, levels)
    invariant can_divide(0, input.sizes.size, input, levels, index)

    start = together.furthest(index)
    proof furthest_place_is_furthest_unit(places, input, levels, index, start)
    if start < last {
      return between(places, :levels_conflict, index, start, first_too_far(places, level, start))
    }
  }

  none
}

// Blames the finest level that has no division even if the coarser ones have the default counts.
fn blame_counts(places: [Place], levels: [Level]) -> Obstruction {
  last = places.size - 1
  for level in reverse 1..levels.size {
    var nesting = Nesting.new(places, counted_from(levels, level))
    start = nesting.furthest(0)
    if start < last { return between(places, :section_count, level, start, last) }
  }

  Obstruction {
    ..between(places, :section_count, 0, 0, last),
    nearest_below: nearest_below(places, levels),
    nearest_above: nearest_above(places, levels),
  }
}

// One section is tried by itself, since unlike two or more, it may be blank.
fn nearest_below(places: [Place], levels: [Level]) -> Size? {
  fewest = levels[0].min_sections
  if fewest > 2
      and count_sections(places, with_counts(levels, 2, fewest - 1), :most_sections)
        is some(count) {
    return count
  }

  if fewest > 1 {
    count_sections(places, with_counts(levels, 1, 1), :fewest_sections)
  } else {
    none
  }
}

fn nearest_above(places: [Place], levels: [Level]) -> Size? {
  most = try levels[0].max_sections
  if most >= places.size - 1 { return none }
  count_sections(places, with_counts(levels, most + 1, none), :fewest_sections)
}

// Returns the number of coarsest sections in the division that best meets the goal, if there is
// one.
fn count_sections(places: [Place], levels: [Level], goal: Goal) -> Size? {
  var nesting = Nesting.new(places, levels)
  search = Search { places, levels, level: 0, first: 0, last: places.size - 1, goal }
  (try search.choose(quota_of(levels[0]), edit nesting)).size - 1
}

// Returns the first place that's past the maximum from `start`, or else the end of the input.
fn first_too_far(places: [Place], level: Level, start: Size) -> Size {
  places.find_where(place => level.is_too_large(place.offset - places[start].offset))
    else (places.size - 1)
}

fn between(places: [Place], cause: Cause, level: Size, start: Size, end: Size) -> Obstruction {
  Obstruction {
    cause,
    level,
    start: places[start].unit,
    end: places[end].unit,
    size: size_between(places, start, end),
  }
}
