// The places where a section may start or end, and the limits on the size between two of them.
// A forbidden break isn't a place, so the searches never see one.

part proofs/agreement, proofs/places

import ./limits { Level, quota_at }
import ./quota { Quota }
import ./results { Gap }
import ./rules { Input, allows, can_divide, can_reach }
import ./units { Unit, are_units_of }
import ./valleys { Score, billionths, to_score }

pub type Offset = Int where it >= 0

// The start of the input, an allowed break or the end of the input.
pub data Place {
  unit: Size,              // How many units come before it.
  offset: Offset,          // Their total size.
  nonblank: Size = 0,      // How many of them aren't blank.
  last_heading: Size = 0,  // The last of them that's a heading, or 0 if none is.
  similarity: Score = 0,
  strength: Score = 0,
}

// Lists the places in order.
pub fn list_places(units: [Unit], gaps: [Gap], input: ProofOnly<Input>) -> List<Place> {
  proved require are_units_of(units, input) and gaps.size == units.size - 1
  claim describes(result, input) and is_scored_by(result, gaps)

  var places = List<Place>(), offset = 0, nonblank = 0, last_heading = 0
  places.reserve(units.size + 1)
  for at, unit in units {
    invariant offset == input.sizes[..at].sum() and nonblank == input.is_blank[..at].count_of(false)
    invariant is_last_heading(last_heading, at, input)
    invariant if at > 0 { places.size > 0 and places[0].unit == 0 }
    invariant is_ordered(places)
    invariant every place in places {
      place.unit < at
        and place.offset <= offset
        and place.nonblank <= nonblank
        and place.last_heading <= last_heading
        and is_place(place, input)
        and if place.unit > 0 { has_scores(place, gaps) }
    }

    invariant every edge in 0..at {
      if input.is_edge(edge) {
        any place in places { place.unit == edge }
      }
    }

    if unit.break_before is not :forbidden {
      var place = Place { unit: at, offset, nonblank, last_heading }
      if gaps.get(at - 1) is some(gap) {
        place.similarity = to_score(gap.similarity)
        place.strength = to_score(gap.strength)
      }

      places.push(place)
    }

    offset += unit.size
    if not unit.is_blank { nonblank += 1 }
    if unit.break_before is :heading { last_heading = at }
  }

  places.push(Place { unit: units.size, offset, nonblank, last_heading })
  places
}

// Takes two indexes into `places`.
pub fn size_between(places: [Place], start: Size, end: Size) -> Int {
  places[end].offset - places[start].offset
}

// Says whether a place, which mustn't be the last, is a heading.
pub fn is_heading(places: [Place], at: Size) -> Bool {
  at > 0 and places[at + 1].last_heading == places[at].unit
}

// Says whether a section needs more units than lie between two places. Blank units alone mustn't
// make up a number of sections.
pub fn is_too_short(level: Level, start: Place, end: Place) -> Bool {
  level.is_too_small(end.offset - start.offset)
    or (level.min_sections > 1 and end.nonblank <= start.nonblank)
}

// Says whether the units between two places are too many for one section, because they're over the
// maximum or run across a heading.
pub fn is_too_long(level: Level, start: Place, end: Place) -> Bool {
  level.is_too_large(end.offset - start.offset) or start.unit < end.last_heading
}

// Whether the places are just the input's edges, in order and with the right offsets and headings.
pub spec fn describes(places: [Place], input: Input) -> Bool {
  places.size >= 2
    and places[0].unit == 0
    and places[places.size - 1].unit == input.sizes.size
    and input.is_blank.size == input.sizes.size
    and is_ordered(places)
    and (every place in places { is_place(place, input) })
    and every unit in 0..input.sizes.size + 1 {
      if input.is_edge(unit) {
        any place in places { place.unit == unit }
      }
    }
}

spec fn is_place(place: Place, input: Input) -> Bool {
  input.is_edge(place.unit)
    and input.is_blank.size == input.sizes.size
    and place.offset == input.sizes[..place.unit].sum()
    and place.nonblank == input.is_blank[..place.unit].count_of(false)
    and is_last_heading(place.last_heading, place.unit, input)
}

// Whether this is the last heading before a unit, or 0 if there's none.
spec fn is_last_heading(heading: Int, unit: Int, input: Input) -> Bool {
  (heading == 0 or (heading < unit and input.headings.has(heading) and input.is_edge(heading)))
    and not input.crosses_heading(heading, unit)
}

// Whether each place that's a break has its gap's scores.
pub spec fn is_scored_by(places: [Place], gaps: [Gap]) -> Bool {
  every at in 1..places.size - 1 { has_scores(places[at], gaps) }
}

spec fn has_scores(place: Place, gaps: [Gap]) -> Bool {
  gaps.get(place.unit - 1) is some(gap)
    and billionths(gap.strength) == place.strength
    and billionths(gap.similarity) == place.similarity
}

pub spec fn is_ordered(places: [Place]) -> Bool {
  every j in 0..places.size {
    places[j].offset >= 0 and every i in 0..j {
      places[i].unit < places[j].unit
        and places[i].offset <= places[j].offset
        and places[i].nonblank <= places[j].nonblank
        and places[i].last_heading <= places[j].last_heading
    }
  }
}

pub spec fn is_far_enough(places: [Place], level: Level, start: Int, end: Int) -> Bool {
  0 <= start <= end < places.size
    and places[end].offset - places[start].offset >= level.min_size
    and if level.min_sections > 1 { places[start].nonblank < places[end].nonblank }
}

pub spec fn is_near_enough(places: [Place], level: Level, start: Int, end: Int) -> Bool {
  0 <= start <= end < places.size
    and places[end].last_heading <= places[start].unit
    and if level.max_size is some(limit) { places[end].offset - places[start].offset <= limit }
}

// Whether the units between two places can be one section, going by its size, the headings and any
// need for a nonblank unit.
pub spec fn fits(places: [Place], level: Level, start: Int, end: Int) -> Bool {
  start < end
    and is_far_enough(places, level, start, end)
    and is_near_enough(places, level, start, end)
}

// Whether the units between two places can be divided into as many sections of this level as the
// quota allows, each of which can be divided as the next level asks, and so on.
pub spec fn reaches(
  places: [Place],
  levels: [Level],
  level: Int,
  quota: Quota,
  first: Int,
  last: Int,
) -> Bool {
  claim if result and 0 <= level < levels.size { quota.fewest <= last - first }
  decreases (max(levels.size - level, 0), max(last - first, 0))

  if level < 0 or level >= levels.size { return true }
  if first == last { return quota.fewest == 0 }
  quota.most != 0 and any start in first..last {
    reaches(places, levels, level, quota.less(1), first, start)
      and fits(places, levels[level], start, last)
      and reaches(places, levels, level + 1, quota_at(levels, level + 1), start, last)
  }
}

// The same as `reaches`, for the level's own counts.
pub spec fn is_divisible(
  places: [Place],
  levels: [Level],
  level: Int,
  first: Int,
  last: Int,
) -> Bool {
  reaches(places, levels, level, quota_at(levels, level), first, last)
}

// Whether the units between two places can be one section, which the finer levels can divide.
pub spec fn is_section(places: [Place], levels: [Level], level: Int, start: Int, end: Int) -> Bool {
  0 <= level < levels.size
    and fits(places, levels[level], start, end)
    and is_divisible(places, levels, level + 1, start, end)
}

// Whether some section that starts at `start` ends at `end` or later.
pub spec fn is_open(places: [Place], levels: [Level], level: Int, start: Int, end: Int) -> Bool {
  any later in end..places.size { is_section(places, levels, level, start, later) }
}
