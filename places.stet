// The places where a section may start or end, and the limits on the size between two of them.
// A forbidden break isn't a place, so the searches never see one.

part proofs/agreement, proofs/places

import ./limits { Level, quota_at }
import ./quota { Quota }
import ./results { Gap }
import ./rules { Input, allows, can_divide, can_reach }
import ./valleys { Score, billionths }

pub type Offset = Int where it >= 0

// The start of the input, an allowed break or the end of the input.
pub data Place {
  unit: Size,          // How many units come before it.
  offset: Offset,      // Their total size.
  nonblank: Size = 0,  // How many of them aren't blank.
  heading: Size = 0,   // The last of them that's a heading, or 0 if none is.
  similarity: Score = 0,
  strength: Score = 0,
}

// Lists the places in order. The last four lists have an item for the gap after each unit but the
// last.
pub fn list_places(
  sizes: [Size],
  is_blank: [Bool],
  is_allowed: [Bool],
  is_heading: [Bool],
  curve: [Score],
  strengths: [Score],
) -> List<Place> {
  require is_blank.size == sizes.size and is_allowed.size == sizes.size - 1
  require is_heading.size == is_allowed.size
  require curve.size == is_allowed.size and strengths.size == is_allowed.size
  proved require sizes.sum() <= Int.max_value()
  claim result.size >= 2 and result[0].unit == 0 and result[result.size - 1].unit == sizes.size
  claim is_ordered(result)
  claim every place in result { is_place(place, sizes, is_blank, is_allowed) }
  claim every place in result { is_last_heading(place.heading, place.unit, is_heading) }
  claim every at in 1..result.size - 1 { has_scores(result[at], curve, strengths) }
  claim every gap in 0..is_allowed.size {
    if is_allowed[gap] {
      any place in result { place.unit == gap + 1 }
    }
  }

  var places: List<Place> = [Place { unit: 0, offset: 0 }], offset = 0, nonblank = 0, heading = 0
  for gap in 0..is_allowed.size {
    invariant offset == sizes[..gap].sum() and nonblank == is_blank[..gap].count_of(false)
    invariant is_last_heading(heading, gap + 1, is_heading)
    invariant every place in places {
      place.unit <= gap
        and place.offset <= offset
        and place.nonblank <= nonblank
        and place.heading <= heading
        and is_last_heading(place.heading, place.unit, is_heading)
        and is_place(place, sizes, is_blank, is_allowed)
    }

    offset += sizes[gap]
    if not is_blank[gap] { nonblank += 1 }
    if is_allowed[gap] {
      places.push(Place {
        unit: gap + 1,
        offset,
        nonblank,
        heading,
        similarity: curve[gap],
        strength: strengths[gap],
      })
    }

    if is_heading[gap] { heading = gap + 1 }
  }

  if not is_blank[sizes.size - 1] { nonblank += 1 }
  places.push(Place { unit: sizes.size, offset: offset + sizes[sizes.size - 1], nonblank, heading })
  places
}

// Takes two indexes into `places`.
pub fn size_between(places: [Place], start: Size, end: Size) -> Int {
  places[end].offset - places[start].offset
}

// Says whether a section needs more units than lie between two places. Blank units alone mustn't
// make up a number of sections.
pub fn is_too_short(level: Level, start: Place, end: Place) -> Bool {
  level.is_too_small(end.offset - start.offset)
    or (level.min_sections > 1 and end.nonblank <= start.nonblank)
}

// Says whether the units between two places are too many for one section, because they're over the
// maximum or run across a heading.
pub fn is_too_long(level: Level, start: Place, end: Place) -> Bool {
  level.is_too_large(end.offset - start.offset) or start.unit < end.heading
}

// Whether the places are just the input's edges, in order and with the right offsets and headings.
pub spec fn describes(places: [Place], input: Input) -> Bool {
  places.size >= 2
    and places[0].unit == 0
    and places[places.size - 1].unit == input.sizes.size
    and input.is_blank.size == input.sizes.size
    and is_ordered(places)
    and (every place in places {
      input.is_edge(place.unit)
        and place.offset == input.sizes[..place.unit].sum()
        and place.nonblank == input.is_blank[..place.unit].count_of(false)
        and (place.heading == 0
          or (place.heading < place.unit
            and input.headings.has(place.heading)
            and input.is_edge(place.heading)))
        and not input.crosses_heading(place.heading, place.unit)
    })
    and every unit in 0..input.sizes.size + 1 {
      if input.is_edge(unit) {
        any place in places { place.unit == unit }
      }
    }
}

// Whether each place that's a break has its gap's scores.
pub spec fn is_scored_by(places: [Place], gaps: [Gap]) -> Bool {
  every at in 1..places.size - 1 {
    gaps.get(places[at].unit - 1) is some(gap)
      and billionths(gap.strength) == places[at].strength
      and billionths(gap.similarity) == places[at].similarity
  }
}

pub spec fn is_ordered(places: [Place]) -> Bool {
  every j in 0..places.size {
    places[j].offset >= 0 and every i in 0..j {
      places[i].unit < places[j].unit
        and places[i].offset <= places[j].offset
        and places[i].nonblank <= places[j].nonblank
        and places[i].heading <= places[j].heading
    }
  }
}

pub spec fn is_place(place: Place, sizes: [Size], is_blank: [Bool], is_allowed: [Bool]) -> Bool {
  place.unit <= sizes.size
    and is_blank.size == sizes.size
    and place.nonblank == is_blank[..place.unit].count_of(false)
    and place.offset == sizes[..place.unit].sum()
    and (is_allowed.get(place.unit - 1) else true)
}

// Whether this is the last heading before a unit, or 0 if there's none.
pub spec fn is_last_heading(heading: Int, unit: Int, is_heading: [Bool]) -> Bool {
  (heading == 0 or (heading < unit and is_heading.get(heading - 1) == true))
    and every gap, has_one in is_heading {
      if has_one { not (heading < gap + 1 < unit) }
    }
}

pub spec fn has_scores(place: Place, curve: [Score], strengths: [Score]) -> Bool {
  curve.get(place.unit - 1) == place.similarity and strengths.get(place.unit - 1) == place.strength
}

pub spec fn is_far_enough(places: [Place], level: Level, start: Int, end: Int) -> Bool {
  0 <= start <= end < places.size
    and places[end].offset - places[start].offset >= level.min_size
    and if level.min_sections > 1 { places[start].nonblank < places[end].nonblank }
}

pub spec fn is_near_enough(places: [Place], level: Level, start: Int, end: Int) -> Bool {
  0 <= start <= end < places.size
    and places[end].heading <= places[start].unit
    and if level.max_size is some(limit) { places[end].offset - places[start].offset <= limit }
}

// Whether the units between two places can be one section, going by its size, the headings and any
// need for a nonblank unit.
pub spec fn fits(places: [Place], level: Level, start: Int, end: Int) -> Bool {
  start < end
    and is_far_enough(places, level, start, end)
    and is_near_enough(places, level, start, end)
}

// Whether the units between two places can be divided into as many sections of this level as the
// quota allows, each of which can be divided as the next level asks, and so on.
pub spec fn reaches(
  places: [Place],
  levels: [Level],
  level: Int,
  quota: Quota,
  first: Int,
  last: Int,
) -> Bool {
  claim if result and 0 <= level < levels.size { quota.fewest <= last - first }
  decreases (max(levels.size - level, 0), max(last - first, 0))

  if level < 0 or level >= levels.size { return true }
  if first == last { return quota.fewest == 0 }
  quota.most != 0 and any start in first..last {
    reaches(places, levels, level, quota.less(1), first, start)
      and fits(places, levels[level], start, last)
      and reaches(places, levels, level + 1, quota_at(levels, level + 1), start, last)
  }
}

// The same as `reaches`, for the level's own counts.
pub spec fn is_divisible(
  places: [Place],
  levels: [Level],
  level: Int,
  first: Int,
  last: Int,
) -> Bool {
  reaches(places, levels, level, quota_at(levels, level), first, last)
}

// Whether the units between two places can be one section, which the finer levels can divide.
pub spec fn is_section(places: [Place], levels: [Level], level: Int, start: Int, end: Int) -> Bool {
  0 <= level < levels.size
    and fits(places, levels[level], start, end)
    and is_divisible(places, levels, level + 1, start, end)
}

// Whether some section that starts at `start` ends at `end` or later.
pub spec fn is_open(places: [Place], levels: [Level], level: Int, start: Int, end: Int) -> Bool {
  any later in end..places.size { is_section(places, levels, level, start, later) }
}
