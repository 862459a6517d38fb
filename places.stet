// The places where a section may start or end, and the limits on the size between two of them.
// A forbidden break isn't a place, so the searches never see one.

part proofs/places

import ./quota { Quota }
import ./valleys { Score }

// One level of nesting, such as chapters or paragraphs.
pub data Level {
  // A section's size is the total of its units' sizes. Both limits are inclusive.
  min_size: Size = 0,
  max_size: Size? = none,
  // What a break costs, from 0 to 2. One that's no stronger is only made at a heading, or for the
  // sake of the sizes and counts.
  threshold: F64 = 0.1,
  // How many sections the whole input has, or at a finer level, how many children each section
  // above has. Both limits are inclusive. If the minimum is above 1, each needs a nonblank unit.
  min_sections: Int = 1,
  max_sections: Int? = none,
}

pub fn Level.is_too_small(self, size: Int) -> Bool { size < @min_size }

pub fn Level.is_too_large(self, size: Int) -> Bool { @max_size is some(limit) and size > limit }

// Any units make at least one section, so a fewest of 1 needs no counting.
pub fn quota_of(level: Level) -> Quota {
  Quota {
    fewest: if level.min_sections > 1 { level.min_sections } else { 0 },
    most: if level.max_sections is some(limit) { max(limit, 0) } else { none },
  }
}

pub type Offset = Int where it >= 0

// The start of the input, an allowed break or the end of the input.
pub data Place {
  unit: Size,          // How many units come before it.
  offset: Offset,      // Their total size.
  nonblank: Size = 0,  // How many of them aren't blank.
  heading: Size = 0,   // The last of them that's a heading, or 0 if none is.
  similarity: Score = 0,
  strength: Score = 0,
}

// Lists the places in order. The last four lists have an item for the gap after each unit but the
// last.
pub fn list_places(
  sizes: [Size],
  is_blank: [Bool],
  is_allowed: [Bool],
  is_heading: [Bool],
  curve: [Score],
  strengths: [Score],
) -> List<Place> {
  require is_blank.size == sizes.size and is_allowed.size == sizes.size - 1
  require is_heading.size == is_allowed.size
  require curve.size == is_allowed.size and strengths.size == is_allowed.size
  proved require sizes.sum() <= Int.max_value()
  claim result.size >= 2 and result[0].unit == 0 and result[result.size - 1].unit == sizes.size
  claim is_ordered(result)
  claim every place in result { is_place(place, sizes, is_blank, is_allowed) }
  claim every place in result { is_last_heading(place.heading, place.unit, is_heading) }
  claim every at in 1..result.size - 1 { has_scores(result[at], curve, strengths) }
  claim every gap in 0..is_allowed.size {
    if is_allowed[gap] {
      any place in result { place.unit == gap + 1 }
    }
  }

  var places: List<Place> = [Place { unit: 0, offset: 0 }], offset = 0, nonblank = 0, heading = 0
  for gap in 0..is_allowed.size {
    invariant offset == sizes[..gap].sum() and nonblank == is_blank[..gap].count_of(false)
    invariant is_last_heading(heading, gap + 1, is_heading)
    invariant every place in places {
      place.unit <= gap
        and place.offset <= offset
        and place.nonblank <= nonblank
        and place.heading <= heading
        and is_last_heading(place.heading, place.unit, is_heading)
        and is_place(place, sizes, is_blank, is_allowed)
    }

    offset += sizes[gap]
    if not is_blank[gap] { nonblank += 1 }
    if is_allowed[gap] {
      places.push(Place {
        unit: gap + 1,
        offset,
        nonblank,
        heading,
        similarity: curve[gap],
        strength: strengths[gap],
      })
    }

    if is_heading[gap] { heading = gap + 1 }
  }

  if not is_blank[sizes.size - 1] { nonblank += 1 }
  places.push(Place { unit: sizes.size, offset: offset + sizes[sizes.size - 1], nonblank, heading })
  places
}

// Takes two indexes into `places`.
pub fn size_between(places: [Place], start: Size, end: Size) -> Int {
  places[end].offset - places[start].offset
}

// Says whether a section needs more units than lie between two places. Blank units alone mustn't
// make up a number of sections.
pub fn is_too_short(level: Level, start: Place, end: Place) -> Bool {
  level.is_too_small(end.offset - start.offset)
    or (level.min_sections > 1 and end.nonblank <= start.nonblank)
}

// Says whether the units between two places are too many for one section, because they're over the
// maximum or run across a heading.
pub fn is_too_long(level: Level, start: Place, end: Place) -> Bool {
  level.is_too_large(end.offset - start.offset) or start.unit < end.heading
}

pub spec fn is_ordered(places: [Place]) -> Bool {
  every j in 0..places.size {
    places[j].offset >= 0 and every i in 0..j {
      places[i].unit < places[j].unit
        and places[i].offset <= places[j].offset
        and places[i].nonblank <= places[j].nonblank
        and places[i].heading <= places[j].heading
    }
  }
}

pub spec fn is_place(place: Place, sizes: [Size], is_blank: [Bool], is_allowed: [Bool]) -> Bool {
  place.unit <= sizes.size
    and is_blank.size == sizes.size
    and place.nonblank == is_blank[..place.unit].count_of(false)
    and place.offset == sizes[..place.unit].sum()
    and (is_allowed.get(place.unit - 1) else true)
}

// Whether this is the last heading before a unit, or 0 if there's none.
pub spec fn is_last_heading(heading: Int, unit: Int, is_heading: [Bool]) -> Bool {
  (heading == 0 or (heading < unit and is_heading.get(heading - 1) == true))
    and every gap, has_one in is_heading {
      if has_one { not (heading < gap + 1 < unit) }
    }
}

pub spec fn has_scores(place: Place, curve: [Score], strengths: [Score]) -> Bool {
  curve.get(place.unit - 1) == place.similarity and strengths.get(place.unit - 1) == place.strength
}

pub spec fn is_far_enough(places: [Place], level: Level, start: Int, end: Int) -> Bool {
  0 <= start <= end < places.size
    and places[end].offset - places[start].offset >= level.min_size
    and if level.min_sections > 1 { places[start].nonblank < places[end].nonblank }
}

pub spec fn is_near_enough(places: [Place], level: Level, start: Int, end: Int) -> Bool {
  0 <= start <= end < places.size
    and places[end].heading <= places[start].unit
    and if level.max_size is some(limit) { places[end].offset - places[start].offset <= limit }
}

// Whether the units between two places can be one section, going by its size, the headings and any
// need for a nonblank unit.
pub spec fn fits(places: [Place], level: Level, start: Int, end: Int) -> Bool {
  start < end
    and is_far_enough(places, level, start, end)
    and is_near_enough(places, level, start, end)
}

// Whether the units between two places can be divided into as many sections of this level as the
// quota allows, each of which can be divided as the next level asks, and so on.
pub spec fn reaches(
  places: [Place],
  levels: [Level],
  level: Int,
  quota: Quota,
  first: Int,
  last: Int,
) -> Bool {
  claim if result and 0 <= level < levels.size { quota.fewest <= last - first }
  decreases (max(levels.size - level, 0), max(last - first, 0))

  if level < 0 or level >= levels.size { return true }
  if first == last { return quota.fewest == 0 }
  quota.most != 0 and any start in first..last {
    reaches(places, levels, level, quota.less(1), first, start)
      and fits(places, levels[level], start, last)
      and reaches(places, levels, level + 1, quota_at(levels, level + 1), start, last)
  }
}

pub spec fn quota_at(levels: [Level], level: Int) -> Quota {
  if 0 <= level < levels.size { quota_of(levels[level]) } else { Quota {} }
}

// The same as `reaches`, for the level's own counts.
pub spec fn is_divisible(
  places: [Place],
  levels: [Level],
  level: Int,
  first: Int,
  last: Int,
) -> Bool {
  reaches(places, levels, level, quota_at(levels, level), first, last)
}

// Whether the units between two places can be one section, which the finer levels can divide.
pub spec fn is_section(places: [Place], levels: [Level], level: Int, start: Int, end: Int) -> Bool {
  0 <= level < levels.size
    and fits(places, levels[level], start, end)
    and is_divisible(places, levels, level + 1, start, end)
}

// Whether some section that starts at `start` ends at `end` or later.
pub spec fn is_open(places: [Place], levels: [Level], level: Int, start: Int, end: Int) -> Bool {
  any later in end..places.size { is_section(places, levels, level, start, later) }
}
