// Builds the tree of sections, from the coarsest level down.

import ./breaks
import ./features { Features, Representer }
import ./nesting { Nesting }
import ./places { Level, Place, size_between }
import ./valleys { to_float }

// The units from `start` up to but not including `end`.
pub data Section {
  start: Size,
  end: Size,
  size: Int,
  // The unit that's most like the section as a whole.
  representative: Size,
  // The depth of the dip at `start`, which is 0 if there's no dip. It's none at the input's start.
  strength: F64?,
  // The next level's sections. There's one if it makes no break here, and none at the finest level.
  children: List<Section>,
}

// Returns the coarsest level's sections, or none if no division meets the limits.
pub fn build(places: [Place], levels: [Level], features: Features) -> List<Section>? {
  var nesting = Nesting.new(places, levels), representer = Representer.new(features)
  divide(places, levels, 0, 0, places.size - 1, edit nesting, edit representer)
}

fn divide(
  places: [Place],
  levels: [Level],
  level: Size,
  first: Size,
  last: Size,
  edit nesting: Nesting,
  edit representer: Representer,
) -> List<Section>? {
  var sections = List<Section>()
  if level == levels.size { return sections }

  bounds = try breaks.choose(
    places,
    levels[level],
    first,
    last,
    (start, end) => nesting.can_divide(level + 1, start, end),
  )
  for at in 1..bounds.size {
    (start, end) = (bounds[at - 1], bounds[at])
    children = divide(places, levels, level + 1, start, end, edit nesting, edit representer)
      else panic("a section is only chosen if the finer levels can divide it")

    sections.push(Section {
      start: places[start].unit,
      end: places[end].unit,
      size: size_between(places, start, end),
      representative: representer.choose(places[start].unit, places[end].unit),
      strength: if start == 0 { none } else { to_float(places[start].strength) },
      children,
    })
  }

  sections
}
