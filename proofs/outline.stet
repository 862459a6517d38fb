// The searches work on places, and the rules are about units. These lemmas tie the two together.

part of outline

pub proof fn sizes_agree(places: [Place], input: Input, first: Int, last: Int) {
  require describes(places, input) and 0 <= first <= last < places.size
  claim places[last].offset - places[first].offset
    == input.size(places[first].unit, places[last].unit)
}

// An edge that's between two places is one of the places between them.
pub proof fn edge_is_place(places: [Place], input: Input, first: Int, last: Int, unit: Int) {
  require describes(places, input) and 0 <= first <= last < places.size
  require input.is_edge(unit) and places[first].unit <= unit < places[last].unit
  claim first <= place_of(places, unit) < last and places[place_of(places, unit)].unit == unit
}

pub proof fn divisions_agree(
  places: [Place],
  input: Input,
  levels: [Level],
  level: Int,
  first: Int,
  last: Int,
) {
  require describes(places, input)
    and 0 <= first <= last < places.size
    and 0 <= level <= levels.size

  spec from = places[first].unit
  spec to = places[last].unit
  claim is_divisible(places, levels, level, first, last)
    == can_divide(from, to, input, levels, level)

  decreases (levels.size - level, last - first)

  if level == levels.size or first == last { return }
  prove every start in first..last {
    (is_divisible(places, levels, level, first, start)
        and is_section(places, levels, level, start, last))
      == can_end_with(from, places[start].unit, to, input, levels, level)
  } by {
    divisions_agree(places, input, levels, level, first, start)
    divisions_agree(places, input, levels, level + 1, start, last)
    sizes_agree(places, input, start, last)
  }

  prove every unit in from..to {
    if can_end_with(from, unit, to, input, levels, level) {
      is_divisible(places, levels, level, first, last)
    }
  } by {
    edge_is_place(places, input, first, last, unit)
  }
}

spec fn can_end_with(
  start: Int,
  cut: Int,
  end: Int,
  input: Input,
  levels: [Level],
  level: Int,
) -> Bool {
  0 <= level < levels.size
    and input.is_edge(cut)
    and can_divide(start, cut, input, levels, level)
    and allows(levels[level], input.size(cut, end))
    and can_divide(cut, end, input, levels, level + 1)
}

pub spec fn place_of(places: [Place], unit: Int) -> Int {
  places.find_where(place => place.unit == unit) else places.size
}
