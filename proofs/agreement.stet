// The searches work on places, and the rules are about units. These lemmas tie the two together.

part of places

pub proof fn sizes_agree(places: [Place], input: Input, first: Int, last: Int) {
  require describes(places, input) and 0 <= first <= last < places.size
  claim places[last].offset - places[first].offset
    == input.size(places[first].unit, places[last].unit)
}

pub proof fn blanks_agree(places: [Place], input: Input, first: Int, last: Int) {
  require describes(places, input) and 0 <= first <= last < places.size
  claim (places[first].nonblank < places[last].nonblank)
    == input.is_blank[places[first].unit..places[last].unit].has(false)

  (from, to) = (places[first].unit, places[last].unit)
  prove places[last].nonblank - places[first].nonblank == input.is_blank[from..to].count_of(false)
}

pub proof fn headings_agree(places: [Place], input: Input, first: Int, last: Int) {
  require describes(places, input) and 0 <= first <= last < places.size
  claim (places[first].unit < places[last].last_heading)
    == input.crosses_heading(places[first].unit, places[last].unit)
}

// An edge that's between two places is one of the places between them.
pub proof fn edge_is_place(places: [Place], input: Input, first: Int, last: Int, unit: Int) {
  require describes(places, input) and 0 <= first <= last < places.size
  require input.is_edge(unit) and places[first].unit <= unit < places[last].unit
  claim first <= place_of(places, unit) < last and places[place_of(places, unit)].unit == unit
}

pub proof fn divisions_agree(
  places: [Place],
  input: Input,
  levels: [Level],
  level: Int,
  quota: Quota,
  first: Int,
  last: Int,
) {
  require describes(places, input)
    and 0 <= first <= last < places.size
    and 0 <= level <= levels.size

  spec from = places[first].unit
  spec to = places[last].unit
  claim reaches(places, levels, level, quota, first, last)
    == can_reach(from, to, input, levels, level, quota)

  decreases (levels.size - level, last - first)

  if level == levels.size or first == last or quota.most == 0 { return }
  prove every start in first..last {
    (reaches(places, levels, level, quota.less(1), first, start)
        and is_section(places, levels, level, start, last))
      == can_end_with(from, places[start].unit, to, input, levels, level, quota)
  } by {
    blanks_agree(places, input, start, last)
    divisions_agree(places, input, levels, level, quota.less(1), first, start)
    divisions_agree(places, input, levels, level + 1, quota_at(levels, level + 1), start, last)
  }

  // No other unit can start the last section, since every edge is a place.
  prove every unit in from..to {
    if can_end_with(from, unit, to, input, levels, level, quota) {
      reaches(places, levels, level, quota, first, last)
    }
  }
}

spec fn can_end_with(
  start: Int,
  cut: Int,
  end: Int,
  input: Input,
  levels: [Level],
  level: Int,
  quota: Quota,
) -> Bool {
  0 <= level < levels.size
    and input.is_edge(cut)
    and can_reach(start, cut, input, levels, level, quota.less(1))
    and input.has_content(levels[level], cut, end)
    and not input.crosses_heading(cut, end)
    and allows(levels[level], input.size(cut, end))
    and can_divide(cut, end, input, levels, level + 1)
}

pub spec fn place_of(places: [Place], unit: Int) -> Int {
  places.find_where(place => place.unit == unit) else places.size
}
