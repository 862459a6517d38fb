// Why the division that the search chooses is the best by the rules.

part of outline

spec fn starts_at(found: [Section], places: [Place], starts: [Size]) -> Bool {
  found.size == starts.size and every at, start in starts {
    start < places.size and found[at].start == places[start].unit
  }
}

spec fn is_about(search: Search, input: Input, gaps: [Gap]) -> Bool {
  describes(search.places, input)
    and is_scored_by(search.places, gaps)
    and search.level < search.levels.size
    and search.goal is :strongest_breaks
}

// Whether some sections divide the units from the search's first place up to the place `end`.
spec fn leads_to(search: Search, input: Input, found: [Section], end: Int) -> Bool {
  Search { places, levels, level, first, .. } = search
  0 <= first < end < places.size
    and found.size > 0
    and divides(found, places[first].unit, places[end].unit, input, levels, level)
}

// The search considers the last section of any division, and ranks it at least as high.
proof fn search_considers(
  search: Search,
  quota: Quota,
  input: Input,
  gaps: [Gap],
  other: [Section],
  end: Int,
) {
  require is_about(search, input, gaps) and leads_to(search, input, other, end)
  require quota.allows(other.size)

  spec last = other[other.size - 1]
  spec start = place_of(search.places, last.start)
  claim search.can_end_with(quota, start, end) and search.places[start].unit == last.start
  claim not rank(other, gaps, search.levels[search.level])
    .beats(search.rank_at(quota.less(1), start))

  decreases other.size

  Search { places, levels, level, first, .. } = search
  rest = other[..other.size - 1]
  all_but_last_divide(other, places[first].unit, places[end].unit, input, levels, level)
  edge_is_place(places, input, first, end, last.start)
  blanks_agree(places, input, start, end)
  headings_agree(places, input, start, end)
  no_division_is_overlooked(
    last.children,
    last.start,
    last.end,
    input,
    levels,
    level + 1,
    quota_at(levels, level + 1),
  )
  divisions_agree(places, input, levels, level + 1, quota_at(levels, level + 1), start, end)
  rank_starts_at_zero(search, quota.less(1))
  if rest.last() is some(previous) {
    search_considers(search, quota.less(1), input, gaps, rest, start)
    rank_is_highest(search, quota.less(1), place_of(places, previous.start), start)
  }
}

// Whether these sections lie between the bounds, each of which is the best start for the next.
spec fn follows_search(search: Search, quota: Quota, bounds: [Size], found: [Section]) -> Bool {
  bounds.size >= 2
    and starts_at(found, search.places, bounds[..bounds.size - 1])
    and search.is_best_path(quota, bounds, bounds[bounds.size - 1])
}

proof fn ranks_agree(
  search: Search,
  quota: Quota,
  input: Input,
  gaps: [Gap],
  bounds: [Size],
  found: [Section],
) {
  require is_about(search, input, gaps) and follows_search(search, quota, bounds, found)
  claim rank(found, gaps, search.levels[search.level])
    == search.rank_at(quota.less(1), bounds[found.size - 1])
  decreases found.size

  rank_starts_at_zero(search, quota.less(1))
  if found.size > 1 {
    ranks_agree(search, quota.less(1), input, gaps, bounds[..found.size], found[..found.size - 1])
    rank_follows_best_start(search, quota.less(1), bounds[found.size - 2], bounds[found.size - 1])
  }
}

proof fn best_starts_win(
  search: Search,
  quota: Quota,
  input: Input,
  gaps: [Gap],
  bounds: [Size],
  found: [Section],
  other: [Section],
) {
  require is_about(search, input, gaps) and follows_search(search, quota, bounds, found)
  require leads_to(search, input, other, bounds[found.size]) and quota.allows(other.size)
  claim is_as_good(found, other, gaps, search.levels[search.level])
  decreases found.size

  Search { places, levels, level, first, .. } = search
  (start, end) = (bounds[found.size - 1], bounds[found.size])
  ranks_agree(search, quota, input, gaps, bounds, found)
  search_considers(search, quota, input, gaps, other, end)
  all_but_last_divide(other, places[first].unit, places[end].unit, input, levels, level)
  if found.size > 1 and other[other.size - 1].start == places[start].unit {
    best_starts_win(
      search,
      quota.less(1),
      input,
      gaps,
      bounds[..found.size],
      found[..found.size - 1],
      other[..other.size - 1],
    )
  }
}
