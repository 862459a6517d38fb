// Why each kind of obstruction is true of the caller's own units.

part of blame

proof fn furthest_place_is_furthest_unit(
  places: [Place],
  input: Input,
  levels: [Level],
  level: Int,
  end: Int,
) {
  require describes(places, input)
    and 0 <= level < levels.size
    and is_furthest(places, levels, level, end)
  claim stops_at(places[end].unit, input, levels, level)

  prove every at in 0..places.size {
    reaches(places, levels, level, Quota {}, 0, at)
      == can_reach(0, places[at].unit, input, levels, level, Quota {})
  } by {
    divisions_agree(places, input, levels, level, Quota {}, 0, at)
  }
}

// If a break after the furthest place met both limits with no heading between, it would be further
// still.
proof fn no_break_fits_after(input: Input, level: Level, start: Int) {
  require stops_at(start, input, [level], 0) and input.is_edge(start) and level.min_sections == 1
  claim every unit in start + 1..input.sizes.size + 1 {
    if input.is_edge(unit) and not input.crosses_heading(start, unit) {
      not allows(level, input.size(start, unit))
    }
  }
}

// One search can stand in for asking for each exact number, if they agree on blank sections.
proof fn exact_counts_agree(
  places: [Place],
  input: Input,
  levels: [Level],
  asked: [Level],
  count: Size,
) {
  spec exact = with_exactly(levels, count)
  spec last = places.size - 1

  require describes(places, input) and count >= 1 and have_same_sections(exact, asked)

  claim has_division(input, exact) == reaches(places, asked, 0, Quota.exactly(count), 0, last)

  divisions_agree(places, input, exact, 0, quota_of(exact[0]), 0, last)
  same_sections_reach_alike(places, exact, asked, 0, Quota.exactly(count), 0, last)
}
