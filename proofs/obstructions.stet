// Why each kind of obstruction is true of the caller's own units.

part of obstructions

proof fn furthest_place_is_furthest_unit(
  places: [Place],
  input: Input,
  levels: [Level],
  level: Int,
  end: Int,
) {
  require describes(places, input)
    and 0 <= level < levels.size
    and is_furthest(places, levels, level, end)
  claim stops_at(places[end].unit, input, levels, level)

  prove every at in 0..places.size {
    is_divisible(places, levels, level, 0, at)
      == can_divide(0, places[at].unit, input, levels, level)
  } by {
    divisions_agree(places, input, levels, level, 0, at)
  }
}

// If a break after the furthest place met both limits, it would be further still.
proof fn no_break_fits_after(input: Input, level: Level, start: Int) {
  require stops_at(start, input, [level], 0) and input.is_edge(start)
  claim every unit in start + 1..input.sizes.size + 1 {
    if input.is_edge(unit) { not allows(level, input.size(start, unit)) }
  }
}
