// Compares the package with a slow model, which lists every possible division of a short input.

import random
import sections { Gap, Level, Obstruction, Options, Section, VectorUnit, split_vectors }

data Case { units: List<VectorUnit>, options: Options }

// The numbers are few and small, so that ties, blank units and tight limits are common.
fn draw_case(edit rng: random.Rng) -> Case {
  units = List.filled_by(rng.between(1, 9), _ => VectorUnit {
    vector: List.filled_by(2, _ => F64(rng.between(-1, 2))),
    size: rng.below(4),
  })

  depth = rng.between(1, 3)
  levels = List.filled_by(depth, level => {
    min_size = rng.below(2 * (depth - level) + 2)
    Level {
      min_size,
      max_size: if rng.chance(0.25) { none } else { min_size + rng.below(5) },
      threshold: 0.125 * F64(rng.below(3)),
    }
  })

  forbidden_breaks = List.filled_by(rng.below(3), _ => rng.between(0, units.size))
  Case {
    units,
    options: Options {
      levels,
      forbidden_breaks,
      window: rng.between(1, 3),
      smoothing: rng.below(3),
    },
  }
}

fn Case.size(self, start: Int, end: Int) -> Int { @units[start..end].sum(unit => unit.size) }

// Lists every division of a range that suits these levels, as the starts of the first level's
// sections.
fn Case.divisions(self, levels: [Level], start: Int, end: Int) -> List<List<Int>> {
  if start == end or levels.is_empty() { return [[]] }
  if start > 0 and @options.forbidden_breaks.has(start) { return [] }

  var found = List<List<Int>>()
  for next in start + 1..=end {
    size = @size(start, next)
    if size < levels[0].min_size or size > (levels[0].max_size else size) { continue }
    if @divisions(levels[1..], start, next).is_empty() { continue }
    for rest in @divisions(levels, next, end) { found.push([start] + rest) }
  }

  found
}

fn Case.can_reach(self, levels: [Level], end: Int) -> Bool {
  is_allowed = end == 0 or end == @units.size or not @options.forbidden_breaks.has(end)
  is_allowed and not @divisions(levels, 0, end).is_empty()
}

fn billionths(number: F64) -> Int {
  (number * 1e9).round().to_int() else panic("a score is small")
}

// Orders divisions from the worst to the best.
fn rank(starts: [Int], gaps: [Gap], level: Level) -> (Int, Int, Int) {
  used = gaps.filter(gap => starts[1..].has(gap.unit))
  gain = used.sum(gap => billionths(gap.strength) - billionths(level.threshold))
  (gain, -used.size, -used.sum(gap => billionths(gap.similarity)))
}

fn total(units: [VectorUnit]) -> List<F64> {
  List.filled_by(2, axis => units.sum(unit => unit.vector[axis]))
}

fn cosine(a: [F64], b: [F64]) -> F64 {
  lengths = a[0].hypot(a[1]) * b[0].hypot(b[1])
  if lengths == 0.0 { 0.0 } else { (a[0] * b[0] + a[1] * b[1]) / lengths }
}

fn has_features(unit: VectorUnit) -> Bool { unit.vector.any(number => number != 0.0) }

fn Case.check_similarities(self, gaps: [Gap]) {
  expect gaps.size == @units.size - 1
  raw = gaps.map(
    gap => cosine(
      total(@units[..gap.unit].filter(has_features).last_items(@options.window)),
      total(@units[gap.unit..].filter(has_features).first_items(@options.window)),
    )
  )

  for at, gap in gaps {
    var sum = 0.0, weights = 0.0
    for other, similarity in raw {
      weight = F64(max(@options.smoothing + 1 - (other - at).abs(), 0))
      sum += weight * similarity
      weights += weight
    }

    expect gap.unit == at + 1 and gap.similarity.is_near(sum / weights, 1e-8)
  }
}

fn Case.check_representative(self, section: Section) {
  members = @units[section.start..section.end]
  chosen = @units[section.representative]
  expect section.start <= section.representative < section.end
  for other in members.filter(has_features) {
    expect has_features(chosen)
    expect cosine(chosen.vector, total(members)) >= cosine(other.vector, total(members)) - 1e-8
  }
}

fn Case.check_sections(self, found: [Section], gaps: [Gap], levels: [Level], start: Int, end: Int) {
  if levels.is_empty() {
    expect found.is_empty()
    return
  }

  starts: List<Int> = found.map(section => section.start)
  divisions = @divisions(levels, start, end)
  expect divisions.has(starts)
  expect divisions.all(other => rank(other, gaps, levels[0]) <= rank(starts, gaps, levels[0]))
  for at, section in found {
    expect section.end == (starts.get(at + 1) else end)
    expect section.size == @size(section.start, section.end)
    expect section.strength == gaps.first_where(gap => gap.unit == section.start)?.strength
    @check_representative(section)
    @check_sections(section.children, gaps, levels[1..], section.start, section.end)
  }
}

// Checks that there's no division, and that what the obstruction says is true.
fn Case.check_obstruction(self, found: Obstruction) {
  Obstruction { cause, level, start, end, size } = found
  levels = @options.levels
  count = @units.size
  expect not @can_reach(levels, count)
  expect start < end and size == @size(start, end)

  is_over = size > (levels[level].max_size else size)
  is_under = size < levels[level].min_size
  alone = levels[level..level + 1]
  match cause {
    :unbreakable => {
      expect is_over
      for unit in start + 1..end { expect @options.forbidden_breaks.has(unit) }
    }
    :input_too_small => expect is_under and start == 0 and end == count
    :leftover => expect is_under and end == count and @stops_at(alone, start)
    :no_break_fits => expect is_over and @stops_at(alone, start)
    :levels_conflict => {
      expect @can_reach(alone, count) and @can_reach(levels[level + 1..], count)
      expect @stops_at(levels[level..], start)
    }
  }
}

fn Case.stops_at(self, levels: [Level], unit: Int) -> Bool {
  @can_reach(levels, unit)
    and every later in unit + 1..@units.size + 1 { not @can_reach(levels, later) }
}

// Returns the name of the way that it ended.
fn Case.check(self) -> Text {
  found = split_vectors(@units, @options) catch Obstruction(obstruction) {
    @check_obstruction(obstruction)
    return obstruction.cause.name
  }

  @check_similarities(found.gaps)
  @check_sections(found.sections, found.gaps, @options.levels, 0, @units.size)
  "divided"
}

test "it gives the best division, or a true obstruction" (seed: u32) {
  var rng = random.new(seed)
  for _ in 0..10 { _ = draw_case(edit rng).check() }
}

test "the drawn cases end in every way" {
  var rng = random.new(1), endings = Map<Text, Int>()
  for _ in 0..3000 { endings.increment(draw_case(edit rng).check()) }
  expect endings.size == 6 and endings.all((_, count) => count >= 10)
  expect endings["divided"] >= 500
}
