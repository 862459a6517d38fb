// Compares the package with a slow model, which lists every possible division of a short input.

import math
import random
import sections {
  Cause, Gap, Level, Obstruction, Options, Outline, Section, TermUnit, VectorUnit, split_terms,
  split_vectors,
}

// The numbers are few and small, so that ties, blank units and tight limits are common.
type Kind =
  | spread  // Vectors that point in many directions.
  | line    // Multiples of one vector, which often cancel out, and don't divide evenly.
  | counts  // These are given to the package as term counts.

data Case { kind: Kind, units: List<VectorUnit>, options: Options }

const dimensions = 4

fn draw_vector(kind: Kind, edit rng: random.Rng) -> List<F64> {
  numbers: List<Int> = match kind {
    :spread => [rng.between(-1, 2), rng.between(-1, 2), 0, 0]
    :line => {
      times = rng.between(-5, 5)
      [0, times, 0, 7 * times]
    }
    :counts => List.filled_by(dimensions, _ => if rng.chance(0.6) { 0 } else { rng.between(1, 5) })
  }

  numbers.map(number => F64(number))
}

fn draw_case(kind: Kind, edit rng: random.Rng) -> Case {
  units = List.filled_by(rng.between(1, 9), _ => VectorUnit {
    vector: draw_vector(kind, edit rng),
    size: rng.below(4),
  })

  depth = rng.between(1, 3)
  levels = List.filled_by(depth, level => {
    min_size = rng.below(2 * (depth - level) + 2)
    Level {
      min_size,
      max_size: if rng.chance(0.25) { none } else { min_size + rng.below(5) },
      threshold: 0.125 * F64(rng.below(3)),
    }
  })

  forbidden_breaks = List.filled_by(rng.below(3), _ => rng.between(0, units.size))
  Case {
    kind,
    units,
    options: Options {
      levels,
      forbidden_breaks,
      window: rng.between(1, 3),
      smoothing: rng.below(3),
    },
  }
}

// Each unit lists its terms in another order, and every other one lists those that it lacks too.
fn Case.term_units(self) -> List<TermUnit> {
  List.filled_by(@units.size, unit => {
    var counts = Map<Text, Int>()
    for turn in unit..unit + dimensions {
      axis = turn % dimensions
      count = @units[unit].vector[axis].to_int() else panic("a count is small")
      if count > 0 or unit % 2 == 1 { counts["term {axis}"] = count }
    }

    TermUnit { counts, size: @units[unit].size }
  })
}

fn Case.split(self) -> Outline {
  match @kind {
    :spread | :line => split_vectors(@units, @options)
    :counts => split_terms(@term_units(), @options)
  }
}

fn Case.size(self, start: Int, end: Int) -> Int { @units[start..end].sum(unit => unit.size) }

// Lists every division of a range that suits these levels, as the starts of the first level's
// sections.
fn Case.divisions(self, levels: [Level], start: Int, end: Int) -> List<List<Int>> {
  level = levels.first() else return [[]]
  @uncounted(levels, start, end)
    .filter(starts => level.min_sections <= starts.size <= (level.max_sections else starts.size))
}

// The same, but with any number of the first level's sections.
fn Case.uncounted(self, levels: [Level], start: Int, end: Int) -> List<List<Int>> {
  if start == end { return [[]] }
  if start > 0 and @options.forbidden_breaks.has(start) { return [] }

  var found = List<List<Int>>()
  for next in start + 1..=end {
    if @options.headings.any(heading => start < heading < next) { continue }
    size = @size(start, next)
    if size < levels[0].min_size or size > (levels[0].max_size else size) { continue }
    if levels[0].min_sections > 1 and not @units[start..next].any(has_features) { continue }
    if @divisions(levels[1..], start, next).is_empty() { continue }
    for rest in @uncounted(levels, next, end) { found.push([start] + rest) }
  }

  found
}

// Lists where a section may start or end.
fn Case.edges(self) -> List<Int> {
  List
    .filled_by(@units.size + 1, unit => unit)
    .filter(unit => unit == 0 or unit == @units.size or not @options.forbidden_breaks.has(unit))
}

// Returns the furthest that sections can reach from the start of the input.
fn Case.reach(self, levels: [Level]) -> Int {
  @edges().last_where(end => not @uncounted(levels, 0, end).is_empty())
    else panic("the start is always reached")
}

fn Case.is_over(self, level: Int, start: Int, end: Int) -> Bool {
  @options.levels[level].max_size is some(limit) and @size(start, end) > limit
}

fn Case.blame(self, cause: Cause, level: Int, start: Int, end: Int) -> Obstruction {
  Obstruction { cause, level, start, end, size: @size(start, end) }
}

// Returns the first heading after `start`, or else the end of the input.
fn Case.stop(self, start: Int) -> Int {
  @options.headings.filter(heading => heading > start).min() else @units.size
}

// Blames the units from `start` up to the first edge that's past the maximum, or else to the stop.
fn Case.blame_next(self, cause: Cause, level: Int, start: Int) -> Obstruction {
  end = @edges().first_where(edge => edge > start and @is_over(level, start, edge)) else @units.size
  @blame(cause, level, start, min(end, @stop(start)))
}

// Puts the counts of this many of the coarsest levels back to the defaults.
fn Case.relaxed(self, count: Int) -> List<Level> {
  @options.levels[..count].map(level => Level { ..level, min_sections: 1, max_sections: none })
    + @options.levels[count..]
}

fn Case.is_possible(self, levels: [Level]) -> Bool {
  not @divisions(levels, 0, @units.size).is_empty()
}

fn Case.blame_counts(self) -> Obstruction? {
  (levels, count) = (@options.levels, @units.size)
  level = try List.filled_by(levels.size, at => at).last_where(at => not @is_possible(@relaxed(at)))
  if level > 0 {
    start = @reach(@relaxed(level))
    return @blame(:section_count, level, start, @stop(start))
  }

  working = List.filled_by(count, at => Size(at + 1)).filter(number => {
    @is_possible([Level { ..levels[0], min_sections: number, max_sections: number }] + levels[1..])
  })

  Obstruction {
    ..@blame(:section_count, 0, 0, count),
    nearest_below: working.last_where(number => number < levels[0].min_sections),
    nearest_above: working.first_where(number => number > (levels[0].max_sections else number)),
  }
}

// Tries every range that holds the unit.
fn Case.is_stranded(self, level: Int, unit: Int) -> Bool {
  for start in 0..=unit {
    for end in unit + 1..=@stop(start) {
      if @units[start..end].any(has_features) and not @is_over(level, start, end) { return false }
    }
  }

  not has_features(@units[unit])
}

fn Case.blame_blanks(self, level: Int) -> Obstruction? {
  if @options.levels[level].min_sections == 1 or not @units.any(has_features) { return none }
  is_stranded = List.filled_by(@units.size, unit => @is_stranded(level, unit)) + [false]
  start = try is_stranded.find(true)
  @blame(:only_blanks, level, start, start + try is_stranded[start..].find(false))
}

// Lists everything that's in the way, by level and then by position.
fn Case.obstructions(self) -> List<Obstruction> {
  (levels, count, edges) = (@relaxed(@options.levels.size), @units.size, @edges())
  var found = List<Obstruction>()
  for level, limits in levels {
    for at in 1..edges.size {
      if @is_over(level, edges[at - 1], edges[at]) {
        found.push(@blame(:unbreakable, level, edges[at - 1], edges[at]))
      }
    }

    if @size(0, count) < limits.min_size { found.push(@blame(:input_too_small, level, 0, count)) }
    if @blame_blanks(level) is some(obstruction) { found.push(obstruction) }

    alone = @reach([limits])
    together = @reach(levels[level..])
    if alone < count and @size(alone, @stop(alone)) < limits.min_size {
      found.push(@blame(:leftover, level, alone, @stop(alone)))
    } else if alone < count {
      found.push(@blame_next(:no_break_fits, level, alone))
    } else if together < count and @reach(levels[level + 1..]) == count {
      found.push(@blame_next(:levels_conflict, level, together))
    }
  }

  if @blame_counts() is some(obstruction) { found.push(obstruction) }
  found
}

table priority(cause: Cause) -> Int {
  :unbreakable                => 0
  :input_too_small            => 1
  :leftover or :no_break_fits => 2
  :levels_conflict            => 3
  :only_blanks                => 4
  :section_count              => 5
}

fn billionths(number: F64) -> Int {
  (number * 1e9).round().to_int() else panic("a score is small")
}

// Orders divisions from the worst to the best.
fn rank(starts: [Int], gaps: [Gap], level: Level) -> (Int, Int, Int, List<Int>) {
  used = gaps.filter(gap => starts[1..].has(gap.unit))
  gain = used.sum(gap => billionths(gap.strength) - billionths(level.threshold))
  (gain, -used.size, -used.sum(gap => billionths(gap.similarity)), starts.reversed())
}

fn total(units: [VectorUnit]) -> List<F64> {
  List.filled_by(dimensions, axis => math.exact_sum(units.map(unit => unit.vector[axis])))
}

fn cosine(a: [F64], b: [F64]) -> F64 {
  lengths = (math.dot(a, a) * math.dot(b, b)).sqrt()
  if lengths == 0.0 { 0.0 } else { math.dot(a, b) / lengths }
}

fn has_features(unit: VectorUnit) -> Bool { unit.vector.any(number => number != 0.0) }

// Scores the input with its blanks removed. Each gap goes by the nonblank units on either side of
// it, or else by the nearest two.
fn Case.check_similarities(self, gaps: [Gap]) {
  expect gaps.map(gap => gap.unit) == List.filled_by(@units.size - 1, at => at + 1)
  kept = @units.filter(has_features)
  if kept.size < 2 {
    expect gaps.all(gap => gap.similarity == 0.0 and gap.unsmoothed_similarity == 0.0)
    return
  }

  raw = List.filled_by(
    kept.size - 1,
    at => cosine(
      total(kept[..at + 1].last_items(@options.window)),
      total(kept[at + 1..].first_items(@options.window)),
    ),
  )

  for gap in gaps {
    at = (@units[..gap.unit].count(has_features) - 1).clamp(0, raw.size - 1)
    var sum = 0.0, weights = 0.0
    for other, similarity in raw {
      weight = F64(max(@options.smoothing + 1 - (other - at).abs(), 0))
      sum += weight * similarity
      weights += weight
    }

    expect gap.similarity.is_near(sum / weights, 1e-8)
    expect gap.unsmoothed_similarity.is_near(raw[at], 1e-8)
  }
}

// Says whether the gap before a unit has no heading, and only blanks part it from a gap that has.
fn Case.gives_way(self, unit: Int) -> Bool {
  not @options.headings.has(unit) and @options.headings.any(heading => {
    0 < heading < @units.size
      and not @units[min(unit, heading)..max(unit, heading)].any(has_features)
  })
}

// Returns how many nonblank units come before a gap, which is its number once blanks are removed.
fn Case.number(self, gap: Gap) -> Int { @units[..gap.unit].count(has_features) }

// Returns the gap that gets the strength of a dip at this one.
fn Case.destination(self, gaps: [Gap], dip: Gap) -> Gap {
  last = @units.count(has_features) - 1
  gaps
      .filter(gap => (@number(gap) - @number(dip)).abs() == 1 and 1 < @number(gap) < last)
      .filter(gap => not @options.forbidden_breaks.has(gap.unit))
      .filter(gap => gap.unsmoothed_similarity < dip.unsmoothed_similarity)
      .min_by(
        gap => (
          gap.unsmoothed_similarity,
          @number(gap),
          not @options.headings.has(gap.unit),
          gap.unit,
        )
      )
    else dip
}

// Walks outward from each gap, as far as a lower allowed one. Of equal gaps, the first is lower.
fn Case.check_strengths(self, gaps: [Gap]) {
  allowed =
    gaps.filter(gap => not @options.forbidden_breaks.has(gap.unit) and not @gives_way(gap.unit))
  var strengths = List.filled(gaps.size, 0)
  for gap in allowed {
    lower = allowed.filter(other => (other.similarity, other.unit) < (gap.similarity, gap.unit))
    from = lower.last_where(other => other.unit < gap.unit)?.unit else 0
    to = lower.first_where(other => other.unit > gap.unit)?.unit else @units.size
    climb = min(highest(gaps[from..gap.unit]), highest(gaps[gap.unit - 1..to - 1])) - gap.similarity
    if climb == 0.0 { continue }
    edit strength = strengths[@destination(gaps, gap).unit - 1]
    strength = max(strength, billionths(climb))
  }

  expect gaps.map(gap => billionths(gap.strength)) == strengths
}

fn highest(gaps: [Gap]) -> F64 {
  gaps.map(gap => gap.similarity).max() else panic("each side includes the gap itself")
}

// Returns the earliest of the units that are most like the range.
fn Case.representative(self, start: Int, end: Int) -> Int {
  sum = total(@units[start..end])
  List
      .filled_by(end - start, at => start + at)
      .filter(unit => has_features(@units[unit]))
      .max_by(unit => (billionths(cosine(@units[unit].vector, sum)), -unit))
    else start
}

fn Case.check_sections(self, found: [Section], gaps: [Gap], levels: [Level], start: Int, end: Int) {
  if levels.is_empty() {
    expect found.is_empty()
    return
  }

  starts: List<Int> = found.map(section => section.start)
  divisions = @divisions(levels, start, end)
  expect divisions.has(starts)
  expect divisions.all(other => rank(other, gaps, levels[0]) <= rank(starts, gaps, levels[0]))
  for at, section in found {
    expect section.end == (starts.get(at + 1) else end)
    expect section.size == @size(section.start, section.end)
    expect section.strength == gaps.first_where(gap => gap.unit == section.start)?.strength
    expect section.representative == @representative(section.start, section.end)
    @check_sections(section.children, gaps, levels[1..], section.start, section.end)
  }
}

// Checks that there's no division, and that what the obstruction says is true.
fn Case.check_obstruction(self, found: Obstruction) {
  expect not @is_possible(@options.levels)
  expect found == @obstructions().min_by(other => priority(other.cause))
  expect found.start < found.end
  if found.cause is :no_break_fits { expect @is_over(found.level, found.start, found.end) }
}

// Each level lists every unit once and in order, and there's nothing past the finest.
fn Case.check_levels(self, found: Outline) {
  for level in 0..@options.levels.size {
    listed = found.at_level(level)
      .flat_map(section => List.filled_by(section.end - section.start, at => section.start + at))
    expect listed == List.filled_by(@units.size, unit => unit)
  }

  expect found.at_level(@options.levels.size).is_empty()
}

// Returns the name of the way that it ended.
fn Case.check(self) -> Text {
  found = @split() catch Obstruction(obstruction) {
    @check_obstruction(obstruction)
    return obstruction.cause.name
  }

  @check_similarities(found.gaps)
  @check_strengths(found.gaps)
  @check_sections(found.sections, found.gaps, @options.levels, 0, @units.size)
  @check_levels(found)
  "divided"
}

test "it gives the best division, or the first obstruction" (seed: u32) {
  var rng = random.new(seed)
  for kind in Kind.all {
    for _ in 0..10 { _ = draw_case(kind, edit rng).check() }
  }
}

test "the drawn cases end in every way" {
  kind = each(Kind.all)
  var rng = random.new(1), endings = Map<Text, Int>()
  for _ in 0..3000 { endings.increment(draw_case(kind, edit rng).check()) }
  expect endings.size == 6 and endings.all((_, count) => count >= 10)
  expect endings["divided"] >= 500
}

// Some of the size limits are lifted, since they'd often leave the counts nothing to decide.
fn draw_counted_case(kind: Kind, edit rng: random.Rng) -> Case {
  var drawn = draw_case(kind, edit rng)
  for at, edit level in drawn.options.levels {
    if rng.chance(0.6) { level.min_size = 0 }
    if rng.chance(0.4) { level.max_size = none }
    if rng.chance(0.6) {
      level.min_sections = rng.between(1, if at == 0 { 5 } else { 3 })
    }

    if rng.chance(0.7) { level.max_sections = level.min_sections + rng.below(3) }
  }

  drawn
}

test "with counts, it gives the best division, or the first obstruction" (seed: u32) {
  var rng = random.new(seed)
  for kind in Kind.all {
    for _ in 0..10 { _ = draw_counted_case(kind, edit rng).check() }
  }
}

test "the drawn counts are met, and fail at every level and with each offer" {
  var rng = random.new(1), divided = 0, failures = Map<(Int, Bool, Bool), Int>()
  for _ in 0..4000 {
    drawn = draw_counted_case(:counts, edit rng)
    ending = drawn.check()
    if ending == "divided" { divided += 1 }
    if ending == "section_count" and drawn.blame_counts() is some(found) {
      failures.increment((found.level, found.nearest_below is none, found.nearest_above is none))
    }
  }

  expect divided >= 500 and failures.count((_, count) => count >= 10) == 5
}

// Half of these have counts. A heading at a forbidden break is invalid, so that break is allowed.
fn draw_headed_case(kind: Kind, edit rng: random.Rng) -> Case {
  var drawn = if rng.chance(0.5) {
    draw_case(kind, edit rng)
  } else {
    draw_counted_case(kind, edit rng)
  }

  headings = List.filled_by(rng.between(1, 3), _ => rng.between(0, drawn.units.size))
  drawn.options.forbidden_breaks.retain(unit => not headings.has(unit))
  drawn.options.headings = headings
  drawn
}

test "with headings, it gives the best division, or the first obstruction" (seed: u32) {
  var rng = random.new(seed)
  for kind in Kind.all {
    for _ in 0..10 { _ = draw_headed_case(kind, edit rng).check() }
  }
}

test "the drawn headings end in every way" {
  var rng = random.new(1), endings = Map<Text, Int>()
  for _ in 0..6000 {
    endings.increment(draw_headed_case(:counts, edit rng).check())
  }

  expect endings.size == 8 and endings.all((_, count) => count >= 10)
  expect endings["divided"] >= 500
}

// Lists each dip's strength, with the number of nonblank units before it.
fn Case.dips(self, gaps: [Gap]) -> List<(Int, F64)> {
  gaps.filter(gap => gap.strength > 0.0).map(gap => (@number(gap), gap.strength))
}

test "headings change no similarity, and only move a dip across blanks" (seed: u32) {
  var rng = random.new(seed)
  for kind in Kind.all {
    var drawn = draw_headed_case(kind, edit rng)
    drawn.options.levels = [Level {}]
    headed = drawn.split().gaps
    drawn.options.headings = []
    plain = drawn.split().gaps
    expect headed.map(gap => gap.similarity) == plain.map(gap => gap.similarity)
    expect headed.map(gap => gap.unsmoothed_similarity)
      == plain.map(gap => gap.unsmoothed_similarity)
    expect drawn.dips(headed) == drawn.dips(plain)
  }
}

// Nine units leave little room for a dip to move, or for two to meet.
test "dips move as they should among blanks, headings and forbidden breaks" (seed: u32) {
  var rng = random.new(seed)
  for kind in Kind.all {
    var drawn = draw_case(kind, edit rng)
    drawn.units = List.filled_by(40, _ => VectorUnit {
      vector: if rng.chance(0.3) {
        List.filled(dimensions, 0.0)
      } else {
        draw_vector(kind, edit rng)
      },
      size: 1,
    })

    headings = List.filled_by(rng.below(8), _ => rng.between(0, 40))
    forbidden = List.filled_by(rng.below(16), _ => rng.between(0, 40))
    drawn.options.forbidden_breaks = forbidden.filter(unit => not headings.has(unit))
    drawn.options.headings = headings
    drawn.options.levels = [Level {}]
    drawn.check_strengths(drawn.split().gaps)
  }
}

// Its numbers are fractions of very different magnitudes. Half of the units undo a recent one.
fn draw_long_case(edit rng: random.Rng) -> Case {
  var units = List<VectorUnit>()
  for _ in 0..60 {
    vector = if rng.choice(units.last_items(3)) is some(recent) and rng.chance(0.5) {
      recent.vector.map(number => -number)
    } else {
      exponent = 12 * rng.between(-3, 3)
      List.filled_by(dimensions, _ => (rng.float() - 0.5).ldexp(exponent))
    }

    units.push(VectorUnit { vector, size: 1 })
  }

  levels: List<Level> = [Level { min_size: 20 }, Level {}]
  options = Options { levels, window: rng.between(1, 8), smoothing: rng.below(6) }
  Case { kind: :spread, units, options }
}

fn Case.check_scores(self) {
  found = @split()
  @check_similarities(found.gaps)
  @check_strengths(found.gaps)
  for section in found.at_level(0) + found.at_level(1) {
    expect section.representative == @representative(section.start, section.end)
  }
}

test "rounding error doesn't show in the scores or representatives of a long input" (seed: u32) {
  var rng = random.new(seed)
  draw_long_case(edit rng).check_scores()
}

test "rare terms, large counts, wide windows and wide smoothing all count in full" (seed: u32) {
  var rng = random.new(seed)
  largest = 1 << rng.below(41)
  chances = [0.9, 0.3, 0.1, 0.03]
  units = List.filled_by(60, _ => VectorUnit {
    vector: chances.map(chance => if rng.chance(chance) {
      F64(rng.between(1, largest))
    } else {
      0.0
    }),
    size: 1,
  })

  levels: List<Level> = [Level { min_size: 20 }, Level {}]
  options = Options { levels, window: rng.between(1, 64), smoothing: rng.below(64) }
  Case { kind: each(Kind.counts, Kind.spread), units, options }.check_scores()
}
