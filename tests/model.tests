// A slow model of the package, which lists every possible division of a short input. It shares no
// code with the package. drawing.tests draws its cases, and against_model.tests compares the two.

import math
import sections { Cause, Gap, Level, Obstruction, Options, VectorUnit }

// The numbers are few and small, so that ties, blank units and tight limits are common.
pub type Kind =
  | spread  // Vectors that point in many directions.
  | line    // Multiples of one vector, which often cancel out, and don't divide evenly.
  | counts  // These are given to the package as term counts.

pub data Case { kind: Kind, units: List<VectorUnit>, options: Options }

pub const dimensions = 4

pub fn Case.size(self, start: Int, end: Int) -> Int { @units[start..end].sum(unit => unit.size) }

// Lists every division of a range that suits these levels, as the starts of the first level's
// sections.
pub fn Case.divisions(self, levels: [Level], start: Int, end: Int) -> List<List<Int>> {
  level = levels.first() else return [[]]
  @uncounted(levels, start, end)
    .filter(starts => level.min_sections <= starts.size <= (level.max_sections else starts.size))
}

// The same, but with any number of the first level's sections.
fn Case.uncounted(self, levels: [Level], start: Int, end: Int) -> List<List<Int>> {
  if start == end { return [[]] }
  if start > 0 and @options.forbidden_breaks.has(start) { return [] }

  var found = List<List<Int>>()
  for next in start + 1..=end {
    if @options.headings.any(heading => start < heading < next) { continue }
    size = @size(start, next)
    if size < levels[0].min_size or size > (levels[0].max_size else size) { continue }
    if levels[0].min_sections > 1 and not @units[start..next].any(has_features) { continue }
    if @divisions(levels[1..], start, next).is_empty() { continue }
    for rest in @uncounted(levels, next, end) { found.push([start] + rest) }
  }

  found
}

// Lists where a section may start or end.
fn Case.edges(self) -> List<Int> {
  List
    .filled_by(@units.size + 1, unit => unit)
    .filter(unit => unit == 0 or unit == @units.size or not @options.forbidden_breaks.has(unit))
}

// Returns the furthest that sections can reach from the start of the input.
fn Case.reach(self, levels: [Level]) -> Int {
  @edges().last_where(end => not @uncounted(levels, 0, end).is_empty())
    else panic("the start is always reached")
}

pub fn Case.is_over(self, level: Int, start: Int, end: Int) -> Bool {
  @options.levels[level].max_size is some(limit) and @size(start, end) > limit
}

fn Case.blame(self, cause: Cause, level: Int, start: Int, end: Int) -> Obstruction {
  Obstruction { cause, level, start, end, size: @size(start, end) }
}

// Returns the first heading after `start`, or else the end of the input.
fn Case.stop(self, start: Int) -> Int {
  @options.headings.filter(heading => heading > start).min() else @units.size
}

// Blames the units from `start` up to the first edge that's past the maximum, or else to the stop.
fn Case.blame_next(self, cause: Cause, level: Int, start: Int) -> Obstruction {
  end = @edges().first_where(edge => edge > start and @is_over(level, start, edge)) else @units.size
  @blame(cause, level, start, min(end, @stop(start)))
}

// Puts the counts of this many of the coarsest levels back to the defaults.
fn Case.relaxed(self, count: Int) -> List<Level> {
  @options.levels[..count].map(level => Level { ..level, min_sections: 1, max_sections: none })
    + @options.levels[count..]
}

pub fn Case.is_possible(self, levels: [Level]) -> Bool {
  not @divisions(levels, 0, @units.size).is_empty()
}

pub fn Case.blame_counts(self) -> Obstruction? {
  (levels, count) = (@options.levels, @units.size)
  level = try List.filled_by(levels.size, at => at).last_where(at => not @is_possible(@relaxed(at)))
  if level > 0 {
    start = @reach(@relaxed(level))
    return @blame(:section_count, level, start, @stop(start))
  }

  working = List.filled_by(count, at => Size(at + 1)).filter(number => {
    @is_possible([Level { ..levels[0], min_sections: number, max_sections: number }] + levels[1..])
  })

  Obstruction {
    ..@blame(:section_count, 0, 0, count),
    nearest_below: working.last_where(number => number < levels[0].min_sections),
    nearest_above: working.first_where(number => number > (levels[0].max_sections else number)),
  }
}

// Tries every range that holds the unit.
fn Case.is_stranded(self, level: Int, unit: Int) -> Bool {
  for start in 0..=unit {
    for end in unit + 1..=@stop(start) {
      if @units[start..end].any(has_features) and not @is_over(level, start, end) { return false }
    }
  }

  not has_features(@units[unit])
}

fn Case.blame_blanks(self, level: Int) -> Obstruction? {
  if @options.levels[level].min_sections == 1 or not @units.any(has_features) { return none }
  is_stranded = List.filled_by(@units.size, unit => @is_stranded(level, unit)) + [false]
  start = try is_stranded.find(true)
  @blame(:only_blanks, level, start, start + try is_stranded[start..].find(false))
}

// Lists everything that's in the way, by level and then by position.
fn Case.obstructions(self) -> List<Obstruction> {
  (levels, count, edges) = (@relaxed(@options.levels.size), @units.size, @edges())
  var found = List<Obstruction>()
  for level, limits in levels {
    for at in 1..edges.size {
      if @is_over(level, edges[at - 1], edges[at]) {
        found.push(@blame(:unbreakable, level, edges[at - 1], edges[at]))
      }
    }

    if @size(0, count) < limits.min_size { found.push(@blame(:input_too_small, level, 0, count)) }
    if @blame_blanks(level) is some(obstruction) { found.push(obstruction) }

    alone = @reach([limits])
    together = @reach(levels[level..])
    if alone < count and @size(alone, @stop(alone)) < limits.min_size {
      found.push(@blame(:leftover, level, alone, @stop(alone)))
    } else if alone < count {
      found.push(@blame_next(:no_break_fits, level, alone))
    } else if together < count and @reach(levels[level + 1..]) == count {
      found.push(@blame_next(:levels_conflict, level, together))
    }
  }

  if @blame_counts() is some(obstruction) { found.push(obstruction) }
  found
}

// Returns the one that the package should report.
pub fn Case.first_obstruction(self) -> Obstruction? {
  @obstructions().min_by(found => priority(found.cause))
}

table priority(cause: Cause) -> Int {
  :unbreakable                => 0
  :input_too_small            => 1
  :leftover or :no_break_fits => 2
  :levels_conflict            => 3
  :only_blanks                => 4
  :section_count              => 5
}

pub fn billionths(number: F64) -> Int {
  (number * 1e9).round().to_int() else panic("a score is small")
}

// Orders divisions from the worst to the best.
pub fn rank(starts: [Int], gaps: [Gap], level: Level) -> (Int, Int, Int, List<Int>) {
  used = gaps.filter(gap => starts[1..].has(gap.unit))
  gain = used.sum(gap => billionths(gap.strength) - billionths(level.threshold))
  (gain, -used.size, -used.sum(gap => billionths(gap.similarity)), starts.reversed())
}

fn total(units: [VectorUnit]) -> List<F64> {
  List.filled_by(dimensions, axis => math.exact_sum(units.map(unit => unit.vector[axis])))
}

fn cosine(a: [F64], b: [F64]) -> F64 {
  lengths = (math.dot(a, a) * math.dot(b, b)).sqrt()
  if lengths == 0.0 { 0.0 } else { math.dot(a, b) / lengths }
}

pub fn has_features(unit: VectorUnit) -> Bool { unit.vector.any(number => number != 0.0) }

// Scores the input with its blanks removed. Each gap goes by the nonblank units on either side of
// it, or else by the nearest two. Returns each gap's similarity after smoothing and before.
pub fn Case.similarities(self) -> List<(F64, F64)> {
  kept = @units.filter(has_features)
  if kept.size < 2 { return List.filled(@units.size - 1, (0.0, 0.0)) }

  raw = List.filled_by(
    kept.size - 1,
    at => cosine(
      total(kept[..at + 1].last_items(@options.window)),
      total(kept[at + 1..].first_items(@options.window)),
    ),
  )

  List.filled_by(@units.size - 1, gap => {
    at = (@units[..gap + 1].count(has_features) - 1).clamp(0, raw.size - 1)
    var sum = 0.0, weights = 0.0
    for other, similarity in raw {
      weight = F64(max(@options.smoothing + 1 - (other - at).abs(), 0))
      sum += weight * similarity
      weights += weight
    }

    (sum / weights, raw[at])
  })
}

// Says whether the gap before a unit has no heading, and only blanks part it from a gap that has.
fn Case.gives_way(self, unit: Int) -> Bool {
  not @options.headings.has(unit) and @options.headings.any(heading => {
    0 < heading < @units.size
      and not @units[min(unit, heading)..max(unit, heading)].any(has_features)
  })
}

// Returns how many nonblank units come before a gap, which is its number once blanks are removed.
pub fn Case.number(self, gap: Gap) -> Int { @units[..gap.unit].count(has_features) }

// Returns the gap that gets the strength of a dip at this one.
fn Case.destination(self, gaps: [Gap], dip: Gap) -> Gap {
  last = @units.count(has_features) - 1
  gaps
      .filter(gap => (@number(gap) - @number(dip)).abs() == 1 and 1 < @number(gap) < last)
      .filter(gap => not @options.forbidden_breaks.has(gap.unit))
      .filter(gap => gap.unsmoothed_similarity < dip.unsmoothed_similarity)
      .min_by(
        gap => (
          gap.unsmoothed_similarity,
          @number(gap),
          not @options.headings.has(gap.unit),
          gap.unit,
        )
      )
    else dip
}

// Walks outward from each gap, as far as a lower allowed one. Of equal gaps, the first is lower.
pub fn Case.strengths_in_billionths(self, gaps: [Gap]) -> List<Int> {
  allowed =
    gaps.filter(gap => not @options.forbidden_breaks.has(gap.unit) and not @gives_way(gap.unit))
  var strengths = List.filled(gaps.size, 0)
  for gap in allowed {
    lower = allowed.filter(other => (other.similarity, other.unit) < (gap.similarity, gap.unit))
    from = lower.last_where(other => other.unit < gap.unit)?.unit else 0
    to = lower.first_where(other => other.unit > gap.unit)?.unit else @units.size
    climb = min(highest(gaps[from..gap.unit]), highest(gaps[gap.unit - 1..to - 1])) - gap.similarity
    if climb == 0.0 { continue }
    edit strength = strengths[@destination(gaps, gap).unit - 1]
    strength = max(strength, billionths(climb))
  }

  strengths
}

fn highest(gaps: [Gap]) -> F64 {
  gaps.map(gap => gap.similarity).max() else panic("each side includes the gap itself")
}

// Returns the earliest of the units that are most like the range.
pub fn Case.representative(self, start: Int, end: Int) -> Int {
  sum = total(@units[start..end])
  List
      .filled_by(end - start, at => start + at)
      .filter(unit => has_features(@units[unit]))
      .max_by(unit => (billionths(cosine(@units[unit].vector, sum)), -unit))
    else start
}
