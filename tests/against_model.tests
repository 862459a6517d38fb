// Compares the package with the slow model, on drawn cases.

import random
import sections { Gap, Level, Obstruction, Outline, Section, TermUnit, split_terms, split_vectors }
import ./drawing {
  draw_case, draw_counted_case, draw_dip_case, draw_headed_case, draw_long_case, draw_wide_case,
}
import ./model { Case, Kind, billionths, dimensions, has_features, rank }

// Each unit lists its terms in another order, and every other one lists those that it lacks too.
fn Case.term_units(self) -> List<TermUnit> {
  List.filled_by(@units.size, unit => {
    var counts = Map<Text, Int>()
    for turn in unit..unit + dimensions {
      axis = turn % dimensions
      count = @units[unit].vector[axis].to_int() else panic("a count is small")
      if count > 0 or unit % 2 == 1 { counts["term {axis}"] = count }
    }

    TermUnit { counts, size: @units[unit].size }
  })
}

fn Case.run(self) -> Outline {
  match @kind {
    :spread | :line => split_vectors(@units, @options)
    :counts => split_terms(@term_units(), @options)
  }
}

fn Case.check_similarities(self, gaps: [Gap]) {
  expect gaps.map(gap => gap.unit) == List.filled_by(@units.size - 1, at => at + 1)
  if @units.count(has_features) < 2 {
    expect gaps.all(gap => gap.similarity == 0.0 and gap.unsmoothed_similarity == 0.0)
  }

  for at, (smoothed, unsmoothed) in @similarities() {
    expect gaps[at].similarity.is_near(smoothed, 1e-8)
    expect gaps[at].unsmoothed_similarity.is_near(unsmoothed, 1e-8)
  }
}

fn Case.check_strengths(self, gaps: [Gap]) {
  expect gaps.map(gap => billionths(gap.strength)) == @strengths_in_billionths(gaps)
}

fn Case.check_sections(self, found: [Section], gaps: [Gap], levels: [Level], start: Int, end: Int) {
  if levels.is_empty() {
    expect found.is_empty()
    return
  }

  starts: List<Int> = found.map(section => section.start)
  divisions = @divisions(levels, start, end)
  expect divisions.has(starts)
  expect divisions.all(other => rank(other, gaps, levels[0]) <= rank(starts, gaps, levels[0]))
  for at, section in found {
    expect section.end == (starts.get(at + 1) else end)
    expect section.size == @size(section.start, section.end)
    expect section.strength == gaps.first_where(gap => gap.unit == section.start)?.strength
    expect section.representative == @representative(section.start, section.end)
    @check_sections(section.children, gaps, levels[1..], section.start, section.end)
  }
}

// Checks that there's no division, and that what the obstruction says is true.
fn Case.check_obstruction(self, found: Obstruction) {
  expect not @is_possible(@options.levels)
  expect found == @first_obstruction()
  expect found.start < found.end
  if found.cause is :no_break_fits { expect @is_over(found.level, found.start, found.end) }
}

// Each level lists every unit once and in order, and there's nothing past the finest.
fn Case.check_levels(self, found: Outline) {
  for level in 0..@options.levels.size {
    listed = found.at_level(level)
      .flat_map(section => List.filled_by(section.end - section.start, at => section.start + at))
    expect listed == List.filled_by(@units.size, unit => unit)
  }

  expect found.at_level(@options.levels.size).is_empty()
}

// Returns the name of the way that it ended.
fn Case.check(self) -> Text {
  found = @run() catch Obstruction(obstruction) {
    @check_obstruction(obstruction)
    return obstruction.cause.name
  }

  @check_similarities(found.gaps)
  @check_strengths(found.gaps)
  @check_sections(found.sections, found.gaps, @options.levels, 0, @units.size)
  @check_levels(found)
  "divided"
}

test "it gives the best division, or the first obstruction" (seed: u32) {
  var rng = random.new(seed)
  for kind in Kind.all {
    for _ in 0..10 { _ = draw_case(kind, edit rng).check() }
  }
}

test "the drawn cases end in every way" {
  kind = each(Kind.all)
  var rng = random.new(1), endings = Map<Text, Int>()
  for _ in 0..3000 { endings.increment(draw_case(kind, edit rng).check()) }
  expect endings.size == 6 and endings.all((_, count) => count >= 10)
  expect endings["divided"] >= 500
}

test "with counts, it gives the best division, or the first obstruction" (seed: u32) {
  var rng = random.new(seed)
  for kind in Kind.all {
    for _ in 0..10 { _ = draw_counted_case(kind, edit rng).check() }
  }
}

test "the drawn counts are met, and fail at every level and with each offer" {
  var rng = random.new(1), divided = 0, failures = Map<(Int, Bool, Bool), Int>()
  for _ in 0..4000 {
    drawn = draw_counted_case(:counts, edit rng)
    ending = drawn.check()
    if ending == "divided" { divided += 1 }
    if ending == "section_count" and drawn.blame_counts() is some(found) {
      failures.increment((found.level, found.nearest_below is none, found.nearest_above is none))
    }
  }

  expect divided >= 500 and failures.count((_, count) => count >= 10) == 5
}

test "with headings, it gives the best division, or the first obstruction" (seed: u32) {
  var rng = random.new(seed)
  for kind in Kind.all {
    for _ in 0..10 { _ = draw_headed_case(kind, edit rng).check() }
  }
}

test "the drawn headings end in every way" {
  var rng = random.new(1), endings = Map<Text, Int>()
  for _ in 0..6000 {
    endings.increment(draw_headed_case(:counts, edit rng).check())
  }

  expect endings.size == 8 and endings.all((_, count) => count >= 10)
  expect endings["divided"] >= 500
}

// Lists each dip's strength, with the number of nonblank units before it.
fn Case.dips(self, gaps: [Gap]) -> List<(Int, F64)> {
  gaps.filter(gap => gap.strength > 0.0).map(gap => (@number(gap), gap.strength))
}

test "headings change no similarity, and only move a dip across blanks" (seed: u32) {
  var rng = random.new(seed)
  for kind in Kind.all {
    var drawn = draw_headed_case(kind, edit rng)
    drawn.options.levels = [Level {}]
    headed = drawn.run().gaps
    drawn.options.headings = []
    plain = drawn.run().gaps
    expect headed.map(gap => gap.similarity) == plain.map(gap => gap.similarity)
    expect headed.map(gap => gap.unsmoothed_similarity)
      == plain.map(gap => gap.unsmoothed_similarity)
    expect drawn.dips(headed) == drawn.dips(plain)
  }
}

// Nine units leave little room for a dip to move, or for two to meet.
test "dips move as they should among blanks, headings and forbidden breaks" (seed: u32) {
  var rng = random.new(seed)
  for kind in Kind.all {
    drawn = draw_dip_case(kind, edit rng)
    drawn.check_strengths(drawn.run().gaps)
  }
}

fn Case.check_scores(self) {
  found = @run()
  @check_similarities(found.gaps)
  @check_strengths(found.gaps)
  for section in found.at_level(0) + found.at_level(1) {
    expect section.representative == @representative(section.start, section.end)
  }
}

test "rounding error doesn't show in the scores or representatives of a long input" (seed: u32) {
  var rng = random.new(seed)
  draw_long_case(edit rng).check_scores()
}

test "rare terms, large counts, wide windows and wide smoothing all count in full" (seed: u32) {
  var rng = random.new(seed)
  draw_wide_case(each(Kind.counts, Kind.spread), edit rng).check_scores()
}
