// Gives long inputs limits on a fine level that decide what a coarse section can be. Each call has
// to end in time, and give what it would with the coarse limits written out.

import random
import sections { Level, Obstruction, Options, Outline, TermUnit }
import tasks
import /tests/helpers { check, exactly, refusal, starts }

const blank = TermUnit { counts: Map(), size: 1 }

// Each unit has just its subject's term.
fn subjects(count: Size, length: Size, size: Size = 1) -> List<TermUnit> {
  List.filled_by(count, unit => TermUnit { counts: Map.of_pairs([("t{unit / length}", 1)]), size })
}

// Panics if the call takes more than 10 seconds.
fn split_in_time(name: Str, units: [TermUnit], levels: List<Level>) -> Outline {
  Console.print(name)
  tasks.isolated(
    limits: tasks.Limits { cpu: :total(10s) },
    () => sections.split_terms(units, Options { levels }),
  ) catch tasks.StopReport(report) {
    panic("{report}")
  }
}

// Expects the coarsest level's counts to be blamed, with these numbers on offer.
fn check_offers(found: Obstruction, below: Size?, above: Size?) {
  check(found.cause == :section_count and found.level == 0, "the wrong limit was blamed")
  check(found.nearest_below == below and found.nearest_above == above, "the offer is wrong")
}

// Expects ten coarsest sections, of which all but the first are evenly spaced.
fn check_ten_starts(found: Outline, second: Int, step: Int) {
  check(starts(found) == [0] + List.filled_by(9, at => second + at * step), "the breaks are wrong")
}

fn try_minimums() {
  (units, ten) = (subjects(30_000, 25), exactly(10))
  found = split_in_time("three counts over a minimum", units, [ten, ten, exactly(10, 20)])
  check_ten_starts(found, 12_000, 2000)
  written =
    split_in_time("written out", units, [exactly(10, 2000), exactly(10, 200), exactly(10, 20)])
  check(found == written, "the implied minimums changed the outline")

  (long, finer) = (subjects(100_000, 10_000), Level { min_size: 500 })
  check(
    split_in_time("one count over a minimum", long, [exactly(100), finer])
      == split_in_time("written out", long, [exactly(100, 500), finer]),
    "the implied minimum changed the outline",
  )

  check_ten_starts(split_in_time("four counts", units, List.filled(4, ten)), 21_000, 1000)
  check_offers(
    refusal(() => split_in_time("four counts, refused", units[..3000], List.filled(4, ten))),
    3,
    none,
  )
}

fn at_most(top: Int, max_size: Size) -> List<Level> {
  [Level { max_sections: top }, Level { max_sections: 50 }, Level { max_sections: 50, max_size }]
}

fn try_maximums() {
  units = subjects(30_000, 25, size: 300)
  check(
    split_in_time("maximums", units, at_most(20, 512))
      == split_in_time("written out", units, at_most(20, 300)),
    "the implied maximum changed the outline",
  )

  check_offers(refusal(() => split_in_time("maximums, refused", units, at_most(10, 512))), none, 12)
}

fn try_blanks() {
  (units, levels) = (subjects(3000, 25), List.filled(3, exactly(10)))
  found = split_in_time(
    "counts among blanks",
    units.flat_map(unit => [unit] + List.filled(19, blank)),
    levels,
  )
  check_ten_starts(found, 41_981, 2000)
  plain = split_in_time("without the blanks", units, levels)
  for level in 0..levels.size {
    check(
      starts(found, level).map(start => start.ceil_div(20)) == starts(plain, level),
      "blanks changed the breaks",
    )
  }
}

// The subjects are short or long, the sizes are uneven, and up to nine units in ten are blank.
fn draw_units(edit rng: random.Rng) -> List<TermUnit> {
  blank_chance = if rng.chance(0.5) { 0.9 * rng.float() } else { 0.0 }
  subjects(30_000, 25 << rng.below(11)).map(unit => TermUnit {
    counts: if rng.chance(blank_chance) { Map() } else { unit.counts },
    size: rng.between(5, 25),
  })
}

// Only the finest level limits its sizes, on one side or both, to near what the counts leave it.
fn draw_levels(total_size: Int, edit rng: random.Rng) -> List<Level> {
  has_minimum = rng.chance(0.7)
  var share = total_size
  var levels = List.filled_by(rng.between(2, 3), _ => {
    count = rng.between(3, 14)
    share /= count
    Level { min_sections: if has_minimum { count - rng.below(2) } else { 1 }, max_sections: count }
  })

  edit finest = levels[levels.size - 1]
  if has_minimum { finest.min_size = share * rng.below(120) / 100 }
  if not has_minimum or rng.chance(0.5) {
    finest.max_size = 2 * finest.min_size + share * rng.between(60, 200) / 100
  }

  levels
}

// These only have to end in time. tests/against_model.tests checks such answers on short inputs.
fn try_drawn_limits() {
  var rng = random.new(1)
  for draw in 0..40 {
    units = draw_units(edit rng)
    levels = draw_levels(units.sum(unit => unit.size), edit rng)
    _ = split_in_time("drawn limits {draw}", units, levels) catch Obstruction(_) {}
  }
}

fn main() {
  try_minimums()
  try_maximums()
  try_blanks()
  try_drawn_limits()
}
