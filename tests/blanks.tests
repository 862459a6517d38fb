// Blank units, such as fillers in a transcript, say nothing about where the subject changes.

import random
import sections {
  Level, Obstruction, Options, Outline, TermUnit, VectorUnit, split_terms, split_vectors,
}
import ./helpers { ranges, similarities, strengths }
import ./letters { Form, split }

fn break_strengths(found: Outline) -> List<F64> {
  found.sections.filter_map(section => section.strength)
}

test "blanks at the ends don't weaken a break" {
  found = split("_ a a a b b b _")
  expect ranges(found) == [(0, 4), (4, 8)]
  expect found.sections.map(section => section.representative) == [1, 4]
  expect break_strengths(found) == [0.521749194]
  expect similarities(found)
    == [0.745355992, 0.745355992, 0.447213595, 0.223606798, 0.447213595, 0.745355992, 0.745355992]
}

test "blanks in a shallow dip don't make a break" {
  found = split("a a _ _ b b b b")
  expect ranges(found) == [(0, 8)]
  expect similarities(found)[1..4] == [0.223606798, 0.223606798, 0.223606798]
  expect strengths(found) == [(2, 0.074535599)] and found.gaps.size == 7
}

test "blanks in a deep dip don't deepen it, and the break comes before them" {
  found = split("a a a _ _ b b b")
  expect ranges(found) == [(0, 3), (3, 8)] and break_strengths(found) == [0.521749194]

  strict = Level { threshold: 0.6 }
  expect ranges(split("a a a _ _ b b b", [strict])) == [(0, 8)]
}

test "the first allowed gap among blanks gets the strength" {
  found = split("a a a _ _ b b b", forbidden_breaks: [3])
  expect ranges(found) == [(0, 4), (4, 8)] and break_strengths(found) == [0.521749194]
}

test "if every gap among blanks is forbidden, the dip goes to its lowest allowed gap" {
  found = split("a a a _ _ b b b", forbidden_breaks: [3, 4, 5])
  expect ranges(found) == [(0, 2), (2, 8)] and break_strengths(found) == [0.298142397]
}

test "a blank counts toward a maximum, but doesn't attract the break" {
  found = split("_ a a a a a a", [Level { max_size: 6 }])
  expect similarities(found) == List.filled(6, 1.0)
  expect ranges(found) == [(0, 6), (6, 7)] and break_strengths(found) == [0.0]
}

test "with fewer than two nonblank units, every score is 0" {
  (text, representative) = each(("_ _ a _", 2), ("_ _ _ _", 0))
  found = split(text)
  expect ranges(found) == [(0, 4)] and found.sections[0].representative == representative
  expect similarities(found) == [0.0, 0.0, 0.0] and strengths(found).is_empty()
}

test "no other gap stands in for one that a size limit rules out" {
  found = split("a a a a _ b b b b b", [Level { min_size: 5 }])
  expect ranges(found) == [(0, 10)]
  expect similarities(found)[3..5] == [0.223606798, 0.223606798]
  expect strengths(found) == [(4, 0.741202266)]
}

test "a vector is blank if it's all zeros of either sign, and not if it's only tiny" {
  zero = each(0.0, -0.0)
  tiny = each(5e-324, -5e-324)
  found = split_vectors([zero, tiny, zero, tiny].map(x => VectorUnit { vector: [x], size: 1 }))
  expect similarities(found) == [1.0, 1.0, 1.0] and found.sections[0].representative == 1
}

// Splits units that are given as a weight for each term. Counts leave out the weights' signs, and
// every other unit lists the terms that it lacks too, so a blank isn't always an empty map.
fn Form.split_rows(self, rows: [List<Int>], options: Options) -> Outline {
  match self {
    :terms => {
      units = List.filled_by(rows.size, unit => {
        var counts = Map<Text, Int>()
        for term, weight in rows[unit] {
          if weight != 0 or unit % 2 == 1 { counts["term {term}"] = weight.abs() }
        }

        TermUnit { counts, size: 1 }
      })

      split_terms(units, options)
    }
    :vectors => {
      units = rows.map(row => VectorUnit { vector: row.map(weight => F64(weight)), size: 1 })
      split_vectors(units, options)
    }
  }
}

// The outlines of one input before and after blanks were added, and each old unit's new number.
data Padding { before: Outline, after: Outline, numbers: List<Size> }

const level_count = 3

// The input may have blanks already, or vectors that cancel out. Runs of blanks are added anywhere,
// including both ends.
fn draw_padding(form: Form, has_counts: Bool, has_headings: Bool, edit rng: random.Rng) -> Padding {
  blank = List.filled(rng.between(1, 4), 0)
  rows = List.filled_by(rng.below(25), _ => blank.map(_ => rng.between(-1, 2)))

  chance = rng.float()
  var padded = List.filled(rng.below(3), blank), numbers = List<Size>()
  for row in rows {
    numbers.push(padded.size)
    padded.push(row)
    if rng.chance(chance) { padded.grow_by(rng.between(1, 5), blank) }
  }

  var levels = List.filled_by(level_count, _ => Level { threshold: 0.125 * F64(rng.below(5)) })
  if has_counts {
    // The counts can always be met, since they leave a nonblank unit for each finest section.
    var room = max(rows.count(row => row != blank), 1)
    for edit level in levels {
      level.min_sections = rng.between(1, min(room, 5))
      if rng.chance(0.7) { level.max_sections = level.min_sections + rng.below(3) }
      room /= level.min_sections
    }
  }

  var options = Options { levels, window: rng.between(1, 5), smoothing: rng.below(5) }
  if has_headings and rows.size > 1 { add_headings(form, rows, edit options, edit rng) }
  headings: List<Int> = options.headings.map(unit => numbers[unit])
  Padding {
    before: form.split_rows(rows, options),
    after: form.split_rows(padded, Options { ..options, headings }),
    numbers,
  }
}

// Tries a few headings, and keeps those that the counts leave room for.
fn add_headings(form: Form, rows: [List<Int>], edit options: Options, edit rng: random.Rng) {
  for _ in 0..rng.between(1, 5) {
    options.headings.push(rng.between(1, rows.size - 1))
    _ = form.split_rows(rows, options) catch Obstruction(_) { _ = options.headings.pop() }
  }
}

test "adding blanks never changes the similarity between two other units" (seed: u32) {
  var rng = random.new(seed)
  Padding { before, after, numbers } =
    draw_padding(each(Form.all), each(false, true), each(false, true), edit rng)
  for at, gap in before.gaps {
    between = after.gaps[numbers[at]..numbers[at + 1]]
    expect between.all(other => other.similarity == gap.similarity)
    expect between.all(other => other.unsmoothed_similarity == gap.unsmoothed_similarity)
  }
}

// Lists a level's breaks, each with its strength.
fn breaks_at(found: Outline, level: Size) -> List<(Int, F64)> {
  found.at_level(level).filter_map(section => (section.start, try section.strength))
}

test "adding blanks never changes which units share a section, or a break's strength" (seed: u32) {
  var rng = random.new(seed)
  Padding { before, after, numbers } =
    draw_padding(each(Form.all), each(false, true), each(false, true), edit rng)
  for level in 0..level_count {
    renumbered = breaks_at(after, level)
      .map(((start, strength)) => (numbers.count(number => number < start), strength))
    expect renumbered == breaks_at(before, level)
  }
}
