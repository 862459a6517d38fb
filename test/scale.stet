// Splits long inputs with planted changes of subject, under ordinary and awkward limits. The first
// argument, if there is one, is the number of units.

import random
import sections { InvalidInput, Level, Obstruction, Options, Outline, TermUnit, VectorUnit }
import /tests/helpers { check, exactly, refusal, starts }

const topic_length = 25

// Each unit has ten terms from its topic's twenty, and two from a vocabulary of 50,000.
fn term_units(count: Size, edit rng: random.Rng) -> List<TermUnit> {
  List.filled_by(count, unit => {
    var counts = Map<Text, Int>()
    for _ in 0..10 { counts.increment("{unit / topic_length}:{rng.below(20)}") }
    for _ in 0..2 { counts.increment("{rng.below(50_000)}") }
    TermUnit { counts, size: rng.between(5, 25) }
  })
}

// Each unit is its topic's vector, and as much noise again.
fn vector_units(count: Size, edit rng: random.Rng) -> List<VectorUnit> {
  var topic = List<F64>()
  List.filled_by(count, unit => {
    if unit % topic_length == 0 { topic = List.filled_by(384, _ => rng.float() - 0.5) }
    VectorUnit { vector: topic.map(number => number + rng.float() - 0.5), size: 1 }
  })
}

// Prints how a call ended, and how long it took.
fn timed(name: Str, call: fn() -> Outline fails InvalidInput | Obstruction) -> Outline {
  start = Clock.monotonic()
  outline = call() catch Obstruction(found) {
    Console.print("{name}: {found.cause.name} in {Clock.monotonic() - start}")
    fail found
  }

  Console.print("{name}: {outline.sections.size} sections in {Clock.monotonic() - start}")
  outline
}

fn check_topics(outline: Outline, level: Size, count: Size) {
  found = outline.at_level(level)
  planted = count.ceil_div(topic_length)
  exact = found.count(section => section.start % topic_length == 0)
  if exact * 100 < 99 * max(planted, found.size) {
    panic("{exact} of {found.size} sections start one of the {planted} topics")
  }
}

// Puts a filler before each unit and a long run of them at the end, and expects the same breaks.
fn try_fillers(units: [TermUnit]) {
  filler = TermUnit { counts: Map(), size: 1 }
  padded = units.flat_map(unit => [filler, unit]) + List.filled(units.size, filler)
  found = timed("terms, with twice as many fillers", () => sections.split_terms(padded)).sections
  expected = sections.split_terms(units).sections
  if found.map(section => (section.start, section.strength))
      != expected.map(section => (Size(2 * section.start), section.strength)) {
    panic("fillers changed the breaks")
  }
}

// Expects the counts to be met at the top, and inside each of those sections.
fn check_counts(name: Str, units: [TermUnit], levels: List<Level>) {
  found = timed(name, () => sections.split_terms(units, Options { levels })).sections
  check_count(found.size, levels[0])
  if levels.size > 1 {
    for section in found { check_count(section.children.size, levels[1]) }
  }
}

fn check_count(count: Size, level: Level) {
  if not (level.min_sections <= count <= (level.max_sections else count)) {
    panic("{count} sections weren't asked for")
  }
}

// Expects this level's counts to be blamed.
fn check_counts_fail(name: Str, units: [TermUnit], levels: List<Level>, level: Size) {
  found = refusal(() => timed(name, () => sections.split_terms(units, Options { levels })))
  check(found.cause == :section_count and found.level == level, "the wrong limit was blamed")
}

fn try_counts(units: [TermUnit]) {
  check_counts("exactly 20", units, [exactly(20)])
  check_counts("2 to a million", units, [Level { min_sections: 2, max_sections: 1_000_000 }])
  check_counts_fail("too few to hold it all", units, [Level { ..exactly(20), max_size: 50 }], 0)
  check_counts_fail(
    "too many to fill",
    units,
    [Level { ..exactly(units.size / 2), min_size: 50 }],
    0,
  )

  sentences = units.first_items(3000)
  chapters = Level { min_sections: 8, max_sections: 12 }
  parts = Level { min_size: 200, max_size: 1500, min_sections: 2, max_sections: 6 }
  check_counts("chapters and parts", sentences, [chapters, parts])
  check_counts_fail(
    "parts too small for the chapters",
    sentences,
    [chapters, Level { ..parts, max_size: 500 }],
    0,
  )
  check_counts_fail("too many chapters", sentences, [exactly(200), parts], 0)
  check_counts_fail(
    "parts that leave a remainder",
    sentences,
    [chapters, Level { ..exactly(7), min_size: 1400, max_size: 1500 }],
    1,
  )
  check_counts("as few chapters as their parts allow", units, [Level { threshold: 2.0 }, parts])
  check_counts("chapters and parts of any size", units, [
    chapters,
    Level { ..parts, min_size: 0, max_size: none },
  ])
}

// Gives a heading about every 100 units, and expects a section at each, at every level.
fn check_headings(name: Str, units: [TermUnit], levels: List<Level>) {
  headings = List.filled_by(units.size / 100, at => 100 * at + at % 7)
  found = timed(name, () => sections.split_terms(units, Options { levels, headings }))
  for level in 0..levels.size {
    check(Set.of(starts(found, level)).has_all(Set.of(headings)), "a section runs across a heading")
  }
}

fn try_headings(units: [TermUnit]) {
  check_headings("headings", units, [Level {}])
  check_headings("headings and a few more sections", units, [exactly(units.size / 100 + 20)])
  check_headings("headings on three levels", units, [
    Level { min_size: 500 },
    Level { min_size: 200, min_sections: 2 },
    Level { min_size: 50, max_size: 200 },
  ])
}

fn try_three_levels(units: [TermUnit]) {
  options = Options {
    levels: [
      Level { min_size: 10_000, max_size: 50_000 },
      Level { min_size: 1000, max_size: 5000 },
      Level { min_size: 100, max_size: 800, threshold: 0.3 },
    ],
  }

  found = timed("terms, three levels", () => sections.split_terms(units, options))
  check_topics(found, 2, units.size)
}

// With one subject, every gap ties and every break is forced.
fn try_one_subject(units: [TermUnit]) {
  try_counts(units.map(unit => TermUnit { ..units[0], size: unit.size }))
}

fn try_large_minimums(units: [TermUnit]) {
  wide = Options {
    levels: [Level { min_size: units.size }, Level { min_size: 100, max_size: 800 }],
  }

  _ = timed("a large minimum", () => sections.split_terms(units, wide))

  loose = Options { levels: [Level { min_size: 3 * units.size }] + wide.levels }
  _ = timed("a large minimum in the middle", () => sections.split_terms(units, loose))
}

fn try_vectors(units: [VectorUnit]) {
  check_topics(timed("vectors", () => sections.split_vectors(units)), 0, units.size)
}

// Every full window cancels out, so it has to be added up exactly.
fn try_opposites(units: [VectorUnit]) {
  opposites = List.filled_by(units.size / 10, unit => VectorUnit {
    vector: units[0].vector.map(number => if unit % 2 == 0 { number } else { -number }),
    size: 1,
  })

  found = timed(
    "a tenth as many vectors that cancel out",
    () => sections.split_vectors(opposites, Options { window: 2 }),
  )
  check(found.gaps.all(gap => gap.similarity == 0.0), "opposites didn't cancel out")
}

fn try_tight_limits(units: [VectorUnit]) {
  tight = Options { levels: [Level { min_size: 1000 }, Level { min_size: 100, max_size: 101 }] }
  _ = timed("tight limits", () => sections.split_vectors(units, tight))

  conflict = Options {
    levels: [Level { min_size: 1010, max_size: 1090 }, Level { min_size: 100, max_size: 100 }],
  }

  _ = refusal(() => timed("conflicting levels", () => sections.split_vectors(units, conflict)))
}

fn main() {
  count = if Env.args() is [argument] {
    argument.to_int() else panic("expected a number")
  } else {
    100_000
  }

  var rng = random.new(1)
  terms = term_units(count, edit rng)
  try_three_levels(terms)
  try_fillers(terms)
  try_counts(terms)
  try_headings(terms)
  try_one_subject(terms)
  try_large_minimums(terms)

  vectors = vector_units(count, edit rng)
  try_vectors(vectors)
  try_opposites(vectors)
  try_tight_limits(vectors)
}
