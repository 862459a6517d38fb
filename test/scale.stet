// Splits long inputs with planted changes of subject, under ordinary and awkward limits. The first
// argument, if there is one, is the number of units.

import random
import sections { Level, Options, Outline, TermUnit, VectorUnit }

const topic_length = 25

// Each unit has ten terms from its topic's twenty, and two from a vocabulary of 50,000.
fn term_units(count: Size, edit rng: random.Rng) -> List<TermUnit> {
  List.filled_by(count, unit => {
    var counts = Map<Text, Int>()
    for _ in 0..10 { counts.increment("{unit / topic_length}:{rng.below(20)}") }
    for _ in 0..2 { counts.increment("{rng.below(50_000)}") }
    TermUnit { counts, size: rng.between(5, 25) }
  })
}

// Each unit is its topic's vector, and as much noise again.
fn vector_units(count: Size, edit rng: random.Rng) -> List<VectorUnit> {
  var topic = List<F64>()
  List.filled_by(count, unit => {
    if unit % topic_length == 0 { topic = List.filled_by(384, _ => rng.float() - 0.5) }
    VectorUnit { vector: topic.map(number => number + rng.float() - 0.5), size: 1 }
  })
}

fn timed(
  name: Str,
  split: fn() -> Outline fails sections.Obstruction | sections.InvalidInput,
) -> Outline {
  start = Clock.monotonic()
  outline = split()
  Console.print("{name}: {outline.sections.size} sections in {Clock.monotonic() - start}")
  outline
}

fn check_topics(outline: Outline, level: Size, count: Size) {
  found = outline.at_level(level)
  planted = count.ceil_div(topic_length)
  exact = found.count(section => section.start % topic_length == 0)
  if exact * 100 < 99 * max(planted, found.size) {
    panic("{exact} of {found.size} sections start one of the {planted} topics")
  }
}

// Puts a filler before each unit and a long run of them at the end, and expects the same breaks.
fn check_fillers(units: [TermUnit]) {
  filler = TermUnit { counts: Map(), size: 1 }
  padded = units.flat_map(unit => [filler, unit]) + List.filled(units.size, filler)
  found = timed("terms, with twice as many fillers", () => sections.split_terms(padded)).sections
  expected = sections.split_terms(units).sections
  if found.map(section => (section.start, section.strength))
      != expected.map(section => (Size(2 * section.start), section.strength)) {
    panic("fillers changed the breaks")
  }
}

fn main() {
  count = if Env.args() is [argument] {
    argument.to_int() else panic("expected a number")
  } else {
    100_000
  }

  var rng = random.new(1)
  terms = term_units(count, edit rng)
  nested = Options {
    levels: [
      Level { min_size: 10_000, max_size: 50_000 },
      Level { min_size: 1000, max_size: 5000 },
      Level { min_size: 100, max_size: 800, threshold: 0.3 },
    ],
  }

  check_topics(timed("terms, three levels", () => sections.split_terms(terms, nested)), 2, count)
  check_fillers(terms)

  vectors = vector_units(count, edit rng)
  check_topics(timed("vectors", () => sections.split_vectors(vectors)), 0, count)

  // Every full window cancels out, so it has to be added up exactly.
  opposites = List.filled_by(count / 10, unit => VectorUnit {
    vector: vectors[0].vector.map(number => if unit % 2 == 0 { number } else { -number }),
    size: 1,
  })

  canceled = timed(
    "a tenth as many vectors that cancel out",
    () => sections.split_vectors(opposites, Options { window: 2 }),
  )
  if canceled.gaps.any(gap => gap.similarity != 0.0) { panic("opposites didn't cancel out") }

  tight = Options { levels: [Level { min_size: 1000 }, Level { min_size: 100, max_size: 101 }] }
  _ = timed("tight limits", () => sections.split_vectors(vectors, tight))

  wide = Options { levels: [Level { min_size: count }, Level { min_size: 100, max_size: 800 }] }
  _ = timed("a large minimum", () => sections.split_terms(terms, wide))

  loose = Options { levels: [Level { min_size: 3 * count }] + wide.levels }
  _ = timed("a large minimum in the middle", () => sections.split_terms(terms, loose))

  start = Clock.monotonic()
  conflict = Options {
    levels: [Level { min_size: 1010, max_size: 1090 }, Level { min_size: 100, max_size: 100 }],
  }

  _ = sections.split_vectors(vectors, conflict) catch sections.Obstruction(obstruction) {
    Console.print("{obstruction}, in {Clock.monotonic() - start}")
    return
  }

  panic("conflicting levels weren't refused")
}
