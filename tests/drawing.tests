// Draws random cases for the model.

import random
import sections { Level, Options, VectorUnit }
import ./model { Case, Kind, dimensions }

fn draw_vector(kind: Kind, edit rng: random.Rng) -> List<F64> {
  numbers: List<Int> = match kind {
    :spread => [rng.between(-1, 2), rng.between(-1, 2), 0, 0]
    :line => {
      times = rng.between(-5, 5)
      [0, times, 0, 7 * times]
    }
    :counts => List.filled_by(dimensions, _ => if rng.chance(0.6) { 0 } else { rng.between(1, 5) })
  }

  numbers.map(number => F64(number))
}

pub fn draw_case(kind: Kind, edit rng: random.Rng) -> Case {
  units = List.filled_by(rng.between(1, 9), _ => VectorUnit {
    vector: draw_vector(kind, edit rng),
    size: rng.below(4),
  })

  depth = rng.between(1, 3)
  levels = List.filled_by(depth, level => {
    min_size = rng.below(2 * (depth - level) + 2)
    Level {
      min_size,
      max_size: if rng.chance(0.25) { none } else { min_size + rng.below(5) },
      threshold: 0.125 * F64(rng.below(3)),
    }
  })

  forbidden_breaks = List.filled_by(rng.below(3), _ => rng.between(0, units.size))
  Case {
    kind,
    units,
    options: Options {
      levels,
      forbidden_breaks,
      window: rng.between(1, 3),
      smoothing: rng.below(3),
    },
  }
}

// Some of the size limits are lifted, since they'd often leave the counts nothing to decide.
pub fn draw_counted_case(kind: Kind, edit rng: random.Rng) -> Case {
  var drawn = draw_case(kind, edit rng)
  for at, edit level in drawn.options.levels {
    if rng.chance(0.6) { level.min_size = 0 }
    if rng.chance(0.4) { level.max_size = none }
    if rng.chance(0.6) {
      level.min_sections = rng.between(1, if at == 0 { 5 } else { 3 })
    }

    if rng.chance(0.7) { level.max_sections = level.min_sections + rng.below(3) }
  }

  drawn
}

// Half of these have counts. A heading at a forbidden break is invalid, so that break is allowed.
pub fn draw_headed_case(kind: Kind, edit rng: random.Rng) -> Case {
  var drawn = if rng.chance(0.5) {
    draw_case(kind, edit rng)
  } else {
    draw_counted_case(kind, edit rng)
  }

  headings = List.filled_by(rng.between(1, 3), _ => rng.between(0, drawn.units.size))
  drawn.options.forbidden_breaks.retain(unit => not headings.has(unit))
  drawn.options.headings = headings
  drawn
}

// Its numbers are fractions of very different magnitudes. Half of the units undo a recent one.
pub fn draw_long_case(edit rng: random.Rng) -> Case {
  var units = List<VectorUnit>()
  for _ in 0..60 {
    vector = if rng.choice(units.last_items(3)) is some(recent) and rng.chance(0.5) {
      recent.vector.map(number => -number)
    } else {
      exponent = 12 * rng.between(-3, 3)
      List.filled_by(dimensions, _ => (rng.float() - 0.5).ldexp(exponent))
    }

    units.push(VectorUnit { vector, size: 1 })
  }

  levels: List<Level> = [Level { min_size: 20 }, Level {}]
  options = Options { levels, window: rng.between(1, 8), smoothing: rng.below(6) }
  Case { kind: :spread, units, options }
}

// Forty units with many blanks, headings and forbidden breaks, and no limits.
pub fn draw_dip_case(kind: Kind, edit rng: random.Rng) -> Case {
  var drawn = draw_case(kind, edit rng)
  drawn.units = List.filled_by(40, _ => VectorUnit {
    vector: if rng.chance(0.3) {
      List.filled(dimensions, 0.0)
    } else {
      draw_vector(kind, edit rng)
    },
    size: 1,
  })

  headings = List.filled_by(rng.below(8), _ => rng.between(0, 40))
  forbidden = List.filled_by(rng.below(16), _ => rng.between(0, 40))
  drawn.options.forbidden_breaks = forbidden.filter(unit => not headings.has(unit))
  drawn.options.headings = headings
  drawn.options.levels = [Level {}]
  drawn
}

// Sixty units with rare terms and large counts, and a window and smoothing that may cover them all.
pub fn draw_wide_case(kind: Kind, edit rng: random.Rng) -> Case {
  largest = 1 << rng.below(41)
  chances = [0.9, 0.3, 0.1, 0.03]
  units = List.filled_by(60, _ => VectorUnit {
    vector: chances.map(chance => if rng.chance(chance) {
      F64(rng.between(1, largest))
    } else {
      0.0
    }),
    size: 1,
  })

  levels: List<Level> = [Level { min_size: 20 }, Level {}]
  options = Options { levels, window: rng.between(1, 64), smoothing: rng.below(64) }
  Case { kind, units, options }
}
