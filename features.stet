// Measures how alike groups of units are, whether they came as term counts or as vectors.
//
// It goes by `Unit.is_blank` for which units to leave out, and doesn't decide that itself.

import math
import ./units { Unit, list_nonblank }
import ./valleys { Score, smooth, to_score }

data Term { dimension: Size, count: F64 }

// Each unit is a row of weights. Term counts are sparse, so only the terms that occur are kept.
type Rows = sparse(List<List<Term>>) | dense(List<[F64]>)

pub type Features {
  rows: Rows,
  dimensions: Size,
  // The largest magnitude in each row. Weights are divided by it, so a unit whose peak is 0 has to
  // be blank.
  peaks: List<F64>,
}
  claim @rows.has_shape(@peaks.size, @dimensions)

pub spec fn Features.unit_count(self) -> Int { @peaks.size }

spec fn Rows.has_shape(self, unit_count: Int, dimensions: Int) -> Bool {
  match self {
    :sparse(rows) => rows.size == unit_count and every row in rows {
      every term in row { term.dimension < dimensions }
    }
    :dense(rows) => rows.size == unit_count and every row in rows { row.size == dimensions }
  }
}

// The counts must not be negative.
pub fn Features.of_terms(units: [read Map<Text, Int>]) -> Features {
  claim result.unit_count() == units.size

  var dimensions = Map<Str, Size>(), rows = List<List<Term>>()
  for counts in units {
    var row = List<Term>()
    for term, count in counts {
      row.push(Term {
        dimension: dimensions.get_or_insert(term, dimensions.size),
        count: F64(count),
      })
    }

    rows.push(row)
  }

  Features.of_rows(:sparse(rows), units.size, dimensions.size)
}

// The vectors must hold only finite numbers.
pub fn Features.of_vectors(take vectors: List<[F64]>) -> Features {
  proved require every vector in vectors { vector.size == vectors[0].size }
  claim result.unit_count() == vectors.size

  unit_count = vectors.size
  dimensions = if unit_count == 0 { 0 } else { vectors[0].size }
  Features.of_rows(:dense(vectors), unit_count, dimensions)
}

fn Features.of_rows(take rows: Rows, unit_count: Size, dimensions: Size) -> Features {
  proved require rows.has_shape(unit_count, dimensions)

  var peaks = List.filled(unit_count, 0.0)
  for unit, edit peak in peaks {
    rows.each(unit, (_, weight) => peak = max(peak, weight.abs()))
  }

  Features { rows, dimensions, peaks }
}

// Calls visit with each of a unit's dimensions and its weight there.
inline fn Rows.each(self, unit: Size, visit: fn(Size, F64)) {
  match self {
    :sparse(rows) => for term in rows[unit] { visit(term.dimension, term.count) }
    :dense(rows) => for dimension, weight in rows[unit] { visit(dimension, weight) }
  }
}

// The similarity across each gap. Item i of each list is for the gap after unit i.
pub data Curves { smoothed: List<Score>, unsmoothed: List<Score> }

// The input is scored as if its blank units weren't there, so that fillers such as "mm-hm" can't
// make or weaken a break.
pub fn Features.curves(self, units: [Unit], window: Size, smoothing: Size) -> Curves {
  proved require units.size == @unit_count()
  claim result.smoothed.size == max(@unit_count() - 1, 0)
  claim result.unsmoothed.size == result.smoothed.size

  nonblank = list_nonblank(units, 0, units.size)
  similarities = @similarities(nonblank, window)
  Curves {
    smoothed: @spread(smooth(similarities, smoothing), nonblank),
    unsmoothed: @spread(similarities.map(to_score), nonblank),
  }
}

// Takes a score between each of these nonblank units and the next, and gives it to all the gaps
// between the two.
fn Features.spread(self, scores: [Score], units: [Size]) -> List<Score> {
  proved require scores.size == max(units.size - 1, 0)
    and every unit in units { unit < @peaks.size }
  claim result.size == max(@unit_count() - 1, 0)

  gap_count = max(@peaks.size - 1, 0)
  if scores.is_empty() { return List.filled(gap_count, 0) }

  // The first score also covers the gaps before its units, and the last covers those after.
  var curve = List<Score>()
  for at, score in scores {
    curve.grow_to(if at == scores.size - 1 { gap_count } else { units[at + 1] }, score)
  }

  curve
}

// Returns the similarity between each of these nonblank units and the next, from -1 to 1. It's the
// cosine between the sums of `window` of them on each side.
fn Features.similarities(self, units: [Size], window: Size) -> List<F64> {
  proved require every unit in units { unit < @peaks.size }
  claim result.size == max(units.size - 1, 0)

  var left = List.filled(@dimensions, 0.0), right = List.filled(@dimensions, 0.0)
  var similarities = List<F64>()
  for next in 1..units.size {
    before = units[..next].last_items(window)
    after = units[next..].first_items(window)
    similarities.push(@compare(before, after, edit left, edit right))
  }

  similarities
}

// Returns the cosine between two groups' sums. `left` and `right` are scratch space, and are all
// zeros before and after. Only the groups' own dimensions are visited, so a large vocabulary costs
// no time.
fn Features.compare(
  self,
  before: [Size],
  after: [Size],
  edit left: [F64],
  edit right: [F64],
) -> F64 {
  proved require left.size == @dimensions and right.size == @dimensions
  proved require every unit in before + after { unit < @peaks.size }

  @add_up(before, edit left)
  @add_up(after, edit right)
  var product = 0.0, left_square = 0.0, right_square = 0.0
  for unit in @units_to_visit(before + after) {
    // Clearing a dimension also keeps it from being counted again for another unit.
    @rows.each(unit, (dimension, _) => {
      x = replace(edit left[dimension], 0.0)
      y = replace(edit right[dimension], 0.0)
      product += x * y
      left_square += x * x
      right_square += y * y
    })
  }

  cosine(product, left_square, right_square)
}

// Returns enough of the units to reach every dimension that any of them uses.
fn Features.units_to_visit(self, units: [Size]) -> [Size] {
  match @rows {
    :sparse(_) => units
    :dense(_) => units.first_items(1)
  }
}

// Adds nonblank units to a sum that starts as zeros. They're all divided by their largest weight,
// which doesn't change a cosine, and keeps very large or small weights from overflowing or
// vanishing when they're squared.
fn Features.add_up(self, units: [Size], edit sum: [F64]) {
  proved require sum.size == @dimensions and every unit in units { unit < @peaks.size }

  var peak = 0.0
  for unit in units { peak = max(peak, @peaks[unit]) }
  match @rows {
    // Counts are never negative, so rounding error stays small beside their sum.
    :sparse(rows) => for unit in units {
      for term in rows[unit] { sum[term.dimension] += term.count / peak }
    }
    :dense(vectors) => {
      add_up_closely(vectors, units, peak, edit sum)

      // If the units nearly cancel out, rounding error could still show in what's left. The cap
      // keeps an exact sum under `peak`, so that it can't overflow.
      var added = 0.0
      for unit in units { added += @peaks[unit] / peak }
      trace_limit = min(1e-4 * added, 0.5)
      if sum.all(total => total.abs() < trace_limit) { add_up_exactly(vectors, units, edit sum) }
    }
  }
}

// Adds the units, divided by `peak`, to `sum`. What each addition rounds away is carried into the
// next (Kahan's method), so the error is about 1e-16 of all that was added, however many there are.
fn add_up_closely(vectors: [[F64]], units: [Size], peak: F64, edit sum: [F64]) {
  var carries = List.filled(sum.size, 0.0)
  for unit in units {
    vector = vectors[unit][..sum.size]
    for dimension, edit total in sum {
      step = vector[dimension] / peak + carries[dimension]
      next = total + step
      carries[dimension] = step - (next - total)
      total = next
    }
  }
}

// Sets `sum` to the units' exact sum, divided by its own largest weight unless it's all zeros. It's
// far slower than a running total.
fn add_up_exactly(vectors: [[F64]], units: [Size], edit sum: [F64]) {
  var peak = 0.0
  for dimension, edit total in sum {
    var exact = math.ExactSum.new()
    for unit in units { exact.add(vectors[unit][dimension]) }
    total = exact.value()
    peak = max(peak, total.abs())
  }

  if peak > 0.0 {
    for edit total in sum { total /= peak }
  }
}

// Takes two vectors' dot product and squared lengths. A zero vector is like nothing else.
fn cosine(product: F64, first_square: F64, second_square: F64) -> F64 {
  if first_square == 0.0 or second_square == 0.0 { return 0.0 }

  // Rounding can take the quotient just past 1.
  (product / first_square.sqrt() / second_square.sqrt()).clamp(-1.0, 1.0)
}

// Finds the unit that's most like the sum of a range of units. It keeps its scratch space from one
// range to the next.
pub type Representer { pub readonly features: read Features, units: [Unit], sum: List<F64> }
  claim @sum.size == @features.dimensions and @units.size == @features.unit_count()

pub fn Representer.new(features: Features, units: [Unit]) -> Representer {
  proved require units.size == features.unit_count()

  Representer { features, units, sum: List.filled(features.dimensions, 0.0) }
}

// Ties go to the earliest unit. A blank unit is only chosen if they're all blank.
pub fn Representer.choose(edit self, start: Size, end: Size) -> Size {
  require start < end
  proved require end <= @features.unit_count()
  claim start <= result < end

  nonblank = list_nonblank(@units, start, end)
  @features.add_up(nonblank, edit @sum)
  products = nonblank.map(unit => @features.product_and_square(unit, @sum))

  var sum_square = 0.0
  for unit in @features.units_to_visit(nonblank) {
    @features.rows.each(unit, (dimension, _) => {
      weight = replace(edit @sum[dimension], 0.0)
      sum_square += weight * weight
    })
  }

  best = products.find_min_by(((product, square)) => -to_score(cosine(product, square, sum_square)))
  if best is some(index) { nonblank[index] } else { start }
}

// Returns a nonblank unit's dot product with a sum, and its own squared length. The unit is scaled
// as in `add_up`.
fn Features.product_and_square(self, unit: Size, sum: [F64]) -> (F64, F64) {
  proved require sum.size == @dimensions and unit < @peaks.size

  var product = 0.0, square = 0.0
  @rows.each(unit, (dimension, weight) => {
    scaled = weight / @peaks[unit]
    product += scaled * sum[dimension]
    square += scaled * scaled
  })

  (product, square)
}
