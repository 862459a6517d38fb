import random

fn Features.units(self) -> List<Unit> {
  @peaks.map(peak => Unit { size: 1, is_blank: peak == 0.0 })
}

fn Features.unsmoothed(self, window: Size) -> List<F64> {
  @similarities(list_nonblank(@units(), 0, @peaks.size), window)
}

fn of_vectors(vectors: [List<F64>], window: Size) -> List<F64> {
  Features.of_vectors(vectors.map(vector => vector[..])).unsmoothed(window)
}

fn are_near(found: [F64], expected: [F64]) -> Bool {
  found.size == expected.size and every i in 0..found.size { found[i].is_near(expected[i], 1e-12) }
}

test "neighbors are compared by their cosine" {
  vectors: List<List<F64>> = [[1.0, 0.0], [2.0, 0.0], [3.0, 4.0], [-3.0, -4.0], [4.0, -3.0]]
  expect are_near(of_vectors(vectors, 1), [1.0, 0.6, -1.0, 0.0])
}

test "a window adds up the units on each side, and is cut short at the ends" {
  vectors: List<List<F64>> = [[3.0, 0.0], [0.0, 4.0], [0.0, 1.0], [0.0, 1.0]]
  expect are_near(of_vectors(vectors, 2), [0.0, 0.8, 1.0])
}

fn curve_of(vectors: [List<F64>]) -> List<F64> {
  features = Features.of_vectors(vectors.map(vector => vector[..]))
  features.curves(features.units(), 1, 0).smoothed.map(valleys.to_float)
}

test "blank units don't look like a change of subject" {
  expect curve_of([[1.0], [0.0], [0.0], [1.0]]) == [1.0, 1.0, 1.0]
}

test "a lone nonblank unit, or a side whose units cancel out, is like nothing" {
  expect curve_of([[0.0], [1.0], [0.0]]) == [0.0, 0.0]
  expect of_vectors([[1.0], [-1.0], [1.0]], 2) == [0.0, 0.0]
}

test "a side cancels out even if adding it up would leave a rounding error" {
  expect of_vectors([[3.0], [-2.0], [-1.0], [1.0]], 3)[2] == 0.0
  expect of_vectors([[1.0], [3.0], [-2.0], [-1.0]], 3)[0] == 0.0
  expect of_vectors([[0.1], [0.7], [-0.1], [-0.7], [1.0]], 4)[3] == 0.0
}

test "whatever is left when large units cancel out still counts" {
  large = each(3.0, 1e20, F64.max_value())
  small = each(5e-324, 1e-200, 1e-15, 1e-9)
  vectors: List<List<F64>> = [[large, 0.0], [3.0 * small, 4.0 * small], [-large, 0.0], [1.0, 0.0]]
  expect are_near(of_vectors(vectors, 3)[2..], [0.6])
}

test "what's left when many huge units cancel out can be too large for a float" {
  huge = F64.max_value()
  vectors: List<List<F64>> = List.filled(20_000, [-huge]) + List.filled(20_002, [huge])
  expect representative(vectors) == 20_000
}

test "fewer than two units have no gaps" {
  expect of_vectors([], 1).is_empty()
  expect of_vectors([[1.0]], 1).is_empty()
}

test "huge and tiny weights are compared like any others" {
  a = each(5e-324, 1e-200, 1.0, F64.max_value() / 4.0)
  b = each(5e-324, 1e-200, 1.0, F64.max_value())
  expect are_near(of_vectors([[3.0 * a, 4.0 * a], [b, 0.0]], 1), [0.6])
  expect are_near(of_vectors([[b, 0.0], [b, 0.0], [b, 0.0]], 2), [1.0, 1.0])
}

test "a term that only one unit has counts, wherever that is in a wide window" {
  units = List.filled_by(200, unit => Map<Text, Int>.of_pairs([("shared", 1), ("own {unit}", 1)]))
  found = Features.of_terms(units.map(counts => counts)).unsmoothed(100)
  expect found[99].is_near(100.0 / 101.0, 1e-12)
}

type Count = Int where 0 <= it <= 3
type Window = Int where 1 <= it <= 4

test "term counts give the same similarities as vectors of them" (
  rows: List<[Count; 3]>,
  window: Window,
) {
  var units = List<Map<Text, Int>>()
  for row in rows {
    var counts = Map<Text, Int>()
    for term, count in row {
      if count > 0 { counts["term {term}"] = count }
    }

    units.push(counts)
  }

  found = Features.of_terms(units.map(counts => counts)).unsmoothed(window)
  expect are_near(found, of_vectors(rows.map(row => row.map(count => F64(count))), window))
}

fn representative(vectors: List<List<F64>>) -> Size {
  features = Features.of_vectors(vectors.map(vector => vector[..]))
  units = features.units()
  var representer = Representer.new(features, units)
  _ = representer.choose(0, 1)  // An earlier range mustn't affect the answer.
  representer.choose(0, vectors.size)
}

test representative {
  [[1.0, 0.0], [1.0, 1.0], [0.0, 1.0]]       => 1
  // Direction counts, and not length.
  [[9.0, 0.0], [0.0, 9.0], [1e-300, 1e-300]] => 2
  // Ties go to the earliest, even where rounding error would favor another.
  [[0.1, 0.7], [0.3, 2.1], [1.0, 7.0]]       => 0
  [[5.0], [-4.0], [-1.0]]                    => 0
  // The sum is -1, though a running total would lose it.
  [[1e20], [-1.0], [-1e20]]                  => 1
  // Blank units come last, even if the others cancel out.
  [[0.0], [1.0], [-1.0]]                     => 1
  [[0.0], [0.0]]                             => 0
}

test "any vectors cancel out with their opposites, in any order" (
  drawn: List<[F64; 2]>,
  seed: u32,
) {
  var vectors: List<List<F64>> = [[0.1, 0.7], [-0.1, -0.7]], rng = random.new(seed)
  for [x, y] in drawn {
    if x.is_finite() and y.is_finite() { vectors.append([[x, y], [-x, -y]]) }
  }

  rng.shuffle(edit vectors)
  expect of_vectors(vectors + [[1.0, 2.0]], vectors.size).last() == 0.0
  expect representative(vectors) == vectors.find_where(vector => vector != [0.0, 0.0])
}

// Long runs of a few vectors, and then of their opposites, so that a running total climbs far above
// what's left in the end. That's anything from a trace to a good part of the total.
test "a sum keeps its direction, however many vectors it has and however little is left" (
  seed: u32,
) {
  var rng = random.new(seed)
  (x, y) = (rng.float() + 0.5, rng.float() - 0.5)
  scale = 2.0.powi(rng.between(-20, 10))
  runs = List.filled_by(3, _ => (1 << rng.below(13), rng.float() - 0.5, rng.float() - 0.5))
  var vectors: List<List<F64>> = [[1.0, 0.0], [scale * x, scale * y]]
  for sign in [1.0, -1.0] {
    for (length, a, b) in runs { vectors.grow_by(length, [sign * a, sign * b]) }
  }

  features = Features.of_vectors(vectors.map(vector => vector[..]))
  var left = [0.0, 0.0], right = [0.0, 0.0]
  found =
    features.compare([0], list_nonblank(features.units(), 1, vectors.size), edit left, edit right)
  expect found.is_near(x / x.hypot(y), 1e-11)
}
