test "smoothing weighs nearer points more, and uses the points that there are at the ends" {
  expect smooth([1.0, 0.25, 1.0, 1.0], 1).map(to_float) == [0.75, 0.625, 0.8125, 1.0]
  expect smooth([1.0, 0.25, -1.0], 0).map(to_float) == [1.0, 0.25, -1.0]
}

test "a flat curve stays exactly flat" {
  height = each(0.1, 1.0 / 3.0, 0.7, -1.0)
  radius = each(1, 2, 5, 1 << 56)
  expect smooth(List.filled(9, height), radius) == List.filled(9, to_score(height))
}

type Billionths = Int where -one <= it < one
type Radius = Int where 0 <= it <= 6

// Each run is halfway between two scores, where the least error changes how it's rounded.
test "smoothing never takes a point outside those that it averages" (
  runs: List<(Billionths, Radius)>,
  radius: Radius,
) {
  var curve = List<F64>()
  for (height, length) in runs { curve.grow_by(2 * length + 1, (F64(height) + 0.5) / 1e9) }
  for at, found in smooth(curve, radius) {
    near = curve[max(at - radius, 0)..].first_items(min(at, radius) + 1 + radius).map(to_score)
    expect near.any(score => score <= found) and near.any(score => score >= found)
  }
}

fn depths_except(curve: List<Score>, forbidden: List<Int>) -> List<Score> {
  depths(curve, List.filled_by(curve.size, at => not forbidden.has(at)))
}

test depths_except {
  [], []                     => []
  // The lower side sets the depth, and slopes and ends have none.
  [9, 5, 2, 4, 7], []        => [0, 0, 5, 0, 0]
  [1, 5, 9, 5, 1], []        => [0, 0, 0, 0, 0]
  // A valley with a ripple in it is one deep dip and one shallow one.
  [9, 2, 3, 1, 9], []        => [0, 1, 0, 8, 0]
  // A flat bottom counts once, and two equal valleys both count.
  [9, 1, 1, 1, 9], []        => [0, 8, 0, 0, 0]
  [9, 1, 9, 1, 9], []        => [0, 8, 0, 8, 0]
  // A forbidden bottom leaves the dip to the next lowest point.
  [9, 5, 2, 4, 9], [2]       => [0, 0, 0, 5, 0]
  // Forbidden points still form a dip's sides.
  [9, 2, 9, 3, 9], [0, 2, 4] => [0, 7, 0, 6, 0]
}

type Height = Int where -3 <= it <= 3

test "depths agree with walking outward from each point" (points: List<(Height, Bool)>) {
  curve: List<Score> = points.map(point => point.0)
  may_dip = points.map(point => point.1)
  found = depths(curve, may_dip)
  for at, height in curve {
    var left = height, right = height
    for other in reverse 0..at {
      if may_dip[other] and curve[other] <= height { break }
      left = max(left, curve[other])
    }

    for other in at + 1..curve.size {
      if may_dip[other] and curve[other] < height { break }
      right = max(right, curve[other])
    }

    expect found[at] == if may_dip[at] { min(left, right) - height } else { 0 }
  }
}
