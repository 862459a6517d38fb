// Smooths a curve of similarities, and measures how deep its dips are. gaps.stet turns those depths
// into strengths.

part proofs/valleys

// A similarity or a depth, in billionths. Whole numbers add up exactly, and scores that differ only
// by rounding error come out equal, unless they're halfway between two billionths.
pub type Score = Int where -2 * one <= it <= 2 * one

const one = 1_000_000_000

// Requires a number from -2 to 2.
pub fn to_score(number: F64) -> Score {
  claim result == billionths(number)

  (number * F64(one)).round().to_int(-2 * one, 2 * one) else panic("a score is from -2 to 2")
}

pub spec fn billionths(number: F64) -> Int {
  opaque
  (number * 1e9).round().to_int() else 0
}

pub fn to_float(score: Score) -> F64 {
  claim billionths(result) == score
  claim if score == 0 { result == 0.0 }

  F64(score) / F64(one)
}

// Averages each point with those up to `radius` away. Nearer points weigh more, as 1, 2, 1 for a
// radius of 1. Even so, the bottom of a lopsided dip can shift toward its gentler side.
pub fn smooth(curve: [F64], radius: Size) -> List<Score> {
  claim result.size == curve.size

  List.filled_by(curve.size, center => {
    // It averages the differences from the center, so that a flat stretch stays exactly as it is.
    var total = 0.0, total_weight = 0.0
    for at in max(center - radius, 0)..min(center + radius + 1, curve.size) {
      weight = F64(radius + 1 - (at - center).abs())
      total += weight * (curve[at] - curve[center])
      total_weight += weight
    }

    to_score(curve[center] + total / total_weight)
  })
}

// Returns each point's depth: how far the curve climbs from it, on the side where it climbs less,
// before reaching the end or a lower point that may have a dip. So only the bottom of a dip has any
// depth, and a ripple doesn't hide the valley that it's in.
//
// A point that may not have a dip has no depth, and leaves it to the lowest point that may. Of
// equal points, the first counts as lower.
pub fn depths(curve: [Score], may_dip: [Bool]) -> List<Score> {
  require may_dip.size == curve.size
  claim are_depths(result, curve, may_dip)

  left = climbs(curve, may_dip, passes_equal: false)
  right = climbs(curve.reversed(), may_dip.reversed(), passes_equal: true).reversed()

  // The climb to the right is found on the reversed curve, so it takes a lemma to turn it around.
  prove every at in 0..curve.size {
    if may_dip[at] { is_depth(min(left[at], right[at]), at, curve, may_dip) }
  } by {
    right_climb_is_rise(curve, may_dip, at, right[at])
  }

  List.filled_by(curve.size, at => min(left[at], right[at]))
}

// A point that may have a dip and that no later one has passed, and the highest that it reached.
data Floor { at: Size, summit: Score }

// Returns how far the curve climbs to the left of each point that may have a dip, in linear time.
fn climbs(curve: [Score], may_dip: [Bool], passes_equal: Bool = false) -> List<Score> {
  require may_dip.size == curve.size
  spec walk = Walk { curve, may_dip, passes_equal }
  claim result.size == curve.size
  claim every at, climb in result { walk.climbs(at, climb) }

  var climbs = List<Score>(), floors = List<Floor>()
  var summit: Score = -2 * one  // The highest point since the last floor.
  for at, height in curve {
    invariant walk.are_floors(floors) and start_after(floors) <= at
    invariant every other in start_after(floors)..at {
      not may_dip[other] and curve[other] <= summit
    }

    invariant summit == -2 * one or any other in start_after(floors)..at { curve[other] == summit }

    summit = max(summit, height)
    if not may_dip[at] {
      climbs.push(0)
      continue
    }

    while floors.last() is some(floor)
        and (curve[floor.at] > height or (passes_equal and curve[floor.at] == height)) {
      summit = max(summit, floor.summit)
      floors.pop()
    }

    climbs.push(summit - height)
    floors.push(Floor { at, summit })
    summit = -2 * one
  }

  climbs
}

// Whether each point has the depth that `depths` describes.
pub spec fn are_depths(found: [Int], curve: [Int], may_dip: [Bool]) -> Bool {
  found.size == curve.size and may_dip.size == curve.size and every at, depth in found {
    if may_dip[at] { is_depth(depth, at, curve, may_dip) } else { depth == 0 }
  }
}

// The curve climbs this far on both sides of the point, and on one of them no further.
spec fn is_depth(depth: Int, at: Int, curve: [Int], may_dip: [Bool]) -> Bool {
  rises(curve, may_dip, at, 0, at + 1, depth)
    and rises(curve, may_dip, at, at, curve.size, depth)
    and not (rises(curve, may_dip, at, 0, at + 1, depth + 1)
      and rises(curve, may_dip, at, at, curve.size, depth + 1))
}

// Whether a point from `start` to `end` is at least this much higher than `at`, with no lower
// allowed point between them.
spec fn rises(curve: [Int], may_dip: [Bool], at: Int, start: Int, end: Int, rise: Int) -> Bool {
  0 <= start <= at < end <= curve.size and may_dip.size == curve.size and any to in start..end {
    curve[to] >= curve[at] + rise and every other in min(at, to)..max(at, to) + 1 {
      not (may_dip[other]
        and (curve[other] < curve[at] or (curve[other] == curve[at] and other < at)))
    }
  }
}
