// Moves each dip's strength to a neighboring gap that's less alike before smoothing. Smoothing can
// leave the bottom of a lopsided dip one gap away from where the subject changes.
//
// Gap i is the one after unit i. Its number is how many nonblank units come before it, so gaps that
// only blanks part share a number, and neighbors' numbers differ by 1.

import ./valleys { Score }

// Returns each gap's strength. One that gets several dips keeps the strongest.
pub fn move_dips(
  depths: [Score],
  unsmoothed: [Score],
  may_dip: [Bool],
  is_blank: [Bool],
) -> List<Score> {
  require unsmoothed.size == depths.size and may_dip.size == depths.size
  require is_blank.size == depths.size + 1
  spec gaps = Gaps { unsmoothed, may_dip, is_blank }
  claim gaps.are_moved(result, depths)

  landings = list_landings(may_dip, is_blank)
  var strengths: List<Score> = List.filled(depths.size, 0), number = 0
  for gap, depth in depths {
    // The strengths are right for the dips so far.
    invariant gaps.are_moved(strengths, depths[..gap])

    if not is_blank[gap] { number += 1 }
    if depth <= 0 { continue }
    to = destination(gap, number, unsmoothed, landings, proof_only(gaps))
    strengths[to] = max(strengths[to], depth)
  }

  strengths
}

// Returns the gap that gets the strength of a dip at `from`, which has this number.
fn destination(
  from: Size,
  number: Size,
  unsmoothed: [Score],
  landings: [Size?],
  gaps: ProofOnly<Gaps>,
) -> Size {
  proved require gaps.unsmoothed == unsmoothed and from < unsmoothed.size
  proved require gaps.may_dip.size == unsmoothed.size and gaps.is_blank.size == unsmoothed.size + 1
  proved require number == number_of(from, gaps.is_blank)
  proved require are_landings(landings, gaps.may_dip, gaps.is_blank)
  claim result < unsmoothed.size and gaps.ends_at(from, result)

  left = landings.get(number - 1) else none
  right = landings.get(number + 1) else none

  proof numbers_ascend(right else 0, left else 0, gaps.is_blank)

  // The left is tried first, so it wins a tie.
  var to = from
  if left is some(gap) and unsmoothed[gap] < unsmoothed[to] { to = gap }
  if right is some(gap) and unsmoothed[gap] < unsmoothed[to] { to = gap }
  to
}

// For each number, returns the gap where a strength that moves there lands. The first and last gaps
// between nonblank units take none, since a dip needs a gap on both sides.
fn list_landings(may_dip: [Bool], is_blank: [Bool]) -> List<Size?> {
  require is_blank.size == may_dip.size + 1
  claim are_landings(result, may_dip, is_blank)

  nonblank = is_blank.count(blank => not blank)
  var landings: List<Size?> = List.filled(nonblank, none), number = 0
  for gap, may in may_dip {
    invariant number == is_blank[..gap].count_of(false)

    if not is_blank[gap] { number += 1 }
    if may and 1 < number < nonblank - 1 and landings[number] is none { landings[number] = gap }
  }

  landings
}

pub spec data Gaps { unsmoothed: List<Int>, may_dip: List<Bool>, is_blank: List<Bool> }

// Whether each gap has the strongest of the dips that end up at it, or 0 if none does.
pub spec fn Gaps.are_moved(self, strengths: [Int], depths: [Int]) -> Bool {
  strengths.size == @may_dip.size and every to, strength in strengths {
    strength >= 0
      and (every from, depth in depths {
        if @ends_at(from, to) { depth <= strength }
      })
      and (strength == 0 or any from, depth in depths { @ends_at(from, to) and depth == strength })
  }
}

// Whether this is the lowest gap that a dip can move to, and the earliest of those. A dip that
// can't move ends at its own gap.
spec fn Gaps.ends_at(self, from: Int, to: Int) -> Bool {
  (to == from or @can_move(from, to)) and every other in 0..@unsmoothed.size {
    if @can_move(from, other) {
      @unsmoothed[to] < @unsmoothed[other]
        or (@unsmoothed[to] == @unsmoothed[other] and to <= other)
    }
  }
}

spec fn Gaps.can_move(self, from: Int, to: Int) -> Bool {
  0 <= from < @unsmoothed.size
    and 0 <= to < @unsmoothed.size
    and are_neighbors(from, to, @is_blank)
    and @unsmoothed[to] < @unsmoothed[from]
    and is_landing(to, @may_dip, @is_blank)
}

pub spec fn are_neighbors(a: Int, b: Int, is_blank: [Bool]) -> Bool {
  (number_of(a, is_blank) - number_of(b, is_blank)).abs() == 1
}

spec fn number_of(gap: Int, is_blank: [Bool]) -> Int {
  if 0 <= gap < is_blank.size { is_blank[..gap + 1].count_of(false) } else { 0 }
}

proof fn numbers_ascend(first: Int, second: Int, is_blank: [Bool]) {
  claim if 0 <= first <= second < is_blank.size {
    number_of(first, is_blank) <= number_of(second, is_blank)
  }
}

// Whether a gap is the first of its number that may have a dip, with two nonblank units or more on
// each side.
spec fn is_landing(gap: Int, may_dip: [Bool], is_blank: [Bool]) -> Bool {
  0 <= gap < may_dip.size
    and may_dip[gap]
    and 1 < number_of(gap, is_blank) < is_blank.count_of(false) - 1
    and every earlier in 0..gap {
      not (may_dip[earlier] and number_of(earlier, is_blank) == number_of(gap, is_blank))
    }
}

// Whether these are all the landings, by number.
spec fn are_landings(found: [Size?], may_dip: [Bool], is_blank: [Bool]) -> Bool {
  found.size == is_blank.count_of(false) and every number, landing in found {
    if landing is some(gap) {
      is_landing(gap, may_dip, is_blank) and number_of(gap, is_blank) == number
    } else {
      every gap in 0..may_dip.size {
        not (may_dip[gap] and number_of(gap, is_blank) == number and 1 < number < found.size - 1)
      }
    }
  }
}
