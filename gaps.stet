// Gives each gap its strength, in three steps:
// 1. Rule out the gaps that may not have a dip, such as the forbidden ones.
// 2. Measure the depth of each dip in the smoothed similarities.
// 3. Move each depth to a neighboring gap, if that's less alike before smoothing. Smoothing can
//    leave the bottom of a lopsided dip one gap away from where the subject changes.
//
// For example, these are the gaps of `a a3 b a b b`, in README.md's notation:
//
//   before unit      1     2     3     4     5
//   unsmoothed     0.97  0.45  0.65  0.24  0.89
//   smoothed       0.80  0.63  0.50  0.51  0.68
//   depth          0     0     0.18  0     0
//   strength       0     0     0     0.18  0
//
// In a list of gaps, item i is the one after unit i. A gap's `number` is how many nonblank units
// come before it, so gaps that only blanks part share a number, and neighbors' numbers differ by 1.

import ./features { Curves }
import ./results { Gap }
import ./rules { Input }
import ./units { Unit, are_units_of }
import ./valleys { Score, billionths, to_float }

pub fn score_gaps(curves: Curves, units: [Unit], input: ProofOnly<Input>) -> List<Gap> {
  proved require are_units_of(units, input) and curves.smoothed.size == units.size - 1
  proved require curves.unsmoothed.size == curves.smoothed.size
  claim result.size == units.size - 1 and follow_dips(result, input)
  claim every at, gap in result {
    gap.unit == at + 1 and if input.forbidden.has(gap.unit) { gap.strength == 0.0 }
  }

  Curves { smoothed, unsmoothed } = curves
  may_dip = list_may_dip(units, input)
  depths = valleys.depths(smoothed, may_dip)
  spec moves = Moves { unsmoothed, may_dip, is_blank: input.is_blank }
  destinations = list_destinations(units, unsmoothed, may_dip, proof_only(moves))
  strengths = move_dips(depths, destinations, proof_only(moves))
  gaps = List.filled_by(smoothed.size, gap => Gap {
    unit: gap + 1,
    similarity: to_float(smoothed[gap]),
    unsmoothed_similarity: to_float(unsmoothed[gap]),
    strength: to_float(strengths[gap]),
  })

  // The rules go by the floats that the caller sees, which lose nothing of the scores.
  prove gaps.map(gap => billionths(gap.similarity)) == smoothed
  prove gaps.map(gap => billionths(gap.unsmoothed_similarity)) == unsmoothed
  prove gaps.map(gap => billionths(gap.strength)) == strengths
  prove gaps_that_may_dip(gaps, input) == may_dip
  gaps
}

// Says which gaps may have a dip's strength. A gap leaves it to a heading if only blanks lie
// between them. Otherwise a filler before a heading would turn its one break into two.
fn list_may_dip(units: [Unit], input: ProofOnly<Input>) -> List<Bool> {
  proved require units.size > 0 and are_units_of(units, input)
  claim result.size == units.size - 1
  claim every gap, may in result {
    may == (not input.forbidden.has(gap + 1) and not yields_to_heading(gap + 1, input))
  }

  var may_dip = List.filled(units.size - 1, false), leads_to_heading = false
  for at in reverse 1..units.size {
    invariant leads_to_heading
      == (at < units.size and (input.headings.has(at) or yields_to_heading(at, input)))

    unit = units[at]
    leads_to_heading = unit.break_before is :heading or (unit.is_blank and leads_to_heading)
    may_dip[at - 1] = match unit.break_before {
      :allowed => not leads_to_heading
      :forbidden => false
      :heading => true
    }
  }

  may_dip
}

// Returns each gap's strength. One that gets several dips keeps the strongest.
fn move_dips(depths: [Score], destinations: [Size], moves: ProofOnly<Moves>) -> List<Score> {
  proved require depths.size == destinations.size and moves.are_destinations(destinations)
  claim moves.are_moved(result, depths)

  var strengths: List<Score> = List.filled(depths.size, 0)
  for gap, to in destinations {
    // The strengths are right for the dips so far.
    invariant moves.are_moved(strengths, depths[..gap])

    if depths[gap] > 0 { strengths[to] = max(strengths[to], depths[gap]) }
  }

  strengths
}

// For each gap, returns the one that would get the strength of a dip there.
fn list_destinations(
  units: [Unit],
  unsmoothed: [Score],
  may_dip: [Bool],
  moves: ProofOnly<Moves>,
) -> List<Size> {
  proved require moves == Moves { unsmoothed, may_dip, is_blank: units.map(unit => unit.is_blank) }
  proved require unsmoothed.size == units.size - 1 and may_dip.size == unsmoothed.size
  claim moves.are_destinations(result)

  landings = list_landings(units, may_dip)
  var destinations = List<Size>(), number = 0
  destinations.reserve(unsmoothed.size)
  for gap in 0..unsmoothed.size {
    invariant destinations.size == gap and number == moves.is_blank[..gap].count_of(false)
    invariant every from, to in destinations { to < unsmoothed.size and moves.ends_at(from, to) }

    if not units[gap].is_blank { number += 1 }
    destinations.push(destination(gap, number, unsmoothed, landings, moves))
  }

  destinations
}

// Returns the gap that gets the strength of a dip at `from`, which has this number.
fn destination(
  from: Size,
  number: Size,
  unsmoothed: [Score],
  landings: [Size?],
  moves: ProofOnly<Moves>,
) -> Size {
  proved require moves.unsmoothed == unsmoothed and from < unsmoothed.size
  proved require moves.may_dip.size == unsmoothed.size
    and moves.is_blank.size == unsmoothed.size + 1
  proved require number == number_of(from, moves.is_blank)
  proved require are_landings(landings, moves.may_dip, moves.is_blank)
  claim result < unsmoothed.size and moves.ends_at(from, result)

  left = landings.get(number - 1) else none
  right = landings.get(number + 1) else none

  proof numbers_ascend(right else 0, left else 0, moves.is_blank)

  // The left is tried first, so it wins a tie.
  var to = from
  if left is some(gap) and unsmoothed[gap] < unsmoothed[to] { to = gap }
  if right is some(gap) and unsmoothed[gap] < unsmoothed[to] { to = gap }
  to
}

// For each number, returns the gap where a strength that moves there lands. The first and last gaps
// between nonblank units take none, since a dip needs a gap on both sides.
fn list_landings(units: [Unit], may_dip: [Bool]) -> List<Size?> {
  require units.size == may_dip.size + 1
  spec is_blank = units.map(unit => unit.is_blank)
  claim are_landings(result, may_dip, is_blank)

  nonblank = units.count(unit => not unit.is_blank)
  var landings: List<Size?> = List.filled(nonblank, none), number = 0
  for gap, may in may_dip {
    invariant number == is_blank[..gap].count_of(false)

    if not units[gap].is_blank { number += 1 }
    if may and 1 < number < nonblank - 1 and landings[number] is none { landings[number] = gap }
  }

  landings
}

// Whether each gap's strength follows from the similarities, by the three steps above.
pub spec fn follow_dips(gaps: [Gap], input: Input) -> Bool {
  any depths: List<Score> {
    are_dip_depths(depths, gaps, input)
      and has_moved_dips(gaps, depths, input)
      and stays_near_dips(gaps, depths, input)
  }
}

spec fn are_dip_depths(depths: [Int], gaps: [Gap], input: Input) -> Bool {
  valleys.are_depths(
    depths,
    gaps.map(gap => billionths(gap.similarity)),
    gaps_that_may_dip(gaps, input),
  )
}

spec fn has_moved_dips(gaps: [Gap], depths: [Int], input: Input) -> Bool {
  Moves {
    unsmoothed: gaps.map(gap => billionths(gap.unsmoothed_similarity)),
    may_dip: gaps_that_may_dip(gaps, input),
    is_blank: input.is_blank,
  }.are_moved(gaps.map(gap => billionths(gap.strength)), depths)
}

// Whether a strength is only ever at an allowed gap, which is its dip's own, or else a neighbor
// that's less alike before smoothing.
spec fn stays_near_dips(gaps: [Gap], depths: [Int], input: Input) -> Bool {
  depths.size == gaps.size and every to, gap in gaps {
    if billionths(gap.strength) != 0 {
      not input.forbidden.has(gap.unit) and any from, dip in gaps {
        depths[from] == billionths(gap.strength)
          and (from == to
            or (are_neighbors(from, to, input.is_blank)
              and billionths(gap.unsmoothed_similarity) < billionths(dip.unsmoothed_similarity)))
      }
    }
  }
}

spec fn gaps_that_may_dip(gaps: [Gap], input: Input) -> [Bool] {
  gaps.map(gap => not input.forbidden.has(gap.unit) and not yields_to_heading(gap.unit, input))
}

// Whether a unit isn't a heading, and is one of some blanks that come right before one.
spec fn yields_to_heading(unit: Int, input: Input) -> Bool {
  0 <= unit and not input.headings.has(unit) and any heading in unit + 1..input.is_blank.size {
    input.headings.has(heading) and every at in unit..heading { input.is_blank[at] }
  }
}

// What decides where each dip ends up.
spec data Moves { unsmoothed: List<Int>, may_dip: List<Bool>, is_blank: List<Bool> }

// Whether each gap has the strongest of the dips that end up at it, or 0 if none does.
spec fn Moves.are_moved(self, strengths: [Int], depths: [Int]) -> Bool {
  strengths.size == @may_dip.size and every to, strength in strengths {
    strength >= 0
      and (every from, depth in depths {
        if @ends_at(from, to) { depth <= strength }
      })
      and (strength == 0 or any from, depth in depths { @ends_at(from, to) and depth == strength })
  }
}

spec fn Moves.are_destinations(self, found: [Size]) -> Bool {
  found.size == @may_dip.size and every from, to in found { to < found.size and @ends_at(from, to) }
}

// Whether this is the lowest gap that a dip can move to, and the earliest of those. A dip that
// can't move ends at its own gap.
spec fn Moves.ends_at(self, from: Int, to: Int) -> Bool {
  (to == from or @can_move(from, to)) and every other in 0..@unsmoothed.size {
    if @can_move(from, other) {
      @unsmoothed[to] < @unsmoothed[other]
        or (@unsmoothed[to] == @unsmoothed[other] and to <= other)
    }
  }
}

spec fn Moves.can_move(self, from: Int, to: Int) -> Bool {
  0 <= from < @unsmoothed.size
    and 0 <= to < @unsmoothed.size
    and are_neighbors(from, to, @is_blank)
    and @unsmoothed[to] < @unsmoothed[from]
    and is_landing(to, @may_dip, @is_blank)
}

spec fn are_neighbors(a: Int, b: Int, is_blank: [Bool]) -> Bool {
  (number_of(a, is_blank) - number_of(b, is_blank)).abs() == 1
}

spec fn number_of(gap: Int, is_blank: [Bool]) -> Int {
  if 0 <= gap < is_blank.size { is_blank[..gap + 1].count_of(false) } else { 0 }
}

proof fn numbers_ascend(first: Int, second: Int, is_blank: [Bool]) {
  claim if 0 <= first <= second < is_blank.size {
    number_of(first, is_blank) <= number_of(second, is_blank)
  }
}

// Whether a gap is the first of its number that may have a dip, with two nonblank units or more on
// each side.
spec fn is_landing(gap: Int, may_dip: [Bool], is_blank: [Bool]) -> Bool {
  0 <= gap < may_dip.size
    and may_dip[gap]
    and 1 < number_of(gap, is_blank) < is_blank.count_of(false) - 1
    and every earlier in 0..gap {
      not (may_dip[earlier] and number_of(earlier, is_blank) == number_of(gap, is_blank))
    }
}

// Whether these are all the landings, by number.
spec fn are_landings(found: [Size?], may_dip: [Bool], is_blank: [Bool]) -> Bool {
  found.size == is_blank.count_of(false) and every number, landing in found {
    if landing is some(gap) {
      is_landing(gap, may_dip, is_blank) and number_of(gap, is_blank) == number
    } else {
      every gap in 0..may_dip.size {
        not (may_dip[gap] and number_of(gap, is_blank) == number and 1 < number < found.size - 1)
      }
    }
  }
}
