// Bounds where some sections can start, for each place that they end at. The bounds for one section
// are chained to give those for many, so they go by the real units, with their uneven sizes,
// blanks, headings and forbidden breaks.
//
// A list of Starts has an item for each place, as an end. Unless they say otherwise, the examples
// have units of size 1 and sections of size 3 or 4. starts.tests runs them.

part proofs/starts

import ./limits { Level, quota_at }
import ./places {
  Place, fits, is_far_enough, is_near_enough, is_ordered, is_section, is_too_long, is_too_short,
  quota_widens, reaches,
}
import ./quota { Count, Quota }

// For one end, this sorts the earlier places into four ranges:
//
//   before `first`            none is a start
//   from `first` to `sure`    each has to be tried, and only tight limits leave any here
//   from `sure` to `too_late` each is a start
//   from `too_late` on        none is a start
//
// One section that ends at 10 starts at 6 or 7, so `first` and `sure` are 6, and `too_late` is 8.
pub data Starts { first: Size = 0, sure: Size = 0, too_late: Size = 0 }

// Returns the starts of one section. `filled` has those of a stretch that the finer levels can
// divide.
pub fn section_starts(
  places: [Place],
  level: Level,
  filled: [Starts],
  tier: ProofOnly<Tier>,
) -> List<Starts> {
  proved require is_ordered(places) and identical(places, tier.places)
  proved require tier.has_level() and identical(level, tier.levels[tier.level])
  proved require tier.are_filled(filled)
  claim tier.are_section_starts(result)

  found = List.filled_by(places.size, end => fitting_starts(places, level, end, filled[end]))
  proof fitting_starts_advance(found, places, level, filled)
  found
}

// Keeps the starts that meet a level's own limits.
fn fitting_starts(places: [Place], level: Level, end: Size, filled: Starts) -> Starts {
  proved require is_ordered(places) and end < places.size
  proved require filled.first <= end and filled.too_late <= end
  claim is_fitting(result, places, level, end, filled)

  is_limited = is_too_long(level, places[0], places[end])
  near = if is_limited {
    places[..end].partition_point(place => is_too_long(level, place, places[end]))
  } else {
    0
  }

  too_late =
    places[..filled.too_late].partition_point(place => not is_too_short(level, place, places[end]))
  Starts { first: max(near, filled.first), sure: min(max(near, filled.sure), too_late), too_late }
}

// Returns the starts of any stretch at all.
pub fn all_starts(place_count: Size) -> List<Starts> {
  List.filled_by(place_count, end => Starts { too_late: end })
}

// Returns the starts of as many sections as the quota allows, given those of one.
pub fn division_starts(one: [Starts], quota: Quota, tier: ProofOnly<Tier>) -> List<Starts> {
  proved require tier.has_level() and tier.are_section_starts(one)
  claim tier.are_division_starts(result, quota)

  fewest = max(quota.fewest, 1)
  if fewest >= one.size or quota.is_too_many(fewest) {
    proof quota_is_out_of_reach(tier, quota)
    return List.filled(one.size, Starts {})
  }

  var found = or_more(repeated(one, fewest, tier), one, tier, proof_only(fewest))
  most = quota.most else return found
  longest = repeated(one, most, tier)
  proof most_caps_starts(tier, quota, most, found, longest)
  List.filled_by(one.size, end => Starts {
    first: longest[end].first,
    sure: max(longest[end].sure, found[end].sure),
    too_late: found[end].too_late,
  })
}

// Returns the starts of exactly this many sections. Each pass doubles the number.
fn repeated(one: [Starts], count: Count, tier: ProofOnly<Tier>) -> List<Starts> {
  require count >= 1
  proved require tier.has_level() and tier.are_counted(one, 1)
  claim tier.are_counted(result, count)
  decreases count

  if count == 1 { return copy one }
  half = repeated(one, count / 2, tier)
  doubled = joined(half, half, tier, proof_only(count / 2), proof_only(count / 2))
  if count % 2 == 0 {
    doubled
  } else {
    joined(doubled, one, tier, proof_only(count - 1), proof_only(1))
  }
}

// Returns the starts of some earlier sections that are followed by some later ones. The later
// ones start at a place in the middle, where the earlier ones have to end. Bounds never go back, so
// it's enough to look up the middle places at either extreme.
//
// Of two sections that end at 10, the later starts at 6 or 7. One that ends at 6 starts at 2 or 3,
// and one that ends at 7 starts at 3 or 4. That skips no place, so all of 2 to 4 are sure. If it
// did skip one, only the starts after that would be.
fn joined(
  earlier: [Starts],
  later: [Starts],
  tier: ProofOnly<Tier>,
  earlier_count: ProofOnly<Count>,
  later_count: ProofOnly<Count>,
) -> List<Starts> {
  proved require tier.has_level() and earlier_count + later_count <= Int.max_value()
  proved require tier.are_counted(earlier, earlier_count) and tier.are_counted(later, later_count)
  claim tier.are_counted(result, earlier_count + later_count)

  unbroken = list_unbroken(earlier)
  var found = List<Starts>()
  found.reserve(later.size)
  for end, middle in later {
    invariant found.size == end

    var starts = Starts { first: earlier[middle.first].first }
    if middle.too_late > 0 {
      last_middle = middle.too_late - 1
      starts.too_late = earlier[last_middle].too_late
      starts.sure = if middle.sure <= last_middle {
        earlier[max(middle.sure, unbroken[last_middle])].sure
      } else {
        starts.too_late
      }

      proof joined_starts_are_sure(
        tier,
        earlier,
        earlier_count,
        later_count,
        middle,
        max(middle.sure, unbroken[last_middle]),
        end,
      )
    }

    proof joined_starts_miss_none(tier, earlier, earlier_count, later_count, middle, starts, end)
    found.push(starts)
  }

  found
}

// For each end, returns the earliest from which the ends' sure starts follow on, with no place
// skipped. `joined` can then treat them as one range.
//
// With sizes of 1, 1, 1, 1 and 3, a section that ends at 4 starts at 0 or 1, and one that ends at 5
// starts at 3 or 4. That skips 2, so the answer for 5 is 5 itself. For the earlier ends, it's 0.
fn list_unbroken(found: [Starts]) -> List<Size> {
  claim result.size == found.size
  claim every last, first in result { is_unbroken(found, first, last) }

  var unbroken = List<Size>(), first = 0
  for end, starts in found {
    if end > 0 and starts.sure > found[end - 1].too_late { first = end }
    unbroken.push(first)
  }

  unbroken
}

// Turns the starts of exactly some number of sections into those of at least as many. Each end
// inherits the sure starts of the place where its shortest section starts, if they meet its own.
//
// Exactly two sections that end at 10 start at 2 to 4. The shortest last section is 7..10, and two
// or more that end at 7 start at 0 or 1, so all of 0 to 4 are sure. For one or more, 10 has 6 and
// 7, and 7 has 3 and 4. That skips 5, so everything before 6 has to be tried.
fn or_more(
  exact: [Starts],
  one: [Starts],
  tier: ProofOnly<Tier>,
  count: ProofOnly<Count>,
) -> List<Starts> {
  proved require tier.has_level()
    and tier.are_counted(exact, count)
    and tier.are_section_starts(one)
  spec quota = Quota { fewest: count }
  claim tier.are_division_starts(result, quota)

  var found = List<Starts>()
  found.reserve(exact.size)
  for end, last in one {
    invariant found.size == end
    invariant every done, starts in found {
      starts.first == 0
        and starts.too_late == exact[done].too_late
        and tier.is_sure(starts, quota, done)
    }

    var starts = Starts { ..exact[end], first: 0 }
    proof sure_starts_widen(tier, starts, Quota.exactly(count), quota, end)
    cut = last.too_late - 1  // Where the shortest last section starts.
    if last.sure <= cut and found[cut].too_late >= starts.sure {
      proof sure_starts_widen(tier, found[cut], quota, quota.less(1), cut)
      prove is_section(tier.places, tier.levels, tier.level, cut, end)
      starts.sure = min(starts.sure, found[cut].sure)
    }

    found.push(starts)
  }

  found
}

// One level of one input.
pub spec data Tier { places: List<Place>, levels: List<Level>, level: Int }

pub spec fn Tier.has_level(self) -> Bool { 0 <= @level < @levels.size }

pub spec fn Tier.reaches(self, quota: Quota, start: Int, end: Int) -> Bool {
  reaches(@places, @levels, @level, quota, start, end)
}

// A start that these leave in doubt meets the level's own limits.
pub spec fn Tier.are_section_starts(self, found: [Starts]) -> Bool {
  @has_level() and found.size == @places.size and advance(found) and every end, starts in found {
    every start in 0..end {
      starts.agree(start, is_section(@places, @levels, @level, start, end))
        and if starts.first <= start < starts.too_late {
          fits(@places, @levels[@level], start, end)
        }
    }
  }
}

pub spec fn Tier.are_division_starts(self, found: [Starts], quota: Quota) -> Bool {
  found.size == @places.size and advance(found) and every end, starts in found {
    every start in 0..end { starts.agree(start, @reaches(quota, start, end)) }
  }
}

pub spec fn Tier.are_filled(self, found: [Starts]) -> Bool {
  Tier { ..self, level: @level + 1 }.are_division_starts(found, quota_at(@levels, @level + 1))
}

// Whether the bounds are right about a place that is or isn't a start.
pub spec fn Starts.agree(self, place: Int, is_start: Bool) -> Bool {
  if is_start { @first <= place < @too_late } else { not (@sure <= place < @too_late) }
}

// Whether the bounds never go back from one place to a later one, or past their own place.
pub spec fn advance(found: [Starts]) -> Bool {
  every j in 0..found.size {
    found[j].first <= j and found[j].too_late <= j and every i in 0..j {
      found[i].first <= found[j].first and found[i].too_late <= found[j].too_late
    }
  }
}
