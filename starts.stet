// Bounds where some sections can start, for each place that they end at. The bounds for one section
// are chained to give those for many, so they go by the real units, with their uneven sizes,
// blanks, headings and forbidden breaks.

part proofs/starts

import ./limits { Level, quota_at }
import ./places {
  Place, fits, is_far_enough, is_near_enough, is_ordered, is_section, is_too_long, is_too_short,
  quota_widens, reaches,
}
import ./quota { Count, Quota }

// No place before `first`, or from `end` on, is a start. Every place from `sure` up to `end` is
// one. Only tight limits leave any between `first` and `sure`, which have to be tried.
pub data Starts { first: Size = 0, sure: Size = 0, end: Size = 0 }

// Returns the starts of one section. `filled` has those of a stretch that the finer levels can
// divide.
pub fn section_starts(
  places: [Place],
  level: Level,
  filled: [Starts],
  tier: ProofOnly<Tier>,
) -> List<Starts> {
  proved require is_ordered(places) and identical(places, tier.places)
  proved require tier.has_level() and identical(level, tier.levels[tier.level])
  proved require tier.are_filled(filled)
  claim tier.are_section_starts(result)

  found = List.filled_by(places.size, end => fitting_starts(places, level, end, filled[end]))
  proof fitting_starts_advance(found, places, level, filled)
  found
}

// Keeps the starts that meet a level's own limits.
fn fitting_starts(places: [Place], level: Level, at: Size, filled: Starts) -> Starts {
  proved require is_ordered(places) and at < places.size
  proved require filled.first <= at and filled.end <= at
  claim is_fitting(result, places, level, at, filled)

  is_limited = is_too_long(level, places[0], places[at])
  near = if is_limited {
    places[..at].partition_point(place => is_too_long(level, place, places[at]))
  } else {
    0
  }

  end = places[..filled.end].partition_point(place => not is_too_short(level, place, places[at]))
  Starts { first: max(near, filled.first), sure: min(max(near, filled.sure), end), end }
}

// Returns the starts of any stretch at all.
pub fn all_starts(place_count: Size) -> List<Starts> {
  List.filled_by(place_count, end => Starts { end })
}

// Returns the starts of as many sections as the quota allows, given those of one.
pub fn division_starts(one: [Starts], quota: Quota, tier: ProofOnly<Tier>) -> List<Starts> {
  proved require tier.has_level() and tier.are_section_starts(one)
  claim tier.are_division_starts(result, quota)

  fewest = max(quota.fewest, 1)
  if fewest >= one.size or quota.is_too_many(fewest) {
    proof quota_is_out_of_reach(tier, quota)
    return List.filled(one.size, Starts {})
  }

  var found = or_more(repeated(one, fewest, tier), one, tier, proof_only(fewest))
  most = quota.most else return found
  longest = repeated(one, most, tier)
  proof most_caps_starts(tier, quota, most, found, longest)
  List.filled_by(one.size, end => Starts {
    first: longest[end].first,
    sure: max(longest[end].sure, found[end].sure),
    end: found[end].end,
  })
}

// Returns the starts of exactly this many sections. Each pass doubles the number.
fn repeated(one: [Starts], count: Count, tier: ProofOnly<Tier>) -> List<Starts> {
  require count >= 1
  proved require tier.has_level() and tier.are_counted(one, 1)
  claim tier.are_counted(result, count)
  decreases count

  if count == 1 { return copy one }
  half = repeated(one, count / 2, tier)
  doubled = joined(half, half, tier, proof_only(count / 2), proof_only(count / 2))
  if count % 2 == 0 {
    doubled
  } else {
    joined(doubled, one, tier, proof_only(count - 1), proof_only(1))
  }
}

// Returns the starts of some earlier sections that are followed by some later ones.
fn joined(
  earlier: [Starts],
  later: [Starts],
  tier: ProofOnly<Tier>,
  earlier_count: ProofOnly<Count>,
  later_count: ProofOnly<Count>,
) -> List<Starts> {
  proved require tier.has_level() and earlier_count + later_count <= Int.max_value()
  proved require tier.are_counted(earlier, earlier_count) and tier.are_counted(later, later_count)
  claim tier.are_counted(result, earlier_count + later_count)

  unbroken = list_unbroken(earlier)
  var found = List<Starts>()
  found.reserve(later.size)
  for at, middle in later {
    invariant found.size == at

    var starts = Starts { first: earlier[middle.first].first }
    if middle.end > 0 {
      last = middle.end - 1
      starts.end = earlier[last].end
      starts.sure = if middle.sure <= last {
        earlier[max(middle.sure, unbroken[last])].sure
      } else {
        starts.end
      }

      proof joined_starts_are_sure(
        tier,
        earlier,
        earlier_count,
        later_count,
        middle,
        max(middle.sure, unbroken[last]),
        at,
      )
    }

    proof joined_starts_miss_none(tier, earlier, earlier_count, later_count, middle, starts, at)
    found.push(starts)
  }

  found
}

// For each place, returns how far back each place's sure starts meet those of the place before.
fn list_unbroken(found: [Starts]) -> List<Size> {
  claim result.size == found.size
  claim every last, first in result { is_unbroken(found, first, last) }

  var unbroken = List<Size>(), first = 0
  for at, starts in found {
    if at > 0 and starts.sure > found[at - 1].end { first = at }
    unbroken.push(first)
  }

  unbroken
}

// Turns the starts of exactly some number of sections into those of at least as many. A start is
// sure if it's sure for the place where the shortest last section starts.
fn or_more(
  exact: [Starts],
  one: [Starts],
  tier: ProofOnly<Tier>,
  count: ProofOnly<Count>,
) -> List<Starts> {
  proved require tier.has_level()
    and tier.are_counted(exact, count)
    and tier.are_section_starts(one)
  spec quota = Quota { fewest: count }
  claim tier.are_division_starts(result, quota)

  var found = List<Starts>()
  found.reserve(exact.size)
  for at, last in one {
    invariant found.size == at
    invariant every end, starts in found {
      starts.first == 0 and starts.end == exact[end].end and tier.is_sure(starts, quota, end)
    }

    var starts = Starts { ..exact[at], first: 0 }
    proof sure_starts_widen(tier, starts, Quota.exactly(count), quota, at)
    if last.sure < last.end and found[last.end - 1].end >= starts.sure {
      proof sure_starts_widen(tier, found[last.end - 1], quota, quota.less(1), last.end - 1)
      prove is_section(tier.places, tier.levels, tier.level, last.end - 1, at)
      starts.sure = min(starts.sure, found[last.end - 1].sure)
    }

    found.push(starts)
  }

  found
}

// One level of one input.
pub spec data Tier { places: List<Place>, levels: List<Level>, level: Int }

pub spec fn Tier.has_level(self) -> Bool { 0 <= @level < @levels.size }

pub spec fn Tier.reaches(self, quota: Quota, start: Int, end: Int) -> Bool {
  reaches(@places, @levels, @level, quota, start, end)
}

// A start that these leave in doubt meets the level's own limits.
pub spec fn Tier.are_section_starts(self, found: [Starts]) -> Bool {
  @has_level() and found.size == @places.size and advance(found) and every end, starts in found {
    every start in 0..end {
      starts.agree(start, is_section(@places, @levels, @level, start, end))
        and if starts.first <= start < starts.end { fits(@places, @levels[@level], start, end) }
    }
  }
}

pub spec fn Tier.are_division_starts(self, found: [Starts], quota: Quota) -> Bool {
  found.size == @places.size and advance(found) and every end, starts in found {
    every start in 0..end { starts.agree(start, @reaches(quota, start, end)) }
  }
}

pub spec fn Tier.are_filled(self, found: [Starts]) -> Bool {
  Tier { ..self, level: @level + 1 }.are_division_starts(found, quota_at(@levels, @level + 1))
}

// Whether the bounds are right about a place that is or isn't a start.
pub spec fn Starts.agree(self, place: Int, is_start: Bool) -> Bool {
  if is_start { @first <= place < @end } else { not (@sure <= place < @end) }
}

// Whether the bounds never go back from one place to a later one, or past their own place.
pub spec fn advance(found: [Starts]) -> Bool {
  every j in 0..found.size {
    found[j].first <= j and found[j].end <= j and every i in 0..j {
      found[i].first <= found[j].first and found[i].end <= found[j].end
    }
  }
}
