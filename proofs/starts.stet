// Why the bounds for one section can be chained.

part of starts

// Whether these bound the starts of `count` sections. `first` holds for fewer too, and `too_late`
// for more.
spec fn Tier.is_counted(self, starts: Starts, count: Count, end: Int) -> Bool {
  @misses_none(starts, count, end) and @is_sure(starts, Quota.exactly(count), end)
}

spec fn Tier.are_counted(self, found: [Starts], count: Count) -> Bool {
  found.size == @places.size
    and advance(found)
    and every end, starts in found { @is_counted(starts, count, end) }
}

spec fn Tier.misses_none(self, starts: Starts, count: Count, end: Int) -> Bool {
  every start in 0..end + 1 {
    (if @reaches(Quota { most: count }, start, end) { starts.first <= start })
      and if @reaches(Quota { fewest: count }, start, end) { start < starts.too_late }
  }
}

spec fn Tier.is_sure(self, starts: Starts, quota: Quota, end: Int) -> Bool {
  every start in starts.sure..starts.too_late { @reaches(quota, start, end) }
}

// Whether these are just the starts in `filled` that meet the level's own limits.
spec fn is_fitting(
  starts: Starts,
  places: [Place],
  level: Level,
  end: Int,
  filled: Starts,
) -> Bool {
  filled.first <= starts.first <= end
    and starts.too_late <= filled.too_late <= end
    and every start in 0..end {
      (starts.first <= start)
          == (filled.first <= start and is_near_enough(places, level, start, end))
        and (start < starts.too_late)
          == (start < filled.too_late and is_far_enough(places, level, start, end))
        and if starts.sure <= start < starts.too_late {
          filled.sure <= start and fits(places, level, start, end)
        }
    }
}

spec fn is_joined(starts: Starts, earlier: [Starts], middle: Starts) -> Bool {
  starts.first == earlier.get(middle.first)?.first
    and starts.too_late == (earlier.get(middle.too_late - 1)?.too_late else 0)
}

spec fn is_unbroken(found: [Starts], first: Int, last: Int) -> Bool {
  0 <= first <= last < found.size
    and every at in first + 1..last + 1 { found[at].sure <= found[at - 1].too_late }
}

proof fn fitting_starts_advance(found: [Starts], places: [Place], level: Level, filled: [Starts]) {
  require is_ordered(places)
    and found.size == places.size
    and filled.size == places.size
    and advance(filled)
  require every end, starts in found { is_fitting(starts, places, level, end, filled[end]) }
  claim advance(found)

  prove every j in 0..found.size {
    every i in 0..j {
      found[i].first <= found[j].first and found[i].too_late <= found[j].too_late
    }
  } by {
    prove if found[j].first < i {
      is_near_enough(places, level, found[j].first, j)
        and is_near_enough(places, level, found[j].first, i)
    }

    prove if found[i].too_late > 0 {
      is_far_enough(places, level, found[i].too_late - 1, i)
        and is_far_enough(places, level, found[i].too_late - 1, j)
    }
  }
}

proof fn counts_add_up(tier: Tier, before: Count, after: Count, start: Int, middle: Int, end: Int) {
  require tier.has_level() and before + after <= Int.max_value()
  require tier.reaches(Quota.exactly(before), start, middle)
    and tier.reaches(Quota.exactly(after), middle, end)
  claim tier.reaches(Quota.exactly(before + after), start, end)
  decreases after

  if after == 0 { return }
  prove every cut in middle..end {
    if tier.reaches(Quota.exactly(after - 1), middle, cut) {
      tier.reaches(Quota.exactly(before + after - 1), start, cut)
    }
  } by {
    counts_add_up(tier, before, after - 1, start, middle, cut)
  }
}

spec fn Tier.splits(self, before: Quota, after: Quota, start: Int, end: Int) -> Bool {
  any middle in start..end + 1 {
    @reaches(before, start, middle) and @reaches(after, middle, end)
  }
}

// A division into at most or at least some number of sections can be cut in two that share it.
proof fn division_splits(
  tier: Tier,
  whole: Quota,
  before: Quota,
  after: Quota,
  start: Int,
  end: Int,
) {
  require tier.has_level() and whole.depth() == before.depth() + after.depth()
  require every quota in [whole, before, after] {
    (quota.most is none) == (whole.most is none) and (quota.most is none or quota.fewest == 0)
  }

  claim if tier.reaches(whole, start, end) { tier.splits(before, after, start, end) }
  decreases after.depth()

  if not tier.reaches(whole, start, end) { return }
  if after.depth() == 0 or start == end { return }

  prove every cut in start..end {
    if tier.reaches(whole.less(1), start, cut)
        and is_section(tier.places, tier.levels, tier.level, cut, end) {
      tier.splits(before, after, start, end)
    }
  } by {
    division_splits(tier, whole.less(1), before, after.less(1), start, cut)
  }
}

proof fn joined_starts_miss_none(
  tier: Tier,
  earlier: [Starts],
  before: Count,
  after: Count,
  middle: Starts,
  starts: Starts,
  end: Int,
) {
  require tier.has_level() and before + after <= Int.max_value() and 0 <= end < earlier.size
  require tier.are_counted(earlier, before) and tier.misses_none(middle, after, end)
  require middle.first <= end and middle.too_late <= end and is_joined(starts, earlier, middle)
  claim tier.misses_none(starts, before + after, end)

  prove every start in 0..end + 1 {
    if tier.reaches(Quota { most: before + after }, start, end) { starts.first <= start }
  } by {
    division_splits(
      tier,
      Quota { most: before + after },
      Quota { most: before },
      Quota { most: after },
      start,
      end,
    )
  }

  prove every start in 0..end + 1 {
    if tier.reaches(Quota { fewest: before + after }, start, end) { start < starts.too_late }
  } by {
    division_splits(
      tier,
      Quota { fewest: before + after },
      Quota { fewest: before },
      Quota { fewest: after },
      start,
      end,
    )
  }
}

proof fn unbroken_starts_cover(found: [Starts], first: Int, last: Int, start: Int) {
  require is_unbroken(found, first, last) and found[first].sure <= start < found[last].too_late
  claim any at in first..last + 1 { found[at].sure <= start < found[at].too_late }
  decreases last

  if start < found[last].sure { unbroken_starts_cover(found, first, last - 1, start) }
}

proof fn joined_starts_are_sure(
  tier: Tier,
  earlier: [Starts],
  before: Count,
  after: Count,
  middle: Starts,
  first: Int,
  end: Int,
) {
  require tier.has_level() and before + after <= Int.max_value() and middle.sure <= first
  require tier.are_counted(earlier, before) and tier.is_sure(middle, Quota.exactly(after), end)
  claim if is_unbroken(earlier, first, middle.too_late - 1) {
    every start in earlier[first].sure..earlier[middle.too_late - 1].too_late {
      tier.reaches(Quota.exactly(before + after), start, end)
    }
  }

  if not is_unbroken(earlier, first, middle.too_late - 1) { return }
  prove every start in earlier[first].sure..earlier[middle.too_late - 1].too_late {
    tier.reaches(Quota.exactly(before + after), start, end)
  } by {
    unbroken_starts_cover(earlier, first, middle.too_late - 1, start)
    prove every at in first..middle.too_late {
      if earlier[at].sure <= start < earlier[at].too_late {
        tier.reaches(Quota.exactly(before + after), start, end)
      }
    } by {
      counts_add_up(tier, before, after, start, at, end)
    }
  }
}

proof fn sure_starts_widen(tier: Tier, starts: Starts, narrow: Quota, wide: Quota, end: Int) {
  require narrow.is_within(wide) and tier.is_sure(starts, narrow, end)
  claim tier.is_sure(starts, wide, end)

  prove every start in starts.sure..starts.too_late { tier.reaches(wide, start, end) } by {
    quota_widens(tier.places, tier.levels, tier.level, narrow, wide, start, end)
  }
}

proof fn quota_is_out_of_reach(tier: Tier, quota: Quota) {
  require tier.has_level()
  require max(quota.fewest, 1) >= tier.places.size or quota.is_too_many(max(quota.fewest, 1))
  claim every end in 0..tier.places.size {
    every start in 0..end { not tier.reaches(quota, start, end) }
  }

  prove every end in 0..tier.places.size {
    every start in 0..end { not tier.reaches(quota, start, end) }
  } by {
    most_is_met_or_passed(tier, quota, start, end)
  }
}

// A division with enough sections either keeps the quota, or has more than its most.
proof fn most_is_met_or_passed(tier: Tier, quota: Quota, start: Int, end: Int) {
  require tier.has_level()
  claim if tier.reaches(quota, start, end) { quota.fewest <= quota.depth() }
  claim if tier.reaches(Quota { fewest: quota.fewest }, start, end) {
    tier.reaches(quota, start, end) or tier.reaches(Quota { fewest: quota.depth() }, start, end)
  }

  decreases max(end - start, 0)

  rest = quota.less(1)
  prove every cut in start..end {
    (if tier.reaches(rest, start, cut) { rest.fewest <= rest.depth() })
      and if tier.reaches(Quota { fewest: rest.fewest }, start, cut) {
        tier.reaches(rest, start, cut) or tier.reaches(Quota { fewest: rest.depth() }, start, cut)
      }
  } by {
    most_is_met_or_passed(tier, rest, start, cut)
  }
}

proof fn most_caps_starts(
  tier: Tier,
  quota: Quota,
  most: Count,
  enough: [Starts],
  longest: [Starts],
) {
  require tier.has_level() and quota.most == most and quota.fewest <= most
  require tier.are_division_starts(enough, Quota { fewest: quota.fewest })
    and tier.are_counted(longest, most)
  claim every end in 0..tier.places.size {
    every start in 0..end {
      if tier.reaches(quota, start, end) {
        longest[end].first <= start < enough[end].too_late
      } else {
        not (max(longest[end].sure, enough[end].sure) <= start < enough[end].too_late)
      }
    }
  } by {
    most_is_met_or_passed(tier, quota, start, end)
    quota_widens(tier.places, tier.levels, tier.level, quota, Quota { most }, start, end)
    quota_widens(
      tier.places,
      tier.levels,
      tier.level,
      quota,
      Quota { fewest: quota.fewest },
      start,
      end,
    )
    quota_widens(tier.places, tier.levels, tier.level, Quota.exactly(most), quota, start, end)
  }
}
