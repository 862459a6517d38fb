// Why the rows for each number of sections say whether a level's counts can be met.

part of nesting

proof fn kept_quota_is_as_good(
  places: [Place],
  levels: [Level],
  level: Int,
  quota: Quota,
  origin: Int,
  end: Int,
) {
  require 0 <= level < levels.size
    and 0 <= origin
    and end < places.size
    and quota == kept_quota(places, levels[level])
  claim is_divisible(places, levels, level, origin, end)
    == reaches(places, levels, level, quota, origin, end)
  claim if is_divisible(places, levels, level, origin, end) {
    reaches(places, levels, level, Quota {}, origin, end)
  }

  if quota.most is none {
    ample_most_is_no_limit(places, levels, level, quota_of(levels[level]), origin, end)
  }

  quota_widens(places, levels, level, quota, Quota {}, origin, end)
}

// If some number of sections can't get anywhere, no larger number can.
proof fn rows_stay_empty(
  places: [Place],
  levels: [Level],
  level: Int,
  quota: Quota,
  count: Count,
  more: Count,
  origin: Int,
  end: Int,
) {
  require 0 <= level < levels.size and count <= more and origin <= end
  require every place in origin..end + 1 {
    not reaches(places, levels, level, row_quota(quota, count), origin, place)
  }

  claim not reaches(places, levels, level, row_quota(quota, more), origin, end)
  decreases more

  if more == count { return }
  prove every start in origin..end {
    not reaches(places, levels, level, row_quota(quota, more).less(1), origin, start)
  } by {
    rows_stay_empty(places, levels, level, quota, count, more - 1, origin, start)
  }
}

proof fn rows_decide(
  places: [Place],
  levels: [Level],
  level: Int,
  quota: Quota,
  origin: Size,
  end: Size,
) {
  require 0 <= level < levels.size and origin < end and not quota.is_free()
  claim reaches(places, levels, level, quota, origin, end)
    == any count in max(quota.fewest, 1)..quota.depth() + 1 {
      reaches(places, levels, level, row_quota(quota, count), origin, end)
    }

  prove every count in quota.fewest..quota.depth() + 1 {
    if reaches(places, levels, level, row_quota(quota, count), origin, end) {
      reaches(places, levels, level, quota, origin, end)
    }
  } by {
    quota_widens(places, levels, level, row_quota(quota, count), quota, origin, end)
  }

  if quota.most is not none and reaches(places, levels, level, quota, origin, end) {
    some_count_reaches(places, levels, level, quota, origin, end)
  }
}
