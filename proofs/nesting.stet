// What it means for the answers that are kept to be right, and why the rows for each number of
// sections say whether a level's counts can be met.

part of nesting

spec fn is_layer(layer: Layer, places: [Place], levels: [Level], level: Int) -> Bool {
  0 <= level < levels.size
    and layer.quota == kept_quota(places, levels[level])
    and (layer.quota.is_free() or layer.counted.size == places.size)
    and (every origin, rows in layer.counted {
      are_rows(rows, places, levels, level, layer.quota, origin)
    })
    and layer.reaches.size == places.size
    and Tier { places, levels, level }.are_section_starts(layer.starts)
    and every origin, reach in layer.reaches {
      is_reach(reach, places, levels, level, Quota {}, origin)
    }
}

spec fn kept_quota(places: [Place], level: Level) -> Quota {
  quota = quota_of(level)
  if quota.most is some(limit) and limit < places.size - 1 {
    quota
  } else {
    Quota { fewest: quota.fewest }
  }
}

spec fn are_rows(
  rows: [Reach],
  places: [Place],
  levels: [Level],
  level: Int,
  quota: Quota,
  origin: Int,
) -> Bool {
  rows.size <= Int.max_value() and every count, row in rows {
    is_reach(row, places, levels, level, row_quota(quota, count), origin)
  }
}

// A row is for exactly its number of sections, or if there's no most, for at least that many.
spec fn row_quota(quota: Quota, count: Count) -> Quota {
  if quota.most is none { Quota { fewest: count } } else { Quota.exactly(count) }
}

spec fn is_reach(
  reach: Reach,
  places: [Place],
  levels: [Level],
  level: Int,
  quota: Quota,
  origin: Int,
) -> Bool {
  if reach.explored == 0 { return reach.runs.size == 0 }
  lists_reach(reach.runs, places, levels, level, quota, origin, origin + reach.explored + 1)
}

// Whether the runs hold just the places before `end` that can be reached from the origin.
spec fn lists_reach(
  runs: [Run],
  places: [Place],
  levels: [Level],
  level: Int,
  quota: Quota,
  origin: Int,
  end: Int,
) -> Bool {
  is_ascending(runs) and (every run in runs { run.end <= end }) and every place in 0..end {
    has_place(runs, place) == reaches(places, levels, level, quota, origin, place)
  }
}

spec fn has_place(runs: [Run], place: Int) -> Bool {
  any run in runs { run.start <= place < run.end }
}

spec fn is_ascending(runs: [Run]) -> Bool {
  every j in 0..runs.size {
    runs[j].start < runs[j].end and every i in 0..j { runs[i].end <= runs[j].start }
  }
}

proof fn kept_quota_is_as_good(
  places: [Place],
  levels: [Level],
  level: Int,
  quota: Quota,
  origin: Int,
  end: Int,
) {
  require 0 <= level < levels.size
    and 0 <= origin
    and end < places.size
    and quota == kept_quota(places, levels[level])
  claim is_divisible(places, levels, level, origin, end)
    == reaches(places, levels, level, quota, origin, end)
  claim if is_divisible(places, levels, level, origin, end) {
    reaches(places, levels, level, Quota {}, origin, end)
  }

  if quota.most is none {
    ample_most_is_no_limit(places, levels, level, quota_of(levels[level]), origin, end)
  }

  quota_widens(places, levels, level, quota, Quota {}, origin, end)
}

// If some number of sections can't get anywhere, no larger number can.
proof fn rows_stay_empty(
  places: [Place],
  levels: [Level],
  level: Int,
  quota: Quota,
  count: Count,
  more: Count,
  origin: Int,
  end: Int,
) {
  require 0 <= level < levels.size and count <= more and origin <= end
  require every place in origin..end + 1 {
    not reaches(places, levels, level, row_quota(quota, count), origin, place)
  }

  claim not reaches(places, levels, level, row_quota(quota, more), origin, end)
  decreases more

  if more == count { return }
  prove every start in origin..end {
    not reaches(places, levels, level, row_quota(quota, more).less(1), origin, start)
  } by {
    rows_stay_empty(places, levels, level, quota, count, more - 1, origin, start)
  }
}

proof fn rows_decide(
  places: [Place],
  levels: [Level],
  level: Int,
  quota: Quota,
  origin: Size,
  end: Size,
) {
  require 0 <= level < levels.size and origin < end and not quota.is_free()
  claim reaches(places, levels, level, quota, origin, end)
    == any count in max(quota.fewest, 1)..quota.depth() + 1 {
      reaches(places, levels, level, row_quota(quota, count), origin, end)
    }

  prove every count in quota.fewest..quota.depth() + 1 {
    if reaches(places, levels, level, row_quota(quota, count), origin, end) {
      reaches(places, levels, level, quota, origin, end)
    }
  } by {
    quota_widens(places, levels, level, row_quota(quota, count), quota, origin, end)
  }

  if quota.most is not none and reaches(places, levels, level, quota, origin, end) {
    some_count_reaches(places, levels, level, quota, origin, end)
  }
}
