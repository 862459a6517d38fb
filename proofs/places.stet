// Lemmas about where sections can reach.

part of places

// Two divisions that meet make one, if they aren't counted.
proof fn divisions_join(
  places: [Place],
  levels: [Level],
  level: Int,
  quota: Quota,
  first: Int,
  middle: Int,
  last: Int,
) {
  require first <= middle <= last
  require reaches(places, levels, level, Quota {}, first, middle)
  require reaches(places, levels, level, quota, middle, last)
  claim reaches(places, levels, level, Quota {}, first, last)
  decreases last - middle

  prove every start in middle..last {
    if reaches(places, levels, level, quota.less(1), middle, start) {
      reaches(places, levels, level, Quota {}, first, start)
    }
  } by {
    divisions_join(places, levels, level, quota.less(1), first, middle, start)
  }
}

// Wherever a level's sections can reach, the next finer one's can too, if they aren't counted.
pub proof fn finer_divides(
  places: [Place],
  levels: [Level],
  level: Int,
  quota: Quota,
  first: Int,
  last: Int,
) {
  require 0 <= level < levels.size
  claim if reaches(places, levels, level, quota, first, last) {
    reaches(places, levels, level + 1, Quota {}, first, last)
  }

  decreases max(last - first, 0)

  prove every start in first..last {
    if reaches(places, levels, level, quota.less(1), first, start)
        and is_divisible(places, levels, level + 1, start, last) {
      reaches(places, levels, level + 1, Quota {}, first, last)
    }
  } by {
    finer_divides(places, levels, level, quota.less(1), first, start)
    divisions_join(places, levels, level + 1, quota_at(levels, level + 1), first, start, last)
  }
}

// A division that keeps a quota keeps any wider one.
pub proof fn quota_widens(
  places: [Place],
  levels: [Level],
  level: Int,
  narrow: Quota,
  wide: Quota,
  first: Int,
  last: Int,
) {
  require narrow.is_within(wide)
  claim if reaches(places, levels, level, narrow, first, last) {
    reaches(places, levels, level, wide, first, last)
  }

  decreases max(last - first, 0)

  prove every start in first..last {
    if reaches(places, levels, level, narrow.less(1), first, start) {
      reaches(places, levels, level, wide.less(1), first, start)
    }
  } by {
    quota_widens(places, levels, level, narrow.less(1), wide.less(1), first, start)
  }
}

// A most makes no difference if it allows a break at every place.
pub proof fn ample_most_is_no_limit(
  places: [Place],
  levels: [Level],
  level: Int,
  quota: Quota,
  first: Int,
  last: Int,
) {
  require if quota.most is some(limit) { limit >= last - first }
  claim reaches(places, levels, level, quota, first, last)
    == reaches(places, levels, level, Quota { fewest: quota.fewest }, first, last)
  decreases max(last - first, 0)

  prove every start in first..last {
    reaches(places, levels, level, quota.less(1), first, start)
      == reaches(places, levels, level, Quota { fewest: quota.fewest }.less(1), first, start)
  } by {
    ample_most_is_no_limit(places, levels, level, quota.less(1), first, start)
  }
}

// A division that keeps a quota has some number of sections that the quota allows.
pub proof fn some_count_reaches(
  places: [Place],
  levels: [Level],
  level: Int,
  quota: Quota,
  first: Size,
  last: Size,
) {
  require 0 <= level < levels.size and reaches(places, levels, level, quota, first, last)

  spec is_counted = any count in 0..last - first + 1 {
    quota.allows(count) and reaches(places, levels, level, Quota.exactly(count), first, last)
  }

  claim is_counted

  decreases last

  if first == last { return }

  prove every start in first..last {
    if reaches(places, levels, level, quota.less(1), first, start)
        and is_section(places, levels, level, start, last) {
      is_counted
    }
  } by {
    some_count_reaches(places, levels, level, quota.less(1), first, start)
    prove every count in 0..start - first + 1 {
      if quota.less(1).allows(count)
          and reaches(places, levels, level, Quota.exactly(count), first, start) {
        quota.allows(count + 1)
          and reaches(places, levels, level, Quota.exactly(count + 1), first, last)
      }
    }
  }
}

// Whether the levels differ only in the coarsest one's counts, and agree on its blank sections.
pub spec fn have_same_sections(a: [Level], b: [Level]) -> Bool {
  0 < a.size
    and a.size == b.size
    and a[0].min_size == b[0].min_size
    and a[0].max_size == b[0].max_size
    and (a[0].min_sections > 1) == (b[0].min_sections > 1)
    and every at in 1..a.size { identical(a[at], b[at]) }
}

pub proof fn same_sections_reach_alike(
  places: [Place],
  a: [Level],
  b: [Level],
  level: Int,
  quota: Quota,
  first: Int,
  last: Int,
) {
  require have_same_sections(a, b) and level >= 0
  claim reaches(places, a, level, quota, first, last)
    == reaches(places, b, level, quota, first, last)
  decreases (max(a.size - level, 0), max(last - first, 0))

  if level >= a.size { return }
  prove every start in first..last {
    reaches(places, a, level, quota.less(1), first, start)
        == reaches(places, b, level, quota.less(1), first, start)
      and is_section(places, a, level, start, last) == is_section(places, b, level, start, last)
  } by {
    same_sections_reach_alike(places, a, b, level, quota.less(1), first, start)
    same_sections_reach_alike(places, a, b, level + 1, quota_at(a, level + 1), start, last)
  }
}
