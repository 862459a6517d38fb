// The plain search that `choose` is proved to follow, which tries every start for every end.

part of breaks

pub spec fn Search.is_well_formed(self) -> Bool {
  is_ordered(@places) and @level < @levels.size and @first < @last < @places.size
}

// Whether some division that the quota allows ends with a section between these two places.
pub spec fn Search.can_end_with(self, quota: Quota, start: Int, end: Int) -> Bool {
  @first <= start
    and quota.most != 0
    and @reaches(quota.less(1), start)
    and is_section(@places, @levels, @level, start, end)
}

pub spec fn Search.reaches(self, quota: Quota, place: Int) -> Bool {
  reaches(@places, @levels, @level, quota, @first, place)
}

// Whether the best division up to `end` has its last section start here.
pub spec fn Search.is_best_start(self, quota: Quota, start: Int, end: Int) -> Bool {
  rest = quota.less(1)
  @can_end_with(quota, start, end) and every other in @first..end {
    if @can_end_with(quota, other, end) {
      @rank_at(rest, start).beats(@rank_at(rest, other))
        or (@rank_at(rest, other) == @rank_at(rest, start) and other <= start)
    }
  }
}

// Whether the bounds lead from the first place to `end`, and each is the best start for the next.
pub spec fn Search.is_best_path(self, quota: Quota, bounds: [Size], end: Int) -> Bool {
  decreases bounds.size

  if bounds.last() != end { return false }
  if bounds.size == 1 { return end == @first and quota.fewest == 0 }
  start = bounds[bounds.size - 2]
  @is_best_start(quota, start, end)
    and @is_best_path(quota.less(1), bounds[..bounds.size - 1], start)
}

// The rank of the best division up to a place, with a break at that place too.
pub spec fn Search.rank_at(self, quota: Quota, place: Int) -> Rank {
  opaque

  decreases (max(place, 0), max(place, 0) + 1)

  if not (0 <= place < @places.size and @level < @levels.size) { return Rank {} }
  best = @best_rank(quota, place, place) else return Rank {}
  @with_break(best, place)
}

pub spec fn Search.with_break(self, rank: Rank, place: Int) -> Rank {
  require 0 <= place < @places.size and @level < @levels.size

  gain = match @goal {
    :strongest_breaks => @places[place].strength - billionths(@levels[@level].threshold)
    :fewest_sections => -1
    :most_sections => 1
  }

  Rank {
    gain: rank.gain + gain,
    break_count: rank.break_count + 1,
    similarity: rank.similarity + @places[place].similarity,
  }
}

// The best rank of a division up to `end` whose last section starts before `limit`.
spec fn Search.best_rank(self, quota: Quota, end: Int, limit: Int) -> Rank? {
  decreases (max(end, 0), max(limit, 0))

  if not (0 < limit <= end) { return none }
  earlier = @best_rank(quota, end, limit - 1)
  if not @can_end_with(quota, limit - 1, end) { return earlier }
  rank = @rank_at(quota.less(1), limit - 1)
  if earlier is some(other) and other.beats(rank) { other } else { rank }
}

proof fn best_rank_is_highest(search: Search, quota: Quota, end: Int, limit: Int) {
  require 0 <= limit <= end
  claim every start in 0..limit {
    if search.can_end_with(quota, start, end) {
      search.best_rank(quota, end, limit) is some(best)
        and not search.rank_at(quota.less(1), start).beats(best)
    }
  }

  claim if search.best_rank(quota, end, limit) is some(best) {
    any start in 0..limit {
      search.can_end_with(quota, start, end) and search.rank_at(quota.less(1), start) == best
    }
  }

  if limit > 0 { best_rank_is_highest(search, quota, end, limit - 1) }
}

pub proof fn rank_starts_at_zero(search: Search, quota: Quota) {
  claim search.rank_at(quota, search.first) == Rank {}

  best_rank_is_highest(search, quota, search.first, search.first)
}

pub proof fn rank_follows_best_start(search: Search, quota: Quota, start: Int, end: Int) {
  require search.is_best_start(quota, start, end)
  claim search.rank_at(quota, end) == search.with_break(search.rank_at(quota.less(1), start), end)

  best_rank_is_highest(search, quota, end, end)
}

pub proof fn rank_is_highest(search: Search, quota: Quota, start: Int, end: Int) {
  require search.can_end_with(quota, start, end)
  claim not search.with_break(search.rank_at(quota.less(1), start), end)
    .beats(search.rank_at(quota, end))

  best_rank_is_highest(search, quota, end, end)
}

// A wider quota has all the divisions of a narrow one, so its best is at least as good.
proof fn rank_widens(search: Search, narrow: Quota, wide: Quota, end: Int) {
  require search.is_well_formed() and narrow.is_within(wide) and search.reaches(narrow, end)
  claim search.reaches(wide, end)
    and not search.rank_at(narrow, end).beats(search.rank_at(wide, end))
  decreases max(end, 0)

  if end == search.first { return }

  best_rank_is_highest(search, narrow, end, end)
  prove every start in search.first..end {
    if search.can_end_with(narrow, start, end) {
      search.reaches(wide, end)
        and not search.with_break(search.rank_at(narrow.less(1), start), end)
          .beats(search.rank_at(wide, end))
    }
  } by {
    rank_widens(search, narrow.less(1), wide.less(1), start)
    rank_is_highest(search, wide, start, end)
  }
}

// If the best division for a wide quota keeps a narrow one, it's the best for that one too.
proof fn best_path_narrows(search: Search, narrow: Quota, wide: Quota, bounds: [Size], end: Int) {
  require search.is_well_formed() and search.is_best_path(wide, bounds, end)
  require narrow.is_within(wide) and narrow.allows(bounds.size - 1)
  claim search.is_best_path(narrow, bounds, end) and search.reaches(narrow, end)
  claim search.rank_at(narrow, end) == search.rank_at(wide, end)
  decreases bounds.size

  if bounds.size == 1 { return }

  start = bounds[bounds.size - 2]
  best_path_narrows(search, narrow.less(1), wide.less(1), bounds[..bounds.size - 1], start)
  prove every other in search.first..end {
    if search.can_end_with(narrow, other, end) {
      search.can_end_with(wide, other, end)
        and not search.rank_at(narrow.less(1), other).beats(search.rank_at(wide.less(1), other))
    }
  } by {
    rank_widens(search, narrow.less(1), wide.less(1), other)
  }

  rank_follows_best_start(search, narrow, start, end)
}

pub proof fn path_has_sections(search: Search, quota: Quota, bounds: [Size], end: Int) {
  require search.is_best_path(quota, bounds, end)
  claim bounds.size > 0 and bounds[0] == search.first and bounds[bounds.size - 1] == end
  claim every bound in bounds { search.first <= bound <= end }
  claim every at in 1..bounds.size {
    is_section(search.places, search.levels, search.level, bounds[at - 1], bounds[at])
  }

  decreases bounds.size

  if bounds.size > 1 {
    path_has_sections(search, quota.less(1), bounds[..bounds.size - 1], bounds[bounds.size - 2])
  }
}

pub proof fn path_has_its_count(search: Search, quota: Quota, bounds: [Size], end: Int) {
  require search.is_well_formed() and search.is_best_path(quota, bounds, end)

  spec count = bounds.size - 1
  claim count <= end and quota.allows(count) and search.reaches(Quota.exactly(count), end)
  claim if search.goal is :most_sections { search.rank_at(quota, end).gain == count }
  claim if search.goal is :fewest_sections { search.rank_at(quota, end).gain == -count }

  decreases bounds.size

  rank_starts_at_zero(search, quota)
  if count > 0 {
    path_has_its_count(search, quota.less(1), bounds[..count], bounds[count - 1])
    rank_follows_best_start(search, quota, bounds[count - 1], end)
  }
}

// If the goal is a number of sections, the best division does at least as well as the quota
// demands.
proof fn quota_bounds_gain(search: Search, quota: Quota, end: Int) {
  require search.is_well_formed() and search.reaches(quota, end)

  spec gain = search.rank_at(quota, end).gain
  spec is_bounded = (if search.goal is :most_sections { gain >= quota.fewest })
    and if search.goal is :fewest_sections and quota.most is some(most) { gain >= -most }
  claim is_bounded

  decreases max(end, 0)

  rank_starts_at_zero(search, quota)
  prove every start in search.first..end {
    if search.can_end_with(quota, start, end) { is_bounded }
  } by {
    quota_bounds_gain(search, quota.less(1), start)
  }
}

// No narrower quota can be met that asks for more than the most, or fewer than the fewest.
pub proof fn count_is_extreme(
  search: Search,
  narrow: Quota,
  wide: Quota,
  bounds: [Size],
  end: Int,
) {
  require search.is_well_formed()
    and search.is_best_path(wide, bounds, end)
    and narrow.is_within(wide)
  claim if search.reaches(narrow, end) {
    (if search.goal is :most_sections { narrow.fewest <= bounds.size - 1 })
      and if search.goal is :fewest_sections and narrow.most is some(most) {
        bounds.size - 1 <= most
      }
  }

  if not search.reaches(narrow, end) { return }
  path_has_its_count(search, wide, bounds, end)
  quota_bounds_gain(search, narrow, end)
  rank_widens(search, narrow, wide, end)
}

// Whether each place is the best start for the one before it in the list.
spec fn Search.is_trail(self, quota: Quota, trail: [Size]) -> Bool {
  trail.size <= Int.max_value()
    and every at in 1..trail.size { @is_best_start(quota.less(at - 1), trail[at], trail[at - 1]) }
}

proof fn trail_is_path(search: Search, quota: Quota, trail: [Size]) {
  require search.is_trail(quota, trail)
    and trail.last() == search.first
    and quota.fewest < trail.size
  claim search.is_best_path(quota, trail.reversed(), trail[0])
  decreases trail.size

  if trail.size == 1 { return }

  trail_is_path(search, quota.less(1), trail[1..])
}

// These two say whether a row is right as far as the place `end`.
spec fn Search.has_links(self, quota: Quota, links: [Size?], end: Int) -> Bool {
  links.size == @last - @first + 1 and end <= @last and every at in 1..end - @first + 1 {
    if links[at] is some(start) {
      @is_best_start(quota, start, @first + at)
    } else {
      not @reaches(quota, @first + at)
    }
  }
}

spec fn Search.has_merits(self, quota: Quota, merits: [Merit?], end: Int) -> Bool {
  merits.size == @last - @first + 1 and end <= @last and every at in 0..end - @first + 1 {
    if merits[at] is some(merit) {
      @has_merit(quota, merit, @first + at)
    } else {
      not @reaches(quota, @first + at)
    }
  }
}

spec fn Search.has_merit(self, quota: Quota, merit: Merit, place: Int) -> Bool {
  Merit { gain, break_count, similarity } = merit
  @reaches(quota, place) and @rank_at(quota, place) == Rank { gain, break_count, similarity }
}

// Whether a candidate is reached before `end`, and has the merit of the best division up to it.
spec fn Search.is_right(self, quota: Quota, candidate: Candidate, end: Int) -> Bool {
  @first <= candidate.place < end and @has_merit(quota, candidate.merit, candidate.place)
}

// Whether each place that's reached before `end` is waiting its turn, is in the heap, or was
// dropped for being too far back or behind a heading. Distances are measured to the place `seen`.
spec fn Search.is_queued(
  self,
  quota: Quota,
  waiting: [Candidate],
  ready: [Candidate],
  end: Int,
  seen: Int,
) -> Bool {
  end - 1 <= seen < @places.size
    and 0 <= end < @places.size
    and is_heap(ready, is_better)
    and (every next in waiting { @is_right(quota, next, end) })
    and (every j in 0..waiting.size {
      every i in 0..j { waiting[i].place < waiting[j].place }
    })
    and (every start in ready { @is_right(quota, start, end) })
    and every place in @first..end {
      if @reaches(quota, place)
          and is_open(@places, @levels, @level, place, seen)
          and @places[end].last_heading <= @places[place].unit {
        has_place(waiting, place) or has_place(ready, place)
      }
    }
}

spec fn has_place(candidates: [Candidate], place: Int) -> Bool {
  any candidate in candidates { candidate.place == place }
}
