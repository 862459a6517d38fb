// The plain search that `choose` is proved to follow, which tries every start for every end.

part of breaks

pub spec fn Search.is_sound(self) -> Bool {
  is_ordered(@places) and @level < @levels.size and @first < @last < @places.size
}

// Whether some division that the quota allows ends with a section between these two places.
pub spec fn Search.can_end_with(self, quota: Quota, start: Int, end: Int) -> Bool {
  @first <= start
    and quota.most != 0
    and @reaches(quota.less(1), start)
    and is_section(@places, @levels, @level, start, end)
}

pub spec fn Search.reaches(self, quota: Quota, place: Int) -> Bool {
  reaches(@places, @levels, @level, quota, @first, place)
}

// Whether the best division up to `end` has its last section start here.
pub spec fn Search.is_best_start(self, quota: Quota, start: Int, end: Int) -> Bool {
  rest = quota.less(1)
  @can_end_with(quota, start, end) and every other in @first..end {
    if @can_end_with(quota, other, end) {
      @rank_at(rest, start).beats(@rank_at(rest, other))
        or (@rank_at(rest, other) == @rank_at(rest, start) and other <= start)
    }
  }
}

// Whether the bounds lead from the first place to `end`, and each is the best start for the next.
pub spec fn Search.is_best_path(self, quota: Quota, bounds: [Size], end: Int) -> Bool {
  decreases bounds.size

  if bounds.last() != end { return false }
  if bounds.size == 1 { return end == @first and quota.fewest == 0 }
  start = bounds[bounds.size - 2]
  @is_best_start(quota, start, end)
    and @is_best_path(quota.less(1), bounds[..bounds.size - 1], start)
}

// The rank of the best division up to a place, with a break at that place too.
pub spec fn Search.rank_at(self, quota: Quota, place: Int) -> Rank {
  opaque

  decreases (max(place, 0), max(place, 0) + 1)

  if not (0 <= place < @places.size and @level < @levels.size) { return Rank {} }
  best = @best_rank(quota, place, place) else return Rank {}
  @with_break(best, place)
}

pub spec fn Search.with_break(self, rank: Rank, place: Int) -> Rank {
  require 0 <= place < @places.size and @level < @levels.size

  gain = match @goal {
    :strongest_breaks => @places[place].strength - billionths(@levels[@level].threshold)
    :fewest_sections => -1
    :most_sections => 1
  }

  Rank {
    gain: rank.gain + gain,
    break_count: rank.break_count + 1,
    similarity: rank.similarity + @places[place].similarity,
  }
}

// The best rank of a division up to `end` whose last section starts before `limit`.
spec fn Search.best_rank(self, quota: Quota, end: Int, limit: Int) -> Rank? {
  decreases (max(end, 0), max(limit, 0))

  if not (0 < limit <= end) { return none }
  earlier = @best_rank(quota, end, limit - 1)
  if not @can_end_with(quota, limit - 1, end) { return earlier }
  rank = @rank_at(quota.less(1), limit - 1)
  if earlier is some(other) and other.beats(rank) { other } else { rank }
}

proof fn best_rank_is_highest(search: Search, quota: Quota, end: Int, limit: Int) {
  require 0 <= limit <= end
  claim every start in 0..limit {
    if search.can_end_with(quota, start, end) {
      search.best_rank(quota, end, limit) is some(best)
        and not search.rank_at(quota.less(1), start).beats(best)
    }
  }

  claim if search.best_rank(quota, end, limit) is some(best) {
    any start in 0..limit {
      search.can_end_with(quota, start, end) and search.rank_at(quota.less(1), start) == best
    }
  }

  if limit > 0 { best_rank_is_highest(search, quota, end, limit - 1) }
}

pub proof fn rank_starts_at_zero(search: Search, quota: Quota) {
  claim search.rank_at(quota, search.first) == Rank {}

  best_rank_is_highest(search, quota, search.first, search.first)
}

pub proof fn rank_follows_best_start(search: Search, quota: Quota, start: Int, end: Int) {
  require search.is_best_start(quota, start, end)
  claim search.rank_at(quota, end) == search.with_break(search.rank_at(quota.less(1), start), end)

  best_rank_is_highest(search, quota, end, end)
}

pub proof fn rank_is_highest(search: Search, quota: Quota, start: Int, end: Int) {
  require search.can_end_with(quota, start, end)
  claim not search.with_break(search.rank_at(quota.less(1), start), end)
    .beats(search.rank_at(quota, end))

  best_rank_is_highest(search, quota, end, end)
}

// Whether a candidate is reached before `end`, and has the merit of the best division up to it.
spec fn Search.is_right(self, quota: Quota, candidate: Candidate, end: Int) -> Bool {
  Merit { gain, break_count, similarity } = candidate.merit
  @first <= candidate.place < end
    and @reaches(quota, candidate.place)
    and @rank_at(quota, candidate.place) == Rank { gain, break_count, similarity }
}

// Whether each place that's reached before `end` is waiting its turn, is in the heap, or was
// dropped for being too far back. Distances are measured to the place `seen`.
spec fn Search.is_queued(
  self,
  quota: Quota,
  waiting: [Candidate],
  starts: [Candidate],
  end: Int,
  seen: Int,
) -> Bool {
  @level < @levels.size
    and end - 1 <= seen < @places.size
    and is_heap(starts, is_better)
    and (every next in waiting { @is_right(quota, next, end) })
    and (every j in 0..waiting.size {
      every i in 0..j { waiting[i].place < waiting[j].place }
    })
    and (every start in starts {
      @is_right(quota, start, end) and is_far_enough(@places, @levels[@level], start.place, seen)
    })
    and every place in @first..end {
      if @reaches(quota, place) and is_near_enough(@places, @levels[@level], place, seen) {
        has_place(waiting, place) or has_place(starts, place)
      }
    }
}

spec fn has_place(candidates: [Candidate], place: Int) -> Bool {
  any candidate in candidates { candidate.place == place }
}

proof fn is_better_orders(candidates: [Candidate]) {
  claim is_strict_weak_order(candidates, is_better)
}
