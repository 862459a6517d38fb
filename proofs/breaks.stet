// The plain search that `choose` is proved to follow, which tries every start for every end.

part of breaks

// One level's divisions that start at the place `first`.
pub spec data Search { places: List<Place>, levels: List<Level>, level: Int, first: Int }

// Whether some division ends with a section between these two places.
pub spec fn Search.can_end_with(self, start: Int, end: Int) -> Bool {
  @first <= start and @reaches(start) and is_section(@places, @levels, @level, start, end)
}

pub spec fn Search.reaches(self, place: Int) -> Bool {
  is_divisible(@places, @levels, @level, @first, place)
}

// Whether the best division up to `end` has its last section start here.
pub spec fn Search.is_best_start(self, start: Int, end: Int) -> Bool {
  @can_end_with(start, end) and every other in @first..end {
    if @can_end_with(other, end) {
      @rank_at(start).beats(@rank_at(other))
        or (@rank_at(other) == @rank_at(start) and other <= start)
    }
  }
}

// The rank of the best division up to a place, with a break at that place too.
pub spec fn Search.rank_at(self, place: Int) -> Rank {
  opaque

  decreases (max(place, 0), max(place, 0) + 1)

  if not (0 <= place < @places.size and 0 <= @level < @levels.size) { return Rank {} }
  best = @best_rank(place, place) else return Rank {}
  @with_break(best, place)
}

pub spec fn Search.with_break(self, rank: Rank, place: Int) -> Rank {
  require 0 <= place < @places.size and 0 <= @level < @levels.size

  Rank {
    gain: rank.gain + @places[place].strength - billionths(@levels[@level].threshold),
    break_count: rank.break_count + 1,
    similarity: rank.similarity + @places[place].similarity,
  }
}

// The best rank of a division up to `end` whose last section starts before `limit`.
spec fn Search.best_rank(self, end: Int, limit: Int) -> Rank? {
  decreases (max(end, 0), max(limit, 0))

  if not (0 < limit <= end) { return none }
  earlier = @best_rank(end, limit - 1)
  if not @can_end_with(limit - 1, end) { return earlier }
  rank = @rank_at(limit - 1)
  if earlier is some(other) and other.beats(rank) { other } else { rank }
}

proof fn best_rank_is_highest(search: Search, end: Int, limit: Int) {
  require 0 <= limit <= end
  claim every start in 0..limit {
    if search.can_end_with(start, end) {
      search.best_rank(end, limit) is some(best) and not search.rank_at(start).beats(best)
    }
  }

  claim if search.best_rank(end, limit) is some(best) {
    any start in 0..limit {
      search.can_end_with(start, end) and search.rank_at(start) == best
    }
  }

  if limit > 0 { best_rank_is_highest(search, end, limit - 1) }
}

pub proof fn rank_starts_at_zero(search: Search) {
  require search.first >= 0
  claim search.rank_at(search.first) == Rank {}

  best_rank_is_highest(search, search.first, search.first)
}

pub proof fn rank_follows_best_start(search: Search, start: Int, end: Int) {
  require search.is_best_start(start, end)
  claim search.rank_at(end) == search.with_break(search.rank_at(start), end)

  best_rank_is_highest(search, end, end)
}

pub proof fn rank_is_highest(search: Search, start: Int, end: Int) {
  require search.can_end_with(start, end)
  claim not search.with_break(search.rank_at(start), end).beats(search.rank_at(end))

  best_rank_is_highest(search, end, end)
}

// Whether a candidate is reached before `end`, and has the merit of the best division up to it.
spec fn Search.is_right(self, candidate: Candidate, end: Int) -> Bool {
  Merit { gain, break_count, similarity } = candidate.merit
  @first <= candidate.place < end
    and @reaches(candidate.place)
    and @rank_at(candidate.place) == Rank { gain, break_count, similarity }
}

// Whether each place that's reached before `end` is waiting its turn, is in the heap, or was
// dropped for being too far back. Distances are measured to the place `seen`.
spec fn Search.is_queued(
  self,
  waiting: [Candidate],
  starts: [Candidate],
  end: Int,
  seen: Int,
) -> Bool {
  0 <= @first
    and 0 <= @level < @levels.size
    and end - 1 <= seen < @places.size
    and is_heap(starts, is_better)
    and (every next in waiting { @is_right(next, end) })
    and (every j in 0..waiting.size {
      every i in 0..j { waiting[i].place < waiting[j].place }
    })
    and (every start in starts {
      @is_right(start, end) and is_far_enough(@places, @levels[@level], start.place, seen)
    })
    and every place in @first..end {
      if @reaches(place) and is_near_enough(@places, @levels[@level], place, seen) {
        has_place(waiting, place) or has_place(starts, place)
      }
    }
}

spec fn has_place(candidates: [Candidate], place: Int) -> Bool {
  any candidate in candidates { candidate.place == place }
}

proof fn is_better_orders(candidates: [Candidate]) {
  claim is_strict_weak_order(candidates, is_better)
}
