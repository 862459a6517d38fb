// Chooses the strongest breaks that meet one level's size limits.

part proofs/breaks

import ./nesting { Nesting }
import ./places {
  Level, Place, finer_divides, is_divisible, is_far_enough, is_near_enough, is_ordered, is_section,
  size_between,
}
import ./rules { Rank }
import ./valleys { billionths, to_score }

// The totals over some breaks. Gain is their strength beyond the level's threshold.
data Merit { gain: Int = 0, break_count: Int = 0, similarity: Int = 0 }

// A place, and the merit of the best division that leads up to it.
data Candidate { place: Size, merit: Merit }

// More gain wins, then fewer breaks, then less similarity across them, and then the later place.
fn is_better(a: Candidate, b: Candidate) -> Bool {
  (a.merit.gain, b.merit.break_count, b.merit.similarity, a.place)
    > (b.merit.gain, a.merit.break_count, a.merit.similarity, b.place)
}

// Divides the units between two places into sections. Returns the places that bound them, from
// `first` to `last`, or none if no division meets the limits. A section is only used if the finer
// levels can divide it.
//
// The best division up to a place is the best one up to an earlier place, and one more section. A
// heap holds the earlier places that are far enough back, with the best on top.
pub fn choose(
  places: [Place],
  levels: [Level],
  level: Size,
  first: Size,
  last: Size,
  edit nesting: Nesting,
) -> List<Size>? {
  require first < last < places.size
  proved require is_ordered(places) and level < levels.size and nesting.is_for(places, levels)
  spec search = Search { places, levels, level, first }
  claim nesting.is_for(places, levels)
  claim (result is not none) == is_divisible(places, levels, level, first, last)
  claim if result is some(bounds) {
    bounds.size >= 2
      and bounds[0] == first
      and bounds[bounds.size - 1] == last
      and (every bound in bounds { first <= bound <= last })
      and every at in 1..bounds.size { search.is_best_start(bounds[at - 1], bounds[at]) }
  }

  proof rank_starts_at_zero(search)
  threshold = to_score(levels[level].threshold)
  var waiting = Deque.of([Candidate { place: first, merit: Merit {} }])
  var starts = Heap<Candidate>()

  // For each place from `first` on, where the best section that ends there starts.
  var links: List<Size?> = [none]
  for end in first + 1..last + 1 {
    invariant links.size == end - first and nesting.is_for(places, levels)
    invariant every at, link in links {
      if link is some(start) { search.is_best_start(start, first + at) }
    }

    invariant every at in 1..links.size { (links[at] is not none) == search.reaches(first + at) }
    invariant search.is_queued(waiting.items(), starts.items(), end, end - 1)

    admit(edit waiting, edit starts, places, levels[level], end, proof_only(search))

    // If the finer levels can't get here at all, there's no need to try each start.
    start = if nesting.can_divide(level + 1, first, end) {
      best_start(edit starts, places, levels, level, end, edit nesting)
    } else {
      none
    }

    proof finer_divides(places, levels, level, first, end)
    prove search.is_queued(waiting.items(), starts.items(), end, end)
    prove if start is some(chosen) {
      search.is_right(chosen, end) and search.is_best_start(chosen.place, end)
    }

    prove (start is not none) == search.reaches(end)
    links.push(start?.place)
    if start is some(chosen) {
      proof rank_follows_best_start(search, chosen.place, end)
      waiting.push_back(Candidate {
        place: end,
        merit: chosen.merit.with_break(places[end], threshold),
      })
    }
  }

  follow(links, first)
}

// Moves the places that are now far enough back into the heap.
fn admit(
  edit waiting: Deque<Candidate>,
  edit starts: Heap<Candidate>,
  places: [Place],
  level: Level,
  end: Size,
  search: ProofOnly<Search>,
) {
  proved require identical(search.places, places)
    and identical(search.levels.get(search.level), some(level))
  proved require is_ordered(places) and 0 <= search.first < end < places.size
  proved require search.is_queued(waiting.items(), starts.items(), end, end - 1)
  claim search.is_queued(waiting.items(), starts.items(), end, end)
  claim every start in search.first..end {
    if search.can_end_with(start, end) { has_place(starts.items(), start) }
  }

  while waiting.first() is some(next)
      and not level.is_too_small(size_between(places, next.place, end)) {
    invariant search.is_queued(waiting.items(), starts.items(), end, end)

    proof is_better_orders(starts.items() + [next])
    starts.push(next, is_better)
    waiting.pop_front()
  }
}

fn Merit.with_break(self, place: Place, threshold: Int) -> Merit {
  Merit {
    gain: @gain + place.strength - threshold,
    break_count: @break_count + 1,
    similarity: @similarity + place.similarity,
  }
}

// Returns the best start for a section that ends at `end`. A start that's too far back is dropped,
// since it's too far for every later end too. One that the finer levels rule out is put back.
fn best_start(
  edit starts: Heap<Candidate>,
  places: [Place],
  levels: [Level],
  level: Size,
  end: Size,
  edit nesting: Nesting,
) -> Candidate? {
  proved require level < levels.size and end < places.size and nesting.is_for(places, levels)
  proved require is_heap(starts.items(), is_better)
  proved require every start in starts.items() { start.place < end }
  claim nesting.is_for(places, levels)
  spec offered = (old starts).items()
  claim is_heap(starts.items(), is_better)
  claim every start in starts.items() { offered.has(start) }
  claim every start in offered {
    if is_near_enough(places, levels[level], start.place, end) { starts.items().has(start) }
  }

  claim if result is some(start) {
    offered.has(start)
      and is_near_enough(places, levels[level], start.place, end)
      and is_divisible(places, levels, level + 1, start.place, end)
  }

  claim every other in offered {
    if is_section(places, levels, level, other.place, end) {
      result is some(start) and not is_better(other, start)
    }
  }

  var best: Candidate? = none, set_aside = List<Candidate>()
  while starts.peek() is some(start) {
    invariant nesting.is_for(places, levels) and is_heap(starts.items(), is_better)
    invariant every kept in starts.items() { offered.has(kept) }
    invariant every kept in set_aside {
      offered.has(kept) and not is_divisible(places, levels, level + 1, kept.place, end)
    }

    invariant every other in offered {
      if is_near_enough(places, levels[level], other.place, end) {
        starts.items().has(other) or set_aside.has(other)
      }
    }

    proof is_better_orders(starts.items())
    proof heap_root_is_minimum(starts.items(), is_better)
    if not levels[level].is_too_large(size_between(places, start.place, end)) {
      if nesting.can_divide(level + 1, start.place, end) {
        best = start
        break
      }

      set_aside.push(start)
    }

    starts.pop(is_better)
  }

  for at, start in set_aside {
    invariant is_heap(starts.items(), is_better)
    invariant every kept in starts.items() { offered.has(kept) }
    invariant every other in offered {
      if is_near_enough(places, levels[level], other.place, end) {
        starts.items().has(other) or set_aside[at..].has(other)
      }
    }

    proof is_better_orders(starts.items() + [start])
    starts.push(start, is_better)
  }

  best
}

// Follows the links back from the last place, and returns the places that it passes, in order.
fn follow(links: [Size?], first: Size) -> List<Size>? {
  proved require links.size > 1
  proved require every i, link in links {
    if link is some(start) {
      first <= start < first + i and (start == first or links[start - first] is not none)
    }
  }

  claim (result is not none) == (links[links.size - 1] is not none)
  claim if result is some(bounds) {
    bounds.size >= 2
      and bounds[0] == first
      and bounds[bounds.size - 1] == first + links.size - 1
      and (every bound in bounds { first <= bound < first + links.size })
      and every i in 1..bounds.size { links[bounds[i] - first] == some(bounds[i - 1]) }
  }

  var at = first + links.size - 1
  var bounds: List<Size> = [at]
  while at > first {
    invariant bounds.size >= 1
      and bounds[0] == first + links.size - 1
      and bounds[bounds.size - 1] == at
    invariant at == first
      or at == first + links.size - 1
      or (links[at - first] is not none and links[links.size - 1] is not none)
    invariant at == first + links.size - 1 or links[links.size - 1] is not none
    decreases at

    at = try links[at - first]
    bounds.push(at)
  }

  bounds.reversed()
}
