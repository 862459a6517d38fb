// Chooses the strongest breaks that meet one level's limits.

part proofs/breaks

import ./limits { Level }
import ./nesting { Nesting }
import ./places { Place, finer_divides, is_heading, is_open, is_ordered, is_section, reaches }
import ./quota { Quota }
import ./rules { Rank }
import ./valleys { billionths, to_score }

// The totals over some breaks. Their gain depends on the search's goal.
data Merit { gain: Int = 0, break_count: Int = 0, similarity: Int = 0 }

// A place, and the merit of the best division that leads up to it.
data Candidate { place: Size, merit: Merit }

// More gain wins, then fewer breaks, then less similarity across them, and then the later place.
fn is_better(a: Candidate, b: Candidate) -> Bool {
  (a.merit.gain, b.merit.break_count, b.merit.similarity, a.place)
    > (b.merit.gain, a.merit.break_count, a.merit.similarity, b.place)
}

// What makes one division better than another.
pub type Goal = strongest_breaks | fewest_sections | most_sections

// The divisions of the units between two places into sections of one level. A section is only used
// if the finer levels can divide it.
pub data Search {
  places: [Place],
  levels: [Level],
  level: Size,
  first: Size,
  last: Size,
  goal: Goal = :strongest_breaks,
}

// The best division that a quota allows up to each place, from the search's first on. Its link is
// where its last section starts, and its merit includes a break at that place.
data Row { links: List<Size?>, merits: List<Merit?> }

// Returns the places that bound the best division's sections, from `first` to `last`, or none if no
// division meets the limits and the quota.
//
// A limit costs a sweep for each section that it counts. So it's only applied if the best division
// without it is outside it, and one more sweep doesn't show that it's out of reach.
pub fn Search.choose(self, quota: Quota, edit nesting: Nesting) -> List<Size>? {
  proved require @is_well_formed() and nesting.is_for(@places, @levels)
  claim nesting.is_for(@places, @levels)
  claim (result is not none) == @reaches(quota, @last)
  claim if result is some(bounds) { @is_best_path(quota, bounds, @last) }

  floor = Quota { fewest: quota.fewest }
  var bounds = try @best_within(Quota {}, edit nesting)
  if quota.is_too_few(bounds.size - 1) {
    most = try Search { ..self, goal: :most_sections }.best_within(Quota {}, edit nesting)

    // No division has more sections than that one.
    proof count_is_extreme(Search { ..self, goal: :most_sections }, quota, Quota {}, most, @last)
    if quota.is_too_few(most.size - 1) { return none }
    bounds = try @best_within(floor, edit nesting)
  } else {
    proof best_path_narrows(self, floor, Quota {}, bounds, @last)
  }

  if quota.is_too_many(bounds.size - 1) {
    fewest = try Search { ..self, goal: :fewest_sections }.best_within(Quota {}, edit nesting)
    proof count_is_extreme(
      Search { ..self, goal: :fewest_sections },
      quota,
      Quota {},
      fewest,
      @last,
    )
    if quota.is_too_many(fewest.size - 1) { return none }
    bounds = try @best_within(quota, edit nesting)
  } else {
    proof path_has_its_count(self, floor, bounds, @last)
    proof best_path_narrows(self, quota, floor, bounds, @last)
  }

  bounds
}

// Fills a row for each number of sections that may still follow, each built on the one before.
fn Search.best_within(self, quota: Quota, edit nesting: Nesting) -> List<Size>? {
  proved require quota.depth() < Int.max_value()
  proved require @is_well_formed() and nesting.is_for(@places, @levels)
  claim nesting.is_for(@places, @levels)
  claim (result is not none) == @reaches(quota, @last)
  claim if result is some(bounds) { @is_best_path(quota, bounds, @last) }

  var rows = List<List<Size?>>(), merits = List<Merit?>()
  for done in 0..quota.depth() + 1 {
    // Each row is for what's left of the quota, once the sections that follow are made.
    invariant every at, links in rows { @has_links(quota.less(quota.depth() - at), links, @last) }

    row = @sweep(quota.less(quota.depth() - done), merits, edit nesting)
    rows.push(row.links)
    merits = row.merits
  }

  @follow(rows, proof_only(quota))
}

// The best division up to a place is the best one up to an earlier place, and one more section.
// Those places are `waiting` until they're far enough back, and then `ready`, with the best on top.
//
// `earlier` has their merits, for a quota of one section less. If the quota is free, that's the
// same quota, so the row is built on itself.
fn Search.sweep(self, quota: Quota, earlier: [Merit?], edit nesting: Nesting) -> Row {
  proved require @is_well_formed() and nesting.is_for(@places, @levels)
  proved require quota.is_free() or quota.most == 0 or @has_merits(quota.less(1), earlier, @last)
  claim nesting.is_for(@places, @levels)
  claim @has_links(quota, result.links, @last) and @has_merits(quota, result.merits, @last)

  proof rank_starts_at_zero(self, quota)
  threshold = to_score(@levels[@level].threshold)
  var waiting = Deque<Candidate>(), ready = Heap<Candidate>()
  var links: List<Size?> = List.filled(@last - @first + 1, none)
  var merits: List<Merit?> = List.filled(links.size, none)
  if quota.fewest == 0 { merits[0] = Merit {} }
  if quota.most == 0 { return Row { links, merits } }

  for end in @first + 1..@last + 1 {
    invariant @has_links(quota, links, end - 1) and @has_merits(quota, merits, end - 1)
    invariant @is_queued(quota.less(1), waiting.items(), ready.items(), end - 1, end - 1)

    // Past a heading, no earlier start is of any use. Dropping them one by one would take longer.
    if is_heading(@places, end - 1) {
      waiting.clear()
      ready.clear()
    }

    at = end - @first
    if (if quota.is_free() { merits[at - 1] } else { earlier[at - 1] }) is some(merit) {
      waiting.push_back(Candidate { place: end - 1, merit })
    }

    admit(edit waiting, edit ready, self, nesting, end, proof_only(quota))

    proof finer_divides(@places, @levels, @level, quota, @first, end)

    // If the finer levels can't get here at all, there's no need to try each start.
    if ready.is_empty() or not nesting.can_reach(@level + 1, @first, end) { continue }
    if best_start(edit ready, @places, @levels, @level, end, edit nesting) is some(start) {
      prove @is_right(quota.less(1), start, end) and @is_best_start(quota, start.place, end)
      proof rank_follows_best_start(self, quota, start.place, end)
      links[at] = start.place
      merits[at] = start.merit.with_break(@places[end], @goal, threshold)
    }
  }

  Row { links, merits }
}

// Moves the places that are now far enough back into the heap.
fn admit(
  edit waiting: Deque<Candidate>,
  edit ready: Heap<Candidate>,
  search: Search,
  nesting: Nesting,
  end: Size,
  quota: ProofOnly<Quota>,
) {
  proved require search.is_well_formed() and search.first < end <= search.last
  proved require nesting.is_for(search.places, search.levels)
  proved require search.is_queued(quota.less(1), waiting.items(), ready.items(), end, end - 1)
  claim search.is_queued(quota.less(1), waiting.items(), ready.items(), end, end)
  claim every start in search.first..end {
    if search.can_end_with(quota, start, end) { has_place(ready.items(), start) }
  }

  too_late = nesting.starts_for(search.level, end).too_late
  while waiting.first() is some(next) and next.place < too_late {
    ready.push(next, is_better)
    waiting.pop_front()
  }
}

fn Merit.with_break(self, place: Place, goal: Goal, threshold: Int) -> Merit {
  gain = match goal {
    :strongest_breaks => place.strength - threshold
    :fewest_sections => -1
    :most_sections => 1
  }

  Merit {
    gain: @gain + gain,
    break_count: @break_count + 1,
    similarity: @similarity + place.similarity,
  }
}

// Returns the best start for a section that ends at `end`. A start that's too far back is dropped,
// since it's too far for every later end too. One that the finer levels rule out is put back.
fn best_start(
  edit ready: Heap<Candidate>,
  places: [Place],
  levels: [Level],
  level: Size,
  end: Size,
  edit nesting: Nesting,
) -> Candidate? {
  proved require level < levels.size and end < places.size and nesting.is_for(places, levels)
  proved require is_heap(ready.items(), is_better)
  proved require every start in ready.items() { start.place < end }
  claim nesting.is_for(places, levels)
  spec offered = (old ready).items()
  claim is_heap(ready.items(), is_better)
  claim every start in ready.items() { offered.has(start) }
  claim every start in offered {
    if is_open(places, levels, level, start.place, end) { ready.items().has(start) }
  }

  claim if result is some(start) {
    offered.has(start) and is_section(places, levels, level, start.place, end)
  }

  claim every other in offered {
    if is_section(places, levels, level, other.place, end) {
      result is some(start) and not is_better(other, start)
    }
  }

  earliest = nesting.starts_for(level, end).first
  var best: Candidate? = none, set_aside = List<Candidate>()
  while ready.peek() is some(start) {
    invariant nesting.is_for(places, levels) and is_heap(ready.items(), is_better)
    invariant every kept in ready.items() { offered.has(kept) }
    invariant every kept in set_aside {
      offered.has(kept) and not is_section(places, levels, level, kept.place, end)
    }

    if start.place >= earliest {
      if nesting.can_be_section(level, start.place, end) {
        best = start
        break
      }

      set_aside.push(start)
    }

    ready.pop(is_better)
  }

  for at, start in set_aside {
    invariant every other in offered {
      if is_open(places, levels, level, other.place, end) {
        ready.items().has(other) or set_aside[at..].has(other)
      }
    }

    ready.push(start, is_better)
  }

  best
}

// Follows the links back from the last place, and returns the places that it passes, in order. Each
// link leads to the row before, except in the first row, which was built on itself.
fn Search.follow(self, rows: [List<Size?>], quota: ProofOnly<Quota>) -> List<Size>? {
  proved require @is_well_formed() and rows.size == quota.depth() + 1
  proved require every i, links in rows { @has_links(quota.less(quota.depth() - i), links, @last) }
  claim (result is not none) == @reaches(quota, @last)
  claim if result is some(bounds) { @is_best_path(quota, bounds, @last) }

  var at = @last
  var bounds: List<Size> = [at]
  while at > @first {
    invariant bounds.size >= 1
      and bounds[0] == @last
      and bounds[bounds.size - 1] == at
      and @first <= at <= @last

    // Each bound so far is the best start for the section after it.
    invariant @is_trail(quota, bounds)
    decreases at

    at = try rows[max(rows.size - bounds.size, 0)][at - @first]
    bounds.push(at)
  }

  proof trail_is_path(self, quota, bounds)
  bounds.reversed()
}
