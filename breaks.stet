// Chooses the strongest breaks that meet one level's size limits.

import ./places { Level, Place, size_between }
import ./valleys { to_score }

// The totals over some breaks. Gain is their strength beyond the level's threshold.
data Merit { gain: Int = 0, break_count: Int = 0, similarity: Int = 0 }

// A place, and the merit of the best division that leads up to it.
data Candidate { place: Size, merit: Merit }

// More gain wins, then fewer breaks, then less similarity across them, and then the later place.
fn is_better(a: Candidate, b: Candidate) -> Bool {
  (a.merit.gain, b.merit.break_count, b.merit.similarity, a.place)
    > (b.merit.gain, a.merit.break_count, a.merit.similarity, b.place)
}

// Divides the units between two places into sections. Returns the places that bound them, from
// `first` to `last`, or none if no division meets the limits. `is_divisible` says whether the finer
// levels can divide the stretch between two places, and a section is only used if they can.
//
// The best division up to a place is the best one up to an earlier place, and one more section. A
// heap holds the earlier places that are far enough back, with the best on top.
pub fn choose(
  places: [Place],
  level: Level,
  first: Size,
  last: Size,
  is_divisible: fn(Size, Size) -> Bool,
) -> List<Size>? {
  require first < last < places.size

  threshold = to_score(level.threshold)
  var waiting = Deque.of([Candidate { place: first, merit: Merit {} }])
  var starts = Heap<Candidate>()

  // For each place from `first` on, where the best section that ends there starts.
  var links: List<Size?> = [none]
  for end in first + 1..last + 1 {
    while waiting.first() is some(next)
        and not level.is_too_small(size_between(places, next.place, end)) {
      starts.push(next, is_better)
      waiting.pop_front()
    }

    // If the finer levels can't get here at all, there's no need to try each start.
    start = if is_divisible(first, end) {
      best_start(edit starts, places, level, end, is_divisible)
    } else {
      none
    }

    links.push(start?.place)
    if start is some(chosen) {
      waiting.push_back(Candidate {
        place: end,
        merit: chosen.merit.with_break(places[end], threshold),
      })
    }
  }

  follow(links, first)
}

fn Merit.with_break(self, place: Place, threshold: Int) -> Merit {
  Merit {
    gain: @gain + place.strength - threshold,
    break_count: @break_count + 1,
    similarity: @similarity + place.similarity,
  }
}

// Returns the best start for a section that ends at `end`. A start that's too far back is dropped,
// since it's too far for every later end too. One that the finer levels rule out is put back.
fn best_start(
  edit starts: Heap<Candidate>,
  places: [Place],
  level: Level,
  end: Size,
  is_divisible: fn(Size, Size) -> Bool,
) -> Candidate? {
  var best: Candidate? = none, set_aside = List<Candidate>()
  while starts.peek() is some(start) {
    if not level.is_too_large(size_between(places, start.place, end)) {
      if is_divisible(start.place, end) {
        best = start
        break
      }

      set_aside.push(start)
    }

    starts.pop(is_better)
  }

  for start in set_aside { starts.push(start, is_better) }
  best
}

// Follows the links back from the last place, and returns the places that it passes, in order.
fn follow(links: [Size?], first: Size) -> List<Size>? {
  var at = first + links.size - 1
  var bounds: List<Size> = [at]
  while at > first {
    at = try links[at - first]
    bounds.push(at)
  }

  bounds.reversed()
}
