// Works out which stretches can be divided at a level and at all the finer ones, so that a coarse
// break is never chosen if it would leave a section that can't be divided further.
//
// Bounds on where each section can start usually settle that at once. The stretches that they leave
// in doubt are tried on demand, by sweeping forward from their start, and the answers are kept.
//
// Three questions call each other, going down a level each time around:
// - `can_be_section` looks at the bounds, and if in doubt asks the next level's `can_divide`.
// - `can_divide` asks `can_reach`, and then counts the sections if the level has a quota.
// - `can_reach` sweeps from an origin, asking `can_be_section` about each new end.
//
// For example, take units of size 1, and a coarse level over one of size 3 or 4. The bounds leave
// in doubt whether 0..10 can be a coarse section. So the finer level is swept from 0, and reaches
// 3, 4 and 6 to 10. The answer is yes, and the same sweep says no to 0..5 with no more work.

part proofs/nesting

import ./limits { Level, quota_of }
import ./places {
  Place, ample_most_is_no_limit, finer_divides, is_divisible, is_heading, is_open, is_ordered,
  is_section, quota_widens, reaches, some_count_reaches,
}
import ./quota { Count, Quota }
import ./starts { Starts, Tier, all_starts, division_starts, section_starts }

// The places from `start` up to but not including `end`.
data Run { start: Size, end: Size }

// The places that whole sections can reach from one origin, among the first `explored` after it.
// Nearly all are usually reached, so runs take far less memory than a flag for each.
data Reach { explored: Size = 0, runs: List<Run> = [] }

// What's known of one level.
data Layer {
  quota: Quota,
  // For each place, where a section that ends there may start.
  starts: List<Starts>,
  // For each place as an origin, where any number of sections can reach.
  reaches: List<Reach>,
  // The same, with a row for each number of sections from 0 up. It's empty if the quota is free.
  counted: List<List<Reach>>,
}

pub type Nesting {
  layers: List<Layer>,
  pub readonly places: [Place],
  pub readonly levels: ProofOnly<List<Level>>,
}
  claim @layers.size == @levels.size
  // Nothing that's been kept is wrong.
  claim every level, layer in @layers { is_layer(layer, @places, @levels, level) }

// The levels go from coarsest to finest.
pub fn Nesting.new(places: [Place], levels: [Level]) -> Nesting {
  proved require is_ordered(places)
  claim result.is_for(places, levels)

  // Each layer's starts follow from those of the next finer one.
  var layers = List<Layer>()
  for level in reverse 0..levels.size {
    invariant layers.size == levels.size - level
    invariant every at, layer in layers { is_layer(layer, places, levels, levels.size - 1 - at) }

    filled = if layers.last() is some(finer) {
      finer.divisible_starts(proof_only(Tier { places, levels, level: level + 1 }))
    } else {
      all_starts(places.size)
    }

    layers.push(Layer.new(places, levels, level, filled))
  }

  layers.reverse()
  Nesting { layers, places, levels: proof_only(levels) }
}

fn Layer.new(places: [Place], levels: [Level], level: Size, filled: [Starts]) -> Layer {
  spec tier = Tier { places, levels, level }
  proved require is_ordered(places) and level < levels.size and tier.are_filled(filled)
  claim is_layer(result, places, levels, level)

  // A most that no division could pass isn't worth counting for.
  var quota = quota_of(levels[level])
  if not quota.is_too_many(places.size - 1) { quota.most = none }

  Layer {
    quota,
    starts: section_starts(places, levels[level], filled, proof_only(tier)),
    reaches: List.filled(places.size, Reach {}),
    counted: List.filled(if quota.is_free() { 0 } else { places.size }, List<Reach>()),
  }
}

// For each place, returns where a stretch that ends there may start, if this layer is to divide it.
fn Layer.divisible_starts(self, tier: ProofOnly<Tier>) -> List<Starts> {
  proved require is_layer(self, tier.places, tier.levels, tier.level)
  claim tier.are_division_starts(result, quota_of(tier.levels[tier.level]))

  prove every end in 0..tier.places.size {
    every start in 0..end {
      tier.reaches(@quota, start, end)
        == is_divisible(tier.places, tier.levels, tier.level, start, end)
    }
  } by {
    kept_quota_is_as_good(tier.places, tier.levels, tier.level, @quota, start, end)
  }

  division_starts(@starts, @quota, tier)
}

// Returns where a section of this level that ends at `end` may start.
pub fn Nesting.starts_for(self, level: Size, end: Size) -> Starts {
  proved require level < @levels.size and end < @places.size
  claim every start in 0..result.first { not is_open(@places, @levels, level, start, end) }
  claim every start in result.too_late..end { not is_section(@places, @levels, level, start, end) }

  @layers[level].starts[end]
}

// Says whether the units between two places can be one section, which the finer levels can divide.
pub fn Nesting.can_be_section(edit self, level: Size, start: Size, end: Size) -> Bool {
  proved require level < @levels.size and end < @places.size
  claim result == is_section(@places, @levels, level, start, end)
  claim @is_for(old @places, old @levels)

  starts = @layers[level].starts[end]
  starts.first <= start < starts.too_late
    and (starts.sure <= start or @can_divide(level + 1, start, end))
}

// Says whether the units between two places can be divided into sections of this level, each of
// which can be divided at the next, and so on. Past the finest level, nothing is left to do.
pub fn Nesting.can_divide(edit self, level: Size, origin: Size, end: Size) -> Bool {
  require origin < end
  proved require level <= @levels.size and end < @places.size
  claim result == is_divisible(@places, @levels, level, origin, end)
  claim @is_for(old @places, old @levels)
  claim terminates

  if level == @layers.size { return true }

  proof kept_quota_is_as_good(@places, @levels, level, @layers[level].quota, origin, end)

  // allow(deep-input): it goes one step down for each level, however long the input is.
  @can_reach(level, origin, end)
    and (@layers[level].quota.is_free() or @meets_quota(level, origin, end))
}

// The same, but with any number of this level's sections. The finer levels' counts still hold.
pub fn Nesting.can_reach(edit self, level: Size, origin: Size, end: Size) -> Bool {
  require origin < end
  proved require level <= @levels.size and end < @places.size
  claim result == reaches(@places, @levels, level, Quota {}, origin, end)
  claim @is_for(old @places, old @levels)

  if level == @layers.size { return true }
  if origin + @layers[level].reaches[origin].explored < end {
    // It's taken out while it grows. Only finer levels are consulted meanwhile.
    var reach = replace(edit @layers[level].reaches[origin], Reach {})
    @explore(level, edit reach, origin, end)
    @layers[level].reaches[origin] = reach
  }

  @layers[level].reaches[origin].has(end)
}

// Returns the furthest place that any number of this level's sections can reach from the start.
pub fn Nesting.furthest(edit self, level: Size) -> Size {
  proved require level < @levels.size and @places.size > 0
  claim @is_for(old @places, old @levels)
  claim is_furthest(@places, @levels, level, result)

  for end in reverse 1..@layers[level].starts.size {
    if @can_reach(level, 0, end) { return end }
  }

  0
}

// Extends the reach of any number of sections as far as the place `last`.
fn Nesting.explore(edit self, level: Size, edit reach: Reach, origin: Size, last: Size) {
  proved require level < @levels.size and origin < last < @places.size
  proved require is_reach(reach, @places, @levels, level, Quota {}, origin)
  claim @is_for(old @places, old @levels)
  claim is_reach(reach, @places, @levels, level, Quota {}, origin)
    and origin + reach.explored >= last

  if origin + reach.explored >= last { return }
  if reach.explored == 0 { reach.add(origin) }
  for end in origin + reach.explored + 1..last + 1 {
    invariant lists_reach(reach.runs, @places, @levels, level, Quota {}, origin, end)

    proof finer_divides(@places, @levels, level, Quota {}, origin, end)

    // The search is only needed if the finer levels can get here, and one section can't.
    if not @can_reach(level + 1, origin, end) { continue }
    if @can_be_section(level, origin, end)
        or @has_section_from_heading(level, reach, end)
        or @has_section_to(level, reach, end) {
      reach.add(end)
    }
  }

  reach.explored = last - origin
}

// Says whether one more section leads to `end` from a heading that's been reached. It's only for
// speed. `has_section_to` would find a section too, but it tries the shortest first, which has the
// finer levels swept from a new origin for each end. One sweep from a heading serves every end up
// to the next heading.
fn Nesting.has_section_from_heading(edit self, level: Size, reach: Reach, end: Size) -> Bool {
  proved require level < @levels.size and end < @places.size and is_ascending(reach.runs)
  claim @is_for(old @places, old @levels)
  claim if result {
    any start in 0..end {
      has_place(reach.runs, start) and is_section(@places, @levels, level, start, end)
    }
  }

  // If no start is in doubt, there's no sweep to save.
  starts = @layers[level].starts[end]
  starts.first < min(starts.sure, starts.too_late)
    and is_heading(@places, starts.first)
    and reach.has(starts.first)
    and @can_be_section(level, starts.first, end)
}

// Says whether one more section leads to `end` from a place that's been reached. The shortest is
// tried first, since it takes the finer levels the least work.
fn Nesting.has_section_to(edit self, level: Size, reach: Reach, end: Size) -> Bool {
  proved require level < @levels.size and end < @places.size and is_ascending(reach.runs)
  claim @is_for(old @places, old @levels)
  claim result == any start in 0..end {
    has_place(reach.runs, start) and is_section(@places, @levels, level, start, end)
  }

  starts = @layers[level].starts[end]
  for at, run in reverse reach.runs {
    invariant every tried in at..reach.runs.size {
      every start in reach.runs[tried].start..reach.runs[tried].end {
        not is_section(@places, @levels, level, start, end)
      }
    }

    if run.end <= starts.first { break }
    for start in reverse max(run.start, starts.first)..min(run.end, starts.too_late) {
      invariant every later in start..run.end {
        not is_section(@places, @levels, level, later, end)
      }

      if @can_be_section(level, start, end) { return true }
    }
  }

  false
}

// Tries one section, then two, and so on, until the quota is met or no more sections fit.
fn Nesting.meets_quota(edit self, level: Size, origin: Size, end: Size) -> Bool {
  proved require level < @levels.size and origin < end < @places.size
  proved require not @layers[level].quota.is_free()
  claim result == reaches(@places, @levels, level, (old @layers)[level].quota, origin, end)
  claim @is_for(old @places, old @levels)

  quota = @layers[level].quota
  if quota.is_too_few(end - origin) { return false }

  // With no most, each row is for at least its number of sections, so the first is for any number.
  var rows = replace(edit @layers[level].counted[origin], [])
  if rows.is_empty() { rows.push(Reach {}) }
  if quota.most is none {
    @explore(level, edit rows[0], origin, end)
  } else {
    rows[0].stay_at(origin, end)
  }

  var is_met = false
  for done in 0..quota.depth() {
    invariant @is_for(old @places, old @levels)
      and are_rows(rows, @places, @levels, level, quota, origin)
    invariant done < rows.size and origin + rows[done].explored >= end
    invariant not is_met and every tried in max(quota.fewest, 1)..done + 1 {
      not reaches(@places, @levels, level, row_quota(quota, tried), origin, end)
    }

    count = done + 1
    if rows.size == count { rows.push(Reach {}) }
    @explore_after(
      level,
      rows[count - 1],
      edit rows[count],
      origin,
      end,
      proof_only(row_quota(quota, count)),
    )
    is_met = not quota.is_too_few(count) and rows[count].has(end)
    if is_met { break }
    if rows[count].runs.is_empty() {
      prove every more in count..quota.depth() + 1 {
        not reaches(@places, @levels, level, row_quota(quota, more), origin, end)
      } by {
        rows_stay_empty(@places, @levels, level, quota, count, more, origin, end)
      }

      break
    }
  }

  proof rows_decide(@places, @levels, level, quota, origin, end)
  @layers[level].counted[origin] = rows
  is_met
}

// Extends the reach of one section more than `earlier` has, as far as the place `last`.
fn Nesting.explore_after(
  edit self,
  level: Size,
  earlier: Reach,
  edit reach: Reach,
  origin: Size,
  last: Size,
  quota: ProofOnly<Quota>,
) {
  proved require level < @levels.size and origin < last < @places.size
  proved require quota.fewest > 0
    and quota.most != 0
    and is_reach(reach, @places, @levels, level, quota, origin)
  proved require is_reach(earlier, @places, @levels, level, quota.less(1), origin)
    and origin + earlier.explored >= last
  claim @is_for(old @places, old @levels)
  claim is_reach(reach, @places, @levels, level, quota, origin) and origin + reach.explored >= last

  if origin + reach.explored >= last { return }
  for end in origin + reach.explored + 1..last + 1 {
    if @has_section_to(level, earlier, end) { reach.add(end) }
  }

  reach.explored = last - origin
}

// Extends the reach of no sections as far as the place `last`.
fn Reach.stay_at(edit self, origin: Size, last: Size) {
  if @explored == 0 { @runs = [Run { start: origin, end: origin + 1 }] }
  @explored = max(@explored, last - origin)
}

// The place must come after all those that were added before.
fn Reach.add(edit self, place: Size) {
  proved require is_ascending(@runs) and every run in @runs { run.end <= place }
  claim is_ascending(@runs) and every run in @runs { run.end <= place + 1 }
  claim has_place(@runs, place)
  claim every other in 0..place { has_place(@runs, other) == has_place(old @runs, other) }

  if edit @runs.last() is some(run) and run.end == place {
    run.end += 1
  } else {
    @runs.push(Run { start: place, end: place + 1 })
  }
}

fn Reach.has(self, place: Size) -> Bool {
  proved require is_ascending(@runs)
  claim result == has_place(@runs, place)

  // It's nearly always asked about a place in the last run.
  if @runs.last() is some(last) and last.start <= place { return place < last.end }
  @runs.get(@runs.partition_point(run => run.end <= place)) is some(run) and run.start <= place
}

pub spec fn Nesting.is_for(self, places: [Place], levels: [Level]) -> Bool {
  identical(@places, places) and identical(@levels, levels)
}

pub spec fn is_furthest(places: [Place], levels: [Level], level: Int, end: Int) -> Bool {
  0 <= end < places.size
    and reaches(places, levels, level, Quota {}, 0, end)
    and every later in end + 1..places.size {
      not reaches(places, levels, level, Quota {}, 0, later)
    }
}
