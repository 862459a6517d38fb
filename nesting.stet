// Works out which stretches can be divided at a level and at all the finer ones, so that a coarse
// break is never chosen if it would leave a section that can't be divided further.
//
// There's a stretch for every pair of places, and few of them are ever asked about. So the answers
// are found on demand, by sweeping forward from a stretch's start, and are kept.

import ./places { Level, Place }

// The places from `start` up to but not including `end`.
data Run { start: Size, end: Size }

// The places that whole sections can reach from one origin, among the first `explored` after it.
// Nearly all are usually reached, so runs take far less memory than a flag for each.
data Reach { explored: Size = 0, runs: List<Run> = [] }

data Layer {
  // For each place, where a section that ends there may start, going by this level's limits alone.
  starts: List<Run>,
  // For each place as an origin.
  reaches: List<Reach>,
}

pub type Nesting { layers: List<Layer> }

// The levels go from coarsest to finest.
pub fn Nesting.new(places: [Place], levels: [Level]) -> Nesting {
  Nesting {
    layers: levels.map(level => Layer {
      starts: List.filled_by(places.size, end => starts_for(places, level, end)),
      reaches: List.filled(places.size, Reach {}),
    }),
  }
}

fn starts_for(places: [Place], level: Level, end: Size) -> Run {
  offset = places[end].offset
  Run {
    start: places[..end].partition_point(place => level.is_too_large(offset - place.offset)),
    end: places[..end].partition_point(place => not level.is_too_small(offset - place.offset)),
  }
}

// Says whether the units between two places can be divided into sections of this level, each of
// which can be divided at the next, and so on. Past the finest level, nothing is left to do.
pub fn Nesting.can_divide(edit self, level: Size, origin: Size, end: Size) -> Bool {
  require origin < end
  claim terminates

  if level == @layers.size { return true }

  // allow(deep-input): it goes one step down for each level, however long the input is.
  if origin + @layers[level].reaches[origin].explored < end { @explore(level, origin, end) }
  @layers[level].reaches[origin].has(end)
}

// Extends an origin's reach as far as the place `last`.
fn Nesting.explore(edit self, level: Size, origin: Size, last: Size) {
  // It's taken out while it grows. Only finer levels are consulted meanwhile.
  var reach = replace(edit @layers[level].reaches[origin], Reach {})
  if reach.explored == 0 { reach.add(origin) }
  for end in origin + reach.explored + 1..last + 1 {
    // The first test only saves time, where the finer levels can't end at this place at all.
    if @can_divide(level + 1, origin, end) and @has_section_to(level, reach, end) { reach.add(end) }
  }

  reach.explored = last - origin
  @layers[level].reaches[origin] = reach
}

// Says whether one more section leads to `end` from a place that's been reached. The shortest is
// tried first, since it takes the finer levels the least work.
fn Nesting.has_section_to(edit self, level: Size, reach: Reach, end: Size) -> Bool {
  starts = @layers[level].starts[end]
  for run in reverse reach.runs {
    if run.end <= starts.start { break }
    for start in reverse max(run.start, starts.start)..min(run.end, starts.end) {
      if @can_divide(level + 1, start, end) { return true }
    }
  }

  false
}

// The place must come after all those that were added before.
fn Reach.add(edit self, place: Size) {
  if edit @runs.last() is some(run) and run.end == place {
    run.end += 1
  } else {
    @runs.push(Run { start: place, end: place + 1 })
  }
}

fn Reach.has(self, place: Size) -> Bool {
  @runs.get(@runs.partition_point(run => run.end <= place)) is some(run) and run.start <= place
}

// Returns the furthest place that sections of this level can reach from the start of the input.
pub fn Nesting.furthest(edit self, level: Size) -> Size {
  for end in reverse 1..@layers[level].starts.size {
    if @can_divide(level, 0, end) { return end }
  }

  0
}
