// What `climbs` knows of its stack, as it walks along the curve.

part of valleys

spec data Walk { curve: List<Int>, may_dip: List<Bool>, passes_equal: Bool }

// Whether a walk to the left from `at` gets as far as `start`.
spec fn Walk.reaches(self, start: Int, at: Int) -> Bool {
  0 <= start <= at < @curve.size and @may_dip.size == @curve.size and every other in start..at {
    not @may_dip[other]
      or @curve[other] > @curve[at]
      or (@passes_equal and @curve[other] == @curve[at])
  }
}

// Whether it does, and this is the highest point on the way.
spec fn Walk.is_summit(self, start: Int, at: Int, summit: Int) -> Bool {
  @reaches(start, at)
    and (every other in start..at + 1 { @curve[other] <= summit })
    and any other in start..at + 1 { @curve[other] == summit }
}

// Whether that walk climbs this far before it stops.
spec fn Walk.climbs(self, at: Int, climb: Int) -> Bool {
  0 <= at < @curve.size
    and @may_dip.size == @curve.size
    and if @may_dip[at] {
      any start in 0..at + 1 {
        @is_summit(start, at, @curve[at] + climb) and not @reaches(start - 1, at)
      }
    } else {
      climb == 0
    }
}

// Each floor stands for the points since the one before it.
spec fn Walk.are_floors(self, floors: [Floor]) -> Bool {
  every index, floor in floors {
    @is_summit(start_after(floors[..index]), floor.at, floor.summit) and @may_dip[floor.at]
  }
}

spec fn start_after(floors: [Floor]) -> Int {
  if floors.size == 0 { 0 } else { floors[floors.size - 1].at + 1 }
}

proof fn right_climb_is_rise(curve: [Int], may_dip: [Bool], at: Int, climb: Int) {
  require may_dip.size == curve.size and 0 <= at < curve.size and may_dip[at]

  spec back = Walk { curve: curve.reversed(), may_dip: may_dip.reversed(), passes_equal: true }

  spec last = curve.size - 1

  require back.climbs(last - at, climb)

  claim rises(curve, may_dip, at, at, curve.size, climb)
  claim not rises(curve, may_dip, at, at, curve.size, climb + 1)
}
