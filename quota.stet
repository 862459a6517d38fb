// How many sections a stretch may be divided into.

pub type Count = Int where it >= 0

// Both limits are inclusive. The default allows any number.
pub data Quota { fewest: Count = 0, most: Count? = none }

pub fn Quota.exactly(count: Count) -> Quota { Quota { fewest: count, most: count } }

pub fn Quota.is_free(self) -> Bool { @fewest == 0 and @most is none }

pub fn Quota.is_too_few(self, count: Int) -> Bool { count < @fewest }

pub fn Quota.is_too_many(self, count: Int) -> Bool { @most is some(limit) and count > limit }

// Returns what's left for the other sections, once this many are made.
pub fn Quota.less(self, made: Count) -> Quota {
  Quota {
    fewest: max(@fewest - made, 0),
    most: if @most is some(limit) { max(limit - made, 0) } else { none },
  }
}

// Returns how far sections have to be counted. What's left after that allows none, or any number.
pub fn Quota.depth(self) -> Count { @most else @fewest }

pub spec fn Quota.allows(self, count: Int) -> Bool { @fewest <= count <= (@most else count) }

// Whether each limit is at least as strict as the other quota's.
pub spec fn Quota.is_within(self, wide: Quota) -> Bool {
  wide.fewest <= @fewest and if wide.most is some(limit) { @most is some(own) and own <= limit }
}
