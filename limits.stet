// The limits that a caller sets at each depth of nesting.

import ./quota { Quota }

// One level of nesting, such as chapters or paragraphs.
pub data Level {
  // A section's size is the total of its units' sizes. Both limits are inclusive.
  min_size: Size = 0,
  max_size: Size? = none,
  // What a break costs, from 0 to 2. One that's no stronger is only made at a heading, or for the
  // sake of the sizes and counts.
  threshold: F64 = 0.1,
  // How many sections the whole input has, or at a finer level, how many children each section
  // above has. Both limits are inclusive. If the minimum is above 1, each needs a nonblank unit.
  min_sections: Int = 1,
  max_sections: Int? = none,
}

pub fn Level.is_too_small(self, size: Int) -> Bool { size < @min_size }

pub fn Level.is_too_large(self, size: Int) -> Bool { @max_size is some(limit) and size > limit }

// Any units make at least one section, so a fewest of 1 needs no counting.
pub fn quota_of(level: Level) -> Quota {
  Quota {
    fewest: if level.min_sections > 1 { level.min_sections } else { 0 },
    most: if level.max_sections is some(limit) { max(limit, 0) } else { none },
  }
}

pub spec fn quota_at(levels: [Level], level: Int) -> Quota {
  if 0 <= level < levels.size { quota_of(levels[level]) } else { Quota {} }
}
