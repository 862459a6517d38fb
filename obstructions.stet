// The failure that says why no division meets the limits. blame.stet finds it.

// For `leftover`, `no_break_fits` and `levels_conflict`, the level's sections can cover the units
// before `start`, and no division of them gets any further. The units in the way then stop at the
// next heading, if not before. Only the last two causes involve counts.
pub type Cause =
  | unbreakable      // One unit, or a run whose breaks are all forbidden, is over the maximum.
  | input_too_small  // The whole input is under the minimum.
  | leftover         // What's left before the next heading or the end is under the minimum.
  | no_break_fits    // One break comes before the minimum, and the next is past the maximum.
  | levels_conflict  // The level's own limits can be met, but not along with the finer levels'.
  | section_count    // The sizes can be met, but not along with this level's counts and finer ones.
  | only_blanks      // Each section needs a nonblank unit, and these blanks are cut off from any.

// The units from `start` up to but not including `end` are in the way, and `size` is their total.
// `level` is the index of the level whose limits they defeat.
pub data Obstruction {
  cause: Cause,
  level: Size,
  start: Size,
  end: Size,
  size: Int,
  // If the coarsest level's counts are the cause, the nearest numbers below its minimum and above
  // its maximum that would work, if exactly that many were asked for.
  nearest_below: Size? = none,
  nearest_above: Size? = none,
}

pub Obstruction is Shown {
  fn text(self) -> Text {
    reason = match @cause {
      :unbreakable => "are over the maximum, and have no allowed break"
      :input_too_small => "are the whole input, and are under the minimum"
      :leftover => "are left over, and are under the minimum"
      :no_break_fits => "have no allowed break between the minimum and the maximum"
      :levels_conflict => "don't start with a section that also suits the finer levels"
      :section_count => "can't be divided to give the number of sections that was asked for"
      :only_blanks => "are blank, and can't share a section with a nonblank unit"
    }

    offer = match (@nearest_below, @nearest_above) {
      (some(below), some(above)) => "; exactly {below} or exactly {above} would work"
      (some(count), none) | (none, some(count)) => "; exactly {count} would work"
      (none, none) => ""
    }

    "no division meets the limits of level {@level}: units {@start}..{@end} (size {@size}) {reason}{offer}"
  }
}
