// What an outline is made of.

// The scores of the gap before one unit. A forbidden break has no strength.
pub data Gap { unit: Size, similarity: F64, unsmoothed_similarity: F64, strength: F64 }

// The units from `start` up to but not including `end`.
pub data Section {
  start: Size,
  end: Size,
  size: Int,
  // The unit that's most like the section as a whole.
  representative: Size,
  // The strength of the gap at `start`, which may be 0. It's none at the input's start.
  strength: F64?,
  // The next level's sections. There's one if it makes no break here, and none at the finest level.
  children: List<Section>,
}
