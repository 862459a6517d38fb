// What the tests here share with the scripts in test/, which can't import a .tests file.

import sections { InvalidInput, Level, Obstruction, Outline }

pub fn exactly(count: Int, min_size: Size = 0, max_size: Size? = none) -> Level {
  Level { min_size, max_size, min_sections: count, max_sections: count }
}

pub fn starts(found: Outline, level: Size = 0) -> List<Int> {
  found.at_level(level).map(section => section.start)
}

pub fn ranges(found: Outline, level: Size = 0) -> List<(Int, Int)> {
  found.at_level(level).map(section => (section.start, section.end))
}

pub fn similarities(found: Outline) -> List<F64> { found.gaps.map(gap => gap.similarity) }

// Lists the gaps whose strength isn't 0, each with that strength.
pub fn strengths(found: Outline) -> List<(Int, F64)> {
  found.gaps.filter(gap => gap.strength != 0.0).map(gap => (gap.unit, gap.strength))
}

// Returns the obstruction that a call has to fail with.
pub fn refusal(call: fn() -> Outline fails InvalidInput | Obstruction) -> Obstruction {
  _ = call() catch Obstruction(found) { return found }
  panic("the call wasn't refused")
}

// A script's stand-in for `expect`.
pub fn check(holds: Bool, fault: Str) {
  if not holds { panic("{fault}") }
}
