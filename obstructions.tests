test "an obstruction reads as a sentence" {
  found = Obstruction { cause: :unbreakable, level: 1, start: 4, end: 6, size: 90 }
  expect "{found}"
    == "no division meets the limits of level 1: units 4..6 (size 90) are over the maximum, and have no allowed break"
}

// Returns the part of the sentence that follows the units.
fn reason(cause: Cause) -> Text {
  found = Obstruction { cause, level: 0, start: 0, end: 1, size: 1 }
  "{found}".cut_text(") ").1 else panic("the size is in parentheses")
}

test reason {
  :input_too_small => "are the whole input, and are under the minimum"
  :leftover        => "are left over, and are under the minimum"
  :no_break_fits   => "have no allowed break between the minimum and the maximum"
  :levels_conflict => "don't start with a section that also suits the finer levels"
  :section_count   => "can't be divided to give the number of sections that was asked for"
}

// Returns the part of the sentence that follows the reason.
fn offer(below: Size?, above: Size?) -> Text {
  found = Obstruction {
    cause: :section_count,
    level: 0,
    start: 0,
    end: 9,
    size: 9,
    nearest_below: below,
    nearest_above: above,
  }

  "{found}".cut_text("asked for").1 else panic("the reason is about counts")
}

test offer {
  2, none => "; exactly 2 would work"
  none, 4 => "; exactly 4 would work"
  2, 4    => "; exactly 2 or exactly 4 would work"
}
