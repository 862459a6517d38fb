// Finds the blank units that can't share a section with a nonblank one. That goes by ranges of
// units and not by places, since forbidden breaks play no part.

part proofs/stranded

import ./limits { Level }
import ./obstructions { Obstruction }
import ./rules { Input, names_stranded_blanks }
import ./units { Break, Unit, are_units_of }

// Blames the earliest run of stranded blanks, at the coarsest level that they defeat. If all the
// units are blank, none is more to blame than another.
pub fn blame_blanks(units: [Unit], levels: [Level], input: ProofOnly<Input>) -> Obstruction? {
  proved require are_units_of(units, input)
  claim if result is some(found) { names_stranded_blanks(found, input, levels) }
  claim if result is none {
    every level in levels { not input.strands_blanks(level) }
  }

  if units.all(unit => unit.is_blank) { return none }
  for level, limits in levels {
    if limits.min_sections <= 1 { continue }
    is_stranded = list_stranded(units, limits, input)
    start = is_stranded.find(true) else continue
    end = start + (is_stranded[start..].find(false) else is_stranded.size - start)
    return Obstruction {
      cause: :only_blanks,
      level,
      start,
      end,
      size: size_of(units, start, end, input),
    }
  }

  none
}

// Where it's called, proving that this sum can't overflow would take a minute.
fn size_of(units: [Unit], start: Size, end: Size, input: ProofOnly<Input>) -> Int {
  proved require start <= end <= units.size and are_units_of(units, input)
  claim result == input.size(start, end)
  claim never panics

  var total = 0
  for at in start..end {
    invariant total == input.size(start, at)

    total += units[at].size
  }

  total
}

// Looks back from each unit for a nonblank one that it can join, and then looks ahead.
fn list_stranded(units: [Unit], level: Level, input: ProofOnly<Input>) -> List<Bool> {
  proved require are_units_of(units, input)
  claim result.size == units.size
  claim every unit, found in result { found == input.is_stranded(level, unit) }

  var is_stranded = units.map(unit => unit.is_blank)
  var span: Int? = none
  for unit in 0..units.size {
    // No smaller range that ends here holds a nonblank unit.
    invariant is_span_before(span, unit, input)
    invariant every at, found in is_stranded {
      found == (units[at].is_blank and not (at < unit and joins_earlier(at, level, input)))
    }

    proof span_before_grows(span, unit, level, input)
    span = extend_span(span, units[unit].break_before, units[unit])
    if can_join(span, level) { is_stranded[unit] = false }
  }

  span = none
  for unit in reverse 0..units.size {
    // No smaller range that starts here holds a nonblank unit.
    invariant is_span_after(span, unit, input)
    invariant every at, found in is_stranded {
      found
        == (units[at].is_blank
          and not joins_earlier(at, level, input)
          and not (at >= unit and joins_later(at, level, input)))
    }

    proof span_after_grows(span, unit, level, input)
    span = extend_span(span, units.get(unit + 1)?.break_before, units[unit])
    if can_join(span, level) { is_stranded[unit] = false }
  }

  prove every unit, found in is_stranded { found == input.is_stranded(level, unit) } by {
    one_side_is_enough(unit, level, input)
  }

  is_stranded
}

// Takes one step in either direction, across a break and onto a unit. A span is the size of the
// units from the nearest nonblank one to this one, or none if a heading or the input's edge comes
// first.
fn extend_span(span: Int?, crossed: Break?, unit: Unit) -> Int? {
  if not unit.is_blank { return unit.size }
  if crossed == :heading { return none }
  span.map(total => total + unit.size)
}

fn can_join(span: Int?, level: Level) -> Bool {
  span is some(total) and not level.is_too_large(total)
}
