// Gathers all that's known of each unit, apart from its features, in one list.

import ./rules { Input }

// What the caller said about the break before a unit.
pub type Break = allowed | forbidden | heading

pub data Unit { size: Size, is_blank: Bool, break_before: Break = :allowed }

// The input's two ends aren't breaks, so a forbidden break or a heading there does nothing.
pub fn list_units(
  sizes: [Size],
  is_blank: [Bool],
  forbidden: [Int],
  headings: [Int],
) -> List<Unit> {
  proved require is_blank.size == sizes.size and sizes.sum() <= Int.max_value()
  proved require every at in 1..sizes.size { not (forbidden.has(at) and headings.has(at)) }
  claim are_units_of(result, Input { sizes, is_blank, forbidden, headings })

  var units = List.filled_by(sizes.size, at => Unit { size: sizes[at], is_blank: is_blank[at] })
  mark_breaks(edit units, forbidden, :forbidden)
  mark_breaks(edit units, headings, :heading)
  units
}

fn mark_breaks(edit units: [Unit], numbers: [Int], kind: Break) {
  claim every at, unit in old units {
    units[at] == if at > 0 and numbers.has(at) { Unit { ..unit, break_before: kind } } else { unit }
  }

  for at in numbers {
    if 0 < at < units.size { units[at].break_before = kind }
  }
}

// Returns the numbers of the nonblank units in a range.
pub fn list_nonblank(units: [Unit], start: Size, end: Size) -> List<Size> {
  require start <= end <= units.size
  claim result.size == units[start..end].count(unit => not unit.is_blank)
  claim every at in result { start <= at < end }

  var nonblank = List<Size>()
  for at in start..end {
    if not units[at].is_blank { nonblank.push(at) }
  }

  nonblank
}

// Whether the units agree with the caller's input, and their total size fits in an Int.
pub spec fn are_units_of(units: [Unit], input: Input) -> Bool {
  input.sizes.size == units.size
    and input.is_blank.size == units.size
    and input.sizes.sum() <= Int.max_value()
    and every at, unit in units {
      unit.size == input.sizes[at]
        and unit.is_blank == input.is_blank[at]
        and (unit.break_before is :forbidden) == (at > 0 and input.forbidden.has(at))
        and (unit.break_before is :heading) == (at > 0 and input.headings.has(at))
    }
}
