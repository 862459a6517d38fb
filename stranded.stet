// Finds the blank units that can't share a section with a nonblank one. That goes by ranges of
// units and not by places, since forbidden breaks play no part.

part proofs/stranded

import ./limits { Level }
import ./obstructions { Obstruction }
import ./rules { Input, names_stranded_blanks }

// Item i of `is_heading` is for the gap after unit i.
pub data Units { sizes: [Size], is_blank: [Bool], is_heading: [Bool] }

// Blames the earliest run of stranded blanks, at the coarsest level that they defeat. If all the
// units are blank, none is more to blame than another.
pub fn Units.blame_blanks(self, levels: [Level], input: ProofOnly<Input>) -> Obstruction? {
  proved require @describes(input)
  claim if result is some(found) { names_stranded_blanks(found, input, levels) }
  claim if result is none {
    every level in levels { not input.strands_blanks(level) }
  }

  if not @is_blank.has(false) { return none }
  for level, limits in levels {
    if limits.min_sections <= 1 { continue }
    is_stranded = @list_stranded(limits, input)
    start = is_stranded.find(true) else continue
    end = start + (is_stranded[start..].find(false) else is_stranded.size - start)
    return Obstruction { cause: :only_blanks, level, start, end, size: size_of(@sizes, start, end) }
  }

  none
}

// Where it's called, proving that this sum can't overflow would take a minute.
fn size_of(sizes: [Size], start: Size, end: Size) -> Int {
  proved require start <= end <= sizes.size and sizes.sum() <= Int.max_value()
  claim result == sizes[start..end].sum()
  claim never panics

  sizes[start..end].sum()
}

// Looks back from each unit, and then ahead. `span` is the size of the units from the nearest
// nonblank one to this one, or none if a heading or the input's edge comes first.
fn Units.list_stranded(self, level: Level, input: ProofOnly<Input>) -> List<Bool> {
  proved require @describes(input)
  claim result.size == @sizes.size
  claim every unit, found in result { found == input.is_stranded(level, unit) }

  var is_stranded = copy @is_blank
  var span: Int? = none
  for unit, size in @sizes {
    // No smaller range that ends here holds a nonblank unit.
    invariant is_span_before(span, unit, input)
    invariant every at, found in is_stranded {
      found == (@is_blank[at] and not (at < unit and joins_earlier(at, level, input)))
    }

    proof span_before_grows(span, unit, level, input)
    if @is_heading.get(unit - 1) == true { span = none }
    span = if @is_blank[unit] { span.map(total => total + size) } else { size }
    if span is some(total) and not level.is_too_large(total) { is_stranded[unit] = false }
  }

  span = none
  for unit, size in reverse @sizes {
    // No smaller range that starts here holds a nonblank unit.
    invariant is_span_after(span, unit, input)
    invariant every at, found in is_stranded {
      found
        == (@is_blank[at]
          and not joins_earlier(at, level, input)
          and not (at >= unit and joins_later(at, level, input)))
    }

    proof span_after_grows(span, unit, level, input)
    if @is_heading.get(unit) == true { span = none }
    span = if @is_blank[unit] { span.map(total => total + size) } else { size }
    if span is some(total) and not level.is_too_large(total) { is_stranded[unit] = false }
  }

  prove every unit, found in is_stranded { found == input.is_stranded(level, unit) } by {
    one_side_is_enough(unit, level, input)
  }

  is_stranded
}

pub spec fn Units.describes(self, input: Input) -> Bool {
  @sizes == input.sizes
    and @is_blank == input.is_blank
    and is_sized(input)
    and @is_heading.size == @sizes.size - 1
    and every gap, is_heading in @is_heading { is_heading == input.headings.has(gap + 1) }
}

spec fn is_sized(input: Input) -> Bool {
  input.is_blank.size == input.sizes.size and input.sizes.sum() <= Int.max_value()
}
