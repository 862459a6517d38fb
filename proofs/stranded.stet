// Why the nearest nonblank unit on each side decides whether a blank is stranded.

part of stranded

spec fn joins_earlier(unit: Int, level: Level, input: Input) -> Bool {
  any start in 0..unit + 1 { input.holds_nonblank(level, start, unit + 1) }
}

spec fn joins_later(unit: Int, level: Level, input: Input) -> Bool {
  any end in unit + 1..input.sizes.size + 1 { input.holds_nonblank(level, unit, end) }
}

// These two say whether `span` is the size of the smallest range with this end or start that holds
// a nonblank unit and runs across no heading.
spec fn is_span_before(span: Int?, end: Int, input: Input) -> Bool {
  (span is none or any start in 0..end {
    input.holds_nonblank(Level {}, start, end) and span == input.size(start, end)
  })
    and every start in 0..end {
      if input.holds_nonblank(Level {}, start, end) {
        span is some(total) and total <= input.size(start, end)
      }
    }
}

spec fn is_span_after(span: Int?, start: Int, input: Input) -> Bool {
  (span is none or any end in start + 1..input.sizes.size + 1 {
    input.holds_nonblank(Level {}, start, end) and span == input.size(start, end)
  })
    and every end in start + 1..input.sizes.size + 1 {
      if input.holds_nonblank(Level {}, start, end) {
        span is some(total) and total <= input.size(start, end)
      }
    }
}

// The span once it takes in one more unit, which it meets at `edge`.
spec fn grown(span: Int?, unit: Int, edge: Int, input: Input) -> Int? {
  size = input.size(unit, unit + 1)
  if input.is_blank.get(unit) == false { return size }
  if span is some(total) and not input.headings.has(edge) { total + size } else { none }
}

proof fn span_before_grows(span: Int?, unit: Int, level: Level, input: Input) {
  require is_sized(input) and 0 <= unit < input.sizes.size and is_span_before(span, unit, input)

  spec next = grown(span, unit, unit, input)
  claim is_span_before(next, unit + 1, input) and (next else 0) <= Int.max_value()
  claim joins_earlier(unit, level, input)
    == (next is some(total) and total <= (level.max_size else total))
}

proof fn span_after_grows(span: Int?, unit: Int, level: Level, input: Input) {
  require is_sized(input) and 0 <= unit < input.sizes.size and is_span_after(span, unit + 1, input)

  spec next = grown(span, unit, unit + 1, input)
  claim is_span_after(next, unit, input) and (next else 0) <= Int.max_value()
  claim joins_later(unit, level, input)
    == (next is some(total) and total <= (level.max_size else total))
}

// A range that holds a nonblank unit still does if it's cut short on the other side of this one.
proof fn one_side_is_enough(unit: Int, level: Level, input: Input) {
  require is_sized(input) and 0 <= unit < input.sizes.size
  claim input.is_stranded(level, unit)
    == (input.is_blank[unit]
      and not joins_earlier(unit, level, input)
      and not joins_later(unit, level, input))
}

spec fn is_sized(input: Input) -> Bool {
  input.is_blank.size == input.sizes.size and input.sizes.sum() <= Int.max_value()
}
