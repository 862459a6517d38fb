// Says what can be wrong with an input, and checks its sizes and options.

part of sections

// A case's number is the index of the level or the unit that's at fault, or the break or the
// heading itself.
pub type InvalidInput =
  | no_levels
  | zero_window
  | min_above_max(Size)
  | threshold_out_of_range(Size)
  | break_out_of_range(Int)
  | total_size_overflows
  | negative_count(Size)
  | different_length(Size)
  | not_finite(Size)
  | fewest_below_one(Size)
  | most_below_fewest(Size)
  | heading_out_of_range(Int)
  | forbidden_heading(Size)

pub InvalidInput is Shown {
  fn text(self) -> Text {
    match self {
      :no_levels => "there has to be at least one level"
      :zero_window => "the window has to be at least 1"
      :min_above_max(level) => "level {level} has a minimum size above its maximum"
      :threshold_out_of_range(level) => "level {level} has a threshold that isn't from 0 to 2"
      :break_out_of_range(unit) => "forbidden break {unit} is outside the input"
      :total_size_overflows => "the units' total size doesn't fit in an Int"
      :negative_count(unit) => "unit {unit} has a negative count"
      :different_length(unit) => "unit {unit} has a vector of a different length than the first"
      :not_finite(unit) => "unit {unit} has a number that isn't finite"
      :fewest_below_one(level) => "level {level} has a minimum number of sections below 1"
      :most_below_fewest(level) =>
        "level {level} has a maximum number of sections below its minimum"
      :heading_out_of_range(unit) => "heading {unit} is outside the input"
      :forbidden_heading(unit) => "heading {unit} is at a forbidden break"
    }
  }
}

fn check(sizes: [Size], options: Options) {
  claim succeeds == is_valid(sizes, options)
  claim if fails InvalidInput(fault) { is_fault(fault, sizes, options) }

  if options.levels.is_empty() { fail InvalidInput.no_levels }
  if options.window == 0 { fail InvalidInput.zero_window }
  for index, level in options.levels {
    if level.is_too_large(level.min_size) { fail InvalidInput.min_above_max(index) }
    if not (0.0 <= level.threshold <= 2.0) { fail InvalidInput.threshold_out_of_range(index) }
    if level.min_sections < 1 { fail InvalidInput.fewest_below_one(index) }
    if level.max_sections is some(most) and most < level.min_sections {
      fail InvalidInput.most_below_fewest(index)
    }
  }

  // The input's two ends aren't breaks, so it does no harm to forbid them.
  for unit in options.forbidden_breaks {
    if unit < 0 or unit > sizes.size { fail InvalidInput.break_out_of_range(unit) }
  }

  check_headings(sizes.size, options)

  var total = 0
  for size in sizes {
    total = total.checked_add(size) else fail InvalidInput.total_size_overflows
  }
}

fn check_headings(unit_count: Size, options: Options) {
  for unit in options.headings {
    if unit < 0 or unit > unit_count { fail InvalidInput.heading_out_of_range(unit) }
  }

  // No outline could both break at a unit and avoid it.
  headings = Set.of(options.headings)
  for unit in options.forbidden_breaks {
    if 0 < unit < unit_count and headings.has(unit) { fail InvalidInput.forbidden_heading(unit) }
  }
}
