// Why a refusal rules out every outline.

part of sections

proof fn no_outline_is_overlooked(sizes: [Size], is_blank: [Bool], options: Options) {
  require sizes.size > 0

  spec input = input_of(sizes, is_blank, options)
  spec quota = limits.quota_at(options.levels, 0)
  claim every other: Outline {
    if is_outline(other, sizes, is_blank, options) { rules.has_division(input, options.levels) }
  } by {
    rules.no_division_is_overlooked(other.sections, 0, sizes.size, input, options.levels, 0, quota)
  }
}
