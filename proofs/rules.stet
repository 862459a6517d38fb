// Lemmas about sections that pass `divides`.

part of rules

pub proof fn all_but_last_divide(
  found: [Section],
  start: Int,
  end: Int,
  input: Input,
  levels: [Level],
  level: Int,
) {
  require found.size > 0 and divides(found, start, end, input, levels, level)

  spec cut = found[found.size - 1].start
  claim divides(found[..found.size - 1], start, cut, input, levels, level)
  claim start <= cut < end and (start == cut) == (found.size == 1)
}

// `can_reach` overlooks no sections that would keep the rules.
pub proof fn no_division_is_overlooked(
  found: [Section],
  start: Int,
  end: Int,
  input: Input,
  levels: [Level],
  level: Int,
  quota: Quota,
) {
  require divides(found, start, end, input, levels, level) and quota.allows(found.size)
  claim can_reach(start, end, input, levels, level, quota)
  decreases (max(levels.size - level, 0), found.size)

  if found.last() is some(last) {
    (rest, finer) = (found[..found.size - 1], quota_at(levels, level + 1))
    no_division_is_overlooked(rest, start, last.start, input, levels, level, quota.less(1))
    no_division_is_overlooked(last.children, last.start, end, input, levels, level + 1, finer)
  }
}

proof fn children_divide(
  found: [Section],
  start: Int,
  end: Int,
  input: Input,
  levels: [Level],
  level: Int,
) {
  require level >= 0 and divides(found, start, end, input, levels, level)
  claim divides(found.flat_map(section => section.children), start, end, input, levels, level + 1)

  if found.last() is some(last) {
    rest = found[..found.size - 1]
    children_divide(rest, start, last.start, input, levels, level)
  }
}

pub proof fn descendants_divide(found: [Section], input: Input, levels: [Level], level: Int) {
  require level >= 0
  claim if divides(found, 0, input.sizes.size, input, levels, 0) {
    is_level(descend(found, level), input, levels, level)
  }

  if not divides(found, 0, input.sizes.size, input, levels, 0) { return }
  if level > 0 {
    descendants_divide(found, input, levels, level - 1)
    children_divide(descend(found, level - 1), 0, input.sizes.size, input, levels, level - 1)
  }

  if level < levels.size {
    prove every unit in 0..input.sizes.size {
      descend(found, level).count(section => section.start <= unit < section.end) == 1
    } by {
      each_unit_once(descend(found, level), 0, input.sizes.size, unit)
    }
  }
}
