// What the package promises of its sections, in terms of the caller's own input. Only claims use
// these definitions.

import ./outline { Section }
import ./places { Level }

// The units' sizes, and the forbidden breaks.
pub spec data Input { sizes: List<Size>, forbidden: List<Int> }

// The totals over some breaks. Gain is their strength less the level's threshold.
pub spec data Rank { gain: Int = 0, break_count: Int = 0, similarity: Int = 0 }

// More gain wins, then fewer breaks, and then less similarity across them.
pub spec fn Rank.beats(self, other: Rank) -> Bool {
  if @gain != other.gain { return @gain > other.gain }
  if @break_count != other.break_count { return @break_count < other.break_count }
  @similarity < other.similarity
}

// Whether `found` divides the units from `start` to `end` at this level, and so on down.
pub spec fn divides(
  found: [Section],
  start: Int,
  end: Int,
  input: Input,
  levels: [Level],
  level: Int,
) -> Bool {
  decreases max(levels.size - level, 0)

  if level < 0 or level >= levels.size { return found.size == 0 }
  covers(found, start, end) and every section in found {
    is_sound(section, input, levels[level])
      and divides(section.children, section.start, section.end, input, levels, level + 1)
  }
}

// Whether each section starts where the one before it ends, all the way from `start` to `end`.
pub spec fn covers(found: [Section], start: Int, end: Int) -> Bool {
  if found.size == 0 { return start == end }
  found[0].start == start
    and found[found.size - 1].end == end
    and every at in 1..found.size { found[at].start == found[at - 1].end }
}

pub spec fn is_sound(section: Section, input: Input, level: Level) -> Bool {
  section.start <= section.representative < section.end <= input.sizes.size
    and (section.start == 0 or not input.forbidden.has(section.start))
    and section.size == input.sizes[section.start..section.end].sum()
    and level.min_size <= section.size <= (level.max_size else section.size)
}

// Sections that pass `divides` never lose a unit, repeat one, or take one from outside their
// parent.
pub proof fn each_unit_once(found: [Section], start: Int, end: Int, unit: Int) {
  require covers(found, start, end), every section in found { section.start < section.end }
  claim start <= end
  claim found.count(section => section.start <= unit < section.end)
    == if start <= unit < end { 1 } else { 0 }

  if found.last() is some(last) {
    each_unit_once(found[..found.size - 1], start, last.start, unit)
  }
}
