// Builds the tree of sections, from the coarsest level down.

part proofs/outline

import ./blame { find_obstruction, has_valid_counts }
import ./breaks {
  Search, path_has_its_count, path_has_sections, rank_follows_best_start, rank_is_highest,
  rank_starts_at_zero,
}
import ./features { Features, Representer }
import ./limits { Level, quota_at, quota_of }
import ./nesting { Nesting }
import ./obstructions { Obstruction }
import ./places {
  Place, blanks_agree, describes, divisions_agree, edge_is_place, headings_agree, is_divisible,
  is_scored_by, list_places, place_of, size_between,
}
import ./quota { Quota }
import ./results { Gap, Section }
import ./rules {
  Input, all_but_last_divide, covers, divides, has_count, has_division, has_strengths, is_as_good,
  is_in_the_way, is_strongest, keeps_rules, no_division_is_overlooked, rank,
}
import ./units { Unit, are_units_of }

// Returns the coarsest level's sections, or fails with what's in the way.
pub fn build(
  units: [Unit],
  gaps: [Gap],
  levels: [Level],
  features: Features,
  input: ProofOnly<Input>,
) -> List<Section> fails Obstruction {
  proved require are_units_of(units, input) and has_valid_counts(levels)
  proved require features.unit_count() == units.size and gaps.size == units.size - 1
  claim succeeds == has_division(input, levels)
  claim if succeeds {
    divides(result, 0, input.sizes.size, input, levels, 0)
      and has_count(result, levels, 0)
      and is_strongest(result, 0, input.sizes.size, input, gaps, levels, 0)
      and has_strengths(result, gaps)
  }

  claim if fails Obstruction(found) { is_in_the_way(found, input, levels) }

  places = list_places(units, gaps, input)
  proof divisions_agree(places, input, levels, 0, quota_at(levels, 0), 0, places.size - 1)
  coarsest_sections(places, gaps, levels, Representer.new(features, units), input)
    else fail find_obstruction(places, units, levels, input)
}

// It's a function of its own so that the search's memory is freed before a failure is explained.
fn coarsest_sections(
  places: [Place],
  gaps: [Gap],
  levels: [Level],
  take representer: Representer,
  input: ProofOnly<Input>,
) -> List<Section>? {
  proved require describes(places, input) and is_scored_by(places, gaps)
  proved require representer.features.unit_count() == input.sizes.size

  var nesting = Nesting.new(places, levels)
  divide(places, gaps, levels, 0, 0, places.size - 1, edit nesting, edit representer, input)
}

fn divide(
  places: [Place],
  gaps: [Gap],
  levels: [Level],
  level: Size,
  first: Size,
  last: Size,
  edit nesting: Nesting,
  edit representer: Representer,
  input: ProofOnly<Input>,
) -> List<Section>? {
  proved require first < last < places.size and level <= levels.size and describes(places, input)
  proved require is_scored_by(places, gaps) and nesting.is_for(places, levels)
  proved require representer.features.unit_count() == input.sizes.size
  claim nesting.is_for(places, levels)
  claim (result is not none) == is_divisible(places, levels, level, first, last)
  claim if result is some(found) {
    divides(found, places[first].unit, places[last].unit, input, levels, level)
      and has_count(found, levels, level)
      and is_strongest(found, places[first].unit, places[last].unit, input, gaps, levels, level)
      and has_strengths(found, gaps)
  }

  decreases levels.size - level

  var sections = List<Section>()
  if level >= levels.size { return sections }

  search = Search { places, levels, level, first, last }
  quota = quota_of(levels[level])
  bounds = try search.choose(quota, edit nesting)
  proof path_has_sections(search, quota, bounds, last)
  proof path_has_its_count(search, quota, bounds, last)
  for at in 1..bounds.size {
    invariant covers(sections, places[first].unit, places[bounds[at - 1]].unit)
    invariant every section in sections {
      keeps_rules(section, input, levels[level])
        and has_count(section.children, levels, level + 1)
        and divides(section.children, section.start, section.end, input, levels, level + 1)
        and is_strongest(
          section.children,
          section.start,
          section.end,
          input,
          gaps,
          levels,
          level + 1,
        )
    }

    // The sections so far start at the bounds that the search chose.
    invariant has_strengths(sections, gaps) and starts_at(sections, places, bounds[..at - 1])

    (start, end) = (bounds[at - 1], bounds[at])
    proof blanks_agree(places, input, start, end)

    // allow(deep-input): it goes one step down for each level, however long the input is.
    children =
      try divide(places, gaps, levels, level + 1, start, end, edit nesting, edit representer, input)
    sections.push(Section {
      start: places[start].unit,
      end: places[end].unit,
      size: size_between(places, start, end),
      representative: representer.choose(places[start].unit, places[end].unit),
      strength: if start == 0 { none } else { gaps[places[start].unit - 1].strength },
      children,
    })
  }

  prove every other: List<Section> {
    if divides(other, places[first].unit, places[last].unit, input, levels, level)
        and has_count(other, levels, level) {
      is_as_good(sections, other, gaps, levels[level])
    }
  } by {
    best_starts_win(search, quota, input, gaps, bounds, sections, other)
  }

  sections
}
