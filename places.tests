import ./units { list_units }
import ./valleys { to_float }

// A unit of size 0 is blank.
pub fn places_with_sizes(sizes: [Size]) -> List<Place> {
  List.filled_by(sizes.size + 1, unit => Place {
    unit,
    offset: sizes[..unit].sum(),
    nonblank: sizes[..unit].count(size => size > 0),
  })
}

// The gap before unit n has a similarity of 10n billionths, and a strength of n.
fn places_among(
  sizes: List<Size>,
  is_blank: List<Bool>,
  forbidden: List<Int> = [],
  headings: List<Int> = [],
) -> List<Place> {
  gaps = List.filled_by(sizes.size - 1, at => Gap {
    unit: at + 1,
    similarity: to_float(10 * (at + 1)),
    unsmoothed_similarity: 0.0,
    strength: to_float(at + 1),
  })

  units = list_units(sizes, is_blank, forbidden, headings)
  list_places(units, gaps, proof_only(Input { sizes, is_blank, forbidden, headings }))
}

test "the places are the two ends and the allowed gaps" {
  expect places_among([2, 3, 4], [true, false, false], forbidden: [1]) == [
    Place { unit: 0, offset: 0 },
    Place { unit: 2, offset: 5, nonblank: 1, similarity: 20, strength: 2 },
    Place { unit: 3, offset: 9, nonblank: 2 },
  ]
}

test "a place knows the last heading before it" {
  found = places_among(List.filled(5, 1), List.filled(5, false), headings: [1, 3])
  expect found.map(place => place.last_heading) == [0, 0, 1, 1, 3, 3]
}
