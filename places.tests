test "the places are the two ends and the allowed gaps" {
  found =
    list_places([2, 3, 4], [true, false, false], [false, true], [false, false], [10, 20], [0, 5])
  expect found == [
    Place { unit: 0, offset: 0 },
    Place { unit: 2, offset: 5, nonblank: 1, similarity: 20, strength: 5 },
    Place { unit: 3, offset: 9, nonblank: 2 },
  ]
}

test "a place knows the last heading before it" {
  found = list_places([1; 5], [false; 5], [true; 4], [true, false, true, false], [0; 4], [0; 4])
  expect found.map(place => place.heading) == [0, 0, 1, 1, 3, 3]
}
