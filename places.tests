test "the places are the two ends and the allowed gaps" {
  expect list_places([2, 3, 4], [true, false, false], [false, true], [10, 20], [0, 5]) == [
    Place { unit: 0, offset: 0 },
    Place { unit: 2, offset: 5, nonblank: 1, similarity: 20, strength: 5 },
    Place { unit: 3, offset: 9, nonblank: 2 },
  ]
}
