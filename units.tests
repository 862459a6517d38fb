test "breaks may repeat and come in any order, and the input's ends aren't marked" {
  units = list_units([1; 4], [false; 4], [3, 0, 4, 3], [4, 1, 0])
  expect units.map(unit => unit.break_before) == [:allowed, :heading, :allowed, :forbidden]
}
