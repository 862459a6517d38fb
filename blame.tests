fn explain(
  sizes: List<Size>,
  limits: List<(Size, Size)>,
  forbidden: List<Int>,
) -> (Cause, Int, Int, Int)? {
  places = List.filled_by(sizes.size + 1, unit => Place { unit, offset: sizes[..unit].sum() })
  levels = limits.map(((min_size, max_size)) => Level { min_size, max_size })
  found = try blame_sizes(
    places.filter(place => not forbidden.has(place.unit)),
    levels,
    proof_only(Input { sizes, is_blank: sizes.map(_ => true), forbidden, headings: [] }),
  )
  (found.cause, found.level, found.start, found.end)
}

// Each result is the cause, the level, the start and the end.
test explain {
  [2, 2, 2], [(2, 4)], []                          => none
  [2, 9, 2], [(0, 20), (0, 8)], []                 => (:unbreakable, 1, 1, 2)
  [2, 3, 3, 3, 2], [(0, 8)], [2, 3]                => (:unbreakable, 0, 1, 4)
  [2, 2], [(5, 9)], []                             => (:input_too_small, 0, 0, 2)
  [2, 2, 2, 2, 2], [(4, 5)], []                    => (:leftover, 0, 4, 5)
  [5, 1, 5, 5], [(3, 5)], []                       => (:no_break_fits, 0, 1, 3)
  [2, 2, 2, 2], [(4, 4)], [2]                      => (:no_break_fits, 0, 0, 3)
  [1, 1, 1, 1, 1, 1], [(0, 9), (3, 3), (2, 2)], [] => (:levels_conflict, 1, 0, 4)
}
