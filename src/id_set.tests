type Small = Int where 1 <= it <= 12

// The proof is only of the answer true, and a wrong false would fail a good fix.
test "a set has a run of ids if its ranges have each of them" (
  pairs: List<(Small, Small)>,
  start: Small,
  count: Small,
) {
  all = pairs.map(pair => Range { start: pair.0 * 2, count: pair.1 })
  ids = List.filled_by(count, offset => start + offset)
  expect IdSet.of(all).has_all(start, start + count)
    == ids.all(id => all.any(range => range.start <= id < range.start + range.count))
}
