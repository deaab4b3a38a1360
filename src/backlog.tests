type SmallLimit = Int where 1 <= it <= 8

test "restored reports fit exactly when they're within both limits, in any order" (
  kinds: List<Kind>,
  limit: SmallLimit,
) {
  waiting =
    Deque.of(List.filled_by(kinds.size, i => Waiting { line: Frozen.of("{i}"), kind: kinds[i] }))
  fits = kinds.size <= 2 * limit and kinds.count(kind => kind is :original) <= limit
  expect (smallest_limit(waiting) <= limit) == fits
  expect Queue.restore(limit, waiting)?.waiting == if fits { waiting } else { none }
}
