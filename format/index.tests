// Asks about each key, the ones on either side of it, and both extremes.
fn check_counts(keys: [Int]) {
  index = Index(keys)
  for key in keys.flat_map(at => [at - 1, at, at + 1]) + [0, 2_000_000_000_000_000_000] {
    exact = keys.partition_point(other => other <= key)
    expect exact <= index.count_through(key, _ => {}) <= min(exact + row_size, keys.size)
  }
}

test "clusters of keys, with gaps of every magnitude" (clusters: List<(u8, u8, u8)>) {
  var keys = List<Int>(), next = 10
  for (gap, step, count) in clusters.first_items(8) {
    next += 1 << (gap % 57)
    for _ in 0..count {
      keys.push(next)
      next += 1 << (step % 40)
    }
  }

  check_counts(keys)
}

test "no keys, and keys that crowd one slot after another" {
  check_counts([])
  check_counts(List.filled_by(60, power => 1_000_000_000_000_000_000 + (1 << power)))
}

test "the count is exact for keys that are evenly spread" {
  step = each(1, 1000)
  keys = List.filled_by(3000, at => 10_000_000_000 + step * at)
  index = Index(keys)
  for at, key in keys {
    expect index.count_through(key, _ => {}) == at + 1
  }
}
