test "portions have each block once, and only the last is short" {
  block_count = each(0, 1, 1023, 1024, 1025, 2048, 5000)
  sizes = portions_of(block_count).map(portion => portion.end - portion.start)
  places = portions_of(block_count).flat_map(portion => {
    List.filled_by(portion.end - portion.start, at => portion.start + at)
  })

  expect places == List.filled_by(block_count, at => at)
  expect sizes.all(size => size > 0) and sizes.count(size => size != blocks_per_portion) <= 1
}
