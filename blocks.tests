test "a size is rounded up to the fewest blocks that hold it" {
  expect whole_blocks(0, each(1, 4096, Int.max_value())) == 0
  expect whole_blocks(each(1, 4096), 4096) == 4096
  expect whole_blocks(4097, 4096) == 8192
  expect whole_blocks(7, 3) == 9
}

test "blocks that are too large to count aren't cut short" {
  expect whole_blocks(1 << 56, 4096) == 1 << 56
  expect whole_blocks(1 << 56, each(3, Int.max_value())) is none
}
