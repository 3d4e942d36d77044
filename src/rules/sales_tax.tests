test "tax is to the nearest cent, and half a cent goes up" {
  expect nearest(900, 8.25) == 74.25 and nearest(600, 8.875) == 53.25
  expect nearest(10.10, 5) == 0.51 and nearest(10.09, 5) == 0.50
  expect nearest(900, 0) == 0 and nearest(10_000_000, 30) == 3_000_000
}

test "the least total has the tax on the lines' sum, and not the sum of their taxes" {
  expect least_total([10.10, 10.10], 5) == 21.21
  expect least_total([10.09, 10.09], 5) == 21.19
  expect least_total([], 5) == 0
}

test "each line's tax is rounded by itself, if the total has room" {
  expect on_lines([10.10, 10.10], 5, each(21.22, 500)) == [0.51, 0.51]
  expect on_lines([10.09, 10.09], 5, 21.19) == [0.50, 0.50]
}

test "otherwise the last taxes that were rounded up are rounded down, until the lines fit" {
  expect on_lines([10.10, 10.10], 5, 21.21) == [0.51, 0.50]
  expect on_lines([10.10, 10.10, 20, 0], 5, 42.21) == [0.51, 0.50, 1, 0]
  expect on_lines([0.10, 0.10, 0.10, 0.10], 5, 0.42) == [0.01, 0.01, 0, 0]
  expect on_lines([0.10, 0.10, 0.10, 0.10], 5, 0.43) == [0.01, 0.01, 0.01, 0]
}
