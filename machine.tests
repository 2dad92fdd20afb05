test "the default machine has a ZX Spectrum's memory and lines" {
  machine = Machine.new(256, 192)
  expect machine.columns == 32 and machine.rows == 24
  expect machine.memory_size() == 6912
  expect machine.frame_ticks() == 312 * 14
  expect machine.pattern_address(3, 2) == 67
  expect machine.colors_address(0, 0) == 6144 and machine.colors_address(31, 23) == 6911
  expect machine.tick_after_row(0) == 8 * 14 and machine.tick_after_row(23) == 192 * 14
}

test "a screen has to be made of whole cells" {
  bad = each(-8, 0, 7, 12, 65_544, Int.max_value())
  expect Machine.new(bad, 8) fails :size
  expect Machine.new(8, bad) fails :size
}

test "there has to be time to write the bottom row" {
  expect Machine.new(8, 8, blank_lines: 0) fails :timing
  expect Machine.new(8, 8, writes_per_line: Int.max_value()) fails :timing
  expect Machine.new(8, 8, blank_lines: 4, writes_per_line: 2) fails :short_blank
  expect Machine.new(8, 8, blank_lines: 3, writes_per_line: 3) succeeds
}

test "the largest machine's addresses fit in 32 bits" {
  machine = Machine.new(max_side, max_side, max_timing, max_timing)
  expect machine.memory_size() < 1 << 32 and machine.frame_ticks() > 0
}
