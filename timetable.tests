// A change of all nine bytes.
fn whole(column: Size, row: Size) -> Change {
  Change { column, row, before: Cell {}, after: Cell { pattern: 0x0102_0304_0506_0708, ink: 1 } }
}

fn recolored(column: Size, row: Size) -> Change {
  Change { column, row, before: Cell {}, after: Cell { paper: 2 } }
}

test "only the bytes that differ are written, as soon as the beam has passed" {
  var timetable = Timetable.new(Machine.new(16, 16, writes_per_line: 10), 100)
  expect timetable.book(Change { ..recolored(1, 1), after: Cell { pattern: 0xaa_0000, ink: 3 } })
  expect timetable.book(recolored(0, 0))
  expect timetable.writes() == [
    Write { tick: 80, address: 32, value: 0x20 },
    Write { tick: 160, address: 27, value: 0xaa },
    Write { tick: 161, address: 35, value: 0x03 },
  ]
}

test "a change that's over the allowance is left out whole, and a smaller one can follow" {
  var timetable = Timetable.new(Machine.new(32, 8), 10)
  expect timetable.book(whole(0, 0)) and not timetable.book(whole(1, 0))
  expect timetable.book(recolored(2, 0)) and not timetable.book(recolored(3, 0))
  expect timetable.writes().size == 10
}

test "the bottom row has only the blank lines, and the row above can share them" {
  var timetable = Timetable.new(Machine.new(32, 16, blank_lines: 10, writes_per_line: 1), 100)
  expect timetable.book(whole(0, 1)) and not timetable.book(whole(1, 1))
  expect timetable.book(whole(0, 0))

  // The top row has taken the last blank tick.
  expect not timetable.book(recolored(2, 1))
  expect timetable.writes().map(write => write.tick) == List.filled_by(18, i => 8 + i)
}

type Place = Int where 0 <= it < 4
type Speed = Int where 1 <= it <= 3

test "a change is booked exactly when all of them could be written in time" (
  wishes: List<(Place, Place, Cell)>,
  allowance: u8,
  writes_per_line: Speed,
) {
  machine = Machine.new(32, 32, 9, writes_per_line)
  var timetable = Timetable.new(machine, allowance), byte_rows = List<Int>()
  for (column, row, after) in wishes {
    change = Change { column, row, before: Cell {}, after }
    wanted = byte_rows + List.filled(change.cost(), row)

    // Plays the frame a tick at a time, and writes any byte that's behind the beam.
    var left = copy wanted
    for tick in 0..41 * writes_per_line {
      if left.find_where(each => tick / writes_per_line / 8 > each) is some(at) { left.remove(at) }
    }

    fits = left.is_empty() and wanted.size <= allowance
    expect timetable.book(change) == fits
    if fits { byte_rows = wanted }
  }

  writes = timetable.writes()
  expect writes.size == byte_rows.size
  for at, write in writes {
    row = if write.address < 128 { write.address / 32 } else { (write.address - 128) / 4 }
    expect write.tick / writes_per_line / 8 > row and write.tick < 41 * writes_per_line
    expect at == 0 or writes[at - 1].tick < write.tick
  }
}
