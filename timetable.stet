// Decides which changes fit in one frame, and gives each of their bytes a tick.
//
// A cell is only written after the beam has left its row, and before the frame ends. So the beam
// draws all of the old cell in this frame, and all of the new one in the next.

must only panic explicitly

import ./cell { Cell, Cost }
import ./machine { Machine, cell_side }
import ./video { Write }

pub data Change { column: Size, row: Size, before: Cell, after: Cell }

pub fn Change.cost(self) -> Cost { @after.cost_from(@before) }

pub type Timetable {
  pub readonly machine: Machine,
  pub readonly changes: List<Change>,
  bytes_left: Int where it >= 0,

  // For each row, the ticks after the beam leaves it that it and the rows below haven't booked.
  ticks_left: List<Int>,
} where ticks_left.size == machine.rows

pub fn Timetable.new(machine: Machine, allowance: Int) -> Timetable {
  require allowance >= 0

  Timetable {
    machine,
    changes: [],
    bytes_left: allowance,
    ticks_left: List.filled_by(
      machine.rows,
      row => machine.frame_ticks() - machine.tick_after_row(row),
    ),
  }
}

// Books all of a change or none of it, and returns whether there was room.
pub fn Timetable.book(edit self, change: Change) -> Bool {
  require change.column < @machine.columns, change.row < @machine.rows

  // The ticks that are open to this row are open to the rows above it too, so each has to spare
  // them.
  cost = change.cost()
  if cost > @bytes_left or @ticks_left[..change.row + 1].any(left => left < cost) { return false }
  for row in 0..change.row + 1 { @ticks_left[row] -= cost }
  @bytes_left -= cost
  @changes.push(change)
  true
}

// The writes for the booked changes, each as soon as the beam and the writes before it allow.
pub fn Timetable.writes(self) -> List<Write> {
  machine = @machine
  var changes = copy @changes
  changes.sort_by_int(change => change.row)
  var writes = List<Write>(), tick = 0
  for change in changes {
    tick = max(tick, machine.tick_after_row(change.row))
    write_change(machine, change, tick, edit writes)
    tick += change.cost()
  }

  writes
}

fn write_change(machine: Machine, change: Change, start: Int, edit writes: List<Write>) {
  require change.column < machine.columns, change.row < machine.rows

  var tick = start
  for line in 0..cell_side {
    value = change.after.pattern_byte(line)
    if value != change.before.pattern_byte(line) {
      address = machine.pattern_address(change.column, change.row * cell_side + line)
      writes.push(Write { tick, address: u32(address), value })
      tick += 1
    }
  }

  value = change.after.colors_byte()
  if value != change.before.colors_byte() {
    address = machine.colors_address(change.column, change.row)
    writes.push(Write { tick, address: u32(address), value })
  }
}
