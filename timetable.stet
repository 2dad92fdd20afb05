// Decides which changes fit in one frame, and gives each of their bytes a tick.
//
// A cell is only written after the beam has left its row, and before the frame ends. So the beam
// draws all of the old cell in this frame, and all of the new one in the next.

must only panic explicitly

import ./cell { Cell, Cost }
import ./machine { Machine, cell_bytes, cell_side }
import ./video { Write, is_written }

pub data Change { column: Size, row: Size, before: Cell, after: Cell }

pub fn Change.cost(self) -> Cost { @after.cost_from(@before) }

// The address is one of the cell's, and the change alters its byte.
pub spec fn Change.alters(self, machine: Machine, address: Int) -> Bool {
  part = machine.part_of(address)
  0 <= address < machine.memory_size()
    and machine.column_of(address) == @column
    and machine.row_of(address) == @row
    and @after.byte(part) != @before.byte(part)
}

pub spec fn Change.needs(self, machine: Machine, write: Write) -> Bool {
  @alters(machine, write.address) and write.value == @after.byte(machine.part_of(write.address))
}

pub spec fn Change.is_covered_by(self, machine: Machine, writes: [Write]) -> Bool {
  every address in 0..machine.memory_size() {
    if @alters(machine, address) { is_written(writes, address) }
  }
}

pub type Timetable {
  pub readonly machine: Machine,
  pub readonly allowance: Int,
  pub readonly changes: List<Change>,
  bytes_left: Int where it >= 0,

  // For each row, the ticks after the beam leaves it that it and the rows below haven't booked.
  ticks_left: List<Int>,
} where ticks_left.size == machine.rows
  claim every change in @changes {
    change.column < @machine.columns and change.row < @machine.rows
  }
  claim @bytes_left == @allowance - bytes_from_row(@changes, 0)
  claim every row, left in @ticks_left {
    left >= 0 and left == ticks_after_row(@machine, row) - bytes_from_row(@changes, row)
  }

spec fn ticks_after_row(machine: Machine, row: Int) -> Int {
  machine.frame_ticks() - (row + 1) * cell_side * machine.writes_per_line
}

// The bytes that the changes write in a row and those below it.
spec fn bytes_from_row(changes: [Change], row: Int) -> Int {
  changes.sum(change => if change.row >= row { change.cost() } else { 0 })
}

// One write at a time, each behind the beam.
pub spec fn is_well_timed(machine: Machine, writes: [Write]) -> Bool {
  (every write in writes { machine.is_behind_beam(write.address, write.tick) })
    and every at in 1..writes.size { writes[at - 1].tick < writes[at].tick }
}

pub fn Timetable.new(machine: Machine, allowance: Int) -> Timetable {
  require allowance >= 0

  claim result.machine == machine and result.allowance == allowance and result.changes.is_empty()

  Timetable {
    machine,
    allowance,
    changes: [],
    bytes_left: allowance,
    ticks_left: List.filled_by(
      machine.rows,
      row => machine.frame_ticks() - machine.tick_after_row(row),
    ),
  }
}

pub spec fn Timetable.has_room(self, row: Int, cost: Int) -> Bool {
  cost <= @bytes_left and every above, left in @ticks_left { above > row or cost <= left }
}

// Books all of a change or none of it, and returns whether there was room.
pub fn Timetable.book(edit self, change: Change) -> Bool {
  require change.column < @machine.columns, change.row < @machine.rows

  claim @machine == old @machine and @allowance == old @allowance
  claim @changes == if result { old @changes + [change] } else { old @changes }
  claim result == (old self).has_room(change.row, change.cost())
  claim every row: Int {
    every cost: Int {
      if @has_room(row, cost) { (old self).has_room(row, cost) }
    }
  }

  // The first change of a frame always fits.
  claim if (old @changes).is_empty() and @allowance >= cell_bytes { result }

  // The ticks that are open to this row are open to the rows above it too, so each has to spare
  // them.
  cost = change.cost()
  if cost > @bytes_left or @ticks_left[..change.row + 1].any(left => left < cost) { return false }
  for row in 0..change.row + 1 { @ticks_left[row] -= cost }
  @bytes_left -= cost
  @changes.push(change)
  true
}

// The writes for the booked changes, each as soon as the beam and the writes before it allow.
pub fn Timetable.writes(self) -> List<Write> {
  claim result.size <= @allowance and result.size == bytes_from_row(@changes, 0)
  claim is_well_timed(@machine, result)

  // The writes are the new bytes of the booked changes: all of them, and no others.
  claim every change in @changes { change.is_covered_by(@machine, result) }
  claim every write in result {
    any change in @changes { change.needs(@machine, write) }
  }

  machine = @machine
  var changes = copy @changes
  changes.sort_by_int(change => change.row)
  prove every row in 0..machine.rows {
    bytes_from_row(changes, row) == bytes_from_row(@changes, row)
  }

  var writes = List<Write>(), tick = 0
  for at, change in changes {
    invariant writes.size == bytes_from_row(changes[..at], 0)
    invariant 0 <= tick and tick + bytes_from_row(changes[at..], 0) <= machine.frame_ticks()
    invariant every done in 0..at { changes[done].is_covered_by(machine, writes) }
    invariant every write in writes {
      any each in changes { each.needs(machine, write) }
    }

    proof rest_is_below(changes, at)
    prove bytes_from_row(changes, change.row) <= ticks_after_row(machine, change.row)

    tick = max(tick, machine.tick_after_row(change.row))
    write_change(machine, change, tick, edit writes)
    tick += change.cost()
  }

  writes
}

// In a list that's sorted by row, the changes from one onward are all in its row or below.
proof fn rest_is_below(changes: [Change], at: Int) {
  require 0 <= at < changes.size
  require every later in at..changes.size { changes[at].row <= changes[later].row }

  claim changes[at].cost() + bytes_from_row(changes[at + 1..], 0)
    == bytes_from_row(changes[at..], 0)
  claim 0 <= bytes_from_row(changes[at + 1..], 0)
  claim bytes_from_row(changes[at..], 0) <= bytes_from_row(changes, changes[at].row)
}

fn write_change(machine: Machine, change: Change, start: Int, edit writes: List<Write>) {
  require change.column < machine.columns, change.row < machine.rows
  proved require machine.tick_after_row(change.row)
    <= start
    <= machine.frame_ticks() - change.cost()
  proved require is_well_timed(machine, writes) and every write in writes { write.tick < start }

  claim writes.size == old writes.size + change.cost()
  claim is_well_timed(machine, writes)
  claim every write in writes { write.tick < start + change.cost() }
  claim (old writes).is_prefix_of(writes) and change.is_covered_by(machine, writes)
  claim every at in (old writes).size..writes.size { change.needs(machine, writes[at]) }

  var tick = start
  for line in 0..cell_side {
    invariant tick == start + change.after.lines_differing(change.before, line)
    invariant writes.size == old writes.size + tick - start
    invariant is_well_timed(machine, writes) and every write in writes { write.tick < tick }
    invariant every address in 0..machine.memory_size() {
      if change.alters(machine, address) and machine.part_of(address) < line {
        is_written(writes, address)
      }
    }

    value = change.after.pattern_byte(line)
    if value != change.before.pattern_byte(line) {
      address = machine.pattern_address(change.column, change.row * cell_side + line)
      writes.push(Write { tick, address: u32(address), value })
      tick += 1
    }
  }

  value = change.after.colors_byte()
  if value != change.before.colors_byte() {
    address = machine.colors_address(change.column, change.row)
    writes.push(Write { tick, address: u32(address), value })
  }
}
