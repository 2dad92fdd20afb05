// Keeps what each cell holds and what it should hold, and serves those that differ by priority.

must only panic explicitly

import ./cell { Cell }
import ./machine { Machine, cell_bytes }
import ./timetable { Change, Timetable }
import ./video { Write }
import ./wait { Urgency, Wait, urgency }

// With less, a cell that changed in every byte could never be written.
pub type Allowance = Int where it >= cell_bytes

// The importance is that of the most important pixel in the source that the cell was fitted to.
pub data Content { cell: Cell = Cell {}, importance: u8 = 0 }

pub data Entry {
  current: Content = Content {},
  wanted: Content = Content {},
  urgency: Urgency = 1,
  wait: Wait = Wait.new(),
}

pub fn Entry.is_pending(self) -> Bool { @wanted.cell != @current.cell }

// The difference measures how wrong the cell looks until it's written, as `urgency` describes.
pub fn Entry.want(edit self, content: Content, difference: u16) {
  @wanted = content

  // Erasing a character is as urgent as drawing it, or it would leave copies of itself behind.
  @urgency = urgency(max(@current.importance, content.importance), difference)
  if not @is_pending() { @settle() }
}

fn Entry.settle(edit self) {
  @current = @wanted
  @wait = Wait.new()
}

// Returns one frame's writes. There's an entry for each cell, row by row. A cell that doesn't fit
// is postponed whole, and cells of lower priority may use the room that's left.
pub fn serve(edit entries: [Entry], machine: Machine, allowance: Allowance) -> List<Write> {
  require entries.size == machine.cell_count()

  var queue = List<Size>()
  for index, edit entry in entries {
    if entry.is_pending() {
      entry.wait.add_frame(entry.urgency)
      queue.push(index)
    }
  }

  queue.sort_by_int(index => -entries[index].wait.priority())
  var timetable = Timetable.new(machine, allowance)
  for index in queue {
    edit entry = entries[index]
    change = Change {
      column: index % machine.columns,
      row: index / machine.columns,
      before: entry.current.cell,
      after: entry.wanted.cell,
    }

    if timetable.book(change) { entry.settle() }
  }

  timetable.writes()
}
