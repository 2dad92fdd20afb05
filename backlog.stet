// Keeps what each cell holds and what it should hold, and serves those that differ by priority.
//
// A panel's cells go ahead of the others, with one exception for a long wait. `panel_must_yield`
// says when that applies, and `long_wait_first` says what it does.

must only panic explicitly

part proofs/backlog

import ./cell { Cell }
import ./machine { Machine, cell_bytes }
import ./panel { Panel, is_in_panel }
import ./timetable { Change, Timetable, is_well_timed }
import ./video { Write, after_writes, is_written }
import ./wait { Urgency, Wait, decisive_head_start, long_wait_wins, urgency }

// With less, a cell that changed in every byte could never be written.
pub type Allowance = Int where it >= cell_bytes

// The importance is that of the most important pixel in the source that the cell was fitted to.
pub data Content { cell: Cell = Cell {}, importance: u8 = 0 }

pub data Entry {
  current: Content = Content {},
  wanted: Content = Content {},
  urgency: Urgency = 1,
  wait: Wait = Wait.new(),
}

pub fn Entry.is_pending(self) -> Bool { @wanted.cell != @current.cell }

// The difference measures how wrong the cell looks until it's written, as `urgency` describes.
pub fn Entry.want(edit self, content: Content, difference: u16) {
  claim @wanted == content and @current.cell == old @current.cell

  // A postponed cell doesn't lose its place by changing again.
  claim @wait == if @is_pending() { old @wait } else { Wait.new() }

  @wanted = content

  // Erasing a character is as urgent as drawing it, or it would leave copies of itself behind.
  @urgency = urgency(max(@current.importance, content.importance), difference)
  if not @is_pending() { self = @settled() }
}

fn Entry.settled(self) -> Entry { Entry { ..self, current: @wanted, wait: Wait.new() } }

// What `want` may do to the cells between two frames: nothing is written, and a wait can only end.
pub spec fn keeps_places(before: [Entry], after: [Entry]) -> Bool {
  before.size == after.size and every index, entry in after {
    entry.current.cell == before[index].current.cell
      and (entry == before[index]
        or entry.wait == if entry.is_pending() { before[index].wait } else { Wait.new() })
  }
}

// What a frame may do to a cell: leave it alone if it's up to date, and otherwise either give it
// all that it wants, or give it nothing and raise its priority.
pub spec fn is_served_or_raised(before: Entry, after: Entry) -> Bool {
  if not before.is_pending() { return after == before }
  after.wanted == before.wanted
    and (after.current == before.wanted
      or (after.current == before.current and after.wait.priority() > before.wait.priority()))
}

pub spec fn waits_only_if_pending(entries: [Entry]) -> Bool {
  every entry in entries { entry.is_pending() or entry.wait.frames == 0 }
}

// After a frame, a cell is up to date and has no priority, or else it's untouched and has gained
// some. This and `serves_highest` hold even if the frame began by changing what the cells want.
pub spec fn raises_postponed(before: [Entry], after: [Entry]) -> Bool {
  before.size == after.size and every index, entry in after {
    if entry.is_pending() {
      entry.current.cell == before[index].current.cell
        and entry.wait.frames == before[index].wait.frames + 1
        and entry.wait.priority() > before[index].wait.priority()
    } else {
      entry.wait.priority() == 0
    }
  }
}

// A cell is overdue if it begins a frame with a decisive head start over one that hasn't waited at
// all. The claims only allow the exception for a long wait in such a frame.
spec fn has_overdue(entries: [Entry]) -> Bool {
  any entry in entries { entry.wait.frames >= decisive_head_start }
}

// A cell is only postponed in a frame that writes one over which it has no decisive head start.
// That one has at least its priority, or else is in the panel. Between two of the panel's cells,
// priority still decides, unless a cell is overdue.
pub spec fn serves_highest(
  before: [Entry],
  after: [Entry],
  machine: Machine,
  panel: Panel?,
) -> Bool {
  before.size == after.size and every at, entry in after {
    if entry.is_pending() {
      any index, served in after {
        not served.is_pending()
          and served.current.cell != before[index].current.cell
          and before[index].wait.frames + decisive_head_start >= entry.wait.frames
          and (before[index].wait.next_priority(served.urgency) >= entry.wait.priority()
            or (is_in_panel(panel, machine, index)
              and (not is_in_panel(panel, machine, at) or has_overdue(before))))
      }
    }
  }
}

// If a cell of the panel is postponed while one outside it is written, that one needed less room:
// it has fewer bytes, or a higher row, which has more time. An overdue cell can make an exception,
// but never between two cells that have waited equally long.
pub spec fn serves_panel_first(
  before: [Entry],
  after: [Entry],
  machine: Machine,
  panel: Panel?,
) -> Bool {
  before.size == after.size and every inside, entry in after {
    every outside, served in after {
      if is_in_panel(panel, machine, inside)
          and not is_in_panel(panel, machine, outside)
          and entry.is_pending()
          and served.current.cell != before[outside].current.cell
          and (before[inside].wait.frames == before[outside].wait.frames
            or not has_overdue(before)) {
        served.current.cell.cost_from(before[outside].current.cell) < entry.cost()
          or outside / machine.columns < inside / machine.columns
      }
    }
  }
}

spec fn Entry.cost(self) -> Int { @wanted.cell.cost_from(@current.cell) }

// How many cells could go ahead of one that has waited so many frames, counting that cell too.
spec fn rivals(entries: [Entry], frames: Int) -> Int {
  entries.count(entry => entry.wait.frames + decisive_head_start > frames)
}

// Once a cell has waited for the decisive head start, each frame that postpones it serves a rival,
// which is then too far behind to be one again. So it runs out of rivals.
pub spec fn is_fair(entries: [Entry]) -> Bool {
  every entry in entries {
    entry.wait.frames + rivals(entries, entry.wait.frames) <= decisive_head_start + entries.size
  }
}

// The byte that the entries believe to be at an address.
spec fn believed_byte(machine: Machine, entries: [Entry], address: Int) -> u8 {
  entry = entries.get(machine.cell_of(address)) else return 0
  entry.current.cell.byte(machine.part_of(address))
}

// Every byte of memory is what the entries believe.
pub spec fn is_in_memory(machine: Machine, entries: [Entry], memory: [u8]) -> Bool {
  memory.size == machine.memory_size()
    and every address, byte in memory { byte == believed_byte(machine, entries, address) }
}

// The writes give its new value to each byte that differs, and touch no other.
pub spec fn is_update(machine: Machine, before: [Entry], after: [Entry], writes: [Write]) -> Bool {
  (every write in writes { write.value == believed_byte(machine, after, write.address) })
    and every address in 0..machine.memory_size() {
      is_written(writes, address)
        == (believed_byte(machine, after, address) != believed_byte(machine, before, address))
    }
}

// Returns one frame's writes. There's an entry for each cell, row by row. A cell that doesn't fit
// is postponed whole, and cells later in the queue may use the room that's left.
pub fn serve(
  edit entries: [Entry],
  machine: Machine,
  allowance: Allowance,
  panel: Panel? = none,
) -> List<Write> {
  require entries.size == machine.cell_count()

  claim result.size <= allowance and is_well_timed(machine, result)
  claim is_update(machine, old entries, entries, result)
  claim every index, entry in entries { is_served_or_raised((old entries)[index], entry) }
  claim serves_highest(old entries, entries, machine, panel)
  claim serves_panel_first(old entries, entries, machine, panel)
  claim if waits_only_if_pending(old entries) { raises_postponed(old entries, entries) }

  raise_priorities(edit entries)
  queue = serving_order(entries, machine, panel)
  spec raised = entries
  var timetable = Timetable.new(machine, allowance)
  for at, index in queue {
    invariant timetable.machine == machine and timetable.allowance == allowance
    invariant if at == 0 {
      timetable.changes.is_empty()
    } else {
      not entries[queue[0]].is_pending()
    }

    invariant every each, entry in entries {
      entry == raised[each] or (raised[each].is_pending() and entry == raised[each].settled())
    }

    invariant is_booked_as_served(machine, raised, entries, timetable.changes)

    // There's still no room for a cell that was passed over.
    invariant every done in 0..at {
      passed = entries[queue[done]]
      if passed.is_pending() {
        not timetable.has_room(queue[done] / machine.columns, passed.cost())
      }
    }

    invariant serves_panel_first(old entries, entries, machine, panel)

    edit entry = entries[index]
    change = Change {
      column: index % machine.columns,
      row: index / machine.columns,
      before: entry.current.cell,
      after: entry.wanted.cell,
    }

    if timetable.book(change) { entry = entry.settled() }
  }

  timetable.writes()
}

// Each cell that was served has its change booked, and no other booked change alters anything.
spec fn is_booked_as_served(
  machine: Machine,
  before: [Entry],
  after: [Entry],
  changes: [Change],
) -> Bool {
  before.size == after.size
    and (every change in changes {
      index = change.row * machine.columns + change.column
      index < after.size
        and change.after == after[index].current.cell
        and not after[index].is_pending()
        and (change.before == before[index].current.cell or change.before == change.after)
    })
    and every index, entry in after {
      entry.current.cell == before[index].current.cell or any change in changes {
        change.row * machine.columns + change.column == index
          and change.before == before[index].current.cell
      }
    }
}

fn raise_priorities(edit entries: [Entry]) {
  claim every index, before in old entries {
    after = entries[index]
    if before.is_pending() {
      after == Entry { ..before, wait: after.wait }
        and after.wait.frames == before.wait.frames + 1
        and after.wait.priority() == before.wait.next_priority(before.urgency)
    } else {
      after == before
    }
  }

  for edit entry in entries {
    if entry.is_pending() { entry.wait = entry.wait.longer(entry.urgency) }
  }
}

// The positions of the pending entries, in the order in which they're offered a frame's room. Their
// waits already count that frame.
fn serving_order(entries: [Entry], machine: Machine, panel: Panel?) -> List<Size> {
  proved require every entry in entries {
    if entry.is_pending() { entry.wait.frames > 0 }
  }

  // This is `has_overdue` of the entries as they were before this frame was counted.
  spec had_overdue = any entry in entries { entry.wait.frames - 1 >= decisive_head_start }

  claim every index in result { index < entries.size and entries[index].is_pending() }
  claim every index, entry in entries {
    if entry.is_pending() {
      result.size > 0
        and entries[result[0]].wait.frames + decisive_head_start > entry.wait.frames
        and (entries[result[0]].wait.priority() >= entry.wait.priority()
          or (is_in_panel(panel, machine, result[0])
            and (not is_in_panel(panel, machine, index) or had_overdue)))
    }
  }

  // Rule 11, which also holds for cells with unequal waits unless a cell is overdue.
  claim every at, outside in result {
    every inside, entry in entries {
      if is_in_panel(panel, machine, inside)
          and not is_in_panel(panel, machine, outside)
          and entry.is_pending()
          and (entry.wait.frames == entries[outside].wait.frames or not had_overdue) {
        any earlier in 0..at { result[earlier] == inside }
      }
    }
  }

  ranked = by_priority(entries)

  // By priority alone, no cell has a decisive head start over the first. So only a panel needs the
  // exception for a long wait.
  prove every entry in entries {
    if entry.is_pending() {
      entries[ranked[0]].wait.frames + decisive_head_start > entry.wait.frames
    }
  } by {
    highest = entries[ranked[0]].wait
    if entry.wait.frames >= highest.frames + decisive_head_start {
      long_wait_wins(entry.wait, highest)
    }
  }

  if panel is none { return ranked }
  queue = panel_first(ranked, machine, panel)

  // Without this step, the search for rule 11's proof is a long one.
  prove every index, entry in entries {
    if entry.is_pending() { queue.has(index) }
  }

  if panel_must_yield(queue, entries) {
    return long_wait_first(queue, ranked, entries, machine, panel)
  }

  queue
}

// A busy panel mustn't keep the others waiting forever, so it yields while some cell has a decisive
// head start over the first in the queue.
//
// Such a cell is always overdue, which is all that the claims say. But an overdue cell isn't
// enough, since the first in the queue may have waited too.
fn panel_must_yield(queue: [Size], entries: [Entry]) -> Bool {
  proved require every index in queue { index < entries.size }

  first = queue.first() else return false
  frames = entries[first].wait.frames
  entries.any(other => other.wait.frames >= frames + decisive_head_start)
}

// Moves the cell of the highest priority to the front of the queue, ahead of the panel. If one of
// the panel's began to wait in the same frame, that goes instead, so that rule 11 still holds.
fn long_wait_first(
  queue: [Size],
  ranked: [Size],
  entries: [Entry],
  machine: Machine,
  panel: Panel?,
) -> List<Size> {
  proved require ranked.size > 0 and every index in ranked { index < entries.size }

  frames = entries[ranked[0]].wait.frames
  first = ranked.first_where(
    index => is_in_panel(panel, machine, index) and entries[index].wait.frames == frames
  ) else ranked[0]
  [first] + queue.filter(index => index != first)
}

// Moves the panel's cells to the front, and keeps the order among them and among the others.
fn panel_first(cells: [Size], machine: Machine, panel: Panel?) -> List<Size> {
  claim every index in result { cells.has(index) }
  claim every index in cells { result.has(index) }
  claim every later, index in result {
    every at in 0..later {
      if is_in_panel(panel, machine, index) { is_in_panel(panel, machine, result[at]) }
    }
  }

  claim every at, index in cells {
    if is_in_panel(panel, machine, index) == is_in_panel(panel, machine, result[0]) {
      any earlier in 0..at + 1 { cells[earlier] == result[0] }
    }
  }

  cells.filter(index => is_in_panel(panel, machine, index))
    + cells.filter(index => not is_in_panel(panel, machine, index))
}

// The positions of the pending entries, with the highest priority first.
fn by_priority(entries: [Entry]) -> List<Size> {
  claim every index in result { index < entries.size and entries[index].is_pending() }
  claim every entry in entries {
    if entry.is_pending() {
      result.size > 0 and entries[result[0]].wait.priority() >= entry.wait.priority()
    }
  }

  claim every index, entry in entries {
    if entry.is_pending() { result.has(index) }
  }

  claim every later, index in result {
    every at in 0..later {
      entries[result[at]].wait.priority() >= entries[index].wait.priority()
    }
  }

  var queue = List<(Size, Int)>()
  for index, entry in entries {
    invariant every item in queue {
      item.0 < entries.size
        and entries[item.0].is_pending()
        and item.1 == -entries[item.0].wait.priority()
    }

    invariant every each in 0..index {
      if entries[each].is_pending() {
        any item in queue { item.0 == each }
      }
    }

    if entry.is_pending() { queue.push((index, -entry.wait.priority())) }
  }

  queue.sort_by_int(item => item.1)
  queue.map(item => item.0)
}
