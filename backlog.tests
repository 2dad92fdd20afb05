import random

const stripes = Cell { pattern: 0x5555_5555_5555_5555, ink: 1 }

fn row_of(cells: Size) -> (Machine, List<Entry>) {
  (Machine.new(8 * cells, 8), List.filled(cells, Entry {}))
}

fn pending(entries: [Entry]) -> List<Bool> { entries.map(entry => entry.is_pending()) }

test "the more important cell goes first, and then the more visible" {
  var (machine, entries) = row_of(3)
  entries[0].want(Content { cell: stripes }, 100)
  entries[1].want(Content { cell: stripes }, 30_000)
  entries[2].want(Content { cell: stripes, importance: 50 }, 100)
  for expected in [[true, true, false], [true, false, false], [false, false, false]] {
    expect serve(edit entries, machine, 9).size == 9
    expect pending(entries) == expected
  }

  expect serve(edit entries, machine, 9).is_empty()
}

test "the cell that a character has left is as urgent as the character" {
  var (machine, entries) = row_of(2)
  entries[1].want(Content { cell: stripes, importance: 50 }, 100)
  _ = serve(edit entries, machine, 9)
  entries[0].want(Content { cell: stripes }, 30_000)
  entries[1].want(Content {}, 100)
  _ = serve(edit entries, machine, 9)
  expect pending(entries) == [true, false]
}

test "a cheap cell uses the room that a dear one can't" {
  var (machine, entries) = row_of(3)
  entries[0].want(Content { cell: stripes, importance: 9 }, 100)
  entries[1].want(Content { cell: stripes, importance: 5 }, 100)
  entries[2].want(Content { cell: Cell { paper: 1 } }, 100)
  expect serve(edit entries, machine, 10).size == 10
  expect pending(entries) == [false, true, false]
}

test "a postponed cell keeps its place if it changes again, unless it changes back" {
  var (machine, entries) = row_of(2)
  entries[0].want(Content { cell: stripes, importance: 9 }, 100)
  entries[1].want(Content { cell: stripes }, 100)
  _ = serve(edit entries, machine, 9)
  entries[1].want(Content { cell: stripes.inverted() }, 100)
  expect entries[1].wait.frames == 1
  entries[1].want(Content {}, 0)
  expect entries[1].wait.priority() == 0 and serve(edit entries, machine, 9).is_empty()
}

test "the faintest cell is served while the most urgent ones change in every frame" {
  // With n rivals taking turns, it wins at the first t for which t + t * t > 4096 * n + n * n.
  (cells, expected_frames) = each((2, 64), (16, 248))
  var (machine, entries) = row_of(cells)
  entries[cells - 1].want(Content { cell: stripes }, 1)
  var frames = 0
  while entries[cells - 1].is_pending() and frames < 1000 {
    for edit entry in entries[..cells - 1] {
      cell = if entry.current.cell == stripes { stripes.inverted() } else { stripes }
      entry.want(Content { cell, importance: 255 }, 65_280)
    }

    before = entries[cells - 1].wait.priority()
    _ = serve(edit entries, machine, 9)
    expect not entries[cells - 1].is_pending() or entries[cells - 1].wait.priority() > before
    frames += 1
  }

  expect frames == expected_frames
}

// A cell that needs 9 bytes, and has been postponed for so many frames.
fn postponed(frames: Size, each_frame: Urgency) -> Entry {
  var wait = Wait.new()
  for _ in 0..frames { wait = wait.longer(each_frame) }
  Entry { wanted: Content { cell: stripes }, urgency: each_frame, wait }
}

test "only the first of the other cells goes ahead of the panel, however many are overdue" {
  var entries: List<Entry> = [postponed(0, 1), postponed(2048, 1), postponed(2048, 2)]
  machine = Machine.new(24, 8)
  _ = serve(edit entries, machine, 18, Panel.new(machine, 0, 0, 1, 1))
  expect pending(entries) == [false, true, false]
}

test "an overdue cell doesn't put another ahead of one in the panel that has waited as long" {
  var entries: List<Entry> = [
    postponed(800, 4096),
    postponed(1900, 1),
    postponed(1900, 4096),
    postponed(2900, 1),
  ]
  machine = Machine.new(32, 8)
  _ = serve(edit entries, machine, 9, Panel.new(machine, 0, 0, 2, 1))
  expect pending(entries) == [true, false, true, true]
  _ = serve(edit entries, machine, 9, Panel.new(machine, 0, 0, 2, 1))
  expect pending(entries) == [true, false, false, true]
}

// The order that README.md gives, for a row of pending cells of which the last few are the panel.
fn model_order(entries: [Entry], panel_start: Int) -> List<Int> {
  waits = entries.map(entry => entry.wait.longer(entry.urgency))
  var order = List.filled_by(waits.size, at => at)
  order.sort_by(at => (at < panel_start, -waits[at].priority()))
  other = order.first_where(at => at < panel_start) else return order
  if waits.all(wait => wait.frames - waits[order[0]].frames < 2048) { return order }
  twin = order.first_where(at => at >= panel_start and waits[at].frames == waits[other].frames)
  order.sorted_by(at => at != (twin else other))
}

test "any long waits are served in the model's order, with any panel or none" (seed: u32) {
  var rng = random.new(seed)
  (frames, urgencies) = ([0, 1, 800, 1900, 2047, 2048, 2049, 2900], [1, 2, 4096])
  cells = 1 + rng.below(8)
  var entries = List.filled_by(cells, _ => postponed(frames[rng.below(8)], urgencies[rng.below(3)]))
  machine = Machine.new(8 * cells, 8)
  (start, room) = (rng.below(cells + 1), 1 + rng.below(cells))
  panel: Panel? = if start < cells { Panel.new(machine, start, 0, cells - start, 1) } else { none }
  order = model_order(entries, start)
  _ = serve(edit entries, machine, 9 * room, panel)
  for place, index in order { expect entries[index].is_pending() == (place >= room) }
}
