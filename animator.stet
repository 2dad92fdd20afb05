// Turns each full-color frame into timed writes, and runs them on a simulated video unit.

must only panic explicitly

part proofs/animator

import ./backdrop { Backdrop }
import ./backlog {
  Allowance, Entry, is_fair, is_in_memory, is_served_or_raised, is_update, keeps_places,
  raises_postponed, serve, serves_highest, serves_panel_first, waits_only_if_pending,
}
import ./cell { Cell }
import ./distance { Tables }
import ./fidelity { is_faithful }
import ./fit { Fitter }
import ./frame { Frame, Patch, cell_pixels }
import ./machine { Machine, Side, cell_bytes, cell_side }
import ./palette { Palette }
import ./panel { BadPanel, Panel, is_in_panel }
import ./timetable { is_well_timed }
import ./video { Picture, VideoUnit, Write, after_writes, color_at, shows_line }
import ./wait { decisive_head_start }

// One frame of the video unit's time.
pub data Step {
  // In order of their ticks. They're all behind the beam, so they're first seen in the next step.
  writes: List<Write>,

  // What the beam drew while those writes were made.
  shown: Picture,

  // How many cells still have to be written.
  postponed: Size,
}

pub type Animator {
  pub readonly machine: Machine,
  pub readonly allowance: Allowance,
  unit: VideoUnit,
  fitter: Fitter,
  sources: List<Patch>,  // The pixels that each cell was last fitted to.
  backdrops: List<Backdrop>,
  entries: List<Entry>,
  panel: Panel? = none,
}
  where sources.size == machine.cell_count()
    and backdrops.size == machine.cell_count()
    and entries.size == machine.cell_count()
  claim @unit.machine == @machine
  claim is_in_memory(@machine, @entries, @unit.memory)
  claim are_fitted(@entries, @sources, @backdrops, @palette())
  claim waits_only_if_pending(@entries) and is_fair(@entries)

  // Each frame that postpones a cell adds to its wait, so every cell is served in the end.
  claim every entry in @entries {
    entry.wait.frames < decisive_head_start + @machine.cell_count()
  }
  claim every method {
    @machine == old @machine and @allowance == old @allowance and @palette() == (old self).palette()
  }

// What proved.stet needs to see of an animator.
internal spec fn Animator.palette(self) -> Palette { @fitter.tables.palette }
internal spec fn Animator.video_unit(self) -> VideoUnit { @unit }

internal spec fn Animator.has_source(self, source: Frame) -> Bool {
  are_cells_of(source, @machine, @sources, @sources.size)
}

internal spec fn Animator.entry(self, column: Int, row: Int) -> Entry {
  @entries.get(row * @machine.columns + column) else Entry {}
}

internal spec fn Animator.backdrop(self, column: Int, row: Int) -> Backdrop {
  @backdrops.get(row * @machine.columns + column) else @backdrops[0]
}

// What each cell wants, and so what it holds unless it's postponed, is true to its source, and
// to its backdrop.
spec fn are_fitted(
  entries: [Entry],
  sources: [Patch],
  backdrops: [Backdrop],
  palette: Palette,
) -> Bool {
  entries.size == sources.size
    and entries.size == backdrops.size
    and every index, entry in entries {
      backdrop = backdrops[index]
      is_faithful(entry.wanted.cell, sources[index], palette)
        and is_faithful(backdrop.cell, backdrop.patch, palette)
        and backdrop.is_behind(sources[index], entry.wanted.cell)
    }
}

// No cell loses its backdrop, except to other scenery in its source.
spec fn keeps_backdrops(before: [Backdrop], after: [Backdrop], sources: [Patch]) -> Bool {
  before.size == after.size
    and sources.size == after.size
    and every index, backdrop in after { backdrop.follows(before[index], sources[index]) }
}

pub data SmallAllowance { allowance: Int }

SmallAllowance is Shown {
  fn text(self) -> Text {
    "the allowance is {@allowance} bytes, but one cell can take {cell_bytes}"
  }
}

// The size that a frame has, in pixels, when that isn't the screen's.
pub data WrongSize { width: Side, height: Side }

WrongSize is Shown {
  fn text(self) -> Text {
    "a frame of {@width} by {@height} pixels isn't the size of the screen"
  }
}

// The allowance is how many bytes of video memory may be written in one frame. Steadiness is how
// many percent more error a cell or a pixel accepts to keep the colors that it has. The screen
// starts with its memory at zero, which shows the palette's first color.
pub fn Animator.new(
  machine: Machine,
  palette: Palette,
  allowance: Int,
  steadiness: u8 = 12,
) -> Animator fails SmallAllowance {
  claim fails == (allowance < cell_bytes)
  claim if succeeds { result.machine == machine and result.allowance == allowance }
  claim if succeeds {
    result.palette() == palette and result.unit == VideoUnit.new(machine) and result.panel is none
  }

  blank = Patch.new(palette.color(0))
  Animator {
    machine,
    allowance: Allowance.of(allowance) else fail SmallAllowance { allowance },
    unit: VideoUnit.new(machine),
    fitter: Fitter.new(Tables.new(palette), steadiness),
    sources: List.filled(machine.cell_count(), blank),
    backdrops: List.filled(machine.cell_count(), Backdrop { patch: blank, cell: Cell {} }),
    entries: List.filled(machine.cell_count(), Entry {}),
  }
}

// From the next frame, the cells of this rectangle are served ahead of the others. It's measured in
// cells, and replaces any earlier panel.
pub fn Animator.set_panel(edit self, column: Int, row: Int, width: Int, height: Int)
    fails BadPanel {
  claim succeeds
    == (0 <= column < column + width <= @machine.columns
      and 0 <= row < row + height <= @machine.rows)
  claim never panics
  claim identical(self, Animator { ..old self, panel: if succeeds { @panel } else { old @panel } })
  claim if succeeds {
    every y in 0..@machine.rows {
      every x in 0..@machine.columns {
        is_in_panel(@panel, @machine, y * @machine.columns + x)
          == (column <= x < column + width and row <= y < row + height)
      }
    }
  }

  @panel = Panel.new(@machine, column, row, width, height)
}

pub fn Animator.remove_panel(edit self) {
  claim identical(self, Animator { ..old self, panel: none })

  @panel = none
}

// Runs one frame, in which the screen is brought as close to the source as the allowance lets it.
pub fn Animator.step(edit self, source: Frame) -> Step fails WrongSize {
  claim fails == (source.width != @machine.width() or source.height != @machine.height())
  claim never panics
  claim if fails { identical(self, old self) }
  claim if succeeds { @ran_frame(old self, result) }
  claim if succeeds { @has_source(source) }
  claim keeps_backdrops(old @backdrops, @backdrops, @sources)

  if source.width != @machine.width() or source.height != @machine.height() {
    fail WrongSize { width: source.width, height: source.height }
  }

  refit(source, @machine, edit @fitter, edit @sources, edit @backdrops, edit @entries)
  proof backlog.wanting_is_fair(old @entries, @entries)
  @hold()
}

// Runs one more frame with the last source, in which postponed cells catch up.
pub fn Animator.hold(edit self) -> Step {
  claim never panics
  claim @ran_frame(old self, result) and @sources == old @sources and @backdrops == old @backdrops
  claim every index, entry in @entries { is_served_or_raised((old @entries)[index], entry) }
  claim result.postponed <= max((old @entries).count(entry => entry.is_pending()) - 1, 0)

  writes = serve(edit @entries, @machine, @allowance, @panel)
  shown = @unit.scan(writes) catch problem {
    panic("a timetable's writes are valid, but {problem}")
  }

  proof backlog.serving_is_fair(old @entries, @entries, @machine, @panel)
  proof backlog.fair_waits_are_short(@entries)
  proof backlog.serving_shrinks_backlog(old @entries, @entries, @machine, @panel)
  proof memory_shows_cells(shown, @machine, old @entries, old @unit.memory)
  Step { writes, shown, postponed: @entries.count(entry => entry.is_pending()) }
}

// What's true of every frame, whether `step` or `hold` ran it.
spec fn Animator.ran_frame(self, before: Animator, step: Step) -> Bool {
  is_in_budget = step.writes.size <= @allowance and is_well_timed(@machine, step.writes)

  // The writes are the served cells' new bytes, and are all that reaches video memory.
  is_written_whole = is_update(@machine, before.entries, @entries, step.writes)
    and @unit.memory == after_writes(before.unit.memory, step.writes)

  is_shown_whole = @shows_all_of(before.unit, step.shown)
    and shows_whole_cells(step.shown, @machine, before.entries)

  is_by_priority = raises_postponed(before.entries, @entries)
    and @panel == before.panel
    and serves_highest(before.entries, @entries, @machine, @panel)
    and serves_panel_first(before.entries, @entries, @machine, @panel)
    and step.postponed == @entries.count(entry => entry.wait.priority() > 0)

  // A cell that's up to date stays as it is until its source changes.
  is_steady = every index, entry in before.entries {
    if index < @entries.size
        and not entry.is_pending()
        and @sources[index] == before.sources[index] {
      @entries[index] == entry
    }
  }

  is_in_budget and is_written_whole and is_shown_whole and is_by_priority and is_steady
}

// The first few patches are a frame's cells, row by row.
spec fn are_cells_of(source: Frame, machine: Machine, patches: [Patch], count: Int) -> Bool {
  every index, patch in patches {
    if index < count {
      source.has_patch(index % machine.columns, index / machine.columns, patch)
    }
  }
}

// The picture is of the unit's memory at one moment, with nothing of an earlier or a later one.
spec fn Animator.shows_all_of(self, unit: VideoUnit, picture: Picture) -> Bool {
  every y in 0..@machine.height() { shows_line(picture.pixels, @machine, unit.memory, y) }
}

// Each cell of the picture has the pattern and the colors of one entry's current content.
spec fn shows_whole_cells(picture: Picture, machine: Machine, entries: [Entry]) -> Bool {
  picture.width == machine.width()
    and picture.height == machine.height()
    and entries.size == machine.cell_count()
    and every y in 0..picture.height {
      every x in 0..picture.width {
        cell = entries[y / cell_side * machine.columns + x / cell_side].current.cell
        picture.at(x, y) == cell.color_at(y % cell_side * cell_side + x % cell_side)
      }
    }
}

// A postponed cell's priority, or 0 for one that's up to date.
pub fn Animator.priority(self, column: Int, row: Int) -> Int {
  require 0 <= column < @machine.columns, 0 <= row < @machine.rows

  @entries[row * @machine.columns + column].wait.priority()
}

// Only the cells whose source has changed are fitted again, so a still picture can't flicker.
simd fn refit(
  source: Frame,
  machine: Machine,
  edit fitter: Fitter,
  edit sources: [Patch],
  edit backdrops: [Backdrop],
  edit entries: [Entry],
) {
  require source.width == machine.width(), source.height == machine.height()
  require sources.size == machine.cell_count(), entries.size == machine.cell_count()
  require backdrops.size == machine.cell_count()

  proved require are_fitted(entries, sources, backdrops, fitter.tables.palette)

  claim fitter.tables == old fitter.tables
    and are_fitted(entries, sources, backdrops, fitter.tables.palette)
  claim keeps_places(old entries, entries) and are_cells_of(source, machine, sources, sources.size)
  claim keeps_backdrops(old backdrops, backdrops, sources)
  claim every index, patch in sources {
    patch != (old sources)[index] or entries[index] == (old entries)[index]
  }

  for row in 0..machine.rows {
    invariant is_refitted(old entries, entries, old sources, sources, row * machine.columns)
    invariant keeps_backdrops(old backdrops, backdrops, sources)
    invariant every later in row * machine.columns..backdrops.size {
      backdrops[later] == (old backdrops)[later]
    }

    for column in 0..machine.columns {
      spec done = row * machine.columns + column

      invariant fitter.tables == old fitter.tables
        and are_fitted(entries, sources, backdrops, fitter.tables.palette)
      invariant are_cells_of(source, machine, sources, done)

      index = row * machine.columns + column
      if not source.read_cell(column, row, edit sources[index]) { continue }
      current = entries[index].current
      content = backdrops[index].fit(sources[index], current, edit fitter)
      entries[index].want(content, fitter.tables.difference(current.cell, content.cell))
    }
  }
}
