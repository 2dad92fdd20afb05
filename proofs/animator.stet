// The lemmas that carry what's known of each cell over to the whole screen.

part of animator

proof fn memory_shows_cells(picture: Picture, machine: Machine, entries: [Entry], memory: [u8]) {
  require picture.width == machine.width(), picture.height == machine.height()
  require entries.size == machine.cell_count(), is_in_memory(machine, entries, memory)
  require every y in 0..machine.height() { shows_line(picture.pixels, machine, memory, y) }

  claim shows_whole_cells(picture, machine, entries)

  prove every y in 0..picture.height {
    every x in 0..picture.width {
      cell = entries[y / cell_side * machine.columns + x / cell_side].current.cell
      picture.at(x, y) == cell.color_at(y % cell_side * cell_side + x % cell_side)
    }
  } by {
    column = x / cell_side
    cell = entries[y / cell_side * machine.columns + column].current.cell
    prove memory[machine.pattern_address(column, y)] == cell.pattern_byte(y % cell_side)
    prove memory[machine.colors_address(column, y / cell_side)] == cell.colors_byte()
    bytes_show_cell(cell, x % cell_side, y % cell_side)
  }
}

// A cell's bytes mean to the video unit what the cell means to the fitter.
proof fn bytes_show_cell(cell: Cell, x: Int, y: Int) {
  require 0 <= x < cell_side, 0 <= y < cell_side

  claim color_at(cell.pattern_byte(y), cell.colors_byte(), x) == cell.color_at(y * cell_side + x)
}

// The first few cells have been fitted again if their source changed, and no others have.
spec fn is_refitted(
  before: [Entry],
  after: [Entry],
  old_sources: [Patch],
  sources: [Patch],
  count: Int,
) -> Bool {
  keeps_places(before, after)
    and old_sources.size == after.size
    and sources.size == after.size
    and every index, patch in sources {
      if patch == old_sources[index] { after[index] == before[index] } else { index < count }
    }
}

internal proof fn Animator.wants_faithful_cell(
  self,
  source: Frame,
  column: Int,
  row: Int,
  patch: Patch,
) {
  require 0 <= column < @machine.columns, 0 <= row < @machine.rows
  require @has_source(source), source.has_patch(column, row, patch)

  claim is_faithful(@entry(column, row).wanted.cell, patch, @palette())

  index = row * @machine.columns + column
  source.has_one_patch(column, row, @sources[index], patch)
  prove @sources[index] == patch
}

internal proof fn Animator.wants_backdrop(
  self,
  source: Frame,
  column: Int,
  row: Int,
  patch: Patch,
) {
  require 0 <= column < @machine.columns, 0 <= row < @machine.rows
  require @has_source(source), source.has_patch(column, row, patch)

  claim @backdrop(column, row).is_behind(patch, @entry(column, row).wanted.cell)

  index = row * @machine.columns + column
  source.has_one_patch(column, row, @sources[index], patch)
}

// A frame that has a character in a cell, or the same scenery, leaves the backdrop's scenery alone.
internal proof fn Animator.keeps_backdrop(
  self,
  before: Animator,
  source: Frame,
  column: Int,
  row: Int,
) {
  require 0 <= column < @machine.columns, 0 <= row < @machine.rows, before.machine == @machine
  require @has_source(source), keeps_backdrops(before.backdrops, @backdrops, @sources)
  require source.has_character(column, row)
    or source.has_patch(column, row, before.backdrop(column, row).patch)

  claim @backdrop(column, row).has_scenery_of(before.backdrop(column, row))

  index = row * @machine.columns + column
  prove source.has_patch(column, row, @sources[index])
  source.has_one_patch(column, row, @sources[index], before.backdrop(column, row).patch)
}

internal proof fn Animator.picture_shows_cell(self, picture: Picture, column: Int, row: Int) {
  require 0 <= column < @machine.columns, 0 <= row < @machine.rows
  require shows_whole_cells(picture, @machine, @entries)

  claim every at in 0..cell_pixels {
    (x, y) = (column * cell_side + at % cell_side, row * cell_side + at / cell_side)
    picture.at(x, y) == @entry(column, row).current.cell.color_at(at)
  } by {
    (x, y) = (column * cell_side + at % cell_side, row * cell_side + at / cell_side)
    picture_shows_pixel(picture, @machine, @entries, x, y)
  }
}

proof fn picture_shows_pixel(picture: Picture, machine: Machine, entries: [Entry], x: Int, y: Int) {
  require shows_whole_cells(picture, machine, entries),
    0 <= x < picture.width,
    0 <= y < picture.height

  spec cell = entries[y / cell_side * machine.columns + x / cell_side].current.cell
  claim picture.at(x, y) == cell.color_at(y % cell_side * cell_side + x % cell_side)
}
