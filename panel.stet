// A rectangle of cells that are served ahead of the others, such as those that show a score.

must only panic explicitly

import ./machine { CellCount, Machine }

pub data Panel { column: Size, row: Size, width: CellCount, height: CellCount }

// The rectangle that was asked for, and the size of the screen, all in cells.
pub data BadPanel {
  column: Int,
  row: Int,
  width: Int,
  height: Int,
  screen_columns: CellCount,
  screen_rows: CellCount,
}

BadPanel is Shown {
  fn text(self) -> Text {
    panel = "a panel of {@width} by {@height} cells at column {@column}, row {@row}"
    screen = "a screen of {@screen_columns} by {@screen_rows} cells"
    if @width < 1 or @height < 1 { return "{panel} is empty, on {screen}" }
    "{panel} isn't wholly on {screen}"
  }
}

pub fn Panel.new(machine: Machine, column: Int, row: Int, width: Int, height: Int) -> Panel
    fails BadPanel {
  (columns, rows) = (machine.columns, machine.rows)
  if column < 0 or row < 0 or not (1 <= width <= columns - column and 1 <= height <= rows - row) {
    fail BadPanel { column, row, width, height, screen_columns: columns, screen_rows: rows }
  }

  Panel { column, row, width, height }
}

// The index counts the screen's cells row by row.
pub fn is_in_panel(panel: Panel?, machine: Machine, index: Int) -> Bool {
  panel is some(area)
    and area.column <= index % machine.columns < area.column + area.width
    and area.row <= index / machine.columns < area.row + area.height
}
