// A screen that's simulated a tick at a time, and shares no code with the package's video unit.

import /cell { Cell }
import /twocolor { Write }
import ./model
import ./setup { Setup }

pub data Screen { setup: Setup, memory: List<u8> }

pub fn Screen.cell(self, column: Int, row: Int) -> Cell {
  columns = @setup.columns
  var pattern: u64 = 0
  for y in row * 8..row * 8 + 8 { pattern = pattern * 256 + u64(@memory[y * columns + column]) }
  colors = @memory[8 * columns * @setup.rows + row * columns + column]
  Cell { pattern, ink: colors % 16, paper: colors / 16 }
}

fn Screen.line(self, y: Int) -> List<Int> {
  var line = List<Int>()
  for column in 0..@setup.columns {
    line.extend(model.looks(@cell(column, y / 8))[y % 8 * 8..][..8])
  }

  line
}

pub fn Screen.picture(self) -> List<Int> {
  List.filled_by(@setup.rows * 8, y => @line(y)).flatten()
}

// Returns what the beam drew. It has to be the same whenever in a line's time the beam reads it.
pub fn Screen.play(edit self, writes: [Write]) -> List<Int> {
  height = @setup.rows * 8
  var drawn = List<Int>(), next = 0
  for y in 0..height + @setup.blank_lines() {
    line = if y < height { @line(y) } else { [] }
    drawn.extend(line)
    for tick in y * @setup.speed..(y + 1) * @setup.speed {
      if writes.get(next) is some(write) and write.tick == tick {
        expect @memory[write.address] != write.value
        @memory[write.address] = write.value
        next += 1
        expect y >= height or @line(y) == line
      }
    }
  }

  // Each write had a tick of its own inside the frame.
  expect next == writes.size
  drawn
}
