// Short ways to write down a source frame, and to read one back.

import /twocolor { Color, Frame, Machine, Sprite }
import ./cga { yellow }
import ./model { Dot }

pub data Square { left: Int, top: Int, side: Int, color: Color, importance: u8 = 0 }

// A row of cells of plain scenery, with squares drawn over it in order.
pub fn scene(scenery: Color, squares: [Square] = [], cells: Size = 1) -> Frame {
  var frame = Frame.new(Machine.new(8 * cells, 8), scenery)
  for square in squares {
    for y in square.top..square.top + square.side {
      for x in square.left..square.left + square.side {
        frame.set(x, y, square.color, square.importance)
      }
    }
  }

  frame
}

// The squares that paint the left and the right half of a column's cell.
pub fn halves(column: Size, left: Color, right: Color, importance: u8 = 0) -> List<Square> {
  [(0, left), (4, right)].flat_map(((x, color)) => {
    [0, 4].map(top => Square { left: 8 * column + x, top, side: 4, color, importance })
  })
}

// The colors of a cell in which this scene comes out exactly.
pub fn exactly(scenery: Color, squares: [Square] = []) -> List<Color> {
  frame = scene(scenery, squares)
  List.filled_by(64, at => frame.color(at % 8, at / 8))
}

// Pixels in a row, in reading order: how many, their color, and their importance.
pub type Run = (Size, Color, u8)

pub fn dots_of(runs: [Run]) -> List<Dot> {
  runs.flat_map(((count, color, importance)) => List.filled(count, Dot { color, importance }))
}

// A frame of one cell, with no outline pixels.
pub fn frame_of(dots: [Dot]) -> Frame {
  require dots.size == 64

  var frame = scene(0)
  for at, dot in dots { frame.set(at % 8, at / 8, dot.color, dot.importance) }
  frame
}

pub fn dot_at(frame: Frame, x: Int, y: Int) -> Dot {
  Dot {
    color: frame.color(x, y),
    importance: frame.importance(x, y),
    is_outline: frame.is_outline(x, y),
  }
}

// A cell's pixels, in reading order.
pub fn dots_in(frame: Frame, column: Int, row: Int) -> List<Dot> {
  List.filled_by(64, at => dot_at(frame, column * 8 + at % 8, row * 8 + at / 8))
}

// A clear pixel is none.
pub fn sprite_of(lines: [List<Color?>]) -> Sprite {
  var bytes = List<u8>()
  for line in lines {
    for paint in line {
      bytes.put_be32(if paint is some(color) { color * 256 + 255 } else { 0 })
    }
  }

  Sprite.from_rgba(lines[0].size, lines.size, bytes)
}

// A solid square, with a color for each half.
pub fn square_sprite(side: Size, top: Color = yellow, bottom: Color = yellow) -> Sprite {
  sprite_of(
    List.filled_by(side, y => List<Color?>.filled(side, if y < side / 2 { top } else { bottom }))
  )
}

pub fn dots_by_line(frame: Frame) -> List<List<Dot>> {
  List.filled_by(frame.height, y => List.filled_by(frame.width, x => dot_at(frame, x, y)))
}

// The first lines of a frame, with an o for each outline pixel.
pub fn outline_map(frame: Frame, lines: Size = 8) -> List<Text> {
  dots_by_line(frame)[..lines]
    .map(line => line.map(dot => if dot.is_outline { "o" } else { "." }).join(""))
}
