// A simulated video unit: its memory, and a beam that draws from it while it's being written.

must only panic explicitly

import ./machine { Machine, Side, cell_side }
import ./palette { Color, ColorIndex, Palette }

// One byte for video memory, and the tick of the frame at which to write it.
pub data Write { tick: Int, address: u32, value: u8 }

// What the beam drew in one frame: an index into the palette for each pixel, line by line.
pub type Picture {
  pub readonly width: Side,
  pub readonly height: Side,
  pub readonly pixels: List<ColorIndex>,
} where pixels.size == width * height

pub fn Picture.at(self, x: Int, y: Int) -> ColorIndex {
  require 0 <= x < @width, 0 <= y < @height

  @pixels[y * @width + x]
}

pub fn Picture.colors(self, palette: Palette) -> List<Color> {
  @pixels.map(index => palette.color(index))
}

pub type VideoUnit { pub readonly machine: Machine, pub readonly memory: List<u8> }
  where memory.size == machine.memory_size()

// Each case has the position of the write in its list.
pub type BadWrite = out_of_order(Size) | outside_frame(Size) | outside_memory(Size)

BadWrite is Shown {
  fn text(self) -> Text {
    match self {
      :out_of_order(at) => "write {at} isn't later than the one before it"
      :outside_frame(at) => "write {at} has a tick that's outside the frame"
      :outside_memory(at) => "write {at} has an address that's outside video memory"
    }
  }
}

// The memory starts as zeros, so the whole screen has the palette's first color.
pub fn VideoUnit.new(machine: Machine) -> VideoUnit {
  VideoUnit { machine, memory: List.filled(machine.memory_size(), u8(0)) }
}

// Runs one frame, making each write at its tick, and returns what the beam drew. The beam reads a
// whole line just before the line's first tick, so badly timed writes tear the picture as they
// would on a real screen. If a write is refused, none is made.
pub fn VideoUnit.scan(edit self, writes: [Write]) -> Picture fails BadWrite {
  machine = @machine
  check_writes(machine, writes)
  width = machine.width()
  var pixels = List<ColorIndex>.filled(width * machine.height(), 0), next: Size = 0
  for y in 0..machine.height() {
    while next < writes.size and writes[next].tick < y * machine.writes_per_line {
      @memory[writes[next].address] = writes[next].value
      next += 1
    }

    patterns = @memory[machine.pattern_address(0, y)..][..machine.columns]
    colors = @memory[machine.colors_address(0, y / cell_side)..][..machine.columns]
    draw_line(patterns, colors, edit pixels[y * width..][..width])
  }

  for write in writes[next..] { @memory[write.address] = write.value }
  Picture { width, height: machine.height(), pixels }
}

fn check_writes(machine: Machine, writes: [Write]) fails BadWrite {
  for at, write in writes {
    if not 0 <= write.tick < machine.frame_ticks() { fail :outside_frame(at) }
    if at > 0 and write.tick <= writes[at - 1].tick { fail :out_of_order(at) }
    if write.address >= machine.memory_size() { fail :outside_memory(at) }
  }
}

// A pattern's highest bit is its leftmost pixel. A 1 shows the ink, which is the low half of the
// colors byte, and a 0 shows the paper, which is the high half.
simd fn draw_line(patterns: [u8], colors: [u8], edit line: [ColorIndex]) {
  require colors.size == patterns.size, line.size == patterns.size * cell_side

  for column, pattern in patterns {
    ink = colors[column] & 15
    paper = colors[column] >> 4
    for x in 0..cell_side {
      line[column * cell_side + x] = if pattern & (u8(0x80) >> x) != 0 { ink } else { paper }
    }
  }
}
