// A simulated video unit: its memory, and a beam that draws from it while it's being written.

must only panic explicitly

import ./machine { Machine, Side, cell_side }
import ./palette { Color, ColorIndex, Palette }

// One byte for video memory, and the tick of the frame at which to write it.
pub data Write { tick: Int, address: u32, value: u8 }

// What the beam drew in one frame: an index into the palette for each pixel, line by line.
pub type Picture {
  pub readonly width: Side,
  pub readonly height: Side,
  pub readonly pixels: List<ColorIndex>,
} where pixels.size == width * height

pub fn Picture.at(self, x: Int, y: Int) -> ColorIndex {
  require 0 <= x < @width, 0 <= y < @height

  @pixels[y * @width + x]
}

pub fn Picture.colors(self, palette: Palette) -> List<Color> {
  @pixels.map(index => palette.color(index))
}

pub type VideoUnit { pub readonly machine: Machine, pub readonly memory: List<u8> }
  where memory.size == machine.memory_size()

// Each case has the position of the write in its list.
pub type BadWrite = out_of_order(Size) | outside_frame(Size) | outside_memory(Size)

BadWrite is Shown {
  fn text(self) -> Text {
    match self {
      :out_of_order(at) => "write {at} isn't later than the one before it"
      :outside_frame(at) => "write {at} has a tick that's outside the frame"
      :outside_memory(at) => "write {at} has an address that's outside video memory"
    }
  }
}

// The memory starts as zeros, so the whole screen has the palette's first color.
pub fn VideoUnit.new(machine: Machine) -> VideoUnit {
  VideoUnit { machine, memory: List.filled(machine.memory_size(), u8(0)) }
}

// Runs one frame, making each write at its tick, and returns what the beam drew. The beam reads a
// whole line just before the line's first tick, so badly timed writes tear the picture as they
// would on a real screen. If a write is refused, none is made.
pub fn VideoUnit.scan(edit self, writes: [Write]) -> Picture fails BadWrite {
  claim @machine == old @machine
  claim if succeeds {
    result.width == @machine.width() and result.height == @machine.height()
  }

  claim succeeds == are_possible(@machine, writes)
  claim @memory == if succeeds { after_writes(old @memory, writes) } else { old @memory }

  // None of the writes that are behind the beam shows in this frame, even in part.
  spec is_hidden = every write in writes {
    (old @machine).is_behind_beam(write.address, write.tick)
  }

  claim if succeeds and is_hidden {
    every y in 0..@machine.height() { shows_line(result.pixels, @machine, old @memory, y) }
  }

  machine = @machine
  check_writes(machine, writes)
  width = machine.width()
  var pixels = List<ColorIndex>.filled(width * machine.height(), 0), next: Size = 0
  for y in 0..machine.height() {
    invariant next <= writes.size and @memory == after_writes(old @memory, writes[..next])

    // Nothing that the beam has yet to draw has been written.
    invariant if is_hidden {
      is_same_from_row(machine, @memory, old @memory, y / cell_side)
    }

    invariant if is_hidden {
      every done in 0..y { shows_line(pixels, machine, old @memory, done) }
    }

    while next < writes.size and writes[next].tick < y * machine.writes_per_line {
      invariant next <= writes.size and @memory == after_writes(old @memory, writes[..next])
      invariant if is_hidden {
        is_same_from_row(machine, @memory, old @memory, y / cell_side)
      }

      @memory[writes[next].address] = writes[next].value
      next += 1
    }

    patterns = @memory[machine.pattern_address(0, y)..][..machine.columns]
    colors = @memory[machine.colors_address(0, y / cell_side)..][..machine.columns]
    draw_line(patterns, colors, edit pixels[y * width..][..width])
  }

  for at, write in writes[next..] {
    invariant @memory == after_writes(old @memory, writes[..next + at])

    @memory[write.address] = write.value
  }

  Picture { width, height: machine.height(), pixels }
}

fn check_writes(machine: Machine, writes: [Write]) fails BadWrite {
  claim succeeds == are_possible(machine, writes)

  for at, write in writes {
    if not 0 <= write.tick < machine.frame_ticks() { fail :outside_frame(at) }
    if at > 0 and write.tick <= writes[at - 1].tick { fail :out_of_order(at) }
    if write.address >= machine.memory_size() { fail :outside_memory(at) }
  }
}

// A pattern's highest bit is its leftmost pixel. A 1 shows the ink, which is the low half of the
// colors byte, and a 0 shows the paper, which is the high half.
simd fn draw_line(patterns: [u8], colors: [u8], edit line: [ColorIndex]) {
  require colors.size == patterns.size, line.size == patterns.size * cell_side

  claim every x, index in line {
    index == color_at(patterns[x / cell_side], colors[x / cell_side], x % cell_side)
  }

  for column, pattern in patterns {
    ink = colors[column] & 15
    paper = colors[column] >> 4
    for x in 0..cell_side {
      line[column * cell_side + x] = if pattern & (u8(0x80) >> x) != 0 { ink } else { paper }
    }
  }
}

pub spec fn is_written(writes: [Write], address: Int) -> Bool {
  any write in writes { write.address == address }
}

// What memory holds once the writes have been made in order.
pub spec fn after_writes(memory: [u8], writes: [Write]) -> [u8] {
  claim result.size == memory.size
  claim every address, byte in result {
    if is_written(writes, address) {
      any write in writes { write.address == address and write.value == byte }
    } else {
      byte == memory[address]
    }
  }

  last = writes.last() else return memory
  before = after_writes(memory, writes[..writes.size - 1])
  if last.address < before.size { before.with_item_at(last.address, last.value) } else { before }
}

spec fn are_possible(machine: Machine, writes: [Write]) -> Bool {
  (every write in writes {
    0 <= write.tick < machine.frame_ticks() and write.address < machine.memory_size()
  }) and every at in 1..writes.size { writes[at - 1].tick < writes[at].tick }
}

pub spec fn color_at(pattern: u8, colors: u8, x: Int) -> Int {
  if 0 <= x < cell_side and pattern & (u8(0x80) >> x) != 0 { colors % 16 } else { colors / 16 }
}

// Line y of the pixels is what the memory holds for it.
pub spec fn shows_line(pixels: [ColorIndex], machine: Machine, memory: [u8], y: Int) -> Bool {
  0 <= y < machine.height()
    and memory.size == machine.memory_size()
    and pixels.size == machine.width() * machine.height()
    and every x in 0..machine.width() {
      pixels[y * machine.width() + x] == color_at(
        memory[machine.pattern_address(x / cell_side, y)],
        memory[machine.colors_address(x / cell_side, y / cell_side)],
        x % cell_side,
      )
    }
}

spec fn is_same_from_row(machine: Machine, a: [u8], b: [u8], row: Int) -> Bool {
  a.size == b.size and every address in 0..a.size {
    if machine.row_of(address) >= row { a[address] == b[address] }
  }
}

// Memory decides every pixel of a picture.
pub proof fn same_memory_shows_the_same(
  a: [ColorIndex],
  b: [ColorIndex],
  machine: Machine,
  memory: [u8],
) {
  require every y in 0..machine.height() {
    shows_line(a, machine, memory, y) and shows_line(b, machine, memory, y)
  }

  claim a == b

  prove every at in 0..a.size { a[at] == b[at] } by {
    (x, y) = (at % machine.width(), at / machine.width())
    prove shows_line(a, machine, memory, y) and shows_line(b, machine, memory, y)
  }
}
