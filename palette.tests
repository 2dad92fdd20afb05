test "a palette has from 1 to 16 colors" {
  expect Palette.new([]) fails BadPalette { size: 0 }
  expect Palette.new(List<Color>.filled(17, 0)) fails BadPalette { size: 17 }
  expect Palette.new(List<Color>.filled(16, 0)) succeeds
}

test "an index past the end of a short palette means its first color" {
  palette = Palette.new([0x102030, rgb(0x40, 0x50, 0x60)])
  expect palette.size == 2 and palette.color(1) == 0x405060 and palette.color(15) == 0x102030
}

test "a CGA color has a bit each for blue, green, red and brightness, except brown" {
  index = each(0..16)
  levels = [4, 2, 1].map(bit => u8(0xaa * (index / bit % 2) + 0x55 * (index / 8)))
  expected = if index == 6 { 0xaa5500 } else { rgb(levels[0], levels[1], levels[2]) }
  expect Palette.cga().color(u8(index)) == expected
}
