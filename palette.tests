test "a palette has from 1 to 16 colors" {
  expect Palette.new([]) fails BadPalette { size: 0 }
  expect Palette.new(List<Color>.filled(17, 0)) fails BadPalette { size: 17 }
  expect Palette.new(List<Color>.filled(16, 0)) succeeds
}

test "an index past the end of a short palette means its first color" {
  palette = Palette.new([0x102030, rgb(0x40, 0x50, 0x60)])
  expect palette.size == 2 and palette.color(1) == 0x405060 and palette.color(15) == 0x102030
}
