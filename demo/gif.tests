test "two small pictures, worked by hand" {
  file = encode([[0x112233, 0x445566], [0x445566, 0x445566]], 2)
  expect file[..19]
    == concat(["GIF89a", [2, 0, 1, 0, 0xf6, 0, 0], [0x11, 0x22, 0x33, 0x44, 0x55, 0x66]])
  header: List<u8> = [0x21, 0xf9, 4, 0, 4, 0, 0, 0, 0x2c, 0, 0, 0, 0, 2, 0, 1, 0, 0, 7]
  expect file[13 + 3 * 128 + 19..]
    == concat([header, [3, 128, 0, 1, 1, 129, 0], header, [3, 128, 1, 1, 1, 129, 0], [0x3b]])
}
