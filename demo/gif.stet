// Writes an animated GIF without compressing it.

import twocolor { Color }

// With this many colors, each code is one byte. The two codes after the colors' have special uses.
const max_colors = 128
const clear_code = 128
const end_code = 129

// A decoder widens its codes as its table grows, so the table is cleared before that happens.
const run_length = 120

const hundredths_per_picture = 4

// The pictures are all of one size, and can have up to 128 colors between them.
pub fn encode(pictures: [List<Color>], width: Size) -> List<u8> {
  height = pictures[0].size / width
  var codes = Map<Color, u8>(), body = List<u8>()
  for picture in pictures {
    body.extend([0x21, 0xf9, 4, 0, hundredths_per_picture, 0, 0, 0])
    body.extend([0x2c, 0, 0, 0, 0])
    put_size(edit body, width, height)
    body.extend([0, 7])
    for run in picture.chunks(run_length) {
      body.extend([u8(run.size + 1), clear_code])
      for color in run { body.push(codes.get_or_insert(color, u8(codes.size))) }
    }

    body.extend([1, end_code, 0])
  }

  if codes.size > max_colors { panic("the pictures have too many colors") }
  var file = copy "GIF89a".bytes
  put_size(edit file, width, height)
  file.extend([0xf6, 0, 0])
  for color, _ in codes { file.extend(color.be_bytes()[1..]) }
  file.grow_by(3 * (max_colors - codes.size), 0)

  // This extension makes the animation repeat.
  file.extend(concat([[0x21, 0xff, 11], "NETSCAPE2.0", [3, 1, 0, 0, 0]]))
  file.append(body)
  file.push(0x3b)
  file
}

fn put_size(edit file: List<u8>, width: Int, height: Int) {
  file.put_le16(u16(width))
  file.put_le16(u16(height))
}
