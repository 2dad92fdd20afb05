// The demo's second character, which is a sprite of four colors with an outline.

import twocolor { Color, Frame, Sprite }

const outline: Color = 0x181020
const pose_width = 14

// Two poses side by side, facing right. The outline will take the place of their outermost pixels.
const sheet = [
  "....hhhhhh........hhhhhh....",
  "...hhhhhhhh......hhhhhhhh...",
  "..hhhhhhhhhhhh..hhhhhhhhhhhh",
  "..hhhhhhhhhh....hhhhhhhhhh..",
  "..ffffffffff....ffffffffff..",
  "..fffffftfff....fffffftfff..",
  "..ffffffffff....ffffffffff..",
  "...ffffffff......ffffffff...",
  "....cccccc........cccccc....",
  "..cccccccccc.....cccccccc...",
  ".cccccccccccc...cccccccccc..",
  "cccccccccccccc..cccccccccc..",
  "fffccccccccfff..cccccccccc..",
  "fffccccccccfff..ccccffcccc..",
  "...tttttttt......tttttttt...",
  "...tttttttt.......tttttt....",
  "..tttt..tttt.......tttt.....",
  ".tttt....tttt......tttt.....",
  ".tttt....tttt......ttttt....",
  ".ttttt...ttttt.....tttttt...",
]

// The hat, the face, the coat and the trousers, as 0xRRGGBBAA.
table paint(letter: u8) -> u32 {
  'h'  => 0xffe050ff
  'f'  => 0xf0c090ff
  'c'  => 0xf09028ff
  't'  => 0x303880ff
  else => 0
}

// It walks in from the right, so it's mirrored.
pub fn draw(edit frame: Frame, time: Size, importance: u8) {
  var bytes = List<u8>()
  for line in sheet {
    for letter in line.bytes { bytes.put_be32(paint(letter)) }
  }

  poses = Sprite.from_rgba(2 * pose_width, sheet.size, bytes)
  pose = poses.cut(time / 5 % 2 * pose_width, 0, pose_width, poses.height)
  frame.draw(pose, frame.width - time, 56, importance, mirrored: true, outline: outline)
}
