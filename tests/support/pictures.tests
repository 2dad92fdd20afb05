// Gives frames to an animator as a caller would, and reads what it then shows.

import /twocolor { Animator, Color, Frame, Machine, Palette, Picture }

// It has room to write its whole screen in every frame.
pub fn one_cell_animator(steadiness: u8 = 12, palette: Palette = Palette.cga()) -> Animator {
  Animator.new(Machine.new(8, 8), palette, 9, steadiness)
}

// Steps each frame, and holds the last so that it's seen.
pub fn picture_after(edit animator: Animator, frames: [Frame]) -> Picture {
  for frame in frames { expect animator.step(frame).postponed == 0 }
  animator.hold().shown
}

// The colors that an animator with the CGA palette shows for one more frame.
pub fn colors_after(edit animator: Animator, frame: Frame) -> List<Color> {
  picture_after(edit animator, [frame]).colors(Palette.cga())
}
