// Gives frames to an animator as a caller would, and reads what it then shows.

import /twocolor { Animator, Color, Frame, Machine, Palette, Picture }
import ./scenes { Run, dots_of, frame_of }

// It has room to write its whole screen in every frame.
pub fn one_cell_animator(steadiness: u8 = 12, palette: Palette = Palette.cga()) -> Animator {
  Animator.new(Machine.new(8, 8), palette, 9, steadiness)
}

// Steps each frame, and holds the last so that it's seen.
pub fn picture_after(edit animator: Animator, frames: [Frame]) -> Picture {
  for frame in frames { expect animator.step(frame).postponed == 0 }
  animator.hold().shown
}

// The colors that an animator with the CGA palette shows for one more frame.
pub fn colors_after(edit animator: Animator, frame: Frame) -> List<Color> {
  picture_after(edit animator, [frame]).colors(Palette.cga())
}

// What a new screen of one cell shows after these frames.
pub fn picture_of(
  frames: [Frame],
  steadiness: u8 = 12,
  palette: Palette = Palette.cga(),
) -> Picture {
  var animator = one_cell_animator(steadiness, palette)
  picture_after(edit animator, frames)
}

// The same in the CGA palette, from runs of pixels to runs of a count and a color.
pub fn shown_after(sources: [List<Run>], steadiness: u8 = 12) -> List<(Int, Color)> {
  picture = picture_of(sources.map(runs => frame_of(dots_of(runs))), steadiness)
  colors = picture.colors(Palette.cga())
  colors.chunks_by(color => color).map(run => (run.size, run[0]))
}
