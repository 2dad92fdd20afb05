// Gives sources to the package, and reads what it makes of them.

import /cell { Cell }
import /distance { Tables }
import /fit { Fitter }
import /frame { Patch }
import /twocolor { Animator, Color, Frame, Machine, Palette, Picture }
import ./model { Dot }
import ./scenes { Run, dots_of, frame_of }

// It has room to write its whole screen in every frame.
pub fn one_cell_animator(steadiness: u8 = 12, palette: Palette = Palette.cga()) -> Animator {
  Animator.new(Machine.new(8, 8), palette, 9, steadiness)
}

// Steps each frame, and holds the last so that it's seen.
pub fn picture_after(edit animator: Animator, frames: [Frame]) -> Picture {
  for frame in frames { expect animator.step(frame).postponed == 0 }
  animator.hold().shown
}

// The colors that an animator with the CGA palette shows for one more frame.
pub fn colors_after(edit animator: Animator, frame: Frame) -> List<Color> {
  picture_after(edit animator, [frame]).colors(Palette.cga())
}

// What a new screen of one cell shows after these frames.
pub fn picture_of(
  frames: [Frame],
  steadiness: u8 = 12,
  palette: Palette = Palette.cga(),
) -> Picture {
  var animator = one_cell_animator(steadiness, palette)
  picture_after(edit animator, frames)
}

// The same in the CGA palette, with the sources and the picture as runs.
pub fn shown_after(sources: [List<Run>], steadiness: u8 = 12) -> List<(Int, Color)> {
  picture = picture_of(sources.map(runs => frame_of(dots_of(runs))), steadiness)
  runs_of(picture.pixels.map(index => Int(index)))
}

// Turns indexes in the CGA palette into runs of a count and a color.
pub fn runs_of(looks: [Int]) -> List<(Int, Color)> {
  looks.chunks_by(index => index).map(run => (run.size, Palette.cga().color(u8(run[0]))))
}

// Asks the fitter alone, so that a test can choose what the cell holds now, and see its bytes.
pub fn fitted(
  dots: [Dot],
  current: Cell = Cell {},
  palette: Palette = Palette.cga(),
  steadiness: u8 = 0,
) -> Cell {
  var patch = Patch.new(0), fitter = Fitter.new(Tables.new(palette), steadiness)
  _ = frame_of(dots).read_cell(0, 0, edit patch)
  fitter.fit(patch, current)
}
