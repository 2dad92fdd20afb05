// Remembers how a cell's scenery looked with no character in it, so that one leaves no trace.
//
// Steadiness favors the colors that a cell has. Once a character has left, those are the wrong ones
// to favor: they were chosen for the character, and would stay on still scenery for good.
//
// Steadiness also makes a cell's colors depend on each step of a fade. So while plain scenery
// changes behind a character, it's fitted as if it filled the cell.

must only panic explicitly

import ./backlog { Content }
import ./cell { Cell, cheapest_form }
import ./fidelity { is_faithful, is_only_scenery }
import ./fit { Fitter }
import ./frame { Patch, color_of, highest_importance, importance_of }
import ./palette { Color }

pub data Backdrop {
  // A cell's latest source that had no character, and what that was fitted to.
  patch: Patch,
  cell: Cell,

  // During a fade, how the cell would look by now if no character had come.
  faded: Cell? = none,
}

// Returns what the cell should hold for a new source, given what it holds now.
pub inline fn Backdrop.fit(
  edit self,
  patch: Patch,
  current: Content,
  edit fitter: Fitter,
) -> Content {
  spec palette = (old fitter).tables.palette

  proved require is_faithful(@cell, @patch, fitter.tables.palette)

  claim fitter.tables == old fitter.tables
  claim is_faithful(result.cell, patch, palette) and is_faithful(@cell, @patch, palette)
  claim @is_behind(patch, result.cell) and @follows(old self, patch)

  importance = highest_importance(patch)
  if importance > 0 {
    @follow_behind_character(patch, current, fitter)
    return Content { cell: fitter.fit(patch, current.cell), importance }
  }

  @follow_in_full_view(patch, current, edit fitter)
  Content { cell: cheapest_form(@cell, current.cell) }
}

// A fade starts when the scenery around a character is plain and has changed. It goes on with each
// frame whose scenery is plain, and passes over one in which that's mixed or wholly hidden.
inline fn Backdrop.follow_behind_character(
  edit self,
  patch: Patch,
  current: Content,
  fitter: Fitter,
) {
  color = plain_color(patch) else return
  if @faded is some(faded) {
    @faded = fitter.fit_plain(color, faded)  // It goes on.
  } else if not shows_scenery_of(patch, @patch) {
    @faded = fitter.fit_plain(color, @steady_cell(current))  // It starts.
  }
}

// A fade ends when new scenery is seen with no character, and replaces the backdrop. Scenery that's
// back as it began looks as it did then, but keeps its fade, so that the cell rejoins its neighbors
// at the next change.
inline fn Backdrop.follow_in_full_view(
  edit self,
  patch: Patch,
  current: Content,
  edit fitter: Fitter,
) {
  faded = @faded_after(patch, fitter)
  if patch == @patch {
    @faded = faded  // It goes on, unless the scenery is mixed.
  } else {
    @cell = fitter.fit(patch, faded else @steady_cell(current))
    @patch = patch
    @faded = none  // It ends.
  }
}

// Where any fade would be after this frame of scenery in full view. If that's mixed, there was no
// fade after all: it may only have seemed plain, with the rest of it behind the character.
inline fn Backdrop.faded_after(self, patch: Patch, fitter: Fitter) -> Cell? {
  faded = try @faded
  fitter.fit_plain(try plain_color(patch), faded)
}

// What steadiness favors if there's no fade: what's shown, unless that was fitted to a character.
inline fn Backdrop.steady_cell(self, current: Content) -> Cell {
  if current.importance > 0 { @cell } else { current.cell }
}

// The color of a patch's scenery, if it has some and that's all one color.
inline fn plain_color(patch: Patch) -> Color? {
  first = try patch.pixels.first_where(pixel => importance_of(pixel) == 0)
  if patch.pixels.any(pixel => importance_of(pixel) == 0 and pixel != first) { return none }
  color_of(first)
}

// Whether each pixel that no character hides is the same as in the other patch.
inline fn shows_scenery_of(patch: Patch, other: Patch) -> Bool {
  for at, pixel in patch.pixels {
    if importance_of(pixel) == 0 and pixel != other.pixels[at] { return false }
  }

  true
}

// A source with no character is the backdrop's, and its cell looks like the backdrop's.
pub spec fn Backdrop.is_behind(self, patch: Patch, cell: Cell) -> Bool {
  if is_only_scenery(patch) { patch == @patch and cell.looks_like(@cell) }
}

// Only other scenery replaces a backdrop.
pub spec fn Backdrop.follows(self, before: Backdrop, patch: Patch) -> Bool {
  @has_scenery_of(before) or (is_only_scenery(patch) and patch != before.patch)
}

pub spec fn Backdrop.has_scenery_of(self, other: Backdrop) -> Bool {
  @patch == other.patch and @cell == other.cell
}
