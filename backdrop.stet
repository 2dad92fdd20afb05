// Remembers how a cell's scenery looked with no character in it, so that one leaves no trace.
//
// Steadiness favors the colors that a cell has. Once a character has left, those are the wrong ones
// to favor: they were chosen for the character, and would stay on still scenery for good.
//
// Steadiness also makes a cell's colors depend on each step of a fade. So while plain scenery
// changes behind a character, it's fitted as if it filled the cell.

must only panic explicitly

import ./backlog { Content }
import ./cell { Cell, cheapest_form }
import ./fidelity { is_faithful, is_only_scenery }
import ./fit { Fitter }
import ./frame { Patch, color_of, highest_importance, importance_of }
import ./palette { Color }

pub data Backdrop {
  // A cell's latest source that had no character, and what that was fitted to.
  patch: Patch,
  cell: Cell,

  // How the cell would look with no character, once plain scenery has changed behind one.
  faded: Cell? = none,
}

// Returns what the cell should hold for a new source, given what it holds now.
pub inline fn Backdrop.fit(
  edit self,
  patch: Patch,
  current: Content,
  edit fitter: Fitter,
) -> Content {
  spec palette = (old fitter).tables.palette

  proved require is_faithful(@cell, @patch, fitter.tables.palette)

  claim fitter.tables == old fitter.tables
  claim is_faithful(result.cell, patch, palette) and is_faithful(@cell, @patch, palette)
  claim @is_behind(patch, result.cell) and @follows(old self, patch)

  importance = highest_importance(patch)
  steady = if current.importance > 0 { @cell } else { current.cell }
  if importance > 0 or @faded is not none { @follow_fade(patch, steady, fitter) }
  if importance > 0 {
    return Content { cell: fitter.fit(patch, current.cell), importance }
  }

  // Scenery that ends as it began looks as it did then. The faded cell is kept, so that the cell
  // rejoins its neighbors at the next change.
  if patch != @patch {
    self = Backdrop { patch, cell: fitter.fit(patch, @faded else steady) }
  }

  Content { cell: cheapest_form(@cell, current.cell) }
}

// A new fade starts from the steady cell.
inline fn Backdrop.follow_fade(edit self, patch: Patch, steady: Cell, fitter: Fitter) {
  color = plain_color(patch) else {
    // Mixed scenery may have seemed plain, with the rest of it behind the character.
    if highest_importance(patch) == 0 { @faded = none }
    return
  }

  if @faded is none and shows_scenery_of(patch, @patch) { return }
  @faded = fitter.fit_plain(color, @faded else steady)
}

// The color of a patch's scenery, if it has some and that's all one color.
inline fn plain_color(patch: Patch) -> Color? {
  first = try patch.pixels.first_where(pixel => importance_of(pixel) == 0)
  if patch.pixels.any(pixel => importance_of(pixel) == 0 and pixel != first) { return none }
  color_of(first)
}

// Whether each pixel that no character hides is the same as in the other patch.
inline fn shows_scenery_of(patch: Patch, other: Patch) -> Bool {
  for at, pixel in patch.pixels {
    if importance_of(pixel) == 0 and pixel != other.pixels[at] { return false }
  }

  true
}

// A source with no character is the backdrop's, and its cell looks like the backdrop's.
pub spec fn Backdrop.is_behind(self, patch: Patch, cell: Cell) -> Bool {
  if is_only_scenery(patch) { patch == @patch and cell.looks_like(@cell) }
}

// Only other scenery replaces a backdrop.
pub spec fn Backdrop.follows(self, before: Backdrop, patch: Patch) -> Bool {
  @has_scenery_of(before) or (is_only_scenery(patch) and patch != before.patch)
}

pub spec fn Backdrop.has_scenery_of(self, other: Backdrop) -> Bool {
  @patch == other.patch and @cell == other.cell
}
