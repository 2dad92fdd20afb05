// Remembers how a cell's scenery looked with no character in it, so that one leaves no trace.
//
// Steadiness favors the colors that a cell has. Once a character has left, those are the wrong ones
// to favor: they were chosen for the character, and would stay on still scenery for good.

must only panic explicitly

import ./backlog { Content }
import ./cell { Cell }
import ./fidelity { is_faithful, is_only_scenery }
import ./fit { Fitter, cheapest_form }
import ./frame { Patch, highest_importance }

// A cell's latest source that had no character, and what that was fitted to.
pub data Backdrop { patch: Patch, cell: Cell }

// Returns what the cell should hold for a new source, given what it holds now.
pub inline fn Backdrop.fit(
  edit self,
  patch: Patch,
  current: Content,
  edit fitter: Fitter,
) -> Content {
  spec palette = (old fitter).tables.palette

  proved require is_faithful(@cell, @patch, fitter.tables.palette)

  claim fitter.tables == old fitter.tables
  claim is_faithful(result.cell, patch, palette) and is_faithful(@cell, @patch, palette)
  claim @is_behind(patch, result.cell) and @follows(old self, patch)

  importance = highest_importance(patch)
  if importance > 0 {
    return Content { cell: fitter.fit(patch, current.cell), importance }
  }

  if patch != @patch {
    steady = if current.importance > 0 { @cell } else { current.cell }
    self = Backdrop { patch, cell: fitter.fit(patch, steady) }
  }

  Content { cell: cheapest_form(@cell, current.cell) }
}

// A source with no character is the backdrop's, and its cell looks like the backdrop's.
pub spec fn Backdrop.is_behind(self, patch: Patch, cell: Cell) -> Bool {
  if is_only_scenery(patch) { patch == @patch and cell.looks_like(@cell) }
}

// Only other scenery replaces a backdrop.
pub spec fn Backdrop.follows(self, before: Backdrop, patch: Patch) -> Bool {
  self == before or (is_only_scenery(patch) and patch != before.patch)
}
