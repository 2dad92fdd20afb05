// What a cell owes the pixels that were drawn in it. The claims are stated in these terms, which
// know nothing of how the fitter chooses.

import ./cell { Cell }
import ./distance { distance }
import ./frame { Patch, Pixel, color_of, importance_of }
import ./palette { ColorIndex, Palette, max_colors }

// How far a pixel is from one of the palette's colors. The index goes around the palette.
pub spec fn gap(pixel: Pixel, palette: Palette, index: Int) -> Int {
  distance(color_of(pixel), palette.color(u8(index.floor_mod(max_colors))))
}

// Every color in a tie is nearest.
pub spec fn is_nearest(pixel: Pixel, palette: Palette, index: Int) -> Bool {
  every other in 0..max_colors { gap(pixel, palette, index) <= gap(pixel, palette, other) }
}

pub spec fn is_scenery(pixel: Pixel) -> Bool { importance_of(pixel) == 0 }

pub spec fn is_only_scenery(patch: Patch) -> Bool {
  every pixel in patch { is_scenery(pixel) }
}

pub spec fn is_scenery_color(patch: Patch, palette: Palette, index: Int) -> Bool {
  any pixel in patch { is_scenery(pixel) and is_nearest(pixel, palette, index) }
}

// A character shares the cell with 8 or more pixels of scenery.
pub spec fn has_character_and_scenery(patch: Patch) -> Bool {
  patch.count(pixel => is_scenery(pixel)) >= 8 and any pixel in patch { not is_scenery(pixel) }
}

// The character doesn't turn the tree red.
pub spec fn spares_scenery(cell: Cell, patch: Patch, palette: Palette) -> Bool {
  if not has_character_and_scenery(patch) { return true }
  every at, pixel in patch {
    if is_scenery(pixel) { is_scenery_color(patch, palette, cell.color_at(at)) }
  }
}

pub spec fn is_drawn_in(patch: Patch, palette: Palette, a: ColorIndex, b: ColorIndex) -> Bool {
  every pixel in patch {
    color_of(pixel) == palette.color(a) or color_of(pixel) == palette.color(b)
  }
}

// The two may be the same color.
pub spec fn is_two_colored(patch: Patch, palette: Palette) -> Bool {
  any a: ColorIndex {
    any b: ColorIndex { is_drawn_in(patch, palette, a, b) }
  }
}

pub spec fn is_exact(cell: Cell, patch: Patch, palette: Palette) -> Bool {
  every at, pixel in patch { palette.color(cell.color_at(at)) == color_of(pixel) }
}

// Rules 4 and 7 of NOTES.md.
pub spec fn is_faithful(cell: Cell, patch: Patch, palette: Palette) -> Bool {
  (is_exact(cell, patch, palette) or not is_two_colored(patch, palette))
    and spares_scenery(cell, patch, palette)
}
