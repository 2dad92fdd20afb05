// What a cell owes the pixels that were drawn in it. The claims are stated in these terms, which
// know nothing of how the fitter chooses.

import ./distance { distance }
import ./frame { Patch, Pixel, color_of, importance_of }
import ./palette { Palette, max_colors }

// How far a pixel is from one of the palette's colors. The index goes around the palette.
pub spec fn gap(pixel: Pixel, palette: Palette, index: Int) -> Int {
  distance(color_of(pixel), palette.color(u8(index.floor_mod(max_colors))))
}

// Every color in a tie is nearest.
pub spec fn is_nearest(pixel: Pixel, palette: Palette, index: Int) -> Bool {
  every other in 0..max_colors { gap(pixel, palette, index) <= gap(pixel, palette, other) }
}

pub spec fn is_scenery(pixel: Pixel) -> Bool { importance_of(pixel) == 0 }

pub spec fn is_scenery_color(patch: Patch, palette: Palette, index: Int) -> Bool {
  any pixel in patch { is_scenery(pixel) and is_nearest(pixel, palette, index) }
}
