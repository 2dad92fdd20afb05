// What a cell owes the pixels that were drawn in it. The claims are stated in these terms, which
// know nothing of how the fitter chooses.

import ./cell { Cell }
import ./distance { distance }
import ./frame { Patch, Pixel, cell_pixels, color_of, importance_of }
import ./palette { ColorIndex, Palette, max_colors }

// How far a pixel is from one of the palette's colors. The index goes around the palette.
pub spec fn gap(pixel: Pixel, palette: Palette, index: Int) -> Int {
  distance(color_of(pixel), palette.color(u8(index.floor_mod(max_colors))))
}

// Every color in a tie is nearest.
pub spec fn is_nearest(pixel: Pixel, palette: Palette, index: Int) -> Bool {
  every other in 0..max_colors { gap(pixel, palette, index) <= gap(pixel, palette, other) }
}

// A pixel's own color is the first of its nearest.
pub spec fn is_own_color(pixel: Pixel, palette: Palette, index: Int) -> Bool {
  is_nearest(pixel, palette, index)
    and every earlier in 0..index { gap(pixel, palette, earlier) > gap(pixel, palette, index) }
}

pub spec fn is_scenery(pixel: Pixel) -> Bool { importance_of(pixel) == 0 }

pub spec fn is_only_scenery(patch: Patch) -> Bool {
  every pixel in patch.pixels { is_scenery(pixel) }
}

pub spec fn is_scenery_color(patch: Patch, palette: Palette, index: Int) -> Bool {
  any pixel in patch.pixels { is_scenery(pixel) and is_nearest(pixel, palette, index) }
}

// In a cell that has an outline pixel, only outline pixels vote.
pub spec fn is_voter(patch: Patch, at: Int) -> Bool {
  0 <= at < cell_pixels
    and (patch.is_outline(at) or every other in 0..cell_pixels { not patch.is_outline(other) })
}

pub spec fn votes_for(patch: Patch, palette: Palette, index: Int) -> Int {
  range_list(0, cell_pixels).sum(at => {
    is_for = is_voter(patch, at) and is_own_color(patch.pixels[at], palette, index)
    if is_for { Int(importance_of(patch.pixels[at])) } else { 0 }
  })
}

// The lead is the first of the colors with the most votes.
pub spec fn is_lead(patch: Patch, palette: Palette, lead: ColorIndex) -> Bool {
  every other in 0..max_colors {
    votes_for(patch, palette, other) + Int(other < lead) <= votes_for(patch, palette, lead)
  }
}

pub spec fn is_copy(palette: Palette, lead: ColorIndex, index: Int) -> Bool {
  palette.color(u8(index.floor_mod(max_colors))) == palette.color(lead)
}

// How many pixels of scenery have a color among their nearest.
pub spec fn share_of(pixels: [Pixel], palette: Palette, index: Int) -> Int {
  pixels.count(pixel => is_scenery(pixel) and is_nearest(pixel, palette, index))
}

// The lead can't be a main color if 8 or more pixels of scenery would have to borrow it.
pub spec fn is_left_out(patch: Patch, palette: Palette, lead: ColorIndex, index: Int) -> Bool {
  is_copy(palette, lead, index)
    and patch.pixels.count(pixel => is_scenery(pixel) and not is_nearest(pixel, palette, lead)) >= 8
}

// Every color that ties for the largest share is a main color.
pub spec fn is_main_color(patch: Patch, palette: Palette, lead: ColorIndex, index: Int) -> Bool {
  not is_left_out(patch, palette, lead, index) and every other in 0..max_colors {
    is_left_out(patch, palette, lead, other)
      or share_of(patch.pixels, palette, other) <= share_of(patch.pixels, palette, index)
  }
}

// What a pixel of scenery may show behind a character.
pub spec fn may_show(pixel: Pixel, patch: Patch, palette: Palette, index: Int) -> Bool {
  is_nearest(pixel, palette, index) or any lead: ColorIndex {
    is_lead(patch, palette, lead) and is_main_color(patch, palette, lead, index)
  }
}

// A character shares the cell with 8 or more pixels of scenery.
pub spec fn has_character_and_scenery(patch: Patch) -> Bool {
  patch.pixels.count(pixel => is_scenery(pixel)) >= 8
    and any pixel in patch.pixels { not is_scenery(pixel) }
}

// The character doesn't turn the tree red. Whatever the lead and the main colors are, scenery never
// shows a color that's foreign to all of it.
pub spec fn spares_scenery(cell: Cell, patch: Patch, palette: Palette) -> Bool {
  if not has_character_and_scenery(patch) { return true }
  every at, pixel in patch.pixels {
    if is_scenery(pixel) {
      may_show(pixel, patch, palette, cell.color_at(at))
        and is_scenery_color(patch, palette, cell.color_at(at))
    }
  }
}

// What an outline pixel may show.
pub spec fn is_own_or_lead(
  pixel: Pixel,
  patch: Patch,
  palette: Palette,
  index: ColorIndex,
) -> Bool {
  is_own_color(pixel, palette, index) or is_lead(patch, palette, index)
}

pub spec fn is_outline_color(patch: Patch, palette: Palette, index: Int) -> Bool {
  any at, pixel in patch.pixels { patch.is_outline(at) and is_own_color(pixel, palette, index) }
}

// An outline never breaks. Whatever the lead is, it only shows the own color of some outline pixel
// in the cell. So if they all have the same one, they all show it.
pub spec fn keeps_outline(cell: Cell, patch: Patch, palette: Palette) -> Bool {
  every at, pixel in patch.pixels {
    if patch.is_outline(at) {
      is_own_or_lead(pixel, patch, palette, cell.color_at(at))
        and is_outline_color(patch, palette, cell.color_at(at))
    }
  }
}

pub spec fn is_drawn_in(patch: Patch, palette: Palette, a: ColorIndex, b: ColorIndex) -> Bool {
  every pixel in patch.pixels {
    color_of(pixel) == palette.color(a) or color_of(pixel) == palette.color(b)
  }
}

// The two may be the same color.
pub spec fn is_two_colored(patch: Patch, palette: Palette) -> Bool {
  any a: ColorIndex {
    any b: ColorIndex { is_drawn_in(patch, palette, a, b) }
  }
}

pub spec fn is_exact(cell: Cell, patch: Patch, palette: Palette) -> Bool {
  every at, pixel in patch.pixels { palette.color(cell.color_at(at)) == color_of(pixel) }
}

// The two may be the same color.
pub spec fn has_two_own_colors(patch: Patch, palette: Palette) -> Bool {
  any a: ColorIndex {
    any b: ColorIndex {
      every pixel in patch.pixels {
        is_own_color(pixel, palette, a) or is_own_color(pixel, palette, b)
      }
    }
  }
}

// If a cell with a character has room for every pixel's own color, each shows its own.
pub spec fn keeps_own_colors(cell: Cell, patch: Patch, palette: Palette) -> Bool {
  if is_only_scenery(patch) or not has_two_own_colors(patch, palette) { return true }
  every at, pixel in patch.pixels { is_own_color(pixel, palette, cell.color_at(at)) }
}

// Two pixels have the same color and importance, and are both outline pixels or both not.
pub spec fn are_alike(patch: Patch, a: Int, b: Int) -> Bool {
  require 0 <= a < cell_pixels, 0 <= b < cell_pixels

  patch.pixels[a] == patch.pixels[b] and patch.is_outline(a) == patch.is_outline(b)
}

// A character doesn't wear away or smear: in its cell, pixels that were drawn alike look alike.
pub spec fn is_even(cell: Cell, patch: Patch) -> Bool {
  is_only_scenery(patch) or every a in 0..cell_pixels {
    every b in 0..cell_pixels {
      if are_alike(patch, a, b) { cell.color_at(a) == cell.color_at(b) }
    }
  }
}

// Rules 4, 7, 9 and 12 of NOTES.md.
pub spec fn is_faithful(cell: Cell, patch: Patch, palette: Palette) -> Bool {
  (is_exact(cell, patch, palette) or not is_two_colored(patch, palette))
    and spares_scenery(cell, patch, palette)
    and keeps_outline(cell, patch, palette)
    and is_even(cell, patch)
    and keeps_own_colors(cell, patch, palette)
}
