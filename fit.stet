// Chooses the two colors and the pattern that best stand for a cell's pixels.
//
// A pixel's error is its distance from the color that shows it, times its importance plus one. A
// pair's score is the sum of the errors when each pixel takes the nearer of the two, and the lowest
// score wins. To limit flicker, a cell keeps its pair while that scores nearly as well as the best,
// and each of its pixels then keeps its color in the same way.

must only panic explicitly

import ./cell { Cell }
import ./distance { Tables }
import ./frame { Patch, cell_pixels, color_of, importance_of }
import ./palette { ColorIndex, max_colors }

// Color k is paired with color k + turn, around the palette. Half a circle of turns reaches every
// pair, and each turn scores 16 pairs at once in the lanes of a vector.
const turns = max_colors / 2

// 64 of these add up to less than 2^30.
type Error = u32 where it < 1 << 24

// A pixel's error for each of the palette's colors. They're there twice, so that the 16 items from
// any turn onward are the other colors of that turn's pairs.
type Errors = [Error; 2 * max_colors]

pub type Fitter {
  pub readonly tables: Tables,
  steadiness: u8,  // How many percent more error is accepted, to leave things as they are.
  errors: [Errors; cell_pixels],  // Scratch space for the patch that's being fitted.
}

pub fn Fitter.new(tables: Tables, steadiness: u8) -> Fitter {
  Fitter { tables, steadiness, errors: [[0; 2 * max_colors]; cell_pixels] }
}

// Returns what a cell should hold to show the patch, given what it holds now.
pub simd fn Fitter.fit(edit self, patch: Patch, current: Cell) -> Cell {
  @measure(patch)
  (paper, ink, lowest) = @best_pair()
  if @is_good_enough(@score(current.ink, current.paper), lowest) {
    pattern = @steady_pattern(current)
    if pattern == current.pattern { return current }
    return cheapest_form(Cell { ..current, pattern }, current)
  }

  cheapest_form(Cell { pattern: @nearest_pattern(ink, paper), ink, paper }, current)
}

// The margin is a share of the best error, and not a fixed amount. So where an exact fit exists,
// nothing less is good enough.
inline fn Fitter.is_good_enough(self, error: u32, best: u32) -> Bool {
  Int(error) * 100 <= Int(best) * (100 + Int(@steadiness))
}

inline fn Fitter.nearest_pattern(self, ink: ColorIndex, paper: ColorIndex) -> u64 {
  var pattern: u64 = 0
  for errors in @errors { pattern = (pattern <<% 1) | u64(errors[ink] < errors[paper]) }
  pattern
}

// Flips only the pixels that the cell's other color would show clearly better.
inline fn Fitter.steady_pattern(self, current: Cell) -> u64 {
  var may_be_ink: u64 = 0, must_be_ink: u64 = 0
  for errors in @errors {
    (ink, paper) = (errors[current.ink], errors[current.paper])
    may_be_ink = (may_be_ink <<% 1) | u64(@is_good_enough(ink, paper))
    must_be_ink = (must_be_ink <<% 1) | u64(not @is_good_enough(paper, ink))
  }

  (current.pattern & may_be_ink) | must_be_ink
}

inline fn Fitter.score(self, a: ColorIndex, b: ColorIndex) -> u32 {
  var total: u32 = 0
  for errors in @errors { total += min(errors[a], errors[b]) }
  total
}

inline fn Fitter.measure(edit self, patch: Patch) {
  for at, pixel in patch {
    distances = @tables.distances(color_of(pixel))
    weight = u32(importance_of(pixel)) + 1
    var errors: [Error; max_colors] = [0; max_colors]
    for k in 0..max_colors { errors[k] = u32(distances[k]) * weight }
    for k in 0..max_colors { @errors[at][k] = errors[k] }
    for k in 0..max_colors { @errors[at][max_colors + k] = errors[k] }
  }
}

// Each turn's pairs as a number, with the earlier color in the higher four bits.
const pair_codes: [[u32; max_colors]; turns] = make_pair_codes()

fn make_pair_codes() -> [[u32; max_colors]; turns] {
  var codes = [[u32(0); max_colors]; turns]
  for turn in 1..=turns {
    for k in 0..max_colors {
      other = (k + turn) % max_colors
      codes[turn - 1][k] = u32(min(k, other) * max_colors + max(k, other))
    }
  }

  codes
}

// Returns the best pair and its score. Of pairs with the same score, the one with the earliest
// colors wins. So the copies that fill up a short palette are never shown.
inline fn Fitter.best_pair(self) -> (ColorIndex, ColorIndex, u32) {
  var scores = [[u32(0); max_colors]; turns]
  for errors in @errors {
    for turn in 0..turns {
      // These sums never wrap, as Error says. A guard on each would slow the hottest loop.
      for k in 0..max_colors {
        scores[turn][k] = scores[turn][k] +% min(errors[k], errors[k + turn + 1])
      }
    }
  }

  var lowest = u32.max_value()
  for turn in 0..turns {
    for k in 0..max_colors { lowest = min(lowest, scores[turn][k]) }
  }

  var code: u32 = 0xff
  for turn in 0..turns {
    for k in 0..max_colors {
      code = min(code, if scores[turn][k] == lowest { pair_codes[turn][k] } else { 0xff })
    }
  }

  (u8(code >> 4), u8(code & 15), lowest)
}

// Of the ways to store a cell's picture, returns one that takes the fewest writes.
fn cheapest_form(wanted: Cell, current: Cell) -> Cell {
  // With the same ink and paper, any pattern will do.
  if wanted.pattern == 0 {
    return Cell { ..current, ink: wanted.paper, paper: wanted.paper }
  }

  if ~wanted.pattern == 0 {
    return Cell { ..current, ink: wanted.ink, paper: wanted.ink }
  }

  inverted = wanted.inverted()
  if inverted.cost_from(current) < wanted.cost_from(current) { inverted } else { wanted }
}
