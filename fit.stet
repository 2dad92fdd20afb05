// Chooses the two colors and the pattern that best stand for a cell's pixels.
//
// This file has the two main paths, and fit/ has their stages. Both begin by measuring each pixel's
// distance from each color. Scenery then goes to the search and to steadiness. A cell with a
// character shows its pixels' own colors if it has room for them, and otherwise goes through the
// vote and the bars on its way to the search.

must only panic explicitly

part fit/own_colors, fit/vote, fit/bars, fit/search, fit/steadiness, proofs/fit

import ./cell { Cell, cheapest_form }
import ./distance { Distance, Tables, max_distance }
import ./fidelity {
  are_alike, gap, has_character_and_scenery, has_two_own_colors, is_copy, is_even, is_exact,
  is_faithful, is_lead, is_left_out, is_main_color, is_nearest, is_only_scenery, is_outline_color,
  is_own_color, is_own_or_lead, is_scenery, is_scenery_color, is_two_colored, is_voter,
  keeps_outline, keeps_own_colors, may_show, share_of, spares_scenery, votes_for,
}
import ./frame { Patch, Pixel, cell_pixels, color_of, highest_importance, importance_of }
import ./palette { Color, ColorIndex, Palette, max_colors }

// An item for each of the palette's colors, and then the same again, so that the search can read 16
// in a row from any color onward.
type Ring<T> = [T; 2 * max_colors]

// Stands for a pixel's distance from a color that it mustn't show. It's more than a whole cell's
// real distances add up to, and more than any steadiness accepts in place of one.
const barred = u16.max_value()

type Row = [u16; max_colors]

// With a pair's distances added, this still fits in 24 bits.
type Penalty = u32 where it <= cell_pixels * max_distance * 255

pub type Fitter {
  pub readonly tables: Tables,

  // How many percent worse than the best a choice may be, if it leaves things as they are.
  steadiness: u8,

  // Scratch space for the patch that's being fitted. A pair pays the lower of its two penalties.
  distances: [Ring<u16>; cell_pixels] = [[0; 2 * max_colors]; cell_pixels],
  penalties: Ring<Penalty> = [0; 2 * max_colors],
}

pub fn Fitter.new(tables: Tables, steadiness: u8) -> Fitter { Fitter { tables, steadiness } }

// Returns what a cell should hold to show the patch, given what it holds now.
pub simd fn Fitter.fit(edit self, patch: Patch, current: Cell) -> Cell {
  claim if is_two_colored(patch, @tables.palette) { is_exact(result, patch, @tables.palette) }
  claim spares_scenery(result, patch, @tables.palette)
  claim keeps_outline(result, patch, @tables.palette)
  claim is_even(result, patch)
  claim keeps_own_colors(result, patch, @tables.palette)

  @measure(patch)
  if highest_importance(patch) == 0 { return @fit_scenery(patch, current) }
  own_colors = @own_colors()
  if in_two_colors(own_colors) is some(cell) {
    proof own_colors_are_faithful(cell, patch, @tables.palette, own_colors)
    return cheapest_form(cell, current)
  }

  proof third_own_color_rules_out_two(patch, @tables.palette, own_colors)
  cheapest_form(@fit_character(patch, own_colors, current), current)
}

inline fn Fitter.measure(edit self, patch: Patch) {
  claim @is_measured(patch)

  for at, pixel in patch.pixels {
    distances = @tables.distances(color_of(pixel))
    for k in 0..max_colors { @distances[at][k] = distances[k] }
    for k in 0..max_colors { @distances[at][max_colors + k] = distances[k] }
  }
}

inline fn Fitter.fit_scenery(edit self, patch: Patch, current: Cell) -> Cell {
  proved require @is_measured(patch)
  claim if is_two_colored(patch, @tables.palette) { is_exact(result, patch, @tables.palette) }

  @penalties = [0; 2 * max_colors]
  proof @scenery_has_perfect_pair(patch)
  prove not @is_banned(0, 0)
  (a, b) = @best_pair()
  proof @best_is_perfect(a, b)
  if @should_keep_pair(current, a, b) {
    pattern = @steady_pattern(current)
    if pattern == current.pattern { return current }
    return cheapest_form(Cell { ..current, pattern }, current)
  }

  cheapest_form(@nearest_cell(a, b), current)
}

// Steadiness can keep only the pair. A pixel's old color may be from before the character moved.
inline fn Fitter.fit_character(
  edit self,
  patch: Patch,
  own_colors: OwnColors,
  current: Cell,
) -> Cell {
  spec palette = (old @tables).palette

  proved require @is_measured(patch) and are_own_colors(patch, palette, own_colors)
  proved require not is_only_scenery(patch)

  claim spares_scenery(result, patch, palette)
  claim keeps_outline(result, patch, palette)
  claim is_even(result, patch)

  @prepare(patch, own_colors)
  var (a, b) = @best_pair()
  if @should_keep_pair(current, a, b) { (a, b) = (current.ink, current.paper) }
  @nearest_cell(a, b)
}

// Adds the penalties and the bars for a patch that has a character.
inline fn Fitter.prepare(edit self, patch: Patch, own_colors: OwnColors) {
  proved require @is_measured(patch) and are_own_colors(patch, @tables.palette, own_colors)
  proved require not is_only_scenery(patch)

  claim @is_ready()
  claim if has_character_and_scenery(patch) { @leaves_only_scenery_colors(patch) }
  claim if has_character_and_scenery(patch) { @bars_exactly(patch) }
  claim if not has_character_and_scenery(patch) { @raises_only_further_colors(patch) }
  claim @bars_outline_exactly(patch) and @leaves_only_outline_colors(patch)
  claim @is_alike_where_drawn_alike(patch)

  lead = lead_color(patch, own_colors)
  proof winner_is_lead(patch, @tables.palette, own_colors, lead)
  @penalize_others(patch, own_colors, lead)
  if scenery_count(patch) >= min_scenery {
    floors = @scenery_floors(patch, own_colors, lead)
    @bar_foreign_colors(patch, own_colors, floors)
    proof @bars_follow_rule(patch, floors, lead)
  } else {
    @keep_from_scenery(patch, own_colors, lead)
    prove not @is_banned(0, 0)
  }

  spec unprotected = self
  if patch.outline != 0 { @protect_outline(patch, own_colors, lead) }
  proof @outline_follows_rule(unprotected, patch, own_colors, lead)
}

// Returns a cell that looks as `fit` would make it for plain scenery, in a fraction of the time. It
// has to follow any change to the rules in `fit_scenery`.
pub inline fn Fitter.fit_plain(self, color: Color, current: Cell) -> Cell {
  distances = @tables.distances(color)
  var own: ColorIndex = 0
  for k in 1..max_colors {
    if distances[k] < distances[own] { own = u8(k) }
  }

  (ink, paper) = (distances[current.ink], distances[current.paper])
  if not @is_good_enough(min(ink, paper), distances[own]) { return Cell { ink: own, paper: own } }
  if @is_good_enough(max(ink, paper), min(ink, paper)) { return current }
  nearer = if ink < paper { current.ink } else { current.paper }
  Cell { ink: nearer, paper: nearer }
}
