// Chooses the two colors and the pattern that best stand for a cell's pixels.
//
// A pixel's own color is the first of its nearest. If a cell with a character has at most two of
// those, each pixel shows its own. Any other cell gets its pair by score.
//
// A pair's score is the sum of each pixel's distance from the nearer of the two, and the lowest
// score wins.
//
// The important pixels vote for a lead color. A pair that lacks it pays a penalty, and scenery is
// kept from borrowing it. A character's other colors could still outweigh the tree behind it, so
// scenery that's more than a sliver is barred from all but each pixel's nearest colors and its main
// color, which is the one that's nearest to the most of it.
//
// In a cell with an outline, only that votes, and each of its pixels is barred from all but its own
// color and the lead. Some of them have the lead as their own, so every pair that's left has it.
//
// To limit flicker, a cell keeps its pair while that scores nearly as well as the best. If it has
// no character, each of its pixels then keeps its color in the same way.

must only panic explicitly

part proofs/fit

import ./cell { Cell }
import ./distance { Distance, Tables, max_distance }
import ./fidelity {
  are_alike, gap, has_character_and_scenery, has_two_own_colors, is_copy, is_even, is_exact,
  is_faithful, is_first_nearest, is_lead, is_left_out, is_main_color, is_nearest, is_only_scenery,
  is_outline_color, is_own_or_lead, is_scenery, is_scenery_color, is_two_colored, is_voter,
  keeps_outline, keeps_own_colors, may_show, share_of, spares_scenery, votes_for,
}
import ./frame { Patch, Pixel, cell_pixels, color_of, highest_importance, importance_of }
import ./palette { Color, ColorIndex, Palette, max_colors }

// Color k is paired with color k + turn, around the palette. Half a circle of turns reaches every
// pair, and each turn scores 16 pairs at once in the lanes of a vector.
const turns = max_colors / 2

// An item for each of the palette's colors, and then the same again. So the 16 items from any turn
// onward are for the other colors of that turn's pairs.
type Ring<T> = [T; 2 * max_colors]

// Fewer pixels of scenery than this aren't worth a character's second color. That goes for all of a
// cell's scenery, and for the part of it that would have to borrow the lead.
const min_scenery = 8

// Stands for a pixel's distance from a color that it mustn't show. It's more than a whole cell's
// real distances add up to, and more than any steadiness accepts in place of one.
const barred = u16.max_value()

type Row = [u16; max_colors]

// With a pair's distances added, this still fits in 24 bits.
type Penalty = u32 where it <= cell_pixels * max_distance * 255

pub type Fitter {
  pub readonly tables: Tables,

  // How many percent worse than the best a choice may be, if it leaves things as they are.
  steadiness: u8,

  // Scratch space for the patch that's being fitted. A pair pays the lower of its two penalties.
  distances: [Ring<u16>; cell_pixels] = [[0; 2 * max_colors]; cell_pixels],
  penalties: Ring<Penalty> = [0; 2 * max_colors],
}

pub fn Fitter.new(tables: Tables, steadiness: u8) -> Fitter { Fitter { tables, steadiness } }

// Returns what a cell should hold to show the patch, given what it holds now.
pub simd fn Fitter.fit(edit self, patch: Patch, current: Cell) -> Cell {
  claim if is_two_colored(patch, @tables.palette) { is_exact(result, patch, @tables.palette) }
  claim spares_scenery(result, patch, @tables.palette)
  claim keeps_outline(result, patch, @tables.palette)
  claim is_even(result, patch)
  claim keeps_own_colors(result, patch, @tables.palette)

  @measure(patch)
  if highest_importance(patch) == 0 { return @fit_scenery(patch, current) }
  choices = @nearest_colors()
  if in_two_colors(choices) is some(cell) {
    proof own_colors_are_faithful(cell, patch, @tables.palette, choices)
    return cheapest_form(cell, current)
  }

  proof third_choice_is_third_color(patch, @tables.palette, choices)
  cheapest_form(@fit_character(patch, choices, current), current)
}

inline fn Fitter.fit_scenery(edit self, patch: Patch, current: Cell) -> Cell {
  proved require @is_measured(patch)
  claim if is_two_colored(patch, @tables.palette) { is_exact(result, patch, @tables.palette) }

  @penalties = [0; 2 * max_colors]
  proof @scenery_has_perfect_pair(patch)
  prove not @is_banned(0, 0)
  (paper, ink) = @best_pair()
  proof @best_is_perfect(paper, ink)
  if @should_keep_pair(current, ink, paper) {
    pattern = @steady_pattern(current)
    if pattern == current.pattern { return current }
    return cheapest_form(Cell { ..current, pattern }, current)
  }

  cheapest_form(@nearest_cell(ink, paper), current)
}

// Returns a cell that looks as `fit` would make it for plain scenery, in a fraction of the time. It
// has to follow any change to the rules in `fit_scenery`.
pub inline fn Fitter.fit_plain(self, color: Color, current: Cell) -> Cell {
  distances = @tables.distances(color)
  var own: ColorIndex = 0
  for k in 1..max_colors {
    if distances[k] < distances[own] { own = u8(k) }
  }

  (ink, paper) = (distances[current.ink], distances[current.paper])
  if not @is_good_enough(min(ink, paper), distances[own]) { return Cell { ink: own, paper: own } }
  if @is_good_enough(max(ink, paper), min(ink, paper)) { return current }
  nearer = if ink < paper { current.ink } else { current.paper }
  Cell { ink: nearer, paper: nearer }
}

// The cell that gives each pixel its choice, if there are no more than two different ones.
inline fn in_two_colors(choices: Choices) -> Cell? {
  claim if result is some(cell) { shows_choices(cell, choices) } else { has_third_choice(choices) }

  paper = choices[0]
  var ink = paper, pattern: u64 = 0
  for at, choice in choices {
    invariant every done in 0..at { has_bit(pattern, at - 1 - done) == (choices[done] != paper) }
    invariant choices.has(ink)
      and every done in 0..at { choices[done] == paper or choices[done] == ink }

    if ink == paper { ink = choice }
    if choice != paper and choice != ink { return none }
    pattern = (pattern <<% 1) | u64(choice != paper)
  }

  Cell { pattern, ink, paper }
}

// Steadiness can keep only the pair. A pixel's old color may be from before the character moved.
inline fn Fitter.fit_character(edit self, patch: Patch, choices: Choices, current: Cell) -> Cell {
  spec palette = (old @tables).palette

  proved require @is_measured(patch) and are_choices(patch, palette, choices)
  proved require not is_only_scenery(patch)

  claim spares_scenery(result, patch, palette)
  claim keeps_outline(result, patch, palette)
  claim is_even(result, patch)

  @prepare(patch, choices)
  var (paper, ink) = @best_pair()
  if @should_keep_pair(current, ink, paper) { (paper, ink) = (current.paper, current.ink) }
  @nearest_cell(ink, paper)
}

// Adds the penalties and the bars for a patch that has a character.
inline fn Fitter.prepare(edit self, patch: Patch, choices: Choices) {
  proved require @is_measured(patch) and are_choices(patch, @tables.palette, choices)
  proved require not is_only_scenery(patch)

  claim @is_ready()
  claim @never_flatters(patch) and @offers_nearest_colors(patch)
  claim if has_character_and_scenery(patch) { @leaves_only_own_colors(patch) }
  claim if has_character_and_scenery(patch) { @bars_exactly(patch) }
  claim @bars_outline_exactly(patch) and @leaves_only_outline_colors(patch)
  claim @is_alike_where_drawn_alike(patch)

  lead = lead_color(patch, choices)
  proof winner_is_lead(patch, @tables.palette, choices, lead)
  @penalize_others(patch, choices, lead)
  if scenery_count(patch) >= min_scenery {
    floors = @scenery_floors(patch, choices, lead)
    @bar_foreign_colors(patch, choices, floors)
    proof @bars_follow_rule(patch, floors, lead)
  } else {
    @keep_from_scenery(patch, choices, lead)
    prove not @is_banned(0, 0)
  }

  spec unprotected = self
  if patch.outline != 0 { @protect_outline(patch, choices, lead) }
  proof @outline_follows_rule(unprotected, patch, choices, lead)
}

inline fn Fitter.measure(edit self, patch: Patch) {
  claim @is_measured(patch)

  for at, pixel in patch.pixels {
    distances = @tables.distances(color_of(pixel))
    for k in 0..max_colors { @distances[at][k] = distances[k] }
    for k in 0..max_colors { @distances[at][max_colors + k] = distances[k] }
  }
}

type Choices = [ColorIndex; cell_pixels]

inline fn Fitter.nearest_colors(self) -> Choices {
  proved require @has_real_distances()
  claim every at, row in @distances { is_first_lowest(row, result[at]) }

  var choices: Choices = [0; cell_pixels]
  for at, distances in @distances {
    var lowest = u16.max_value()
    for k in 0..max_colors {
      invariant is_lowest_code(lowest, distances, k)

      lowest = min(lowest, (distances[k] << 4) | u16(k))
    }

    choices[at] = u8(lowest & 15)
  }

  choices
}

inline fn votes_of(patch: Patch, at: Int) -> u8 {
  require 0 <= at < cell_pixels

  claim result == if is_voter(patch, at) { importance_of(patch.pixels[at]) } else { 0 }

  if patch.outline == 0 or patch.is_outline(at) { importance_of(patch.pixels[at]) } else { 0 }
}

// Each pixel gives its votes to the color that's nearest to it.
inline fn lead_color(patch: Patch, choices: Choices) -> ColorIndex {
  claim if any pixel in patch.pixels { not is_scenery(pixel) } { has_votes(patch, choices, result) }
  claim wins_vote(patch, choices, result)

  var votes = [u32(0); max_colors], lead: ColorIndex = 0
  for at in 0..cell_pixels {
    invariant every done in 0..at { votes_of(patch, done) == 0 or votes[choices[done]] > 0 }
    invariant every k in 0..max_colors { votes[k] == tally(patch, choices, k, at) }

    votes[choices[at]] += u32(votes_of(patch, at))
  }

  for index in 1..max_colors {
    invariant lead < index and every k in 0..index { votes[k] + Int(k < lead) <= votes[lead] }

    if votes[index] > votes[lead] { lead = u8(index) }
  }

  lead
}

// A color's penalty is how much further it is than the lead from the lead's voters, for each vote.
// With an outline, no pair that would pay one is allowed, so it doesn't matter who counts here.
inline fn Fitter.penalize_others(edit self, patch: Patch, choices: Choices, lead: ColorIndex) {
  proved require every at, row in @distances { is_first_lowest(row, choices[at]) }
  proved require @has_real_distances()

  claim never panics
  claim every k in 0..max_colors { @penalties[k] == @penalties[k + max_colors] }
  claim @penalties[lead] == 0

  var totals = [u32(0); max_colors]
  for at, pixel in patch.pixels {
    invariant every k in 0..max_colors { totals[lead] <= totals[k] <= at * max_distance * 255 }

    votes: u32 = if choices[at] == lead { importance_of(pixel) } else { 0 }
    for k in 0..max_colors { totals[k] += u32(@distances[at][k]) * votes }
  }

  for k in 0..2 * max_colors {
    @penalties[k] = Penalty.of(Int(totals[k % max_colors]) - Int(totals[lead]))
      else panic("no color is nearer to the voters than the lead")
  }
}

inline fn scenery_count(patch: Patch) -> Int {
  patch.pixels.count(pixel => importance_of(pixel) == 0)
}

// How many pixels of scenery have each color among their nearest.
inline fn Fitter.scenery_shares(self, patch: Patch, choices: Choices) -> Row {
  proved require @is_measured(patch) and are_choices(patch, @tables.palette, choices)
  claim every k in 0..max_colors { result[k] == share_of(patch.pixels, @tables.palette, k) }

  var shares: Row = [0; max_colors]
  for at, pixel in patch.pixels {
    invariant every k in 0..max_colors {
      shares[k] == share_of(patch.pixels[..at], @tables.palette, k)
    }

    if importance_of(pixel) > 0 { continue }
    nearest = @distances[at][choices[at]]
    for k in 0..max_colors { shares[k] += u16(@distances[at][k] == nearest) }
  }

  shares
}

// Returns 0 for each main color, and `barred` for the others. With Bools, the loop that uses these
// wouldn't run in vectors.
inline fn Fitter.scenery_floors(self, patch: Patch, choices: Choices, lead: ColorIndex) -> Row {
  spec palette = @tables.palette

  proved require @is_measured(patch) and are_choices(patch, palette, choices)
  proved require has_character_and_scenery(patch)

  claim every k, floor in result {
    floor == if is_main_color(patch, palette, lead, k) { 0 } else { barred }
  }

  claim every k, floor in result { floor == barred or is_scenery_color(patch, palette, k) }
  claim result.has(0)

  var shares = @scenery_shares(patch, choices)
  proof the_rest_would_borrow(patch.pixels, palette, lead)
  if scenery_count(patch) - shares[lead] >= min_scenery {
    from_lead = @tables.distances(@tables.palette.color(lead))
    for k in 0..max_colors {
      shares[k] = if from_lead[k] == 0 { 0 } else { shares[k] }
    }
  }

  prove every k in 0..max_colors {
    shares[k]
      == if is_left_out(patch, palette, lead, k) { 0 } else { share_of(patch.pixels, palette, k) }
  }

  var most: u16 = 0
  for at, share in shares {
    invariant (most == 0 or shares.has(most)) and every k in 0..at { shares[k] <= most }

    most = max(most, share)
  }

  proof one_share_is_left(patch, palette, choices, lead)
  prove most > 0
  var floors: Row = [0; max_colors]
  for k in 0..max_colors {
    floors[k] = if shares[k] == most { 0 } else { barred }
  }

  floors
}

// Leaves each pixel of scenery its nearest colors and the main ones.
inline fn Fitter.bar_foreign_colors(edit self, patch: Patch, choices: Choices, floors: Row) {
  proved require @is_measured(patch) and are_choices(patch, @tables.palette, choices)
  proved require every floor in floors { floor == 0 or floor == barred }
  claim @has_barred(patch, floors, cell_pixels)

  for at, pixel in patch.pixels {
    invariant @has_barred(patch, floors, at)

    if importance_of(pixel) > 0 { continue }
    nearest = @distances[at][choices[at]]
    var row: Row = [0; max_colors]
    for k in 0..max_colors {
      distance = @distances[at][k]
      row[k] = if distance == nearest { distance } else { max(distance, floors[k]) }
    }

    prove every k in 0..max_colors {
      row[k]
        == if is_barred(pixel, @tables.palette, floors, k) {
          barred
        } else {
          gap(pixel, @tables.palette, k)
        }
    }

    for k in 0..2 * max_colors { @distances[at][k] = row[k % max_colors] }
  }
}

// Puts the lead, and any copy of it in the palette, as far as can be from the scenery that has a
// nearer color.
inline fn Fitter.keep_from_scenery(edit self, patch: Patch, choices: Choices, lead: ColorIndex) {
  claim @has_kept(old @distances, patch, choices, lead, cell_pixels)

  from_lead = @tables.distances(@tables.palette.color(lead))
  var floors: Ring<Distance> = [0; 2 * max_colors]
  for k in 0..2 * max_colors {
    floors[k] = if from_lead[k % max_colors] == 0 { max_distance } else { 0 }
  }

  for at, pixel in patch.pixels {
    invariant @has_kept(old @distances, patch, choices, lead, at)

    nearest = @distances[at][choices[at]]
    if importance_of(pixel) > 0 or @distances[at][lead] == nearest { continue }
    for k in 0..2 * max_colors { @distances[at][k] = max(@distances[at][k], floors[k]) }
  }
}

// Leaves each outline pixel its own color and the lead.
inline fn Fitter.protect_outline(edit self, patch: Patch, choices: Choices, lead: ColorIndex) {
  proved require @is_ready()
  claim @has_protected(old @distances, patch, choices, lead, cell_pixels)

  for at, own in choices {
    invariant @has_protected(old @distances, patch, choices, lead, at)

    if not patch.is_outline(at) { continue }
    var row: Row = [barred; max_colors]
    row[own] = @distances[at][own]
    row[lead] = @distances[at][lead]
    prove every k in 0..2 * max_colors {
      row[k % max_colors]
        == if k % max_colors != own and k % max_colors != lead {
          barred
        } else {
          (old @distances)[at][k]
        }
    }

    for k in 0..2 * max_colors { @distances[at][k] = row[k % max_colors] }
  }
}

// Each turn's pairs as a number, with the earlier color in the higher four bits.
const pair_codes: [[u32; max_colors]; turns] = make_pair_codes()

fn make_pair_codes() -> [[u32; max_colors]; turns] {
  var codes = [[u32(0); max_colors]; turns]
  for turn in 1..=turns {
    for k in 0..max_colors {
      other = (k + turn) % max_colors
      codes[turn - 1][k] = u32(min(k, other) * max_colors + max(k, other))
    }
  }

  codes
}

// Of pairs with the same score, the one with the earliest colors wins. So the copies that fill up a
// short palette are never shown.
inline fn Fitter.best_pair(self) -> (ColorIndex, ColorIndex) {
  proved require @is_ready()

  // A score's sum is exact, so these claims couldn't hold if a saturated one were used.
  claim result.0 < result.1 and not @is_banned(result.0, result.1)
  claim every a in 0..max_colors {
    every b in a + 1..max_colors {
      @is_banned(a, b) or @score(result.0, result.1) <= @score(a, b)
    }
  }

  var sums = [[u16(0); max_colors]; turns]
  for at, distances in @distances {
    for turn in 0..turns {
      // A sum stops at `barred`, so it ends there just if some pixel may show neither color.
      for k in 0..max_colors {
        invariant @are_sums(sums, at, turn, k)

        sums[turn][k] = sums[turn][k].saturating_add(min(distances[k], distances[k + turn + 1]))
      }
    }
  }

  // A score is above its pair's code, so that one minimum finds both.
  var best = u32.max_value()
  for turn in 0..turns {
    for k in 0..max_colors {
      invariant @is_lowest_key(best, turn, k)

      score = u32(sums[turn][k]) + min(@penalties[k], @penalties[k + turn + 1])
      ban: u32 = if sums[turn][k] == barred { u32.max_value() } else { 0 }
      proof @packs_key(turn, k, sums[turn][k], score, ban)
      best = min(best, (score << 8) | pair_codes[turn][k] | ban)
    }
  }

  proof @lowest_key_is_best(best)
  (u8((best >> 4) & 15), u8(best & 15))
}

// Pixels that do as well with either pair are left out. They would widen the margin, and a few
// specks of a character's color could then stay behind for good.
inline fn Fitter.should_keep_pair(self, current: Cell, ink: ColorIndex, paper: ColorIndex) -> Bool {
  proved require @is_ready()
  claim if result { not @is_banned(current.ink, current.paper) }
  claim if result and @is_perfect(ink, paper) { @fits_every_pixel(current.ink, current.paper) }

  var furthest: u16 = 0
  var kept: u32 = min(@penalties[current.ink], @penalties[current.paper])
  var best: u32 = min(@penalties[ink], @penalties[paper])
  for at, distances in @distances {
    invariant (furthest == barred) == @is_banned_before(current.ink, current.paper, at)
    invariant if @is_perfect(ink, paper) {
      best == 0 and kept >= @error(current.ink, current.paper, at)
    }

    with_current = min(distances[current.ink], distances[current.paper])
    with_best = min(distances[ink], distances[paper])
    differs = u32(with_current != with_best)
    kept += differs * u32(with_current)
    best += differs * u32(with_best)
    furthest = max(furthest, with_current)
  }

  furthest != barred and @is_good_enough(kept, best)
}

// The margin is a share of the best, and not a fixed amount. So where an exact fit exists, nothing
// less is good enough.
inline fn Fitter.is_good_enough(self, error: u32, best: u32) -> Bool {
  Int(error) * 100 <= Int(best) * (100 + Int(@steadiness))
}

// Gives each pixel the nearer of two colors, or in a tie, the one that's earlier in the palette.
inline fn Fitter.nearest_cell(self, a: ColorIndex, b: ColorIndex) -> Cell {
  (paper, ink) = (min(a, b), max(a, b))
  Cell { pattern: @nearest_pattern(ink, paper), ink, paper }
}

inline fn Fitter.nearest_pattern(self, ink: ColorIndex, paper: ColorIndex) -> u64 {
  claim every at, row in @distances { has_bit(result, 63 - at) == (row[ink] < row[paper]) }

  var pattern: u64 = 0
  for at, distances in @distances {
    invariant every done, row in @distances {
      done >= at or has_bit(pattern, at - 1 - done) == (row[ink] < row[paper])
    }

    pattern = (pattern <<% 1) | u64(distances[ink] < distances[paper])
  }

  pattern
}

// Flips only the pixels that the cell's other color would show clearly better.
inline fn Fitter.steady_pattern(self, current: Cell) -> u64 {
  claim @shows_good_enough(Cell { ..current, pattern: result })

  var may_be_ink: u64 = 0, must_be_ink: u64 = 0
  for at, distances in @distances {
    invariant @are_masks(may_be_ink, must_be_ink, current, at)

    (ink, paper) = (distances[current.ink], distances[current.paper])
    may_be_ink = (may_be_ink <<% 1) | u64(@is_good_enough(ink, paper))
    must_be_ink = (must_be_ink <<% 1) | u64(not @is_good_enough(paper, ink))
  }

  (current.pattern & may_be_ink) | must_be_ink
}

// Of the ways to store a cell's picture, returns one that takes the fewest writes.
pub fn cheapest_form(wanted: Cell, current: Cell) -> Cell {
  claim result.looks_like(wanted)

  // With the same ink and paper, any pattern will do.
  if wanted.pattern == 0 or wanted.ink == wanted.paper {
    return Cell { ..current, ink: wanted.paper, paper: wanted.paper }
  }

  if ~wanted.pattern == 0 {
    return Cell { ..current, ink: wanted.ink, paper: wanted.ink }
  }

  inverted = wanted.inverted()
  if inverted.cost_from(current) < wanted.cost_from(current) { inverted } else { wanted }
}
