// What each stage of the fitter leaves in its scratch space, and the lemmas that join the stages.

part of fit

spec fn Fitter.is_measured(self, patch: Patch) -> Bool {
  every at, row in @distances {
    every k in 0..2 * max_colors {
      row[k] == gap(patch.pixels[at], @tables.palette, k % max_colors)
    }
  }
}

// Nothing has been barred yet.
spec fn Fitter.has_real_distances(self) -> Bool {
  every row in @distances {
    every k in 0..max_colors { row[k] <= max_distance }
  }
}

spec fn is_first_lowest(row: Ring<u16>, index: ColorIndex) -> Bool {
  every k in 0..max_colors { row[index] < row[k] or (row[index] == row[k] and index <= k) }
}

// The lowest of the first few distances, with its color in the low four bits.
spec fn is_lowest_code(lowest: u16, row: Ring<u16>, colors: Int) -> Bool {
  if colors == 0 { return lowest == u16.max_value() }
  lowest == row[lowest % 16] * 16 + lowest % 16
    and every k in 0..max_colors { k >= colors or lowest <= row[k] * 16 + k }
}

spec fn are_own_colors(patch: Patch, palette: Palette, own_colors: OwnColors) -> Bool {
  every at, pixel in patch.pixels { is_own_color(pixel, palette, own_colors[at]) }
}

spec fn shows_own_colors(cell: Cell, own_colors: OwnColors) -> Bool {
  every at, own in own_colors { cell.color_at(at) == own }
}

spec fn has_third_own_color(own_colors: OwnColors) -> Bool {
  every a: ColorIndex {
    every b: ColorIndex {
      any own in own_colors { own != a and own != b }
    }
  }
}

proof fn own_colors_are_faithful(
  cell: Cell,
  patch: Patch,
  palette: Palette,
  own_colors: OwnColors,
) {
  require are_own_colors(patch, palette, own_colors), shows_own_colors(cell, own_colors)

  claim is_faithful(cell, patch, palette)

  prove every a in 0..cell_pixels {
    every b in 0..cell_pixels {
      if patch.pixels[a] == patch.pixels[b] { own_colors[a] == own_colors[b] }
    }
  }
}

proof fn third_own_color_rules_out_two(patch: Patch, palette: Palette, own_colors: OwnColors) {
  require are_own_colors(patch, palette, own_colors), has_third_own_color(own_colors)

  claim not has_two_own_colors(patch, palette)
  claim not is_two_colored(patch, palette)

  if is_two_colored(patch, palette) {
    other = own_colors.first_where(own => own != own_colors[0]) else own_colors[0]
    prove every own in own_colors { own == own_colors[0] or own == other }
  }
}

// A color's votes from the first few pixels.
spec fn tally(patch: Patch, own_colors: OwnColors, k: Int, pixels: Int) -> Int {
  require 0 <= pixels <= cell_pixels

  if pixels == 0 { return 0 }
  tally(patch, own_colors, k, pixels - 1)
    + if own_colors[pixels - 1] == k { Int(votes_of(patch, pixels - 1)) } else { 0 }
}

spec fn has_votes(patch: Patch, own_colors: OwnColors, color: ColorIndex) -> Bool {
  any at, own in own_colors { own == color and votes_of(patch, at) > 0 }
}

spec fn wins_vote(patch: Patch, own_colors: OwnColors, lead: ColorIndex) -> Bool {
  every k in 0..max_colors {
    tally(patch, own_colors, k, cell_pixels) + Int(k < lead)
      <= tally(patch, own_colors, lead, cell_pixels)
  }
}

proof fn winner_is_lead(patch: Patch, palette: Palette, own_colors: OwnColors, lead: ColorIndex) {
  require are_own_colors(patch, palette, own_colors), wins_vote(patch, own_colors, lead)

  claim is_lead(patch, palette, lead)

  prove every k in 0..max_colors {
    tally(patch, own_colors, k, cell_pixels) == votes_for(patch, palette, k)
  }
}

proof fn the_rest_would_borrow(pixels: [Pixel], palette: Palette, lead: ColorIndex) {
  claim pixels.count(pixel => is_scenery(pixel)) - share_of(pixels, palette, lead)
    == pixels.count(pixel => is_scenery(pixel) and not is_nearest(pixel, palette, lead))

  if pixels.size > 0 {
    the_rest_would_borrow(pixels[..pixels.size - 1], palette, lead)
  }
}

// The lead is only left out if some scenery is nearer to another color.
proof fn one_share_is_left(
  patch: Patch,
  palette: Palette,
  own_colors: OwnColors,
  lead: ColorIndex,
) {
  require are_own_colors(patch, palette, own_colors), has_character_and_scenery(patch)

  claim any k in 0..max_colors {
    share_of(patch.pixels, palette, k) > 0 and not is_left_out(patch, palette, lead, k)
  }

  prove every at, pixel in patch.pixels {
    if is_scenery(pixel) { share_of(patch.pixels, palette, own_colors[at]) > 0 }
  }

  prove every at, pixel in patch.pixels {
    is_nearest(pixel, palette, lead) or not is_copy(palette, lead, own_colors[at])
  }
}

spec fn is_barred(pixel: Pixel, palette: Palette, floors: Row, k: Int) -> Bool {
  require 0 <= k < max_colors

  is_scenery(pixel) and not is_nearest(pixel, palette, k) and floors[k] == barred
}

// The first few pixels have had their colors barred, and the rest are as they were measured.
spec fn Fitter.has_barred(self, patch: Patch, floors: Row, pixels: Int) -> Bool {
  every at, row in @distances {
    every k in 0..2 * max_colors {
      is_out = at < pixels and is_barred(patch.pixels[at], @tables.palette, floors, k % max_colors)
      row[k] == if is_out { barred } else { gap(patch.pixels[at], @tables.palette, k % max_colors) }
    }
  }
}

// There's only one lead, so the floors are those of rule 7. A main color is barred to no pixel.
proof fn Fitter.bars_follow_rule(self, patch: Patch, floors: Row, lead: ColorIndex) {
  spec palette = @tables.palette

  require is_lead(patch, palette, lead), @has_barred(patch, floors, cell_pixels), floors.has(0)
  require every k, floor in floors { (floor != barred) == is_main_color(patch, palette, lead, k) }

  claim @bars_exactly(patch)
  claim any k in 0..max_colors { not @is_banned(k, k) }

  prove every k, floor in floors { floor == barred or not @is_banned(k, k) }
}

// The lead has been kept from the first few pixels.
spec fn Fitter.has_kept(
  self,
  before: [Ring<u16>; cell_pixels],
  patch: Patch,
  own_colors: OwnColors,
  lead: ColorIndex,
  pixels: Int,
) -> Bool {
  every at, row in @distances {
    is_kept = at < pixels
      and is_scenery(patch.pixels[at])
      and before[at][lead] != before[at][own_colors[at]]
    every k in 0..2 * max_colors {
      is_far = is_kept and is_copy(@tables.palette, lead, k % max_colors)
      row[k] == if is_far { max(before[at][k], max_distance) } else { before[at][k] }
    }
  }
}

// Of the first few pixels, those of the outline have only their own color and the lead left.
spec fn Fitter.has_protected(
  self,
  before: [Ring<u16>; cell_pixels],
  patch: Patch,
  own_colors: OwnColors,
  lead: ColorIndex,
  pixels: Int,
) -> Bool {
  every at, row in @distances {
    every k in 0..2 * max_colors {
      is_other = k % max_colors != own_colors[at] and k % max_colors != lead
      row[k]
        == if at < pixels and patch.is_outline(at) and is_other { barred } else { before[at][k] }
    }
  }
}

// The lead is the own color of an outline pixel, and is barred to none. So it makes a pair with the
// color that was open to every pixel before.
proof fn Fitter.outline_follows_rule(
  self,
  before: Fitter,
  patch: Patch,
  own_colors: OwnColors,
  lead: ColorIndex,
) {
  spec palette = @tables.palette

  require are_own_colors(patch, palette, own_colors),
    is_lead(patch, palette, lead),
    has_votes(patch, own_colors, lead)
  require before.is_ready(), @penalties == before.penalties
  require @has_protected(before.distances, patch, own_colors, lead, cell_pixels)
  require every at, row in before.distances {
    every k in 0..max_colors {
      is_scenery(patch.pixels[at]) or row[k] == gap(patch.pixels[at], palette, k)
    }
  }

  require any k in 0..max_colors { not before.is_banned(k, k) }

  claim @is_ready() and @bars_outline_exactly(patch) and @leaves_only_outline_colors(patch)

  prove every k in 0..max_colors { before.is_banned(k, k) or not @is_banned(k, lead) }
  prove every k: ColorIndex { is_lead(patch, palette, k) == (k == lead) }
}

// The scratch space is fit to choose a pair from.
spec fn Fitter.is_ready(self) -> Bool {
  (every row in @distances {
    every k in 0..max_colors {
      row[k] == row[k + max_colors] and (row[k] <= max_distance or row[k] == barred)
    }
  })
    and (every k in 0..max_colors { @penalties[k] == @penalties[k + max_colors] })
    and any a in 0..max_colors {
      any b in 0..max_colors { not @is_banned(a, b) }
    }
}

// One of the first few pixels may show neither color.
spec fn Fitter.is_banned_before(self, a: Int, b: Int, pixels: Int) -> Bool {
  require 0 <= a < 2 * max_colors, 0 <= b < 2 * max_colors

  any at, row in @distances { at < pixels and row[a] == barred and row[b] == barred }
}

spec fn Fitter.is_banned(self, a: Int, b: Int) -> Bool {
  require 0 <= a < 2 * max_colors, 0 <= b < 2 * max_colors

  @is_banned_before(a, b, cell_pixels)
}

// The exact sum of the first few pixels' distances from the nearer of two colors.
spec fn Fitter.error(self, a: Int, b: Int, pixels: Int) -> Int {
  require 0 <= a < 2 * max_colors, 0 <= b < 2 * max_colors, 0 <= pixels <= cell_pixels

  claim result >= 0

  if pixels == 0 { return 0 }
  @error(a, b, pixels - 1) + min(@distances[pixels - 1][a], @distances[pixels - 1][b])
}

spec fn Fitter.score(self, a: Int, b: Int) -> Int {
  require 0 <= a < 2 * max_colors, 0 <= b < 2 * max_colors

  @error(a, b, cell_pixels) + min(@penalties[a], @penalties[b])
}

// The sums have the pixels before one, and have that one too before a lane of a turn.
spec fn Fitter.are_sums(
  self,
  sums: [[u16; max_colors]; turns],
  at: Int,
  turn: Int,
  k: Int,
) -> Bool {
  every t in 0..turns {
    every j in 0..max_colors {
      pixels = at + Int(t < turn or (t == turn and j < k))
      0 <= pixels <= cell_pixels and sums[t][j] == min(@error(j, j + t + 1, pixels), barred)
    }
  }
}

// A pair's place in the order that `best_pair` goes by.
spec fn Fitter.key(self, a: Int, b: Int) -> Int {
  require 0 <= a < max_colors, 0 <= b < max_colors

  if @is_banned(a, b) { u32.max_value() } else { @score(a, b) * 256 + a * 16 + b }
}

spec fn Fitter.lane_key(self, turn: Int, k: Int) -> Int {
  require 0 <= turn < turns, 0 <= k < max_colors

  other = (k + turn + 1) % max_colors
  @key(min(k, other), max(k, other))
}

// The lowest key of the pairs before a lane of a turn.
spec fn Fitter.is_lowest_key(self, best: u32, turn: Int, k: Int) -> Bool {
  (best == u32.max_value() or any t in 0..turns {
    any j in 0..max_colors { best == @lane_key(t, j) }
  })
    and every t in 0..turns {
      every j in 0..max_colors {
        if t < turn or (t == turn and j < k) { best <= @lane_key(t, j) }
      }
    }
}

proof fn Fitter.error_shows_ban(self, a: Int, b: Int, pixels: Int) {
  require @is_ready(), 0 <= a < max_colors, 0 <= b < max_colors, 0 <= pixels <= cell_pixels

  claim if @is_banned_before(a, b, pixels) {
    @error(a, b, pixels) >= barred
  } else {
    @error(a, b, pixels) <= pixels * max_distance
  }
}

proof fn codes_name_pairs(turn: Int, k: Int) {
  require 0 <= turn < turns, 0 <= k < max_colors

  spec other = (k + turn + 1) % max_colors
  claim pair_codes[turn][k] == min(k, other) * 16 + max(k, other)
}

proof fn Fitter.packs_key(self, turn: Int, k: Int, sum: u16, score: u32, ban: u32) {
  require @is_ready(), 0 <= turn < turns, 0 <= k < max_colors
  require sum == min(@error(k, k + turn + 1, cell_pixels), barred)
  require score == sum + min(@penalties[k], @penalties[k + turn + 1])
  require ban == if sum == barred { u32.max_value() } else { 0 }

  claim ((score <<% 8) | pair_codes[turn][k] | ban) == @lane_key(turn, k)

  other = (k + turn + 1) % max_colors
  codes_name_pairs(turn, k)
  @error_shows_ban(min(k, other), max(k, other), cell_pixels)
}

proof fn Fitter.lowest_key_is_best(self, best: u32) {
  require @is_ready(), @is_lowest_key(best, turns, 0)

  spec a = best / 16 % 16
  spec b = best % 16
  claim a < b and not @is_banned(a, b) and best == @key(a, b)
  claim every c in 0..max_colors {
    every d in c + 1..max_colors { best <= @key(c, d) }
  }

  // Half a circle of turns reaches every pair.
  prove every c in 0..max_colors {
    every d in c + 1..max_colors { best <= @key(c, d) }
  } by {
    prove @key(c, d)
      == if d - c <= turns {
        @lane_key(d - c - 1, c)
      } else {
        @lane_key(max_colors - (d - c) - 1, d)
      }
  }

  // One or two colors that aren't banned are in some pair, whose key is below any banned one's.
  prove every c in 0..max_colors {
    every d in 0..max_colors {
      if not @is_banned(c, d) { best < u32.max_value() }
    }
  } by {
    other = if c != d { d } else { (c + 1) % max_colors }
    @error_shows_ban(min(c, other), max(c, other), cell_pixels)
  }
}

// Scenery is barred from just the colors that it may not show. Outside an outline, every other
// distance is the real one, so nothing else about a speck can outweigh the character.
spec fn Fitter.bars_exactly(self, patch: Patch) -> Bool {
  every at, row in @distances {
    every k in 0..max_colors {
      is_open =
        not is_scenery(patch.pixels[at]) or may_show(patch.pixels[at], patch, @tables.palette, k)
      patch.is_outline(at)
        or row[k] == if is_open { gap(patch.pixels[at], @tables.palette, k) } else { barred }
    }
  }
}

// The same, for an outline.
spec fn Fitter.bars_outline_exactly(self, patch: Patch) -> Bool {
  every at, row in @distances {
    every k: ColorIndex {
      is_open = is_own_or_lead(patch.pixels[at], patch, @tables.palette, k)
      if patch.is_outline(at) {
        row[k] == if is_open { gap(patch.pixels[at], @tables.palette, k) } else { barred }
      }
    }
  }
}

// For a cell with too little scenery to be barred: outside an outline, a pixel's nearest colors are
// at their real distance, and no other seems nearer than it is.
spec fn Fitter.raises_only_further_colors(self, patch: Patch) -> Bool {
  every at, row in @distances {
    every k in 0..max_colors {
      real = gap(patch.pixels[at], @tables.palette, k)
      patch.is_outline(at)
        or row[k] == real
        or (row[k] > real and not is_nearest(patch.pixels[at], @tables.palette, k))
    }
  }
}

spec fn Fitter.leaves_only_outline_colors(self, patch: Patch) -> Bool {
  every at, row in @distances {
    every k in 0..max_colors {
      if patch.is_outline(at) and row[k] < barred { is_outline_color(patch, @tables.palette, k) }
    }
  }
}

// Any color that's within reach of a pixel of scenery is a nearest color of some of the scenery.
spec fn Fitter.leaves_only_scenery_colors(self, patch: Patch) -> Bool {
  every at, row in @distances {
    every k in 0..max_colors {
      if is_scenery(patch.pixels[at]) and row[k] < barred {
        is_scenery_color(patch, @tables.palette, k)
      }
    }
  }
}

spec fn Fitter.is_alike_where_drawn_alike(self, patch: Patch) -> Bool {
  every a in 0..cell_pixels {
    every b in 0..cell_pixels {
      every k in 0..max_colors {
        if are_alike(patch, a, b) { @distances[a][k] == @distances[b][k] }
      }
    }
  }
}

// The lowest bits of the masks are for the first few pixels.
spec fn Fitter.are_masks(self, may_be_ink: u64, must_be_ink: u64, cell: Cell, pixels: Int) -> Bool {
  every at, row in @distances {
    (ink, paper) = (row[cell.ink], row[cell.paper])
    if at < pixels {
      has_bit(may_be_ink, pixels - 1 - at) == @is_good_enough(ink, paper)
        and has_bit(must_be_ink, pixels - 1 - at) != @is_good_enough(paper, ink)
    }
  }
}

// Each pixel shows the nearer of the cell's colors, or one that steadiness accepts in its place.
spec fn Fitter.shows_good_enough(self, cell: Cell) -> Bool {
  every at, row in @distances {
    @is_good_enough(row[cell.color_at(at)], min(row[cell.ink], row[cell.paper]))
  }
}

spec fn Fitter.fits_every_pixel(self, a: ColorIndex, b: ColorIndex) -> Bool {
  every row in @distances { row[a] == 0 or row[b] == 0 }
}

spec fn Fitter.is_perfect(self, a: ColorIndex, b: ColorIndex) -> Bool {
  @fits_every_pixel(a, b) and min(@penalties[a], @penalties[b]) == 0
}

spec fn Fitter.has_perfect_pair(self) -> Bool {
  any a: ColorIndex {
    any b: ColorIndex { @is_perfect(a, b) }
  }
}

proof fn Fitter.no_error_fits(self, a: ColorIndex, b: ColorIndex, pixels: Int) {
  require 0 <= pixels <= cell_pixels

  claim (@error(a, b, pixels) == 0)
    == every at in 0..pixels { @distances[at][a] == 0 or @distances[at][b] == 0 }
}

proof fn Fitter.scenery_has_perfect_pair(self, patch: Patch) {
  require @is_measured(patch), every k in 0..max_colors { @penalties[k] == 0 }

  claim if is_two_colored(patch, @tables.palette) { @has_perfect_pair() }
}

// No score is below 0, so if any pair is perfect, the best one is.
proof fn Fitter.best_is_perfect(self, a: ColorIndex, b: ColorIndex) {
  require not @is_banned(a, b)
  require every c in 0..max_colors {
    every d in c + 1..max_colors { @is_banned(c, d) or @score(a, b) <= @score(c, d) }
  }

  claim if @has_perfect_pair() { @is_perfect(a, b) }

  prove every c: ColorIndex {
    every d: ColorIndex {
      if @is_perfect(c, d) { @score(a, b) == 0 }
    }
  } by {
    // One color is perfect with any other.
    other = if c != d { d } else { (c + 1) % max_colors }
    @no_error_fits(min(c, other), max(c, other), cell_pixels)
  }
}
