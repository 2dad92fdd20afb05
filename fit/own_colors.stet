// A pixel's own color is the first of its nearest. If a cell with a character has at most two of
// those, each pixel shows its own, and no pair is scored.

part of fit

type OwnColors = [ColorIndex; cell_pixels]

// Each distance is packed above its color's index, so that one minimum, which runs in a vector,
// finds the least distance and the first color that has it. Comparing the colors in turn doubles
// the time that a cell with a character takes.
inline fn Fitter.own_colors(self) -> OwnColors {
  proved require @has_real_distances()
  claim every at, row in @distances { is_first_lowest(row, result[at]) }

  var own_colors: OwnColors = [0; cell_pixels]
  for at, distances in @distances {
    var lowest = u16.max_value()
    for k in 0..max_colors {
      invariant is_lowest_code(lowest, distances, k)

      lowest = min(lowest, (distances[k] << 4) | u16(k))
    }

    own_colors[at] = u8(lowest & 15)
  }

  own_colors
}

// The cell that gives each pixel its own color, if there are no more than two different ones.
//
// It's one loop for speed: that gives up at the first third color, and otherwise ends with the
// pattern made. Separate passes for the ink, a third color and the pattern were slower.
inline fn in_two_colors(own_colors: OwnColors) -> Cell? {
  claim if result is some(cell) {
    shows_own_colors(cell, own_colors)
  } else {
    has_third_own_color(own_colors)
  }

  paper = own_colors[0]
  var ink = paper, pattern: u64 = 0
  for at, own in own_colors {
    invariant every done in 0..at {
      has_bit(pattern, at - 1 - done) == (own_colors[done] != paper)
    }

    invariant own_colors.has(ink)
      and every done in 0..at { own_colors[done] == paper or own_colors[done] == ink }

    if ink == paper { ink = own }
    if own != paper and own != ink { return none }
    pattern = (pattern <<% 1) | u64(own != paper)
  }

  Cell { pattern, ink, paper }
}
