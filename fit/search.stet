// Finds the best pair of colors, and gives each pixel the nearer of the two.
//
// A pair's score is the sum of each pixel's distance from the nearer of the two, plus its penalty,
// and the lowest score wins. Neither color is the ink or the paper until they make a cell.

part of fit

// Color k is paired with color k + turn, around the palette. Half a circle of turns reaches every
// pair, and each turn scores 16 pairs at once in the lanes of a vector.
const turns = max_colors / 2

// Each turn's pairs as a number, with the earlier color in the higher four bits.
const pair_codes: [[u32; max_colors]; turns] = make_pair_codes()

fn make_pair_codes() -> [[u32; max_colors]; turns] {
  var codes = [[u32(0); max_colors]; turns]
  for turn in 1..=turns {
    for k in 0..max_colors {
      other = (k + turn) % max_colors
      codes[turn - 1][k] = u32(min(k, other) * max_colors + max(k, other))
    }
  }

  codes
}

// Of pairs with the same score, the one with the earliest colors wins. So the copies that fill up a
// short palette are never shown.
inline fn Fitter.best_pair(self) -> (ColorIndex, ColorIndex) {
  proved require @is_ready()

  // A score's sum is exact, so these claims couldn't hold if a saturated one were used.
  claim result.0 < result.1 and not @is_banned(result.0, result.1)
  claim every a in 0..max_colors {
    every b in a + 1..max_colors {
      @is_banned(a, b) or @score(result.0, result.1) <= @score(a, b)
    }
  }

  var sums = [[u16(0); max_colors]; turns]
  for at, distances in @distances {
    for turn in 0..turns {
      // A sum stops at `barred`, so it ends there just if some pixel may show neither color.
      for k in 0..max_colors {
        invariant @are_sums(sums, at, turn, k)

        sums[turn][k] = sums[turn][k].saturating_add(min(distances[k], distances[k + turn + 1]))
      }
    }
  }

  // A score is above its pair's code, so that one minimum finds both.
  var best = u32.max_value()
  for turn in 0..turns {
    for k in 0..max_colors {
      invariant @is_lowest_key(best, turn, k)

      score = u32(sums[turn][k]) + min(@penalties[k], @penalties[k + turn + 1])
      ban: u32 = if sums[turn][k] == barred { u32.max_value() } else { 0 }
      proof @packs_key(turn, k, sums[turn][k], score, ban)
      best = min(best, (score << 8) | pair_codes[turn][k] | ban)
    }
  }

  proof @lowest_key_is_best(best)
  (u8((best >> 4) & 15), u8(best & 15))
}

// Gives each pixel the nearer of two colors, or in a tie, the one that's earlier in the palette.
inline fn Fitter.nearest_cell(self, a: ColorIndex, b: ColorIndex) -> Cell {
  (paper, ink) = (min(a, b), max(a, b))
  Cell { pattern: @nearest_pattern(ink, paper), ink, paper }
}

inline fn Fitter.nearest_pattern(self, ink: ColorIndex, paper: ColorIndex) -> u64 {
  claim every at, row in @distances { has_bit(result, 63 - at) == (row[ink] < row[paper]) }

  var pattern: u64 = 0
  for at, distances in @distances {
    invariant every done, row in @distances {
      done >= at or has_bit(pattern, at - 1 - done) == (row[ink] < row[paper])
    }

    pattern = (pattern <<% 1) | u64(distances[ink] < distances[paper])
  }

  pattern
}
