// To limit flicker, a cell keeps its pair while that scores nearly as well as the best. If it has
// no character, each of its pixels then keeps its color in the same way.

part of fit

// Compares the cell's pair with the best one, on just the pixels for which they differ. The others
// would widen the margin, so a small detail might never appear on scenery that no color fits well.
inline fn Fitter.should_keep_pair(self, current: Cell, a: ColorIndex, b: ColorIndex) -> Bool {
  proved require @is_ready()
  claim if result { not @is_banned(current.ink, current.paper) }
  claim if result and @is_perfect(a, b) { @fits_every_pixel(current.ink, current.paper) }

  var furthest: u16 = 0
  var kept: u32 = min(@penalties[current.ink], @penalties[current.paper])
  var best: u32 = min(@penalties[a], @penalties[b])
  for at, distances in @distances {
    invariant (furthest == barred) == @is_banned_before(current.ink, current.paper, at)
    invariant if @is_perfect(a, b) { best == 0 and kept >= @error(current.ink, current.paper, at) }

    with_current = min(distances[current.ink], distances[current.paper])
    with_best = min(distances[a], distances[b])
    differs = u32(with_current != with_best)
    kept += differs * u32(with_current)
    best += differs * u32(with_best)
    furthest = max(furthest, with_current)
  }

  furthest != barred and @is_good_enough(kept, best)
}

// The margin is a share of the best, and not a fixed amount. So where an exact fit exists, nothing
// less is good enough.
inline fn Fitter.is_good_enough(self, error: u32, best: u32) -> Bool {
  Int(error) * 100 <= Int(best) * (100 + Int(@steadiness))
}

// Flips only the pixels that the cell's other color would show clearly better.
inline fn Fitter.steady_pattern(self, current: Cell) -> u64 {
  claim @shows_good_enough(Cell { ..current, pattern: result })

  var may_be_ink: u64 = 0, must_be_ink: u64 = 0
  for at, distances in @distances {
    invariant @are_masks(may_be_ink, must_be_ink, current, at)

    (ink, paper) = (distances[current.ink], distances[current.paper])
    may_be_ink = (may_be_ink <<% 1) | u64(@is_good_enough(ink, paper))
    must_be_ink = (must_be_ink <<% 1) | u64(not @is_good_enough(paper, ink))
  }

  (current.pattern & may_be_ink) | must_be_ink
}
