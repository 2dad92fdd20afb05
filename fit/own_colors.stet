// A pixel's own color is the first of its nearest. If a cell with a character has at most two of
// those, each pixel shows its own, and no pair is scored.

part of fit

type Choices = [ColorIndex; cell_pixels]

// Each distance is packed above its color's index, so that one minimum, which runs in a vector,
// finds the least distance and the first color that has it. Comparing the colors in turn doubles
// the time that a cell with a character takes.
inline fn Fitter.nearest_colors(self) -> Choices {
  proved require @has_real_distances()
  claim every at, row in @distances { is_first_lowest(row, result[at]) }

  var choices: Choices = [0; cell_pixels]
  for at, distances in @distances {
    var lowest = u16.max_value()
    for k in 0..max_colors {
      invariant is_lowest_code(lowest, distances, k)

      lowest = min(lowest, (distances[k] << 4) | u16(k))
    }

    choices[at] = u8(lowest & 15)
  }

  choices
}

// The cell that gives each pixel its choice, if there are no more than two different ones.
//
// It's one loop for speed: that gives up at the first third color, and otherwise ends with the
// pattern made. Separate passes for the ink, a third color and the pattern were slower.
inline fn in_two_colors(choices: Choices) -> Cell? {
  claim if result is some(cell) { shows_choices(cell, choices) } else { has_third_choice(choices) }

  paper = choices[0]
  var ink = paper, pattern: u64 = 0
  for at, choice in choices {
    invariant every done in 0..at { has_bit(pattern, at - 1 - done) == (choices[done] != paper) }
    invariant choices.has(ink)
      and every done in 0..at { choices[done] == paper or choices[done] == ink }

    if ink == paper { ink = choice }
    if choice != paper and choice != ink { return none }
    pattern = (pattern <<% 1) | u64(choice != paper)
  }

  Cell { pattern, ink, paper }
}
