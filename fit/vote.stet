// The important pixels vote for a lead color, and a pair that lacks it pays a penalty. In a cell
// with an outline, only that votes.

part of fit

inline fn votes_of(patch: Patch, at: Int) -> u8 {
  require 0 <= at < cell_pixels

  claim result == if is_voter(patch, at) { importance_of(patch.pixels[at]) } else { 0 }

  if patch.outline == 0 or patch.is_outline(at) { importance_of(patch.pixels[at]) } else { 0 }
}

// Each pixel gives its votes to its own color.
inline fn lead_color(patch: Patch, own_colors: OwnColors) -> ColorIndex {
  claim if any pixel in patch.pixels { not is_scenery(pixel) } {
    has_votes(patch, own_colors, result)
  }

  claim wins_vote(patch, own_colors, result)

  var votes = [u32(0); max_colors], lead: ColorIndex = 0
  for at in 0..cell_pixels {
    invariant every done in 0..at { votes_of(patch, done) == 0 or votes[own_colors[done]] > 0 }
    invariant every k in 0..max_colors { votes[k] == tally(patch, own_colors, k, at) }

    votes[own_colors[at]] += u32(votes_of(patch, at))
  }

  for index in 1..max_colors {
    invariant lead < index and every k in 0..index { votes[k] + Int(k < lead) <= votes[lead] }

    if votes[index] > votes[lead] { lead = u8(index) }
  }

  lead
}

// A color's penalty is how much further it is than the lead from the lead's voters, for each vote.
// With an outline, no pair that would pay one is allowed, so it doesn't matter who counts here.
inline fn Fitter.penalize_others(edit self, patch: Patch, own_colors: OwnColors, lead: ColorIndex) {
  proved require every at, row in @distances { is_first_lowest(row, own_colors[at]) }
  proved require @has_real_distances()

  claim never panics
  claim every k in 0..max_colors { @penalties[k] == @penalties[k + max_colors] }
  claim @penalties[lead] == 0

  var totals = [u32(0); max_colors]
  for at, pixel in patch.pixels {
    invariant every k in 0..max_colors { totals[lead] <= totals[k] <= at * max_distance * 255 }

    votes: u32 = if own_colors[at] == lead { importance_of(pixel) } else { 0 }
    for k in 0..max_colors { totals[k] += u32(@distances[at][k]) * votes }
  }

  for k in 0..2 * max_colors {
    @penalties[k] = Penalty.of(Int(totals[k % max_colors]) - Int(totals[lead]))
      else panic("no color is nearer to the voters than the lead")
  }
}
