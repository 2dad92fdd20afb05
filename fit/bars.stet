// Keeps scenery and outlines from the colors that they mustn't show.
//
// Scenery is kept from borrowing the lead. A character's other colors could still outweigh the tree
// behind it, so scenery that's more than a sliver is barred from all but each pixel's nearest
// colors and its main color, which is the one that's nearest to the most of it.
//
// Each pixel of an outline is barred from all but its own color and the lead. Some of them have the
// lead as their own, so every pair that's left has it.

part of fit

// Fewer pixels of scenery than this aren't worth a character's second color. That goes for all of a
// cell's scenery, and for the part of it that would have to borrow the lead.
const min_scenery = 8

inline fn scenery_count(patch: Patch) -> Int {
  patch.pixels.count(pixel => importance_of(pixel) == 0)
}

// How many pixels of scenery have each color among their nearest.
inline fn Fitter.scenery_shares(self, patch: Patch, own_colors: OwnColors) -> Row {
  proved require @is_measured(patch) and are_own_colors(patch, @tables.palette, own_colors)
  claim every k in 0..max_colors { result[k] == share_of(patch.pixels, @tables.palette, k) }

  var shares: Row = [0; max_colors]
  for at, pixel in patch.pixels {
    invariant every k in 0..max_colors {
      shares[k] == share_of(patch.pixels[..at], @tables.palette, k)
    }

    if importance_of(pixel) > 0 { continue }
    nearest = @distances[at][own_colors[at]]
    for k in 0..max_colors { shares[k] += u16(@distances[at][k] == nearest) }
  }

  shares
}

// Returns 0 for each main color, and `barred` for the others. With Bools, the loop that uses these
// wouldn't run in vectors.
inline fn Fitter.scenery_floors(
  self,
  patch: Patch,
  own_colors: OwnColors,
  lead: ColorIndex,
) -> Row {
  spec palette = @tables.palette

  proved require @is_measured(patch) and are_own_colors(patch, palette, own_colors)
  proved require has_character_and_scenery(patch)

  claim every k, floor in result {
    floor == if is_main_color(patch, palette, lead, k) { 0 } else { barred }
  }

  claim every k, floor in result { floor == barred or is_scenery_color(patch, palette, k) }
  claim result.has(0)

  var shares = @scenery_shares(patch, own_colors)
  proof the_rest_would_borrow(patch.pixels, palette, lead)
  if scenery_count(patch) - shares[lead] >= min_scenery {
    from_lead = @tables.distances(@tables.palette.color(lead))
    for k in 0..max_colors {
      shares[k] = if from_lead[k] == 0 { 0 } else { shares[k] }
    }
  }

  prove every k in 0..max_colors {
    shares[k]
      == if is_left_out(patch, palette, lead, k) { 0 } else { share_of(patch.pixels, palette, k) }
  }

  var most: u16 = 0
  for at, share in shares {
    invariant (most == 0 or shares.has(most)) and every k in 0..at { shares[k] <= most }

    most = max(most, share)
  }

  proof one_share_is_left(patch, palette, own_colors, lead)
  prove most > 0
  var floors: Row = [0; max_colors]
  for k in 0..max_colors {
    floors[k] = if shares[k] == most { 0 } else { barred }
  }

  floors
}

// Leaves each pixel of scenery its nearest colors and the main ones.
inline fn Fitter.bar_foreign_colors(edit self, patch: Patch, own_colors: OwnColors, floors: Row) {
  proved require @is_measured(patch) and are_own_colors(patch, @tables.palette, own_colors)
  proved require every floor in floors { floor == 0 or floor == barred }
  claim @has_barred(patch, floors, cell_pixels)

  for at, pixel in patch.pixels {
    invariant @has_barred(patch, floors, at)

    if importance_of(pixel) > 0 { continue }
    nearest = @distances[at][own_colors[at]]
    var row: Row = [0; max_colors]
    for k in 0..max_colors {
      distance = @distances[at][k]
      row[k] = if distance == nearest { distance } else { max(distance, floors[k]) }
    }

    prove every k in 0..max_colors {
      row[k]
        == if is_barred(pixel, @tables.palette, floors, k) {
          barred
        } else {
          gap(pixel, @tables.palette, k)
        }
    }

    for k in 0..2 * max_colors { @distances[at][k] = row[k % max_colors] }
  }
}

// Puts the lead, and any copy of it in the palette, as far as can be from the scenery that has a
// nearer color.
inline fn Fitter.keep_from_scenery(
  edit self,
  patch: Patch,
  own_colors: OwnColors,
  lead: ColorIndex,
) {
  claim @has_kept(old @distances, patch, own_colors, lead, cell_pixels)

  from_lead = @tables.distances(@tables.palette.color(lead))
  var floors: Ring<Distance> = [0; 2 * max_colors]
  for k in 0..2 * max_colors {
    floors[k] = if from_lead[k % max_colors] == 0 { max_distance } else { 0 }
  }

  for at, pixel in patch.pixels {
    invariant @has_kept(old @distances, patch, own_colors, lead, at)

    nearest = @distances[at][own_colors[at]]
    if importance_of(pixel) > 0 or @distances[at][lead] == nearest { continue }
    for k in 0..2 * max_colors { @distances[at][k] = max(@distances[at][k], floors[k]) }
  }
}

// Leaves each outline pixel its own color and the lead.
inline fn Fitter.protect_outline(edit self, patch: Patch, own_colors: OwnColors, lead: ColorIndex) {
  proved require @is_ready()
  claim @has_protected(old @distances, patch, own_colors, lead, cell_pixels)

  for at, own in own_colors {
    invariant @has_protected(old @distances, patch, own_colors, lead, at)

    if not patch.is_outline(at) { continue }
    var row: Row = [barred; max_colors]
    row[own] = @distances[at][own]
    row[lead] = @distances[at][lead]
    prove every k in 0..2 * max_colors {
      row[k % max_colors]
        == if k % max_colors != own and k % max_colors != lead {
          barred
        } else {
          (old @distances)[at][k]
        }
    }

    for k in 0..2 * max_colors { @distances[at][k] = row[k % max_colors] }
  }
}
