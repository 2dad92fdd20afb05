// Slow and obvious versions of the package's parts, for tests to compare it with. They share its
// types, and call none of its logic.

import ./cell { Cell }
import ./palette { Color }

pub data Dot { color: Color, importance: u8 }

pub fn distance(a: Color, b: Color) -> Int {
  var total = 0
  for (place, weight) in [(65_536, 3), (256, 4), (1, 2)] {
    difference = Int(a) / place % 256 - Int(b) / place % 256
    total += (weight * difference * difference + 15) / 16
  }

  total
}

pub fn error(dot: Dot, shown: Color) -> Int {
  distance(dot.color, shown) * (Int(dot.importance) + 1)
}

// Each dot's error for each color.
pub fn error_table(dots: [Dot], colors: [Color]) -> List<List<Int>> {
  dots.map(dot => colors.map(color => error(dot, color)))
}

pub fn score(errors: [List<Int>], a: Int, b: Int) -> Int { errors.sum(row => min(row[a], row[b])) }

// The first pair with the lowest score.
pub fn best_pair(errors: [List<Int>]) -> (Int, Int) {
  var best = (0, 0), lowest = Int.max_value()
  for a in 0..errors[0].size {
    for b in a + 1..errors[0].size {
      total = score(errors, a, b)
      if total < lowest { (best, lowest) = ((a, b), total) }
    }
  }

  best
}

// The palette index of each of a cell's pixels.
pub fn looks(cell: Cell) -> List<Int> {
  List.filled_by(
    64,
    at => Int(if (cell.pattern >> (63 - at)) % 2 == 1 { cell.ink } else { cell.paper }),
  )
}

// What a cell should look like next.
pub fn fit(dots: [Dot], colors: [Color], current: Cell, steadiness: u8) -> List<Int> {
  // Any index past the palette's end means its first color.
  errors = error_table(dots, List.filled_by(16, i => colors[if i < colors.size { i } else { 0 }]))
  (a, b) = best_pair(errors)
  (ink, paper) = (Int(current.ink), Int(current.paper))
  percent = 100 + Int(steadiness)
  if score(errors, ink, paper) * 100 > score(errors, a, b) * percent {
    return errors.map(row => if row[b] < row[a] { b } else { a })
  }

  var next = looks(current)
  for at, row in errors {
    other = ink + paper - next[at]
    if row[next[at]] * 100 > row[other] * percent { next[at] = other }
  }

  next
}
