// The model: slow and obvious versions of the package's parts, for tests to compare it with. They
// share its types, and call none of its logic.

import /cell { Cell }
import /palette { Color }

pub data Dot { color: Color, importance: u8, is_outline: Bool = false }

// Draws a sprite, whose clear pixels are none, on a frame. Both are lists of lines.
pub fn draw(
  edit frame: [List<Dot>],
  sprite: [List<Color?>],
  left: Int,
  top: Int,
  importance: u8,
  mirrored: Bool,
  outline: Color?,
) {
  lines = sprite.map(line => if mirrored { line.reversed() } else { copy line })
  for y, line in lines {
    for x, paint in line {
      color = paint else continue
      is_border = x == 0 or y == 0 or x == line.size - 1 or y == lines.size - 1
      is_edge = is_border or [line[x - 1], line[x + 1], lines[y - 1][x], lines[y + 1][x]].has(none)
      dot = if is_edge and outline is some(edge_color) {
        Dot { color: edge_color, importance, is_outline: importance != 0 }
      } else {
        Dot { color, importance }
      }

      if 0 <= top + y < frame.size and 0 <= left + x < frame[0].size {
        frame[top + y][left + x] = dot
      }
    }
  }
}

pub fn distance(a: Color, b: Color) -> Int {
  var total = 0
  for (place, weight) in [(65_536, 1), (256, 2), (1, 1)] {
    total += weight * (Int(a) / place % 256 - Int(b) / place % 256).abs()
  }

  total
}

// A distance that nothing can make up for.
const out_of_the_question = 1_000_000_000_000

// Each dot's distance from each color, and each color's penalty.
pub data Errors { distances: List<List<Int>>, penalties: List<Int> }

fn first_lowest(numbers: [Int]) -> Int {
  numbers.find_min_by(n => n) else panic("a palette isn't empty")
}

// Every color in a tie is nearest.
pub fn nearest_colors(paint: Color, colors: [Color]) -> List<Color> {
  least = colors.map(color => distance(paint, color)).min()
  colors.filter(color => distance(paint, color) == least)
}

// The index of the first of a dot's nearest colors.
pub fn own_color(dot: Dot, colors: [Color]) -> Int {
  first_lowest(colors.map(color => distance(dot.color, color)))
}

fn is_voter(dot: Dot, dots: [Dot]) -> Bool {
  dot.is_outline or not dots.any(each => each.is_outline)
}

pub fn lead_of(dots: [Dot], colors: [Color]) -> Int {
  var votes = List.filled(colors.size, 0)
  for dot in dots {
    if is_voter(dot, dots) { votes[own_color(dot, colors)] += dot.importance }
  }

  first_lowest(votes.map(count => -count))
}

pub fn main_colors(dots: [Dot], colors: [Color]) -> List<Color> {
  lead = colors[lead_of(dots, colors)]
  nearest = dots.filter(dot => dot.importance == 0).map(dot => nearest_colors(dot.color, colors))
  borrowers = nearest.count(tied => not tied.has(lead))
  candidates = colors.filter(color => color != lead or borrowers < 8)
  most = candidates.map(color => nearest.count(tied => tied.has(color))).max()
  candidates.filter(color => nearest.count(tied => tied.has(color)) == most)
}

pub fn errors(dots: [Dot], colors: [Color]) -> Errors {
  var distances = dots.map(dot => colors.map(color => distance(dot.color, color)))
  var penalties = List.filled(colors.size, 0)
  lead = lead_of(dots, colors)
  for at, row in distances {
    if first_lowest(row) != lead or not is_voter(dots[at], dots) { continue }
    for index, edit penalty in penalties {
      penalty += Int(dots[at].importance) * (row[index] - row[lead])
    }
  }

  for at, dot in dots {
    if not dot.is_outline { continue }
    own = own_color(dot, colors)
    for index in 0..colors.size {
      if index != own and index != lead { distances[at][index] = out_of_the_question }
    }
  }

  // Eight pixels of scenery behind a character show only their nearest colors or a main one. Fewer
  // are just kept from borrowing the lead.
  scenery = dots.count(dot => dot.importance == 0)
  if scenery == dots.size { return Errors { distances, penalties } }
  main = main_colors(dots, colors)
  for at, dot in dots {
    if dot.importance > 0 { continue }
    nearest = nearest_colors(dot.color, colors)
    for index, color in colors {
      if nearest.has(color) { continue }
      if scenery >= 8 and not main.has(color) { distances[at][index] = out_of_the_question }
      if scenery < 8 and color == colors[lead] { distances[at][index] = 1020 }
    }
  }

  Errors { distances, penalties }
}

fn Errors.score(self, a: Int, b: Int) -> Int {
  @distances.sum(row => min(row[a], row[b])) + min(@penalties[a], @penalties[b])
}

// The first pair with the lowest score.
pub fn Errors.best_pair(self) -> (Int, Int) {
  var best = (0, 0), lowest = Int.max_value()
  for a in 0..@penalties.size {
    for b in a + 1..@penalties.size {
      total = @score(a, b)
      if total < lowest { (best, lowest) = ((a, b), total) }
    }
  }

  best
}

// The palette index of each of a cell's pixels.
pub fn looks(cell: Cell) -> List<Int> {
  List.filled_by(
    64,
    at => Int(if (cell.pattern >> (63 - at)) % 2 == 1 { cell.ink } else { cell.paper }),
  )
}

fn cell_with(indexes: [Int]) -> Cell {
  paper = indexes[0]
  ink = indexes.first_where(index => index != paper) else paper
  var pattern: u64 = 0
  for index in indexes { pattern = pattern * 2 + u64(index != paper) }
  Cell { pattern, ink: u8(ink), paper: u8(paper) }
}

// Each dot's own color, if the cell has a character and at most two of those.
pub fn own_looks(dots: [Dot], colors: [Color]) -> List<Int>? {
  own = dots.map(dot => own_color(dot, colors))
  if dots.any(dot => dot.importance > 0) and Set.of(own).size <= 2 { own } else { none }
}

// What a cell should look like next.
pub fn fit(dots: [Dot], colors: [Color], current: Cell, steadiness: u8) -> List<Int> {
  if own_looks(dots, colors) is some(own) { return own }

  // Any index past the palette's end means its first color.
  table = errors(dots, List.filled_by(16, i => colors[if i < colors.size { i } else { 0 }]))
  (a, b) = table.best_pair()
  (ink, paper) = (Int(current.ink), Int(current.paper))
  percent = 100 + Int(steadiness)
  disputed = Errors {
    distances: table.distances.filter(row => min(row[ink], row[paper]) != min(row[a], row[b])),
    penalties: table.penalties,
  }

  if disputed.score(ink, paper) * 100 > disputed.score(a, b) * percent {
    return table.distances.map(row => if row[b] < row[a] { b } else { a })
  }

  if dots.any(dot => dot.importance > 0) {
    return table.distances.map(row => if (row[ink], ink) < (row[paper], paper) {
      ink
    } else {
      paper
    })
  }

  var next = looks(current)
  for at, row in table.distances {
    other = ink + paper - next[at]
    if row[next[at]] * 100 > row[other] * percent { next[at] = other }
  }

  next
}

// The fewest bytes that have to be written for a cell to get these looks.
pub fn cost(current: Cell, wanted: [Int]) -> Int {
  if wanted == looks(current) { return 0 }
  other = wanted.first_where(index => index != wanted[0]) else return 1
  min(cost_as(current, wanted, wanted[0], other), cost_as(current, wanted, other, wanted[0]))
}

fn cost_as(current: Cell, wanted: [Int], ink: Int, paper: Int) -> Int {
  bits = looks(Cell { ..current, ink: 1, paper: 0 })
  var bytes = Int(current.ink != ink or current.paper != paper)
  for start in 0..64 by 8 {
    bytes += Int(bits[start..][..8] != wanted[start..][..8].map(index => Int(index == ink)))
  }

  bytes
}

// What a cell remembers of its scenery, so that a character leaves no trace.
pub data Scenery {
  // Its latest source with no character, and the looks that it got.
  dots: List<Dot>,
  looks: List<Int> = List.filled(64, 0),

  fade: Fade? = none,
}

// The colors of plain scenery since that changed behind a character, and the cell before them.
data Fade { start: Cell, paints: List<Color> = [] }

pub fn Scenery.new(colors: [Color]) -> Scenery {
  Scenery { dots: List.filled(64, Dot { color: colors[0], importance: 0 }) }
}

// Returns the looks that a cell wants for a new source.
pub fn Scenery.redraw(
  edit self,
  dots: [Dot],
  colors: [Color],
  current: Cell,
  shows_character: Bool,
  steadiness: u8,
) -> List<Int> {
  steady = if shows_character { cell_with(@looks) } else { current }
  has_character = dots.any(dot => dot.importance > 0)
  paints = Set.of(dots.filter(dot => dot.importance == 0).map(dot => dot.color)).keys()
  has_changed =
    List.filled_by(64, at => dots[at].importance == 0 and dots[at] != @dots[at]).has(true)
  if paints.size == 1 {
    if @fade is none and has_character and has_changed { @fade = Fade { start: steady } }
    if edit @fade is some(fade) { fade.paints.push(paints[0]) }
  }

  if has_character { return fit(dots, colors, current, steadiness) }
  if paints.size > 1 { @fade = none }
  if dots != @dots {
    next =
      @fade.map(fade => fade.replay(colors, steadiness)) else fit(dots, colors, steady, steadiness)
    self = Scenery { dots, looks: next, fade: none }
  }

  @looks
}

// Plays the fade again with no character, and returns the looks that it ends with.
fn Fade.replay(self, colors: [Color], steadiness: u8) -> List<Int> {
  var cell = @start
  for color in @paints {
    cell = cell_with(fit(List.filled(64, Dot { color, importance: 0 }), colors, cell, steadiness))
  }

  looks(cell)
}
