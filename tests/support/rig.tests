// Runs an animator beside the model and a simulated screen, and checks its steps against the rules
// in NOTES.md.

import random
import /cell { Cell }
import /twocolor { Animator, Color, Frame, Machine, Palette, Step }
import ./model { Dot, Scenery }
import ./queue { Place, serve_in_order }
import ./scenes { dots_in, dots_of }
import ./screen { Screen }
import ./setup { Colors, Setup }

pub type Rig {
  setup: Setup,
  pub readonly animator: Animator,
  screen: Screen,
  panel: List<Int> = [],  // The indexes of its cells.

  // These have an item for each cell, row by row.
  sources: List<List<Dot>>,
  sceneries: List<Scenery>,
  places: List<Place>,
  seen: List<Seen>,
}

// Everything that a caller can see of one cell, between two steps.
data Seen { dots: List<Dot>, cell: Cell, priority: Int }

pub fn Rig.new(setup: Setup) -> Rig {
  machine = Machine.new(setup.columns * 8, setup.rows * 8, setup.blank_lines(), setup.speed)
  cells = setup.columns * setup.rows
  blank = dots_of([(64, setup.colors[0], 0)])
  Rig {
    setup,
    animator: Animator.new(machine, Palette.new(setup.colors), setup.allowance, setup.steadiness),
    screen: Screen { setup, memory: List.filled(9 * cells, u8(0)) },
    sources: List.filled(cells, blank),
    sceneries: List.filled(cells, Scenery.new(setup.colors)),
    places: List.filled(cells, Place {}),
    seen: List.filled(cells, Seen { dots: blank, cell: Cell {}, priority: 0 }),
  }
}

// It has just enough room to write its cell in every frame.
pub fn Rig.of_one_cell(colors: Colors, steadiness: u8) -> Rig {
  Rig.new(Setup { columns: 1, rows: 1, speed: 1, allowance: 9, colors, steadiness })
}

// What a new screen shows.
pub fn Rig.blank_frame(self) -> Frame { Frame.new(@animator.machine, @setup.colors[0]) }

// Gives the animator any panel, or removes it, or leaves it alone.
pub fn Rig.change_panel(edit self, edit rng: random.Rng) {
  (columns, rows) = (@setup.columns, @setup.rows)
  match rng.below(6) {
    0 => {
      @animator.remove_panel()
      @panel.clear()
    }
    1..=3 => {
      (left, top) = (rng.below(columns), rng.below(rows))
      (width, height) = (1 + rng.below(columns - left), 1 + rng.below(rows - top))
      @animator.set_panel(left, top, width, height)
      @panel =
        List.filled_by(width * height, at => (top + at / width) * columns + left + at % width)
    }
    else => {}
  }
}

// Gives a frame to the model and to the animator. A test passes every step to `check_rules`, or
// else every step to `check_order`, and that brings the screen and the queue up to date.
pub fn Rig.step(edit self, frame: Frame) -> Step {
  for index in 0..@sources.size {
    (column, row) = (index % @setup.columns, index / @setup.columns)
    dots = dots_in(frame, column, row)
    if dots == @sources[index] { continue }
    current = @screen.cell(column, row)
    shows_character = @places[index].shown_importance > 0
    wanted =
      @sceneries[index].redraw(dots, @setup.colors, current, shows_character, @setup.steadiness)
    @places[index].want(wanted, dots, @setup.colors, current)
    @sources[index] = dots
  }

  @animator.step(frame)
}

pub fn Rig.hold(edit self) -> Step { @animator.hold() }

// The step serves the cells that the model does, in as few bytes.
pub fn Rig.check_order(edit self, step: Step) {
  expect step.writes.size == serve_in_order(edit @places, @screen, @panel)
  for index, place in @places {
    expect @animator.priority(index % @setup.columns, index / @setup.columns) == place.priority()
  }

  for write in step.writes { @screen.memory[write.address] = write.value }
}

// The step keeps the rules, whichever cells it serves, and gives those the model's looks.
pub fn Rig.check_rules(edit self, step: Step) {
  // Rule 2.
  expect step.writes.size <= @setup.allowance

  // Rules 1 and 5: the beam sees none of this frame's writes, and all of the last one's.
  start = @screen.picture()
  expect @screen.play(step.writes) == start
  expect step.shown.pixels.map(index => Int(index)) == start
  expect start.all(index => index < @setup.colors.size)

  for index, dots in @sources {
    (column, row) = (index % @setup.columns, index / @setup.columns)
    now = Seen { dots, cell: @screen.cell(column, row), priority: @animator.priority(column, row) }
    check_cell(@seen[index], now, @setup.colors, edit @places[index])
    @seen[index] = now
  }

  expect step.postponed == @seen.count(each => each.priority > 0)
}

fn check_cell(before: Seen, after: Seen, colors: [Color], edit place: Place) {
  looks = model.looks(after.cell)
  is_written = after.cell != before.cell
  is_postponed = after.priority > 0

  // Rule 6.
  if after.dots == before.dots and before.priority == 0 {
    expect not is_written and after.priority == 0
    return
  }

  // Rules 1 and 3: a cell is written whole, or it's left whole and its priority grows.
  if is_postponed {
    expect not is_written and after.priority > before.priority and looks != place.wanted
    return
  }

  expect looks == place.wanted and after.priority == 0
  place.serve()
  check_two_colors(after.dots, colors, looks)
  check_scenery(after.dots, colors, looks)
  check_outline(after.dots, colors, looks)
  check_evenness(after.dots, looks)
}

// Rule 4.
fn check_two_colors(dots: [Dot], colors: [Color], looks: [Int]) {
  source = dots.map(dot => dot.color)
  if Set.of(source).size <= 2 and source.all(color => colors.has(color)) {
    expect looks.map(index => colors[index]) == source
  }

  if model.own_looks(dots, colors) is some(own) { expect looks == own }
}

// Rule 7. This says what scenery may show, and knows nothing of how a pair is chosen.
fn check_scenery(dots: [Dot], colors: [Color], looks: [Int]) {
  scenery = dots.filter(dot => dot.importance == 0)
  if scenery.size < 8 or scenery.size == dots.size { return }
  var scenery_colors = Set<Color>()
  for dot in scenery {
    scenery_colors.extend(model.nearest_colors(dot.color, colors))
  }

  main = model.main_colors(dots, colors)
  for at, dot in dots {
    if dot.importance > 0 { continue }
    shown = colors[looks[at]]
    expect scenery_colors.has(shown)
    expect main.has(shown) or model.nearest_colors(dot.color, colors).has(shown)
  }
}

// Rule 9.
fn check_outline(dots: [Dot], colors: [Color], looks: [Int]) {
  own_colors = dots.filter(dot => dot.is_outline).map(dot => model.own_color(dot, colors))
  lead = model.lead_of(dots, colors)
  for at, dot in dots {
    if not dot.is_outline { continue }
    expect own_colors.has(looks[at])
    expect looks[at] == model.own_color(dot, colors) or looks[at] == lead
  }
}

// Rule 12.
fn check_evenness(dots: [Dot], looks: [Int]) {
  if dots.all(dot => dot.importance == 0) { return }
  for at, dot in dots {
    first = dots.find(dot) else panic("a list has its own items")
    expect looks[at] == looks[first]
  }
}
