// Rule 11: a panel's cells go first. These tests read from the writes which cells were served, and
// backlog.tests has more on the exception for a long wait.

import /twocolor { Animator, BadPanel, Frame, Machine, Palette, Step }
import ./support/cga { black, blue, green, red, white }
import ./support/scenes { halves, scene }

// The cells are called A, B and C, from the left.
fn three_cells() -> Machine { Machine.new(24, 8) }

fn new_animator(allowance: Int = 9) -> Animator {
  Animator.new(three_cells(), Palette.cga(), allowance)
}

fn with_panel_on_c(allowance: Int = 9) -> Animator {
  var animator = new_animator(allowance)
  animator.set_panel(2, 0, 1, 1)
  animator
}

// Each of the first few cells takes 9 bytes, and has a higher priority than the next.
fn striped(cells: Size = 3) -> Frame {
  stripes = [halves(0, white, black, 255), halves(1, white, black, 100), halves(2, blue, black)]
  scene(black, stripes[..cells].flatten(), cells: 3)
}

fn written(step: Step) -> Text {
  var names = ""
  for column, name in ["A", "B", "C"] {
    if step.writes.any(write => write.address % 3 == column) { names.add(name) }
  }

  names
}

// The cells that are written by a step of the striped frame, and then by two holds.
fn order(edit animator: Animator) -> Text {
  [animator.step(striped()), animator.hold(), animator.hold()].map(written).join(", ")
}

test "the panel's cell goes first, and the picture ends up the same" {
  var without = new_animator(), animator = with_panel_on_c()
  expect order(edit without) == "A, B, C"
  expect order(edit animator) == "C, A, B"
  expect animator.hold().shown.pixels == without.hold().shown.pixels
}

test "the panel's own cells go by priority" {
  (column, width, expected) = each((1, 2, "B, C, A"), (0, 3, "A, B, C"))
  var animator = new_animator()
  animator.set_panel(column, 0, width, 1)
  expect order(edit animator) == expected
}

test "the other cells get the room that's left" {
  var animator = with_panel_on_c(allowance: 18)
  step = animator.step(striped())
  expect written(step) == "AC" and step.postponed == 1
  expect written(animator.hold()) == "B"
}

test "a cheap cell outside the panel uses the room that a dear one in it can't" {
  var animator = new_animator(allowance: 10)
  animator.set_panel(0, 0, 2, 1)
  in_panel = halves(0, white, black, importance: 100) + halves(1, white, black)
  first = animator.step(scene(blue, in_panel, cells: 3))
  expect written(first) == "AC" and first.writes.size == 10 and first.postponed == 1
  second = animator.hold()
  expect written(second) == "B" and second.writes.size == 9 and second.postponed == 0
}

test "a panel applies to a cell that's already postponed, and leaves its priority alone" {
  var animator = new_animator()
  expect written(animator.step(striped())) == "A"
  priority = animator.priority(2, 0)
  animator.set_panel(2, 0, 1, 1)
  expect animator.priority(2, 0) == priority
  expect written(animator.hold()) == "C"
  expect written(animator.hold()) == "B"
}

test "a new change in the panel goes ahead of a postponed cell" {
  var animator = with_panel_on_c()
  expect written(animator.step(striped(cells: 2))) == "A"
  expect written(animator.step(striped())) == "C"
  expect written(animator.hold()) == "B"
}

test "a new panel replaces the old" {
  var animator = with_panel_on_c()
  animator.set_panel(1, 0, 1, 1)
  expect order(edit animator) == "B, A, C"
}

test "a panel can be removed, and removing it again does nothing" {
  var animator = with_panel_on_c()
  for _ in 0..each(1, 2) { animator.remove_panel() }
  expect order(edit animator) == "A, B, C"
}

test "a rectangle that's empty or not wholly on the screen fails, and the old panel stays" {
  (least, most) = (Int.min_value(), Int.max_value())
  (column, row, width, height) = each(
    (0, 0, 0, 1),
    (2, 0, 2, 1),
    (-1, 0, 1, 1),
    (0, 0, 1, 0),
    (0, 0, 1, 2),
    (0, -1, 1, 1),
    (most, most, most, most),
    (least, least, least, least),
  )

  var animator = with_panel_on_c()
  expect animator.set_panel(column, row, width, height) fails BadPanel {
    screen_columns: 3,
    screen_rows: 1,
    ..,
  }

  animator.set_panel(column, row, width, height) catch problem {
    expect "{problem}".ends_with("a screen of 3 by 1 cells")
  }

  expect order(edit animator) == "C, A, B"
}

test "giving or removing a panel makes no cell need a write" {
  var animator = if each(true, false) { with_panel_on_c(27) } else { new_animator(27) }
  expect animator.step(striped()).writes.size == 27
  animator.set_panel(0, 0, 1, 1)
  expect animator.hold().writes.is_empty() and animator.step(striped()).writes.is_empty()
  animator.remove_panel()
  expect animator.hold().writes.is_empty() and animator.step(striped()).writes.is_empty()
}

// The striped frame, in which A needs all 9 bytes again for each new number.
fn busy(number: Int) -> Frame {
  var frame = striped()
  if number % 2 == 0 {
    for at in 0..64 {
      frame.set(at % 8, at / 8, if at % 2 == 0 { red } else { green })
    }
  }

  frame
}

test "a panel that takes all the room gives way to cells that have waited 2,048 frames longer" {
  var animator = new_animator()
  animator.set_panel(0, 0, 1, 1)
  for number in 0..2048 { expect written(animator.step(busy(number))) == "A" }
  for at, name in ["B", "C", "A", "A"] { expect written(animator.step(busy(2048 + at))) == name }
}
