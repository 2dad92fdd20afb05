// How a cell that has more than two colors gets its pair.

import random
import /cell { Cell }
import /twocolor { Palette }
import ./support/cga { green, red, sky, white }
import ./support/generators { random_dots }
import ./support/model
import ./support/pictures { fitted, shown_after }
import ./support/scenes { Run, dots_of }
import ./support/setup { Colors }

test "a cell with no important pixel gets the two colors that fit it best" {
  expect shown_after([[(4, white, 0), (32, red, 0), (28, green, 0)]])
    == [(4, green), (32, red), (28, green)]
}

test "a character keeps its color in front of a tree only if it's important" {
  scenery: List<Run> = [(30, green, 0), (30, sky, 0)]
  for importance in [u8(0), 20] {
    character: List<Run> = [(4, red, importance)]
    shown = shown_after([scenery + character], steadiness: 0)
    expect if importance == 0 { shown.all(run => run.1 != red) } else { shown.last() == (4, red) }
  }
}

test "the largest errors don't overflow" {
  dots = dots_of([(64, white, 255)])
  expect model.looks(fitted(dots, Cell {}, Palette.new([0, 0, 0x010101]))) == List.filled(64, 2)
}

test "a cell gets the pair with the least error" (colors: Colors, seed: u32) {
  var rng = random.new(seed)
  dots = random_dots(edit rng)
  errors = model.errors(dots, colors)
  (a, b) = errors.best_pair()
  nearer = errors.distances.map(row => if row[b] < row[a] { b } else { a })
  expect model.looks(fitted(dots, Cell {}, Palette.new(colors)))
    == (model.own_looks(dots, colors) else nearer)
}
