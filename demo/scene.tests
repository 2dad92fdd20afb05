import twocolor { Animator, Palette }

// These are in the demo's palette.
const black_index = 0
const red_index = 10

// Walks the character into the first tree. Counts the pixels of its clothes that don't come out
// red, and those of the scenery that do.
fn clashes(importance: u8) -> (Int, Int) {
  machine = Machine.new(width, height)
  var animator = Animator.new(machine, Palette.new(palette), machine.memory_size())
  var lost = 0, stained = 0
  for time in 44..64 {
    source = draw(machine, time, importance)
    _ = animator.step(source)
    shown = animator.hold().shown
    for y in 0..height {
      for x in 0..width {
        color = source.color(x, y)
        if color == clothes and shown.at(x, y) != red_index { lost += 1 }
        if color != clothes and color != skin and shown.at(x, y) == red_index { stained += 1 }
      }
    }
  }

  (lost, stained)
}

test "the character stays red, and the tree doesn't turn red" {
  (lost, stained) = clashes(0)
  expect lost > 20 and stained > 20
  expect clashes(100) == (0, 0)
}

test "the walker's outline stays black past a tree and the other character" {
  machine = Machine.new(width, height)
  var animator = Animator.new(machine, Palette.new(palette), machine.memory_size())
  for time in 40..100 by 3 {
    source = draw(machine, time, importance: 100)
    _ = animator.step(source)
    var outline = List<u8>()
    for at, index in animator.hold().shown.pixels {
      if source.is_outline(at % width, at / width) { outline.push(index) }
    }

    expect outline.size > 40 and outline.all(index => index == black_index)
  }
}
