import twocolor { Animator, Palette }

const red = 10
const skin = 11

// Walks the character into the first tree, and counts its pixels that come out in a wrong color.
fn lost_pixels(importance: u8) -> Int {
  machine = Machine.new(width, height)
  var animator = Animator.new(machine, Palette.new(palette), machine.memory_size()), lost = 0
  for time in 44..52 {
    _ = animator.step(draw(machine, time, importance))
    shown = animator.hold().shown
    marked = draw(machine, time, 1)
    for y in 0..height {
      for x in 0..width {
        expected = if marked.color(x, y) == 0xe83020 { red } else { skin }
        if marked.importance(x, y) > 0 and shown.at(x, y) != expected { lost += 1 }
      }
    }
  }

  lost
}

test "importance keeps the character's colors as it passes a tree" {
  expect lost_pixels(0) > 50

  // One pixel has to outweigh 63 of scenery, which can lose more by giving way than it does.
  expect lost_pixels(200) == 0
}
