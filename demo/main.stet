// Two characters walk past two trees, and one is a sprite with an outline. This writes walk.gif,
// which shows three screens side by side: the source, a fit in which nothing is important or
// steady, and a fit that favors the characters.

import io
import twocolor { Animator, Color, Machine, Palette }
import ./gif
import ./scene

const allowance = 120

fn main() {
  machine = Machine.new(scene.width, scene.height)
  palette = Palette.new(scene.palette)
  var neutral = Animator.new(machine, palette, allowance, steadiness: 0)
  var favored = Animator.new(machine, palette, allowance)
  var pictures = List<List<Color>>(), bytes = 0, busiest = 0

  // What's written in one step is shown in the next, so each source is kept for a step.
  var previous = List.filled(scene.width * scene.height, palette.color(0))
  for time in 0..scene.frames {
    source = scene.draw(machine, time, importance: 100)
    step = favored.step(source)
    neutral_step = neutral.step(scene.draw(machine, time, importance: 0))
    pictures.push(side_by_side([
      take previous,
      neutral_step.shown.colors(palette),
      step.shown.colors(palette),
    ]))
    previous = List.filled_by(
      scene.width * scene.height,
      at => source.color(at % scene.width, at / scene.width),
    )
    bytes += step.writes.size
    busiest = max(busiest, step.writes.size)
  }

  io.save("walk.gif", gif.encode(pictures, pictures[0].size / scene.height))
  Console.print(
    "{scene.frames} frames took {bytes} bytes, and at most {busiest} each. See walk.gif."
  )
}

fn side_by_side(screens: [List<Color>]) -> List<Color> {
  var joined = List<Color>()
  for y in 0..scene.height {
    for index, screen in screens {
      if index > 0 { joined.grow_by(4, 0x000000) }
      joined.extend(screen[y * scene.width..][..scene.width])
    }
  }

  joined
}
