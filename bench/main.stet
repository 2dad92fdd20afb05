// Times the animator on a still picture, a moving character and noise, which is the worst case.

import random
import twocolor { Animator, Color, Frame, Machine, Palette, Sprite }

fn noise(machine: Machine, seed: Int, has_importance: Bool) -> Frame {
  var rng = random.new(seed), frame = Frame.new(machine, 0)
  for y in 0..machine.height() {
    for x in 0..machine.width() {
      frame.set(x, y, u32(rng.below(1 << 24)), if has_importance { u8(rng.below(256)) } else { 0 })
    }
  }

  frame
}

fn with_character(take backdrop: Frame, left: Int) -> Frame {
  var frame = take backdrop
  for y in 50..74 {
    for x in left..left + 16 { frame.set(x, y, 0xaa0000, importance: 100) }
  }

  frame
}

// Makes every other pixel scenery, so that each cell has both kinds.
fn with_scenery(take characters: Frame) -> Frame {
  var frame = take characters
  for y in 0..frame.height {
    for x in 0..frame.width by 2 { frame.set(x, y, frame.color(x, y)) }
  }

  frame
}

// Makes each important pixel an outline pixel.
fn with_outlines(take characters: Frame) -> Frame {
  var frame = take characters
  dot = Sprite.from_rgba(1, 1, [0, 0, 0, 255])
  for y in 0..frame.height {
    for x in 0..frame.width {
      frame.draw(dot, x, y, frame.importance(x, y), outline: frame.color(x, y))
    }
  }

  frame
}

// Plain scenery, with three colors of a character in each cell.
fn crowd(machine: Machine, scenery: Color) -> Frame {
  var frame = Frame.new(machine, scenery)
  for y in 0..frame.height by 8 {
    for x in 0..frame.width { frame.set(x, y, 0xaa << (x % 3 * 8), importance: 100) }
  }

  frame
}

// The source alternates between two frames, for about 200 million pixels in all.
fn measure(name: Str, machine: Machine, frames: [Frame; 2]) {
  var animator = Animator.new(machine, Palette.cga(), machine.memory_size()), bytes = 0
  count = 200_000_000.ceil_div(machine.width() * machine.height())
  start = Clock.monotonic()
  for number in 0..count { bytes += animator.step(frames[number % 2]).writes.size }
  time = (Clock.monotonic() - start) / count
  Console.print(
    "{machine.width()}x{machine.height()} {name}: {time} and {bytes / count} bytes a frame"
  )
}

fn main() {
  for machine in [Machine.new(256, 192), Machine.new(1920, 1080, writes_per_line: 300)] {
    still = noise(machine, 1, false)
    measure("still", machine, [copy still, copy still])
    measure("character", machine, [with_character(still, 40), with_character(still, 43)])
    measure("crowd on a fade", machine, [crowd(machine, 0x7e7e7e), crowd(machine, 0x7d7d7d)])
    measure("noise", machine, [still, noise(machine, 2, false)])
    measure("important noise", machine, [noise(machine, 1, true), noise(machine, 2, true)])
    measure("mixed noise", machine, [
      with_scenery(noise(machine, 1, true)),
      with_scenery(noise(machine, 2, true)),
    ])
    measure("outlined noise", machine, [
      with_outlines(noise(machine, 1, true)),
      with_outlines(noise(machine, 2, true)),
    ])
  }
}
