// The rules that take several calls to state. Each function makes those calls as a user would, and
// its claims are proved for all arguments. Nothing runs them.

import ./animator { Animator }
import ./fidelity {
  are_alike, has_character_and_scenery, has_two_own_colors, is_own_color, is_only_scenery,
  is_outline_color, is_own_or_lead, is_scenery_color, is_two_colored, may_show,
}
import ./frame { Frame, Patch, cell_pixels }
import ./machine { Machine }
import ./palette { Palette }
import ./video { Picture, VideoUnit }

// Rule 3: however busy the sources are, no cell is postponed in all of this many frames in a row.
pub fn is_served_in_time(
  edit animator: Animator,
  sources: [Frame],
  column: Size,
  row: Size,
) -> Bool {
  require column < animator.machine.columns, row < animator.machine.rows
  require sources.size >= 2048 + animator.machine.cell_count()

  claim if succeeds { result }

  for at, source in sources {
    invariant animator.machine == (old animator).machine
      and animator.entry(column, row).wait.frames >= at

    _ = animator.step(source)
    if animator.priority(column, row) == 0 { return true }
  }

  false
}

// Rules 4, 7, 9 and 12: draws a frame and holds it for a while. If a cell isn't postponed then,
// this returns the next picture, whatever the next source is. The patch is just a name for that
// cell's pixels.
pub fn picture_once_served(
  edit animator: Animator,
  source: Frame,
  holds: Size,
  next: Frame,
  column: Size,
  row: Size,
  patch: Patch,
) -> Picture? {
  require column < animator.machine.columns, row < animator.machine.rows
  proved require source.has_patch(column, row, patch)

  spec palette = (old animator).palette()

  claim if succeeds and result is some(picture) {
    every at in 0..cell_pixels {
      (x, y) = (column * 8 + at % 8, row * 8 + at / 8)
      if is_two_colored(patch, palette) { palette.color(picture.at(x, y)) == source.color(x, y) }
    }
  }

  claim if succeeds and result is some(picture) {
    every at in 0..cell_pixels {
      (x, y) = (column * 8 + at % 8, row * 8 + at / 8)
      if has_character_and_scenery(patch) and source.importance(x, y) == 0 {
        may_show(patch.pixels[at], patch, palette, picture.at(x, y))
          and is_scenery_color(patch, palette, picture.at(x, y))
      }
    }
  }

  claim if succeeds and result is some(picture) {
    every at in 0..cell_pixels {
      (x, y) = (column * 8 + at % 8, row * 8 + at / 8)
      if source.is_outline(x, y) {
        is_own_or_lead(patch.pixels[at], patch, palette, picture.at(x, y))
          and is_outline_color(patch, palette, picture.at(x, y))
      }
    }
  }

  claim if succeeds and result is some(picture) and not is_only_scenery(patch) {
    every a in 0..cell_pixels {
      every b in 0..cell_pixels {
        if are_alike(patch, a, b) {
          picture.at(column * 8 + a % 8, row * 8 + a / 8)
            == picture.at(column * 8 + b % 8, row * 8 + b / 8)
        }
      }
    }
  }

  claim if succeeds and result is some(picture) and not is_only_scenery(patch) {
    every at in 0..cell_pixels {
      (x, y) = (column * 8 + at % 8, row * 8 + at / 8)
      if has_two_own_colors(patch, palette) {
        is_own_color(patch.pixels[at], palette, picture.at(x, y))
      }
    }
  }

  _ = animator.step(source)
  for _ in 0..holds {
    invariant animator.entry(column, row).is_pending() == (animator.priority(column, row) > 0)

    _ = animator.hold()
  }

  if animator.priority(column, row) > 0 { return none }
  spec served = animator
  shown = animator.step(next).shown
  proof served.wants_faithful_cell(source, column, row, patch)
  proof served.picture_shows_cell(shown, column, row)
  shown
}

// Rule 8: a cell of scenery is shown, characters come and go in it, and the same scenery is drawn
// again. This returns the pictures from before and after that visit, unless the cell was postponed
// in one of them. The rest of the screen may do anything, and none in the visit stands for a hold.
pub fn pictures_around_visit(
  edit animator: Animator,
  first: Frame,
  visit: [Frame?],
  last: Frame,
  column: Size,
  row: Size,
  patch: Patch,
) -> (Picture, Picture)? {
  require column < animator.machine.columns, row < animator.machine.rows
  proved require is_only_scenery(patch)
  proved require first.has_patch(column, row, patch) and last.has_patch(column, row, patch)
  proved require every next in visit {
    if next is some(source) {
      source.has_patch(column, row, patch) or source.has_character(column, row)
    }
  }

  claim if succeeds and result is some((before, after)) {
    every at in 0..cell_pixels {
      (x, y) = (column * 8 + at % 8, row * 8 + at / 8)
      after.at(x, y) == before.at(x, y)
    }
  }

  _ = animator.step(first)
  if animator.priority(column, row) > 0 { return none }
  spec found = animator
  before = animator.hold().shown
  proof found.wants_backdrop(first, column, row, patch)
  proof found.picture_shows_cell(before, column, row)
  for next in visit {
    invariant animator.backdrop(column, row).has_scenery_of(found.backdrop(column, row))

    if next is some(source) {
      spec earlier = animator
      _ = animator.step(source)
      proof animator.keeps_backdrop(earlier, source, column, row)
    } else {
      _ = animator.hold()
    }
  }

  _ = animator.step(last)
  if animator.priority(column, row) > 0 { return none }
  spec left = animator
  after = animator.hold().shown
  proof left.wants_backdrop(last, column, row, patch)
  proof left.picture_shows_cell(after, column, row)

  // Both look like the one backdrop. Without this step, the search is a long one.
  prove left.entry(column, row).current.cell.looks_like(found.entry(column, row).current.cell)
  (before, after)
}

// Rule 5: a new video unit accepts an animator's writes, and shows the same pictures.
pub fn is_replayed(
  machine: Machine,
  palette: Palette,
  allowance: Int,
  steadiness: u8,
  sources: [Frame?],
) -> Bool {
  claim if succeeds { result }

  var animator = Animator.new(machine, palette, allowance, steadiness)
  var unit = VideoUnit.new(machine)
  for next in sources {
    invariant unit == animator.video_unit()

    spec memory = unit.memory
    step = if next is some(source) { animator.step(source) } else { animator.hold() }
    shown = unit.scan(step.writes) catch _ { return false }
    proof video.same_memory_shows_the_same(shown.pixels, step.shown.pixels, machine, memory)
    if shown.pixels != step.shown.pixels { return false }
  }

  true
}
