# twocolor

Some toy computers have one bit for each pixel, and two colors for each cell of 8 by 8 pixels. On
such a screen, a red character who walks past a tree turns the tree red. This package fits
full-color animation to that kind of screen, with few such clashes and little flicker.

You draw each frame in any colors, and give it to an animator. That chooses each cell's two colors
from your palette, and returns the bytes to write to video memory, each with a time at which it
won't tear the picture. It also returns the picture that a simulated screen showed while they were
written.

## A first animation

Add the package to a project with `stet add DIR toys/twocolor`, where DIR is this folder. This
program then moves a red dot across a green field.

```stet
import toys/twocolor { Animator, Frame, Machine, Palette }

fn main() {
  machine = Machine.new(256, 192)
  var animator = Animator.new(machine, Palette.cga(), allowance: 600)
  for x in 0..5 {
    var frame = Frame.new(machine, 0x10a020)
    frame.set(100 + x, 80, 0xc01010, importance: 100)  // A very small character.
    step = animator.step(frame)
    Console.print("{step.writes.size} bytes written, {step.postponed} cells postponed")
  }

  // A step's writes are first seen in the frame after it, so this runs one more.
  shown = animator.hold().shown
  Console.print("color {shown.at(104, 80)} on color {shown.at(103, 80)}")
}
```

It prints the lines below. Colors 4 and 2 are the palette's red and green.

```text
600 bytes written, 169 cells postponed
170 bytes written, 0 cells postponed
1 bytes written, 0 cells postponed
1 bytes written, 0 cells postponed
3 bytes written, 0 cells postponed
color 4 on color 2
```

There are three things for you to choose.

- **Importance** says how much a pixel matters, from 0 to 255. Pixels of importance 0 are *scenery*,
  and all the others belong to *characters*. A cell's colors are chosen to favor its characters,
  without staining the scenery around them.
- **The allowance** is how many bytes may be written in one frame. A cell takes up to 9. One that
  needs a write is either *served*, which writes all of it, or *postponed* to a later frame. The
  program above postpones part of its field. Cells are served by *priority*, which grows with their
  importance and their wait.
- **Steadiness** limits flicker. A cell keeps the colors that it has while they fit at most this
  many percent worse than the best ones. The default is 12.

The demo walks two characters past two trees, and writes walk.gif. From the left, that shows the
frames as they were drawn, a fit with no importance or steadiness, and a fit with both.

    stet build demo/main.stet -o tmp/demo && tmp/demo

## Sprites and outlines

A sprite is a small image with clear and solid pixels, which you can draw anywhere on a frame. If it
has several colors, it can melt into the scenery, so you can give it an outline that keeps its
shape.

```stet
import toys/twocolor { Animator, Frame, Machine, Palette, Sprite }

fn main() {
  // A sheet of two 6 by 6 poses, which are just solid yellow here.
  var bytes = List<u8>()
  for _ in 0..12 * 6 { bytes.extend([0xff, 0xff, 0x55, 255]) }
  pose = Sprite.from_rgba(12, 6, bytes).cut(6, 0, 6, 6)

  machine = Machine.new(16, 16)
  var frame = Frame.new(machine, 0x00aa00)
  frame.draw(pose, 5, 5, importance: 100, mirrored: true, outline: 0x0000aa)

  var animator = Animator.new(machine, Palette.cga(), allowance: 36)
  _ = animator.step(frame)
  shown = animator.hold().shown
  Console.print("color {shown.at(5, 5)} on color {shown.at(4, 5)}")  // 1 on 2: blue on green.
}
```

A sprite's edge is its solid pixels that have a clear pixel, or the sprite's border, directly above,
below, left or right. The screen's border makes no edge. The edge is drawn in the outline's color
instead of the sprite's, so the sprite doesn't grow. Those pixels become *outline pixels*, until
something is set or drawn over them. At importance 0 they're ordinary scenery.

## A panel

A scrolling scene on a small allowance can make a score come late. A panel is one rectangle of cells
that are served first. `animator.set_panel(26, 0, 6, 1)` picks the six cells at the top right of
a 256 by 192 screen.

From the next `step` or `hold`, the panel's cells are offered the room ahead of the others, however
important those are, and however wrong they look. That includes cells that are already postponed. The
panel's cells go by priority among themselves, and so do the others, which get the room that's left.
A panel doesn't change how colors are chosen or priorities grow, and makes no cell need a write.

There's one exception, so that a panel that takes all the room can't freeze the rest of the screen.
While some cell has waited at least 2,048 frames longer than the panel's first in line, the first of
the other cells goes ahead of the panel. That's one cell in each frame. If cells of the panel have
waited exactly as long as that one, the first of them goes to the front instead.

## The calls

| Call | What it does |
|-|-|
| `Machine.new(width, height, blank_lines, writes_per_line)` | Describes a screen. The timing is optional, and defaults to 120 blank lines and 14 writes a line. |
| `Palette.new(colors)`, `Palette.cga()` | Makes a palette of 1 to 16 colors, each as 0xRRGGBB. |
| `Frame.new(machine, color)`, `Frame.from_rgb(machine, bytes)` | Makes a frame of scenery. The frame that you give an animator is its *source*. |
| `frame.set(x, y, color, importance)` | Draws a pixel. Importance goes from 0, for scenery, to 255. |
| `Sprite.from_rgba(width, height, bytes)` | Makes a sprite from four bytes a pixel, line by line. Alpha from 128 up is solid, and below that is clear. A side is from 1 to 65,536. |
| `sprite.cut(x, y, width, height)` | Copies a rectangle as a new sprite. It fails if that's empty or not wholly inside. |
| `frame.draw(sprite, x, y, importance, mirrored, outline)` | Draws the solid pixels that fall on the frame, by the sprite's top left corner. Mirroring, from left to right, and the outline's color are optional. |
| `frame.color(x, y)`, `frame.importance(x, y)`, `frame.is_outline(x, y)` | Returns what was drawn at a pixel. |
| `Animator.new(machine, palette, allowance, steadiness)` | Makes an animator. The allowance is at least 9 bytes, which is one whole cell. Steadiness is optional. |
| `animator.step(frame)` | Runs one frame, and returns its `writes`, the picture `shown` and how many cells are `postponed`. |
| `animator.hold()` | Runs one more frame with the same source, so that postponed cells catch up. |
| `animator.set_panel(column, row, width, height)` | Gives it a panel, in place of any other. The numbers are in cells, from 0. It fails with `BadPanel`, and changes nothing, if that's empty or not wholly on the screen. |
| `animator.remove_panel()` | Removes the panel, if there is one. A new animator has none. |
| `animator.priority(column, row)` | Returns a postponed cell's priority, or 0. |
| `picture.at(x, y)`, `picture.colors(palette)` | Returns one pixel's index in the palette, or every pixel's color. |
| `VideoUnit.new(machine)`, `unit.scan(writes)` | Runs the video unit alone, to replay writes or try your own. Badly timed ones tear. |

A write is a `tick`, an `address` and a `value`. A tick is the time that one write takes, counted
from the top of the frame. The screen's beam draws the lines from the top down, and a cell is only
written once the beam has left its row.

Memory starts as zeros. It begins with the *patterns*, which have a bit for each pixel, line by
line, with the leftmost pixel in a byte's highest bit. Then comes a byte for each cell, whose low
half is the color of its 1s, and whose high half is the color of its 0s.

## How it chooses

- **Distance.** The distance between two colors is their difference in red, plus twice that in
  green, plus that in blue. A pixel's *nearest colors* are all those of the palette at the least
  distance from it, and its *own color* is the first of them.
- **Pairs.** All 120 pairs of colors are scored for each cell whose source has changed. Each pixel
  takes the nearer of the two that it may show, with no dithering, and their distances add up to the
  score.
- **Two own colors.** If a cell has a character, and its pixels have at most two own colors among
  them, nothing is scored. Each pixel shows its own color, at any steadiness.
- **Characters.** Otherwise, a cell's important pixels vote for one color, which is the *lead*.
  Pairs without it score worse, and scenery is kept from *borrowing* it, which means showing it
  where it isn't one of the pixel's nearest colors.
- **Scenery.** Where 8 or more pixels of scenery share a cell with a character, each shows one of
  its nearest colors or the scenery's main color, at any steadiness, so the tree doesn't turn red.
  The *main color* is the one that's nearest to the most of those pixels, and every color in a tie
  counts. That can be the lead, unless 8 or more pixels would have to borrow it, and then it's found
  among the other colors.
- **Outlines.** In a cell that has any outline pixels, only they vote for the lead, and each shows its
  own color or the lead, at any steadiness. The second color and the other pixels are chosen as above,
  with that lead.
- **Flicker.** A cell keeps its pair while that's within `steadiness` percent of the best pair, on
  the pixels for which the two differ. In a cell with no character, each pixel then keeps its color
  while that's within the same percent of the other. A cell with a character only keeps its pair if
  it has more than two own colors, and never keeps a single pixel's color. Each pixel takes the
  nearer of the two that it may show, and in a tie, the one that's earlier in the palette.
- **Traces.** When a character leaves a cell, steadiness never applies to the colors that it
  brought. Scenery that ends exactly as it was before the character came looks just as it did then.
  *Plain* scenery, which is all one color, is followed as it changes behind a character, so a fade
  ends as it would have with none.
- **Order.** A cell's priority rises with its importance, with how wrong it looks, and with the
  square of its wait. Only the bytes that differ are written. A panel's cells go first, as described
  above.

On one core of a recent Xeon, a 256 by 192 frame takes 0.03 ms if only a character moves, and 1 ms
when every pixel is new and every cell has both a character and scenery. At worst it takes a third
longer, if they're nearly all outline pixels. bench/main.stet measures that.

## Limits

**Colors**

- A character's colors other than the lead take their chances, so give the most importance to the
  one that matters most.
- Behind a character, the smaller part of mixed scenery can take the larger part's color.
- Fewer than 8 pixels of scenery aren't worth a character's second color, so they may show that
  color, or in rare cases the lead.

**Outlines**

- An outline takes one of a cell's two colors, even from a more important character.
- It can't be seen against scenery of its own color.
- Where two outlines meet, one may take the other's color.
- 8 or more pixels of scenery usually take the cell's other color. The inside of the sprite then shows
  that color or the outline's, so it can still change color as it crosses cells.

**Steadiness and traces**

- Steadiness can keep an old color or shape after a cut to another scene, for good. A cell that's
  half 555555 and half aaaaaa still shows those halves after a cut to plain 808080.
- A shadow or a snowflake of importance 0 isn't a character, so it can leave a lasting mark.
- Steadiness doesn't steady the lead, or 8 or more pixels of scenery beside a character. So a close
  vote can flicker, and so can such scenery if its shade wavers between two colors.
- Steadiness compares two pairs only on the pixels for which they differ. So one new speck can
  change a cell's pair, though the old pair is nearly as good over the whole cell.
- The frames can't say what a character hides. So a fade passes over a frame in which the cell's
  scenery is mixed or wholly hidden, and scenery that ends mixed is fitted as if it had changed in
  one step. If such scenery changes several times behind a character, the cell can be left with
  other colors than its neighbors, within what steadiness allows.

**A small allowance**

- A small allowance can leave a moving outline out of step between cells, since one can be written
  while its neighbor is postponed.
- After a cut on a small allowance, the scenery's waits outgrow any importance, so a character can
  lag or vanish for seconds. A panel that moves with it helps.
- A cell that changes back before it's written counts as served, and loses its priority, so a blink
  may never be shown. One that must be seen needs about as much importance as what it competes with.
- A panel that takes all the room keeps the other cells waiting for 2,048 frames, which is about 40
  seconds at 50 frames a second. So allow more bytes than your panel usually needs.
- After a backlog of 2,048 frames, even a quiet panel can be thousands of frames late. Allow 9 bytes
  more than it needs, which is room for the one cell that may go ahead of it.

**Panics**

- Asking about a pixel or a cell that isn't on the screen panics. So does a color above 0xffffff,
  such as one with an alpha byte. Both are checked at run time.

## What's proved

These hold for `step` and `hold` alike, on any machine, with any palette, allowance and steadiness,
with any panel or none, and whatever was drawn before.

- **No half-written cells.** A frame writes every byte that a served cell needs, with its new value,
  and no other byte. Each cell of a picture has the pattern and the colors that were chosen for it
  together, and nothing of that step's writes shows in it.
- **The allowance.** A frame's writes never outnumber it. Each has a tick of its own, after the beam
  has left its cell's row and before the frame ends.
- **Priority.** A postponed cell's priority grows in every frame, even if its source changes. A cell is
  only postponed in a frame that serves one of at least its priority, or one in the panel.
- **The panel goes first.** Of two cells that came to need a write in the same frame, the one in the
  panel is offered the room first. If it doesn't fit, the other can only be written in its place by
  taking fewer bytes, or by being in a higher row, which has more time. The same goes for cells from
  different frames, except while any cell on the screen has waited 2,048 frames or more. Then even a
  panel that rarely changes is only sure of the limit in the next rule.
- **Every cell is served.** On a screen of n cells, none is postponed for 2,048 + n frames in a row,
  however busy the rest is. Each `hold` leaves fewer cells postponed, until there are none. A cell
  that changes back before it's written counts as served.
- **Two colors come out exactly.** If a cell is drawn in at most two of the palette's colors, and isn't
  postponed, the next picture shows it just as it was drawn, whatever its importance.
- **Two own colors both show.** If a cell has a character and at most two own colors, and isn't
  postponed, the next picture shows every pixel in its own color.
- **Pixels that are drawn alike look alike.** If a cell has a character, and isn't postponed, the next
  picture shows the same color in any two of its pixels that have the same color and importance, and
  are both outline pixels or both not.
- **The tree doesn't turn red.** If 8 or more pixels of scenery share a cell with a character, and
  the cell isn't postponed, the next picture shows each in one of its nearest colors or the
  scenery's main color. Either way, that's a nearest color of some of that scenery.
- **An outline never breaks.** If a cell isn't postponed, the next picture shows each of its outline
  pixels in its own color, or in the one that won the vote among them. Either way, that's the own color
  of one of them, so if they all have the same one, they all show it.
- **A character leaves no trace on still scenery.** If a cell of scenery is shown, a character passes
  through it, and the same scenery is drawn again, it looks just as it did before, once it isn't
  postponed. In each frame between, the cell must have either a character or exactly that scenery.
- **The pictures are real.** A new `VideoUnit` accepts an animator's writes, and shows the same
  pictures.
- **What stands still doesn't flicker.** A cell that's up to date isn't written again until its source
  changes.
- **No panics.** `step` and `hold` never panic, though they could run out of memory. `step` fails only
  for a frame of the wrong size, and then changes nothing.

`set_panel` never panics, and fails just for a rectangle that's empty or not wholly on the screen,
which changes nothing. Otherwise the panel has exactly that rectangle's cells. Neither it nor
`remove_panel` changes anything but the panel.

These hold for any sprite, at any position.

- **Drawing changes only the pixels under a sprite's solid ones.** Each of those gets the color and the
  importance that are described above, and is an outline pixel just where that says. `draw` never
  panics. `set` changes one pixel, which is then no outline pixel.
- **A sprite has the pixels that it was made or cut from.** `from_rgba` and `cut` fail just for a bad
  side, the wrong number of bytes, or a cut that's empty or not wholly inside.

The claims are in animator.stet, frame.stet and sprite.stet, and proved.stet has those that take
several calls. fidelity.stet defines the rules about colors, and proofs/ has the longer lemmas.

## What's only tested

The tests compare the package with a slow, obvious model and a separate simulated screen, on random
animations.

- **The rest of the choice of colors.** The search is proved to find the allowed pair with the lowest
  score, but the proofs would let a cell keep its old pair instead, however bad. So it's only tested
  that a cell that can't be exact comes out close to its source, and that a speck doesn't cost a
  character its second color. These are only tested too: how steadiness limits flicker, the penalty
  for a pair without the lead, ties between pairs or between a pair's colors, what fewer than 8 pixels
  of scenery may borrow, and that a short palette's spare indexes are never used.
- **Scenery that changes behind a character.** It's tested that the character leaves no trace if the
  scenery changes once, or if it's plain, never wholly hidden and fades to another color. Both are for
  a cell that's never postponed.
- **The rest of the order.** The proofs would let a frame serve just one cell. It's only tested that
  the others are served by priority while there's room, that a cell takes as few bytes as it can, and
  how importance and wrongness add to its priority. So is which cell goes ahead of a panel after a long
  wait, and that only one does.
- **The video unit's design.** The proofs take the memory's layout and the beam's timing from the
  package's own definitions. That those are as described above is only tested, as are the tearing of
  badly timed writes, `picture.colors`, the colors of `Palette.cga()`, the failures' messages, and
  the demo.

## Working on the package

NOTES.md has the rules that must always hold, and comments cite them by number.

twocolor.stet lists what callers can use, and a step begins in animator.stet. For each cell that has
changed, backdrop.stet remembers the scenery, and fit.stet chooses the colors, by the stages in
fit/. Then backlog.stet decides which cells are served, timetable.stet times their writes, and
video.stet shows the picture.

tests/ has a file for each subject, such as scenery, traces or steadiness, and tests/support/ has
the model and the helpers that they share. A .tests file beside a module tries that module's own
details. .ci/run proves the claims and runs every test.
