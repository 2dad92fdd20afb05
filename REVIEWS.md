# Reviews

## 2027-01-08, at 2bd5265
One bug was found. Unless a case says otherwise, it has a new animator, the CGA palette, the default
timing and steadiness, and room for every cell. Positions are (x, y), from 0.

### What was tried
The package was called from a separate project that added it, as a user's would.
- 56,000 random frames of sprites, outlines and changing panels, with short and repeated palettes,
  the shortest blank, steadiness of 0, 12 and 255, and allowances from 9 to the largest Int. A
  separate checker found no fault in the pictures, ticks, allowance, growth of priority, exact cells,
  outlines or the panel's precedence, and no spare index or write that left a cell looking the same.
- 4,096 panels and 16 sprite positions made of edge numbers, including the largest and the smallest.
- Fades, ties, blinks, and waits of over 2,048 frames with busy and quiet panels.
- Screens up to 1,024 by 65,536 either way round, where three frames took under 5 s. The largest,
  65,536 by 65,536, needs more memory than there was.
- README.md's two examples, the benchmark, and the demo, whose GIF another decoder reads.

### Bug: a character leaves a lasting footprint on scenery that fades behind it
**Input.** On a 24 by 8 screen with an allowance of 27, step these frames. The character is a 4 by 4
square of aa0000 at (10, 2), with importance 100.
1. Plain ffffff.
2. Plain aaaaaa, with the character.
3. Plain 7e7e7e, with the character.
4. Plain 7e7e7e, 1,000 times.

**The right answer** is a screen of one color, as it is without the character. Every cell has had the
same scenery throughout, and README.md says, as tested, "that a character leaves no trace on scenery
that changes behind it". Rule 8 and its proof cover only scenery that stays the same.

**What it did.** The middle cell stays dark gray (555555) between two of light gray (aaaaaa). At
steadiness 0, all three match. It also happened in 134 of 2,000 fades of 30 frames between two random
colors. On a 256 by 192 screen, a 16 by 24 character that walked across during a 25-frame fade from
ffffff to 7e7e7e left three dark cells behind, with none postponed.

### For the owner to decide
Each was seen in a run. All but the last follow from rules in README.md or NOTES.md.
1. **A quiet panel can be nearly a minute late.** This bears on the open question in NOTES.md, which
   speaks only of a busy one. Take a 640 by 480 screen, an allowance of 9, and the first cell as the
   panel. Step a frame with the left half of each cell white on black, and hold 2,100 times. Now step
   it with just the panel's cell changed, to two columns of red on black, and keep holding. That cell
   is written 2,699 frames later, after every other, though serving it at once would delay them by one
   frame. A like change waited as long at importance 255 and an allowance of 17, and not at all at 18.
2. **A busy panel freezes the rest, and can then freeze itself.** On 256 by 192, seven panel cells that
   change wholly in each frame, on an allowance of 60, kept every other cell waiting for 2,049 frames,
   even at importance 255. With one such cell on an allowance of 9, the panel then lost 767 frames.
3. **Steadiness doesn't stop flicker in a cell with a character,** even at 255. Scenery that alternates
   between 7f7f7f and 808080 is steady alone, but with one important red pixel, the other 63 flash
   between dark and light gray in every frame. On green, a character that alternates between 16 white
   and 17 red pixels, and 17 and 16, flashes between all red and all white.
4. **Things of importance 0 leave lasting marks.** Plain 2c2c2c shows black. After one white snowflake
   has crossed a cell, all of that cell stays gray. A bar of 555555 on aaaaaa is still shown after a
   cut to plain 808080.
5. **A blink can be lost for good.** On an allowance of 9, beside a character of importance 255 that
   changes in every frame, a white bar that's on for 25 frames and off for 25 wasn't written once in
   3,000 frames. You've accepted this before.
6. **One outline pixel can hide a whole character.** On green, a black one of importance 1 turned 36
   white pixels of importance 255 green. You've accepted this too.
7. **A cell can drop a pair that's within `steadiness` percent of the best.** Step plain 10a020, and
   then set one pixel to 555555. Staying all green is 8% worse over the cell (4,624 against 4,284), but
   the speck is shown. That looks deliberate, and better than what README.md says under "Flicker".

## 2027-01-08, a second review, at b5bdcc2
One new bug was found, and the one above is still open. The cases have the same defaults as above.

### What was tried
The first review checked the rules frame by frame. This one looked at how a moving character looks
over many frames, and at calls that the first left out, again from a separate project. Apart from
what's listed below, these found no fault.
- 20,000 one-color characters walking over plain scenery, in the CGA palette and the demo's, at
  steadiness 0, 12, 50 and 255. Also characters during a long backlog, and on scenery that ties.
- 5,000 random cells in each of four palettes: CGA, a Spectrum's with its two blacks, 16 grays, and
  three colors. At steadiness 0, scenery had the least possible error, whatever came before. A cell
  turned half around came out turned, and a picture given back as the source caused no write.
- 1,200 cells of still scenery with noise of one level in each channel. All had settled by frame 20.
- 9,000 frames of badly timed writes to a `VideoUnit`, against a separate beam that goes tick by tick.
- `Frame.from_rgb`, a copied animator, the largest timing, and `stet release` of the package.
- 1,000 holds on 1,920 by 1,080, changing the allowance, timing and panel. Each run took under 1 s.

### Bug: steadiness wears a moving character away, and can leave it invisible
**Input.** On an 8 by 8 screen with an allowance of 9, step plain 555555. Then step five frames of the
same scenery with a solid 4 by 4 sprite of 808080, at importance 255, at (0, 2), (1, 2) and so on to
(4, 2). Step the last of them 1,000 more times.

**The right answer** is a square of 16 light gray (aaaaaa) pixels that moves right, as it is at
steadiness 0. That's the character's only nearest color and the cell's lead, and the scenery needs
just the other color. SPEC.md says that the animator favors important characters and limits flicker.
README.md's "Flicker" does let a pixel keep a color that's nearly the best, but no owner would want
that to erase a character of the highest importance, or to make it blink.

**What it did.** The pictures show 16, 12, 8, 4 and then 0 of its pixels. The square's back edge moves,
and its front edge doesn't. It's still missing after the 1,000 steps, with nothing postponed.
- If it hops between (0, 2) and (4, 2), it's shown in only every other frame.
- On 256 by 192, a 16 by 24 one that walks a pixel a frame shrinks from 384 pixels to 48. From then
  on it jumps to 192 and shrinks to 48 again, every 8 frames.
- It isn't only faint characters. Yellow c8c800 on green 00aa00 vanishes in the same way.
- So did 274 of the 20,000 random colors on a CGA color that wasn't their nearest, and 429 in the
  demo's palette. At steadiness 50 it was 1,389 and 2,128, and at 0 it was none.

### For the owner to decide
Each was seen in a run, and follows from rules in README.md.
1. **One pixel of a character can turn its whole cell that color.** Pure green (00ff00) is as near to
   00aa00 as to 55ff55, and shows 00aa00. Set one pixel to 55ff55 at importance 100, and all 64 of its
   cell show 55ff55, at steadiness 0 too. So the character is seen only as a block among darker cells.
   ff55ff on ff00ff does the same. Rule 7 allows it, since a tie isn't borrowing. But showing the
   character and leaving the scenery alone would score just as well.
2. **On scenery that ties, a character smears.** 005500 shows black, and is as near to green. A 2 by 2
   character of 00aa00 that walks across a cell of it grows into a bar of 8 by 2, at steadiness 0, 12
   and 255. The bar stays for as long as the character stands in that cell.
3. **After a cut, the most important character can be missing for 13 seconds.** On 640 by 480 with an
   allowance of 60, draw still scenery whose columns are 00aa00 and black in turn. A 6 by 8 character
   of aa0000 at importance 255 paces between (108, 8) and (8, 8), a pixel a frame. It's seen at first,
   but then the scenery's waits outgrow its importance. It was nowhere on the screen in 647 of the 816
   frames that the scenery took. On 256 by 192 it lagged, but never vanished.
