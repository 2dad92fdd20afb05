# Notes

## Rules that must always hold
1. I never see a half-written cell: its new pattern never appears with its old colors, nor the
   other way around.
2. A frame's updates never take more bytes than I allowed, or more time than the frame has.
3. A cell that's postponed grows in priority with every frame, and is served in the end, however
   busy the rest of the screen is. That includes a busy panel, by the exception that README.md gives
   for a wait of 2,048 frames.
4. Two colors always fit: once it's written, a cell that I drew in at most two of the palette's
   colors comes out exactly as I drew it, and a cell with a character and at most two own colors
   shows every pixel in its own color, whatever it showed before. A pixel's own color is the first
   of its nearest.
5. The frames that I'm given are the ones that the video unit shows when it gets those updates.
6. What stands still doesn't flicker: a cell that has been served isn't written again until I
   change it.
7. My character doesn't turn the tree red: where 8 or more pixels of scenery share a cell with it,
   each shows one of its nearest colors or the scenery's main color, once the cell is written.
   README.md says which colors those are.
8. My character leaves no trace: once it has left a cell and the cell is written, the same scenery
   looks just as it did before the character came. If nothing is postponed, scenery that ends up
   different looks as it would have with no character, provided that it changed only once, or was
   plain throughout and never wholly hidden.
9. My outline never breaks: once a cell is written, each outline pixel shows its own color, or that
   of the outline that won the cell's vote. If all of them have one own color, they all show it.
10. Drawing a sprite changes only the pixels under its solid ones.
11. Of two cells that come to need a write in the same frame, the one in my panel is offered the room
    first, whatever is drawn in either.
12. My character doesn't wear away or smear: once it's written, a cell with a character shows the same
    color in any two pixels that have the same color and importance, and are both outline pixels or
    both not.

## Other rules
- The allowance counts only the bytes that are written to video memory. The address and the time that
  come with each byte are free, so a caller that stores or sends the updates needs more room.
- The bottom row can only be written during the blank lines, so cells can be postponed for lack of
  time while some of the allowance is unused. What's unused isn't carried over.
- A cell that doesn't fit is postponed whole, and a cheaper one that's later in the order may go
  instead.
- A postponed cell is written from its latest source.
- A change of importance alone counts as a change of a cell's source. So does a pixel's becoming or
  ceasing to be an outline pixel.
- If plain scenery changes behind a character and ends as it began, the cell looks as it did before,
  which may differ from its neighbors. It rejoins them at the next change to a plain color.
- Erasing a character is as urgent as drawing it was.
- An important pixel votes for its own color, and of colors with equal votes, the first in the
  palette is the lead.
- In a cell with more than two own colors, steadiness can keep a pair that lacks a faint character's
  lead, and so hide all of that color.
- When the lead is left out, all of a cell's scenery still counts toward the other colors. So a pixel
  that's as near to the lead as to green counts for green.
- Eight specks in eight colors leave the lead out, and can each be a main color. So if a faint
  character's pair lacks its lead, scenery of the lead's color can take the color of one speck.
- In a cell with fewer than 8 pixels of scenery, one of them may borrow the lead if the cell's other
  color is as far from it as white is from black, or if the whole cell already shows the lead and
  steadiness covers the difference.
- A cell that becomes one color gets that color as both ink and paper, and keeps its old pattern.
- A screen's sides are multiples of 8, from 8 to 65,536 pixels. A machine is refused if its blank
  lines are too short to write one whole cell.
- `frame.set` ignores a pixel that's outside the frame.
- A cut's border makes an edge, even where the sheet was solid beyond it.
- A sprite with a bad side is refused for that, whatever its number of bytes.
- In a palette of fewer than 16 colors, the spare indexes mean the first color.
