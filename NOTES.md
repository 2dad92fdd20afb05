# Notes

## Open questions
- **What does the allowance count?** Here it counts the bytes that are written to video memory. The
  address and the time that come with each byte are free, so a caller that stores or sends the
  updates needs more room than the allowance.
- **Which machine?** The spec names none. Here a cell is 8 by 8 pixels, and can have any two of up to
  16 colors. The caller chooses the palette, the screen's size and the beam's timing.

## Rules that must always hold
1. I never see a half-written cell: its new pattern never appears with its old colors, nor the
   other way around.
2. A frame's updates never take more bytes than I allowed, or more time than the frame has.
3. A cell that's postponed grows in priority with every frame, and is served in the end, however
   busy the rest of the screen is.
4. A cell that I drew in at most two of the palette's colors comes out exactly as I drew it, once
   it's written.
5. The frames that I'm given are the ones that the video unit shows when it gets those updates.
6. What stands still doesn't flicker: a cell that has been served isn't written again until I
   change it.
