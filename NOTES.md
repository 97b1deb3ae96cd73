# Notes
## Rules that must always hold
These hold with any smoothing, for `place` and for each line of `place_all`.
1. My label is placed whole, with its characters in order, or it isn't placed at all.
2. Neighboring characters never turn by more than my bend limit.
3. Repeats are at least as far apart along my path as I asked, even across the seam of a ring.
4. My text is never upside down.
5. Characters neither crowd nor spread on a curve, whatever the offset.
6. The pieces are my own line, never the smoothed one. They're all of it except the room for the
   text, and none of that room. With no padding, each piece reaches the label beside it.
7. If there's a straight stretch with room for my label, I get a label, unless it's steeper than my
   `max_tilt`. With the default limit, no stretch is too steep. In `place_all` the stretch must also
   be clear, with an average character to spare, and then it's found wherever it lies.

And for `place_all`:

8. No label collides with anything: the frame's edge, a keep-out area, another label, another line
   or its own path. So a label moves, or is left out, rather than collide with a hairpin's other leg.
9. A repeat never costs another line its name. Each line in turn gets its best clear stretch, and
   only then does each in turn get repeats. A label that's placed is never moved for a later one.
10. If the labels that my lines get from `place` collide with nothing, they're the answer.

And with `uphill`, in either call:

11. If my line can take a label that faces uphill, all of its labels do. In `place_all`, that's a
    label that's clear when the line's turn comes.
12. Saying which side is uphill never costs a line, labeled alone, its name.

## Other rules that a user would notice
### Choosing a stretch
- Straightness is the direct distance between a label's ends, over the distance along its curve.
- A label gives up as much as 0.001 of straightness to be nearer the middle of the line, or on a ring
  to be more level. It gives up as much as 0.004 more to stay a character clear of the line's ends.
- Repeats are chosen straightest first, so the number that's placed can be fewer than would fit.
- In either call, and with any `uphill`, stretches are tried every 1/32 of the label's width, and in
  the middle of each straight one. A curved one with less room to spare than that can be missed. With
  an offset of more than five labels' widths, they're tried at about every 1/170 of the offset.
- With repeats, a long straight segment is also tried at least eight times in each repeat's length
  (the label and the gap, plus a millionth for rounding), so that repeats aren't needlessly sparse.
- A corner affects the text for half an average character on each side, or 1.5 times the offset if
  that's more, and up to `smoothing` further. A straight stretch needs that much more room at each
  corner. A point that the line runs straight through isn't a corner, and nor is an open line's end.
- A line that can't face uphill gets the label that it would with no `uphill` and no `repeat_gap`,
  which in `place_all` is its best clear one. If that would be none, but the closer tries that come
  with a `repeat_gap` find a place, it gets one label there, to keep rule 12.
- A path is a ring if its ends are within a billionth of its length. A ring that's too short for
  the repeat gap still gets one label.
- Text with no width gets no label. A path with no length has no pieces either.

### Setting the text
- "Upright" is of the whole label. Single characters may lean past vertical, and be upside down if
  `max_tilt` is raised. A vertical label reads upward, so it only faces uphill if that's toward the
  page's left.
- The text follows the line averaged over one character's width. The pieces keep the exact points,
  apart from repeated ones.
- Offset text starts to turn before a corner, so there it can slant from the line, and be nearer to
  it. Outside the corner, it keeps 0.8 of the offset, less a quarter of a character.
- A character under a tenth of the average width, such as a combining accent, keeps the angle of the
  one before it.
- Whatever the bend limit, no character is set more than 60° off the line's own direction, as it
  would be across a hairpin or inside a curve that's tighter than the offset. That direction is taken
  over all that a corner affects, so offset text can curve around the outside of a hairpin, or run
  along a zigzag that's finer than the offset.
- No character is set where eight characters' worth of line tangles up within one.
- A turn of under a millionth of a radian is taken for rounding. More than a billion characters'
  widths from the origin, rounding is larger, so a bend limit of 0 can refuse a straight stretch.

### Smoothing
- Its length is as the path looks on the page, so neither the number of points nor jitter that makes
  the path longer weakens it. Jitter is smoothed away if it's about as tall as `smoothing`. Beyond 1.5
  times that, or 3/4 of the path's own size, it counts as the line's shape, and can be a tangle.
- A straight line stays where it is, and so do an open line's two ends, even if they're noisy. At the
  extreme, an open line is straight from one to the other.
- A ring is smoothed across its seam, over no more than about half of itself, so a circle keeps at
  least 0.6 of its radius. One that's a speck beside a character isn't smoothed.
- The choice of stretch goes by the smoothed line. Along the path itself, the gap and the padding are
  never smaller than was asked.
- A label's `start` and `end` mark the part of the path that its text stands for: from where the path
  first draws level with the text, to where it last leaves it. The padding is cut in the same way.
- A hairpin keeps its tip, and its other leg, if the text and its padding stop short of the tip. The
  `start` or `end` is then where the text's own leg is level with the text, and the padding is measured
  along that leg. Padding that reaches the tip goes on along the smoothed line.
- A turn is sure to count as a hairpin if each leg is at least twice `smoothing` long, they're within
  about 30° of each other, and it's no wider than about a fifth of `smoothing`. A shorter one can be
  taken for jitter, and cut away with the label's room, as is a fold that the text runs right across.
  A blunter one can be cut as two corners, where padding can take a character or two more than was
  asked, and the corner with it.
- An offset can slant the text near a hairpin, or carry it ahead around the outside. The label's room
  doesn't grow for that, so its `start` or `end` can stop short of level by over half the offset.

### Collisions in `place_all`
- A character's box is centered on its position and turned by its angle. One with no width has none.
- The clearance is a straight distance, so it's round at a corner. It's kept from the line's own
  repeats too, and from all of every other line's path, even where room is cut from that.
- A box needs no clearance from its own path. If the offset, of either sign, is over half the height,
  it stays off all of that path. Otherwise it stays off all but the room cut for that label, and one
  text height more at each end, measured as padding is.
- Merely touching isn't a collision, and rounding may decide an exact touch. But a line that runs
  through a label exactly between two characters collides with it.
- A path with no length is an obstacle at its one point. A keep-out area may be a line or a point too.
- A blocked label or repeat that moves along a straight stretch is found in a narrow opening. A first
  label stops within about 1/32 of its width of the nearest clear place, or half an average character
  if that's less. A repeat that only `repeat_gap` hems in on both sides gets no closer tries.
- Pieces are cut only for their own line's labels, and aren't clipped to the frame.

### Refusals
- `too_many_repeats` comes after a line's other problems.
- `place_all` checks the clearance, the frame and the keep-out areas first, even with no lines. Then
  it reports the first bad line, whose height comes before the rest of it.
- A line has text if it has any widths, even if they're all 0. With none, its height may be 0 or
  negative, but must still be from -1e100 to 1e100, and its options are still checked.
