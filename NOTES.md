# Notes
## Rules that must always hold
These hold with any smoothing, for `place` and for each line of `place_all`.
1. My label is placed whole, with its characters in order, or it isn't placed at all.
2. Neighboring characters never turn by more than my bend limit.
3. Repeats are at least as far apart along my path as I asked, even across the seam of a ring.
4. My text is never upside down.
5. Characters neither crowd nor spread on a curve, whatever the offset.
6. The pieces are my own line, never the smoothed one. They're all of it except the room for the
   text, and none of that room. With no padding, each piece reaches the label beside it, so the pieces
   and the labels' stretches make up my whole path, apart from rounding.
7. If there's a straight stretch with room for my label, I get a label, unless it's steeper than my
   `max_tilt`. With the default limit, no stretch is too steep. In `place_all` the stretch must also
   be clear, with an average character to spare, and then it's found wherever it lies.

And for `place_all`:

8. No label collides with anything, as README.md defines it: the frame's edge, a keep-out area,
   another label, another line or its own path. So a label moves, or is left out, rather than
   collide with a hairpin's other leg.
9. A repeat never costs another line its name. Each line in turn gets its best clear stretch, and
   only then does each in turn get repeats.
10. If the labels that my lines get from `place` collide with nothing, they're the answer.

And with `uphill`, in either call:

11. If my line can take a label that faces uphill, all of its labels do. In `place_all`, that's a
    label that's clear when the line's turn comes. Stretches are tried as closely as with no `uphill`.
12. Saying which side is uphill never costs a line, labeled alone, its name.

## Other rules that a user would notice
- The gap between repeats is the clear path from the end of one to the start of the next.
- "Upright" is of the whole label, which always reads left to right, or upward if it's vertical.
  Single characters may lean past vertical, up to `max_tilt`, and be upside down if that's raised.
- The offset is above the text as it's read, whichever way the line's points run.
- Straightness is the direct distance between a label's ends, over the distance along its curve.
- A label gives up as much as 0.001 of straightness to be nearer the middle of the line, or on a ring
  to be more level. It gives up as much as 0.004 more to stay a character clear of the line's ends.
- Repeats are chosen straightest first, so the number that's placed can be fewer than would fit.
- Stretches are tried every 1/32 of the label's width, and in the middle of each straight one. A
  curved one with less room to spare than that can be missed. With an offset of more than five labels'
  widths, they're tried less closely, at about every 1/170 of the offset.
- With repeats, a long straight segment is also tried at least eight times in each repeat's length
  (the label and the gap, plus a millionth for rounding), so that repeats aren't needlessly sparse.
- A corner affects the text for half an average character on each side, or 1.5 times the offset if
  that's more. So a straight stretch needs that much more room at each end that has a corner. A point
  that the line runs straight through isn't a corner, and nor is an open line's end.
- Offset text starts to turn before a corner, so there it can slant from the line, and be nearer to
  it. Outside the corner, it keeps 0.8 of the offset, less a quarter of a character.
- The text follows the line averaged over one character's width. The pieces keep the exact points,
  apart from repeated ones.
- A character under a tenth of the average width, such as a combining accent, keeps the angle of the
  one before it. A stretch isn't used if such a character would stray from its place in the text.
- Whatever the bend limit, no character is set more than 60° off the line's own direction, as it
  would be across a hairpin or inside a curve that's tighter than the offset. That direction is taken
  over all that a corner affects, so offset text can curve around the outside of a hairpin, or run
  along a zigzag that's finer than the offset.
- No character is set where eight characters' worth of line tangles up within one.
- A turn of under a millionth of a radian is taken for rounding. More than a billion characters'
  widths from the origin, rounding is larger, so a bend limit of 0 can refuse a straight stretch.
- A path is a ring if its ends are within a billionth of its length. A ring that's too short for
  the repeat gap still gets one label.
- Text with no width gets no label. A path with no length has no pieces either.

With a `smoothing` above 0 (at 0, it changes no answer):
- The text follows the path averaged over about that length, as it looks on the page. Jitter that
  makes the path longer than it looks doesn't weaken the smoothing, or count as a tangle.
- Jitter is smoothed away if it's about as tall as `smoothing`, from its lowest to its highest. Beyond
  1.5 times that, or 3/4 of the path's own size, it counts as the line's shape, and can be a tangle.
- The offset, the straightness, the choice of stretch, `repeat_gap` and `padding` go by the smoothed
  line. Along the path itself, the gap and the padding are never smaller than was asked.
- `length`, `is_ring`, and each `start` and `end` belong to the path. A label's `start` and `end` mark
  the part of the path that its text stands for: from where the path first draws level with the
  text, to where it last leaves it. The padding is cut in the same way.
- It's a hairpin where the smoothed line turns back too. If the text and its padding stop short of
  the tip, and the room above would run on past them toward it, the `start` or `end` is where the text's
  own leg is level with the text, and the padding is measured along that leg. Padding that reaches
  the tip goes on along the smoothed line.
- A label's room doesn't grow where an offset carries its text ahead, around the outside of a hairpin.
  Its `start` or `end` can then stop short of level with the text, by over half the offset.
- A ring is smoothed across its seam. A straight line stays where it is, at its full length.
- An open line's two ends stay where they are, even if they're noisy. A ring is averaged over no
  more than about half of itself, and one that's a speck beside a character isn't smoothed.
- A straight stretch may need up to `smoothing` more room at each end that has a corner.

With an `uphill` of left or right:
- A line that can take no label facing uphill gets the one that it would get with no `uphill` and no
  `repeat_gap`, and no repeats. In `place_all`, that's its best clear stretch when its turn comes.
- If that would be no label, but the closer tries that come with a `repeat_gap` find a place, it gets
  one label there, to keep rule 12.
- A vertical label still reads upward, so it only faces uphill if that's toward the page's left.

With `place_all`:
- A line has text if it has any widths, even if they're all 0. With none, its height may be 0 or
  negative, but must still be from -1e100 to 1e100, and its options are still checked.
- The clearance, the frame and the keep-out areas are checked first, even with no lines. Then the
  first bad line is the one that's reported.
- A path with no length is an obstacle at its one point. A keep-out area may be a line or a point too.
- A line that runs through a label exactly between two characters collides with it, though it merely
  touches each.
- The clearance is a straight distance, so it's round at a corner.
- A label that's placed is never moved to make room for a later line's.
- A blocked first label that moves along a straight stretch stops within about 1/32 of its width of
  the nearest clear place, or half an average character if that's less. Curved stretches are tried as
  they are by `place`.
- A repeat is found in a narrow opening as a first label is. But where it's only `repeat_gap` that
  hems it in on both sides, it's tried no more closely than by `place`.
