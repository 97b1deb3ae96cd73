# Notes
## Open questions about the spec
- **Is the distance between repeats measured between their middles, or their ends?** It's the clear
  path between the end of one and the start of the next, which is the stricter reading.
- **Does "upright" apply to the label, or to each character?** A label as a whole always reads left
  to right, or upward if it's vertical. Single characters may lean a little past vertical, up to
  `max_tilt`, or else a line that wavers as it runs north could never be labeled.
- **Which side does the offset go to when a label is flipped?** Always above the text as it's read,
  so that all of a line's labels look alike, whichever way its points run.
- **Should a label avoid other parts of its own line?** The spec only measures along the path, so
  where a path crosses or retraces itself, a label can meet the line or another repeat.

## Rules that must always hold
1. My label is placed whole, with its characters in order, or it isn't placed at all.
2. Neighboring characters never turn by more than my bend limit.
3. Repeats are at least as far apart along the path as I asked, even across the seam of a ring.
4. My text is never upside down.
5. Characters neither crowd nor spread on a curve, whatever the offset.
6. The pieces are all of my line except the room for the text, and none of that room.
7. If there's a straight stretch with room for my label, I get a label.
