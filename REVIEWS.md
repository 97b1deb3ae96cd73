# Reviews
## 2027-01-07, of edb1f83
One bug was found, and it's about time. No wrong answer or panic was found.

### Bug: `place_all` takes minutes on a street grid that's turned
**Input.** 400 straight streets of two points each. For i = 0 to 199, the first 200 run from
(0, 120 i) to (24000, 120 i), and the rest from (120 i, 0) to (120 i, 24000). Every point is then turned
45° about the origin. Each street has ten widths of 8, height 10 and `repeat_gap` 200. The clearance is 2.

**Right answer.** 26,800 labels, in seconds. README.md gives 27 s at most for maps with twice this
length of line, and warns only of lines that lie on top of each other. Turning a map, or leaving out
points that a line runs straight through, shouldn't make it many times slower.

**What it did.** It placed the 26,800 labels in 219 s, and in 268 s on a busy machine. These are single
runs of an optimized build, and each row's three maps get the same number of labels:

| Streets | Upright | Turned 45° | Turned 45°, with a point at every crossing |
|-|-|-|-|
| 200, each 12,000 long | 6 s | 40 s | 4 s |
| 400, each 24,000 long | 16 s | **219 s** | 10 s |

At 29°, the smaller grid takes 33 s. With no `repeat_gap`, the larger takes about a second.

### For the owner to decide
README.md or NOTES.md allows each of these, but each could hurt a user.
1. **With `uphill`, many open contours still face downhill.** Of 500 gentle waves (y = a sin(x / 90),
   600 long, a from 10 to 40, at any phase and turned any way, with four widths of 8), 186 got a label
   that faces downhill and 21 got none. Without `uphill`, all got one. A wave is straight enough where
   it changes its curve, so the downhill label is the usual outcome of NOTES.md's open question, and
   not just for straight lines. Only `is_reversed` warns of it.
2. **With `uphill`, rounding can cost a straight line its name.** The points (10 i, 3.7 i), for i = 0
   to 40, with ten widths of 8 and uphill right, get a label. With y rounded to whole pixels they get
   none, though they do without `uphill`.
3. **`place` can print repeats on top of each other.** (0, 0), (200, 0), (0, 0), with ten widths of 8
   and `repeat_gap` 20, gets labels at x = 105 to 185 and at x = 115 to 195, both on y = 0.
   README.md sends such lines to `place_all`.

### What was tried
Through a caller that isn't committed, with checks written apart from the project's tests:
- 24,000 generated lines (rings, hairpins, steps, spikes, noise) with mixed options: the pieces, the
  text's distance from its path, and rule 7.
- 2,800 maps, against a plain check of collisions and of rules 7, 10 and 11.
- 16,000 frames built around one known opening, with just a character to spare. They included ring
  seams, labels of 80 characters and coordinates of 2e7. Every one got a label.
- 4,000 lines with and without `uphill`, and mirrored with y growing upward.
- 3,000 smoothed noisy series, for pieces that cross the text. Where the smoothing was at least the
  jitter's height, none came more than 1 into a character's box.
- Exact fits, vertical lines, empty paths, and lengths from 5e-324 to 1e100.
- Times for a million noisy points, lines 1e9 long, 2,000 nested rings, parallel lines and grids.
