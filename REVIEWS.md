# Reviews
## 2027-01-07, of edb1f83
One bug was found, and it's about time. No wrong answer or panic was found.

### Bug: `place_all` takes minutes on a street grid that's turned
**Input.** 400 straight streets of two points each. For i = 0 to 199, the first 200 run from
(0, 120 i) to (24000, 120 i), and the rest from (120 i, 0) to (120 i, 24000). Every point is then turned
45° about the origin. Each street has ten widths of 8, height 10 and `repeat_gap` 200. The clearance is 2.

**Right answer.** 26,800 labels, in seconds. README.md gives 27 s at most for maps with twice this
length of line, and warns only of lines that lie on top of each other. Turning a map, or leaving out
points that a line runs straight through, shouldn't make it many times slower.

**What it did.** It placed the 26,800 labels in 219 s, and in 268 s on a busy machine. These are single
runs of an optimized build, and each row's three maps get the same number of labels:

| Streets | Upright | Turned 45° | Turned 45°, with a point at every crossing |
|-|-|-|-|
| 200, each 12,000 long | 6 s | 40 s | 4 s |
| 400, each 24,000 long | 16 s | **219 s** | 10 s |

At 29°, the smaller grid takes 33 s. With no `repeat_gap`, the larger takes about a second.

### For the owner to decide
README.md or NOTES.md allows each of these, but each could hurt a user.
1. **With `uphill`, many open contours still face downhill.** Of 500 gentle waves (y = a sin(x / 90),
   600 long, a from 10 to 40, at any phase and turned any way, with four widths of 8), 186 got a label
   that faces downhill and 21 got none. Without `uphill`, all got one. A wave is straight enough where
   it changes its curve, so the downhill label is the usual outcome of NOTES.md's open question, and
   not just for straight lines. Only `is_reversed` warns of it.
2. **With `uphill`, rounding can cost a straight line its name.** The points (10 i, 3.7 i), for i = 0
   to 40, with ten widths of 8 and uphill right, get a label. With y rounded to whole pixels they get
   none, though they do without `uphill`.
3. **`place` can print repeats on top of each other.** (0, 0), (200, 0), (0, 0), with ten widths of 8
   and `repeat_gap` 20, gets labels at x = 105 to 185 and at x = 115 to 195, both on y = 0.
   README.md sends such lines to `place_all`.

### What was tried
Through a caller that isn't committed, with checks written apart from the project's tests:
- 24,000 generated lines (rings, hairpins, steps, spikes, noise) with mixed options: the pieces, the
  text's distance from its path, and rule 7.
- 2,800 maps, against a plain check of collisions and of rules 7, 10 and 11.
- 16,000 frames built around one known opening, with just a character to spare. They included ring
  seams, labels of 80 characters and coordinates of 2e7. Every one got a label.
- 4,000 lines with and without `uphill`, and mirrored with y growing upward.
- 3,000 smoothed noisy series, for pieces that cross the text. Where the smoothing was at least the
  jitter's height, none came more than 1 into a character's box.
- Exact fits, vertical lines, empty paths, and lengths from 5e-324 to 1e100.
- Times for a million noisy points, lines 1e9 long, 2,000 nested rings, parallel lines and grids.

## 2027-01-07, a second review, of 7bc8062
This looked where the first didn't, and found two more bugs: a wrong answer, and another about time.
No panic was found.

### Bug: with smoothing, the pieces lose the tip of a hairpin that has many points
**Input.** `place`, with ten widths of 8 and `smoothing` 60, on a route that goes out and back with a
point at every pixel: (i, 0) for i = 0 to 300, and then (300 - i, i / 100) for i = 1 to 300.

**Right answer.** The text is on the way back, from x = 201.9 to 281.9, so the first piece should have
all of the way out, and the tip at (300, 0). By rule 6, only the room for the text is cut. The same
shape with three points, or with every fifth, gets the same text and keeps its tip, and the test "text
beside a hairpin doesn't stand for the tip that smoothing took off" asks for that too.

**What it did.** The label's `start` is 286.3, on the other leg, where fewer points give 310.6. The
first piece stops at (286.3, 0), so the route is drawn 14 short, and never turns back. With `smoothing`
100, it's 24 short. The tip was lost in 43 of 768 calls on such hairpins, including some of `place_all`
with an offset. In all 43, the points were at most 2 apart, and the legs' far ends at most 8 apart.

### Bug: `place_all` takes minutes on one line that goes around many times
**Input.** One line of 1,000 laps, as in a chart of an orbit or a cyclic test. For i = 0 to 399,999,
with t = 2 pi i / 400 and d = i / 400,000, its points are ((200 + d) cos t, (100 + d) sin t). It has ten
widths of 8, height 10, `offset` 8 and `repeat_gap` 100. The clearance is 2.

**Right answer.** About ten labels, in seconds. README.md says that the work grows with the points and
the length. It does warn of very many lines on top of each other, but gives 26 s for 2,000 of them.

**What it did.** It placed ten labels in 183 s. Another run was stopped at 200 s, and one with a little
noise took 168 s. Twice the laps take about four times as long. These are single runs of an optimized
build, with up to three at once on four cores:

| Laps | `place` | `place_all`, with no `repeat_gap` | `place_all` |
|-|-|-|-|
| 250 | 0.2 s | 0.2 s | 10 s |
| 500 | 0.3 s | 0.3 s | 46 s |
| 1,000 | 0.6 s | 0.5 s | **183 s** |

The 1,000 laps take 24 s as 1,000 separate lines, and 2.5 s as one line with an offset of 20.

### For the owner to decide
README.md or NOTES.md allows each of these, but each could hurt a user.
1. **Smoothing can erase a chart's spike, well outside the text.** (0, 0), (98, 0), (100, -30), (102, 0),
   (200, 0), with 15 widths of 8, height 10 and `smoothing` 40, gets a label across the spike's foot, from
   either call. The whole spike is cut as room, so what's drawn of the series is flat.
2. **Two routes on the same path both go unnamed.** Give `place_all` (0, 0) to (400, 0) twice, with ten
   widths of 8 and height 10. Neither gets a label, as each blocks the other. With `offset` 8, both do.
3. **Repeats on a line that looks vertical can read in opposite directions.** (0, 0), (0.01, 500),
   (0, 1000), with ten widths of 8 and `repeat_gap` 100, gets two labels that read downward, and then
   three that read upward.
4. **`place_all` can leave a line's own piece in its text.** (0, 0), (84, 0), (76, 6), with ten widths
   of 8 and height 16, gets a label from x = 0 to 80. The piece ends at (76, 6), in the last character.

### What was tried
Through a caller that isn't committed, which added the package as README.md says:
- Rule 7 on 30,000 straight stretches with almost no room to spare, between noisy ends or across a seam.
  They mixed smoothing, offsets, `uphill`, accents, a bend limit of 0 and tight tilt limits, in pixels,
  degrees of longitude and map meters. Every one got a label.
- 8,000 frames around one known opening on a smoothed line. Every one got a label.
- 20,000 calls on lattice paths with many ties and retraced segments, and with options from 0 to 1e100,
  for panics, the ranges of `start`, `end` and `straightness`, and the pieces' lengths.
- 6,000 smoothed series, tracks, peaks and hairpins, for line that's cut away far from the text.
- README.md's advice on choosing `smoothing`, on six kinds of jitter with 40 to 20,000 points. All 1,620
  calls got a label. Its two examples run, and the demo prints well-formed SVG.
- Times for labels of 1 and of 1,000 characters, a gap of 0, 500,000 keep-out areas, 100,000 short lines,
  2,000 spokes or crossing chords, and a line 2e7 long in a small frame. None took over 7 s.
