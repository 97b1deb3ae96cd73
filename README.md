# lettering
This package sets text along a path, to name a contour line, a route or a chart's series. It picks the
straightest stretch, keeps the text upright and evenly spaced, repeats it on long lines, and cuts room
for it out of the line. You measure the characters and draw them, so any font and renderer will do.

Add it to your project with `stet add DIR local/lettering`, where DIR is this folder.

## Label one line
Call `place` with the path's points and the width of each character, from left to right.

```stet
import local/lettering { Options, Point }

fn main() {
  path = [Point { x: 0, y: 0 }, Point { x: 60, y: 80 }, Point { x: 160, y: 80 }]
  text = ["3", "0", "0"]
  layout = lettering.place(path, [8.0, 8.0, 8.0], Options { padding: 3.0 })
  for label in layout.labels {
    for i, glyph in label.glyphs {
      (x, y) = (glyph.position.x.round(), glyph.position.y.round())
      Console.print("{text[i]} at ({x}, {y}), turned {glyph.angle.to_degrees().round()} degrees")
    }
  }

  for piece in layout.pieces {
    Console.print("draw the line from {piece.start.round()} to {piece.end.round()} along the path")
  }
}
```

It prints:

```text
3 at (45, 60), turned 53 degrees
0 at (50, 67), turned 53 degrees
0 at (55, 73), turned 53 degrees
draw the line from 0 to 69 along the path
draw the line from 99 to 200 along the path
```

Draw each character **centered** on its `position`, and rotated by its `angle` from the x axis toward
the y axis. Then draw the `points` of each piece, which are the line without the room for the labels.
If an offset lifts the text clear of the line, you can draw the whole path instead.

The labels are in their order along the path. If no stretch will do, there are none, which isn't a
failure. Each label also tells you the `start` and `end` of the path that it covers, its `straightness`
(1 is straight), and whether it `is_reversed` to be upright. The layout gives the path's `length`, and
whether it `is_ring`. A ring ends where it began, and labels and pieces can run across its seam.

Lengths are in the path's units, and angles are in radians.

| Option | Default | What it does |
|-|-|-|
| `offset` | 0 | It puts the characters' centers this far above the line, as the text is read. Negative is below. |
| `max_bend` | 25°, or 0.44 | A character may turn this much from the one before it. |
| `max_tilt` | 110°, or 1.92 | A character may lean this much from level. |
| `repeat_gap` | none | Repeats keep at least this much of the path between one's end and the next one's start. With none, there's at most one label. |
| `padding` | 0 | This much more of the line is cut away at each end of a label. |
| `y_axis` | `:down` | It says which way y grows. Use `:up` for map or PDF coordinates. |
| `smoothing` | 0 | The text follows the path averaged over about this length. See [Noisy lines](#noisy-lines). |
| `uphill` | none | The characters' tops point to this side, `:left` or `:right`. See [Contours](#contours). |

## Label a whole map
`place` doesn't look for collisions, even with a part of the same line that doubles back. `place_all`
does, even if you give it one line. It returns a layout for each line, in order.

```stet
import local/lettering { NamedLine, Options, Point, Rectangle, Surroundings }

fn main() {
  road = NamedLine {
    path: [Point { x: 0, y: 100 }, Point { x: 400, y: 100 }],
    widths: [9.0, 8.0, 8.0, 8.0],
    height: 12.0,
    options: Options { offset: 9.0 },
  }

  // It has no text, so it's just an obstacle.
  border = NamedLine { path: [Point { x: 200, y: 0 }, Point { x: 200, y: 300 }] }
  layouts = lettering.place_all([road, border], Surroundings {
    frame: Rectangle { least: Point { x: 0, y: 0 }, greatest: Point { x: 400, y: 300 } },
    keep_out: [Rectangle { least: Point { x: 10, y: 10 }, greatest: Point { x: 190, y: 95 } }],
    clearance: 2.0,
  })

  for label in layouts[0].labels {
    Console.print("the road's name runs from {label.start.round()} to {label.end.round()}")
  }
}
```

It prints:

```text
the road's name runs from 202 to 235
```

Each character has a box that's its width by the text's `height`. Every box stays inside the `frame`,
and at least the `clearance` from the frame's edge, the `keep_out` areas, other labels and other lines.
It also stays off its own line, apart from the room that's cut for it. The surroundings are optional,
and so is each part of them. The clearance is 0 by default.

Put the most important lines first. Each line in turn gets its best clear stretch, and only then do
lines get repeats. A line with no clear stretch gets no label, and stays in one piece.

demo/main.stet draws a map and two charts as SVG, and is a good start for a real program. In this
folder, build it with `stet build demo/main.stet -o tmp/demo`, and run `tmp/demo > tmp/demo.svg`.

## What's proved, and what's only tested
This is about both calls, with any smoothing unless it says otherwise, in floating-point arithmetic.

**These are proved:**
- Each label has exactly one glyph for each width, and `place_all` returns one layout for each line.
- Labels are in order along the path, and each `end` is at least `repeat_gap` before every later
  `start`, even across a ring's seam. With no `repeat_gap`, there's at most one label.
- With `uphill`, if a line has two or more labels, they all face uphill, going by `is_reversed`.
- No piece runs into a label or its padding. Unless there's both smoothing and padding, the pieces are
  all of the rest of the line, apart from slivers under 1e-14 of its length. Both of these leave out
  the part of a ring from its last label across the seam to its first.
- A number that's out of range is refused. Other input can only be refused with `characters_too_small`
  or `too_many_repeats`. The check for the latter refuses exactly those lines that are over the limit
  on repeats, and whose text has some width.

**These are checked on every call.** A stretch that breaks one is passed over, and it's proved that no
label is returned without passing.
- Neighboring characters' angles differ by at most `max_bend`, and none leans by more than `max_tilt`.
- Each character's center is ahead of the last one's, unless the two together are under a tenth of the
  average width.
- Each character begins where the last one ends, to within a hundredth of the widest of the two and
  the average. One that's under a tenth of the average may be out by half its own width more.
- The text ends to the right of where it begins, or straight above it (within 1e-7 radians).

The proofs also rely on a check that each label is drawn on the stretch that was chosen for it, and in
the direction that was searched. If that failed, it would be a panic.

**Everything else is only tested,** on examples and on generated lines and maps. That includes these:
- A line with room gets a label, on its straightest stretch, or in `place_all` its best clear one.
- The labels of `place_all` collide with nothing, and they're `place`'s if those collide with nothing.
- The path is measured rightly, and the glyphs and the pieces' points lie where `start`, `end` and the
  offset say. The pieces are in order and don't overlap, and are right where the proof leaves off.
- A line that can face uphill does, and one that can't still gets its label.
- The smoothed line follows the path, the gap and the padding are as asked along it, and a hairpin
  keeps its tip.
- A refusal names the right line and value, and no input makes a call panic or hang.

## Contours
On a topographic map, the tops of a contour's digits point to the higher ground. Say which side that's
on, as in `Options { uphill: :right }`, for someone who walks the path from its first point on the
finished page, whichever way y grows. So a ring that runs clockwise has a hill on its right. Labels then
go only where they face uphill, and a positive offset moves them uphill.

Text is still never upside down, so a hill is labeled on its side that's toward the bottom of the page.
A line with no stretch that can face uphill gets one label that faces downhill, and no repeats. You can
tell, as it `is_reversed` with uphill `:left`, or isn't with `:right`.

## Noisy lines
A noisy series seldom gets a label unless you set `smoothing`. Start with four or five characters'
widths, or twice the jitter's height from its lowest to its highest, if that's more. If there's still
no label, or the text wobbles, double it. Too much makes the text cut across peaks and corners, so it
can land on the line despite an offset, or float beside the room that was cut for it.

The offset, the straightness, `repeat_gap`, `padding` and `uphill` then go by the smoothed line, so add
half the jitter's height to an offset that has to clear it. The pieces are still your own points, and
`length`, `is_ring`, `start` and `end` still belong to your path.

## What's refused
`place` fails with a `Problem` that names what's wrong:
- No number may be NaN or beyond 1e100, no length but the offset may be negative, and an angle must be
  from 0 to pi.
- The characters are `characters_too_small` if they average under 1e-100, or under 1e-12 of the path's
  length, its coordinates or the offset.
- With a `repeat_gap`, a line has `too_many_repeats` if it's over 1,000,000 times as long as the label's
  width plus the gap. With smoothing, it's the smoothed line that counts.

One bad value makes all of `place_all` fail, with a `MapProblem`. It's `bad_line(i, problem)` if `place`
would refuse line `i`, counting from 0, and `bad_height(i)` if that line has text and its height isn't
above 0. It's `bad_clearance` if that's negative, and `bad_frame` or `bad_keep_out(i)` if a rectangle's
least x or y exceeds its greatest. These numbers can't be NaN or beyond 1e100 either.

## What to watch for
- Smoothing cuts a narrow spike away with the room for the text over it. If spikes matter, use
  `place_all` with an offset of over half the text's height, which keeps the text off them.
- In `place_all`, two lines on one path block each other, and so do the legs of a route that retraces
  itself. Offset their text by more than half its height plus the clearance.
- Repeats on a nearly vertical line can read in opposite directions, unless you set `uphill`.
- A short hook of a line, just past its label, can reach into the text, even in `place_all`, unless
  the `padding` is long enough to cut it away.

NOTES.md has the finer rules, such as exactly what a collision is, and when a hairpin keeps its tip.

## Time and memory
The work grows with the number of points, and with how many characters long the line is, though
without repeats one segment counts for at most about three labels' widths, or 17 with a large offset.
All of a line is searched, even outside the frame, so clip a long path to the view first. These were
measured by hand on one core, for labels of ten characters that are each 8 wide:

| Input | One label | With `offset` 10 and `repeat_gap` 200 |
|-|-|-|
| A million points, 1 apart | 1 s, 170 MB | 1.5 s, 190 MB |
| A million points, 20 apart | 11 s, 680 MB | 22 s, 1.5 GB |
| The same, with `smoothing` 30 | 30 s, 2.2 GB | 70 s, 2.8 GB |
| A map of 2,000 lines, each of 500 points that are 5 apart | 3 s, under 700 MB | 4 s, under 700 MB |

A shorter label, a crowded map or a line that can't face uphill can take about twice as long.
