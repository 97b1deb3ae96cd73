# lettering
Sets measured characters along a path, to name a contour line, a route or a chart's series. It picks
the straightest stretch, keeps the text upright and evenly spaced, repeats it on long lines, and cuts
room for it out of the line. You measure the characters and draw them, so any font and renderer will do.
`place` labels one line, and `place_all` labels a whole map or chart without collisions.

Add it with `stet add DIR local/lettering`, where DIR is this folder.

```stet
import local/lettering { Options, Point }

fn main() {
  path = [Point { x: 0, y: 0 }, Point { x: 60, y: 80 }, Point { x: 160, y: 80 }]
  text = ["3", "0", "0"]
  layout = lettering.place(path, [8.0, 8.0, 8.0], Options { padding: 3.0, repeat_gap: 150.0 })
  for label in layout.labels {
    for i, glyph in label.glyphs {
      (x, y) = (glyph.position.x.round(), glyph.position.y.round())
      Console.print("{text[i]} at ({x}, {y}), turned {glyph.angle.to_degrees().round()} degrees")
    }
  }

  for piece in layout.pieces { Console.print("a line through {piece.points.size} points") }
}
```

demo/main.stet draws a map and two charts as SVG with `place_all`, and is a good start for a real
program. Build it with `stet build demo/main.stet -o tmp/demo`, and run
`tmp/demo > tmp/demo.svg`.

## What goes in
`place(path, widths, options)` takes a width for each character, from left to right. Lengths are in
the path's units, and angles in radians. A path that ends where it began is a ring, and labels and
pieces can run across its seam.

| Option | Default | What it is |
|-|-|-|
| `offset` | 0 | How far the characters' centers are above the line, as the text is read. Negative is below. |
| `max_bend` | 25°, or 0.44 | The most that a character may turn from the one before it. |
| `max_tilt` | 110°, or 1.92 | The most that a character may lean from level. |
| `repeat_gap` | none | The least distance along the path from the end of one label to the start of the next. With none, there's at most one label. |
| `padding` | 0 | How much more of the line is cut away at each end of a label. |
| `y_axis` | `:down` | Which way y grows. Use `:up` for map or PDF coordinates. |
| `smoothing` | 0 | The length over which a noisy path is averaged for the text to follow. See below. |
| `uphill` | none | The `Side` that the higher ground is on, `:left` or `:right`, for the characters' tops to point to. See below. |

It fails with a `Problem` if a length is negative (an offset may be), a number isn't finite or is
beyond 1e100, or an angle is outside 0 to pi. It also refuses characters that rounding would swallow,
which are those that average under 1e-100, or under 1e-12 of the path's length, coordinates or offset.
After those, with a `repeat_gap`, it refuses a line that's more than 1,000,000 times as long as the
label's width plus the gap, with `too_many_repeats`. With smoothing, it's the smoothed line that
counts.

## What comes out
- `labels`, in their order along the path. If no stretch will do, there are none, which isn't a
  failure. Each has a glyph for each width: draw the character **centered** on `position`, and rotated
  by `angle` from the x axis toward the y axis. A label also has the `start` and `end` of the path
  that it covers, its `straightness` (1 is straight), and whether it `is_reversed` to be upright.
- `pieces`, which are the line without the room for the labels. If your offset lifts the text clear
  of the line, you can draw the whole path instead.
- The path's `length`, and whether it `is_ring`.

`place` only keeps labels apart along the path. It doesn't look for collisions with other lines, or
with a part of the same line that doubles back, such as the other side of a sharp corner. `place_all`
does, even if you give it one line.

## A whole map or chart
```stet
import local/lettering { NamedLine, Options, Point, Rectangle, Surroundings }

fn main() {
  road = NamedLine {
    path: [Point { x: 0, y: 100 }, Point { x: 400, y: 100 }],
    widths: [9.0, 8.0, 8.0, 8.0],
    height: 12.0,
    options: Options { offset: 9.0 },
  }

  // It has no text, so it's just an obstacle.
  border = NamedLine { path: [Point { x: 200, y: 0 }, Point { x: 200, y: 300 }] }
  layouts = lettering.place_all([road, border], Surroundings {
    frame: Rectangle { least: Point { x: 0, y: 0 }, greatest: Point { x: 400, y: 300 } },
    keep_out: [Rectangle { least: Point { x: 10, y: 10 }, greatest: Point { x: 190, y: 95 } }],
    clearance: 2.0,
  })

  for label in layouts[0].labels { Console.print("the road's name starts at {label.start.round()}") }
}
```

`place_all(lines, surroundings)` returns a layout like `place`'s for each line, in order. The
surroundings are optional, and so is each of the `frame`, the `keep_out` areas and the `clearance`,
which is 0 by default.

**What's a collision.** A character's box is its width by the text's `height`, centered on its
position and turned by its angle. A character with no width has none. Every box stays inside the
frame, and at least the clearance from:
- the frame's edge, and every keep-out area;
- every box of any other label, including its own line's repeats;
- all of every other line's path, as you gave it, even where room is cut from it.

A box also stays off its own path, with no clearance. If the offset, of either sign, is over half the
height, that's all of the path, spikes included. Otherwise it's all but the room cut for that label,
and one text height more at each end, measured as padding is. Merely touching isn't a collision, and
rounding may decide an exact touch.

**Who gets the room.** First each line, in the list's order, gets its best clear stretch, so put the
most important first. Only then do lines get repeats, in the same order. A line with no clear stretch
gets no label and stays in one piece, which isn't a failure. If the labels that `place` would give
collide with nothing, they're the answer. Pieces are cut only for their own line's labels, and aren't
clipped to the frame.

One bad value refuses the whole call, with a `MapProblem`. Indexes count from 0.

| Problem | What's wrong |
|-|-|
| `bad_line(i, problem)` | `place` would refuse line `i` with this `Problem`. |
| `bad_height(i)` | Line `i` has text, and its height isn't above 0. |
| `bad_clearance` | It's negative. |
| `bad_frame`, `bad_keep_out(i)` | The rectangle's least x or y exceeds its greatest. |

A height, a clearance or a rectangle is also refused for a number that isn't finite or is beyond 1e100.

## Contours that face uphill
On a topographic map, the tops of a contour's digits point to the higher ground. Say which side that's
on, as in `Options { uphill: :right }`, for someone who walks the path from its first point to its
last. Left and right are as seen on the finished page, whichever way y grows. So on a line that runs
toward the right edge, left is toward the top, and a ring that runs clockwise has a hill on its right.

The label and its repeats then go only where they face uphill, and the usual scoring chooses among
those stretches. A positive offset moves them uphill. With smoothing, the sides are the smoothed
line's. In `place_all`, each line has its own setting.

**Text is still never upside down,** so a hill is labeled on its side that's toward the bottom of the
page, and a hollow toward the top. Some lines have no stretch where a label can face uphill, or in
`place_all` none that's clear. Such a line gets **one label that faces downhill,** with no repeats,
where it would with no `uphill` and no `repeat_gap`. You can tell, as it `is_reversed` with uphill
`:left`, or isn't with `:right`. So saying which side is uphill never costs a line, labeled alone,
its name.

## Noisy lines
With no smoothing, a noisy series seldom gets a label: it bends too much, or its jitter makes it a
tangle. Set `smoothing`, and the text follows the path averaged over about that length, as it looks on
the page. The offset, the straightness, `repeat_gap` and `padding` then go by that smoothed line. The
pieces are still your own points, and `length`, `start` and `end` are still along your path.

**To choose it,** start with four or five characters' widths, or twice the height of the jitter from
its lowest to its highest, if that's more. How many points there are doesn't matter. If there's still
no label, or the text wobbles, double it. Of random walks that step by about 3 every 2 pixels, a
quarter get a label of 20 characters with a smoothing of 10, and nearly all do with one of 20.

**Too much** takes the text away from the line. It cuts across peaks and corners, so it can land on
the line despite an offset, or float beside the room that was cut for it. A ring shrinks, and a
hairpin gets shorter, which leaves less room. At the extreme, an open line is straight from its first
point to its last, and a circle has 0.6 of its radius.

The offset is from the middle of the jitter, so add half the jitter's height to clear it.

**A hairpin keeps its tip,** and its other leg, if the text and its padding stop short of the tip.
That's sure if each leg is at least twice `smoothing` long, and they're within about 30° of each
other. The label's `start` and `end` are then where its own leg is level with the text, apart from the
slant that an offset gives it near the turn, and the padding cuts only as much more as you asked. A
shorter hairpin can be taken for jitter, and cut away with the label's room. So is a fold that the text
runs right across. A turn that's wider than about a fifth of `smoothing` can be taken for two corners,
where padding can cut more than you asked.

## What to watch for
- With smoothing, a narrow spike under the text is cut away with the label's room, so if spikes
  matter, offset the text by over half its height and use `place_all`, which then keeps it off them.
- In `place_all`, two lines on one path, with no offset, block each other and both go unnamed, so
  offset them by more than half the height plus the clearance.
- In `place_all`, a label moves, or is left out, rather than collide with a hairpin's other leg, so
  on a route that retraces itself, offset the text by over half its height.
- Repeats on a nearly vertical line can read in opposite directions, unless you set `uphill`, which
  keeps only those that face one side.
- A short hook of a line, just past its label, can reach into the text, even in `place_all`, unless
  the `padding` is long enough to cut it away.

## Time and memory
The work grows with the number of points, and with how many characters long the line is, though one
segment counts for at most about three labels' widths, or 17 with a large offset. Repeats need memory
for every stretch that's tried, which is more for a short label, and with them all of a long segment
counts. These are for characters 8 wide, on one core, including the path itself:

| Points | Apart | Characters | One label | With `offset` 10 and `repeat_gap` 200 |
|-|-|-|-|-|
| 1,000,000 | 1 | 10 | 1 s, 170 MB | 1.5 s, 190 MB |
| 1,000,000 | 20 | 10 | 11 s, 680 MB | 22 s, 1.5 GB |
| 1,000,000 | 20 | 3 | 15 s, 820 MB | 46 s, 2.9 GB |
| 100,000 | 200 | 10 | 9 s, 140 MB | 16 s, 800 MB |

Smoothing can take two or three times as long as these, and more memory, though a very large one
takes less. With a `smoothing` of 30:

| Points | Apart | Characters | One label | With `offset` 10 and `repeat_gap` 200 |
|-|-|-|-|-|
| 1,000,000 | noise across 800 | 10 | 0.5 s, 180 MB | 0.5 s, 180 MB |
| 1,000,000 | 1 | 10 | 2.5 s, 270 MB | 3 s, 290 MB |
| 1,000,000 | 20 | 10 | 30 s, 2.2 GB | 70 s, 2.8 GB |
| 100,000 | 200 | 10 | 18 s, 800 MB | 31 s, 1.5 GB |

A long segment can cost more than that, as each corner becomes some 30 shorter segments.

An offset needs more memory where the line is tangled. A million points in one spot take 280 MB with
an offset of 10, and 740 MB with one of 100.

A million repeats of ten characters take 13 s and 640 MB, so clip a long path to the view first.

`place_all` searches all of each line, even outside the frame. For 2,000 winding lines of 500 points
each, with ten characters and a clearance of 2:

| Points apart | Map's size | One label each | With `offset` 10 and `repeat_gap` 200 |
|-|-|-|-|
| 2 | 20,000 | 2 s | 2 s |
| 5 | 30,000 | 3 s | 4 s |
| 20 | 100,000 | 8 s | 13 s |
| 20 | 10,000, so crowded | 12 s | 27 s |

None took over 700 MB. A grid of 400 streets, each 24,000 long, gets 26,800 labels in 7 s at any
angle. An orbit of 1,000 laps and 400,000 points takes 2 s, and so do 2,000 copies of one curve.

A line that can't face uphill is searched again, so one that then finds no room can take twice as long.

## What's proved, and what's tested
All of this is about every layout that `place` or `place_all` returns, with any smoothing unless it
says otherwise, in floating-point arithmetic. Three things are **only tested:** that a line with room
gets a label at all, that the glyphs and the pieces' points lie where `start` and `end` say on your
path, and that `place_all`'s labels collide with nothing.

**Proved:**
- Each label has exactly one glyph for each width.
- Labels are in order along the path, and each `end` is at least `repeat_gap` before every later
  `start`. On a ring, that also holds across the seam. With no `repeat_gap`, there's at most one label.
- With `uphill`, if a line has two or more labels, they all face uphill, going by `is_reversed`. For a
  line with one label, the way that it faces is only tested.
- The pieces are all of the line except the labels and their padding, apart from slivers under 1e-14
  of its length. So with no padding, each piece reaches the `start` or `end` of the label beside it.
  With both smoothing and padding, it's proved that no piece runs into a label or its padding, but only
  tested that the rest of the line is kept. On a ring, from the last label across the seam to the first,
  all of this is only tested.
- A number that's out of range is refused, including a height, a clearance or a rectangle. Other input
  can only be refused with `characters_too_small` or `too_many_repeats`.
- `place` refuses a line that's over the limit on repeats, unless the text has no width. It doesn't
  give `too_many_repeats` for a line within the limit, or with no `repeat_gap`.
- `place_all` returns one layout for each line.

**Checked on every call.** A stretch that breaks one of these is passed over, and it's proved that no
label is returned without passing. They're about the glyphs as you draw them.
- Neighboring characters' angles differ by at most `max_bend`, and none leans by more than `max_tilt`.
- Characters are in order: each center is ahead of the last, in the direction that the two are read.
  That leaves out a pair that together is under a tenth of the average width.
- Each character begins where the last one ends, to within a hundredth of the widest of the two and
  the average. One that's under a tenth of the average may be out by half its own width more.
- The text ends to the right of where it begins, or straight above it (within 1e-7 radians), whatever
  `max_tilt` is. Only `max_tilt` limits single characters, so if you raise it, some can be upside down.

The proofs also rely on a check, made on every call, that a label is drawn on the stretch that was
chosen for it, and in the direction that was searched. If that failed, it would be a panic.

**Only tested,** on examples and generated paths:
- that a straight stretch with room gets a label, with no more room at its corners than NOTES.md gives;
- that the straightest stretch is chosen, against a search that's four times as close, and that its
  score is right, on arcs;
- that the text is at the offset, on the right side, and beside the path between `start` and `end`,
  and that outside a corner it's no nearer than NOTES.md gives;
- that `uphill` never costs a line, labeled alone, its name;
- that a line that can take a label facing uphill gets one, that its characters' tops point to that
  side, and that any other line gets the label that it would with no `uphill` and no `repeat_gap`;
- measuring the path and recognizing a ring, which give the `length` and `is_ring` that the proofs use;
- the pieces' points and order, and that no two overlap;
- that a smoothed hairpin keeps its tip, and that a label's room there doesn't run on past its text
  and padding;
- the smoothed line, which part of the path a label stands for on it, and that the gap and the
  padding are as large as was asked along it;
- when characters are too small, and not panicking or hanging on other input.

And for `place_all`:
- that no label collides, against a plain check of every box with everything else;
- that each line in turn gets its best clear stretch before any gets a repeat, against a closer search
  with no smoothing, and that a narrow opening on a straight stretch is found;
- that the labels are `place`'s when those collide with nothing;
- which line and which value a refusal names, and its limit on repeats.

Time and memory were measured by hand. The scripts in test/ run inputs of a million points and maps
of 2,000 lines, and check how many labels they get. One also checks that turning a grid, or putting
text close beside many laps, doesn't make it several times slower.
