# lettering
Sets measured characters along a path, to name a contour line, a route or a chart's series. It picks
the straightest stretch, keeps the text upright and evenly spaced, repeats it on long lines, and cuts
room for it out of the line. You measure the characters and draw them, so any font and renderer will do.

Add it with `stet add DIR local/lettering`, where DIR is this folder.

```stet
import local/lettering { Options, Point }

fn main() {
  path = [Point { x: 0, y: 0 }, Point { x: 60, y: 80 }, Point { x: 160, y: 80 }]
  text = ["3", "0", "0"]
  layout = lettering.place(path, [8.0, 8.0, 8.0], Options { padding: 3.0, repeat_gap: 150.0 })
  for label in layout.labels {
    for i, glyph in label.glyphs {
      (x, y) = (glyph.position.x.round(), glyph.position.y.round())
      Console.print("{text[i]} at ({x}, {y}), turned {glyph.angle.to_degrees().round()} degrees")
    }
  }

  for piece in layout.pieces { Console.print("a line through {piece.points.size} points") }
}
```

demo/main.stet draws a map and a chart as SVG, and is a good start for a real program. Build it with
`stet build demo/main.stet -o tmp/demo`, and run `tmp/demo > tmp/demo.svg`.

## What goes in
`place(path, widths, options)` takes a width for each character, from left to right. Lengths are in
the path's units, and angles in radians. A path that ends where it began is a ring, and labels and
pieces can run across its seam.

| Option | Default | What it is |
|-|-|-|
| `offset` | 0 | How far the characters' centers are above the line, as the text is read. Negative is below. |
| `max_bend` | 25°, or 0.44 | The most that a character may turn from the one before it. |
| `max_tilt` | 110°, or 1.92 | The most that a character may lean from level. |
| `repeat_gap` | none | The least distance along the path from the end of one label to the start of the next. With none, there's at most one label. |
| `padding` | 0 | How much more of the line is cut away at each end of a label. |
| `y_axis` | `:down` | Which way y grows. Use `:up` for map or PDF coordinates. |

It fails with a `Problem` if a length is negative (an offset may be), a number isn't finite or is
beyond 1e100, or an angle is outside 0 to pi. It also refuses characters that rounding would swallow,
which are those that average under 1e-100, or under 1e-12 of the path's length, coordinates or offset.
After those, with a `repeat_gap`, it refuses a line that's more than 1,000,000 times as long as the
label's width plus the gap, with `too_many_repeats`.

## What comes out
- `labels`, in their order along the path. If no stretch will do, there are none, which isn't a
  failure. Each has a glyph for each width: draw the character **centered** on `position`, and rotated
  by `angle` from the x axis toward the y axis. A label also has the `start` and `end` of the path
  that it covers, its `straightness` (1 is straight), and whether it `is_reversed` to be upright.
- `pieces`, which are the line without the room for the labels. If your offset lifts the text clear
  of the line, you can draw the whole path instead.
- The path's `length`, and whether it `is_ring`.

Labels are only kept apart along the path. Nothing looks for collisions with other lines, or with a
part of the same line that doubles back, such as the other side of a sharp corner.

A line whose jitter makes it about eight times as long as it looks gets no label, so simplify a dense,
noisy series first.

## Time and memory
The work grows with the number of points, and with how many characters long the line is, though one
segment counts for at most about three labels' widths, or 17 with a large offset. Repeats need memory
for every stretch that's tried, which is more for a short label, and with them all of a long segment
counts. These are for characters 8 wide, on one core, including the path itself:

| Points | Apart | Characters | One label | With `offset` 10 and `repeat_gap` 200 |
|-|-|-|-|-|
| 1,000,000 | 1 | 10 | 1 s, 170 MB | 1.5 s, 190 MB |
| 1,000,000 | 20 | 10 | 11 s, 680 MB | 22 s, 1.5 GB |
| 1,000,000 | 20 | 3 | 15 s, 820 MB | 46 s, 2.9 GB |
| 100,000 | 200 | 10 | 9 s, 140 MB | 16 s, 800 MB |

An offset needs more memory where the line is tangled. A million points in one spot take 280 MB with
an offset of 10, and 740 MB with one of 100.

A million repeats of ten characters take 15 s and 600 MB, so clip a long path to the view first.

## What's proved, and what's tested
All of this is about every layout that `place` returns, in floating-point arithmetic.

**Proved:**
- Each label has exactly one glyph for each width.
- Labels are in order along the path, and each `end` is at least `repeat_gap` before every later
  `start`. On a ring, that also holds across the seam. With no `repeat_gap`, there's at most one label.
- A piece runs from each label's padding to the next one's, and to each end of an open line, unless
  that's under 1e-14 of the line. With no label, one piece runs the whole length. No piece runs into
  a label or its padding. This is about the pieces' `start` and `end`, and stops at a ring's seam.
- A number that's out of range is refused. If there's none, the only possible refusals are
  `characters_too_small` and, with a `repeat_gap`, `too_many_repeats`.
- No layout comes from a line that's over the limit on repeats, unless the text has no width.

**Checked on every call.** A stretch that breaks one of these is passed over, and it's proved that no
label is returned without passing. They're about the glyphs as you draw them.
- Neighboring characters' angles differ by at most `max_bend`, and none leans by more than `max_tilt`.
- Characters are in order: each center is ahead of the last, in the direction that the two are read.
  That leaves out a pair that together is under a tenth of the average width.
- Each character begins where the last one ends, to within a hundredth of the widest of the two and
  the average. One that's under a tenth of the average may be out by half its own width more.
- The text ends to the right of where it begins, or straight above it (within 1e-7 radians), whatever
  `max_tilt` is. Only `max_tilt` limits single characters, so if you raise it, some can be upside down.

A chosen label is set a second time to get its glyphs. That it lands on the same stretch is also
checked on every call, and would be a panic.

**Only tested,** on examples and generated paths. Nothing above says that any label is found, or ties
a glyph or a piece's points to your path. So these are left to tests:
- that a straight stretch with room gets a label, with no more room at its corners than NOTES.md gives;
- that the straightest stretch is chosen, against a search that's four times as close, and that its
  score is right, on arcs;
- that the text is at the offset, on the right side, and beside the path between `start` and `end`,
  and that outside a corner it's no nearer than NOTES.md gives;
- measuring the path and recognizing a ring, which give the `length` and `is_ring` that the proofs use;
- the pieces' points and order, that no two overlap, and the pieces at a ring's seam;
- when characters are too small, and not panicking or hanging on other input.

Time and memory were measured by hand. test/large.stet runs inputs of that size, and only checks how
many labels they get.
