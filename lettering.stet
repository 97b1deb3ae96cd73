// Sets measured characters along a path, such as a contour line, a route or a chart's series.

pub module

import math
import ./src/cutting
import ./src/label
import ./src/line { Line }
import ./src/options as input
import ./src/rail { Rail }
import ./src/search
import ./src/spacing

pub type Point = line.Point
pub type Options = input.Options
pub type YAxis = input.YAxis
pub type Problem = input.Problem
pub type Glyph = label.Glyph
pub type Label = label.Label
pub type Piece = cutting.Piece

// Both lists are in their order along the path.
pub data Layout {
  labels: List<Label>,
  pieces: List<Piece>,  // What's left of the line once room is cut for the labels.
  length: F64,          // The path's.
  is_ring: Bool,        // Whether the path ends where it began.
}

// Places a label whose characters have these widths on the path's straightest stretch, and
// repeats it if that's asked for. Finding no room isn't a failure: it gives no labels, and the
// whole line as one piece.
pub fn place(path: [Point], widths: [F64], options: Options = Options {}) -> Layout fails Problem {
  claim if succeeds {
    every placed in result.labels {
      placed.glyphs.size == widths.size
        and placed.bends_within(options.max_bend)
        and placed.tilts_within(options.max_tilt)
    }
  }

  input.check_input(path, widths, options)
  measured = Line.measure(path)
    else return Layout { labels: [], pieces: [], length: 0.0, is_ring: false }
  labels = place_labels(measured, widths, options)
  pieces = cutting.cut(measured, labels, options.padding)
  Layout { labels, pieces, length: measured.length(), is_ring: measured.is_ring }
}

fn place_labels(measured: Line, widths: [F64], options: Options) -> List<Label> {
  width = math.sum(widths)
  if width == 0.0 { return [] }

  character_width = width / F64(widths.size)
  input.check_precision(character_width, max(measured.extent(), options.offset.abs()))
  shift = match options.y_axis {
    :down => -options.offset
    :up => options.offset
  }

  // Both directions are searched, and each keeps the stretches where it's upright.
  forward = Rail.new(measured, character_width, shift)
  backward = Rail.new(measured.reversed(), character_width, shift)
  stretches = search.find_stretches(forward, widths, options)
    + search.find_stretches(backward, widths, options)
  lap: F64? = if measured.is_ring { measured.length() } else { none }
  spacing.choose(stretches, options.repeat_gap, lap).map(stretch => {
    guide = if stretch.is_reversed { backward } else { forward }
    label.set(guide, stretch.along, widths, options) else panic("it fit when it was tried")
  })
}
