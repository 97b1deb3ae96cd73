// Prints an SVG picture of a hill's contours, a river and two charts, each named along its lines.

import lettering { Glyph, Options, Point }
import markup
import math { tau }
import random

const font_size = 13.0

data Style { color: Str, stroke_width: F64 }

// Rough widths for Verdana or DejaVu Sans, in ems. A real program would ask its font.
table em_width(character: Char) -> F64 {
  'i' or 'j' or 'l' or ' ' or 'I' => 0.30
  'f' or 'r' or 't'               => 0.40
  'c' or 's' or 'z'               => 0.53
  'm' or 'w' or 'M' or 'W'        => 0.93
  'A'..='Z'                       => 0.70
  else                            => 0.63
}

// Draws a line and its name.
fn named_line(path: [Point], name: Str, options: Options, style: Style) -> Html {
  characters = name.char_list()
  widths = characters.map(character => em_width(character) * font_size)
  layout = lettering.place(path, widths, options)

  // Text that's offset clear of the line needs no room cut for it.
  var parts = List<Html>()
  if options.offset == 0.0 {
    for piece in layout.pieces { parts.push(polyline(piece.points, style)) }
  } else {
    parts.push(polyline(path, style))
  }

  for label in layout.labels {
    for i, glyph in label.glyphs { parts.push(letter(characters[i], glyph)) }
  }

  "<g fill='{style.color}'>{parts}</g>\n"
}

fn polyline(points: [Point], style: Style) -> Html {
  pairs = points.map(point => "{point.x.to_fixed(1)},{point.y.to_fixed(1)}").join(" ")
  "<polyline points='{pairs}' fill='none' stroke='{style.color}' stroke-width='{style.stroke_width}'/>"
}

// A glyph's position is its center, so the baseline goes about a third of an em below it.
fn letter(character: Char, glyph: Glyph) -> Html {
  move = "translate({glyph.position.x.to_fixed(2)} {glyph.position.y.to_fixed(2)})"
  turn = "rotate({glyph.angle.to_degrees().to_fixed(2)})"
  "<text transform='{move} {turn}' dy='0.35em'>{character}</text>"
}

// Samples a curve from 0 to 1.
fn sampled(curve: fn(F64) -> Point) -> List<Point> {
  List.filled_by(301, i => curve(F64(i) / 300.0))
}

fn contour(level: F64) -> List<Point> {
  sampled(t => {
    angle = t * tau
    lumps = 0.13 * (3.0 * angle + level / 4.0).sin() + 0.05 * (5.0 * angle - level / 3.0).cos()
    radius = 30.0 * level * (1.0 + lumps)
    Point { x: 290.0 + 1.25 * radius * angle.cos(), y: 220.0 + 0.9 * radius * angle.sin() }
  })
}

// It flows from right to left, so its labels are flipped.
fn river() -> List<Point> {
  sampled(t => Point {
    x: 880.0 - 860.0 * t + 22.0 * (31.0 * t).sin(),
    y: 500.0 + 38.0 * (15.5 * t).sin() + 14.0 * (6.0 * t).cos(),
  })
}

fn series(base: F64, rise: F64, waves: F64) -> List<Point> {
  sampled(t => Point { x: 590.0 + 290.0 * t, y: base - rise * t * t + 16.0 * (waves * t).sin() })
}

// A price that drifts, and jumps about from one trade to the next.
fn prices() -> List<Point> {
  var rng = random.new(3), drift = 0.0
  List.filled_by(1721, i => {
    x = 20.0 + F64(i) / 2.0
    drift += 0.5 * rng.normal()
    Point { x, y: 650.0 + 25.0 * (x / 70.0).sin() + drift + 2.5 * rng.normal() }
  })
}

fn picture() -> Html {
  var lines = List<Html>()
  for level in 1..=6 {
    options = Options { repeat_gap: 220.0, padding: 4.0 }
    style = Style { color: "#9a5b23", stroke_width: 1.0 }
    lines.push(named_line(contour(F64(level)), "{800 - 100 * level} m", options, style))
  }

  water = Style { color: "#1f6fb5", stroke_width: 3.0 }
  lines.push(
    named_line(river(), "Willow Brook", Options { offset: 11.0, repeat_gap: 100.0 }, water)
  )

  green = Style { color: "#217a4b", stroke_width: 2.0 }
  red = Style { color: "#b3372f", stroke_width: 2.0 }
  gray = Style { color: "#555555", stroke_width: 2.0 }
  lines.push(
    named_line(series(230.0, 190.0, 9.0), "Wind and solar", Options { offset: 10.0 }, green)
  )
  lines.push(
    named_line(series(290.0, 30.0, 7.0), "Hydroelectric power", Options { padding: 5.0 }, red)
  )
  lines.push(
    named_line(series(335.0, -45.0, 12.0), "Coal and oil", Options { offset: -11.0 }, gray)
  )

  purple = Style { color: "#6b3fa0", stroke_width: 0.7 }
  noisy = Options { smoothing: 60.0, repeat_gap: 250.0, padding: 5.0 }
  lines.push(named_line(prices(), "Price of copper", noisy, purple))
  """
    <svg xmlns="http://www.w3.org/2000/svg" viewBox="0 0 900 720" text-anchor="middle"
      font-family="Verdana, DejaVu Sans, sans-serif" font-size="{font_size}">
    <rect width="900" height="720" fill="#fdfbf5"/>
    {lines}</svg>
    """
}

fn main() { Console.print(picture().text()) }

test "every line in the picture is named" {
  svg = picture().text()
  groups = svg.split_text("<g ").list()[1..]
  expect groups.size == 11
  expect groups.all(group => group.contains("<polyline") and group.contains("<text"))
}
