// Prints an SVG picture of a hill's contours, a river and two charts, each named along its lines.

import lettering { Glyph, Layout, NamedLine, Options, Point, Rectangle, Surroundings }
import markup
import math { tau }
import random

const font_size = 13.0

data Style { color: Text, stroke_width: F64 }

// A line to draw. One with no name is only kept clear of.
data Feature { path: List<Point>, name: Text = "", options: Options = Options {}, style: Style }

// Rough widths for Verdana or DejaVu Sans, in ems. A real program would ask its font.
table em_width(character: Char) -> F64 {
  'i' or 'j' or 'l' or ' ' or 'I' => 0.30
  'f' or 'r' or 't'               => 0.40
  'c' or 's' or 'z'               => 0.53
  'm' or 'w' or 'M' or 'W'        => 0.93
  'A'..='Z'                       => 0.70
  else                            => 0.63
}

// Labels some lines together inside a frame, and draws them.
fn panel(features: [Feature], frame: Rectangle, keep_out: [Rectangle] = []) -> Html {
  lines = features.map(feature => NamedLine {
    path: feature.path,
    widths: feature.name.char_list().map(character => em_width(character) * font_size),
    height: font_size,
    options: feature.options,
  })

  layouts = lettering.place_all(lines, Surroundings { frame, keep_out, clearance: 2.0 })
  drawn = List.filled_by(features.size, i => named_line(features[i], layouts[i]))
  "{outline(frame, "none")}{drawn}"
}

// Draws a line and its name.
fn named_line(feature: Feature, layout: Layout) -> Html {
  Feature { path, name, options, style } = feature
  characters = name.char_list()

  // Text that's offset clear of the line needs no room cut for it.
  var parts = List<Html>()
  if options.offset == 0.0 {
    for piece in layout.pieces { parts.push(polyline(piece.points, style)) }
  } else {
    parts.push(polyline(path, style))
  }

  for label in layout.labels {
    for i, glyph in label.glyphs { parts.push(letter(characters[i], glyph)) }
  }

  "<g fill='{style.color}'>{parts}</g>\n"
}

fn polyline(points: [Point], style: Style) -> Html {
  pairs = points.map(point => "{point.x.to_fixed(1)},{point.y.to_fixed(1)}").join(" ")
  "<polyline points='{pairs}' fill='none' stroke='{style.color}' stroke-width='{style.stroke_width}'/>"
}

fn outline(area: Rectangle, fill: Str) -> Html {
  (corner, size) = (area.least, area.greatest - area.least)
  "<rect x='{corner.x}' y='{corner.y}' width='{size.x}' height='{size.y}' fill='{fill}' stroke='#999999'/>\n"
}

// A glyph's position is its center, so the baseline goes about a third of an em below it.
fn letter(character: Char, glyph: Glyph) -> Html {
  move = "translate({glyph.position.x.to_fixed(2)} {glyph.position.y.to_fixed(2)})"
  turn = "rotate({glyph.angle.to_degrees().to_fixed(2)})"
  "<text transform='{move} {turn}' dy='0.35em'>{character}</text>"
}

fn rectangle(left: F64, top: F64, right: F64, bottom: F64) -> Rectangle {
  Rectangle { least: Point { x: left, y: top }, greatest: Point { x: right, y: bottom } }
}

// Samples a curve from 0 to 1.
fn sampled(curve: fn(F64) -> Point) -> List<Point> {
  List.filled_by(301, i => curve(F64(i) / 300.0))
}

// It runs clockwise on the page, so the hill's top is on its right.
fn contour(level: F64) -> List<Point> {
  sampled(t => {
    angle = t * tau
    lumps = 0.13 * (3.0 * angle + level / 4.0).sin() + 0.05 * (5.0 * angle - level / 3.0).cos()
    radius = 30.0 * level * (1.0 + lumps)
    Point { x: 290.0 + 1.25 * radius * angle.cos(), y: 220.0 + 0.9 * radius * angle.sin() }
  })
}

// It flows from right to left, so its labels are flipped.
fn river() -> List<Point> {
  sampled(t => Point {
    x: 555.0 - 535.0 * t + 14.0 * (19.0 * t).sin(),
    y: 500.0 + 38.0 * (9.5 * t).sin() + 14.0 * (6.0 * t).cos(),
  })
}

// It crosses every contour, and the river.
fn trail() -> List<Point> {
  sampled(t => Point { x: 290.0 - 130.0 * t + 25.0 * (7.0 * t).sin(), y: 220.0 + 350.0 * t })
}

fn series(base: F64, rise: F64, waves: F64) -> List<Point> {
  sampled(t => Point { x: 590.0 + 290.0 * t, y: base - rise * t * t + 16.0 * (waves * t).sin() })
}

// A price that drifts, and jumps about from one trade to the next.
fn prices() -> List<Point> {
  var rng = random.new(3), drift = 0.0
  List.filled_by(1721, i => {
    x = 20.0 + F64(i) / 2.0
    drift += 0.5 * rng.normal()
    Point { x, y: 650.0 + 25.0 * (x / 70.0).sin() + drift + 2.5 * rng.normal() }
  })
}

fn hill_map() -> Html {
  water = Style { color: "#1f6fb5", stroke_width: 3.0 }
  var features: List<Feature> = [
    Feature {
      path: river(),
      name: "Willow Brook",
      options: Options { offset: 11.0, repeat_gap: 100.0 },
      style: water,
    },
    Feature { path: trail(), style: Style { color: "#222222", stroke_width: 1.5 } },
  ]

  for level in 1..=6 {
    features.push(Feature {
      path: contour(F64(level)),
      name: "{800 - 100 * level} m",
      options: Options { repeat_gap: 220.0, padding: 4.0, uphill: :right },
      style: Style { color: "#9a5b23", stroke_width: 1.0 },
    })
  }

  legend = rectangle(400, 300, 555, 335)
  caption: Html = "<text x='477' y='322'>Heights in meters</text>"
  "{panel(features, rectangle(10, 10, 565, 570), [legend])}{outline(legend, "#ffffff")}{caption}"
}

fn energy_chart() -> Html {
  green = Style { color: "#217a4b", stroke_width: 2.0 }
  red = Style { color: "#b3372f", stroke_width: 2.0 }
  gray = Style { color: "#555555", stroke_width: 2.0 }
  features = [
    Feature {
      path: series(400.0, 330.0, 9.0),
      name: "Wind and solar",
      options: Options { offset: 10.0 },
      style: green,
    },
    Feature {
      path: series(290.0, 30.0, 7.0),
      name: "Hydropower",
      options: Options { padding: 5.0 },
      style: red,
    },
    Feature {
      path: series(215.0, -260.0, 12.0),
      name: "Coal and oil",
      options: Options { offset: -11.0 },
      style: gray,
    },
  ]

  panel(features, rectangle(580, 10, 890, 570))
}

fn price_chart() -> Html {
  copper = Feature {
    path: prices(),
    name: "Price of copper",
    options: Options { smoothing: 60.0, repeat_gap: 250.0, padding: 5.0 },
    style: Style { color: "#6b3fa0", stroke_width: 0.7 },
  }

  panel([copper], rectangle(10, 585, 890, 710))
}

fn picture() -> Html {
  """
    <svg xmlns="http://www.w3.org/2000/svg" viewBox="0 0 900 720" text-anchor="middle"
      font-family="Verdana, DejaVu Sans, sans-serif" font-size="{font_size}">
    <rect width="900" height="720" fill="#fdfbf5"/>
    {hill_map()}{energy_chart()}{price_chart()}</svg>
    """
}

fn main() { Console.print(picture().text()) }

test "every line in the picture is drawn, and all but the trail are named" {
  svg = picture().text()
  groups = svg.split_text("<g ").list()[1..]
  expect groups.size == 12
  for i, group in groups {
    expect group.contains("<polyline") and group.contains("<text transform") == (i != 1)
  }
}

test "the contours' numbers face the top of the hill" {
  summit = Point { x: 290, y: 220 }
  for group in hill_map().text().split_text("<g ").list()[3..] {
    for text in group.split_text("translate(").list()[1..] {
      [x, y, degrees, ..] = text.split_in(ascii_set(" ()")).filter_map(word => word.to_float())
        else panic("a letter is moved and turned")
      up = Point { x: degrees.to_radians().sin(), y: -degrees.to_radians().cos() }
      expect up.dot(summit - Point { x, y }) > 0.0
    }
  }
}
