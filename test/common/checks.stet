// Times a call, and fails the script unless it places as many labels as it should.

import lettering { NamedLine, Options, Point, Surroundings }

pub type Disappointment = wrong_count(Text, Int) | too_slow(Text)

pub Disappointment is Shown {
  fn text(self) -> Text {
    match self {
      :wrong_count(name, labels) => "{name} shouldn't get {labels} labels"
      :too_slow(name) => "{name} took too long"
    }
  }
}

// Its characters are 8 wide.
pub fn check_line(
  name: Str,
  path: [Point],
  characters: Size,
  options: Options,
  least: Int,
  most: Int,
) {
  widths = List.filled(characters, 8.0)
  _ = check(name, least, most, () => lettering.place(path, widths, options).labels.size)
}

pub fn check_map(name: Str, lines: [NamedLine], surroundings: Surroundings, least: Int, most: Int) {
  _ = time_map(name, lines, surroundings, least, most)
}

// The same, but it returns how long the call took.
pub fn time_map(
  name: Str,
  lines: [NamedLine],
  surroundings: Surroundings,
  least: Int,
  most: Int,
) -> Duration {
  check(name, least, most, () => {
    lettering.place_all(lines, surroundings).sum(layout => layout.labels.size)
  })
}

fn check<E>(name: Str, least: Int, most: Int, count_labels: fn() -> Int fails E) -> Duration {
  began = Clock.monotonic()
  labels = count_labels()
  took = Clock.monotonic() - began
  Console.print("{name}: {labels} labels in {took.ms()} ms")
  if not (least <= labels <= most) { fail Disappointment.wrong_count(name, labels) }
  took
}
