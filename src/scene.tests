// These tests measure the picture from its SVG, to see that one part doesn't hide another.
import ./ascent { Ascent }
import ./basket { full_basket }
import ./notation { parse_line }
import ./score

// A circle around a part of the picture.
data Disc { x: F64, y: F64, radius: F64 }

fn Disc.touches(self, other: Disc) -> Bool {
  (@x - other.x).hypot(@y - other.y) < @radius + other.radius
}

// Returns the numbers after `label`, as far as the end of its brackets or its attribute.
fn numbers(tag: Str, label: Str) -> List<F64> {
  rest = tag.cut_text(label).1 else return []
  rest.cut('\'').0.cut(')').0.words().filter_map(word => word.trim_chars(commands).to_float())
}

const commands = ascii_set("MLQVA")

// Where the disc is, as seen from outside these nested groups.
fn Disc.placed(self, groups: [Text]) -> Disc {
  var x = @x, y = @y, radius = @radius
  for group in reverse groups {
    if numbers(group, "scale(") is [scale] {
      (x, y, radius) = (x * scale, y * scale, radius * scale)
    }

    if numbers(group, "rotate(") is [degrees] {
      turn = degrees.to_radians()
      (x, y) = (x * turn.cos() - y * turn.sin(), x * turn.sin() + y * turn.cos())
    }

    if numbers(group, "translate(") is [right, down] { (x, y) = (x + right, y + down) }
  }

  Disc { x, y, radius }
}

data Picture {
  baskets: List<Disc> = [],  // The one on the rope, and then the one in the close-up.
  circles: List<Disc> = [],  // A badge for each falling item, and then the close-up.
}

fn measure(bar: Bar) -> Picture {
  var picture = Picture {}, groups = List<Text>()
  svg = draw(bar, full_basket).xml()
  for tag in svg.split('<') {
    if tag.starts_with("g ") { groups.push(tag) }
    if tag.starts_with("/g>") { _ = groups.pop() }
    if tag.contains("#wicker") {
      picture.baskets.push(Disc { x: 0.0, y: 46.0, radius: 38.0 }.placed(groups))
    }

    if tag.starts_with("circle") and not tag.contains("fill='none'") {
      (x, y) = (numbers(tag, " cx='").first() else 0.0, numbers(tag, " cy='").first() else 0.0)
      picture.circles.push(Disc { x, y, radius: numbers(tag, " r='")[0] }.placed(groups))
    }
  }

  picture
}

// A panel of an ascent that begins with these marks.
fn measure_panel(marks: Str, number: Int) -> Picture {
  cues = score.cues(Ascent(parse_line(marks + "...." + "^".repeat(20)), full_basket))
  measure(Bar(cues.filter(cue => cue.pulse / 32 + 1 == number), full_basket))
}

test "a swing of 66° at 28 cubits doesn't hide the basket behind the close-up" {
  picture = measure_panel("^^..^^..^^.v^^v^^v^^v^v^v^v^v^v^v^vvv^v^", 10)
  [_badge, close_up] = picture.circles else panic("one item spills")
  expect not picture.baskets[0].touches(close_up)
}
