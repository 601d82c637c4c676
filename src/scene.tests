// These tests measure the picture from its SVG, to see where a reader would find each part.
import ./ascent { Step }
import ./bar { bar_of }
import ./basket { full_basket, parse_basket }
import ./caption
import ./rope { Rope }

// A circle around a part of the picture.
data Disc { x: F64, y: F64, radius: F64 }

fn Disc.touches(self, other: Disc) -> Bool {
  (@x - other.x).hypot(@y - other.y) < @radius + other.radius
}

// Returns the numbers after `label`, as far as the end of its brackets or its attribute.
fn numbers(tag: Str, label: Str) -> List<F64> {
  rest = tag.cut_text(label).1 else return []
  rest.cut('\'').0.cut(')').0.words().filter_map(word => word.trim_chars(commands).to_float())
}

const commands = ascii_set("MLQVA")

// Where the disc is, as seen from outside these nested groups.
fn Disc.placed(self, groups: [Text]) -> Disc {
  var x = @x, y = @y, radius = @radius
  for group in reverse groups {
    if numbers(group, "scale(") is [scale] {
      (x, y, radius) = (x * scale, y * scale, radius * scale)
    }

    if numbers(group, "rotate(") is [degrees] {
      turn = degrees.to_radians()
      (x, y) = (x * turn.cos() - y * turn.sin(), x * turn.sin() + y * turn.cos())
    }

    if numbers(group, "translate(") is [right, down] { (x, y) = (x + right, y + down) }
  }

  Disc { x, y, radius }
}

data Arrow { tail: Disc, head: Disc }

data Picture {
  baskets: List<Disc> = [],  // The one on the rope, and then the one in the close-up.
  circles: List<Disc> = [],  // A badge for each falling item, and then the close-up.
  arrows: List<Arrow> = [],  // The novice's, each falling item's, and then the close-up's.
  green_ends: List<Disc> = [],
}

fn measure(bar: Bar) -> Picture {
  var picture = Picture {}, groups = List<Text>()
  svg = draw(bar, full_basket).xml()
  for tag in svg.split('<') {
    if tag.starts_with("g ") { groups.push(tag) }
    if tag.starts_with("/g>") { _ = groups.pop() }
    if tag.contains("#wicker") {
      picture.baskets.push(Disc { x: 0.0, y: 46.0, radius: 38.0 }.placed(groups))
    }

    if tag.starts_with("circle") and not tag.contains("fill='none'") {
      (x, y) = (numbers(tag, " cx='").first() else 0.0, numbers(tag, " cy='").first() else 0.0)
      picture.circles.push(Disc { x, y, radius: numbers(tag, " r='")[0] }.placed(groups))
    }

    if tag.contains("stroke='#a9dbb0'") {
      path = numbers(tag, " d='")
      for at in [0, path.size - 2] {
        picture.green_ends.push(Disc { x: path[at], y: path[at + 1], radius: 0.0 }.placed(groups))
      }
    }

    if tag.contains("#arrowhead") {
      path = numbers(tag, " d='")
      end_x = path[path.size - if tag.contains(" V") { 3 } else { 2 }]
      picture.arrows.push(Arrow {
        tail: Disc { x: path[0], y: path[1], radius: 2.0 }.placed(groups),
        head: Disc { x: end_x, y: path[path.size - 1], radius: 10.0 }.placed(groups),
      })
    }
  }

  picture
}

// A panel of an ascent that begins with these marks.
fn measure_panel(marks: Str, number: Int) -> Picture {
  measure(bar_of(marks + "...." + "^".repeat(20), number))
}

test "a swing of 66° at 28 cubits doesn't hide the basket behind the close-up" {
  picture = measure_panel("^^..^^..^^.v^^v^^v^^v^v^v^v^v^v^v^vvv^v^", 10)
  [_badge, close_up] = picture.circles else panic("one item spills")
  expect not picture.baskets[0].touches(close_up)
}

// A bar that shows this moment.
fn bar_at(
  mark: Mark,
  rope: Rope,
  take spilled: List<Item> = [],
  kept: Basket = full_basket,
) -> Bar {
  shown = Step { mark, tick: 0, before: rope, after: rope }
  Bar { steps: [shown], spilled, kept, shown }
}

test "at any height and swing, the basket is clear of the close-up and the novice's arrows" {
  (mark, cubits) = (each(Mark.all), each(0..=40))
  for swing in 0..=75 {
    picture = measure(bar_at(mark, Rope { height: cubits, swing }))
    ([on_rope, _], [close_up]) = (picture.baskets, picture.circles) else panic("nothing spills")
    expect not on_rope.touches(close_up)
    for arrow in picture.arrows {
      expect not on_rope.touches(arrow.tail) and not on_rope.touches(arrow.head)
    }
  }
}

test "a jar that spills at 9 cubits doesn't hide the head of its arrow" {
  picture = measure_panel("/^vv^^vv^^vv^^vv^^vvv^vvv^vv^", 8)
  [badge, _close_up] = picture.circles else panic("one item spills")
  expect not picture.arrows.any(arrow => arrow.head.touches(badge))
}

// Nothing can spill below 3 cubits, since a haul only wins back what a slip has calmed. And a bar
// can only have several spills once the swing is quick.
test "each item falls in plain view, on an arrow from the basket to the ground" {
  spilled: List<Item> = each(
    [:jar],
    [:dates],
    [:bread],
    [:jar, :dates],
    [:jar, :bread],
    [:dates, :bread],
    [:jar, :dates, :bread],
  )
  cubits = each((if spilled.size == 1 { 3 } else { 30 })..=40)
  for swing in 21..=75 {
    picture = measure(bar_at(:heave, Rope { height: cubits, swing }, spilled))
    (on_rope, badges) = (picture.baskets[0], picture.circles[..spilled.size])
    for at, badge in badges {
      expect not badge.touches(on_rope) and badge.y + badge.radius < 276.0
      expect picture.circles.count(circle => circle.touches(badge)) == 1
      expect not picture.arrows.any(arrow => arrow.head.touches(badge))

      fall = picture.arrows[2 + at]  // A heave has two arrows of its own.
      expect fall.tail.touches(on_rope) and not fall.head.touches(on_rope)
      expect 276.0 <= fall.head.y + fall.head.radius < 300.0
    }
  }
}

// How many degrees from straight down this is, in the close-up.
fn Picture.dial(self, disc: Disc) -> F64 {
  close_up = @circles[@circles.size - 1]
  (disc.x - close_up.x).atan2(disc.y - close_up.y).to_degrees().abs()
}

// How many of the close-up's two arrows leave the green, to the nearest degree. In art.svg, an
// arrow's tip is 9.6 beyond the end of its path, which on the dial is 10 degrees.
fn Picture.arrows_off_the_green(self) -> Int {
  @arrows.last_items(2).count(arrow => {
    @green_ends.any(end => (@dial(arrow.head) + 10.0).round() > @dial(end).round())
  })
}

test "a swing of 14° is safe for the jar, so its arrows are on the green" {
  expect measure_panel("//^.".repeat(7) + "////", 8).arrows_off_the_green() == 0
}

test "the arrows leave the green just when the swing spills the item, and never fall short" {
  (item, limit) = each((Item.bread, 65), (:dates, 40), (:jar, 20))
  swing = each(1..=75)
  rope = Rope { height: 35, swing: swing * each(1, -1) }
  picture = if swing > limit {
    measure(bar_at(:haul, rope, [item], parse_basket("nothing")))
  } else {
    measure(bar_at(:haul, rope, [], parse_basket(item.name)))
  }

  expect picture.green_ends.map(end => picture.dial(end).round()) == [F64(limit), F64(limit)]
  expect picture.arrows_off_the_green() == if swing > limit { 2 } else { 0 }
  for arrow in picture.arrows.last_items(2) {
    expect (picture.dial(arrow.head) + 10.0).round() >= F64(swing)
  }
}

test "the basket is drawn higher with each cubit, from the ground to the hermit's feet" {
  rims = List.filled_by(41, at => measure(bar_at(:haul, Rope { height: at })).baskets[0].y)
  for at in 1..=40 { expect 4.0 <= (rims[at - 1] - rims[at]).round() <= 5.0 }
  expect 260.0 < rims[0] < 276.0 and 76.0 < rims[40] < 87.0
}

test "the close-up has the true tilt, and so has the rope unless it's out of room" {
  cubits = each(0..=40)
  for swing in 0..=75 {
    picture = measure(bar_at(:haul, Rope { height: cubits, swing }))
    [on_rope, enlarged] = picture.baskets else panic("there are two")
    expect picture.dial(enlarged).round() == F64(swing)
    aside = 224.0 - on_rope.x
    tilt = aside.atan2(on_rope.y - 46.0).to_degrees().round()
    expect tilt == F64(swing) or tilt < F64(swing) and aside.round() == 40.0
  }
}

test "the novice has the pose of the mark, and the caption tells of arrival only at the top" {
  (mark, pose) = each(
    (Mark.haul, "#hauling"),
    (:heave, "#heaving"),
    (:hold, "#holding"),
    (:half_hold, "#holding"),
    (:slip, "#slipping"),
  )
  cubits = each(0..=40)
  bar = bar_at(mark, Rope { height: cubits })
  expect draw(bar, full_basket).xml().contains(pose)
  expect caption.of_bar(bar).xml().contains("within his reach") == (cubits == 40)
}
