import ./ascent { Ascent }
import ./basket { full_basket }
import ./notation { parse_line }

// The bar of this number, as if nothing had spilled before it.
pub fn bar_of(marks: Str, number: Int) -> Bar {
  cues = score.cues(Ascent(parse_line(marks), full_basket))
  Bar(cues.filter(cue => cue.pulse / 32 + 1 == number), full_basket)
}

test "a panel with a spill shows the pull to blame, though the swing grows wider after it" {
  bar = bar_of("/", 9)
  expect bar.spilled == [:jar] and bar.kept.items() == [:bread, :dates]
  expect bar.shown == bar.steps[1]
  expect bar.item_at_risk() == :jar
}

test "without a spill, the most fragile item is the one at risk" {
  expect bar_of("/", 1).item_at_risk() == :jar
}

test "a panel can have several spills" { expect bar_of("^", 5).spilled == [:dates, :bread] }

test "any other panel shows the arrival, a slip or its widest swing" {
  expect bar_of("/,", 15).shown.after.height == 40
  expect bar_of("^^v/", 1).shown.mark == :slip
  expect bar_of("/", 1).shown.after.width() == 2
  expect bar_of("....^", 1).shown.mark == :hold
}
