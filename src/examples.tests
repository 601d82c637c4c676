import ./ascent { Ascent }
import ./basket { Item, full_basket }
import ./notation { parse_line }

fn play(example: Example) -> Ascent { Ascent(parse_line(example.marks), full_basket) }

test "each example ends on its last mark" {
  ascent = play(each(Example.all))
  expect ascent.steps.size == ascent.line.size
}

expect play(:safe).arrived() == full_basket

test "the near disaster loses the jar, and comes within a degree of losing the dates" {
  ascent = play(:near_disaster)
  expect ascent.arrived().items() == [:bread, :dates]
  expect ascent.steps.map(step => step.after.width()).max() == Item.dates.limit
}
