import ./ascent { Ascent }
import ./basket { Item, full_basket }
import ./card
import ./notation { parse_line }
import ./score

fn play(example: Example) -> Ascent { Ascent(parse_line(example.marks), full_basket) }

test "each example ends on its last mark" {
  ascent = play(each(Example.all))
  expect ascent.steps.size == ascent.line.size
}

expect play(:safe).arrived() == full_basket

test "the near disaster loses the jar, and comes within a degree of losing the dates" {
  ascent = play(:near_disaster)
  expect ascent.arrived().items() == [:bread, :dates]
  expect ascent.steps.map(step => step.after.width()).max() == Item.dates.limit
}

const safe_card: [u8] = embed "../examples/safe.svg"
const near_disaster_card: [u8] = embed "../examples/near-disaster.svg"

// After a change to the card, play both examples and copy their cards there.
test "the cards in examples/ are up to date" {
  (example, saved) = each((Example.safe, safe_card), (Example.near_disaster, near_disaster_card))
  ascent = play(example)
  expect card.draw(ascent, score.cues(ascent), example.title).bytes == saved
}
