import ./basket { Item, full_basket }
import ./notation { Line, parse_line }

test "the hermit thanks you for whatever arrives, and names all of it" {
  arrived = Basket { bread: each(true, false), dates: each(true, false), jar: each(true, false) }
  (gifts, some(_)) = thanks(arrived).cut_text(". Thank you.") else panic("he gave no thanks")
  expect gifts.lower_ascii().contains("bread") == arrived.bread
  expect gifts.lower_ascii().contains("dates") == arrived.dates
  expect gifts.lower_ascii().contains("water") == arrived.jar
}

test "the report finds an off-beat spill in the line, and counts the marks left over" {
  text = report(Ascent(parse_line("//^.".repeat(7) + "//// ,/// ^^^ ..."), full_basket))
  expect text.contains(
    "The haul on beat 3½ spills the jar: 26° is past 20°. It's mark 36 of your line."
  )
  expect text.contains("The basket arrived with 3 marks left unplayed.")
}

// Follows the report as its reader would, from the panel's row to the beat, and from the round to
// the mark, and expects both to lead to the pull to blame.
fn expect_blame_in_report(ascent: Ascent) {
  var panel = 0, named = List<Item>()
  for row in report(ascent).lines() {
    if row.trim().cut(' ').0.to_int() is some(number) { panel = number }
    (_, some(sentence)) = row.cut_text("! The ") else continue
    item = Item.from_name(word_after(sentence, "spills the ")) else panic("no such item")
    named.push(item)
    blamed = ascent.blame(item) else panic("it didn't spill")

    round = if sentence.contains("round") { number_after(sentence, "round ") } else { 1 }
    mark = number_after(sentence, "mark ")
    expect 1 <= mark <= ascent.line.size and (round - 1) * ascent.line.size + mark - 1 == blamed
    expect sentence.starts_with(ascent.line[mark - 1].title)
    beats = 4 * (panel - 1) + number_after(sentence, "beat ") - 1
    expect 2 * beats + Int(sentence.contains("½")) == ascent.steps[blamed].tick
  }

  expect named == ascent.spills().map(spill => spill.item)
}

fn word_after(text: Str, label: Str) -> Str {
  rest = text.cut_text(label).1 else panic("no {label}")
  rest[..rest.bytes.find_where(byte => not byte.is_letter() and not byte.is_digit()) else rest.size]
}

fn number_after(text: Str, label: Str) -> Int {
  word_after(text, label).to_int() else panic("no number")
}

test "the report leads to each pull to blame" (line: Line, packed: Basket) {
  expect_blame_in_report(Ascent(line, packed) catch _ { return })
}

test "the report leads to a pull that begins or ends its line" {
  expect_blame_in_report(Ascent(parse_line(each("/", "/^", "^/", "v, ^^./^ v^")), full_basket))
}
