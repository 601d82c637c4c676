import ./basket { Basket, Item, full_basket }
import ./card_reader { Card, text_of }
import ./notation { parse_line }
import ./words { number_after, word_after }

fn report_of(ascent: Ascent) -> Text { write(:as_written(ascent)) }

test "the report finds an off-beat spill in the line, and counts the marks left over" {
  text = report_of(Ascent(parse_line("//^.".repeat(7) + "//// ,/// ^^^ ..."), full_basket))
  expect text.contains(
    "The haul on beat 3½ spills the jar: 26° is past 20°. It's mark 36 of your line."
  )
  expect text.contains("The basket arrived with 3 marks left unplayed.")
}

// Follows the report as its reader would, from the panel's row to the beat, and from the round to
// the mark, and expects both to lead to the pull to blame.
fn expect_blame_in_report(ascent: Ascent) {
  var panel = 0, named = List<Item>()
  for row in report_of(ascent).lines() {
    if row.trim().cut(' ').0.to_int() is some(number) { panel = number }
    (_, some(sentence)) = row.cut_text("! The ") else continue
    item = Item.from_name(word_after(sentence, "spills the ")) else panic("no such item")
    named.push(item)
    blamed = ascent.blame(item) else panic("it didn't spill")

    round = if sentence.contains("round") { number_after(sentence, "round ") } else { 1 }
    mark = number_after(sentence, "mark ")
    expect 1 <= mark <= ascent.line.size and (round - 1) * ascent.line.size + mark - 1 == blamed
    expect sentence.starts_with(ascent.line[mark - 1].title)
    beats = 4 * (panel - 1) + number_after(sentence, "beat ") - 1
    expect 2 * beats + Int(sentence.contains("½")) == ascent.steps[blamed].tick
  }

  expect named == ascent.spills().map(spill => spill.item)
}

test "the report leads to each pull to blame" (line: Line, packed: Basket) {
  expect_blame_in_report(Ascent(line, packed) catch _ { return })
}

test "the report leads to a pull that begins or ends its line" {
  expect_blame_in_report(Ascent(parse_line(each("/", "/^", "^/", "v, ^^./^ v^")), full_basket))
}

// Each row's number, and its count if it has one, as in "2 ×3".
fn panels_in_report(ascent: Ascent) -> List<Text> {
  report_of(ascent).lines().filter(row => row.ends_with("°")).map(row => {
    cells = row.words().list()
    ([cells[0]] + cells.filter(cell => cell.starts_with("×"))).join(" ")
  })
}

fn panels_on_card(ascent: Ascent) -> List<Text> {
  Card(ascent).panels
    .map(panel => ["number", "count"].filter_map(class => text_of(panel, class)).join(" "))
}

fn expect_same_folds(ascent: Ascent) {
  rows = panels_in_report(ascent)
  expect panels_on_card(ascent) == rows + ["{ascent.bar_count() + 1}"]
  var next = 1
  for row in rows {
    (number, count) = row.cut_text(" ×")
    expect number == "{next}"
    next += (count else "1").replace(",", "").to_int() else panic("no count")
  }

  expect next == ascent.bar_count() + 1
}

test "the report has the card's folds, and counts each bar once" (line: Line, packed: Basket) {
  ascent = Ascent(line + parse_line(".".repeat(13)), packed) catch _ { return }
  expect_same_folds(ascent)
  expect_blame_in_report(ascent)
}

test "a wait that knocks differently in each bar has a row and a panel for each" {
  ascent = Ascent(parse_line("^^^^ ^^.. .... .... ^^^^ .... .... .... ^^^^ ^^^^ ^^"), full_basket)
  expect panels_in_report(ascent) == ["1", "2", "3", "4", "5", "6 ×3", "9", "10", "11"]
  expect_same_folds(ascent)
}

test "a fold's count of 1,000 has a comma, but a panel's or a mark's number doesn't" {
  ascent = Ascent(parse_line("....".repeat(1000) + "^".repeat(20)), full_basket)
  text = report_of(ascent)
  expect text.contains(
    "\n    1  . . . . ×1,000        0   0°\n 1001  ^ ^ ^ ^               8   6°\n"
  )
  expect text.contains("It's mark 4016 of your line.")
  expect_same_folds(ascent)
}
