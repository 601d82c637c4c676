import ./basket { Item, full_basket, parse_basket }
import ./card
import ./notation { Line, parse_line }

test "the hermit thanks you for whatever arrives, and names all of it" {
  arrived = Basket { bread: each(true, false), dates: each(true, false), jar: each(true, false) }
  (gifts, some(_)) = thanks(arrived).cut_text(". Thank you.") else panic("he gave no thanks")
  expect gifts.lower_ascii().contains("bread") == arrived.bread
  expect gifts.lower_ascii().contains("dates") == arrived.dates
  expect gifts.lower_ascii().contains("water") == arrived.jar
}

test "the report finds an off-beat spill in the line, and counts the marks left over" {
  text = report(Ascent(parse_line("//^.".repeat(7) + "//// ,/// ^^^ ..."), full_basket))
  expect text.contains(
    "The haul on beat 3½ spills the jar: 26° is past 20°. It's mark 36 of your line."
  )
  expect text.contains("The basket arrived with 3 marks left unplayed.")
}

// Follows the report as its reader would, from the panel's row to the beat, and from the round to
// the mark, and expects both to lead to the pull to blame.
fn expect_blame_in_report(ascent: Ascent) {
  var panel = 0, named = List<Item>()
  for row in report(ascent).lines() {
    if row.trim().cut(' ').0.to_int() is some(number) { panel = number }
    (_, some(sentence)) = row.cut_text("! The ") else continue
    item = Item.from_name(word_after(sentence, "spills the ")) else panic("no such item")
    named.push(item)
    blamed = ascent.blame(item) else panic("it didn't spill")

    round = if sentence.contains("round") { number_after(sentence, "round ") } else { 1 }
    mark = number_after(sentence, "mark ")
    expect 1 <= mark <= ascent.line.size and (round - 1) * ascent.line.size + mark - 1 == blamed
    expect sentence.starts_with(ascent.line[mark - 1].title)
    beats = 4 * (panel - 1) + number_after(sentence, "beat ") - 1
    expect 2 * beats + Int(sentence.contains("½")) == ascent.steps[blamed].tick
  }

  expect named == ascent.spills().map(spill => spill.item)
}

fn word_after(text: Str, label: Str) -> Str {
  rest = text.cut_text(label).1 else panic("no {label}")
  rest[..rest.bytes.find_where(byte => not byte.is_letter() and not byte.is_digit()) else rest.size]
}

fn number_after(text: Str, label: Str) -> Int {
  word_after(text, label).to_int() else panic("no number")
}

test "the report leads to each pull to blame" (line: Line, packed: Basket) {
  expect_blame_in_report(Ascent(line, packed) catch _ { return })
}

test "the report leads to a pull that begins or ends its line" {
  expect_blame_in_report(Ascent(parse_line(each("/", "/^", "^/", "v, ^^./^ v^")), full_basket))
}

// Each row's number, and its count if it has one, as in "2 ×3".
fn panels_in_report(ascent: Ascent) -> List<Text> {
  report(ascent).lines().filter(row => row.ends_with("°")).map(row => {
    cells = row.words().list()
    ([cells[0]] + cells.filter(cell => cell.starts_with("×"))).join(" ")
  })
}

fn panels_on_card(ascent: Ascent) -> List<Text> {
  card.draw(ascent, score.cues(ascent), "Test")
    .split_text("class='panel'")
    .list()[1..]
    .map(panel => {
      ["number", "count"]
        .filter_map(class => panel.cut_text("class='{class}'").1)
        .filter_map(element => element.cut('<').0.cut('>').1)
        .join(" ")
    })
}

fn expect_same_folds(ascent: Ascent) {
  rows = panels_in_report(ascent)
  expect panels_on_card(ascent) == rows + ["{ascent.bar_count() + 1}"]
  var next = 1
  for row in rows {
    (number, count) = row.cut_text(" ×")
    expect number == "{next}"
    next += (count else "1").replace(",", "").to_int() else panic("no count")
  }

  expect next == ascent.bar_count() + 1
}

test "the report has the card's folds, and counts each bar once" (line: Line, packed: Basket) {
  ascent = Ascent(line + parse_line(".".repeat(13)), packed) catch _ { return }
  expect_same_folds(ascent)
  expect_blame_in_report(ascent)
}

test "a wait that knocks differently in each bar has a row and a panel for each" {
  ascent = Ascent(parse_line("^^^^ ^^.. .... .... ^^^^ .... .... .... ^^^^ ^^^^ ^^"), full_basket)
  expect panels_in_report(ascent) == ["1", "2", "3", "4", "5", "6 ×3", "9", "10", "11"]
  expect_same_folds(ascent)
}

test "a fold's count of 1,000 has a comma, but a panel's or a mark's number doesn't" {
  ascent = Ascent(parse_line("....".repeat(1000) + "^".repeat(20)), full_basket)
  text = report(ascent)
  expect text.contains(
    "\n    1  . . . . ×1,000        0   0°\n 1001  ^ ^ ^ ^               8   6°\n"
  )
  expect text.contains("It's mark 4016 of your line.")
  expect_same_folds(ascent)
}

// Each bar's caption and the small print beneath it.
fn captions(ascent: Ascent) -> List<(Text, Text)> {
  var aboard = ascent.packed, lines = List<(Text, Text)>()
  for cues in score.cues(ascent).chunks_by(cue => cue.pulse / 32)[..ascent.bar_count()] {
    bar = Bar(cues, aboard)
    lines.push((instruction(bar), small_print(bar)))
    aboard = bar.kept
  }

  lines
}

test "a caption doesn't promise a quicker swing that has already come" {
  expect captions(Ascent(parse_line("^^^^ ^^^^ ^^^^ ^^^/"), full_basket))[1..4] == [
    ("Expect a quicker swing.", "12 cubits up. A swing takes 4 beats."),
    ("The swing is quicker now.", "24 cubits up. A swing takes 2 beats."),
    ("The swing is quicker now.", "31 cubits up. A swing takes 1 beat."),
  ]
}

test "a caption gives the plain instruction if the swing it shows is no quicker, and won't be" {
  ascent = Ascent(parse_line("^^^^ //.. .... ..vv //.. ^^^^ ^^^^ ^^^^ ^^^^"), full_basket)
  expect captions(ascent)[4].0 == "Haul hand over hand."
}

// Reads the swing from the small print, and takes the paces from README.md's table.
fn expect_captions_to_agree_on_the_swing(ascent: Ascent) {
  for number, (caption, beneath) in captions(ascent) {
    if caption.starts_with("Spilled") { continue }
    printed = number_after(beneath, "A swing takes ")
    steps = ascent.steps.filter(step => step.tick / 8 == number)
    is_coming = beats_at(steps[steps.size - 1].after.height) < printed
    has_come = printed < beats_on_first_beat(ascent, number)
    is_ever_due = steps.any(step => beats_at(step.after.height) < step.after.pace.beats)
    match caption {
      "Expect a quicker swing." => { expect is_ever_due and is_coming }
      "The swing is quicker now." => { expect is_ever_due and has_come and not is_coming }
      "Haul hand over hand." | "Heave with a straight back." => {
        expect not is_ever_due or not (is_coming or has_come)
      }
      else => { expect not caption.contains("swing") }
    }
  }
}

fn beats_at(cubits: Int) -> Int { max(4 - cubits / 10, 1) }

// The bar's first beat may come in the middle of the last bar's last mark.
fn beats_on_first_beat(ascent: Ascent, bar: Int) -> Int {
  step = ascent.steps.last_where(step => step.tick <= 8 * bar) else panic("marks begin at 0")
  (if step.tick == 8 * bar { step.after } else { step.after.after_tick() }).pace.beats
}

test "what a caption says of the swing agrees with its small print" (line: Line, packed: Basket) {
  expect_captions_to_agree_on_the_swing(Ascent(line, packed) catch _ { return })
}

test "the captions agree on the swing through every change of pace, in any four marks" {
  start = "^".repeat(each(3, 4, 8, 9, 13, 14)) + each("", ",", "..", "^^vvv")
  var marks = ""
  for _ in 0..4 { marks += each("/", "^", ".", "v") }
  line = parse_line(start + marks + "^".repeat(20))
  expect_captions_to_agree_on_the_swing(Ascent(line, parse_basket("nothing")))
}
