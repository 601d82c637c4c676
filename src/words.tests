import ./ascent { Ascent }
import ./basket { full_basket, parse_basket }
import ./notation { Line, parse_line }
import ./score

test "the hermit thanks you for whatever arrives, and names all of it" {
  arrived = Basket { bread: each(true, false), dates: each(true, false), jar: each(true, false) }
  (gifts, some(_)) = thanks(arrived).cut_text(". Thank you.") else panic("he gave no thanks")
  expect gifts.lower_ascii().contains("bread") == arrived.bread
  expect gifts.lower_ascii().contains("dates") == arrived.dates
  expect gifts.lower_ascii().contains("water") == arrived.jar
}

pub fn word_after(text: Str, label: Str) -> Str {
  rest = text.cut_text(label).1 else panic("no {label}")
  rest[..rest.bytes.find_where(byte => not byte.is_letter() and not byte.is_digit()) else rest.size]
}

pub fn number_after(text: Str, label: Str) -> Int {
  word_after(text, label).to_int() else panic("no number")
}

// Each bar's caption and the small print beneath it.
fn captions(ascent: Ascent) -> List<(Text, Text)> {
  var aboard = ascent.packed, lines = List<(Text, Text)>()
  for cues in score.cues(ascent).chunks_by(cue => cue.pulse / 32)[..ascent.bar_count()] {
    bar = Bar(cues, aboard)
    lines.push((instruction(bar), small_print(bar)))
    aboard = bar.kept
  }

  lines
}

test "a caption doesn't promise a quicker swing that has already come" {
  expect captions(Ascent(parse_line("^^^^ ^^^^ ^^^^ ^^^/"), full_basket))[1..4] == [
    ("Expect a quicker swing.", "12 cubits up. A swing takes 4 beats."),
    ("The swing is quicker now.", "24 cubits up. A swing takes 2 beats."),
    ("The swing is quicker now.", "31 cubits up. A swing takes 1 beat."),
  ]
}

test "a caption gives the plain instruction if the swing it shows is no quicker, and won't be" {
  ascent = Ascent(parse_line("^^^^ //.. .... ..vv //.. ^^^^ ^^^^ ^^^^ ^^^^"), full_basket)
  expect captions(ascent)[4].0 == "Haul hand over hand."
}

// Reads the swing from the small print, and takes the paces from README.md's table.
fn expect_captions_to_agree_on_the_swing(ascent: Ascent) {
  for number, (caption, beneath) in captions(ascent) {
    if caption.starts_with("Spilled") { continue }
    printed = number_after(beneath, "A swing takes ")
    steps = ascent.steps.filter(step => step.tick / 8 == number)
    is_coming = beats_at(steps[steps.size - 1].after.height) < printed
    has_come = printed < beats_on_first_beat(ascent, number)
    is_ever_due = steps.any(step => beats_at(step.after.height) < step.after.pace.beats)
    match caption {
      "Expect a quicker swing." => { expect is_ever_due and is_coming }
      "The swing is quicker now." => { expect is_ever_due and has_come and not is_coming }
      "Haul hand over hand." | "Heave with a straight back." => {
        expect not is_ever_due or not (is_coming or has_come)
      }
      else => { expect not caption.contains("swing") }
    }
  }
}

fn beats_at(cubits: Int) -> Int { max(4 - cubits / 10, 1) }

// The bar's first beat may come in the middle of the last bar's last mark.
fn beats_on_first_beat(ascent: Ascent, bar: Int) -> Int {
  step = ascent.steps.last_where(step => step.tick <= 8 * bar) else panic("marks begin at 0")
  (if step.tick == 8 * bar { step.after } else { step.after.after_tick() }).pace.beats
}

test "what a caption says of the swing agrees with its small print" (line: Line, packed: Basket) {
  expect_captions_to_agree_on_the_swing(Ascent(line, packed) catch _ { return })
}

test "the captions agree on the swing through every change of pace, in any four marks" {
  start = "^".repeat(each(3, 4, 8, 9, 13, 14)) + each("", ",", "..", "^^vvv")
  var marks = ""
  for _ in 0..4 { marks += each("/", "^", ".", "v") }
  line = parse_line(start + marks + "^".repeat(20))
  expect_captions_to_agree_on_the_swing(Ascent(line, parse_basket("nothing")))
}
