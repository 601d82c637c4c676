import ./basket { Item, full_basket, list_items }
import ./card_reader { Card, all_between, card_of_line, card_of_rescue, column, text_of, values_in }
import ./drawing { green }
import ./notation { Line, parse_line }
import ./rescue { Cubits, Rescue }
import ./score { Event }
import ./words

fn places(cues: [Cue], is_wanted: fn(Event) -> Bool) -> List<(Int, Text)> {
  cues.filter(cue => is_wanted(cue.event)).map(cue => (cue.pulse / 32 + 1, "{column(cue.pulse)}"))
}

fn expect_every_cue(ascent: Ascent) {
  (card, cues) = (Card(ascent), score.cues(ascent))
  expect card.find_all("mark", "x") == places(cues, event => event is :mark(_))
  expect card.find_all("thanks", "x") == places(cues, event => event is :thanks)
  expect card.find_all("blame", "cx") == places(cues, event => event is :spill(_))
  for item in Item.all {
    expect card.find_all("knock {item.name}", "cx")
      == places(cues, event => event is :knock(knock) and knock.item == item)
    expect card.find_all("spill {item.name}", "cx") == places(cues, event => event == :spill(item))
  }
}

test "every cue is drawn once, in its own panel and on its own pulse" (line: Line, packed: Basket) {
  expect_every_cue(Ascent(line, packed) catch _ { return })
}

test "a wait at any height is drawn with every knock that's heard, and no other" {
  marks = each("", ",", ".", "..") + "/".repeat(each(0..40)) + ".".repeat(16) + "^".repeat(20)
  expect_every_cue(Ascent(parse_line(marks), full_basket))
}

test "steady hauling is ringed on the second beat of panels 9 and 10" {
  card = card_of_line("/")
  expect card.find_all("blame", "cx") == [(9, "118"), (10, "118")]
  expect card.find_all("number", "x").size == 11
}

test "the pictures and captions follow a spill" {
  panels = card_of_line("/").panels
  (first, ninth, tenth) = (panels[0], panels[8], panels[9])
  expect first.contains("Haul hand over hand.") and first.contains("#hauling")
  expect ninth.contains("Spilled: the jar.")
  expect ninth.contains("34 cubits up. The ringed haul is to blame.")
  expect not ninth.contains("#spilled-jar")
  expect tenth.contains("#spilled-jar") and not tenth.contains("#jar")
}

test "the last panel shows the hermit with just what arrived" (line: Line, packed: Basket) {
  ascent = Ascent(line, packed) catch _ { return }
  card = Card(ascent)
  last = card.last_panel()
  expect last.contains("#hermit") and last.contains("Thank you.")
  for item in Item.all {
    expect last.contains("#{item.name}") == ascent.arrived().has(item)
  }
}

// The tests below don't trust a symbol's class to say whose it is. They go by what a reader sees.

// One bar, even of a fold: its panel's picture and caption, the notation beneath them, and what
// they should show.
data DrawnBar { picture: Text, notation: Text, cues: List<Cue>, aboard: List<Item> }

fn bars_of(ascent: Ascent) -> List<DrawnBar> {
  (card, cues) = (Card(ascent), score.cues(ascent))
  var bars = List<DrawnBar>()
  for index, text in card.unfolded() {
    (picture, some(notation)) =
      text.cut_text(" {staff_y})'><g text-anchor") else panic("no notation")
    aboard = ascent.packed.items()
      .filter(item => not (ascent.blame(item) is some(at) and ascent.steps[at].tick < 8 * index))
    bars.push(DrawnBar {
      picture,
      notation,
      cues: cues.filter(cue => cue.pulse / 32 == index),
      aboard,
    })
  }

  bars
}

// Returns the height of the line that begins with this item's picture.
fn DrawnBar.row(self, item: Item) -> Int? {
  icons = all_between(@notation, "translate(20 ", "</g>")
  icon = try icons.first_where(icon => icon.contains("#{item.name}"))
  icon.cut(')').0.to_int()
}

fn expect_notation(bar: DrawnBar) {
  expect Item.all.filter(item => bar.row(item) is not none) == bar.aboard
  expect Set.of(Item.all.filter_map(item => bar.row(item))).size == bar.aboard.size
  for item in bar.aboard {
    row = bar.row(item) else panic("it has a line")
    expect values_in(bar.notation, "knock {item.name}", "cy").all(y => y == "{row}")

    // Its line runs through the panel, or else ends at a cross, below a ring around the mark.
    cross = bar.cues.first_where(cue => cue.event == :spill(item)).map(cue => column(cue.pulse))
    expect all_between(bar.notation, "d='M36 {row} H", "'") == ["{cross else 332}"]
    if cross is some(x) {
      [symbol] = all_between(bar.notation, "class='spill {item.name}'", "</g>") else panic("one")
      expect symbol.contains("cx='{x}' cy='20' r='17'")
      expect all_between(symbol, " d='", "'")
        == ["M{x} 60 V{row}", "M{x - 6} {row - 6} l12 12 m0 -12 l-12 12"]
    }
  }

  // Each mark has its own sign, and beneath a pull or a slip is the swing, in red if it's wider.
  steps = bar.cues.filter_map(cue => if cue.event is :mark(step) { step } else { none })
  marks = bar.notation.split_text("class='mark'").list()[1..]
  expect marks.size == steps.size
  for at, step in steps {
    expect marks[at].contains("y='28'") and marks[at].contains(">{step.mark.sign}</text>")
    expect marks[at].contains(">{step.after.width()}°<") == (step.mark is :haul | :heave | :slip)
    expect marks[at].contains("fill='{red}'>{step.after.width()}°<")
      == (step.after.width() > step.before.width())
  }
}

test "each dot and cross is on its item's line, and each mark has its sign" (
  line: Line,
  packed: Basket,
) {
  for bar in bars_of(Ascent(line, packed) catch _ { return }) { expect_notation(bar) }
}

// These spill nothing, an item in a bar of its own, two in one bar, and one off the beat.
fn each_kind_of_ascent() -> Ascent {
  packed = Basket { bread: each(true, false), dates: each(true, false), jar: each(true, false) }
  Ascent(parse_line(each("/,", "/", "^", "v, ^^./^ v^")), packed)
}

test "every basket's spills are crossed out on their own lines" {
  for bar in bars_of(each_kind_of_ascent()) { expect_notation(bar) }
}

// Which items' pictures are in this part of the card. With a prefix, it looks for their debris.
fn pictured(part: Str, prefix: Str = "") -> List<Item> {
  Item.all.filter(item => part.contains("href='#{prefix}{item.name}'"))
}

fn expect_picture(bar: DrawnBar, ascent: Ascent) {
  spilled = bar.cues.filter_map(cue => if cue.event is :spill(item) { item } else { none })

  // What spills here is falling, what spilled earlier is on the ground, and the rest is aboard,
  // both on the rope and in the close-up.
  expect all_between(bar.picture, "rotate(215)", "</g>").flat_map(icon => pictured(icon)) == spilled
  expect pictured(bar.picture, "spilled-")
    == ascent.packed.items().filter(item => not bar.aboard.has(item))
  kept = bar.aboard.filter(item => not spilled.has(item))
  expect all_between(bar.picture, "#handle", "#wicker").map(basket => pictured(basket))
    == [kept, kept]

  captions = all_between(bar.picture, "Spilled: the ", ".<")
  last = spilled.last() else {
    expect captions.is_empty() and not bar.picture.contains("to blame")
    return
  }

  // The picture is of the pull to blame for the panel's last spill.
  expect captions == [list_items(spilled)]
  blamed = ascent.steps[ascent.blame(last) else panic("it spilled")]
  (pose, title) = if blamed.mark == :haul { ("#hauling", "haul") } else { ("#heaving", "heave") }
  expect bar.picture.contains(pose) and bar.picture.contains(">{blamed.after.width()}°<")
  ringed = if spilled.size == 1 { "{title} is" } else { "pulls are" }
  expect bar.picture.contains(">{blamed.after.height} cubits up. The ringed {ringed} to blame.<")
}

fn expect_pictures(ascent: Ascent) {
  for bar in bars_of(ascent)[..ascent.bar_count()] { expect_picture(bar, ascent) }
}

test "each item is drawn aboard, then falling, then on the ground" (line: Line, packed: Basket) {
  expect_pictures(Ascent(line, packed) catch _ { return })
}

test "every basket's spills are pictured with their pulls" {
  expect_pictures(each_kind_of_ascent())
}

test "the key shows what was packed, and the hermit's words are about what arrived" {
  ascent = each_kind_of_ascent()
  card = Card(ascent)
  for (item, limit) in [(Item.bread, 65), (:dates, 40), (:jar, 20)] {
    [entry] = all_between(card.top, ">{item.name}</text>", "</text>") else panic("one entry")
    expect entry.ends_with(
      if ascent.packed.has(item) { ">spills past {limit}°" } else { ">not packed" }
    )
  }

  last = card.last_panel()
  speech = all_between(last, "<text y='", "</text>").map(sentence => sentence.cut('>').1 else "")
  expect speech.join(" ") == words.thanks(ascent.arrived())
  expect last.contains(">Arrived: {list_items(ascent.arrived().items())}.<")
}

test "however wide the hermit's panel is, its caption and staff are beneath him" {
  (bars, width) = each((7, 340), (6, 700), (5, 1060), (8, 1420))
  card = card_of_line("/v/v".repeat(bars - 5) + "^".repeat(20))
  (last, middle) = (card.panels[bars], width / 2)
  expect last.contains("<rect width='{width}'") and last.contains("translate({middle} 0)")

  // Each is as far from him as in a panel of the usual width, where he stands at 170.
  expect last.contains("<text x='{middle - 170 + 14}' y='325'")
  expect last.contains("<text x='{middle - 170 + 14}' y='344'")
  expect last.contains("translate({middle - 170} 354)")
  expect card.panels[..bars].all(panel => panel.contains("translate(0 354)"))
}

test "a long card's panels run four to a row within the page, and just a spill's has a red edge" {
  // Both lines take 59 bars, and pull at the same moments. Only the second's waits can fold.
  (wait, panels, top) = each(("...,,...,,...", 59, 268), ("...........", 45, 298))
  card = card_of_line("^" + wait)
  expect card.panels.size == panels
  expect card.top.contains("viewBox='0 0 1500 {top + panels.ceil_div(4) * 502 + 40}'")
  expect not card.top.contains("class='blame'")
  expect card.panels.count(panel => panel.contains("class='blame'")) == 2  // The jar and the dates.
  for at, panel in card.panels {
    expect panel.starts_with(" transform='translate({40 + at % 4 * 360} {top + at / 4 * 502})'")
    expect panel.contains("rx='3' fill='none' stroke='{red}'") == panel.contains("class='blame'")
  }
}

fn expect_rescue_on_card(rescued: Rescue) {
  card = card_of_rescue(rescued)

  // An added half hold is green, with a square around it, and no other mark is.
  signs = card.find_all("mark", "fill")
  var squares = List<(Int, Text)>()
  for at, step in rescued.played.steps {
    is_added = rescued.origins[at].is_added
    expect signs[at].1 == if is_added { green } else { ink }
    if is_added {
      squares.push((step.tick / 8 + 1, "{column(4 * step.tick) - 11}"))
    }
  }

  expect card.find_all("added", "x").filter(square => square.0 > 0) == squares
  expect card.top.contains("added by the rescue") == not squares.is_empty()

  // The line as played has the same marks, knocks and spills.
  plain = Card(Ascent(rescued.played.line, rescued.played.packed))
  expect (card == plain) == squares.is_empty()
  expect card.find_all("mark", "x") == plain.find_all("mark", "x")
  for item in Item.all {
    for class in ["knock {item.name}", "spill {item.name}"] {
      expect card.find_all(class, "cx") == plain.find_all(class, "cx")
    }
  }
}

test "just the added half holds stand out, and the key explains them if there are any" (
  line: Line,
  packed: Basket,
  from: Cubits,
) {
  expect_rescue_on_card(Rescue(Ascent(line, packed) catch _ { return }, from))
}

test "added half holds stand out beside written ones, each other and the pull to blame" {
  (marks, from) = each(("^,,", 0), ("^^..", 0), ("^", 32))
  rescued = Rescue(Ascent(parse_line(marks), full_basket), from)
  expect rescued.added_count() > 0
  expect_rescue_on_card(rescued)
}

test "the panels make room for the rescue's line in the key" {
  card = card_of_rescue(Rescue(Ascent(parse_line("//^."), full_basket)))
  expect card.top.contains("viewBox='0 0 1500 {298 + 3 * 502 + 40}'")
  expect card.panels[0].starts_with(" transform='translate(40 298)'")
}

test "a folded panel is its first bar's with a count, and the panels keep their bars' numbers" {
  panels = card_of_line("^... .... .... .... ^^^^ ^^^^ ^^^^ ^^^^ ^^^").panels
  expect panels.filter_map(panel => text_of(panel, "number")).join(" ") == "1 2 5 6 7 8 9 10"
  expect panels.filter_map(panel => text_of(panel, "count")) == ["×3"]

  // A lone waiting bar in the same place differs only in its sign, and in how far down it is.
  lone = card_of_line("^... .... ^^^^ ^^^^ ^^^^ ^^^^ ^^^").panels[1]
  [sign] = all_between(panels[1], "<text class='count'", "</text>") else panic("one sign")
  expect panels[1].replace("<text class='count'{sign}</text>", "").replace("400 298", "400 268")
    == lone
}

test "the hermit's panel fills the row in which the folds leave it" {
  last = card_of_line(".".repeat(12) + "^".repeat(20)).panels[6]
  expect last.starts_with(" transform='translate(760 800)'")
  expect last.contains("<rect width='700'") and text_of(last, "number") == "9"
}

test "a count of 1,000 has a comma, and a panel's number that long is set smaller" {
  (bars, sign, size) = each((998, "×998", 22), (999, "×999", 16), (1000, "×1,000", 16))
  card = card_of_line("....".repeat(bars) + "^".repeat(20))
  expect text_of(card.svg, "count") == sign
  expect card.find_all("number", "font-size")[bars] == (bars + 1, "{size}")
}

test "just a card with a fold explains the sign, and says that a panel may be several bars" {
  (marks, has_fold) = each(("^... .... ....", true), ("^... ....", false))
  card = card_of_line(marks)
  expect card.svg.contains("×") == has_fold
  expect card.top.contains("This sign and a count") == has_fold
  expect card.svg.contains("is one bar of four beats.") == not has_fold
  expect card.svg.contains("is one bar of four beats, or several alike if it has a count.")
    == has_fold
}

test "the key has room to explain both a rescue and a fold" {
  rescued = Rescue(Ascent(parse_line(".... ...." + "//^.".repeat(10)), full_basket))
  expect_rescue_on_card(rescued)
  card = card_of_rescue(rescued)
  expect card.top.contains("y='273' font-size='17'>A half hold")
  expect card.top.contains("y='303' font-size='17'>This sign and a count")
  expect card.panels[0].starts_with(" transform='translate(40 328)'")
}
