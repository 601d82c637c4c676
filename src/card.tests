import ./basket { full_basket }
import ./notation { Line, parse_line }
import ./score { Event }

// Returns the value of `attribute` in each element of this class, with the number of its panel.
fn find_all(card: Str, class: Str, attribute: Str) -> List<(Int, Text)> {
  var found = List<(Int, Text)>()
  for number, panel in card.split_text("class='panel'").list() {
    for element in panel.split_text("class='{class}'").list()[1..] {
      (_, some(rest)) = element.cut_text(" {attribute}='") else panic("no {attribute}")
      found.push((number, rest.cut('\'').0))
    }
  }

  found
}

fn places(cues: [Cue], is_wanted: fn(Event) -> Bool) -> List<(Int, Text)> {
  cues
    .filter(cue => is_wanted(cue.event))
    .map(cue => (cue.pulse / 32 + 1, "{46 + cue.pulse % 32 * 9}"))
}

test "every cue is drawn once, in its own panel and on its own pulse" (line: Line, packed: Basket) {
  ascent = Ascent(line, packed) catch _ { return }
  cues = score.cues(ascent)
  card = draw(ascent, cues, "Test")
  expect find_all(card, "mark", "x") == places(cues, event => event is :mark(_))
  expect find_all(card, "thanks", "x") == places(cues, event => event is :thanks)
  expect find_all(card, "blame", "cx") == places(cues, event => event is :spill(_))
  for item in Item.all {
    expect find_all(card, "knock {item.name}", "cx")
      == places(cues, event => event is :knock(knock) and knock.item == item)
    expect find_all(card, "spill {item.name}", "cx") == places(cues, event => event == :spill(item))
  }
}

test "steady hauling is ringed on the second beat of panels 9 and 10" {
  ascent = Ascent(parse_line("/"), full_basket)
  card = draw(ascent, score.cues(ascent), "Test")
  expect find_all(card, "blame", "cx") == [(9, "118"), (10, "118")]
  expect find_all(card, "number", "x").size == 11
}

test "the pictures and captions follow a spill" {
  ascent = Ascent(parse_line("/"), full_basket)
  panels = draw(ascent, score.cues(ascent), "Test").split_text("class='panel'").list()
  expect panels[1].contains("Haul hand over hand.") and panels[1].contains("#hauling")
  expect panels[9].contains("Spilled: the jar.")
  expect panels[9].contains("34 cubits up. The ringed haul is to blame.")
  expect not panels[9].contains("#spilled-jar")
  expect panels[10].contains("#spilled-jar") and not panels[10].contains("#jar")
}

test "the last panel shows the hermit with just what arrived" (line: Line, packed: Basket) {
  ascent = Ascent(line, packed) catch _ { return }
  last =
    draw(ascent, score.cues(ascent), "Test").split_text("class='panel'").last() else panic("empty")
  expect last.contains("#hermit") and last.contains("Thank you.")
  for item in Item.all {
    expect last.contains("#{item.name}") == ascent.arrived().has(item)
  }
}
