// Draws a card and reads it back, for the tests of the card and of the report.
import ./ascent { Ascent }
import ./basket { full_basket }
import ./card
import ./notation { parse_line }
import ./rescue { Rescue }
import ./score

// `top` is what comes before the panels. Each of those runs as far as the next.
pub data Card { svg: Text, top: Text, panels: List<Text> }

pub fn Card.new(ascent: Ascent, added: Set<Int> = Set()) -> Card {
  svg = card.draw(ascent, score.cues(ascent), "Test", added)
  parts = svg.split_text("class='panel'").list()
  Card { svg, top: parts[0], panels: parts[1..].map(part => copy part) }
}

pub fn card_of_line(marks: Str) -> Card { Card(Ascent(parse_line(marks), full_basket)) }

pub fn card_of_rescue(rescued: Rescue) -> Card { Card(rescued.played, rescued.added_ticks()) }

pub fn Card.last_panel(self) -> Str { @panels[@panels.size - 1] }

// Returns each panel as many times as it says to play it, and expects it to show its bar's number.
pub fn Card.unfolded(self) -> List<Str> {
  var bars = List<Str>()
  for panel in @panels {
    expect text_of(panel, "number") == "{bars.size + 1}"
    sign = text_of(panel, "count") else "×1"
    bars.grow_by(sign.trim_prefix("×").replace(",", "").to_int() else panic("no count"), panel)
  }

  bars
}

// Returns the value of `attribute` in each element of this class, with the number of its bar, or
// with 0 if it's above the panels.
pub fn Card.find_all(self, class: Str, attribute: Str) -> List<(Int, Text)> {
  var found = List<(Int, Text)>()
  for number, part in [@top[..]] + @unfolded() {
    for value in values_in(part, class, attribute) { found.push((number, value)) }
  }

  found
}

// Returns the value of `attribute` in each element of this class.
pub fn values_in(part: Str, class: Str, attribute: Str) -> List<Text> {
  part.split_text("class='{class}'").list()[1..].map(element => {
    (_, some(rest)) = element.cut_text(" {attribute}='") else panic("no {attribute}")
    copy rest.cut('\'').0
  })
}

// Returns the text of the first element of this class.
pub fn text_of(part: Str, class: Str) -> Str? {
  element = try part.cut_text("class='{class}'").1
  (try element.cut('>').1).cut('<').0
}

// Returns each piece of the text that follows `start`, as far as `end`.
pub fn all_between(text: Str, start: Str, end: Str) -> List<Text> {
  text.split_text(start).list()[1..].map(rest => rest.cut_text(end).0)
}

// Where on its staff a reader looks for this pulse.
pub fn column(pulse: Int) -> Int { 46 + pulse % 32 * 9 }
