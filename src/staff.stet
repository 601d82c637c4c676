// The notation beneath a panel: the marks, the swing after each, and a line of knocks for each
// item.
import markup
import ./ascent { Step }
import ./basket { Basket, Item }
import ./drawing { color, faint, green, icon, ink, red }
import ./lettering
import ./score { Cue, Event, pulses_per_bar, pulses_per_beat }

pub const height = 128
const marks_y = 28

fn x_of(pulse: Int) -> Int { 46 + 9 * (pulse % pulses_per_bar) }

fn y_of(item: Item) -> Int { 74 + 19 * Int(item) }

// `aboard` is what's in the basket as the bar begins. `added` has the tick of each half hold that a
// rescue added.
pub fn draw(cues: [Cue], aboard: Basket, added: Set<Int>) -> Html {
  var parts = List<Html>()
  for pulse in 0..pulses_per_bar by pulses_per_beat {
    parts.push("<path d='M{x_of(pulse)} 64 V121' stroke='#c5ccd8'/>")
  }

  for item in aboard.items() {
    spill = cues.first_where(cue => cue.event == :spill(item))
    end = if spill is some(cue) { x_of(cue.pulse) } else { 332 }
    parts.push(icon(item, 20, y_of(item), 0.68))
    parts.push("<path d='M36 {y_of(item)} H{end}' stroke='{color(item)}' opacity='0.45'/>")
  }

  for cue in cues { parts.push(symbol(cue.event, x_of(cue.pulse), added)) }
  "<g text-anchor='middle'>{parts}</g>"
}

fn symbol(event: Event, x: Int, added: Set<Int>) -> Html {
  match event {
    :mark(step) if added.has(step.tick) =>
      "{added_box(x, marks_y)}{lettering.sign(step.mark, :staff(x, marks_y, green))}"
    :mark(step) => mark_symbol(step, x)
    :knock(knock) => {
      item = knock.item
      "<circle class='knock {item.name}' cx='{x}' cy='{y_of(item)}' r='4' fill='{color(item)}'/>"
    }
    :spill(item) => spill_symbol(item, x)
    :thanks =>
      "<text class='thanks' x='{x}' y='{marks_y}' font-size='19' font-style='italic'>Amen</text>"
  }
}

// Goes behind an added half hold's sign, whose baseline is at `y`. It has corners, so that even
// without color it can't be taken for the ring of blame.
pub fn added_box(x: Int, y: Int) -> Html {
  """
    <rect class='added' x='{x - 11}' y='{y - 12}' width='22' height='22' fill='#dcf2df'
      stroke='{green}' stroke-width='2.5'/>
    """
}

// The swing's width is red where this mark widened it.
fn mark_symbol(step: Step, x: Int) -> Html {
  sign = lettering.sign(step.mark, :staff(x, marks_y, ink))
  if step.mark is :hold | :half_hold { return sign }
  width = step.after.width()
  fill = if width > step.before.width() { red } else { faint }
  "{sign}<text x='{x}' y='54' font-size='12' font-weight='bold' fill='{fill}'>{width}°</text>"
}

// A ring around the pull to blame, and a line from it to where the item's knocks end.
fn spill_symbol(item: Item, x: Int) -> Html {
  y = y_of(item)
  """
    <g class='spill {item.name}' fill='none' stroke='{red}' stroke-width='3' stroke-linecap='round'>
      <circle class='blame' cx='{x}' cy='{marks_y - 8}' r='17'/>
      <path d='M{x} 60 V{y}' stroke-width='1.5'/>
      <path d='M{x - 6} {y - 6} l12 12 m0 -12 l-12 12'/>
    </g>
    """
}
