// The two lines beneath a panel's picture: a bold headline, and the small print.
//
// The two headlines' tags differ in a line break, which is part of every card's bytes.
import markup
import ./bar { Bar }
import ./basket { Basket }
import ./drawing { faint, ink, red }
import ./scene
import ./words

const indent = 14
const headline_y = scene.height + 25
const headline_size = 17

pub fn of_bar(bar: Bar) -> Html {
  color = if bar.spilled.is_empty() { ink } else { red }
  """
    <text x='{indent}' y='{headline_y}' font-size='{headline_size}' font-weight='bold'
      fill='{color}'>{words.instruction(bar)}</text>
    {small_print(indent, words.small_print(bar))}
    """
}

// It moves right by `inset`, to stay beneath the hermit in a wide panel.
pub fn of_thanks(arrived: Basket, inset: Int) -> Html {
  x = inset + indent
  """
    <text x='{x}' y='{headline_y}' font-size='{headline_size}' font-weight='bold' fill='{ink}'>Receive his thanks.</text>
    {small_print(x, words.arrival(arrived))}
    """
}

fn small_print(x: Int, text: Str) -> Html {
  "<text x='{x}' y='{headline_y + 19}' font-size='13' fill='{faint}'>{text}</text>"
}
