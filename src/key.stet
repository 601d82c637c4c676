// The key at the top of the card: the marks, the items, and how to read a panel.
import markup
import ./basket { Basket, Item }
import ./drawing { faint, green, icon, ink, margin, red }
import ./lettering
import ./notation { Mark }
import ./staff

// A line that the key has only if the card needs it.
pub type Extra = rescue | fold

// Where an extra line goes, if `count` others come before it.
fn y_after(count: Int) -> Int { 268 + 30 * count }

// Where the key ends, and the panels may begin.
pub fn bottom(extras: [Extra]) -> Int { y_after(extras.size) }

pub fn draw(packed: Basket, extras: [Extra]) -> Html {
  var extra_lines = List<Html>()
  for index, extra in extras {
    extra_lines.push(match extra {
      :rescue => rescue_line(y_after(index))
      :fold => fold_line(y_after(index))
    })
  }

  """
    {entries(packed)}
    <text x='{margin}' y='218' font-size='17'>Pulls that match the swing widen it, and a number in
      <tspan fill='{red}' font-weight='bold'>red</tspan> means wider. Near the top the basket swings once a beat,
      so syncopate. Keep the red arrows on the green.</text>
    <text x='{margin}' y='243' font-size='17'>The dots are the knocks that you hear. In the event of a
      spill, the dots will end at a cross, and a red ring will appear around the pull to blame.</text>{extra_lines}
    """
}

table meaning(mark: Mark) -> Str {
  :haul      => "up 1 cubit"
  :heave     => "up 2, with a jolt"
  :hold      => "wait a beat"
  :half_hold => "to syncopate"
  :slip      => "down 1, calmer"
}

fn entries(packed: Basket) -> List<Html> {
  var row = List<Html>()
  for mark in Mark.all {
    row.push(entry(row.size, lettering.sign(mark, :key_entry), mark.title, meaning(mark)))
  }

  for item in Item.all {
    note = if packed.has(item) { "spills past {item.limit}°" } else { "not packed" }
    opacity = if packed.has(item) { 1.0 } else { 0.25 }
    picture: Html = "<g opacity='{opacity}'>{icon(item, 0, 0, 1.15)}</g>"
    row.push(entry(row.size, picture, item.name, note))
  }

  row
}

fn entry(index: Int, picture: Html, name: Str, note: Str) -> Html {
  """
    <g transform='translate({margin + 22 + 180 * index} 160)'>
      <circle r='22' fill='#fff' stroke='{ink}' stroke-width='1.5'/>{picture}
      <text x='31' y='-3' font-size='17' font-weight='bold'>{name}</text>
      <text x='31' y='15' font-size='13' fill='{faint}'>{note}</text>
    </g>
    """
}

fn rescue_line(y: Int) -> Html {
  x = margin + 12
  """
    {staff.added_box(x, y)}
    {lettering.sign(:half_hold, :rescue_line(x, y))}
    <text x='{x + 21}' y='{y + 5}' font-size='17'>A half hold in a
      <tspan fill='{green}' font-weight='bold'>green square</tspan> was added by the rescue, for the safety of
      his lunch. All other marks are your own.</text>
    """
}

fn fold_line(y: Int) -> Html {
  x = margin + 12
  """
    <text x='{x}' y='{y + 8}' text-anchor='middle' font-size='28' font-weight='bold'>×</text>
    <text x='{x + 21}' y='{y + 5}' font-size='17'>This sign and a count mark a long wait: play the
      panel's bar that many times in all. The panel has the number of the first of those bars.</text>
    """
}
