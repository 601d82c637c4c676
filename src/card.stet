// Lays out the safety card: a key, a numbered panel for each bar or folded wait, and one for the
// hermit's thanks.
import markup
import ./ascent { Ascent }
import ./bar { Bar }
import ./basket { Basket, Item }
import ./closing
import ./drawing { art, faint, green, icon, ink, red }
import ./fold
import ./notation { Mark }
import ./scene
import ./score { Cue }
import ./staff

const columns = 4
const margin = 40
const gap = 20
const panel_width = scene.width
const staff_y = scene.height + 54
const panel_height = staff_y + staff.height
const key_end_y = 268
const key_line_height = 30
const card_width = 2 * margin + columns * panel_width + (columns - 1) * gap

// `added` has the tick of each half hold that a rescue added.
pub fn draw(ascent: Ascent, cues: [Cue], title: Str, added: Set<Int> = Set()) -> Text uses nothing {
  var keys: List<Html> = [key(ascent.packed)], panels_y = key_end_y
  if not added.is_empty() {
    keys.push(rescue_key())
    panels_y += key_line_height
  }

  layout = fold.into_panels(cues)
  has_fold = layout.any(bars => bars.is_folded())
  if has_fold {
    keys.push(fold_key(panels_y))
    panels_y += key_line_height
  }

  var panels = List<Html>(), aboard = ascent.packed
  for index, bars in layout {
    panels.push(panel(index, panels_y, bars, ascent.packed, aboard, added))
    for cue in bars.cues {
      if cue.event is :spill(item) { aboard = aboard.without(item) }
    }
  }

  height = panels_y + panels.size.ceil_div(columns) * (panel_height + gap) + 40
  or_folded = if has_fold { ", or several alike if it has a count" } else { "" }
  card: Html = """
    <svg xmlns='http://www.w3.org/2000/svg' width='{card_width}' height='{height}'
      viewBox='0 0 {card_width} {height}' fill='{ink}'
      font-family='Helvetica, Arial, Liberation Sans, sans-serif'>
    <title>Lunch Up the Pillar: {title}</title>
    {art}
    <rect width='{card_width}' height='{height}' fill='#f4f0e6'/>
    {heading(title)}
    {keys}
    {panels}
    <text x='{card_width / 2}' y='{height - 24}' text-anchor='middle' font-size='15' fill='{faint}'>Each
      panel is one bar of four beats{or_folded}. Please do not remove this card from the pillar.</text>
    </svg>

    """
  card.xml()
}

fn heading(title: Str) -> Html {
  """
    <rect width='{card_width}' height='104'/>
    <rect y='104' width='{card_width}' height='8' fill='{red}'/>
    <g fill='#fff'>
      <text x='{margin}' y='68' font-size='44' font-weight='bold'>LUNCH UP THE PILLAR</text>
      <g text-anchor='end' transform='translate({card_width - margin} 0)'>
        <text y='42' font-size='15' letter-spacing='3'>FOR YOUR SAFETY AND HIS LUNCH</text>
        <text y='76' font-size='28' font-weight='bold'>{title}</text>
      </g>
    </g>
    """
}

table meaning(mark: Mark) -> Str {
  :haul      => "up 1 cubit"
  :heave     => "up 2, with a jolt"
  :hold      => "wait a beat"
  :half_hold => "to syncopate"
  :slip      => "down 1, calmer"
}

fn key(packed: Basket) -> Html {
  var entries = List<Html>()
  for index, mark in Mark.all {
    sign: Html = """
      <text y='9' text-anchor='middle' font-family='DejaVu Sans Mono, Menlo, monospace'
        font-size='25' font-weight='bold'>{mark.sign}</text>
      """
    entries.push(key_entry(index, sign, mark.title, meaning(mark)))
  }

  for index, item in Item.all {
    note = if packed.has(item) { "spills past {item.limit}°" } else { "not packed" }
    opacity = if packed.has(item) { 1.0 } else { 0.25 }
    picture: Html = "<g opacity='{opacity}'>{icon(item, 0, 0, 1.15)}</g>"
    entries.push(key_entry(Mark.all.size + index, picture, item.name, note))
  }

  """
    {entries}
    <text x='{margin}' y='218' font-size='17'>Pulls that match the swing widen it, and a number in
      <tspan fill='{red}' font-weight='bold'>red</tspan> means wider. Near the top the basket swings once a beat,
      so syncopate. Keep the red arrows on the green.</text>
    <text x='{margin}' y='243' font-size='17'>The dots are the knocks that you hear. In the event of a
      spill, the dots will end at a cross, and a red ring will appear around the pull to blame.</text>
    """
}

fn rescue_key() -> Html {
  (x, y) = (margin + 12, key_end_y)
  """
    {staff.added_box(x, y)}
    <text x='{x}' y='{y}' text-anchor='middle' font-family='DejaVu Sans Mono, Menlo, monospace'
      font-size='25' font-weight='bold' fill='{green}'>{Mark.half_hold.sign}</text>
    <text x='{x + 21}' y='{y + 5}' font-size='17'>A half hold in a
      <tspan fill='{green}' font-weight='bold'>green square</tspan> was added by the rescue, for the safety of
      his lunch. All other marks are your own.</text>
    """
}

fn fold_key(y: Int) -> Html {
  """
    <text x='{margin + 12}' y='{y + 8}' text-anchor='middle' font-size='28' font-weight='bold'>×</text>
    <text x='{margin + 33}' y='{y + 5}' font-size='17'>This sign and a count mark a long wait: play the
      panel's bar that many times in all. The panel has the number of the first of those bars.</text>
    """
}

fn key_entry(index: Int, picture: Html, name: Str, note: Str) -> Html {
  """
    <g transform='translate({margin + 22 + 180 * index} 160)'>
      <circle r='22' fill='#fff' stroke='{ink}' stroke-width='1.5'/>{picture}
      <text x='31' y='-3' font-size='17' font-weight='bold'>{name}</text>
      <text x='31' y='15' font-size='13' fill='{faint}'>{note}</text>
    </g>
    """
}

fn panel(
  index: Int,
  panels_y: Int,
  bars: fold.Panel,
  packed: Basket,
  aboard: Basket,
  added: Set<Int>,
) -> Html {
  (cues, number) = (bars.cues, bars.first + 1)
  x = margin + index % columns * (panel_width + gap)
  y = panels_y + index / columns * (panel_height + gap)
  has_spill = cues.any(cue => cue.event is :spill(_))
  edge = if has_spill { red } else { ink }

  // The closing panel fills the rest of its row, with its caption and staff in the middle.
  is_closing = cues.any(cue => cue.event is :thanks)
  width = if is_closing { card_width - margin - x } else { panel_width }
  inset = (width - panel_width) / 2
  picture = if is_closing {
    closing.draw(aboard, width, inset)
  } else {
    scene.draw(Bar(cues, aboard), packed)
  }

  """
    <g class='panel' transform='translate({x} {y})'>
      <rect width='{width}' height='{panel_height}' fill='#fff'/>
      {picture}{count_sign(bars)}
      <g transform='translate({inset} {staff_y})'>{staff.draw(cues, aboard, added)}</g>
      <rect width='{width}' height='{panel_height}' rx='3' fill='none' stroke='{edge}'
        stroke-width='{if has_spill { 5 } else { 2 }}'/>
      <path d='M0 0 h44 v26 a10 10 0 0 1 -10 10 h-34Z' fill='{edge}'/>
      <text class='number' x='22' y='26' text-anchor='middle' font-size='{if number < 1000 { 22 } else { 16 }}'
        font-weight='bold' fill='#fff'>{number}</text>
    </g>

    """
}

// Goes beside the caption, which in a wait is short enough to leave room.
fn count_sign(bars: fold.Panel) -> Html {
  if not bars.is_folded() { return "" }
  """
    <text class='count' x='{panel_width - 14}' y='{scene.height + 38}' text-anchor='end' font-size='32'
      font-weight='bold'>{bars.count_sign()}</text>
    """
}
