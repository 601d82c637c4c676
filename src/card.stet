// Lays out the safety card: a key, a numbered panel for each bar or folded wait, and one for the
// hermit's thanks.
import markup
import ./ascent { Ascent }
import ./bar { Bar }
import ./basket { Basket }
import ./caption
import ./closing
import ./drawing { art, faint, ink, margin, red }
import ./fold
import ./key
import ./scene
import ./score { Cue }
import ./staff

const columns = 4
const gap = 20
const panel_width = scene.width
const staff_y = scene.height + 54
const panel_height = staff_y + staff.height
const card_width = 2 * margin + columns * panel_width + (columns - 1) * gap

// `added` has the tick of each half hold that a rescue added.
pub fn draw(ascent: Ascent, cues: [Cue], title: Str, added: Set<Int> = Set()) -> Text uses nothing {
  layout = fold.into_panels(cues)
  has_fold = layout.any(bars => bars.is_folded())
  var extras = List<key.Extra>()
  if not added.is_empty() { extras.push(:rescue) }
  if has_fold { extras.push(:fold) }
  panels_y = key.bottom(extras)

  var panels = List<Html>(), aboard = ascent.packed
  for index, bars in layout {
    panels.push(panel(index, panels_y, bars, ascent.packed, aboard, added))
    for cue in bars.cues {
      if cue.event is :spill(item) { aboard = aboard.without(item) }
    }
  }

  height = panels_y + panels.size.ceil_div(columns) * (panel_height + gap) + 40
  or_folded = if has_fold { ", or several alike if it has a count" } else { "" }
  card: Html = """
    <svg xmlns='http://www.w3.org/2000/svg' width='{card_width}' height='{height}'
      viewBox='0 0 {card_width} {height}' fill='{ink}'
      font-family='Helvetica, Arial, Liberation Sans, sans-serif'>
    <title>Lunch Up the Pillar: {title}</title>
    {art}
    <rect width='{card_width}' height='{height}' fill='#f4f0e6'/>
    {heading(title)}
    {key.draw(ascent.packed, extras)}
    {panels}
    <text x='{card_width / 2}' y='{height - 24}' text-anchor='middle' font-size='15' fill='{faint}'>Each
      panel is one bar of four beats{or_folded}. Please do not remove this card from the pillar.</text>
    </svg>

    """
  card.xml()
}

fn heading(title: Str) -> Html {
  """
    <rect width='{card_width}' height='104'/>
    <rect y='104' width='{card_width}' height='8' fill='{red}'/>
    <g fill='#fff'>
      <text x='{margin}' y='68' font-size='44' font-weight='bold'>LUNCH UP THE PILLAR</text>
      <g text-anchor='end' transform='translate({card_width - margin} 0)'>
        <text y='42' font-size='15' letter-spacing='3'>FOR YOUR SAFETY AND HIS LUNCH</text>
        <text y='76' font-size='28' font-weight='bold'>{title}</text>
      </g>
    </g>
    """
}

fn panel(
  index: Int,
  panels_y: Int,
  bars: fold.Panel,
  packed: Basket,
  aboard: Basket,
  added: Set<Int>,
) -> Html {
  (cues, number) = (bars.cues, bars.first + 1)
  x = margin + index % columns * (panel_width + gap)
  y = panels_y + index / columns * (panel_height + gap)
  has_spill = cues.any(cue => cue.event is :spill(_))
  edge = if has_spill { red } else { ink }

  // The closing panel fills the rest of its row, with its caption and staff in the middle.
  is_closing = cues.any(cue => cue.event is :thanks)
  width = if is_closing { card_width - margin - x } else { panel_width }
  inset = (width - panel_width) / 2
  picture: Html = if is_closing {
    "{closing.draw(aboard, width)}\n{caption.of_thanks(aboard, inset)}"
  } else {
    bar = Bar(cues, aboard)
    "{scene.draw(bar, packed)}\n{caption.of_bar(bar)}"
  }

  """
    <g class='panel' transform='translate({x} {y})'>
      <rect width='{width}' height='{panel_height}' fill='#fff'/>
      {picture}{count_sign(bars)}
      <g transform='translate({inset} {staff_y})'>{staff.draw(cues, aboard, added)}</g>
      <rect width='{width}' height='{panel_height}' rx='3' fill='none' stroke='{edge}'
        stroke-width='{if has_spill { 5 } else { 2 }}'/>
      <path d='M0 0 h44 v26 a10 10 0 0 1 -10 10 h-34Z' fill='{edge}'/>
      <text class='number' x='22' y='26' text-anchor='middle' font-size='{if number < 1000 { 22 } else { 16 }}'
        font-weight='bold' fill='#fff'>{number}</text>
    </g>

    """
}

// Goes beside the caption, which in a wait is short enough to leave room.
fn count_sign(bars: fold.Panel) -> Html {
  if not bars.is_folded() { return "" }
  """
    <text class='count' x='{panel_width - 14}' y='{scene.height + 38}' text-anchor='end' font-size='32'
      font-weight='bold'>{bars.count_sign()}</text>
    """
}
