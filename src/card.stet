// Lays out the safety card: a key, a numbered panel for each bar or folded wait, and one for the
// hermit's thanks.
import markup
import ./ascent { Ascent }
import ./bar { Bar }
import ./basket { Basket }
import ./caption
import ./closing
import ./drawing { art, faint, ink, margin, red }
import ./fold { Panel }
import ./key
import ./scene
import ./score { Cue }
import ./staff

const columns = 4
const gap = 20
const panel_width = scene.width
const staff_y = scene.height + 54
const panel_height = staff_y + staff.height
const card_width = 2 * margin + columns * panel_width + (columns - 1) * gap

// `added` has the tick of each half hold that a rescue added.
pub fn draw(ascent: Ascent, cues: [Cue], title: Str, added: Set<Int> = Set()) -> Text uses nothing {
  panels = fold.into_panels(cues)
  has_fold = panels.any(panel => panel.is_folded())
  var extras = List<key.Extra>()
  if not added.is_empty() { extras.push(:rescue) }
  if has_fold { extras.push(:fold) }

  top = key.bottom(extras)
  height = top + panels.size.ceil_div(columns) * (panel_height + gap) + 40
  or_folded = if has_fold { ", or several alike if it has a count" } else { "" }
  card: Html = """
    <svg xmlns='http://www.w3.org/2000/svg' width='{card_width}' height='{height}'
      viewBox='0 0 {card_width} {height}' fill='{ink}'
      font-family='Helvetica, Arial, Liberation Sans, sans-serif'>
    <title>Lunch Up the Pillar: {title}</title>
    {art}
    <rect width='{card_width}' height='{height}' fill='#f4f0e6'/>
    {heading(title)}
    {key.draw(ascent.packed, extras)}
    {draw_panels(panels, top, ascent.packed, added)}
    <text x='{card_width / 2}' y='{height - 24}' text-anchor='middle' font-size='15' fill='{faint}'>Each
      panel is one bar of four beats{or_folded}. Please do not remove this card from the pillar.</text>
    </svg>

    """
  card.xml()
}

fn heading(title: Str) -> Html {
  """
    <rect width='{card_width}' height='104'/>
    <rect y='104' width='{card_width}' height='8' fill='{red}'/>
    <g fill='#fff'>
      <text x='{margin}' y='68' font-size='44' font-weight='bold'>LUNCH UP THE PILLAR</text>
      <g text-anchor='end' transform='translate({card_width - margin} 0)'>
        <text y='42' font-size='15' letter-spacing='3'>FOR YOUR SAFETY AND HIS LUNCH</text>
        <text y='76' font-size='28' font-weight='bold'>{title}</text>
      </g>
    </g>
    """
}

fn draw_panels(panels: [Panel], top: Int, packed: Basket, added: Set<Int>) -> List<Html> {
  last = panels.size - 1
  var drawn = List<Html>(), aboard = packed
  for index, panel in panels[..last] {
    bar = Bar(panel.cues, aboard)
    frame = Frame { ..frame_at(index, top), has_spill: not bar.spilled.is_empty() }
    picture: Html = "{scene.draw(bar, packed)}\n{caption.of_bar(bar)}{count_sign(panel)}"
    drawn.push(frame.around(panel.number(), picture, staff.draw(panel.cues, aboard, added)))
    aboard = bar.kept
  }

  drawn.push(hermits_panel(panels[last], frame_at(last, top).filling_its_row(), aboard))
  drawn
}

fn hermits_panel(panel: Panel, frame: Frame, arrived: Basket) -> Html {
  picture: Html =
    "{closing.draw(arrived, frame.width)}\n{caption.of_thanks(arrived, frame.inset())}"
  frame.around(panel.number(), picture, staff.draw(panel.cues, arrived, Set()))
}

// Goes beside the caption, which in a wait is short enough to leave room.
fn count_sign(panel: Panel) -> Html {
  if not panel.is_folded() { return "" }
  """
    <text class='count' x='{panel_width - 14}' y='{scene.height + 38}' text-anchor='end' font-size='32'
      font-weight='bold'>{panel.count_sign()}</text>
    """
}

// A panel's place on the card, and its edge, which a spill turns red.
data Frame { x: Int, y: Int, width: Int = panel_width, has_spill: Bool = false }

// `index` counts panels from 0, and the first row begins at `top`.
fn frame_at(index: Int, top: Int) -> Frame {
  Frame {
    x: margin + index % columns * (panel_width + gap),
    y: top + index / columns * (panel_height + gap),
  }
}

fn Frame.filling_its_row(self) -> Frame { Frame { ..self, width: card_width - margin - @x } }

// How far to move a caption or a staff, to keep it in the middle of a wide frame.
fn Frame.inset(self) -> Int { (@width - panel_width) / 2 }

fn Frame.around(self, number: Int, picture: Html, notation: Html) -> Html {
  (edge, thickness) = if @has_spill { (red, 5) } else { (ink, 2) }
  """
    <g class='panel' transform='translate({@x} {@y})'>
      <rect width='{@width}' height='{panel_height}' fill='#fff'/>
      {picture}
      <g transform='translate({@inset()} {staff_y})'>{notation}</g>
      <rect width='{@width}' height='{panel_height}' rx='3' fill='none' stroke='{edge}'
        stroke-width='{thickness}'/>
      <path d='M0 0 h44 v26 a10 10 0 0 1 -10 10 h-34Z' fill='{edge}'/>
      <text class='number' x='22' y='26' text-anchor='middle' font-size='{if number < 1000 { 22 } else { 16 }}'
        font-weight='bold' fill='#fff'>{number}</text>
    </g>

    """
}
