// The picture in a panel: the whole pillar, and a close-up of the basket.
import markup
import ./bar { Bar }
import ./basket { Basket, Item }
import ./drawing { faint, hanging_basket, icon, ink, red, red_arrow }
import ./notation { Mark }
import ./rope { pillar_cubits }

pub const width = 340
pub const height = 300

// These places have to match art.svg.
const ground_y = 276
const pulley_x = 224
const pulley_y = 46
const novice_x = 96

pub fn draw(bar: Bar, packed: Basket) -> Html {
  lost = packed.items().filter(item => not bar.kept.has(item) and not bar.spilled.has(item))
  """
    <use href='#landscape'/>
    {lost.map(debris)}{novice(bar.shown.mark)}{basket_on_rope(bar)}{close_up(bar)}
    """
}

table landing_x(item: Item) -> Int {
  :bread => 246
  :dates => 218
  :jar   => 188
}

fn debris(item: Item) -> Html {
  shape: Html = match item {
    :bread => "<use href='#spilled-bread'/>"
    :dates => "<use href='#spilled-dates'/>"
    :jar => "<use href='#spilled-jar'/>"
  }

  "<g transform='translate({landing_x(item)} {ground_y + 9})'>{shape}</g>"
}

// The arrows beside the rope show which way it runs, and how hard.
fn novice(mark: Mark) -> Html {
  figure: Html = match mark {
    :haul => "<use href='#hauling'/>{red_arrow("M53 -92 L38 -56")}"
    :heave => "<use href='#heaving'/>{red_arrow("M53 -96 L30 -44")}{red_arrow("M67 -90 L44 -38")}"
    :hold | :half_hold =>
      "<use href='#holding'/><path d='M44 -66 v20 m10 0 v-20' stroke='{red}' stroke-width='5'/>"
    :slip => "<use href='#slipping'/>{red_arrow("M42 -58 L57 -94")}"
  }

  (hand_x, hand_y) = match mark {
    :haul => (18, -48)
    :heave => (10, -37)
    :hold | :half_hold => (17, -44)
    :slip => (25, -62)
  }

  """
    <g transform='translate({novice_x} {ground_y + 6})'>
      <path d='M{pulley_x - 9 - novice_x} {pulley_y - 8 - ground_y} L{hand_x} {hand_y} Q{hand_x - 4} 4 38 2
        c16 -2 16 -8 2 -7 s-12 8 6 9' fill='none' stroke='#5d4630' stroke-width='1.8'/>
      {figure}
    </g>
    """
}

fn basket_on_rope(bar: Bar) -> Html {
  rope = bar.shown.after
  length = 14 + (pillar_cubits - rope.height) * 46 / 10

  // A wide swing is drawn narrower, so that the basket's middle stays within 40 of the plumb line.
  // That keeps all of it clear of the close-up and the novice's arrows.
  middle = F64(length + 22)
  room = min(40.0 / middle, 1.0).asin()
  angle = min(F64(rope.width()).to_radians(), room)
  x = (F64(pulley_x) - middle * angle.sin()).to_int_clamped(0, width)
  y = (F64(pulley_y) + middle * angle.cos()).to_int_clamped(0, height)
  """
    <path d='M{pulley_x} {pulley_y} V{y + 26}' stroke='{faint}' stroke-dasharray='2 4' opacity='0.6'/>
    {bar.spilled.map(item => falling(item, x, y))}
    <g transform='translate({pulley_x} {pulley_y}) rotate({angle.to_degrees().to_fixed(1)})'>
      <path d='M0 0 V{length}' stroke='#5d4630' stroke-width='1.8'/>
      <g transform='translate(0 {length}) scale(0.48)'>{hanging_basket(bar.kept)}</g>
    </g>
    """
}

// An arrow runs from the basket's middle to where the item will lie. The item's badge rides on it,
// or beside the basket if there's no room below.
fn falling(item: Item, from_x: Int, from_y: Int) -> Html {
  x = landing_x(item)
  is_low = from_y > ground_y - 90
  y = if is_low { ground_y - 4 } else { (from_y + ground_y) / 2 + 24 * Int(item) - 34 }
  (badge_x, badge_y) = if is_low { (from_x + 44, from_y - 22) } else { (x, y) }
  """
    {red_arrow("M{from_x} {from_y} Q{x} {from_y} {x} {y} V{ground_y + 2}")}
    <circle cx='{badge_x}' cy='{badge_y}' r='17' fill='#fff' stroke='{red}' stroke-width='2.5'/>
    {icon(item, badge_x, badge_y, turn: 215)}
    """
}

// The basket at its true tilt. The red arrows span the swing, and the green band is as much of it
// as the item at risk can bear.
fn close_up(bar: Bar) -> Html {
  swing = bar.shown.after.width()
  band: Html = if bar.item_at_risk() is some(item) {
    "<path d='{arc(-item.limit, item.limit)}' fill='none' stroke='#a9dbb0' stroke-width='15'/>"
  } else {
    ""
  }

  // An arrow's head adds 10° to its shaft. A narrow swing is drawn wider, so that the heads fit.
  shaft = max(swing - 10, swing.ceil_div(2))
  arrows: Html = if swing > 0 {
    "{red_arrow(arc(0, shaft))}{red_arrow(arc(0, -shaft))}"
  } else {
    ""
  }

  edge = if bar.spilled.is_empty() { ink } else { red }
  """
    <g transform='translate(88 102)'>
      <circle r='68' fill='#fff'/>{band}
      <g transform='rotate({swing})'>
        <path d='M0 -68 V-34' stroke='#5d4630' stroke-width='3'/>
        <g transform='translate(0 -34)'>{hanging_basket(bar.kept)}</g>
      </g>
      {arrows}
      <circle r='68' fill='none' stroke='{edge}' stroke-width='2.5'/>
      <text y='87' text-anchor='middle' font-size='17' font-weight='bold'
        fill='{edge}'>{swing}°</text>
    </g>
    """
}

// A path along the bottom of the close-up. The angles are degrees to the right of straight down.
fn arc(from: Int, to: Int) -> Text {
  "M{on_dial(from)} A54 54 0 0 {if to > from { 0 } else { 1 }} {on_dial(to)}"
}

fn on_dial(degrees: Int) -> Text {
  angle = F64(degrees).to_radians()
  "{(54.0 * angle.sin()).to_fixed(1)} {(54.0 * angle.cos()).to_fixed(1)}"
}
