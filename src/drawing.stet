// The card's colors and margin, and the shapes that its parts share.
import markup
import ./basket { Basket, Item }

pub const ink = "#1d2c47"
pub const faint = "#66738a"
pub const red = "#d9232e"
pub const green = "#17753a"

pub const margin = 40  // At either side of the card.

pub const art: Html = embed "art.svg"

pub table color(item: Item) -> Str {
  :bread => "#b97a24"
  :dates => "#77304a"
  :jar   => "#1d869c"
}

pub fn icon(item: Item, x: Int, y: Int, scale: F64 = 1.0, turn: Int = 0) -> Html {
  shape: Html = match item {
    :bread => "<use href='#bread'/>"
    :dates => "<use href='#dates'/>"
    :jar => "<use href='#jar'/>"
  }

  "<g transform='translate({x} {y}) rotate({turn}) scale({scale})'>{shape}</g>"
}

// The basket hangs from the origin, and is 68 tall.
pub fn hanging_basket(contents: Basket) -> Html {
  items = contents.items().map(item => match item {
    :bread => icon(item, -17, 39)
    :dates => icon(item, 19, 39, 0.9)
    :jar => icon(item, 3, 33, 1.15)
  })

  "<use href='#handle'/>{items}<use href='#wicker'/>"
}

// `path` is an SVG path, and the arrowhead goes at its end.
pub fn red_arrow(path: Str) -> Html {
  "<path d='{path}' fill='none' stroke='{red}' stroke-width='4' marker-end='url(#arrowhead)'/>"
}
