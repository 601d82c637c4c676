// The picture in the last panel: the hermit with whatever has arrived, and what he says.
import markup
import ./basket { Basket }
import ./drawing { hanging_basket, icon }
import ./scene { height }
import ./words

// This panel may be wider than the others. The picture stays in its middle.
pub fn draw(arrived: Basket, width: Int) -> Html {
  var speech = List<Html>()
  for index, sentence in words.thanks(arrived).split_text(". ").list() {
    speech.push("<text y='{32 + 21 * index}'>{sentence.trim_suffix(".")}.</text>")
  }

  gifts = arrived.items().map(item => match item {
    :bread => icon(item, 48, 250, 1.2)
    :dates => icon(item, 80, 250)
    :jar => icon(item, 108, 241, 1.5)
  })

  nothing = Basket { bread: false, dates: false, jar: false }
  """
    <rect width='{width}' height='{height}' fill='#fdf0cf'/>
    <g transform='translate({width / 2} 0)'>
      <g fill='#fbf7ec' stroke='#8d8068' stroke-width='2' stroke-linejoin='round'>
        <path d='M-104 276 H104 Q72 282 66 {height} H-66 Q-72 282 -104 276Z'/>
        <path d='M-128 260 H128 v16 H-128Z'/>
      </g>
      <use href='#hermit' transform='translate(0 259) scale(2.6)'/>
      <g transform='translate(-80 205) scale(0.8)'>{hanging_basket(nothing)}</g>
      {gifts}
      <g text-anchor='middle' font-family='Georgia, Liberation Serif, serif' font-style='italic'
        font-size='16'>{speech}</g>
    </g>
    """
}
