// Sets a mark's sign in type, wherever it is on the card.
import markup
import ./drawing { green }
import ./notation { Mark }

const font = "DejaVu Sans Mono, Menlo, monospace"
const size = 25
const weight = "bold"

pub type Place = key_entry | rescue_line(x: Int, y: Int) | staff(x: Int, y: Int, fill: Str)

// Each place has a tag of its own, since each needs other attributes. Leaving out a tag's first
// attribute with `none` would leave a stray space, and so change the bytes of every card.
pub fn sign(mark: Mark, place: Place) -> Html {
  match place {
    :key_entry => """
      <text y='9' text-anchor='middle' font-family='{font}'
        font-size='{size}' font-weight='{weight}'>{mark.sign}</text>
      """
    :rescue_line(x, y) => """
      <text x='{x}' y='{y}' text-anchor='middle' font-family='{font}'
        font-size='{size}' font-weight='{weight}' fill='{green}'>{mark.sign}</text>
      """
    :staff(x, y, fill) => """
      <text class='mark' x='{x}' y='{y}' font-family='{font}'
        font-size='{size}' font-weight='{weight}' fill='{fill}'>{mark.sign}</text>
      """
  }
}
