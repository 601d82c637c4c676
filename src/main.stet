import cli
import io
import ./ascent { Ascent }
import ./basket { parse_basket }
import ./card
import ./examples { Example }
import ./notation { parse_line }
import ./pair
import ./score
import ./sound
import ./words

// Hauls lunch up to a hermit on his pillar, and saves the ascent as music and as a safety card.
data Options {
  marks: Text?,  // a line of marks: / haul, ^ heave, . hold, v slip, and a comma for a half hold
  basket: Text = "bread,dates,jar",  // what to send up, or "nothing"
  example: Example?,  // play a piece that comes with the program
  out: cli.File?,  // the folder to save in (ascent by default)
} where (marks is none) != (example is none), "give either a line of marks or an --example"

Options is cli.Cli {
  marks as "MARKS",
  basket as "-b --basket ITEMS",
  example as "-e --example",
  out as "-o --out FOLDER"
}

fn plan(options: Options) -> Ascent {
  marks = options.example?.marks else options.marks else panic("Options has one or the other")
  Ascent(parse_line(marks), parse_basket(options.basket))
}

fn save(ascent: Ascent, title: Str, folder: Path) {
  // Both files are made from the one score of this ascent.
  claim before card.draw(drawn, shown, _) { drawn == ascent and shown == score.cues(ascent) }
  claim before sound.write(heard, _) { heard == score.cues(ascent) }

  cues = score.cues(ascent)
  pair.save(folder, card.draw(ascent, cues, title), add => sound.write(cues, add))
}

fn main() -> u8 {
  options = cli.read<Options>("lunch", reject_repeats: true) catch e { return cli.report(e) }
  ascent = plan(options) catch e { return io.report(2, "lunch: {e}") }
  folder: Path = options.out?.path() else "ascent"
  title = options.example?.title else "Your Ascent"
  save(ascent, title, folder) catch e { return io.report(1, "lunch: {e}") }
  Console.print(words.report(ascent))
  Console.print("Saved card.svg and sound.wav in {folder}.")
  0
}
