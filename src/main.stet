import cli
import io
import ./ascent { Ascent }
import ./basket { parse_basket }
import ./examples { Example }
import ./notation { parse_line }
import ./score
import ./sound
import ./words

// Hauls lunch up to a hermit on his pillar.
data Options {
  marks: Text?,  // a line of marks: / haul, ^ heave, . hold, v slip, and a comma for a half hold
  basket: Text = "bread,dates,jar",  // what to send up, or "nothing"
  example: Example?,  // play a piece that comes with the program
  out: cli.File?,  // the folder to save in (ascent by default)
} where (marks is none) != (example is none), "give either a line of marks or an --example"

Options is cli.Cli {
  marks as "MARKS",
  basket as "-b --basket ITEMS",
  example as "-e --example",
  out as "-o --out FOLDER"
}

fn plan(options: Options) -> Ascent {
  marks = options.example?.marks else options.marks else panic("Options has one or the other")
  Ascent(parse_line(marks), parse_basket(options.basket))
}

fn save(ascent: Ascent, folder: Path) {
  cues = score.cues(ascent)
  io.make_folders(folder)
  io.save_with("{folder}/sound.wav", add => sound.write(cues, add))
}

fn main() -> u8 {
  options = cli.read<Options>("lunch") catch e { return cli.report(e) }
  ascent = plan(options) catch e { return io.report(2, "lunch: {e}") }
  folder: Path = options.out?.path() else "ascent"
  save(ascent, folder) catch e { return io.report(1, "lunch: {e}") }
  Console.print(words.report(ascent))
  Console.print("Saved sound.wav in {folder}.")
  0
}
