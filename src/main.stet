import cli
import io
import ./ascent { Ascent }
import ./basket { parse_basket }
import ./card
import ./examples { Example }
import ./notation { parse_line }
import ./pair
import ./performance { Performance }
import ./report
import ./rescue { Cubits, Rescue }
import ./score
import ./sound

// Hauls lunch up to a hermit on his pillar, and saves the ascent as music and as a safety card.
data Options {
  marks: Text?,  // a line of marks: / haul, ^ heave, . hold, v slip, and a comma for a half hold
  basket: Text = "bread,dates,jar",  // what to send up, or "nothing"
  example: Example?,  // play a piece that comes with the program
  out: cli.File?,  // the folder to save in (ascent by default)
  rescue: Bool,  // add the fewest half holds that bring everything to the hermit
  from: Cubits?,  // with --rescue, add nothing until the basket has been this high
}
  where (marks is none) != (example is none), "give either a line of marks or an --example",
    rescue or from is none, "--from only works with --rescue"

Options is cli.Cli {
  marks as "MARKS",
  basket as "-b --basket ITEMS",
  example as "-e --example",
  out as "-o --out FOLDER",
  from as "--from CUBITS"
}

fn read_options() -> Options {
  options = cli.read<Options>("lunch", reject_repeats: true)

  // `reject_repeats` covers only the options that take a value.
  if Env.args().count(argument => argument == "--rescue") > 1 {
    fail cli.invalid("lunch", "--rescue was given twice")
  }

  options
}

fn perform(options: Options) -> Performance {
  marks = options.example?.marks else options.marks else panic("Options has one or the other")
  written = Ascent(parse_line(marks), parse_basket(options.basket))
  if options.rescue { :rescued(Rescue(written, options.from else 0)) } else { :as_written(written) }
}

fn save(ascent: Ascent, title: Str, added: Set<Int>, folder: Path) -> pair.Outcome {
  // Both files are made from the one score of this ascent.
  claim before card.draw(drawn, shown, _, _) { drawn == ascent and shown == score.cues(ascent) }
  claim before sound.write(heard, _) { heard == score.cues(ascent) }

  cues = score.cues(ascent)
  pair.save(folder, card.draw(ascent, cues, title, added), add => sound.write(cues, add))
}

fn main() -> u8 {
  options = read_options() catch e { return cli.report(e) }
  performance = perform(options) catch e { return io.report(2, "lunch: {e}") }
  folder: Path = options.out?.path() else "ascent"
  title = options.example?.title else "Your Ascent"
  outcome = save(performance.played(), title, performance.added_ticks(), folder)
  for problem in outcome.problems { Log.line("lunch: {problem}") }
  if outcome.signal is some(signal) {
    Signals.exit_with_signal(signal)  // This returns, and takes effect when main does.
    return 1
  }

  if not outcome.is_saved { return 1 }
  Console.print(report.write(performance))
  Console.print("Saved card.svg and sound.wav in {folder}.")
  0
}
