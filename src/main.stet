import cli
import io
import ./ascent { Ascent }
import ./basket { parse_basket }
import ./examples { Example }
import ./notation { parse_line }
import ./words

// Hauls lunch up to a hermit on his pillar.
data Options {
  marks: Text?,  // a line of marks: / haul, ^ heave, . hold, v slip, and a comma for a half hold
  basket: Text = "bread,dates,jar",  // what to send up, or "nothing"
  example: Example?,  // play a piece that comes with the program
} where (marks is none) != (example is none), "give either a line of marks or an --example"

Options is cli.Cli {
  marks as "MARKS", basket as "-b --basket ITEMS", example as "-e --example"
}

fn run(options: Options) {
  marks = options.example?.marks else options.marks else panic("Options has one or the other")
  ascent = Ascent(parse_line(marks), parse_basket(options.basket))
  Console.print(words.report(ascent))
}

fn main() -> u8 {
  options = cli.read<Options>("lunch") catch e { return cli.report(e) }
  run(options) catch e { return io.report(2, "lunch: {e}") }
  0
}
