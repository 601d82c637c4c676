import cli
import io
import ./ascent { Ascent }
import ./basket { parse_basket }
import ./notation { parse_line }
import ./words

// Hauls lunch up to a hermit on his pillar.
data Options {
  marks: Text,  // a line of marks: / haul, ^ heave, . hold, v slip, and a comma for a half hold
  basket: Text = "bread,dates,jar",  // what to send up, or "nothing"
}

Options is cli.Cli { marks as "MARKS", basket as "-b --basket ITEMS" }

fn run(options: Options) {
  ascent = Ascent(parse_line(options.marks), parse_basket(options.basket))
  Console.print(words.report(ascent))
}

fn main() -> u8 {
  options = cli.read<Options>("lunch") catch e { return cli.report(e) }
  run(options) catch e { return io.report(2, "lunch: {e}") }
  0
}
