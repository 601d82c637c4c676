import cli
import io
import ./basket { list_items, parse_basket }
import ./notation { parse_line, write_line }

// Hauls lunch up to a hermit on his pillar.
data Options {
  marks: Text,  // a line of marks: / haul, ^ heave, . hold, v slip, and a comma for a half hold
  basket: Text = "bread,dates,jar",  // what to send up, or "nothing"
}

Options is cli.Cli { marks as "MARKS", basket as "-b --basket ITEMS" }

fn run(options: Options) {
  line = parse_line(options.marks)
  packed = parse_basket(options.basket)
  Console.print("Packed: {list_items(packed.items())}.")
  Console.print(write_line(line))
}

fn main() -> u8 {
  options = cli.read<Options>("lunch") catch e { return cli.report(e) }
  run(options) catch e { return io.report(2, "lunch: {e}") }
  0
}
