expect parse_line("/^ .,|\nv") == [:haul, :heave, :hold, :half_hold, :slip]
expect parse_line("") fails :empty
expect parse_line(" | ") fails :empty
expect parse_line("/ é/") fails :unknown_sign(3, 'é')

test "a line that's written out reads back the same" (line: Line) {
  expect parse_line(write_line(line)) == line
}
