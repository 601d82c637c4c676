// The marks that a rhythm is written in.
import system

// `ticks` is a mark's length in half beats, `lift` is in cubits, and `force` is in hauls.
pub table Mark | sign: Char | title: Str  | ticks: Int | lift: Int | force: Int {
  haul         | '/'        | "haul"      | 2          | 1         | 1
  heave        | '^'        | "heave"     | 2          | 2         | 3
  hold         | '.'        | "hold"      | 2          | 0         | 0
  half_hold    | ','        | "half hold" | 1          | 0         | 0
  slip         | 'v'        | "slip"      | 2          | -1        | 0
}

pub fn Mark.is_pull(self) -> Bool { self is :haul | :heave }

pub type Line = List<Mark> where it.size > 0

// A position counts characters from 1.
pub type LineError = empty | unknown_sign(position: Int, sign: Char)

pub LineError is Shown {
  fn text(self) -> LogLine {
    key = Mark.all.map(mark => "{mark.sign} {mark.title}").join("  ")
    problem = match self {
      :empty => "the line has no marks"
      :unknown_sign(position, sign) => "character {position} ({sign}) isn't a mark"
    }

    system.unquoted_line("{problem}. The marks are:  {key}")
  }
}

spec fn signs_in(written: [Char]) -> [Char] {
  written.filter(sign => not sign.is_space() and sign != '|')
}

// Spaces and bar lines are for the writer's eye, and take no time.
pub fn parse_line(text: Str) -> Line {
  // No mark is dropped, added or taken for another.
  claim if succeeds { result.map(mark => mark.sign) == signs_in(text.char_list()) }

  // A line is refused only if it has no marks, or has something else in it.
  claim fails
    == (signs_in(text.char_list()).is_empty()
      or any sign in signs_in(text.char_list()) { sign is not '/' | '^' | '.' | ',' | 'v' })

  var marks = List<Mark>()
  for index, sign in text.char_list() {
    invariant marks.map(mark => mark.sign) == signs_in(text.char_list()[..index])

    if sign.is_space() or sign == '|' { continue }
    position = Mark.all.find_where(mark => mark.sign == sign)
      else fail LineError.unknown_sign(index + 1, sign)
    marks.push(Mark.all[position])
  }

  if marks.is_empty() { fail LineError.empty }
  marks
}

pub fn write_line(marks: [Mark]) -> Text { marks.map(mark => "{mark.sign}").join(" ") }
