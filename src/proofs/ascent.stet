// Why `climb` is right to give up on a line.
part of ascent

// A round that begins no higher than the one before it stays no higher, mark for mark.
proof fn stays_no_higher(line: Line, start: Int, count: Int) {
  require 0 <= start <= count, height_after(line, start + line.size) <= height_after(line, start)
  claim height_after(line, count + line.size) <= height_after(line, count)

  if count > start { stays_no_higher(line, start, count - 1) }
}

// So once a round has gained nothing, the basket never gets higher than it has already been.
proof fn is_stuck(line: Line, played: Int, count: Int) {
  require played >= line.size, height_after(line, played) <= height_after(line, played - line.size)
  require every earlier in 0..=played { height_after(line, earlier) < 40 }
  claim height_after(line, count) < 40

  if count > played {
    is_stuck(line, played, count - line.size)
    stays_no_higher(line, played - line.size, count - line.size)
  }
}
