import ./basket { Basket, full_basket }
import ./notation { Line, parse_line }

fn knock_pulses(score: [Cue], item: Item) -> List<Int> {
  score.filter(cue => cue.event is :knock(knock) and knock.item == item).map(cue => cue.pulse)
}

fn steady_hauling() -> List<Cue> { cues(Ascent(parse_line("/"), full_basket)) }

test "each item has its own pattern" {
  first_bar = steady_hauling().filter(cue => cue.pulse < pulses_per_bar)
  expect knock_pulses(first_bar, :bread) == [0, 16]
  expect knock_pulses(first_bar, :dates) == [4, 12, 24]
  expect knock_pulses(first_bar, :jar) == [8, 28]
}

test "the knocks come quicker as the basket rises" {
  pulses = knock_pulses(steady_hauling(), :bread)
  var gaps = List.filled_by(pulses.size - 2, at => pulses[at + 1] - pulses[at])
  gaps.dedup()
  expect gaps == [16, 12, 8, 4]
}

test "the basket is quiet until it leaves the ground" {
  score = cues(Ascent(parse_line("...." + "/".repeat(40)), full_basket))
  expect score.all(cue => cue.pulse >= pulses_per_bar or cue.event is :mark(_))
}

test "an item knocks until it spills, and never after" (line: Line, packed: Basket, item: Item) {
  ascent = Ascent(line, packed) catch _ { return }
  score = cues(ascent)
  heard = knock_pulses(score, item)
  spilled = score.filter(cue => cue.event == :spill(item)).map(cue => cue.pulse)
  if not packed.has(item) {
    expect heard.is_empty() and spilled.is_empty()
  } else if ascent.blame(item) is some(index) {
    expect spilled == [ascent.steps[index].tick * 4]
    expect not heard.is_empty() and heard.all(pulse => pulse < spilled[0])
  } else {
    expect spilled.is_empty()
    expect heard.count(pulse => pulse >= ascent.bar_count() * 32) == 1
  }
}

test "every mark is played in order, and the thanks come last" (line: Line, packed: Basket) {
  score = cues(Ascent(line, packed) catch _ { return })
  var count = 0, pulse = 0
  for cue in score {
    :mark(step) = cue.event else continue
    expect step.mark == line[count % line.size] and cue.pulse == pulse
    count += 1
    pulse += if step.mark == :half_hold { 4 } else { 8 }
  }

  expect score.map(cue => cue.pulse).is_sorted()
  expect score.last()?.event == :thanks
}
