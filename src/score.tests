import ./basket { Basket, full_basket }
import ./notation { Line, parse_line }

fn knock_pulses(score: [Cue], item: Item) -> List<Int> {
  score.filter(cue => cue.event is :knock(knock) and knock.item == item).map(cue => cue.pulse)
}

fn steady_hauling() -> List<Cue> { cues(Ascent(parse_line("/"), full_basket)) }

test "each item has its own pattern" {
  first_bar = steady_hauling().filter(cue => cue.pulse < pulses_per_bar)
  expect knock_pulses(first_bar, :bread) == [0, 16]
  expect knock_pulses(first_bar, :dates) == [4, 12, 24]
  expect knock_pulses(first_bar, :jar) == [8, 28]
}

test "the knocks come quicker as the basket rises" {
  pulses = knock_pulses(steady_hauling(), :bread)
  var gaps = List.filled_by(pulses.size - 2, at => pulses[at + 1] - pulses[at])
  gaps.dedup()
  expect gaps == [16, 12, 8, 4]
}

test "the basket is quiet until it leaves the ground" {
  score = cues(Ascent(parse_line("...." + "/".repeat(40)), full_basket))
  expect score.all(cue => cue.pulse >= pulses_per_bar or cue.event is :mark(_))
}

test "an item knocks until it spills, and never after" (line: Line, packed: Basket, item: Item) {
  ascent = Ascent(line, packed) catch _ { return }
  score = cues(ascent)
  heard = knock_pulses(score, item)
  spilled = score.filter(cue => cue.event == :spill(item)).map(cue => cue.pulse)
  if not packed.has(item) {
    expect heard.is_empty() and spilled.is_empty()
  } else if ascent.blame(item) is some(index) {
    expect spilled == [ascent.steps[index].tick * 4]
    expect not heard.is_empty() and heard.all(pulse => pulse < spilled[0])
  } else {
    expect spilled.is_empty()
    expect heard.count(pulse => pulse >= ascent.bar_count() * 32) == 1
  }
}

test "every mark is played in order, and the thanks come last" (line: Line, packed: Basket) {
  score = cues(Ascent(line, packed) catch _ { return })
  var count = 0, pulse = 0
  for cue in score {
    :mark(step) = cue.event else continue
    expect step.mark == line[count % line.size] and cue.pulse == pulse
    count += 1
    pulse += if step.mark == :half_hold { 4 } else { 8 }
  }

  expect score.map(cue => cue.pulse).is_sorted()
  expect score.last()?.event == :thanks
}

// A plain model of one item's knocks on the way up, as README.md describes them. It lays out a
// whole swing at a time, and returns each knock's pulse and slot.
fn model_knocks(line: Line, rhythm: Str) -> List<(Int, Int)> {
  var heights = List<Int>(), height = 0  // The height at each pulse, until the basket arrives.
  for count in 0..41 * line.size {
    sign = line[count % line.size].sign
    if sign == 'v' { height = max(height - 1, 0) }
    if sign == '/' { height += 1 }
    if sign == '^' { height += 2 }
    if height >= 40 { break }
    heights.grow_by(if sign == ',' { 4 } else { 8 }, height)
  }

  var found = List<(Int, Int)>(), began = 0
  while began < heights.size {
    beats = if began == 0 { 4 } else { 4 - heights[began - 1] / 10 }
    for slot, stroke in rhythm.bytes {
      pulse = began + slot * beats
      if stroke == 'x' and pulse < heights.size and heights[pulse] > 0 { found.push((pulse, slot)) }
    }

    began += 8 * beats
  }

  found
}

fn expect_knocks_of_model(ascent: Ascent) {
  score = cues(ascent).filter(cue => cue.pulse < 32 * ascent.bar_count())
  for (item, rhythm) in [(Item.bread, "x...x..."), (:dates, ".x.x..x."), (:jar, "..x....x")] {
    spill = ascent.blame(item).map(index => 4 * ascent.steps[index].tick)
    due = model_knocks(ascent.line, rhythm)
      .filter(((pulse, _)) => ascent.packed.has(item) and not (spill is some(end) and pulse >= end))
    heard = score.filter_map(cue => {
      :knock(knock) = cue.event else return none
      if knock.item == item { (cue.pulse, knock.slot) } else { none }
    })

    expect heard == due
  }
}

test "the knocks agree with a plain model" (line: Line, packed: Basket) {
  expect_knocks_of_model(Ascent(line, packed) catch _ { return })
}

test "a long ascent knocks all the way up, and not while it's back on the ground" {
  marks = each("/,", "/,".repeat(12) + "v".repeat(14) + "^,".repeat(20), "/" + ".".repeat(100))
  expect_knocks_of_model(Ascent(parse_line(marks), full_basket))
}

test "each knock carries the swing that the latest mark left" (line: Line) {
  var swing = 0
  for cue in cues(Ascent(line, full_basket) catch _ { return }) {
    if cue.event is :mark(step) {
      swing = if step.has_arrived() { 0 } else { step.after.swing }
    }

    if cue.event is :knock(knock) { expect knock.swing == swing }
  }
}
