import ./basket { full_basket }
import ./notation { parse_line }

fn play(marks: Str) -> Ascent { Ascent(parse_line(marks), full_basket) }

test "steady hauling is safe for 33 cubits, and then loses the jar and the dates" {
  ascent = play("/")
  expect ascent.steps.size == 40 and ascent.bar_count() == 10
  expect ascent.spills().map(spill => (spill.item, spill.index)) == [(Item.jar, 33), (:dates, 37)]
  expect ascent.arrived().items() == [:bread]
}

test "heaving all the way loses everything, and syncopating loses nothing" {
  expect play("^").arrived().items().is_empty()
  expect play("/,").arrived() == full_basket
}

test "a swing of exactly an item's limit doesn't spill it" {
  ascent = play("//^.".repeat(7) + "//// ,//, //////")
  expect ascent.steps.map(step => step.after.width()).max() == 20
  expect ascent.arrived() == full_basket
}

test "marks that are left over at the top aren't played" {
  expect play("^".repeat(20) + "vvv").steps.size == 20
}

test "a line that gets nowhere is refused" {
  expect play(each(".", "v", "/v", "v/", "^vv,")) fails ClimbError.never_arrives
}

test "a line that slips more than it gains can still arrive before its slips" {
  expect play("^".repeat(20) + "v".repeat(50)).steps.size == 20
}

test "an ascent may last six hours, and no longer" {
  expect play(".".repeat(32_380) + "^".repeat(20)).bar_count() == 8100
  expect play(".".repeat(32_381) + "^".repeat(20)) fails ClimbError.too_long
}

// A plain model, which follows the basket half a beat at a time, as README.md describes it. It
// returns the half beat at which each item spills, or none if the basket never arrives.
fn model_spills(line: Line) -> List<(Item, Int)>? {
  var score = List<Char>()
  for mark in line {
    score += if mark.sign == ',' { [' '] } else { [mark.sign, ' '] }
  }

  var height = 0, width = 0, is_outward = true, swing_began = 0, beats = 4
  var spills = List<(Item, Int)>()
  for tick in 0..41 * score.size {
    if tick == swing_began + 2 * beats {
      swing_began = tick
      beats = 4 - height / 10
      is_outward = not is_outward
    } else if tick == swing_began + beats {
      is_outward = not is_outward
    }

    kick = [6, 2, 1, 1][beats - 1]
    sign = score[tick % score.size]
    if sign == 'v' {
      height = max(height - 1, 0)
      width = if height == 0 { 0 } else { max(width - kick, 0) }
    } else if sign is '/' | '^' {
      height += if sign == '/' { 1 } else { 2 }
      tug = if sign == '/' { kick } else { 3 * kick }
      if is_outward {
        width = min(width + tug, 75)
      } else {
        is_outward = tug > width
        width = (width - tug).abs()
      }
    }

    for (item, limit) in [(Item.jar, 20), (:dates, 40), (:bread, 65)] {
      if width > limit and not spills.any(spill => spill.0 == item) { spills.push((item, tick)) }
    }

    if height >= 40 { return spills }
  }

  none
}

test "the spills agree with a plain model" (line: Line, packed: Basket) {
  if model_spills(line) is some(spills) {
    expect Ascent(line, packed).spills().map(spill => (spill.item, spill.step.tick))
      == spills.filter(spill => packed.has(spill.0))
  } else {
    expect Ascent(line, packed) fails ClimbError.never_arrives
  }
}
