import ./ascent { Ascent }
import ./basket { Basket, full_basket, parse_basket }
import ./notation { Line, parse_line }

// The number and the count of each folded panel, in an ascent that begins with these marks.
fn folds(marks: Str, packed: Basket = full_basket) -> List<(Int, Int)> {
  panels = into_panels(score.cues(Ascent(parse_line(marks + "^".repeat(20)), packed)))
  panels.filter(panel => panel.is_folded()).map(panel => (panel.first + 1, panel.count))
}

test "two or more waiting bars fold, on the beat or off it" {
  expect folds(".... ....") == [(1, 2)]
  expect folds("^... .... .... ....") == [(2, 3)]
  expect folds("^,... .... ....") == [(2, 2)]
  expect folds(".... .... /... .... .... ....") == [(1, 2), (4, 3)]
}

test "a lone waiting bar doesn't fold, and nor does a bar with any other mark" {
  expect folds("^^.. .... ..^^ ....") == []
  expect folds(",,,,,,,, ,,,,,,,,") == []
  expect folds(",,... ,,... ,,...") == []
  expect folds("v... v... vvvv vvvv") == []
  expect folds(".... ,.... ....") == []
}

test "a wait in a swing of three beats folds only if there's nothing to knock" {
  marks = "^^^^ ^^.. .... .... .... ...."
  expect folds(marks, parse_basket(each("bread", "dates", "jar"))) == []
  expect folds(marks, parse_basket("nothing")) == [(3, 4)]
}

test "a wait's first bar stands alone if it still has the old pace's knocks" {
  expect folds("^^^^ ^^^/ //^/ .... .... ....") == [(5, 2)]
}

test "a change of pace doesn't split a wait whose knocks stay on the same beats" {
  marks = "^^^^ ^... .... ...v .... .... ...."
  expect folds(marks, parse_basket("bread")) == [(5, 3)]
  expect folds(marks) == [(6, 2)]
}

// A plain model, which gives each panel's first bar and count.
fn plain_panels(ascent: Ascent) -> List<(Int, Int)> {
  var marks = List.filled_by(ascent.bar_count() + 1, _ => Text()), knocks = Set<(Int, Item)>()
  for step in ascent.steps { marks[step.tick / 8].push_char(step.mark.sign) }
  for cue in score.cues(ascent) {
    if cue.event is :knock(knock) { knocks.add((cue.pulse, knock.item)) }
  }

  var panels = List<(Int, Int)>()
  for bar in 0..marks.size {
    var is_repeat = bar > 0 and marks[bar - 1] == "...." and marks[bar] == "...."
    for pulse in 32 * bar..32 * bar + 32 {
      if Item.all.any(item => knocks.has((pulse, item)) != knocks.has((pulse - 32, item))) {
        is_repeat = false
      }
    }

    if is_repeat { panels[panels.size - 1].1 += 1 } else { panels.push((bar, 1)) }
  }

  panels
}

fn expect_plain_panels(ascent: Ascent) {
  cues = score.cues(ascent)
  panels = into_panels(cues)
  expect panels.map(panel => (panel.first, panel.count)) == plain_panels(ascent)
  for panel in panels {
    expect panel.cues == cues.filter(cue => cue.pulse / 32 == panel.first)
  }
}

test "any line that ends in a wait folds as a plain model does" (line: Line, packed: Basket) {
  expect_plain_panels(Ascent(line + parse_line(".".repeat(13)), packed) catch _ { return })
}

test "a wait at every height, begun on every half beat, folds as a plain model does" {
  approach = ",".repeat(each(0..8)) + "/".repeat(each(0..40)) + each("", "v")
  expect_plain_panels(Ascent(parse_line(approach + ".".repeat(16) + "^".repeat(20)), full_basket))
}
