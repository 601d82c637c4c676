// What the score of an ascent has to hold. Only claims use these. They count time for themselves: a
// tick is 4 pulses, a beat is 8 and a bar is 32.
part of score

// An item knocks only if it was packed, and only before the pull that spills it.
spec fn may_sound(ascent: Ascent, cue: Cue) -> Bool {
  :knock(knock) = cue.event else return true
  ascent.packed.has(knock.item)
    and if ascent.blame(knock.item) is some(at) {
      cue.pulse < ascent.steps[at].tick * pulses_per_tick
    }
}

// Whether one of the item's x's begins `offset` pulses from now. A slot is an eighth of a swing.
spec fn is_on_pattern(item: Item, rope: Rope, offset: Int) -> Bool {
  opaque

  claim if result { 0 <= offset < 4 }

  0 <= offset < 4 and any slot in 0..8 {
    pattern(item)[slot] == 'x' and 4 * rope.phase + offset == slot * rope.pace.beats
  }
}

// While the basket hangs, an item follows its pattern for as long as the mark lasts.
spec fn is_due_during(step: Step, item: Item, pulse: Int) -> Bool {
  offset = pulse - 4 * step.tick
  0 < step.after.height < 40
    and (is_on_pattern(item, step.after, offset)
      or step.mark != :half_hold and is_on_pattern(item, step.after.after_tick(), offset - 4))
}

spec fn is_due_on_the_way(ascent: Ascent, item: Item, pulse: Int) -> Bool {
  ascent.packed.has(item) and any at in 0..(ascent.blame(item) else ascent.steps.size) {
    is_due_during(ascent.steps[at], item, pulse)
  }
}

// The closing bar follows the one in which the basket arrives.
spec fn closing_pulse(ascent: Ascent) -> Int {
  32 * (ascent.steps[ascent.steps.size - 1].tick / 8 + 1)
}

spec fn is_set_down(ascent: Ascent, item: Item, pulse: Int) -> Bool {
  beat = match item {
    :bread => 0
    :dates => 1
    :jar => 2
  }

  ascent.packed.has(item)
    and ascent.blame(item) is none
    and pulse == closing_pulse(ascent) + 8 * beat
}

spec fn knock_count(cues: [Cue], item: Item, pulse: Int) -> Int {
  cues.count(cue => cue.pulse == pulse and cue.event is :knock(knock) and knock.item == item)
}

spec fn spill_count(cues: [Cue], item: Item) -> Int { cues.count(cue => cue.event == :spill(item)) }

// Every knock that's due is there once, and there are no others.
spec fn has_the_knocks(ascent: Ascent, cues: [Cue]) -> Bool {
  every item: Item, pulse: Int {
    knock_count(cues, item, pulse)
      == Int(is_due_on_the_way(ascent, item, pulse) or is_set_down(ascent, item, pulse))
  }
}

// Each spill is there once, at the very moment of the pull to blame, and there are no others.
spec fn has_the_spills(ascent: Ascent, cues: [Cue]) -> Bool {
  (every item: Item {
    spill_count(cues, item) == Int(ascent.blame(item) is not none)
  })
    and every cue in cues {
      if cue.event is :spill(item) {
        ascent.blame(item) is some(at) and cue.pulse == 4 * ascent.steps[at].tick
      }
    }
}

// Each mark that was played is there at its own moment, and there are no others.
spec fn has_the_marks(ascent: Ascent, cues: [Cue]) -> Bool {
  cues.count(cue => cue.event is :mark(_)) == ascent.steps.size and every step in ascent.steps {
    any cue in cues { cue.event == :mark(step) and cue.pulse == 4 * step.tick }
  }
}

// The hermit gives thanks once, on the closing bar's fourth beat, and all else comes before that.
spec fn has_the_thanks(ascent: Ascent, cues: [Cue]) -> Bool {
  last_beat = closing_pulse(ascent) + 24
  cues.count(cue => cue.event is :thanks) == 1 and every cue in cues {
    if cue.event is :thanks { cue.pulse == last_beat } else { cue.pulse < last_beat }
  }
}
