// Lists everything that happens in the piece, and when. The card and the sound are both made from
// this one list, and neither works out a time for itself, so they can't disagree.
import ./ascent { Ascent, Step, ticks_per_bar }
import ./basket { Item }
import ./rope { Rope }

// A pulse is the finest unit of time. There are eight to a beat, and so eight to the quickest
// swing.
pub const pulses_per_tick = 4
pub const pulses_per_beat = 2 * pulses_per_tick
pub const pulses_per_bar = ticks_per_bar * pulses_per_tick

// Each swing is cut into eight slots, and an item knocks on each x. Bread and dates are the low and
// high strokes of maqsum, a Levantine drum rhythm, and the jar rings in the gaps that they leave.
pub table pattern(item: Item) -> Str {
  :bread => "x...x..."
  :dates => ".x.x..x."
  :jar   => "..x....x"
}

// `swing` is the rope's. Even at 0, a hanging basket sways enough to knock softly.
pub data Knock { item: Item, slot: Int, swing: Int }

pub type Event = mark(Step) | knock(Knock) | spill(Item) | thanks
pub data Cue { pulse: Int, event: Event }

// An item knocks only if it was packed, and only before the pull that spills it.
spec fn may_sound(ascent: Ascent, cue: Cue) -> Bool {
  :knock(knock) = cue.event else return true
  ascent.packed.has(knock.item)
    and if ascent.blame(knock.item) is some(at) {
      cue.pulse < ascent.steps[at].tick * pulses_per_tick
    }
}

// Whether one of the item's x's begins `offset` pulses from now. A slot is an eighth of a swing.
spec fn is_on_pattern(item: Item, rope: Rope, offset: Int) -> Bool {
  opaque

  claim if result { 0 <= offset < 4 }

  0 <= offset < 4 and any slot in 0..8 {
    pattern(item)[slot] == 'x' and 4 * rope.phase + offset == slot * rope.pace.beats
  }
}

// While the basket hangs, an item follows its pattern for as long as the mark lasts.
spec fn is_due_during(step: Step, item: Item, pulse: Int) -> Bool {
  offset = pulse - 4 * step.tick
  0 < step.after.height < 40
    and (is_on_pattern(item, step.after, offset)
      or step.mark != :half_hold and is_on_pattern(item, step.after.after_tick(), offset - 4))
}

spec fn is_due_on_the_way(ascent: Ascent, item: Item, pulse: Int) -> Bool {
  ascent.packed.has(item) and any at in 0..(ascent.blame(item) else ascent.steps.size) {
    is_due_during(ascent.steps[at], item, pulse)
  }
}

// The closing bar follows the one in which the basket arrives.
spec fn closing_pulse(ascent: Ascent) -> Int {
  32 * (ascent.steps[ascent.steps.size - 1].tick / 8 + 1)
}

spec fn is_set_down(ascent: Ascent, item: Item, pulse: Int) -> Bool {
  beat = match item {
    :bread => 0
    :dates => 1
    :jar => 2
  }

  ascent.packed.has(item)
    and ascent.blame(item) is none
    and pulse == closing_pulse(ascent) + 8 * beat
}

spec fn knock_count(cues: [Cue], item: Item, pulse: Int) -> Int {
  cues.count(cue => cue.pulse == pulse and cue.event is :knock(knock) and knock.item == item)
}

// Returns the cues in order. The ascent's bars are followed by a closing one, for the hermit.
pub fn cues(ascent: Ascent) -> List<Cue> {
  claim every cue in result { may_sound(ascent, cue) }

  // A spill comes at the very moment of the pull to blame.
  claim every cue in result {
    if cue.event is :spill(item) {
      ascent.blame(item) is some(at) and cue.pulse == ascent.steps[at].tick * pulses_per_tick
    }
  }

  // Every knock that's due is there once, and there are no others.
  claim every item: Item, pulse: Int {
    knock_count(result, item, pulse)
      == Int(is_due_on_the_way(ascent, item, pulse) or is_set_down(ascent, item, pulse))
  }

  marks = ascent.steps.map(step => Cue { pulse: step.tick * pulses_per_tick, event: :mark(step) })
  spills = spill_cues(ascent)
  prove every item: Item, pulse: Int { knock_count(marks, item, pulse) == 0 }
  prove every item: Item, pulse: Int { knock_count(spills, item, pulse) == 0 }
  prove every item: Item, pulse: Int {
    not (is_due_on_the_way(ascent, item, pulse) and is_set_down(ascent, item, pulse))
  } by {
    knocks_end_before_closing(ascent, item, pulse)
  }

  (marks + spills + knocks(ascent) + closing_bar(ascent)).sorted_by(cue => cue.pulse)
}

proof fn knocks_end_before_closing(ascent: Ascent, item: Item, pulse: Int) {
  claim if is_due_on_the_way(ascent, item, pulse) { pulse < closing_pulse(ascent) }

  prove every step in ascent.steps {
    if step.after.height < 40 {
      step.tick + step.mark.ticks <= ascent.steps[ascent.steps.size - 1].tick
    }
  }

  prove every step in ascent.steps {
    if is_due_during(step, item, pulse) { pulse < closing_pulse(ascent) }
  }
}

fn spill_cues(ascent: Ascent) -> List<Cue> {
  claim every cue in result {
    cue.event is :spill(item)
      and ascent.blame(item) is some(at)
      and cue.pulse == ascent.steps[at].tick * pulses_per_tick
  }

  ascent.spills()
    .map(spill => Cue { pulse: spill.step.tick * pulses_per_tick, event: :spill(spill.item) })
}

fn knocks(ascent: Ascent) -> List<Cue> {
  claim every cue in result { cue.event is :knock(_) and may_sound(ascent, cue) }
  claim every item: Item, pulse: Int {
    knock_count(result, item, pulse) == Int(is_due_on_the_way(ascent, item, pulse))
  }

  var found = List<Cue>()
  for done, item in ascent.packed.items() {
    invariant every other: Item, pulse: Int {
      knock_count(found, other, pulse)
        == Int(ascent.packed.items()[..done].has(other) and is_due_on_the_way(ascent, other, pulse))
    }

    spec earlier = found
    for at, step in ascent.steps[..ascent.blame(item) else ascent.steps.size] {
      invariant every other: Item, pulse: Int {
        knock_count(found, other, pulse)
          == knock_count(earlier, other, pulse) + Int(
            other == item
              and any played in 0..at { is_due_during(ascent.steps[played], item, pulse) }
          )
      }

      // The basket is quiet on the ground, and in the hermit's hands.
      if step.after.height == 0 or step.has_arrived() { continue }
      found += knocks_in_tick(item, step.after, step.tick)
      if step.mark.ticks == 2 {
        found += knocks_in_tick(item, step.after.after_tick(), step.tick + 1)
      }
    }
  }

  found
}

fn knocks_in_tick(item: Item, rope: Rope, tick: Int) -> List<Cue> {
  claim every cue in result {
    cue.event is :knock(knock) and knock.item == item and cue.pulse < (tick + 1) * pulses_per_tick
  }

  claim every other: Item, pulse: Int {
    knock_count(result, other, pulse)
      == Int(other == item and is_on_pattern(item, rope, pulse - 4 * tick))
  }

  var found = List<Cue>()
  for offset in 0..pulses_per_tick {
    invariant every other: Item, pulse: Int {
      knock_count(found, other, pulse) == Int(
        other == item and pulse < 4 * tick + offset and is_on_pattern(item, rope, pulse - 4 * tick)
      )
    }

    into_swing = rope.phase * pulses_per_tick + offset
    slot = into_swing / rope.pace.beats
    if into_swing % rope.pace.beats == 0 and pattern(item)[slot] == 'x' {
      knock = Knock { item, slot, swing: rope.swing }
      found.push(Cue { pulse: tick * pulses_per_tick + offset, event: :knock(knock) })
    }
  }

  found
}

// The hermit sets down the bread, the dates and the jar, each on its own beat, and gives thanks on
// the fourth. What didn't arrive leaves a rest.
fn closing_bar(ascent: Ascent) -> List<Cue> {
  claim every cue in result { may_sound(ascent, cue) and cue.event is :knock(_) | :thanks }
  claim every item: Item, pulse: Int {
    knock_count(result, item, pulse) == Int(is_set_down(ascent, item, pulse))
  }

  start = ascent.bar_count() * pulses_per_bar
  set_down = ascent.arrived().items().map(item => Cue {
    pulse: start + Int(item) * pulses_per_beat,
    event: :knock(Knock { item, slot: 0, swing: 0 }),
  })

  set_down + [Cue { pulse: start + 3 * pulses_per_beat, event: :thanks }]
}
