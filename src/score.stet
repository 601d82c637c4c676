// Lists everything that happens in the piece, and when. The card and the sound are both made from
// this one list, and neither works out a time for itself, so they can't disagree.
import ./ascent { Ascent, Step, ticks_per_bar }
import ./basket { Item }
import ./rope { Rope }

// A pulse is the finest unit of time. There are eight to a beat, and so eight to the quickest
// swing.
pub const pulses_per_tick = 4
pub const pulses_per_beat = 2 * pulses_per_tick
pub const pulses_per_bar = ticks_per_bar * pulses_per_tick

// Each swing is cut into eight slots, and an item knocks on each x. Bread and dates are the low and
// high strokes of maqsum, a Levantine drum rhythm, and the jar rings in the gaps that they leave.
pub table pattern(item: Item) -> Str {
  :bread => "x...x..."
  :dates => ".x.x..x."
  :jar   => "..x....x"
}

// `swing` is the rope's. Even at 0, a hanging basket sways enough to knock softly.
pub data Knock { item: Item, slot: Int, swing: Int }

pub type Event = mark(Step) | knock(Knock) | spill(Item) | thanks
pub data Cue { pulse: Int, event: Event }

// An item knocks only if it was packed, and only before the pull that spills it.
spec fn may_sound(ascent: Ascent, cue: Cue) -> Bool {
  :knock(knock) = cue.event else return true
  ascent.packed.has(knock.item)
    and if ascent.blame(knock.item) is some(at) {
      cue.pulse < ascent.steps[at].tick * pulses_per_tick
    }
}

// Returns the cues in order. The ascent's bars are followed by a closing one, for the hermit.
pub fn cues(ascent: Ascent) -> List<Cue> {
  claim every cue in result { may_sound(ascent, cue) }

  // A spill comes at the very moment of the pull to blame.
  claim every cue in result {
    if cue.event is :spill(item) {
      ascent.blame(item) is some(at) and cue.pulse == ascent.steps[at].tick * pulses_per_tick
    }
  }

  marks = ascent.steps.map(step => Cue { pulse: step.tick * pulses_per_tick, event: :mark(step) })
  spills = ascent.spills()
    .map(spill => Cue { pulse: spill.step.tick * pulses_per_tick, event: :spill(spill.item) })
  (marks + spills + knocks(ascent) + closing_bar(ascent)).sorted_by(cue => cue.pulse)
}

fn knocks(ascent: Ascent) -> List<Cue> {
  claim every cue in result { cue.event is :knock(_) and may_sound(ascent, cue) }

  var found = List<Cue>()
  for item in ascent.packed.items() {
    for step in ascent.steps[..ascent.blame(item) else ascent.steps.size] {
      // The basket is quiet on the ground, and in the hermit's hands.
      if step.after.height == 0 or step.has_arrived() { continue }
      found += knocks_in_tick(item, step.after, step.tick)
      if step.mark.ticks == 2 {
        found += knocks_in_tick(item, step.after.after_tick(), step.tick + 1)
      }
    }
  }

  found
}

fn knocks_in_tick(item: Item, rope: Rope, tick: Int) -> List<Cue> {
  claim every cue in result {
    cue.event is :knock(knock) and knock.item == item and cue.pulse < (tick + 1) * pulses_per_tick
  }

  var found = List<Cue>()
  for offset in 0..pulses_per_tick {
    into_swing = rope.phase * pulses_per_tick + offset
    slot = into_swing / rope.pace.beats
    if into_swing % rope.pace.beats == 0 and pattern(item)[slot] == 'x' {
      knock = Knock { item, slot, swing: rope.swing }
      found.push(Cue { pulse: tick * pulses_per_tick + offset, event: :knock(knock) })
    }
  }

  found
}

// The hermit sets down the bread, the dates and the jar, each on its own beat, and gives thanks on
// the fourth. What didn't arrive leaves a rest.
fn closing_bar(ascent: Ascent) -> List<Cue> {
  start = ascent.bar_count() * pulses_per_bar
  set_down = ascent.arrived().items().map(item => Cue {
    pulse: start + Int(item) * pulses_per_beat,
    event: :knock(Knock { item, slot: 0, swing: 0 }),
  })

  set_down + [Cue { pulse: start + 3 * pulses_per_beat, event: :thanks }]
}
