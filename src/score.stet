// Lists everything that happens in the piece, and when. The card and the sound are both made from
// this one list, and neither works out a time for itself, so they can't disagree.
part score_rules, proofs/score

import ./ascent { Ascent, Step, ticks_per_bar }
import ./basket { Item }
import ./rope { Rope }

// A pulse is the finest unit of time. There are eight to a beat, and so eight to the quickest
// swing.
pub const pulses_per_tick = 4
pub const pulses_per_beat = 2 * pulses_per_tick
pub const pulses_per_bar = ticks_per_bar * pulses_per_tick

// Each swing is cut into eight slots, and an item knocks on each x. Bread and dates are the low and
// high strokes of maqsum, a Levantine drum rhythm, and the jar rings in the gaps that they leave.
pub table pattern(item: Item) -> Str {
  :bread => "x...x..."
  :dates => ".x.x..x."
  :jar   => "..x....x"
}

// `swing` is the rope's. Even at 0, a hanging basket sways enough to knock softly.
pub data Knock { item: Item, slot: Int, swing: Int }

pub type Event = mark(Step) | knock(Knock) | spill(Item) | thanks
pub data Cue { pulse: Int, event: Event }

// Returns the cues in order. The ascent's bars are followed by a closing one, for the hermit.
pub fn cues(ascent: Ascent) -> List<Cue> uses nothing {
  claim every cue in result { may_sound(ascent, cue) }
  claim has_the_marks(ascent, result)
  claim has_the_spills(ascent, result)
  claim has_the_knocks(ascent, result)
  claim has_the_thanks(ascent, result)

  // The card and the sound each read the score once, from start to end.
  claim every at in 1..result.size { result[at - 1].pulse <= result[at].pulse }

  (marks, spills) = (mark_cues(ascent), spill_cues(ascent))
  (on_the_way, closing) = (knocks(ascent), closing_bar(ascent))
  proof parts_make_a_whole(ascent, marks, spills, on_the_way, closing)
  spec unsorted = marks + spills + on_the_way + closing
  sorted = (marks + spills + on_the_way + closing).sorted_by(cue => cue.pulse)
  proof order_is_ignored(ascent, unsorted, sorted)
  sorted
}

fn mark_cues(ascent: Ascent) -> List<Cue> {
  claim has_the_marks(ascent, result)
  claim every cue in result { cue.event is :mark(_) and cue.pulse < closing_pulse(ascent) }

  ascent.steps.map(step => Cue { pulse: step.tick * pulses_per_tick, event: :mark(step) })
}

fn spill_cues(ascent: Ascent) -> List<Cue> {
  claim has_the_spills(ascent, result)
  claim every cue in result { cue.event is :spill(_) and cue.pulse < closing_pulse(ascent) }

  ascent.spills()
    .map(spill => Cue { pulse: spill.step.tick * pulses_per_tick, event: :spill(spill.item) })
}

fn knocks(ascent: Ascent) -> List<Cue> {
  claim every cue in result { cue.event is :knock(_) and may_sound(ascent, cue) }
  claim every cue in result { cue.pulse < closing_pulse(ascent) }
  claim every item: Item, pulse: Int {
    knock_count(result, item, pulse) == Int(is_due_on_the_way(ascent, item, pulse))
  }

  var found = List<Cue>()
  for done, item in ascent.packed.items() {
    // The prover can find this in each loop by itself, but only after a long search.
    invariant every cue in found {
      cue.event is :knock(_) and may_sound(ascent, cue) and cue.pulse < closing_pulse(ascent)
    }

    invariant every other: Item, pulse: Int {
      knock_count(found, other, pulse)
        == Int(ascent.packed.items()[..done].has(other) and is_due_on_the_way(ascent, other, pulse))
    }

    spec earlier = found
    for at, step in ascent.steps[..ascent.blame(item) else ascent.steps.size] {
      // As above.
      invariant every cue in found {
        cue.event is :knock(_) and may_sound(ascent, cue) and cue.pulse < closing_pulse(ascent)
      }

      invariant every other: Item, pulse: Int {
        knock_count(found, other, pulse)
          == knock_count(earlier, other, pulse) + Int(
            other == item
              and any played in 0..at { is_due_during(ascent.steps[played], item, pulse) }
          )
      }

      // The basket is quiet on the ground, and in the hermit's hands.
      if step.after.height == 0 or step.has_arrived() { continue }
      found += knocks_in_tick(item, step.after, step.tick)
      if step.mark.ticks == 2 {
        found += knocks_in_tick(item, step.after.after_tick(), step.tick + 1)
      }
    }
  }

  found
}

fn knocks_in_tick(item: Item, rope: Rope, tick: Int) -> List<Cue> {
  claim every cue in result {
    cue.event is :knock(knock) and knock.item == item and cue.pulse < (tick + 1) * pulses_per_tick
  }

  claim every other: Item, pulse: Int {
    knock_count(result, other, pulse)
      == Int(other == item and is_on_pattern(item, rope, pulse - 4 * tick))
  }

  var found = List<Cue>()
  for offset in 0..pulses_per_tick {
    invariant every other: Item, pulse: Int {
      knock_count(found, other, pulse) == Int(
        other == item and pulse < 4 * tick + offset and is_on_pattern(item, rope, pulse - 4 * tick)
      )
    }

    into_swing = rope.phase * pulses_per_tick + offset
    slot = into_swing / rope.pace.beats
    if into_swing % rope.pace.beats == 0 and pattern(item)[slot] == 'x' {
      knock = Knock { item, slot, swing: rope.swing }
      found.push(Cue { pulse: tick * pulses_per_tick + offset, event: :knock(knock) })
    }
  }

  found
}

// The hermit sets down the bread, the dates and the jar, each on its own beat, and gives thanks on
// the fourth. What didn't arrive leaves a rest.
fn closing_bar(ascent: Ascent) -> List<Cue> {
  claim every cue in result { may_sound(ascent, cue) and cue.event is :knock(_) | :thanks }
  claim every item: Item, pulse: Int {
    knock_count(result, item, pulse) == Int(is_set_down(ascent, item, pulse))
  }

  claim has_the_thanks(ascent, result)

  start = ascent.bar_count() * pulses_per_bar
  set_down = ascent.arrived().items().map(item => Cue {
    pulse: start + Int(item) * pulses_per_beat,
    event: :knock(Knock { item, slot: 0, swing: 0 }),
  })

  set_down + [Cue { pulse: start + 3 * pulses_per_beat, event: :thanks }]
}
