// Mixes the score's cues into a WAV file.
import math { tau }
import random { Rng }
import ./notation { Mark }
import ./rope { widest_swing }
import ./score { Cue, Event, Knock, pulses_per_bar }
import ./synth { Clip }
import ./timbres
import ./wav { Frame }

const frames_per_pulse = 4000  // This makes 90 beats a minute.

// Passes the file to `add` a bar at a time, so that a long piece needs no more memory than a short.
pub fn write<E>(cues: [Cue], add: fn([u8]) fails E) uses nothing {
  last = cues.last() else panic("a score ends with the hermit's thanks")
  bar_count = last.pulse / pulses_per_bar + 2  // The extra bar lets the last sound end.
  frames_per_bar = pulses_per_bar * frames_per_pulse
  add(wav.header(bar_count * frames_per_bar))

  // No clip is longer than a bar, so the mix only has to hold this bar and the next.
  var mix = List.filled(2 * frames_per_bar, Frame {}), next = 0
  for bar in 0..bar_count {
    while cues.get(next) is some(cue) and cue.pulse / pulses_per_bar == bar {
      var rng = random.new(cue.pulse)
      if voice(edit rng, cue.event) is some(sounding) {
        sounding.mix_into(edit mix[cue.pulse % pulses_per_bar * frames_per_pulse..])
      }

      next += 1
    }

    finished = mix[..frames_per_bar].map(frame => Frame {
      left: soften(frame.left),
      right: soften(frame.right),
    })

    add(wav.encode(finished))
    mix.remove_range(0, frames_per_bar)
    mix.grow_by(frames_per_bar, Frame {})
  }
}

// Rounds off the peaks where a heave, a knock and a spill land together, so that they don't clip.
fn soften(sample: F64) -> F64 {
  excess = sample.abs() - 0.7
  if excess <= 0.0 { sample } else { (0.7 + 0.25 * (excess / 0.25).tanh()).copysign(sample) }
}

// `pan` runs from -1 on the left to 1 on the right.
data Voice { clip: Clip, gain: F64 = 1.0, pan: F64 = 0.0 }

fn Voice.mix_into(self, edit mix: [Frame]) {
  (left, right) = (@gain * (1.0 - @pan).sqrt(), @gain * (1.0 + @pan).sqrt())
  for at, sample in @clip.samples {
    mix[at].left += sample * left
    mix[at].right += sample * right
  }
}

spec fn is_mark(event: Event, mark: Mark, height: Int) -> Bool {
  event is :mark(step) and step.mark == mark and step.after.height == height
}

fn voice(edit rng: Rng, event: Event) -> Voice? {
  // A timbre is only used for its own event, with the height that the mark reached, or its item.
  claim before timbres.haul(_, height) { is_mark(event, :haul, height) }
  claim before timbres.heave(_, height) { is_mark(event, :heave, height) }
  claim before timbres.slip(_, height) { is_mark(event, :slip, height) }
  claim before timbres.knock(_, item, _) { event is :knock(knock) and knock.item == item }
  claim before timbres.spill(_, item) { event == :spill(item) }
  claim before timbres.amen() { event is :thanks }

  // Only a hold is silent.
  claim (result is none) == (event is :mark(step) and step.mark is :hold | :half_hold)

  match event {
    :mark(step) => match step.mark {
      :haul => Voice { clip: timbres.haul(edit rng, step.after.height) }
      :heave => Voice { clip: timbres.heave(edit rng, step.after.height) }
      :slip => Voice { clip: timbres.slip(edit rng, step.after.height) }
      :hold | :half_hold => none
    }
    :knock(knock) => knock_voice(edit rng, knock)
    :spill(item) => Voice { clip: timbres.spill(edit rng, item) }
    :thanks => Voice { clip: timbres.amen() }
  }
}

// A wider swing knocks harder, and carries the knocks further from ear to ear.
fn knock_voice(edit rng: Rng, knock: Knock) -> Voice {
  reach = (F64(knock.swing.abs()) / F64(widest_swing)).sqrt()
  side = -F64(knock.swing.sign()) * (tau * F64(knock.slot) / 8.0).cos()
  Voice {
    clip: timbres.knock(edit rng, knock.item, knock.slot < 4),
    gain: 0.65 + 0.6 * reach,
    pan: side * reach,
  }
}
