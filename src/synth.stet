// The few tools that every timbre is made with. Times are in seconds, and pitches in hertz.
import math { tau }
import ./wav

const rate = F64(wav.frames_per_second)

// A short sound, in one channel.
pub type Clip { pub readonly samples: List<F64> }

// A sudden push, which sets a resonance ringing.
pub data Tap { at: F64, strength: F64 }

// A pitch at which a thing rings. It fades by a factor of e in each `decay`.
pub data Resonance { pitch: F64, decay: F64, gain: F64 }

fn frames(seconds: F64) -> Int {
  (seconds * rate).round().to_int() else panic("a time is finite")
}

pub fn Clip.new(seconds: F64) -> Clip { Clip { samples: List.filled(frames(seconds), 0.0) } }

// Adds the sound of a body with these resonances being tapped.
pub fn Clip.ring(edit self, taps: [Tap], body: [Resonance]) {
  var pushes = List.filled(@samples.size, 0.0)
  for tap in taps { pushes[frames(tap.at)] += tap.strength }
  first = taps.map(tap => tap.at).min() else return
  last = taps.map(tap => tap.at).max() else return
  for resonance in body {
    // This is a two-pole filter, whose answer to a tap is a sine wave that dies away.
    angle = tau * resonance.pitch / rate
    fade = (-1.0 / (resonance.decay * rate)).exp()
    (feedback, damping, input) =
      (2.0 * fade * angle.cos(), fade * fade, resonance.gain * angle.sin())
    inaudible = frames(last + 10.0 * resonance.decay)
    var now = 0.0, before = 0.0
    for at in frames(first)..min(inaudible, @samples.size) {
      (now, before) = (feedback * now - damping * before + input * pushes[at], now)
      @samples[at] += now
    }
  }
}

// Adds a held tone. `pitch` and `level` are given how far through it is, from 0 to 1.
pub fn Clip.tone(
  edit self,
  start: F64,
  seconds: F64,
  harmonics: [F64],
  pitch: fn(F64) -> F64,
  level: fn(F64) -> F64,
) {
  (first, count) = (frames(start), frames(seconds))
  var angle = 0.0
  for at in 0..count {
    progress = F64(at) / F64(count)
    angle = (angle + tau * pitch(progress) / rate).floor_mod(tau)
    var sum = 0.0
    for index, gain in harmonics { sum += gain * (F64(index + 1) * angle).sin() }
    @samples[first + at] += sum * level(progress)
  }
}

// Fades the clip's last tenth, so that it doesn't end with a click.
pub fn Clip.faded(take self) -> Clip {
  count = @samples.size / 10
  for left in 0..count { @samples[@samples.size - 1 - left] *= F64(left) / F64(count) }
  self
}
