// What each thing sounds like. Every clip begins at once, so that it's heard on its own beat. The
// random numbers only roughen a timbre, and come from the caller's fixed seed.
import random { Rng }
import ./rope { Height, pillar_cubits }
import ./synth { Clip, Resonance, Tap }

const tonic = 110.0

// The rope's note, in semitones above the tonic. It climbs three octaves of the Dorian mode.
pub fn rope_note(height: Height) -> Int {
  degree = height * 21 / pillar_cubits
  12 * (degree / 7) + [0, 2, 3, 5, 7, 9, 10][degree % 7]
}

// The note never falls as the rope shortens, and any heave raises it.
claim every low: Height, high: Height {
  if low <= high { rope_note(low) <= rope_note(high) }
    and if low + 2 <= high { rope_note(low) < rope_note(high) }
}

fn pitch_of(semitones: Int) -> F64 { tonic * (F64(semitones) / 12.0).exp2() }

fn between(edit rng: Rng, low: F64, high: F64) -> F64 { low + (high - low) * rng.float() }

const pulley = [
  Resonance { pitch: 730.0, decay: 0.004, gain: 0.13 },
  Resonance { pitch: 1370.0, decay: 0.003, gain: 0.12 },
  Resonance { pitch: 2650.0, decay: 0.002, gain: 0.07 },
]

// A creak is a run of small jerks, as the rope sticks and gives, quicker and quicker. Each falls on
// a whole cycle of the note, so that it feeds the note and can't cancel it.
fn creak(edit clip: Clip, edit rng: Rng, pitch: F64, seconds: F64, strength: F64) {
  var jerks: List<Tap> = [Tap { at: 0.0, strength }], time = 0.035
  while time < seconds {
    progress = time / seconds
    jerks.push(Tap {
      at: (time * pitch).round() / pitch,
      strength: strength * between(edit rng, 0.3, 0.6) * (1.0 - 0.7 * progress),
    })

    time += between(edit rng, 0.8, 1.2) * (0.026 - 0.016 * progress)
  }

  clip.ring(jerks, pulley)
  string = [1.0, 2.0, 3.0, 4.0, 5.0].map(harmonic => Resonance {
    pitch: pitch * harmonic,
    decay: 0.11 / harmonic.sqrt(),
    gain: 0.045 / harmonic,
  })

  clip.ring(jerks, string)
  clip.ring(jerks[..1], [Resonance { pitch, decay: 0.2, gain: 0.1 }])
}

pub fn haul(edit rng: Rng, height: Height) -> Clip {
  var clip = Clip(0.66)
  creak(edit clip, edit rng, pitch_of(rope_note(height)), 0.2, 1.0)
  clip.faded()
}

// A heave groans for longer than a haul, over the note an octave below.
pub fn heave(edit rng: Rng, height: Height) -> Clip {
  var clip = Clip(0.9)
  pitch = pitch_of(rope_note(height))
  creak(edit clip, edit rng, pitch, 0.42, 1.3)
  clip.ring(
    [Tap { at: 0.0, strength: 1.0 }],
    [Resonance { pitch: pitch / 2.0, decay: 0.25, gain: 0.12 }],
  )
  clip.faded()
}

// The rope runs back through the hands with a rasp, and slides down on to its new note.
pub fn slip(edit rng: Rng, height: Height) -> Clip {
  var clip = Clip(0.6)
  pitch = pitch_of(rope_note(height))
  clip.tone(
    0.0,
    0.55,
    [0.14, 0.06, 0.04],
    progress => pitch * (1.0 + 0.5 * (-7.0 * progress).exp()),
    progress => min(progress * 100.0, 1.0) * (1.0 - progress),
  )
  rasp = List.filled_by(90, at => Tap {
    at: F64(at * at) / 20_000.0,
    strength: between(edit rng, -0.4, 0.4),
  })

  clip.ring(rasp, pulley[1..])
  clip.faded()
}
