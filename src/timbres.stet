// What each thing sounds like. Every clip begins at once, so that it's heard on its own beat. The
// random numbers only roughen a timbre, and come from the caller's fixed seed.
import math { tau }
import random { Rng }
import ./basket { Item }
import ./rope { Height, pillar_cubits }
import ./synth { Clip, Resonance, Tap }

const tonic = 110.0

// The rope's note, in semitones above the tonic. It climbs three octaves of the Dorian mode.
pub fn rope_note(height: Height) -> Int {
  degree = height * 21 / pillar_cubits
  12 * (degree / 7) + [0, 2, 3, 5, 7, 9, 10][degree % 7]
}

// The note never falls as the rope shortens, and any heave raises it.
claim every low: Height, high: Height {
  if low <= high { rope_note(low) <= rope_note(high) }
    and if low + 2 <= high { rope_note(low) < rope_note(high) }
}

fn pitch_of(semitones: Int) -> F64 { tonic * (F64(semitones) / 12.0).exp2() }

fn between(edit rng: Rng, low: F64, high: F64) -> F64 { low + (high - low) * rng.float() }

const pulley = [
  Resonance { pitch: 730.0, decay: 0.004, gain: 0.13 },
  Resonance { pitch: 1370.0, decay: 0.003, gain: 0.12 },
  Resonance { pitch: 2650.0, decay: 0.002, gain: 0.07 },
]

// A creak is a run of small jerks, as the rope sticks and gives, quicker and quicker. Each falls on
// a whole cycle of the note, so that it feeds the note and can't cancel it.
fn creak(edit clip: Clip, edit rng: Rng, pitch: F64, seconds: F64, strength: F64) {
  var jerks: List<Tap> = [Tap { at: 0.0, strength }], time = 0.035
  while time < seconds {
    progress = time / seconds
    jerks.push(Tap {
      at: (time * pitch).round() / pitch,
      strength: strength * between(edit rng, 0.3, 0.6) * (1.0 - 0.7 * progress),
    })

    time += between(edit rng, 0.8, 1.2) * (0.026 - 0.016 * progress)
  }

  clip.ring(jerks, pulley)
  string = [1.0, 2.0, 3.0, 4.0, 5.0].map(harmonic => Resonance {
    pitch: pitch * harmonic,
    decay: 0.11 / harmonic.sqrt(),
    gain: 0.045 / harmonic,
  })

  clip.ring(jerks, string)
  clip.ring(jerks[..1], [Resonance { pitch, decay: 0.2, gain: 0.1 }])
}

pub fn haul(edit rng: Rng, height: Height) -> Clip {
  var clip = Clip(0.66)
  creak(edit clip, edit rng, pitch_of(rope_note(height)), 0.2, 1.0)
  clip.faded()
}

// A heave groans for longer than a haul, over the note an octave below.
pub fn heave(edit rng: Rng, height: Height) -> Clip {
  var clip = Clip(0.9)
  pitch = pitch_of(rope_note(height))
  creak(edit clip, edit rng, pitch, 0.42, 1.3)
  clip.ring(
    [Tap { at: 0.0, strength: 1.0 }],
    [Resonance { pitch: pitch / 2.0, decay: 0.25, gain: 0.12 }],
  )
  clip.faded()
}

// The rope runs back through the hands with a rasp, and slides down on to its new note.
pub fn slip(edit rng: Rng, height: Height) -> Clip {
  var clip = Clip(0.6)
  pitch = pitch_of(rope_note(height))
  clip.tone(
    0.0,
    0.55,
    [0.14, 0.06, 0.04],
    progress => pitch * (1.0 + 0.5 * (-7.0 * progress).exp()),
    progress => min(progress * 100.0, 1.0) * (1.0 - progress),
  )
  rasp = List.filled_by(90, at => Tap {
    at: F64(at * at) / 20_000.0,
    strength: between(edit rng, -0.4, 0.4),
  })

  clip.ring(rasp, pulley[1..])
  clip.faded()
}

const loaf = [
  Resonance { pitch: 146.8, decay: 0.06, gain: 0.2 },
  Resonance { pitch: 251.0, decay: 0.03, gain: 0.12 },
  Resonance { pitch: 470.0, decay: 0.012, gain: 0.08 },
]

const date_stones = [
  Resonance { pitch: 1900.0, decay: 0.008, gain: 0.16 },
  Resonance { pitch: 3300.0, decay: 0.006, gain: 0.13 },
  Resonance { pitch: 5200.0, decay: 0.003, gain: 0.08 },
]

fn clay(pitch: F64) -> List<Resonance> {
  [
    Resonance { pitch, decay: 0.1, gain: 0.11 },
    Resonance { pitch: pitch * 2.32, decay: 0.05, gain: 0.06 },
    Resonance { pitch: pitch * 4.25, decay: 0.02, gain: 0.03 },
  ]
}

// Returns taps that begin at `start`, fall at random over `seconds`, and weaken as they go.
fn scatter(edit rng: Rng, start: F64, seconds: F64, count: Size) -> List<Tap> {
  List.filled_by(count, index => {
    progress = if index == 0 { 0.0 } else { (F64(index) + rng.float()) / F64(count) }
    Tap { at: start + seconds * progress, strength: 1.0 - 0.8 * progress }
  })
}

// The jar rings on one note going out, and another coming back.
fn body(item: Item, is_going_out: Bool) -> List<Resonance> {
  match item {
    :bread => loaf[..]
    :dates => date_stones[..]
    :jar => clay(pitch_of(if is_going_out { 36 } else { 43 }))
  }
}

// Bread thuds, dates rattle, and the jar rings.
pub fn knock(edit rng: Rng, item: Item, is_going_out: Bool) -> Clip {
  var clip = Clip(0.45)
  taps = scatter(edit rng, 0.0, 0.045, if item == :dates { 3 } else { 1 })
  clip.ring(taps, body(item, is_going_out))
  clip.faded()
}

// The item cracks against the rim, whistles down for a beat, and lands.
pub fn spill(edit rng: Rng, item: Item) -> Clip {
  var clip = Clip(1.7)
  landing = 2.0 / 3.0
  clip.ring([Tap { at: 0.0, strength: 0.8 }], body(item, is_going_out: true))
  clip.tone(
    0.0,
    landing,
    [0.13],
    progress => 2400.0 * (-1.6 * progress * progress - 0.4 * progress).exp2(),
    progress => min(progress * 50.0, 1.0) * min((1.0 - progress) * 10.0, 1.0),
  )

  match item {
    :bread => {
      bounces = [(0.0, 1.5), (0.24, 0.9), (0.39, 0.5), (0.48, 0.25)]
      clip.ring(bounces.map(((after, strength)) => Tap { at: landing + after, strength }), loaf)
    }
    :dates => clip.ring(scatter(edit rng, landing, 0.8, 26), date_stones)
    :jar => shatter(edit clip, edit rng, landing)
  }

  clip.faded()
}

fn shatter(edit clip: Clip, edit rng: Rng, start: F64) {
  clip.ring(scatter(edit rng, start, 0.06, 12), pulley)
  for shard in scatter(edit rng, start, 0.45, 16) {
    clip.ring([shard], clay(between(edit rng, 1500.0, 4200.0)))
  }

  for drop in scatter(edit rng, start + 0.2, 0.6, 6) {
    pitch = between(edit rng, 450.0, 900.0)
    clip.tone(
      drop.at,
      0.07,
      [0.14 * drop.strength],
      progress => pitch * (1.0 + progress),
      progress => (progress * tau / 2.0).sin(),
    )
  }
}

// The hermit hums an amen, from the fourth down to the tonic. It's the same whatever has arrived.
pub fn amen() -> Clip {
  var clip = Clip(2.6)
  for (start, seconds, note, gain) in [
    (0.0, 0.8, 5, 1.0),
    (0.67, 1.9, 0, 1.0),
    (0.67, 1.9, 19, 0.2),
  ] {
    pitch = pitch_of(note)
    clip.tone(
      start,
      seconds,
      [0.15, 0.12, 0.07, 0.04, 0.02],
      progress => pitch * (1.0 + 0.006 * progress * (tau * 5.0 * seconds * progress).sin()),
      progress => gain * min(progress * seconds / 0.06, 1.0) * min((1.0 - progress) * 3.0, 1.0),
    )
  }

  clip
}
