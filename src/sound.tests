import ./ascent { Step }
import ./basket { Item }
import ./rope { Height, Rope }

type Ear = left | right

// Returns one channel of the file that these cues make.
fn listen(cues: [Cue], ear: Ear = :left) -> List<Int> {
  var file = List<u8>()
  write(cues, bytes => file.extend(bytes))
  expect file.le32(40) == u32(file.size - 44)
  List.filled_by(
    (file.size - 44) / 4,
    at => Int(i16.wrap(file.le16(44 + 4 * at + 2 * Int(ear)) else panic("short"))),
  )
}

fn marked(mark: Mark, height: Height) -> Event {
  :mark(Step { mark, tick: 0, before: Rope {}, after: Rope { height } })
}

// How strongly the samples hold this pitch.
fn strength_at(samples: [Int], pitch: F64) -> F64 {
  var real = 0.0, imaginary = 0.0
  for at, sample in samples {
    angle = 6.283185307 * pitch * F64(at) / 48_000.0
    real += F64(sample) * angle.cos()
    imaginary += F64(sample) * angle.sin()
  }

  real.hypot(imaginary)
}

test "a mark is heard within 5 ms of its pulse, and rings on over a bar line" {
  samples = listen([Cue { pulse: 31, event: marked(each(Mark.haul, :heave, :slip), 20) }])
  expect samples[..124_000].all(sample => sample == 0)
  expect samples[124_000..124_240].any(sample => sample.abs() > 1000)
  expect samples[128_000..128_480].any(sample => sample.abs() > 1000)
}

test "a hold is a rest" {
  samples = listen([Cue { pulse: 0, event: marked(each(Mark.hold, :half_hold), 20) }])
  expect samples.all(sample => sample == 0)
}

test "the rope sounds an octave higher for each third of the pillar" {
  (height, pitch) = each((1, 110.0), (14, 220.0), (27, 440.0), (40, 880.0))
  samples = listen([Cue { pulse: 0, event: marked(:haul, height) }])[..24_000]
  for ratio in [0.5, 0.89, 1.12, 2.0] {
    expect strength_at(samples, pitch) > 2.0 * strength_at(samples, pitch * ratio)
  }
}

// Three octaves of A Dorian, in hertz.
const scale = [
  110.0, 123.5, 130.8, 146.8, 164.8, 185.0, 196.0,
  220.0, 246.9, 261.6, 293.7, 329.6, 370.0, 392.0,
  440.0, 493.9, 523.3, 587.3, 659.3, 740.0, 784.0,
  880.0,
]

// One event's sound before it's mixed, which is much quicker to make than a file.
fn clip_of(event: Event) -> List<Int> {
  var rng = random.new(0)
  sounding = voice(edit rng, event) else panic("it's silent")
  sounding.clip.samples.map(sample => (sample * 32_767.0).to_int() else panic("it's finite"))
}

test "a haul, a heave and a slip each settle on the note of their height, to the semitone" {
  (mark, height) = (each(Mark.haul, :heave, :slip), each(0..41))
  pitch = scale[height * 21 / 40]
  tail = clip_of(marked(mark, height))[14_000..26_000]
  strength = strength_at(tail, pitch)
  for ratio in [0.5, 0.944, 1.059, 2.0] { expect strength > 2.0 * strength_at(tail, pitch * ratio) }
}

test "only a heave groans an octave below, and only a slip slides down from above" {
  mark = each(Mark.haul, :heave, :slip)
  samples = clip_of(marked(mark, 14))
  (head, tail) = (samples[..3000], samples[14_000..26_000])
  expect (strength_at(tail, 110.0) > 0.1 * strength_at(tail, 220.0)) == (mark == :heave)
  expect (strength_at(head, 295.0) > strength_at(head, 220.0)) == (mark == :slip)
}

test "a knock, a spill and the thanks are each heard within 20 ms of their pulse" {
  item = each(Item.all)
  event = each(Event.knock(Knock { item, slot: 0, swing: 0 }), :spill(item), :thanks)
  samples = listen([Cue { pulse: 31, event }])
  expect samples[..124_000].all(sample => sample == 0)
  expect samples[124_000..124_960].any(sample => sample.abs() > 1000)
}

test "each item has a pitch that the others lack" {
  (item, pitch) = each((Item.bread, 146.8), (:dates, 3300.0), (:jar, 880.0))
  strengths = Item.all.map(other => {
    samples = listen(knocked(other, 0, 0))
    strength_at(samples[..12_000], pitch)
  })

  expect strengths.count(strength => strength > strengths[Int(item)] / 3.0) == 1
}

// The pitches are a loaf's thud, the stones of dates and the crack of clay. The whistle of the fall
// is at none of them as it ends.
test "a beat after a spill, it's that item which is heard to land" {
  (item, pitch) = each((Item.bread, 146.8), (:dates, 1900.0), (:jar, 1370.0))
  sounds = Item.all.map(spilled => listen([Cue { pulse: 0, event: :spill(spilled) }]))
  landings = sounds.map(samples => strength_at(samples[32_000..34_400], pitch))
  own = landings[Int(item)]
  expect landings.count(strength => strength > own / 10.0) == 1
  expect own > 10.0 * strength_at(sounds[Int(item)][29_600..32_000], pitch)
}

test "spilling the bread doesn't rattle the dates" {
  (spill, rattle) = (clip_of(:spill(:bread)), clip_of(knocked(:dates, 0, 0)[0].event))
  expect strength_at(spill[..480], 3300.0) < strength_at(rattle[..480], 3300.0) / 10.0
}

// An item is known by three pitches that sound together. Another sound may have one of them.
table pitches_of(item: Item) -> [F64; 3] {
  :bread => [146.8, 251.0, 470.0]
  :dates => [1900.0, 3300.0, 5200.0]
  :jar   => [880.0, 2041.6, 3740.0]
}

// How strongly the item is heard, in any 25 ms of this event's sound.
fn presence(item: Item, event: Event) -> F64 {
  var strongest = 0.0
  for moment in clip_of(event).chunks(1200) {
    strengths = pitches_of(item).map(pitch => strength_at(moment, pitch))
    strongest = max(strongest, strengths.min() else panic("there are three"))
  }

  strongest
}

test "an item is heard in its own spill, and at no moment of another's knock or spill" {
  (item, sounded) = (each(Item.all), each(Item.all))
  audible = presence(item, knocked(item, 0, 0)[0].event) / 3.0
  expect (presence(item, :spill(sounded)) > audible) == (sounded == item)
  if sounded != item {
    for slot in 0..8 {
      expect presence(item, knocked(sounded, slot, 0)[0].event) < audible
    }
  }
}

test "the hermit hums from the fourth down to the tonic" {
  samples = clip_of(:thanks)
  (first, second) = (samples[4000..28_000], samples[48_000..72_000])
  expect strength_at(first, 146.8) > 10.0 * strength_at(first, 110.0)
  expect strength_at(second, 110.0) > 10.0 * strength_at(second, 146.8)
}

test "a wide swing carries the knocks from one ear to the other" {
  loudest = [0, 4].map(slot => {
    listen([Cue { pulse: 0, event: :knock(Knock { item: :bread, slot, swing: 60 }) }]).max() else 0
  })

  expect loudest[0] > 3 * loudest[1]
}

fn knocked(item: Item, slot: Int, swing: Int) -> List<Cue> {
  [Cue { pulse: 0, event: :knock(Knock { item, slot, swing }) }]
}

test "the right ear hears what the left would, if the basket swung the other way" {
  slot = each(0, 4)
  expect listen(knocked(:bread, slot, 60), :right) == listen(knocked(:bread, slot, -60), :left)
}

test "a wider swing knocks harder" {
  peaks = [0, 20, 40, 60].map(swing => listen(knocked(:bread, 2, swing)).max() else 0)
  expect peaks[0] < peaks[1] < peaks[2] < peaks[3]
}

test "the jar rings on one note going out, and a fifth higher coming back" {
  (slot, pitch, other) = each((2, 880.0, 1318.5), (7, 1318.5, 880.0))
  samples = listen(knocked(:jar, slot, 0))[..12_000]
  expect strength_at(samples, pitch) > 10.0 * strength_at(samples, other)
}

test "a pile of sounds doesn't clip" {
  samples = listen(List.filled(6, Cue { pulse: 0, event: marked(:heave, 30) }))
  expect samples.any(sample => sample.abs() > 30_000)
  expect samples.all(sample => sample.abs() < 32_000)
}
