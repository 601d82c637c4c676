import ./ascent { Step }
import ./basket { Item }
import ./notation { Mark }
import ./rope { Height, Rope }

// Returns the left channel of the file that these cues make.
fn listen(cues: [Cue]) -> List<Int> {
  var file = List<u8>()
  write(cues, bytes => file.extend(bytes))
  expect file.le32(40) == u32(file.size - 44)
  List.filled_by(
    (file.size - 44) / 4,
    at => Int(i16.wrap(file.le16(44 + 4 * at) else panic("short"))),
  )
}

fn marked(mark: Mark, height: Height) -> Event {
  :mark(Step { mark, tick: 0, before: Rope {}, after: Rope { height } })
}

// How strongly the samples hold this pitch.
fn strength_at(samples: [Int], pitch: F64) -> F64 {
  var real = 0.0, imaginary = 0.0
  for at, sample in samples {
    angle = 6.283185307 * pitch * F64(at) / 48_000.0
    real += F64(sample) * angle.cos()
    imaginary += F64(sample) * angle.sin()
  }

  real.hypot(imaginary)
}

test "a mark is heard within 5 ms of its pulse, and rings on over a bar line" {
  samples = listen([Cue { pulse: 31, event: marked(each(Mark.haul, :heave, :slip), 20) }])
  expect samples[..124_000].all(sample => sample == 0)
  expect samples[124_000..124_240].any(sample => sample.abs() > 1000)
  expect samples[128_000..128_480].any(sample => sample.abs() > 1000)
}

test "a hold is a rest" {
  samples = listen([Cue { pulse: 0, event: marked(each(Mark.hold, :half_hold), 20) }])
  expect samples.all(sample => sample == 0)
}

test "the rope sounds an octave higher for each third of the pillar" {
  (height, pitch) = each((1, 110.0), (14, 220.0), (27, 440.0), (40, 880.0))
  samples = listen([Cue { pulse: 0, event: marked(:haul, height) }])[..24_000]
  for ratio in [0.5, 0.89, 1.12, 2.0] {
    expect strength_at(samples, pitch) > 2.0 * strength_at(samples, pitch * ratio)
  }
}

test "a knock, a spill and the thanks are each heard within 20 ms of their pulse" {
  item = each(Item.all)
  event = each(Event.knock(Knock { item, slot: 0, swing: 0 }), :spill(item), :thanks)
  samples = listen([Cue { pulse: 31, event }])
  expect samples[..124_000].all(sample => sample == 0)
  expect samples[124_000..124_960].any(sample => sample.abs() > 1000)
}

test "each item has a pitch that the others lack" {
  (item, pitch) = each((Item.bread, 146.8), (:dates, 3300.0), (:jar, 880.0))
  strengths = Item.all.map(knocked => {
    samples = listen([Cue { pulse: 0, event: :knock(Knock { item: knocked, slot: 0, swing: 0 }) }])
    strength_at(samples[..12_000], pitch)
  })

  expect strengths.count(strength => strength > strengths[Int(item)] / 3.0) == 1
}

test "a wide swing carries the knocks from one ear to the other" {
  loudest = [0, 4].map(slot => {
    listen([Cue { pulse: 0, event: :knock(Knock { item: :bread, slot, swing: 60 }) }]).max() else 0
  })

  expect loudest[0] > 3 * loudest[1]
}

test "a pile of sounds doesn't clip" {
  samples = listen(List.filled(6, Cue { pulse: 0, event: marked(:heave, 30) }))
  expect samples.any(sample => sample.abs() > 30_000)
  expect samples.all(sample => sample.abs() < 32_000)
}
