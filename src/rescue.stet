// Saves a groove's lunch by adding the fewest half holds, as late as they can go.
import system
import ./ascent { Ascent, ClimbError }
import ./notation { Mark }
import ./rope { Rope, pillar_cubits, widest_swing }
import ./search { Advice }

pub type Cubits = Int where 0 <= it < pillar_cubits

// Where a step of the rescued ascent comes from. It's the written ascent's step at `index`, or else
// a half hold that's added before that step.
pub data Origin { index: Int, is_added: Bool }

// `played` is an ordinary ascent of the line with its half holds written in, so it can't sound any
// different from that line. It has an origin for each step.
pub type Rescue {
  pub readonly written: Ascent,
  pub readonly played: Ascent,
  pub readonly origins: List<Origin>,
}

pub type TooLong {}

pub TooLong is Shown {
  fn text(self) -> LogLine {
    system.unquoted_line(
      "the rescued ascent would take over six hours, which is too long for a WAV file"
    )
  }
}

pub fn Rescue.new(take written: Ascent, from: Cubits = 0) -> Rescue uses nothing {
  start = marks_left_alone(written, from)
  origins = follow(search.advise(written.steps, swing_limit(written, start)), written, start)
  line = origins.map(origin => if origin.is_added {
    Mark.half_hold
  } else {
    written.steps[origin.index].mark
  })

  played = Ascent(line, written.packed) catch e {
    match e {
      :too_long => fail TooLong {}
      :never_arrives => panic("a half hold changes no height")
    }
  }

  Rescue { written, played, origins }
}

// How many marks are played before the rescue may begin.
fn marks_left_alone(written: Ascent, from: Cubits) -> Int {
  written.steps.find_where(step => step.before.height >= from) else written.steps.size
}

// The widest swing that's safe for all that's aboard after the first `start` marks.
fn swing_limit(written: Ascent, start: Int) -> Int {
  aboard =
    written.packed.items().filter(item => not (written.blame(item) is some(at) and at < start))
  aboard.map(item => item.limit).min() else widest_swing
}

fn follow(advice: [Advice], written: Ascent, start: Int) -> List<Origin> {
  var origins = List<Origin>(), rope = Rope {}
  for index, step in written.steps {
    while index >= start and advice[index].should_wait(rope) {
      origins.push(Origin { index, is_added: true })
      rope = rope.after_tick()
    }

    origins.push(Origin { index, is_added: false })
    rope = rope.after_playing(step.mark)
  }

  origins
}

pub fn Rescue.added_count(self) -> Int { @played.steps.size - @written.steps.size }

// When each added half hold is played.
pub fn Rescue.added_ticks(self) -> Set<Int> {
  var ticks = Set<Int>()
  for at, origin in @origins {
    if origin.is_added { ticks.add(@played.steps[at].tick) }
  }

  ticks
}
