// Saves a groove's lunch by adding the fewest half holds, as late as they can go.
part rescue_rules, proofs/rescue

import system
import ./ascent { Ascent, Step }
import ./basket { Item }
import ./notation { Line, Mark }
import ./rope { Rope, pillar_cubits, widest_swing }
import ./search { Advice }

pub type Cubits = Int where 0 <= it < pillar_cubits

// Where a step of the rescued ascent comes from. It's the written ascent's step at `index`, or else
// a half hold that's added before that step.
pub data Origin { index: Int, is_added: Bool }

// `played` is an ordinary ascent of the line with its half holds written in, so it can't sound any
// different from that line. It has an origin for each step.
pub type Rescue {
  pub readonly written: Ascent,
  pub readonly played: Ascent,
  pub readonly origins: List<Origin>,
}

pub type TooLong {}

pub TooLong is Shown {
  fn text(self) -> LogLine {
    system.unquoted_line(
      "the rescued ascent would take over six hours, which is too long for a WAV file"
    )
  }
}

pub fn Rescue.new(take written: Ascent, from: Cubits = 0) -> Rescue uses nothing {
  claim if succeeds {
    result.written == written and is_rescue(written, from, result.played, result.origins)
  }

  // No rescue has fewer half holds, and none with as few keeps the groove longer.
  claim every rival: Ascent, other: List<Origin> {
    if succeeds and is_rescue(written, from, rival, other) {
      result.played.steps.size <= rival.steps.size
        and if result.played.steps.size == rival.steps.size {
          keeps_the_groove_longer(result.origins, other)
        }
    }
  }

  claim if succeeds {
    spills_nothing_new(written, from, result.played, result.origins)
  }

  // The marks that were played, given back as a line, make the very same ascent.
  claim if succeeds {
    result.played.line == result.played.steps.map(step => step.mark)
      and Ascent(result.played.line, written.packed) == result.played
  }

  // It's refused only if every rescue would be too long.
  claim every rival: Ascent, other: List<Origin> {
    if fails and is_rescue(written, from, rival, other) {
      not ascent.is_within_six_hours(rival.steps[rival.steps.size - 1].tick)
    }
  }

  start = marks_left_alone(written, from)
  limit = swing_limit(written, start)
  advice = search.advise(written.steps, limit)
  origins = follow(advice, written, start)
  line: Line = origins.map(origin => if origin.is_added {
    Mark.half_hold
  } else {
    written.steps[origin.index].mark
  })

  prove is_limit(written, from, limit)
  proof no_rival_does_better(advice, written, from, start, limit, origins, line)
  played = Ascent(line, written.packed) catch e {
    match e {
      :too_long => fail TooLong {}
      :never_arrives => panic("a half hold changes no height")
    }
  }

  proof plays_to_the_end(written, origins, played)
  proof advice_rescues(advice, written, from, start, limit, origins, played)
  Rescue { written, played, origins }
}

// How many marks are played before the rescue may begin.
fn marks_left_alone(written: Ascent, from: Cubits) -> Int {
  claim is_start(written, from, result)

  written.steps.find_where(step => step.before.height >= from) else written.steps.size
}

// The widest swing that's safe for all that's aboard after the first `start` marks.
fn swing_limit(written: Ascent, start: Int) -> Int {
  aboard =
    written.packed.items().filter(item => not (written.blame(item) is some(at) and at < start))
  aboard.map(item => item.limit).min() else widest_swing
}

// Plays the writer's marks, with a half hold wherever one is advised after the first `start`.
fn follow(advice: [Advice], written: Ascent, start: Int) -> List<Origin> {
  require advice.size == written.steps.size
  claim is_in_order(written, result) and marks_done(result) == written.steps.size
  claim follows(advice, written, start, result)

  var origins = List<Origin>(), rope = Rope {}
  for index, step in written.steps {
    while index >= start and advice[index].should_wait(rope) {
      invariant marks_done(origins) == index and rope == rope_after(written, origins)
      invariant is_in_order(written, origins) and follows(advice, written, start, origins)

      origins.push(Origin { index, is_added: true })
      rope = rope.after_tick()
    }

    origins.push(Origin { index, is_added: false })
    rope = rope.after_playing(step.mark)
  }

  origins
}

pub fn Rescue.added_count(self) -> Int { @played.steps.size - @written.steps.size }

// A half hold that's played as `step`, and was added before the written ascent's step at `index`.
pub data Addition { step: Step, index: Int }

pub fn Rescue.additions(self) -> List<Addition> {
  var additions = List<Addition>()
  for at, origin in @origins {
    if origin.is_added {
      additions.push(Addition { step: @played.steps[at], index: origin.index })
    }
  }

  additions
}

// When each added half hold is played.
pub fn Rescue.added_ticks(self) -> Set<Int> {
  Set.of(@additions().map(addition => addition.step.tick))
}
