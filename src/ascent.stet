// Plays a line of marks until the basket reaches the hermit, and finds what spills on the way.
part proofs/ascent

import system
import ./basket { Basket, Item }
import ./notation { Line, Mark }
import ./rope { Rope, lifted, pillar_cubits }

pub const ticks_per_bar = 8         // A tick is half a beat.
pub const max_ticks = 6 * 60 * 180  // Six hours, since a WAV file can hold little more.

// One mark, as it was played. `before` and `after` are the rope on either side of that moment.
pub data Step { mark: Mark, tick: Int, before: Rope, after: Rope }

pub fn Step.bar(self) -> Int { @tick / ticks_per_bar }

pub fn Step.has_arrived(self) -> Bool { @after.height == pillar_cubits }

pub type ClimbError = never_arrives | too_long

pub ClimbError is Shown {
  fn text(self) -> LogLine {
    system.unquoted_line(match self {
      :never_arrives => "this line would never reach the hermit. It has to gain more than it slips"
      :too_long => "this ascent would take over six hours, which is too long for a WAV file"
    })
  }
}

// The rope as this mark ends, and the next one begins.
spec fn rope_at_end(step: Step) -> Rope {
  if step.mark == :half_hold {
    step.after.after_tick()
  } else {
    step.after.after_tick().after_tick()
  }
}

// The basket begins still, on the ground, and nothing changes the rope but the marks and the time
// that they take.
spec fn follows_from_marks(steps: [Step]) -> Bool {
  every at in 0..steps.size {
    steps[at].after == steps[at].before.after_mark(steps[at].mark)
      and steps[at].before
        == if at == 0 {
          Rope { height: 0, swing: 0, pace: :slow, phase: 0 }
        } else {
          rope_at_end(steps[at - 1])
        }
  }
}

// The tick at which the last of these steps ends. Every mark takes a beat, but for a half hold.
spec fn end_tick(steps: [Step]) -> Int {
  last = steps.last() else return 0
  last.tick + if last.mark == :half_hold { 1 } else { 2 }
}

// Each mark begins just as the one before it ends, so no two overlap.
spec fn is_in_time(steps: [Step]) -> Bool {
  every later in 0..steps.size {
    steps[later].tick == end_tick(steps[..later])
      and every at in 0..later { steps[at].tick + steps[at].mark.ticks <= steps[later].tick }
  }
}

// The last step brings the basket to the hermit, and no other does.
spec fn ends_on_arrival(steps: [Step]) -> Bool {
  steps.size > 0
    and every at in 0..steps.size { (steps[at].after.height == 40) == (at == steps.size - 1) }
}

spec fn spills_the_jar(steps: [Step]) -> Bool {
  any step in steps { step.after.width() > Item.jar.limit }
}

// Why a line that stays on the beat can't keep the jar. The swing has turned quick by 33 cubits.
// From there each cubit gained adds at least 6 degrees the same way, and 7 of those are more than
// the 40 degrees between the jar's limits on either side.
spec fn is_doomed(rope: Rope) -> Bool {
  rope.phase % 2 == 0 and rope.width() <= 20 and match rope.pace {
    :slow => rope.height <= 9 + rope.phase
    :easy => rope.height <= 19 + rope.phase
    :brisk => rope.height <= 29 + rope.phase
    :quick => rope.swing >= 6 * (rope.height - 33) - 20
  }
}

// How high the first `count` marks take the basket, if the line repeats forever on an endless
// pillar.
pub spec fn height_after(line: Line, count: Int) -> Int {
  claim result >= 0

  if count <= 0 {
    0
  } else {
    lifted(height_after(line, count - 1), line[(count - 1) % line.size])
  }
}

// How many ticks those marks take.
pub spec fn ticks_after(line: Line, count: Int) -> Int {
  if count <= 0 {
    0
  } else {
    ticks_after(line, count - 1) + line[(count - 1) % line.size].ticks
  }
}

// Six hours at 90 beats a minute.
pub spec fn is_within_six_hours(tick: Int) -> Bool { tick < 2 * 90 * 60 * 6 }

// The line is played again from its start as often as it takes. What's in the basket has no say.
pub fn climb(line: Line) -> List<Step> {
  claim if succeeds { ends_on_arrival(result) }
  claim if succeeds {
    every at in 0..result.size { result[at].mark == line[at % line.size] }
  }

  claim if succeeds { follows_from_marks(result) and is_in_time(result) }

  // You have to syncopate to save the jar.
  claim if succeeds and not line.has(:half_hold) { spills_the_jar(result) }

  // A line that's refused as never arriving really never would.
  claim if fails ClimbError.never_arrives {
    every count: Int { height_after(line, count) < 40 }
  }

  // A line is refused, for either reason, only if no mark brings it to the top within six hours.
  claim if fails {
    every at: Size {
      if is_within_six_hours(ticks_after(line, at)) { height_after(line, at + 1) < 40 }
    }
  }

  claim if succeeds { is_within_six_hours(result[result.size - 1].tick) }
  claim terminates
  claim never panics

  var steps = List<Step>(), rope = Rope {}, tick = 0, height_last_time = 0
  while rope.height < pillar_cubits {
    invariant rope == if steps.last() is some(last) { rope_at_end(last) } else { Rope {} }
    invariant tick == end_tick(steps) and tick == ticks_after(line, steps.size)
    invariant rope.height == min(height_after(line, steps.size), 40)
    invariant every count in 0..steps.size { height_after(line, count) < 40 }
    invariant height_last_time == height_after(line, max(steps.size - 1, 0) / line.size * line.size)
    invariant every at in 0..steps.size - 1 { steps[at].after.height < 40 }
    invariant every step in steps { step.tick + step.mark.ticks <= tick }
    invariant line.has(:half_hold) or spills_the_jar(steps) or is_doomed(rope)

    index = steps.size % line.size
    if index == 0 and not steps.is_empty() {
      if rope.height <= height_last_time {
        prove (steps.size - 1) / line.size * line.size == steps.size - line.size
        prove every count: Int { height_after(line, count) < 40 } by {
          is_stuck(line, steps.size, count)
        }

        fail ClimbError.never_arrives
      }

      height_last_time = rope.height
    }

    if tick >= max_ticks {
      prove every at: Size {
        if at >= steps.size { ticks_after(line, at) >= tick }
      }

      fail ClimbError.too_long
    }

    mark = line[index]
    step = Step { mark, tick, before: rope, after: rope.after_mark(mark) }
    steps.push(step)
    rope = rope.after_playing(mark)
    tick += mark.ticks
  }

  steps
}

pub type Ascent {
  pub readonly line: Line,
  pub readonly packed: Basket,
  pub readonly steps: List<Step>,
}
  claim ends_on_arrival(@steps) and follows_from_marks(@steps) and is_in_time(@steps)
  claim every at in 0..@steps.size { @steps[at].mark == @line[at % @line.size] }
  claim @line.has(:half_hold) or spills_the_jar(@steps)

pub fn Ascent.new(take line: Line, packed: Basket) -> Ascent uses nothing {
  claim if succeeds { result.line == line and result.packed == packed }
  claim if climb(line) returns steps { succeeds and result.steps == steps }

  steps = climb(line)
  Ascent { line, packed, steps }
}

// Returns the index of the step that spills the item, if one does.
pub fn Ascent.blame(self, item: Item) -> Int? {
  // The blame falls on a pull, which was the first to take the swing past the item's limit.
  claim if result is some(at) {
    @packed.has(item)
      and 0 <= at < @steps.size
      and @steps[at].mark.is_pull()
      and @steps[at].before.width() <= item.limit < @steps[at].after.width()
      and every earlier in 0..at { @steps[earlier].after.width() <= item.limit }
  }

  // No spill goes without blame.
  claim if result is none and @packed.has(item) {
    every step in @steps { step.after.width() <= item.limit }
  }

  if not @packed.has(item) { return none }
  @steps.find_where(step => step.after.width() > item.limit)
}

pub fn Ascent.arrived(self) -> Basket {
  claim every item: Item {
    result.has(item) == (@packed.has(item) and @blame(item) is none)
  }

  claim if result.jar { @line.has(:half_hold) }

  Basket {
    bread: @packed.bread and @blame(:bread) is none,
    dates: @packed.dates and @blame(:dates) is none,
    jar: @packed.jar and @blame(:jar) is none,
  }
}

pub data Spill { item: Item, index: Int, step: Step }

// Returns the spills in the order that they happen.
pub fn Ascent.spills(self) -> List<Spill> {
  claim every spill in result {
    @blame(spill.item) == spill.index and spill.step == @steps[spill.index]
  }

  claim every item: Item {
    result.count(spill => spill.item == item) == Int(@blame(item) is not none)
  }

  Item.all
    .filter_map(item => @blame(item).map(index => Spill { item, index, step: @steps[index] }))
    .sorted_by(spill => spill.index)
}

pub fn Ascent.bar_count(self) -> Int { @steps[@steps.size - 1].bar() + 1 }
