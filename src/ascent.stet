// Plays a line of marks until the basket reaches the hermit, and finds what spills on the way.
import system
import ./basket { Basket, Item }
import ./notation { Line, Mark }
import ./rope { Rope, pillar_cubits }

pub const ticks_per_bar = 8         // A tick is half a beat.
pub const max_ticks = 6 * 60 * 180  // Six hours, since a WAV file can hold little more.

// One mark, as it was played. `before` and `after` are the rope on either side of that moment.
pub data Step { mark: Mark, tick: Int, before: Rope, after: Rope }

pub fn Step.bar(self) -> Int { @tick / ticks_per_bar }

pub fn Step.has_arrived(self) -> Bool { @after.height == pillar_cubits }

pub type ClimbError = never_arrives | too_long

pub ClimbError is Shown {
  fn text(self) -> LogLine {
    system.unquoted_line(match self {
      :never_arrives => "this line would never reach the hermit. It has to gain more than it slips"
      :too_long => "this ascent would take over six hours, which is too long for a WAV file"
    })
  }
}

// The line is played again from its start as often as it takes. What's in the basket has no say.
pub fn climb(line: Line) -> List<Step> {
  var steps = List<Step>(), rope = Rope {}, tick = 0, height_last_time = 0
  while rope.height < pillar_cubits {
    index = steps.size % line.size
    if index == 0 and not steps.is_empty() {
      if rope.height <= height_last_time { fail ClimbError.never_arrives }
      height_last_time = rope.height
    }

    if tick >= max_ticks { fail ClimbError.too_long }
    mark = line[index]
    step = Step { mark, tick, before: rope, after: rope.after_mark(mark) }
    steps.push(step)
    rope = step.after.after_tick()
    if mark.ticks == 2 { rope = rope.after_tick() }
    tick += mark.ticks
  }

  steps
}

pub type Ascent {
  pub readonly line: Line,
  pub readonly packed: Basket,
  pub readonly steps: List<Step>,
}

pub fn Ascent.new(take line: Line, packed: Basket) -> Ascent {
  steps = climb(line)
  Ascent { line, packed, steps }
}

// Returns the index of the step that spills the item, if one does.
pub fn Ascent.blame(self, item: Item) -> Int? {
  if not @packed.has(item) { return none }
  @steps.find_where(step => step.after.width() > item.limit)
}

pub fn Ascent.arrived(self) -> Basket {
  Basket {
    bread: @packed.bread and @blame(:bread) is none,
    dates: @packed.dates and @blame(:dates) is none,
    jar: @packed.jar and @blame(:jar) is none,
  }
}

pub data Spill { item: Item, index: Int, step: Step }

// Returns the spills in the order that they happen.
pub fn Ascent.spills(self) -> List<Spill> {
  Item.all
    .filter_map(item => @blame(item).map(index => Spill { item, index, step: @steps[index] }))
    .sorted_by(spill => spill.index)
}

pub fn Ascent.bar_count(self) -> Int { @steps[@steps.size - 1].bar() + 1 }
