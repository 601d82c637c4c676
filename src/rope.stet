// How the basket rises and swings. It's all in whole numbers, so that a composer can count it out.
import ./notation { Mark }

pub const pillar_cubits = 40
pub const widest_swing = 75  // In degrees. Any wider, and the rope would go slack.

pub type Height = Int where 0 <= it <= pillar_cubits
type Swing = Int where -widest_swing <= it <= widest_swing

// A shorter rope swings quicker, and is thrown further by the same pull. A swing, out and back,
// lasts `beats`, and a haul changes its width by `kick` degrees.
pub table Pace | beats: Int | kick: Int {
  slow         | 4          | 1
  easy         | 3          | 1
  brisk        | 2          | 2
  quick        | 1          | 6
}

pub table pace_at(height: Height) -> Pace {
  0..=9   => :slow
  10..=19 => :easy
  20..=29 => :brisk
  else    => :quick
}

claim every low: Height, high: Height {
  if low <= high { pace_at(high).beats <= pace_at(low).beats }
}

pub data Rope {
  height: Height = 0,
  // The swing's width in degrees. It's positive if the basket moves the way that a pull tugs it in
  // the first half of each swing, and negative if it does so in the second half.
  swing: Swing = 0,
  // A swing keeps the pace that it began with, so every swing begins on a beat.
  pace: Pace = :slow,
  phase: Int = 0,  // The half beats since this swing began.
} where 0 <= phase < 2 * pace.beats

pub fn Rope.width(self) -> Int { @swing.abs() }

fn Rope.is_in_first_half(self) -> Bool { @phase < @pace.beats }

// Whether the basket is already moving the way that a pull would tug it.
pub fn Rope.matches_a_pull(self) -> Bool {
  if @is_in_first_half() { @swing >= 0 } else { @swing <= 0 }
}

// Where a mark takes the basket, as README.md gives it, if the pillar had no top.
pub spec fn lifted(height: Int, mark: Mark) -> Int {
  match mark {
    :haul => height + 1
    :heave => height + 2
    :hold | :half_hold => height
    :slip => max(height - 1, 0)
  }
}

// Returns the rope as it is the moment that the mark is played.
pub fn Rope.after_mark(self, mark: Mark) -> Rope {
  spec tug = mark.force * @pace.kick

  // A pull that matches the swing widens it, and any other works against it.
  claim if mark.is_pull() and @matches_a_pull() {
    result.width() == min(@width() + tug, widest_swing) and tug > 0
  }

  claim if mark.is_pull() and not @matches_a_pull() { result.width() == (@width() - tug).abs() }

  // Nothing but a pull ever widens it.
  claim if not mark.is_pull() { result.width() <= @width() }

  // A pull that's stronger than the swing starts it the other way.
  claim if mark.is_pull() {
    result.matches_a_pull() == (@matches_a_pull() or tug >= @width())
  }

  // A slip calms the swing without turning it around, and a hold changes nothing.
  claim if mark == :slip {
    result.swing
      == if @height <= 1 or @width() <= @pace.kick {
        0
      } else if @swing > 0 {
        @swing - @pace.kick
      } else {
        @swing + @pace.kick
      }
  }

  claim if mark is :hold | :half_hold { result == self }

  // A mark moves the basket, between the ground and the top, and leaves the swing's timing alone.
  claim result.height == min(lifted(@height, mark), 40)
  claim result.pace == @pace and result.phase == @phase

  height = (@height + mark.lift).clamp(0, pillar_cubits)
  swing = match mark {
    :haul | :heave => @swing
      + mark.force * if @is_in_first_half() { @pace.kick } else { -@pace.kick }
    :hold | :half_hold => @swing
    // A slip takes back as much as a haul adds, and the ground stills the basket altogether.
    :slip => if height == 0 { 0 } else { @swing.sign() * max(@width() - @pace.kick, 0) }
  }

  Rope { ..self, height, swing: swing.clamp(-widest_swing, widest_swing) }
}

// Returns the rope half a beat later.
pub fn Rope.after_tick(self) -> Rope {
  claim result.swing == @swing and result.height == @height

  // A swing runs its full length at one pace, and the next takes a beat less for each ten cubits.
  claim result.phase == (@phase + 1) % (2 * @pace.beats)
  claim result.pace.beats == if result.phase == 0 { max(4 - @height / 10, 1) } else { @pace.beats }

  if @phase + 1 < 2 * @pace.beats {
    Rope { ..self, phase: @phase + 1 }
  } else {
    Rope { ..self, pace: pace_at(@height), phase: 0 }
  }
}

// Returns the rope as the mark ends, and the next one begins.
pub fn Rope.after_playing(self, mark: Mark) -> Rope {
  rope = @after_mark(mark).after_tick()
  if mark.ticks == 2 { rope.after_tick() } else { rope }
}
