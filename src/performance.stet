// What a run plays: the line as it was written, or else its rescue.
import ./ascent { Ascent }
import ./rescue { Rescue }

pub type Performance = as_written(Ascent) | rescued(Rescue)

// The ascent that the card, the sound and the report's table are made from.
pub fn Performance.played(self) -> read Ascent {
  match self {
    :as_written(ascent) => ascent
    :rescued(rescue) => rescue.played
  }
}

// The ascent of the writer's own line.
pub fn Performance.written(self) -> read Ascent {
  match self {
    :as_written(ascent) => ascent
    :rescued(rescue) => rescue.written
  }
}

// When each half hold that a rescue added is played.
pub fn Performance.added_ticks(self) -> Set<Int> {
  match self {
    :as_written(_) => Set()
    :rescued(rescue) => rescue.added_ticks()
  }
}
