// Sums up one bar of the ascent, for its panel.
import ./ascent { Step }
import ./basket { Basket, Item }
import ./score { Cue }

type Steps = List<Step> where it.size > 0

pub data Bar {
  steps: Steps,
  spilled: List<Item>,
  kept: Basket,  // What's still in the basket when the bar ends.
  shown: Step,   // The one moment that the panel has room to draw.
}

// `aboard` is what's in the basket as the bar begins.
pub fn Bar.new(cues: [Cue], aboard: Basket) -> Bar {
  var steps = List<Step>(), spilled = List<Item>(), kept = aboard, blamed: Step? = none
  for cue in cues {
    if cue.event is :mark(step) { steps.push(step) }
    if cue.event is :spill(item) {
      spilled.push(item)
      kept = kept.without(item)
      blamed = steps.last()  // A spill's cue comes just after its pull's.
    }
  }

  shown = blamed else most_telling(steps)
  Bar { steps, spilled, kept, shown }
}

fn most_telling(steps: [Step]) -> Step {
  steps.first_where(step => step.has_arrived())
    else steps.last_where(step => step.mark == :slip)
    else steps.filter(step => step.mark.is_pull()).max_by(step => (step.after.width(), step.tick))
    else steps[0]
}

// The item that spills at the moment shown, or else the one that a wider swing would spill next.
pub fn Bar.item_at_risk(self) -> Item? {
  @spilled.last() else @kept.items().min_by(item => item.limit)
}
