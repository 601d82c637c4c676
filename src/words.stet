// The hermit's thanks, and the words of each panel's caption.
import ./bar { Bar }
import ./basket { Basket, list_items }
import ./rope { pace_at }

// The hermit is told only what arrived, so he can't complain of what didn't.
pub fn thanks(arrived: Basket) -> Str { thanks_for(arrived.bread, arrived.dates, arrived.jar) }

table thanks_for(bread: Bool, dates: Bool, jar: Bool) -> Str {
  true  | true  | true  => "Bread, dates and water. Thank you. Kings have dined on less."
  true  | true  | false => "Bread and dates. Thank you. For water, there is the dew."
  true  | false | true  => "Bread and water. Thank you. It is all that I hoped for."
  false | true  | true  => "Dates and water. Thank you. The day is sweet and cool."
  true  | false | false => "Bread. Thank you. There is enough to share with the sparrows."
  false | true  | false => "Dates. Thank you. I shall make each one last."
  false | false | true  => "Water. Thank you. Nothing is better at this hour."
  false | false | false => "A well-made basket. Thank you. It is good to be thought of."
}

pub fn arrival(arrived: Basket) -> Text { "Arrived: {list_items(arrived.items())}." }

// The first line of a panel's caption.
pub fn instruction(bar: Bar) -> Text {
  // What it says of the swing is true of the one that's shown, which the small print gives.
  claim if result == "Expect a quicker swing." {
    pace_at(bar.steps[bar.steps.size - 1].after.height).beats < bar.shown.after.pace.beats
  }

  claim if result == "The swing is quicker now." {
    bar.shown.after.pace.beats < bar.steps[0].before.pace.beats
  }

  shown = bar.shown
  if not bar.spilled.is_empty() { return "Spilled: the {list_items(bar.spilled)}." }
  if shown.has_arrived() { return "Bring the basket within his reach." }
  if shown.mark == :slip { return "Let the rope slip. Breathe normally." }
  if not shown.mark.is_pull() { return "Hold, and remain calm." }
  if bar.steps.any(step => step.mark.is_pull() and step.tick % 2 == 1) {
    return "Pull off the beat."
  }

  if bar.item_at_risk() is some(item) and 2 * shown.after.width() > item.limit {
    return "Mind the {item.name}."
  }

  if bar.steps.any(step => pace_at(step.after.height).beats < step.after.pace.beats) {
    (first, last, beats) = (bar.steps[0], bar.steps[bar.steps.size - 1], shown.after.pace.beats)
    if pace_at(last.after.height).beats < beats { return "Expect a quicker swing." }

    // A pace only changes on a beat, so the first mark has the first beat's, even if it's off it.
    if beats < first.before.pace.beats { return "The swing is quicker now." }
  }

  if shown.mark == :heave { "Heave with a straight back." } else { "Haul hand over hand." }
}

pub fn small_print(bar: Bar) -> Text {
  rope = bar.shown.after
  height = "{rope.height.with_noun("cubit", "cubits")} up."
  match bar.spilled.size {
    0 => "{height} A swing takes {rope.pace.beats.with_noun("beat", "beats")}."
    1 => "{height} The ringed {bar.shown.mark.title} is to blame."
    else => "{height} The ringed pulls are to blame."
  }
}
