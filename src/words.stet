// What is said about an ascent, on the card and in the terminal.
import ./ascent { Ascent, Spill, ticks_per_bar }
import ./bar { Bar }
import ./basket { Basket, list_items }
import ./fold
import ./notation { Line, write_line }
import ./rescue { Rescue }
import ./rope { pace_at }
import ./score

// The hermit is told only what arrived, so he can't complain of what didn't.
pub fn thanks(arrived: Basket) -> Str { thanks_for(arrived.bread, arrived.dates, arrived.jar) }

table thanks_for(bread: Bool, dates: Bool, jar: Bool) -> Str {
  true  | true  | true  => "Bread, dates and water. Thank you. Kings have dined on less."
  true  | true  | false => "Bread and dates. Thank you. For water, there is the dew."
  true  | false | true  => "Bread and water. Thank you. It is all that I hoped for."
  false | true  | true  => "Dates and water. Thank you. The day is sweet and cool."
  true  | false | false => "Bread. Thank you. There is enough to share with the sparrows."
  false | true  | false => "Dates. Thank you. I shall make each one last."
  false | false | true  => "Water. Thank you. Nothing is better at this hour."
  false | false | false => "A well-made basket. Thank you. It is good to be thought of."
}

pub fn arrival(arrived: Basket) -> Text { "Arrived: {list_items(arrived.items())}." }

// The first line of a panel's caption.
pub fn instruction(bar: Bar) -> Text {
  // What it says of the swing is true of the one that's shown, which the small print gives.
  claim if result == "Expect a quicker swing." {
    pace_at(bar.steps[bar.steps.size - 1].after.height).beats < bar.shown.after.pace.beats
  }

  claim if result == "The swing is quicker now." {
    bar.shown.after.pace.beats < bar.steps[0].before.pace.beats
  }

  shown = bar.shown
  if not bar.spilled.is_empty() { return "Spilled: the {list_items(bar.spilled)}." }
  if shown.has_arrived() { return "Bring the basket within his reach." }
  if shown.mark == :slip { return "Let the rope slip. Breathe normally." }
  if not shown.mark.is_pull() { return "Hold, and remain calm." }
  if bar.steps.any(step => step.mark.is_pull() and step.tick % 2 == 1) {
    return "Pull off the beat."
  }

  if bar.item_at_risk() is some(item) and 2 * shown.after.width() > item.limit {
    return "Mind the {item.name}."
  }

  if bar.steps.any(step => pace_at(step.after.height).beats < step.after.pace.beats) {
    (first, last, beats) = (bar.steps[0], bar.steps[bar.steps.size - 1], shown.after.pace.beats)
    if pace_at(last.after.height).beats < beats { return "Expect a quicker swing." }

    // A pace only changes on a beat, so the first mark has the first beat's, even if it's off it.
    if beats < first.before.pace.beats { return "The swing is quicker now." }
  }

  if shown.mark == :heave { "Heave with a straight back." } else { "Haul hand over hand." }
}

pub fn small_print(bar: Bar) -> Text {
  rope = bar.shown.after
  height = "{rope.height.with_noun("cubit", "cubits")} up."
  match bar.spilled.size {
    0 => "{height} A swing takes {rope.pace.beats.with_noun("beat", "beats")}."
    1 => "{height} The ringed {bar.shown.mark.title} is to blame."
    else => "{height} The ringed pulls are to blame."
  }
}

// Says where in the written line a mark is, since that's what its writer has to change. `index`
// counts the writer's marks that were played before it.
fn place_in(line: Line, index: Int) -> Text {
  round = index / line.size + 1
  repeat = if round > 1 { ", on round {round}" } else { "" }
  "mark {index % line.size + 1} of your line{repeat}"
}

fn spill_sentence(spill: Spill, place: Str) -> Text {
  step = spill.step
  beat = "{step.tick % ticks_per_bar / 2 + 1}{if step.tick % 2 == 1 { "½" } else { "" }}"
  "The {step.mark.title} on beat {beat} spills the {spill.item.name}: "
    + "{step.after.width()}° is past {spill.item.limit}°. It's {place}."
}

// Every mark that was played, with a space between one bar's and the next's.
fn as_played(ascent: Ascent) -> Text {
  bars = ascent.steps.chunks_by(step => step.bar())
  bars.map(bar => bar.map(step => "{step.mark.sign}").join("")).join(" ")
}

// Has a row for each panel of the card but the hermit's. If there's a rescue, `ascent` is the one
// that it played.
pub fn report(ascent: Ascent, rescued: Rescue? = none) -> Text {
  written = rescued?.written else ascent
  var lines: List<Text> = ["Packed: {list_items(ascent.packed.items())}.", ""]
  lines.push("panel  marks            cubits  widest swing")
  spills = ascent.spills()
  bars = ascent.steps.chunks_by(step => step.bar())
  cues = score.cues(ascent)
  panels = fold.into_panels(cues)
  var done = 0
  for panel in panels[..panels.size - 1] {
    bar = bars[panel.first]
    last = bar[bar.size - 1]
    widest = bar.map(step => step.after.width()).max() else panic("every bar has a mark")
    var marks = write_line(bar.map(step => step.mark))
    if panel.is_folded() { marks += " {panel.count_sign()}" }
    lines.push(
      "{"{last.bar() + 1}".pad_start(5)}  {marks.pad_end(15)}"
        + "  {"{last.after.height}".pad_start(6)}  {"{widest}°".pad_start(3)}"
    )
    for spill in spills {
      if spill.step.bar() != last.bar() { continue }

      // Nothing spills once a rescue has begun, so only the writer's marks come before a spill.
      lines.push("       ! {spill_sentence(spill, place_in(written.line, spill.index))}")
    }

    if rescued?.origins is some(origins) {
      for origin in origins[done..done + bar.size].filter(origin => origin.is_added) {
        lines.push("       + A half hold is added before {place_in(written.line, origin.index)}.")
      }
    }

    done += bar.size * panel.count
  }

  lines.push("")
  unplayed = written.line.size - written.steps.size
  if unplayed < 0 {
    lines.push("Your line was repeated until the basket arrived.")
  }

  if unplayed > 0 {
    lines.push("The basket arrived with {unplayed.with_noun("mark", "marks")} left unplayed.")
  }

  if rescued?.added_count() is some(count) {
    added = if count == 0 { "nothing" } else { count.with_noun("half hold", "half holds") }
    lines.push("The rescue added {added}.")
    lines.push("As played: {as_played(ascent)}")
  }

  lines.push(arrival(ascent.arrived()))
  lines.push("The hermit says: \"{thanks(ascent.arrived())}\"")
  lines.join("\n")
}
