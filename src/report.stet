// What a run prints about its ascent.
import ./ascent { Ascent, Spill, ticks_per_bar }
import ./basket { list_items }
import ./fold
import ./notation { Line, write_line }
import ./rescue { Rescue }
import ./score
import ./words { arrival, thanks }

// Says where in the written line a mark is, since that's what its writer has to change. `index`
// counts the writer's marks that were played before it.
fn place_in(line: Line, index: Int) -> Text {
  round = index / line.size + 1
  repeat = if round > 1 { ", on round {round}" } else { "" }
  "mark {index % line.size + 1} of your line{repeat}"
}

fn spill_sentence(spill: Spill, place: Str) -> Text {
  step = spill.step
  beat = "{step.tick % ticks_per_bar / 2 + 1}{if step.tick % 2 == 1 { "½" } else { "" }}"
  "The {step.mark.title} on beat {beat} spills the {spill.item.name}: "
    + "{step.after.width()}° is past {spill.item.limit}°. It's {place}."
}

// Every mark that was played, with a space between one bar's and the next's.
fn as_played(ascent: Ascent) -> Text {
  bars = ascent.steps.chunks_by(step => step.bar())
  bars.map(bar => bar.map(step => "{step.mark.sign}").join("")).join(" ")
}

// Has a row for each panel of the card but the hermit's. If there's a rescue, `ascent` is the one
// that it played.
pub fn write(ascent: Ascent, rescued: Rescue? = none) -> Text {
  written = rescued?.written else ascent
  var lines: List<Text> = ["Packed: {list_items(ascent.packed.items())}.", ""]
  lines.push("panel  marks            cubits  widest swing")
  spills = ascent.spills()
  bars = ascent.steps.chunks_by(step => step.bar())
  cues = score.cues(ascent)
  panels = fold.into_panels(cues)
  var done = 0
  for panel in panels[..panels.size - 1] {
    bar = bars[panel.first]
    last = bar[bar.size - 1]
    widest = bar.map(step => step.after.width()).max() else panic("every bar has a mark")
    var marks = write_line(bar.map(step => step.mark))
    if panel.is_folded() { marks += " {panel.count_sign()}" }
    lines.push(
      "{"{last.bar() + 1}".pad_start(5)}  {marks.pad_end(15)}"
        + "  {"{last.after.height}".pad_start(6)}  {"{widest}°".pad_start(3)}"
    )
    for spill in spills {
      if spill.step.bar() != last.bar() { continue }

      // Nothing spills once a rescue has begun, so only the writer's marks come before a spill.
      lines.push("       ! {spill_sentence(spill, place_in(written.line, spill.index))}")
    }

    if rescued?.origins is some(origins) {
      for origin in origins[done..done + bar.size].filter(origin => origin.is_added) {
        lines.push("       + A half hold is added before {place_in(written.line, origin.index)}.")
      }
    }

    done += bar.size * panel.count
  }

  lines.push("")
  unplayed = written.line.size - written.steps.size
  if unplayed < 0 {
    lines.push("Your line was repeated until the basket arrived.")
  }

  if unplayed > 0 {
    lines.push("The basket arrived with {unplayed.with_noun("mark", "marks")} left unplayed.")
  }

  if rescued?.added_count() is some(count) {
    added = if count == 0 { "nothing" } else { count.with_noun("half hold", "half holds") }
    lines.push("The rescue added {added}.")
    lines.push("As played: {as_played(ascent)}")
  }

  lines.push(arrival(ascent.arrived()))
  lines.push("The hermit says: \"{thanks(ascent.arrived())}\"")
  lines.join("\n")
}
