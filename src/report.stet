// What a run prints about its ascent: a table with a row for each panel of the card but the
// hermit's, and then a summary.
import ./ascent { Ascent, Spill, ticks_per_bar }
import ./basket { list_items }
import ./fold { Panel }
import ./notation { Line, write_line }
import ./performance { Performance }
import ./rescue { Rescue }
import ./score
import ./words

// A line of the table that goes beneath the row of its bar.
data Note { bar: Int, text: Text }

pub fn write(performance: Performance) -> Text {
  (written, played) = (performance.written(), performance.played())
  cues = score.cues(played)
  all_panels = fold.into_panels(cues)
  panels = all_panels[..all_panels.size - 1]
  var notes = spill_notes(played, written.line), summary = how_the_line_fitted(written)
  if performance is :rescued(rescue) {
    notes += half_hold_notes(rescue)
    summary += rescue_summary(rescue, panels)
  }

  summary.push(words.arrival(played.arrived()))
  summary.push("The hermit says: \"{words.thanks(played.arrived())}\"")
  packed = "Packed: {list_items(played.packed.items())}."
  [packed, table_of(panels, notes), summary.join("\n")].join("\n\n")
}

fn table_of(panels: [Panel], notes: [Note]) -> Text {
  notes_by_bar = notes.group_by(note => note.bar)
  var lines: List<Text> = ["panel  marks            cubits  widest swing"]
  for panel in panels {
    lines.push(row(panel))

    // A folded panel has only holds, so none of its bars has a note.
    beneath = notes_by_bar.get(panel.first) else continue
    for note in beneath { lines.push("       {note.text}") }
  }

  lines.join("\n")
}

fn row(panel: Panel) -> Text {
  steps = panel.steps()
  last = steps.last() else panic("every bar has a mark")
  widest = steps.map(step => step.after.width()).max() else panic("every bar has a mark")
  var marks = write_line(steps.map(step => step.mark))
  if panel.is_folded() { marks += " {panel.count_sign()}" }
  "{"{panel.number()}".pad_start(5)}  {marks.pad_end(15)}"
    + "  {"{last.after.height}".pad_start(6)}  {"{widest}°".pad_start(3)}"
}

// Nothing spills once a rescue has begun, so only the writer's marks come before a spill.
fn spill_notes(played: Ascent, written: Line) -> List<Note> {
  played.spills().map(spill => Note {
    bar: spill.step.bar(),
    text: "! {spill_sentence(spill)} It's {place_in(written, spill.index)}.",
  })
}

fn spill_sentence(spill: Spill) -> Text {
  step = spill.step
  beat = "{step.tick % ticks_per_bar / 2 + 1}{if step.tick % 2 == 1 { "½" } else { "" }}"
  "The {step.mark.title} on beat {beat} spills the {spill.item.name}: "
    + "{step.after.width()}° is past {spill.item.limit}°."
}

fn half_hold_notes(rescue: Rescue) -> List<Note> {
  rescue.additions().map(addition => Note {
    bar: addition.step.bar(),
    text: "+ A half hold is added before {place_in(rescue.written.line, addition.index)}.",
  })
}

// Says where in the written line a mark is, since that's what its writer has to change. `index`
// counts the writer's marks that were played before it.
fn place_in(line: Line, index: Int) -> Text {
  round = index / line.size + 1
  repeat = if round > 1 { ", on round {round}" } else { "" }
  "mark {index % line.size + 1} of your line{repeat}"
}

// Has a sentence if the line was shorter or longer than the ascent.
fn how_the_line_fitted(written: Ascent) -> List<Text> {
  unplayed = written.line.size - written.steps.size
  if unplayed == 0 { return [] }
  if unplayed < 0 { return ["Your line was repeated until the basket arrived."] }
  ["The basket arrived with {unplayed.with_noun("mark", "marks")} left unplayed."]
}

fn rescue_summary(rescue: Rescue, panels: [Panel]) -> List<Text> {
  count = rescue.added_count()
  added = if count == 0 { "nothing" } else { count.with_noun("half hold", "half holds") }
  ["The rescue added {added}.", "As played: {as_played(panels)}"]
}

// Every mark that was played, with the folds written out and a space between one bar and the next.
fn as_played(panels: [Panel]) -> Text {
  var bars = List<Text>()
  for panel in panels {
    bars.grow_by(panel.count, panel.steps().map(step => "{step.mark.sign}").join(""))
  }

  bars.join(" ")
}
