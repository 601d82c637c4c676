// Deals the score's bars into panels, with a long wait folded into one. The card and the report
// both take their panels from here.
import ./basket { Item }
import ./notation { Mark }
import ./score { Cue, pulses_per_bar }

// Stands for `count` bars in a row. `first` counts bars from 0, and `cues` are that bar's.
pub data Panel { first: Int, count: Int, cues: [Cue] }

pub fn Panel.is_folded(self) -> Bool { @count > 1 }

pub fn Panel.count_sign(self) -> Text { "×{@count.with_commas()}" }

// The last panel is the hermit's.
pub fn into_panels(cues: [Cue]) -> List<Panel> uses nothing {
  var panels = List<Panel>()
  for at, bar in cues.chunks_by(cue => cue.pulse / pulses_per_bar) {
    if panels.last() is some(last) and is_waiting(bar) and rhythm(bar) == rhythm(last.cues) {
      panels[panels.size - 1].count += 1
    } else {
      panels.push(Panel { first: at, count: 1, cues: bar })
    }
  }

  panels
}

fn is_waiting(bar: [Cue]) -> Bool {
  bar.filter_map(cue => if cue.event is :mark(step) { step.mark } else { none })
    == [:hold, :hold, :hold, :hold]
}

type Symbol = mark(Mark) | knock(Item) | spill(Item) | thanks

// What a bar's staff shows, and on which of its pulses. A panel can only stand for bars that agree
// in this, or the card would disagree with the sound. Waiting bars don't always: a swing of three
// beats knocks differently in each, and a swing may still be changing pace in the first.
fn rhythm(bar: [Cue]) -> List<(Int, Symbol)> {
  bar.map(cue => (cue.pulse % pulses_per_bar, symbol_of(cue)))
}

fn symbol_of(cue: Cue) -> Symbol {
  match cue.event {
    :mark(step) => :mark(step.mark)
    :knock(knock) => :knock(knock.item)
    :spill(item) => :spill(item)
    :thanks => :thanks
  }
}
