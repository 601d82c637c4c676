// Deals the score's bars into panels, with a long wait folded into one. The card and the report
// both take their panels from here.
import ./ascent { Step }
import ./basket { Item }
import ./notation { Mark }
import ./score { Cue, pulses_per_bar }

// Stands for `count` bars in a row. `first` counts bars from 0, and `cues` are that bar's.
pub data Panel { first: Int, count: Int, cues: [Cue] }

pub fn Panel.number(self) -> Int { @first + 1 }

pub fn Panel.steps(self) -> List<Step> {
  @cues.filter_map(cue => if cue.event is :mark(step) { step } else { none })
}

pub fn Panel.is_folded(self) -> Bool { @count > 1 }

pub fn Panel.count_sign(self) -> Text { "×{@count.with_commas()}" }

// The last panel is the hermit's.
pub fn into_panels(cues: [Cue]) -> List<Panel> uses nothing {
  fold_waits(cues.chunks_by(cue => cue.pulse / pulses_per_bar))
}

// The panels follow each other through the bars, with none left out or counted twice.
spec fn counts_each_once(panels: [Panel], bar_count: Int) -> Bool {
  bars_in(panels) == bar_count and every at in 0..panels.size {
    panels[at].first == bars_in(panels[..at])
      and panels[at].count >= 1
      and 0 <= panels[at].first <= bar_count - panels[at].count
  }
}

spec fn bars_in(panels: [Panel]) -> Int {
  last = panels.last() else return 0
  last.first + last.count
}

spec fn has_four_holds_alone(bar: [Cue]) -> Bool {
  bar.count(cue => cue.event is :mark(_)) == 4 and every cue in bar {
    if cue.event is :mark(step) { step.mark == :hold }
  }
}

// The same things happen in both bars, at the same moments.
spec fn is_alike(a: [Cue], b: [Cue]) -> Bool {
  a.size == b.size and every at in 0..a.size {
    a[at].pulse % 32 == b[at].pulse % 32 and match a[at].event {
      :mark(step) => b[at].event is :mark(other) and other.mark == step.mark
      :knock(knock) => b[at].event is :knock(other) and other.item == knock.item
      else => b[at].event == a[at].event
    }
  }
}

fn fold_waits(bars: [[Cue]]) -> List<Panel> {
  claim counts_each_once(result, bars.size)
  claim every panel in result { panel.cues == bars[panel.first] }

  // A fold hides nothing that's heard, and shows nothing that isn't.
  claim every panel in result {
    every at in panel.first..panel.first + panel.count { is_alike(bars[at], panel.cues) }
  }

  // Only waiting bars are folded, and a fold goes on for as long as they're alike.
  claim every panel in result {
    if panel.count > 1 {
      every at in panel.first..panel.first + panel.count { has_four_holds_alone(bars[at]) }
    }
  }

  claim every at in 1..result.size {
    not (has_four_holds_alone(result[at - 1].cues)
      and has_four_holds_alone(result[at].cues)
      and is_alike(result[at].cues, result[at - 1].cues))
  }

  var panels = List<Panel>()
  for at, bar in bars {
    if panels.last() is some(last)
        and is_waiting(last.cues)
        and is_waiting(bar)
        and has_same_rhythm(bar, last.cues) {
      panels[panels.size - 1].count += 1
    } else {
      panels.push(Panel { first: at, count: 1, cues: bar })
    }
  }

  panels
}

fn is_waiting(bar: [Cue]) -> Bool {
  claim result == has_four_holds_alone(bar)

  bar.count(cue => cue.event is :mark(_)) == 4
    and bar.all(cue => if cue.event is :mark(step) { step.mark == :hold } else { true })
}

// A panel can only stand for bars that agree in this, or the card would disagree with the sound.
// Waiting bars don't always: a swing of three beats knocks differently in each, and a swing may
// still be changing pace in the first.
fn has_same_rhythm(a: [Cue], b: [Cue]) -> Bool {
  claim result == is_alike(a, b)

  rhythm(a) == rhythm(b)
}

type Symbol = mark(Mark) | knock(Item) | spill(Item) | thanks

// What a bar's staff shows, and on which of its pulses.
fn rhythm(bar: [Cue]) -> List<(Int, Symbol)> {
  bar.map(cue => (cue.pulse % pulses_per_bar, symbol_of(cue)))
}

fn symbol_of(cue: Cue) -> Symbol {
  match cue.event {
    :mark(step) => :mark(step.mark)
    :knock(knock) => :knock(knock.item)
    :spill(item) => :spill(item)
    :thanks => :thanks
  }
}
