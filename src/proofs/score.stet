// Why the score's four lists, joined and sorted, make a whole score.
part of score

proof fn knocks_end_before_closing(ascent: Ascent, item: Item, pulse: Int) {
  claim if is_due_on_the_way(ascent, item, pulse) { pulse < closing_pulse(ascent) }
}

proof fn order_is_ignored(ascent: Ascent, cues: [Cue], sorted: [Cue]) {
  require is_permutation(sorted, cues)
  claim if has_the_knocks(ascent, cues) { has_the_knocks(ascent, sorted) }
  claim if has_the_spills(ascent, cues) { has_the_spills(ascent, sorted) }
  claim if has_the_marks(ascent, cues) { has_the_marks(ascent, sorted) }
  claim if has_the_thanks(ascent, cues) { has_the_thanks(ascent, sorted) }
}

proof fn parts_make_a_whole(
  ascent: Ascent,
  marks: [Cue],
  spills: [Cue],
  on_the_way: [Cue],
  closing: [Cue],
) {
  require has_the_marks(ascent, marks),
    has_the_spills(ascent, spills),
    has_the_thanks(ascent, closing)
  require every cue in marks { cue.event is :mark(_) and cue.pulse < closing_pulse(ascent) }
  require every cue in spills { cue.event is :spill(_) and cue.pulse < closing_pulse(ascent) }
  require every cue in on_the_way { cue.event is :knock(_) and cue.pulse < closing_pulse(ascent) }
  require every cue in closing { cue.event is :knock(_) | :thanks }
  require every item: Item, pulse: Int {
    knock_count(on_the_way, item, pulse) == Int(is_due_on_the_way(ascent, item, pulse))
  }

  require every item: Item, pulse: Int {
    knock_count(closing, item, pulse) == Int(is_set_down(ascent, item, pulse))
  }

  claim has_the_marks(ascent, marks + spills + on_the_way + closing)
  claim has_the_spills(ascent, marks + spills + on_the_way + closing)
  claim has_the_knocks(ascent, marks + spills + on_the_way + closing)
  claim has_the_thanks(ascent, marks + spills + on_the_way + closing)

  prove every item: Item, pulse: Int { knock_count(marks, item, pulse) == 0 }
  prove every item: Item, pulse: Int { knock_count(spills, item, pulse) == 0 }
  prove every item: Item, pulse: Int {
    not (is_due_on_the_way(ascent, item, pulse) and is_set_down(ascent, item, pulse))
  } by {
    knocks_end_before_closing(ascent, item, pulse)
  }

  prove every item: Item { spill_count(marks, item) == 0 }
  prove every item: Item { spill_count(on_the_way, item) == 0 }
  prove every item: Item { spill_count(closing, item) == 0 }
  prove spills.count(cue => cue.event is :mark(_)) == 0
  prove on_the_way.count(cue => cue.event is :mark(_)) == 0
  prove closing.count(cue => cue.event is :mark(_)) == 0
  prove marks.count(cue => cue.event is :thanks) == 0
  prove spills.count(cue => cue.event is :thanks) == 0
  prove on_the_way.count(cue => cue.event is :thanks) == 0
}
