// What counts as a rescue, and which is best. Only claims use these, and they know nothing of the
// search.
part of rescue

// How many of the writer's marks these steps play.
spec fn marks_done(origins: [Origin]) -> Int {
  last = origins.last() else return 0
  if last.is_added { last.index } else { last.index + 1 }
}

// No mark is skipped or repeated.
spec fn is_in_order(written: Ascent, origins: [Origin]) -> Bool {
  every at in 0..origins.size {
    origins[at].index == marks_done(origins[..at]) and 0 <= origins[at].index < written.steps.size
  }
}

// `played` has all of the writer's played marks, in order, and nothing else but half holds.
spec fn keeps_the_marks(written: Ascent, played: Ascent, origins: [Origin]) -> Bool {
  origins.size == played.steps.size
    and is_in_order(written, origins)
    and marks_done(origins) == written.steps.size
    and every at, origin in origins {
      played.steps[at].mark
        == if origin.is_added { :half_hold } else { written.steps[origin.index].mark }
    }
}

// Whether the rescue may begin before the writer's mark at `index`.
spec fn may_begin(written: Ascent, from: Int, index: Int) -> Bool {
  from == 0 or any at, step in written.steps { at < index and step.after.height >= from }
}

// Whether the item is in the basket when the rescue may begin.
spec fn is_aboard(written: Ascent, from: Int, item: Item) -> Bool {
  written.packed.has(item) and if written.blame(item) is some(at) { may_begin(written, from, at) }
}

spec fn is_rescue(written: Ascent, from: Int, played: Ascent, origins: [Origin]) -> Bool {
  played.packed == written.packed
    and keeps_the_marks(written, played, origins)
    and (every origin in origins {
      if origin.is_added { may_begin(written, from, origin.index) }
    })
    and every item: Item {
      if is_aboard(written, from, item) { played.arrived().has(item) }
    }
}

// Where two rescues first part, it's the other that breaks the groove.
spec fn keeps_the_groove_longer(origins: [Origin], other: [Origin]) -> Bool {
  every at in 0..min(origins.size, other.size) {
    if origins[..at] == other[..at] and origins[at].is_added { other[at].is_added }
  }
}

// Anything that spills was past saving, and is blamed on the same one of the writer's marks.
spec fn spills_nothing_new(written: Ascent, from: Int, played: Ascent, origins: [Origin]) -> Bool {
  every item: Item {
    played.blame(item) == (if is_aboard(written, from, item) { none } else { written.blame(item) })
      and if played.blame(item) is some(at) { at < origins.size and origins[at].index == at }
  }
}
