// Why following the search's advice gives the best rescue. After each step of any rescue, add the
// half holds so far to those that the search says are still needed. That forecast never falls. It
// stays level if the advice is followed, and rises if a mark is played when the advice was to wait.
part of rescue

spec fn mark_of(written: Ascent, origin: Origin) -> Mark {
  if not origin.is_added and written.steps.get(origin.index) is some(step) {
    step.mark
  } else {
    :half_hold
  }
}

spec fn rope_after(written: Ascent, origins: [Origin]) -> Rope {
  last = origins.last() else return Rope {}
  rope_after(written, origins[..origins.size - 1]).after_playing(mark_of(written, last))
}

spec fn forecast(advice: [Advice], written: Ascent, origins: [Origin]) -> Int {
  done = marks_done(origins)
  origins.size - done + search.fewest(advice, done, rope_after(written, origins))
}

spec fn begins_at(origins: [Origin], start: Int) -> Bool {
  every origin in origins {
    if origin.is_added { origin.index >= start }
  }
}

spec fn stays_within(written: Ascent, origins: [Origin], limit: Int) -> Bool {
  every count in 0..=origins.size { rope_after(written, origins[..count]).width() <= limit }
}

spec fn follows(advice: [Advice], written: Ascent, start: Int, origins: [Origin]) -> Bool {
  every at, origin in origins {
    0 <= origin.index < advice.size
      and origin.is_added
        == (origin.index >= start
          and advice[origin.index].should_wait(rope_after(written, origins[..at])))
  }
}

spec fn is_start(written: Ascent, from: Int, start: Int) -> Bool {
  0 <= start <= written.steps.size
    and every index in 0..written.steps.size { may_begin(written, from, index) == (index >= start) }
}

spec fn is_limit(written: Ascent, from: Int, limit: Int) -> Bool {
  (every item: Item {
    if is_aboard(written, from, item) { limit <= item.limit }
  })
    and (limit == widest_swing
      or any item: Item { is_aboard(written, from, item) and limit == item.limit })
}

proof fn has_the_ropes(written: Ascent, played: Ascent, origins: [Origin], at: Int) {
  require keeps_the_marks(written, played, origins), 0 <= at < origins.size
  claim rope_after(written, origins[..at]) == played.steps[at].before
  claim rope_after(written, origins[..at + 1]).width() == played.steps[at].after.width()

  if at > 0 { has_the_ropes(written, played, origins, at - 1) }
}

proof fn keeps_the_heights(written: Ascent, origins: [Origin], at: Int) {
  require is_in_order(written, origins), 0 <= at < origins.size
  claim rope_after(written, origins[..at]).height == written.steps[origins[at].index].before.height

  if at > 0 { keeps_the_heights(written, origins, at - 1) }
}

proof fn begins_as_written(written: Ascent, origins: [Origin], start: Int, count: Int) {
  require is_in_order(written, origins), begins_at(origins, start)
  require 0 <= count <= start <= marks_done(origins)
  claim count <= origins.size
    and count <= written.steps.size
    and marks_done(origins[..count]) == count
  claim rope_after(written, origins[..count])
    == if count == 0 {
      Rope {}
    } else {
      written.steps[count - 1].before.after_playing(written.steps[count - 1].mark)
    }

  if count > 0 { begins_as_written(written, origins, start, count - 1) }
}

proof fn forecast_never_falls(
  advice: [Advice],
  written: Ascent,
  limit: Int,
  origins: [Origin],
  early: Int,
  late: Int,
) {
  require search.is_best(advice, written.steps, limit)
  require is_in_order(written, origins), stays_within(written, origins, limit)
  require 0 <= early <= late <= origins.size
  claim forecast(advice, written, origins[..early]) <= forecast(advice, written, origins[..late])

  if early < late {
    forecast_never_falls(advice, written, limit, origins, early, late - 1)
    forecast_after_step(advice, written, limit, origins, late - 1)
  }
}

proof fn forecast_after_step(
  advice: [Advice],
  written: Ascent,
  limit: Int,
  origins: [Origin],
  at: Int,
) {
  require search.is_best(advice, written.steps, limit)
  require is_in_order(written, origins), 0 <= at < origins.size

  spec before = forecast(advice, written, origins[..at])
  spec after = forecast(advice, written, origins[..at + 1])
  spec rope = rope_after(written, origins[..at])
  spec index = origins[at].index
  spec is_safe = rope_after(written, origins[..at + 1]).width() <= limit
  spec should_wait = advice[index].should_wait(rope)
  claim if is_safe { before <= after }
  claim if is_safe and should_wait and not origins[at].is_added { before < after }
  claim if origins[at].is_added == should_wait and rope.width() <= limit and limit >= 18 {
    is_safe and before == after
  }

  keeps_the_heights(written, origins, at)
  prove search.is_best_for(advice, index, rope, written.steps[index].mark, limit)
  prove rope_after(written, origins[..at + 1])
    == if origins[at].is_added {
      rope.after_tick()
    } else {
      rope.after_playing(written.steps[index].mark)
    }

  if rope.width() <= limit and limit >= 18 {
    is_never_hopeless(advice, written, limit, index, rope)
  }
}

// No tug is over 18°, so a mark is safe if it's played against the swing, and that chance comes
// within half a swing.
spec fn ticks_until_safe(rope: Rope) -> Int {
  claim 0 <= result <= 4

  if rope.swing == 0 or not rope.matches_a_pull() {
    0
  } else if rope.phase < rope.pace.beats {
    rope.pace.beats - rope.phase
  } else {
    2 * rope.pace.beats - rope.phase
  }
}

proof fn is_never_hopeless(advice: [Advice], written: Ascent, limit: Int, at: Int, rope: Rope) {
  require search.is_best(advice, written.steps, limit), 0 <= at < written.steps.size
  require rope.height == written.steps[at].before.height, rope.width() <= limit, limit >= 18
  claim search.fewest(advice, at, rope)
    <= 4 * (written.steps.size - at - 1) + ticks_until_safe(rope)
  decreases 5 * (written.steps.size - at) + ticks_until_safe(rope)

  prove search.is_best_for(advice, at, rope, written.steps[at].mark, limit)

  if ticks_until_safe(rope) > 0 {
    is_never_hopeless(advice, written, limit, at, rope.after_tick())
  } else if at + 1 < written.steps.size {
    is_never_hopeless(advice, written, limit, at + 1, rope.after_playing(written.steps[at].mark))
  }
}

// All that's known once the advice has been followed.
spec fn is_advised(
  advice: [Advice],
  written: Ascent,
  from: Int,
  start: Int,
  limit: Int,
  origins: [Origin],
) -> Bool {
  is_start(written, from, start)
    and is_limit(written, from, limit)
    and search.is_best(advice, written.steps, limit)
    and is_in_order(written, origins)
    and marks_done(origins) == written.steps.size
    and follows(advice, written, start, origins)
}

proof fn forecast_stays_level(
  advice: [Advice],
  written: Ascent,
  from: Int,
  start: Int,
  limit: Int,
  origins: [Origin],
  count: Int,
) {
  require is_advised(advice, written, from, start, limit, origins), 0 <= count <= origins.size
  claim rope_after(written, origins[..count]).width() <= limit
  claim if count >= start { marks_done(origins[..count]) >= start }
  claim if count >= start {
    forecast(advice, written, origins[..count]) == forecast(advice, written, origins[..start])
  }

  if count > start {
    forecast_stays_level(advice, written, from, start, limit, origins, count - 1)
    forecast_after_step(advice, written, limit, origins, count - 1)
  } else {
    begins_as_written(written, origins, start, count)
  }
}

proof fn advice_rescues(
  advice: [Advice],
  written: Ascent,
  from: Int,
  start: Int,
  limit: Int,
  origins: [Origin],
  played: Ascent,
) {
  require is_advised(advice, written, from, start, limit, origins)
  require keeps_the_marks(written, played, origins), played.packed == written.packed
  claim is_rescue(written, from, played, origins)
  claim spills_nothing_new(written, from, played, origins)

  begins_as_written(written, origins, start, start)
  prove every at in 0..start {
    origins[at].index == at and played.steps[at].after.width() == written.steps[at].after.width()
  } by {
    has_the_ropes(written, played, origins, at)
    begins_as_written(written, origins, start, at)
    begins_as_written(written, origins, start, at + 1)
  }

  prove every at in 0..origins.size { played.steps[at].after.width() <= limit } by {
    has_the_ropes(written, played, origins, at)
    forecast_stays_level(advice, written, from, start, limit, origins, at + 1)
  }
}

proof fn rescues_stay_within(
  written: Ascent,
  from: Int,
  limit: Int,
  played: Ascent,
  origins: [Origin],
) {
  require is_rescue(written, from, played, origins), is_limit(written, from, limit)
  claim stays_within(written, origins, limit)

  prove every count in 1..=origins.size {
    rope_after(written, origins[..count]).width() <= limit
  } by {
    has_the_ropes(written, played, origins, count - 1)
  }
}

proof fn advice_is_unbeaten(
  advice: [Advice],
  written: Ascent,
  from: Int,
  start: Int,
  limit: Int,
  origins: [Origin],
  rival: Ascent,
  other: [Origin],
) {
  require is_advised(advice, written, from, start, limit, origins)
  require is_rescue(written, from, rival, other)
  claim origins.size <= other.size
  claim if origins.size == other.size { keeps_the_groove_longer(origins, other) }

  rescues_stay_within(written, from, limit, rival, other)
  begins_as_written(written, origins, start, start)
  begins_as_written(written, other, start, start)
  forecast_stays_level(advice, written, from, start, limit, origins, origins.size)
  forecast_never_falls(advice, written, limit, other, start, other.size)
  prove every at in 0..min(origins.size, other.size) {
    if origins[..at] == other[..at] and origins[at].is_added and not other[at].is_added {
      origins.size < other.size
    }
  } by {
    if at < start { begins_as_written(written, origins, start, at) }
    forecast_stays_level(advice, written, from, start, limit, origins, at)
    forecast_after_step(advice, written, limit, other, at)
    forecast_never_falls(advice, written, limit, other, at + 1, other.size)
  }
}

spec fn is_line_of(written: Ascent, origins: [Origin], line: [Mark]) -> Bool {
  is_in_order(written, origins)
    and marks_done(origins) == written.steps.size
    and line.size == origins.size
    and every at in 0..line.size { line[at] == mark_of(written, origins[at]) }
}

proof fn climbs_as_written(written: Ascent, origins: [Origin], played: Ascent, at: Int) {
  require is_line_of(written, origins, played.line), 0 <= at < origins.size
  claim at < played.steps.size
    and played.steps[at].before.height == written.steps[origins[at].index].before.height

  if at > 0 {
    climbs_as_written(written, origins, played, at - 1)
    prove played.steps[at - 1].mark == mark_of(written, origins[at - 1])
  }
}

// The line with its half holds arrives on its last mark.
proof fn plays_to_the_end(written: Ascent, origins: [Origin], played: Ascent) {
  require is_line_of(written, origins, played.line)
  claim keeps_the_marks(written, played, origins)

  climbs_as_written(written, origins, played, origins.size - 1)
}

// Each half hold puts off all that follows by a tick.
proof fn line_is_delayed(written: Ascent, origins: [Origin], line: Line, at: Int) {
  require is_line_of(written, origins, line), 0 <= at < origins.size

  spec index = origins[at].index
  claim ascent.height_after(line, at) == written.steps[index].before.height
  claim ascent.ticks_after(line, at) == written.steps[index].tick + at - index

  if at > 0 {
    line_is_delayed(written, origins, line, at - 1)
    prove line[(at - 1) % line.size] == mark_of(written, origins[at - 1])
  }
}

proof fn ascent_is_delayed(written: Ascent, origins: [Origin], played: Ascent, at: Int) {
  require keeps_the_marks(written, played, origins), 0 <= at < origins.size
  claim played.steps[at].tick == written.steps[origins[at].index].tick + at - origins[at].index

  if at > 0 { ascent_is_delayed(written, origins, played, at - 1) }
}

proof fn fewer_arrive_sooner(
  written: Ascent,
  origins: [Origin],
  line: Line,
  rival: Ascent,
  other: [Origin],
) {
  require is_line_of(written, origins, line),
    keeps_the_marks(written, rival, other),
    origins.size <= other.size
  claim ascent.height_after(line, line.size) >= 40
  claim ascent.ticks_after(line, line.size - 1) <= rival.steps[rival.steps.size - 1].tick

  line_is_delayed(written, origins, line, line.size - 1)
  ascent_is_delayed(written, other, rival, other.size - 1)
}

proof fn no_rival_does_better(
  advice: [Advice],
  written: Ascent,
  from: Int,
  start: Int,
  limit: Int,
  origins: [Origin],
  line: Line,
) {
  require is_advised(advice, written, from, start, limit, origins),
    is_line_of(written, origins, line)
  claim every rival: Ascent, other: List<Origin> {
    if is_rescue(written, from, rival, other) {
      origins.size <= other.size
        and (if origins.size == other.size { keeps_the_groove_longer(origins, other) })
        and ascent.height_after(line, line.size) >= 40
        and ascent.ticks_after(line, line.size - 1) <= rival.steps[rival.steps.size - 1].tick
    }
  } by {
    advice_is_unbeaten(advice, written, from, start, limit, origins, rival, other)
    fewer_arrive_sooner(written, origins, line, rival, other)
  }
}
