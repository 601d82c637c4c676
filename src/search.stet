// Works out where half holds are best added. Adding one changes no mark's height, so all that can
// differ before a mark is the swing and its timing. The search tries every such state, a mark at a
// time from the top down.
part proofs/search

import bitset { BitSet }
import ./ascent { Step }
import ./notation { Mark }
import ./rope { Height, Pace, Rope, widest_swing }

const swing_count = 2 * widest_swing + 1
const state_count = 20 * swing_count  // The four paces have 8, 6, 4 and 2 phases.

// Numbers the ropes of one height, by pace, then phase, then swing.
type State = Int where 0 <= it < state_count

table phases_before(pace: Pace) -> Int {
  :slow  => 0
  :easy  => 8
  :brisk => 14
  :quick => 18
}

fn state_of(rope: Rope) -> State {
  (phases_before(rope.pace) + rope.phase) * swing_count + rope.swing + widest_swing
}

fn rope_in(state: State, height: Height) -> Rope {
  claim state_of(result) == state and result.height == height

  timing = state / swing_count
  pace: Pace = match timing {
    0..=7 => :slow
    8..=13 => :easy
    14..=17 => :brisk
    else => :quick
  }

  swing = state % swing_count - widest_swing
  Rope { height, swing, pace, phase: timing - phases_before(pace) }
}

// A spill costs more than any rescue, since no mark needs more than four half holds.
pub const hopeless = 1 << 62

// For each state, the fewest half holds that bring the basket safely from there to the top.
type Cost = Int where 0 <= it <= hopeless
type Costs = List<Cost> where it.size == state_count

// What to do when one mark is next.
pub type Advice { waits: BitSet, costs: ProofOnly<Costs> }

// Whether to add a half hold now. That's only if playing the mark at once would need more in all.
pub fn Advice.should_wait(self, rope: Rope) -> Bool { @waits.has(state_of(rope)) }

// The half holds that are still needed from this rope, if mark `at` is next.
pub spec fn fewest(advice: [Advice], at: Int, rope: Rope) -> Int {
  claim 0 <= result <= hopeless

  if 0 <= at < advice.size { advice[at].costs[state_of(rope)] } else { 0 }
}

// The advice takes the cheaper of playing and waiting, and plays if they tie.
pub spec fn is_best_for(advice: [Advice], at: Int, rope: Rope, mark: Mark, limit: Int) -> Bool {
  after = rope.after_playing(mark)
  playing = if after.width() <= limit { fewest(advice, at + 1, after) } else { hopeless }
  waiting = 1 + fewest(advice, at, rope.after_tick())
  0 <= at < advice.size
    and fewest(advice, at, rope) == min(playing, waiting)
    and advice[at].should_wait(rope) == (waiting < playing)
}

pub spec fn is_best(advice: [Advice], steps: [Step], limit: Int) -> Bool {
  advice.size == steps.size and every at in 0..steps.size {
    every rope: Rope {
      if rope.height == steps[at].before.height {
        is_best_for(advice, at, rope, steps[at].mark, limit)
      }
    }
  }
}

// Returns advice for each step's mark, which keeps the swing within `limit` degrees.
pub fn advise(steps: [Step], limit: Int) -> List<Advice> {
  claim is_best(result, steps, limit)

  var costs: Costs = List.filled(state_count, Cost(0))
  var advice = List.filled(steps.size, Advice { waits: BitSet(), costs: proof_only(costs) })
  for at, step in reverse steps {
    invariant every rope: Rope { costs[state_of(rope)] == fewest(advice, at, rope) }
    invariant every done in at..steps.size {
      every rope: Rope {
        if rope.height == steps[done].before.height {
          is_best_for(advice, done, rope, steps[done].mark, limit)
        }
      }
    }

    costs = costs_of_playing(step, limit, costs)
    waits = wait_where_cheaper(edit costs, step.before.height)
    advice[at] = Advice { waits, costs: proof_only(costs) }
  }

  advice
}

// The costs if this step's mark is played at once. `later` has those from the moment that it ends.
fn costs_of_playing(step: Step, limit: Int, later: Costs) -> Costs {
  claim every rope: Rope {
    after = rope.after_playing(step.mark)
    if rope.height == step.before.height {
      result[state_of(rope)]
        == if after.width() <= limit { later[state_of(after)] } else { hopeless }
    }
  }

  List.filled_by(state_count, state => {
    after = rope_in(state, step.before.height).after_playing(step.mark)
    if after.width() <= limit { later[state_of(after)] } else { hopeless }
  })
}

fn after_waiting(state: State, height: Height) -> State {
  state_of(rope_in(state, height).after_tick())
}

// Lowers each cost that a half hold would lower, and returns those states. Waiting leads round in a
// circle, so this goes on until nothing changes.
fn wait_where_cheaper(edit costs: Costs, height: Height) -> BitSet {
  claim every rope: Rope {
    (playing, waiting) = ((old costs)[state_of(rope)], 1 + costs[state_of(rope.after_tick())])
    if rope.height == height {
      costs[state_of(rope)] == min(playing, waiting)
        and result.has(state_of(rope)) == (waiting < playing)
    }
  }

  var waits = BitSet(), is_settled = false
  while not is_settled {
    invariant is_lowered_by_waits(old costs, costs, waits, height)
    invariant if is_settled {
      every done in 0..state_count { costs[done] <= 1 + costs[after_waiting(done, height)] }
    }

    is_settled = true
    for state in reverse 0..state_count {
      invariant if is_settled {
        every done in state..state_count { costs[done] <= 1 + costs[after_waiting(done, height)] }
      }

      cost = 1 + costs[after_waiting(state, height)]
      if cost < costs[state] {
        costs[state] = cost
        waits.add(state)
        is_settled = false
      }
    }
  }

  waits
}
