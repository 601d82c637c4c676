// Works out where half holds are best added. Adding one changes no mark's height, so all that can
// differ before a mark is the swing and its timing. The search tries every such state, a mark at a
// time from the top down.
import bitset { BitSet }
import ./ascent { Step, max_ticks }
import ./rope { Height, Pace, Rope, widest_swing }

const swing_count = 2 * widest_swing + 1
const state_count = 20 * swing_count  // The four paces have 8, 6, 4 and 2 phases.

// Numbers the ropes of one height, by pace, then phase, then swing.
type State = Int where 0 <= it < state_count

table phases_before(pace: Pace) -> Int {
  :slow  => 0
  :easy  => 8
  :brisk => 14
  :quick => 18
}

fn state_of(rope: Rope) -> State {
  (phases_before(rope.pace) + rope.phase) * swing_count + rope.swing + widest_swing
}

fn rope_in(state: State, height: Height) -> Rope {
  timing = state / swing_count
  pace: Pace = match timing {
    0..=7 => :slow
    8..=13 => :easy
    14..=17 => :brisk
    else => :quick
  }

  swing = state % swing_count - widest_swing
  Rope { height, swing, pace, phase: timing - phases_before(pace) }
}

// A spill costs as much as six hours of half holds, which no rescue has time for.
const hopeless = max_ticks

// For each state, the fewest half holds that bring the basket safely from there to the top.
type Cost = Int where 0 <= it <= hopeless
type Costs = List<Cost> where it.size == state_count

// What to do when one mark is next.
pub type Advice { waits: BitSet }

// Whether to add a half hold now. That's only if playing the mark at once would need more in all.
pub fn Advice.should_wait(self, rope: Rope) -> Bool { @waits.has(state_of(rope)) }

// Returns advice for each step's mark, which keeps the swing within `limit` degrees.
pub fn advise(steps: [Step], limit: Int) -> List<Advice> {
  var advice = List.filled(steps.size, Advice { waits: BitSet() })
  var costs: Costs = List.filled(state_count, Cost(0))
  for at, step in reverse steps {
    costs = costs_of_playing(step, limit, costs)
    advice[at] = Advice { waits: wait_where_cheaper(edit costs, step.before.height) }
  }

  advice
}

// The costs if this step's mark is played at once. `later` has those from the moment that it ends.
fn costs_of_playing(step: Step, limit: Int, later: Costs) -> Costs {
  List.filled_by(state_count, state => {
    rope = rope_in(state, step.before.height).after_playing(step.mark)
    if rope.width() <= limit { later[state_of(rope)] } else { hopeless }
  })
}

// Lowers each cost that a half hold would lower, and returns those states. Waiting leads round in a
// circle, so this goes on until nothing changes.
fn wait_where_cheaper(edit costs: Costs, height: Height) -> BitSet {
  var waits = BitSet(), is_settled = false
  while not is_settled {
    is_settled = true
    for state in reverse 0..state_count {
      cost = 1 + costs[state_of(rope_in(state, height).after_tick())]
      if cost < costs[state] {
        costs[state] = cost
        waits.add(state)
        is_settled = false
      }
    }
  }

  waits
}
