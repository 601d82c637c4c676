// Why the search's tables of numbered states say the right thing about ropes.
part of search

// A cost is that of playing at once, or else a lower one that waiting really achieves.
spec fn is_lowered_by_waits(playing: Costs, costs: Costs, waits: BitSet, height: Height) -> Bool {
  every state in 0..state_count {
    if waits.has(state) {
      1 + costs[after_waiting(state, height)] <= costs[state] < playing[state]
    } else {
      costs[state] == playing[state]
    }
  }
}
