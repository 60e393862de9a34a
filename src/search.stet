// Decides whether a plan can lose a write, by trying every order of turns on one page.
import ./plan { Step }
import ./replay { State, Turn, ends_in_escape, state_after }

pub spec fn can_lose_a_write(steps: [Step]) -> Bool {
  any order: [Turn] { ends_in_escape(steps, order) }
}

// Returns the shortest order that lets a write escape, and the first alphabetically if several do.
// Returns none if no order of any length does.
pub fn shortest_escape(steps: [Step]) -> List<Turn>? {
  require not steps.is_empty()
  claim (result is not none) == can_lose_a_write(steps)
  claim if result is some(found) { ends_in_escape(steps, found) }
  claim if result is some(found) {
    every order: [Turn] {
      if order.size < found.size { not ends_in_escape(steps, order) }
    }
  }

  // The search is breadth first. The frontier is the states that take `turn_count` turns to reach.
  var reached = Map<State, Arrival>(), frontier: List<State> = [State {}]
  reached[State {}] = Arrival { last: none, order: proof_only([]) }
  spec var turn_count = 0
  while not frontier.is_empty() {
    invariant turn_count >= 0 and is_traced(reached, steps) and reached.has(State {})
    invariant every state in frontier {
      reached.has(state) and reached[state].order.size == turn_count
    }

    invariant every state, _ in reached { frontier.has(state) or is_done(state, reached, steps) }
    invariant every order: [Turn] {
      if order.size <= turn_count { reached.has(state_after(steps, order)) }
    }

    invariant every order: [Turn] {
      if order.size < turn_count { not ends_in_escape(steps, order) }
    }

    if frontier.first_where(state => state.page.has_escape()) is some(state) {
      return order_to(state, reached, steps)
    }

    frontier = advance(frontier, edit reached, steps)
    spec turn_count += 1
  }

  prove every order: [Turn] { reached.has(state_after(steps, order)) } by {
    none_is_missed(reached, steps, order)
  }

  none
}

// How a state was first reached: the state before it and the turn from there, unless it's the
// start.
type Arrival { last: (State, Turn)?, order: ProofOnly<List<Turn>> }

// Takes each turn from each state of the frontier, and returns the states that are new. It tries
// `s` before `w`, so the frontier stays in the alphabetical order of the turns that lead to it.
fn advance(frontier: [State], edit reached: Map<State, Arrival>, steps: [Step]) -> List<State> {
  proved require steps.size > 0
    and is_traced(reached, steps)
    and every state in frontier { reached.has(state) }
  claim is_traced(reached, steps)
  claim every state, _ in old reached { reached.has(state) }
  claim every state, _ in reached { (old reached).has(state) or result.has(state) }
  claim every from in frontier { is_expanded(from, reached, steps) }
  claim every state in result {
    reached.has(state) and any from in frontier {
      reached[state].order.size == (old reached)[from].order.size + 1
    }
  }

  var new_states = List<State>()
  for at, from in frontier {
    invariant is_traced(reached, steps)
    invariant every state, arrival in old reached {
      reached.has(state) and reached[state].order == arrival.order
    }

    invariant every done in frontier[..at] { is_expanded(done, reached, steps) }

    for turn in [Turn.step, Turn.write] {
      state = from.after(turn, steps)
      if reached.has(state) { continue }

      reached[state] = Arrival {
        last: (from, turn),
        order: proof_only(reached[from].order + [turn]),
      }

      new_states.push(state)
    }
  }

  new_states
}

fn order_to(goal: State, reached: Map<State, Arrival>, steps: [Step]) -> List<Turn> {
  proved require is_traced(reached, steps) and reached.has(goal)
  claim result == reached[goal].order

  var backwards = List<Turn>(), state = goal
  while reached[state].last is some((from, turn)) {
    invariant reached.has(state)
      and reached[state].order + backwards.reversed() == reached[goal].order

    backwards.push(turn)
    state = from
  }

  backwards.reversed()
}

// Whether each state's order leads to it, and can be found by following the arrivals back.
spec fn is_traced(reached: Map<State, Arrival>, steps: [Step]) -> Bool {
  every state, arrival in reached {
    state == state_after(steps, arrival.order)
      and if arrival.last is some((from, turn)) {
        reached.has(from) and arrival.order == reached[from].order + [turn]
      } else {
        arrival.order.size == 0
      }
  }
}

spec fn is_expanded(state: State, reached: Map<State, Arrival>, steps: [Step]) -> Bool {
  state.next_step < steps.size
    and reached.has(state.after(:step, steps))
    and reached.has(state.after(:write, steps))
}

spec fn is_done(state: State, reached: Map<State, Arrival>, steps: [Step]) -> Bool {
  not state.page.has_escape() and is_expanded(state, reached, steps)
}

proof fn none_is_missed(reached: Map<State, Arrival>, steps: [Step], order: [Turn]) {
  require reached.has(State {}), every state, _ in reached { is_expanded(state, reached, steps) }
  claim reached.has(state_after(steps, order))

  if order.size > 0 { none_is_missed(reached, steps, order[..order.size - 1]) }
}
