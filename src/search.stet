// Decides whether a plan can lose a write, by trying every order of turns on one page.
import ./plan { Step }
import ./replay { State, Turn }

// The last turn of the first order that was found to lead to a state.
type Arrival { from: State, turn: Turn }

// Returns the shortest order that lets a write escape, and the first alphabetically if several do.
// Returns none if no order of any length does.
pub fn shortest_escape(steps: [Step]) -> List<Turn>? {
  require not steps.is_empty()

  // The search is breadth first, and visits each state once. It tries `s` before `w`, so the
  // frontier stays in the alphabetical order of the turns that lead to it.
  var reached = Map<State, Arrival?>(), frontier: List<State> = [State {}]
  reached[State {}] = none
  while not frontier.is_empty() {
    var next_frontier = List<State>()
    for from in frontier {
      for turn in [Turn.step, Turn.write] {
        state = from.after(turn, steps)
        if state.page.has_escape() { return order_to(from, reached) + [turn] }
        if reached.has(state) { continue }

        reached[state] = Arrival { from, turn }
        next_frontier.push(state)
      }
    }

    frontier = next_frontier
  }

  none
}

fn order_to(goal: State, reached: Map<State, Arrival?>) -> List<Turn> {
  var order = List<Turn>(), state = goal
  while reached[state] is some(arrival) {
    order.push(arrival.turn)
    state = arrival.from
  }

  order.reversed()
}
