// Follows one page through an order of turns, written as in `sswssw`.
import ./machine { Cause }
import ./one_page { Page }
import ./plan { Step }
import ./tables { Route }

// A turn takes the plan's next step, or writes the page.
pub table Turn | letter: Str {
  step         | "s"
  write        | "w"
}

// Returns none if the text is empty, or has anything but the turns' letters.
pub fn parse(text: Str) -> List<Turn>? {
  if text.is_empty() { return none }

  var order = List<Turn>()
  for letter in text.bytes {
    order.push(match letter {
      's' => :step
      'w' => :write
      else => return none
    })
  }

  order
}

// All that decides what the remaining turns will do.
pub data State { page: Page = Page {}, next_step: Size = 0 }

pub fn State.after(self, turn: Turn, steps: [Step]) -> State {
  require @next_step < steps.size
  claim never panics
  claim result.next_step < steps.size

  if turn is :write { return State { ..self, page: @page.after_write() } }

  page = @page.after_step(steps[@next_step])
  if @next_step + 1 < steps.size {
    State { page, next_step: @next_step + 1 }
  } else {
    State { page: page.in_new_round(), next_step: 0 }
  }
}

pub spec fn state_after(steps: [Step], order: [Turn]) -> State {
  claim steps.size == 0 or result.next_step < steps.size

  if steps.size == 0 or order.size == 0 { return State {} }
  state_after(steps, order[..order.size - 1]).after(order[order.size - 1], steps)
}

// Whether an order ends with a write that nothing is going to copy.
pub spec fn ends_in_escape(steps: [Step], order: [Turn]) -> Bool {
  state_after(steps, order).page.has_escape()
}

// A turn that was taken, and the page after it. `step` is an index in the plan, or none for a
// write.
pub data Taken { round: Size, step: Size?, page: Page }

pub fn Taken.turn(self) -> Turn {
  if @step is none { :write } else { :step }
}

// The write that escaped, by its turn. Turns are numbered from 1.
pub data ReplayEscape { turn: Size, route: Route, cause: Cause }

pub data Replay { taken: List<Taken>, escape: ReplayEscape? }

// Takes the turns in order, and stops at the first escape.
pub fn run(steps: [Step], order: [Turn]) -> Replay {
  require not steps.is_empty()

  // It takes the turns that it's given, and shows the page as each leaves it.
  claim result.taken.size <= order.size
  claim every index, taken in result.taken {
    taken.turn() == order[index] and taken.page == state_after(steps, order[..index + 1]).page
  }

  // It stops at the first escape, and nowhere else.
  claim every count in 0..result.taken.size { not ends_in_escape(steps, order[..count]) }
  claim (result.escape is not none) == ends_in_escape(steps, order[..result.taken.size])
  claim if result.escape is none { result.taken.size == order.size }

  // It names the latest write.
  claim if result.escape is some(escape) {
    1 <= escape.turn <= result.taken.size
      and order[escape.turn - 1] is :write
      and every index in escape.turn..result.taken.size { order[index] is :step }
  }

  var state = State {}, taken = List<Taken>(), rounds_begun: Size = 0
  var latest_write: (Size, Route)? = none
  for index, turn in order {
    invariant taken.size == index and state == state_after(steps, order[..index])

    invariant if latest_write is some((write_turn, _)) {
      1 <= write_turn <= index
        and order[write_turn - 1] is :write
        and every at in write_turn..index { order[at] is :step }
    }

    step: Size? = if turn is :step { state.next_step } else { none }
    if step == 0 { rounds_begun += 1 }
    if turn is :write { latest_write = (index + 1, state.page.route()) }

    state = state.after(turn, steps)
    taken.push(Taken { round: max(rounds_begun, 1), step, page: state.page })

    if state.page.has_escape() {
      (write_turn, route) = latest_write else panic("only a write can escape")
      cause: Cause = if turn is :write { :not_trapped } else { :bit_wiped }
      return Replay { taken, escape: ReplayEscape { turn: write_turn, route, cause } }
    }
  }

  Replay { taken, escape: none }
}
