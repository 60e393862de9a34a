import ./machine { Escape }
import ./sample_machines { OnePageMachine }

expect parse("sws") == [Turn.step, Turn.write, Turn.step]

test "an order has at least one turn, and nothing else" {
  expect parse(each("", "sxw", "S", "s w", "s,w", "sw\n", "ŝ")) is none
}

test "an order is read as it's written" (first: Turn, rest: List<Turn>) {
  order = [first] + rest
  expect parse(order.map(turn => turn.letter).join("")) == order
}

// Takes the same turns on the machine that an ordinary run uses. Returns the round of each turn
// that it took, and the first escape.
fn on_the_machine(steps: [Step], order: [Turn]) -> (List<Size>, ReplayEscape?) {
  var real = OnePageMachine(), rounds = List<Size>(), write_turns = List<Size>()
  for index, turn in order {
    steps_taken = index - write_turns.size
    rounds.push(max((steps_taken + if turn is :step { 1 } else { 0 }).ceil_div(steps.size), 1))

    if turn is :write {
      real.write()
      write_turns.push(index + 1)
    } else {
      if steps_taken % steps.size == 0 { real.begin_round() }
      real.take_step(steps[steps_taken % steps.size])
    }

    Escape { write, cause } = real.guest.first_escape else continue
    return (rounds, ReplayEscape { turn: write_turns[write.number - 1], route: write.route, cause })
  }

  (rounds, none)
}

fn expect_same_as_the_machine(steps: [Step], order: [Turn]) {
  replay = run(steps, order)
  expect (replay.taken.map(taken => taken.round), replay.escape) == on_the_machine(steps, order)
}

test "a replay of any plan agrees with the machine" (
  first: Step,
  rest: List<Step>,
  order: List<Turn>,
) {
  expect_same_as_the_machine([first] + rest, order)
}

test "every order of ten turns agrees with the machine, for each reason that a write can escape" {
  steps = plan.parse(
    each(
      plan.default_text,
      "harvest+protect1,copy",
      "harvest,protect1,protect2,copy",
      "read,clear+protect1+protect2,copy",
      "harvest+protect1+protect2,copy,clear+read",
    )
  )

  for bits in 0..1 << 10 {
    order = List.filled_by(10, at => if ((bits >> at) & 1) == 0 { Turn.step } else { Turn.write })
    expect_same_as_the_machine(steps, order)
  }
}

test "a wiped bit is blamed on the page's latest write, and not on the one that trapped" {
  replay = run(plan.parse("read,clear+protect1+protect2,copy"), parse("sssswwsws") else [])
  expect replay.taken.size == 7
  expect replay.escape == ReplayEscape { turn: 6, route: :cached, cause: :bit_wiped }
}
