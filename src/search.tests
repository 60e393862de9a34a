import ./plain_search
import ./sample_plans { generated_plan }

// Replays every order of up to `longest` turns, shortest first and then alphabetically.
fn first_by_brute_force(steps: [Step], longest: Int) -> List<Turn>? {
  for size in 1..=longest {
    for bits in 0..1 << size {
      order = List.filled_by(size, at => Turn.all[(bits >> (size - 1 - at)) & 1])
      if replay.run(steps, order).escape is not none { return order }
    }
  }

  none
}

fn expect_the_right_answer(steps: [Step]) {
  found = shortest_escape(steps)
  expect (found is not none) == plain_search.can_lose_a_write(steps)

  if found is some(order) {
    replayed = replay.run(steps, order)
    expect replayed.escape is not none and replayed.taken.size == order.size
    expect first_by_brute_force(steps, order.size) == order
  }
}

test "every plan that takes each action once gets its shortest escape, if it has one" {
  expect_the_right_answer(plan.parse(each(plain_search.usual_plans)))
}

type Steps = List<Step> where it.size <= 2

test "so does a generated plan" (begins_with_read: Bool, before_copy: Steps, after_copy: Steps) {
  expect_the_right_answer(generated_plan(begins_with_read, before_copy, after_copy))
}

// Generated plans nearly always lose a write at once.
test "so does the default plan, with other steps among its own" (middle: Steps, end: Steps) {
  [harvest, send] = plan.default_steps else panic("the default plan has two steps")
  expect_the_right_answer([harvest] + middle + [send] + end)
}

test "of several shortest orders, it takes the first alphabetically" {
  steps = plan.parse("harvest+protect1+protect2,copy,protect1,clear")
  for letters in ["sswss", "sssws"] {
    expect replay.run(steps, replay.parse(letters) else []).escape is not none
  }

  expect shortest_escape(steps) == replay.parse("sssws")
}

test "it finds an escape that takes more than a round of a long plan" {
  steps = plan.parse("read,clear+protect1+protect2" + ",copy".repeat(9_998))
  expect shortest_escape(steps) == replay.parse("s".repeat(10_001) + "ws")
}
