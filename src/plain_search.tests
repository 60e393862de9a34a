// Decides whether a plan can lose a write, by trying every order of turns on one page that has two
// addresses. It calls none of the machine's code. The tests compare the command with it.
import ./plan { Step }

type Page {
  is_dirty: Bool = true,
  is_waiting: Bool = false,
  is_stale: Bool = true,
  was_read: Bool = false,  // In this round
  writable_addresses: [Bool; 2] = [true, true],
  is_writable_in_stage_2: Bool = true,
}

fn after_write(take page: Page, address: Size) -> Page {
  if not page.writable_addresses[address] {
    if not page.is_writable_in_stage_2 { page.is_dirty = true }
    page.writable_addresses[address] = true
    page.is_writable_in_stage_2 = true
  }

  Page { ..page, is_stale: true }
}

fn after_step(take page: Page, step: Step) -> Page {
  :each_word(actions) = step else {
    return if page.is_waiting { Page { ..page, is_waiting: false, is_stale: false } } else { page }
  }

  for action in actions {
    if action is :harvest | :read and page.is_dirty {
      (page.is_waiting, page.was_read) = (true, true)
    }

    if action is :harvest | :clear { page.is_dirty = false }
    if action is :protect1 and page.was_read { page.writable_addresses = [false, false] }
    if action is :protect2 and page.was_read { page.is_writable_in_stage_2 = false }
  }

  page
}

pub fn can_lose_a_write(steps: [Step]) -> Bool {
  // Each state is a page, and the index of the next step.
  var to_visit: List<(Page, Int)> = [(Page {}, 0)], visited = List<(Page, Int)>()
  while to_visit.pop() is some((page, at)) {
    if page.is_stale and not page.is_dirty and not page.is_waiting { return true }
    if visited.has((page, at)) { continue }
    visited.push((page, at))

    for address in 0..2 { to_visit.push((after_write(page, address), at)) }
    to_visit.push(
      if at == steps.size {
        (Page { ..page, was_read: false }, 0)
      } else {
        (after_step(page, steps[at]), at + 1)
      }
    )
  }

  false
}

expect not can_lose_a_write(plan.parse(plan.default_text))
expect can_lose_a_write(plan.parse("read,clear+protect1+protect2,copy"))

// Every plan that begins with `start`, and then has each of the `rest` once.
fn every_order(start: Str, rest: [Text]) -> List<Text> {
  if rest.is_empty() { return [start] }

  var plans = List<Text>()
  for name in rest {
    others = rest.filter(other => other != name)
    plans.append(every_order("{start},{name}", others))
    if name != "copy" and not start.ends_with("copy") {
      plans.append(every_order("{start}+{name}", others))
    }
  }

  plans
}

pub const usual_plans = every_order("harvest", ["protect1", "protect2", "copy"])
  + every_order("read", ["clear", "protect1", "protect2", "copy"])

expect usual_plans.size == 136
