// Checks that a page with one address shows every flaw that a page with any number of them does.
//
// That isn't true order by order. A second address can trap while the first is writable, which puts
// the page in states that one address never reaches. So this follows the set of all the states that
// each kind of page can be in. There are only so many pairs of sets, so it covers every plan.
import ./one_page { Page }
import ./page_states { Part, after_part, after_spare_write, every_page_state, first_part, parts }

// A set of states, with a bit for each.
type States = u64

fn just(page: Page) -> States {
  bits = [
    page.is_dirty,
    page.is_waiting,
    page.is_writable_in_stage_1,
    page.is_writable_in_stage_2,
    page.was_read,
    page.has_uncopied_write,
  ]

  var number = 0
  for at, bit in bits {
    if bit { number += 1 << at }
  }

  u64(1) << number
}

expect every_page_state.map(just) == List.filled_by(64, number => u64(1) << number)

fn after_each(states: States, change: fn(Page) -> Page) -> States {
  var changed: States = 0
  for number, page in every_page_state {
    if ((states >> number) & 1) == 1 { changed |= just(change(page)) }
  }

  changed
}

fn has_escape(states: States) -> Bool {
  every_page_state.any(page => page.has_escape() and (states & just(page)) != 0)
}

// Adds the states that any number of writes lead to.
fn with_writes(states: States, has_spare_address: Bool) -> States {
  var more = states | after_each(states, page => page.after_write())
  if has_spare_address { more |= after_each(states, after_spare_write) }

  if more == states { states } else { with_writes(more, has_spare_address) }
}

fn after_part_and_writes(states: States, part: Part, has_spare_address: Bool) -> States {
  if part is :action(_) { return after_each(states, page => after_part(page, part)) }

  changed = after_each(with_writes(states, has_spare_address), page => after_part(page, part))
  with_writes(changed, has_spare_address)
}

// Every address is writable until the plan's first `protect1`, which can only come in round 1,
// since all rounds are alike. From then on, there may be a protected one to spare.
data Pair { one: States, many: States, has_spare_address: Bool = false, is_round_1: Bool = true }

test "many addresses only let a write escape under a plan that lets one address do so" {
  first = just(after_part(Page {}, first_part))
  start = Pair { one: first, many: first }
  var to_visit: List<Pair> = [start], visited = Set.of([start])
  while to_visit.pop() is some(pair) {
    if has_escape(pair.one) { continue }
    expect not has_escape(pair.many)

    for part in parts {
      has_spare_address = pair.has_spare_address or (pair.is_round_1 and part == :action(:protect1))
      next = Pair {
        one: after_part_and_writes(pair.one, part, has_spare_address: false),
        many: after_part_and_writes(pair.many, part, has_spare_address),
        has_spare_address,
        is_round_1: pair.is_round_1 and part is not :end_of_round,
      }

      if visited.add(next) { to_visit.push(next) }
    }
  }

  expect visited.any(pair => pair.one != pair.many)
}
