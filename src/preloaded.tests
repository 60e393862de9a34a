// Checks that a search, whose page starts out dirty, shows every flaw that a preloaded page can.
//
// A plan either clears bits or doesn't, and there's a test of each kind. Both cover every plan.
import ./one_page { Page, preloaded_page }
import ./page_states { Part, after_part, after_spare_write, every_page_state, first_part, parts }

// Takes the parts with no writes between them.
fn after_parts(take page: Page, plan: [Part]) -> Page {
  for part in plan { page = after_part(page, part) }
  page
}

fn after_idle_round(page: Page, plan: [Part]) -> Page { after_parts(page, plan).in_new_round() }

// One plan for each thing that an idle round can do to a page's states. Some have no copy yet.
fn every_kind_of_plan() -> List<List<Part>> {
  var to_visit: List<List<Part>> = [[first_part]], plans = List<List<Part>>()
  var effects = Set<List<Page>>()
  while to_visit.pop() is some(plan) {
    // Unlike a whole round, this keeps `was_read`, which the parts that follow depend on.
    effect = every_page_state.map(page => after_parts(page, plan))
    if not effects.add(effect) { continue }

    plans.push(plan)
    for part in parts {
      if part is not :end_of_round { to_visit.push(plan + [part]) }
    }
  }

  plans
}

fn clears_bits(part: Part) -> Bool { part is :action(:harvest | :clear) }

// So whatever can happen to a preloaded page from round 1, the search tries from round 3.
test "if a plan clears bits, two idle rounds leave a page as if preloaded, or ready for an escape" {
  plans = every_kind_of_plan().filter(plan => plan.has(:copy_step) and plan.any(clears_bits))
  settled = plans.map(plan => after_idle_round(after_idle_round(Page {}, plan), plan))

  expect settled.has(preloaded_page)
  for page in settled {
    expect page == preloaded_page or page.after_write().has_escape()
  }
}

test "if a plan never clears a bit, no write to a preloaded page escapes" {
  allowed_parts = parts.filter(part => not clears_bits(part))

  var to_visit: List<Page> = [preloaded_page], visited = Set<Page>()
  while to_visit.pop() is some(page) {
    expect not page.has_escape()
    if not visited.add(page) { continue }

    to_visit.append([page.after_write(), after_spare_write(page)])
    to_visit.append(allowed_parts.map(part => after_part(page, part)))
  }
}
