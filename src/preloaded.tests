// Checks that a search, whose page starts out dirty, shows every flaw that a preloaded page can.
//
// A plan either clears bits or doesn't, and there's a test of each kind. Both cover every plan.
import ./addresses
import ./one_page { Page, preloaded_page }
import ./plan { Action, Step }

// Takes a round in which nothing is written, so it doesn't matter how the actions are joined.
fn after_idle_round(start: Page, steps: [Step]) -> Page {
  var page = start
  for step in steps { page = page.after_step(step) }
  page.in_new_round()
}

// One plan for each thing that an idle round can do to a page's states. Some have no copy yet.
fn every_kind_of_plan() -> List<List<Step>> {
  parts = Action.all.map(action => Step.each_word([action])) + [Step.copy_pages]

  // A plan has to begin with `read` or `harvest`, which is a `read` and then a `clear`.
  var to_visit: List<List<Step>> = [[:each_word([:read])]], plans = List<List<Step>>()
  var effects = Set<List<Page>>()
  while to_visit.pop() is some(steps) {
    // Unlike a whole round, this keeps `was_read`, which the steps that follow depend on.
    var effect = addresses.every_page_state
    for step in steps { effect = effect.map(page => page.after_step(step)) }
    if not effects.add(effect) { continue }

    plans.push(steps)
    for part in parts { to_visit.push(steps + [part]) }
  }

  plans
}

fn clears_bits(step: Step) -> Bool {
  step is :each_word(actions) and actions.any(action => action is :harvest | :clear)
}

// So whatever can happen to a preloaded page from round 1, the search tries from round 3.
test "if a plan clears bits, two idle rounds leave a page as if preloaded, or ready for an escape" {
  plans = every_kind_of_plan().filter(steps => steps.has(:copy_pages) and steps.any(clears_bits))
  settled = plans.map(steps => after_idle_round(after_idle_round(Page {}, steps), steps))

  expect settled.has(preloaded_page)
  for page in settled {
    expect page == preloaded_page or page.after_write().has_escape()
  }
}

test "if a plan never clears a bit, no write to a preloaded page escapes" {
  parts = Action.all.map(action => Step.each_word([action])) + [Step.copy_pages]
  steps = parts.filter(step => not clears_bits(step))

  var to_visit: List<Page> = [preloaded_page], visited = Set<Page>()
  while to_visit.pop() is some(page) {
    expect not page.has_escape()
    if not visited.add(page) { continue }

    // A write may come through another of the page's addresses, which is still protected.
    to_visit.append([
      page.after_write(),
      Page { ..page, is_writable_in_stage_1: false }.after_write(),
    ])
    to_visit.append(steps.map(step => page.after_step(step)) + [page.in_new_round()])
  }
}
