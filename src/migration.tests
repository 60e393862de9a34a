import sim
import ./plan { default_steps }

// Few addresses and many writes, so that the tasks often meet on one page.
fn busy(seed: Int) -> Workload {
  Workload { pages: 66, preloaded: 0, writers: 3, working_set: 4, write_rate: 120, seed }
}

const four_rounds = Limits { pause_at: 0, max_rounds: 4 }

with Guest = busy(1).machine()

fn is_up_to_date(page: Size) -> Bool {
  Guest.destination[page] == Guest.memory[Guest.tables.layout.frames[page]]
}

fn stale_pages_are_remaining() -> Bool {
  for page in 0..Guest.memory.size {
    if not (is_up_to_date(page) or Guest.dirty.has(page) or Guest.waiting.has(page)) {
      return false
    }
  }

  true
}

// A page that's clean and writable would show a harvest that was caught halfway.
fn clean_pages_are_protected() -> Bool {
  for page, addresses in Guest.tables.layout.addresses {
    is_writable = Guest.tables.writable_pages[page]
      or addresses.any(at => Guest.tables.writable_addresses[at.writer][at.virtual_page])
    if is_writable and not Guest.dirty.has(page) { return false }
  }

  true
}

fn expect_no_write_to_be_missed(pages: Size, preloaded: Size, seed: Int) {
  workload = Workload { ..busy(seed), pages, preloaded }
  with Guest = workload.machine() {
    sent = always(
      () => stale_pages_are_remaining() and clean_pages_are_protected(),
      () => simulate(() => run(workload, default_steps, four_rounds)),
    )

    // Round 1 may also send a preloaded page, if it's written before its bit is read.
    expect pages - preloaded <= sent.rounds[0] <= pages
    for page in 0..pages { expect is_up_to_date(page) }
    expect Guest.audit().is_clean()
  }
}

// These stay two tests, since each test gets its own share of simulated runs.
test "in any order of turns, no write is missed and the destination ends up equal" (seed: Int) {
  expect_no_write_to_be_missed(pages: each(5, 66), preloaded: 0, seed)
}

test "nor is a write to a preloaded page missed, in any order of turns" (seed: Int) {
  (pages, preloaded) = each((5, 3), (66, 65), (66, 66))
  expect_no_write_to_be_missed(pages, preloaded, seed)
}

test "with no writers, a run sends the pages that the destination lacks, and no others" {
  steps = plan.parse(each(Design.all).steps)
  preloaded = each(0, 1, 63, 64, 65, 66)
  workload = Workload { ..busy(1), preloaded, writers: 0 }
  lacking = List.filled_by(66 - preloaded, at => Size(preloaded + at))
  with Guest = workload.machine() {
    sent = run(workload, steps, four_rounds)
    expect sent.rounds[0] == lacking.size and Guest.audit().is_clean()

    // A plan that never clears a bit sends them again, in each round and in the pause.
    expect Guest.copy_page.calls.map(call => call.args.page) == lacking.repeat(sent.rounds.size)
    expect sent.final_pause == if steps == plan.parse("read,copy") { lacking.size } else { 0 }
  }
}

test "however the tasks are scheduled, a seed gives the same run" {
  (sent, memory) = with Guest = busy(1).machine() {
    (run(busy(1), default_steps, four_rounds), Guest.memory)
  }

  expect simulate(() => run(busy(1), default_steps, four_rounds)) == sent
  expect Guest.memory == memory
}

test "the counts are those of the copies that were made" {
  steps = each(default_steps, default_steps + default_steps)
  sent = run(busy(1), steps, four_rounds)
  expect sent.rounds.size == 4 and sent.rounds.all(count => count > 0)
  expect sent.rounds.sum() == Guest.copy_page.calls.size
  for writer in 0..3 {
    expect Guest.write.calls.any(call => call.args.address.writer == writer)
  }
}

test "a round that reads twice protects the pages of both reads" {
  // The guest is idle, so the second read finds nothing.
  steps = plan.parse("harvest,{each("harvest", "read")},protect1+protect2,copy")
  _ = run(Workload { ..busy(1), write_rate: 0 }, steps, four_rounds)
  expect Guest.dirty.words == [0, 0] and clean_pages_are_protected()
}

test "a write is stamped with the round that it landed in" {
  sent = run(busy(1), default_steps, Limits { pause_at: 0, max_rounds: each(1, 2, 3) })
  latest = Guest.memory.first_where(
    contents => contents is :written(write) and write.number == Guest.write_count
  )

  expect latest is some(:written(write)) and write.round == sent.rounds.size
}

test "an idle guest takes one round, and has nothing left for the pause" {
  expect run(Workload { ..busy(1), write_rate: 0 }, default_steps, four_rounds)
    == Sent { rounds: [66], final_pause: 0 }
}

test "the guest is paused as soon as few enough pages remain" {
  // The writers only reach 12 pages.
  sent = simulate(() => run(busy(1), default_steps, Limits { pause_at: 12, max_rounds: 4 }))
  expect sent.rounds == [66] and sent.final_pause <= 12
}

test "a guest that's small enough to pause at once still gets one round" {
  expect run(busy(1), default_steps, Limits { pause_at: 66, max_rounds: 4 }).rounds == [66]
}

table Design           | steps: Str                          | is_safe: Bool {
  // The copy comes later, so it carries any write that slips in before the protection.
  split_stage_2_first  | "harvest,protect2,protect1,copy"    | true
  joined_halves        | "read+clear+protect2+protect1,copy" | true
  never_cleared        | "read,copy"                         | true
  protected_after_copy | "harvest,copy,protect1+protect2"    | false
  split_stage_1_first  | "harvest,protect1,protect2,copy"    | false
  only_stage_1         | "harvest+protect1,copy"             | false
  only_stage_2         | "harvest+protect2,copy"             | false
  read_then_clear      | "read,clear+protect1+protect2,copy" | false
  protect_then_clear   | "read+protect1+protect2,clear,copy" | false
}

test "a flawed design lets a write escape with some seed, and a safe one with none" {
  design = each(Design.all)
  steps = plan.parse(design.steps)

  var clean_runs = 0
  for seed in 0..20 {
    with Guest = busy(seed).machine() {
      _ = run(busy(seed), steps, four_rounds)
      if Guest.audit().is_clean() { clean_runs += 1 }
    }
  }

  expect (clean_runs == 20) == design.is_safe
}

test "a run that's canceled fails, and gives no counts for the rounds that it cut short" {
  expect tasks.cancel_when(
    () => run(busy(1), default_steps, four_rounds),
    () => {
      while Guest.round < 2 and tasks.yield_now() {}
    },
  ) fails scheduler.Interrupted {}

  expect Guest.round == 2 and Guest.is_running()
}
