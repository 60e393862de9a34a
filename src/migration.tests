import sim
import ./layout { Layout }

fn guest(page_count: Size, workload: Workload) -> Machine {
  var rng = random.new(workload.seed)
  Machine.new(Layout.random(page_count, workload.writers, workload.working_set, edit rng))
}

// Few addresses and many writes, so that the tasks often meet on one page.
fn busy(seed: Int) -> Workload {
  Workload { writers: 3, working_set: 4, write_rate: 40, seed }
}

const four_rounds = Limits { pause_at: 0, max_rounds: 4 }

with Guest = guest(66, busy(1))

fn is_up_to_date(page: Size) -> Bool {
  Guest.destination[page] == Guest.memory[Guest.tables.layout.frames[page]]
}

fn no_write_is_unmarked() -> Bool {
  for page in 0..Guest.memory.size {
    if not (is_up_to_date(page) or Guest.dirty.has(page) or Guest.waiting.has(page)) {
      return false
    }
  }

  true
}

// A page that's clean and writable would show a harvest that was caught halfway. The final copy
// protects nothing, since nobody writes after it.
fn clean_pages_are_protected() -> Bool {
  if Guest.is_paused { return true }
  for page, addresses in Guest.tables.layout.addresses {
    is_writable = Guest.tables.writable_pages[page]
      or addresses.any(at => Guest.tables.writable_addresses[at.writer][at.virtual_page])
    if is_writable and not Guest.dirty.has(page) { return false }
  }

  true
}

test "in any order of tasks, no write goes unmarked and the destination ends up equal" {
  seed = each(1..=3)
  with Guest = guest(each(5, 66), busy(seed)) {
    sent = always(
      () => no_write_is_unmarked() and clean_pages_are_protected(),
      () => { simulate(() => run(busy(seed), four_rounds)) },
    )

    expect sent.rounds[0] == Guest.memory.size
    for page in 0..Guest.memory.size { expect is_up_to_date(page) }
  }
}

test "the counts are those of the copies that were made" {
  sent = run(busy(1), four_rounds)
  expect sent.rounds.size == 4 and sent.rounds.all(count => count > 0)
  expect sent.rounds.sum() == Guest.copy_page.calls.size
  expect Guest.write_count > 0
}

test "an idle guest takes one round, and has nothing left for the pause" {
  expect run(Workload { ..busy(1), write_rate: 0 }, four_rounds)
    == Sent { rounds: [66], final_pause: 0 }
}

test "the guest is paused as soon as few enough pages remain" {
  // The writers only reach 12 pages.
  sent = simulate(() => run(busy(1), Limits { pause_at: 12, max_rounds: 4 }))
  expect sent.rounds == [66] and sent.final_pause <= 12
}

test "a guest that's small enough is paused without any rounds" {
  expect run(busy(1), Limits { pause_at: 66, max_rounds: 4 })
    == Sent { rounds: [], final_pause: 66 }
}
