// Compares whole runs with a plain version, under generated plans and workloads. The plain version
// has no tasks, bitmaps, frames or reverse map, and calls none of the code that it checks.
import random
import ./layout { Address }
import ./machine { Audit, Cause, Escape, Write }
import ./migration { Guest, Limits, Sent, Workload }
import ./plan { Action, Step }
import ./sample_plans { generated_plan }
import ./tables { Route }

type Page {
  is_dirty: Bool = true,
  is_waiting: Bool = false,
  was_read: Bool = false,            // In this round
  protected_at: List<Address> = [],  // Stage 1
  is_protected: Bool = false,        // Stage 2
  uncopied: Write? = none,           // Its latest write, if that came after its last copy
}

fn Page.is_remaining(self) -> Bool { @is_dirty or @is_waiting }

// The write that nothing is going to copy, if there is one.
fn Page.escaped(self) -> Write? {
  if @is_remaining() { none } else { @uncopied }
}

type PlainRun {
  workload: Workload,
  pages: List<Page>,
  page_at: Map<Address, Size>,
  turn_rng: random.Rng,
  writer_rngs: List<random.Rng>,
  round: Size = 0,
  write_count: Size = 0,
  first_escape: Escape? = none,
}

// It draws the same numbers from the seed as the command does, so that their runs are alike.
fn PlainRun.new(workload: Workload) -> PlainRun {
  var layout_rng = random.stream(workload.seed, 0), page_at = Map<Address, Size>()
  for writer in 0..workload.writers {
    for virtual_page in 0..workload.working_set {
      page_at[Address { writer, virtual_page }] = layout_rng.below(workload.pages)
    }
  }

  var pages = List.filled(workload.pages, Page {})
  for at in 0..workload.preloaded {
    protected_at = page_at.filter((_, target) => target == at).keys()
    pages[at] = Page { is_dirty: false, protected_at, is_protected: true }
  }

  PlainRun {
    workload,
    pages,
    page_at,
    turn_rng: random.stream(workload.seed, 1),
    writer_rngs: List.filled_by(
      workload.writers,
      writer => random.stream(workload.seed, 2 + writer),
    ),
  }
}

fn PlainRun.look_for_escape(edit self, page: Size, cause: Cause) {
  if @first_escape is none and @pages[page].escaped() is some(write) {
    @first_escape = Escape { write, cause }
  }
}

fn PlainRun.write(edit self, address: Address) {
  at = @page_at[address]
  edit page = @pages[at]
  route: Route = if not page.protected_at.has(address) {
    :cached
  } else if page.is_protected {
    :trapped
  } else {
    :refilled
  }

  page.protected_at.retain(other => other != address)
  if route is :trapped { (page.is_protected, page.is_dirty) = (false, true) }

  @write_count += 1
  page.uncopied = Write { number: @write_count, round: @round, address, page: at, route }
  @look_for_escape(at, :not_trapped)
}

fn PlainRun.let_writers_run(edit self) {
  Workload { writers, working_set, write_rate, .. } = copy @workload
  while writers > 0 and @turn_rng.below(write_rate + 100) < write_rate {
    writer = @turn_rng.below(writers)
    @write(Address { writer, virtual_page: @writer_rngs[writer].below(working_set) })
  }
}

fn PlainRun.act(edit self, action: Action, at: Size) {
  edit page = @pages[at]
  if action is :harvest | :read and page.is_dirty {
    (page.is_waiting, page.was_read) = (true, true)
  }

  if action is :harvest | :clear { page.is_dirty = false }
  if action is :protect1 and page.was_read {
    page.protected_at = @page_at.filter((_, target) => target == at).keys()
  }

  if action is :protect2 and page.was_read { page.is_protected = true }

  @look_for_escape(at, :bit_wiped)
}

fn PlainRun.run_round(edit self, steps: [Step]) -> Size {
  @round += 1
  for edit page in @pages { page.was_read = false }

  var sent: Size = 0
  for step in steps {
    match step {
      :each_word(actions) => for first in 0..@pages.size by 64 {
        for action in actions {
          for at in first..min(first + 64, @pages.size) { @act(action, at) }
        }

        @let_writers_run()
      }
      :copy_pages => for at in 0..@pages.size {
        if not @pages[at].is_waiting { continue }
        @pages[at].is_waiting = false
        @pages[at].uncopied = none
        sent += 1
        @let_writers_run()
      }
    }
  }

  sent
}

fn plain_run(workload: Workload, steps: [Step], limits: Limits) -> (Sent, Audit) {
  var run = PlainRun(workload), rounds = List<Size>()
  for _ in 0..limits.max_rounds {
    rounds.push(run.run_round(steps))
    if run.pages.count(page => page.is_remaining()) <= limits.pause_at { break }
  }

  lost = run.pages.filter_map(page => page.escaped()).sorted_by(write => write.number)
  audit = Audit {
    write_count: run.write_count,
    first_escape: run.first_escape,
    stale_count: lost.size,
    first_lost: lost.first(),
  }

  (Sent { rounds, final_pause: run.pages.count(page => page.is_remaining()) }, audit)
}

fn real_run(workload: Workload, steps: [Step], limits: Limits) -> (Sent, Audit) {
  with Guest = workload.machine() { (migration.run(workload, steps, limits), Guest.audit()) }
}

type Few = Int where 0 <= it <= 3
type Steps = List<Step> where it.size <= 3

// The sizes lie on both sides of a word's end.
table GuestSize | pages: Size {
  one           | 1
  small         | 5
  one_word      | 64
  two_words     | 65
  three_words   | 130
}

type Preloaded = nothing | half | all_but_one | everything

fn Preloaded.of(self, pages: Size) -> Size {
  match self {
    :nothing => 0
    :half => pages / 2
    :all_but_one => pages - 1
    :everything => pages
  }
}

test "a run of any plan agrees with the plain version" (
  begins_with_read: Bool,
  before_copy: Steps,
  after_copy: Steps,
  size: GuestSize,
  preloaded: Preloaded,
  knobs: [Few; 5],
  seed: Int,
) {
  [writers, more_addresses, rate, pause_at, more_rounds] = knobs
  workload = Workload {
    pages: size.pages,
    preloaded: preloaded.of(size.pages),
    writers,
    working_set: 1 + 3 * more_addresses,
    write_rate: 60 * rate,
    seed,
  }

  limits = Limits { pause_at, max_rounds: 1 + more_rounds }
  steps = generated_plan(begins_with_read, before_copy, after_copy)

  expect real_run(workload, steps, limits) == plain_run(workload, steps, limits)
}

// Generated plans nearly always lose a write at once. These get further.
const lasting_plans: List<Text> = [
  plan.default_text,
  "harvest,protect1,protect2,copy",
  "read,clear+protect1+protect2,copy",
  "read+protect1+protect2,clear,copy",
  "harvest,harvest+protect1+protect2,copy",
  "harvest,read+protect1+protect2,copy",
  "harvest+protect1+protect2,copy,harvest+protect1+protect2,copy",
  "harvest+protect1+protect2,copy,harvest+protect1+protect2",
]

test "a run of a plan that's safe, or nearly so, agrees with the plain version" (seed: Int) {
  steps = plan.parse(each(lasting_plans))
  preloaded = each(0, 40, 70)
  workload = Workload { pages: 70, preloaded, writers: 2, working_set: 6, write_rate: 70, seed }
  limits = Limits { pause_at: 1, max_rounds: 5 }

  expect real_run(workload, steps, limits) == plain_run(workload, steps, limits)
}
