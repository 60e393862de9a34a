// The command: reads the options, runs one migration, replay or search, and prints its report.
import cli
import io
import tasks
import ./machine { Machine }
import ./migration { Guest, Limits, RoundCount, Workload }
import ./plan { Step }
import ./replay { Turn }
import ./report
import ./search

// A 52-bit address space, the largest that x86-64 or Arm has, holds 2^40 pages of 4 KiB.
type PageCount = Int where 1 <= it <= 1 << 40

// Simulates a pre-copy migration, and checks that its dirty page tracking loses no write.
data Options {
  // each round's steps, from harvest, read, clear, protect1, protect2 and copy
  plan: Text = plan.default_text,
  pages: PageCount = 1024,      // pages of guest memory
  preloaded: Size = 0,          // the destination begins with the first N pages
  writers: Size = 4,            // writer tasks in the guest
  working_set: PageCount = 64,  // virtual pages that each writer uses
  write_rate: Size = 40,        // the guest's writes for every 100 turns of the migration
  pause_at: Size = 16,          // pause the guest once no more than N pages remain
  max_rounds: RoundCount = 30,  // pause it anyway after N rounds
  seed: Int = 1,                // chooses the page tables, the writes and the order of turns
  // follow one page through ORDER, in which s takes the plan's next step and w writes the page
  turns: Text? = none,
  search: Bool = false,  // try every order of turns, and show the shortest that loses a write
}
  where turns is none or not search, "--turns can't be used along with --search",
    preloaded <= pages, "--preloaded can't be more than --pages"

Options is cli.Cli { plan as "--plan STEPS", turns as "--turns ORDER" }

claim Options {}.plan == plan.default_text

fn main() -> u8 {
  // The run is the one that the options ask for.
  claim before migrate_and_report(workload, steps, limits) {
    any cli.read<Options>(_) returned options {
      Options {
        pages,
        preloaded,
        writers,
        working_set,
        write_rate,
        pause_at,
        max_rounds,
        seed,
        ..,
      } = options

      plan.parse(options.plan) returned steps
        and not options.search
        and options.turns is none
        and workload == Workload { pages, preloaded, writers, working_set, write_rate, seed }
        and limits == Limits { pause_at, max_rounds }
    }
  }

  // So is a search or a replay.
  claim before search_and_report(steps) {
    any cli.read<Options>(_) returned options {
      options.search and plan.parse(options.plan) returned steps
    }
  }

  claim before replay_and_report(steps, order) {
    any cli.read<Options>(_) returned options {
      is_given =
        options.turns is some(letters) and replay.parse(letters) is some(turns) and turns == order
      plan.parse(options.plan) returned steps and (options.search or is_given)
    }
  }

  claim migrate_and_report.calls.size <= 1
  claim never uses Guest except [migrate_and_report]

  // Only --help or a run, replay or search that passed gives 0. Such a run does, unless it's
  // stopped as it ends.
  claim if result == 0 {
    cli.report returned 0
      or migrate_and_report returned 0
      or replay_and_report returned 0
      or search_and_report returned 0
  }

  claim if migrate_and_report returned 0 { result is 0 | 101 | 102 }

  options = cli.read<Options>("harvester") catch e { return cli.report(e) }
  steps = plan.parse(options.plan) catch problem {
    return cli.report(cli.invalid("harvester", "--plan {problem.message}"))
  }

  var order: List<Turn>? = none
  if options.turns is some(letters) {
    order = replay.parse(letters)
      else return cli.report(cli.invalid("harvester", "--turns must be one or more of s and w"))
  }

  Options { pages, preloaded, writers, working_set, write_rate, pause_at, max_rounds, seed, .. } =
    options
  workload = Workload { pages, preloaded, writers, working_set, write_rate, seed }
  limits = Limits { pause_at, max_rounds }

  // The memory limit only applies inside an isolated call. Main itself could take all there is.
  tasks.isolated(() => {
    if options.search {
      search_and_report(steps)
    } else if order is some(turns) {
      replay_and_report(steps, turns)
    } else {
      migrate_and_report(workload, steps, limits)
    }
  }) catch stop {
    if stop.reason is :memory {
      io.report(102, "harvester: the run doesn't fit in memory")
    } else {
      io.report(101, "harvester: {stop}")
    }
  }
}

// Builds the guest, migrates it and prints the report. Returns the exit code.
fn migrate_and_report(workload: Workload, steps: [Step], limits: Limits) -> u8 {
  claim before migration.run(run_workload, run_steps, run_limits) {
    run_workload == workload and run_steps == steps and run_limits == limits
  }

  // Nothing else changes the guest.
  claim migration.run.calls.size == 1
  claim never uses Guest except [migration.run, Guest.audit]

  // The report is of that run and of one audit, which is made after it.
  claim Machine.audit.calls.size <= 1
  claim before Machine.audit(_) { migration.run returned _ }
  claim before report.describe(shown_workload, shown_limits, sent, audit) {
    shown_workload == workload
      and migration.run(_, _, shown_limits) returned sent
      and Machine.audit returned audit
  }

  claim before io.write_stdout(text) {
    any report.describe(_, _, _, audit) returned described {
      text == with_warning(described, steps, audit.is_clean())
    }
  }

  // It returns 0 just if that audit was clean and the report was written.
  claim (result == 0)
    == (io.write_stdout returned _ and any Machine.audit(_) returned audit { audit.is_clean() })

  (sent, audit) = with Guest = workload.machine() {
    (migration.run(workload, steps, limits), Guest.audit()) catch _ {
      return io.report(3, "harvester: the run was interrupted")
    }
  }

  print_with_warning(
    steps,
    report.describe(workload, limits, sent, audit),
    has_passed: audit.is_clean(),
  )
}

fn replay_and_report(steps: [Step], order: [Turn]) -> u8 {
  claim before io.write_stdout(text) {
    replayed = replay.run(steps, order)
    text == with_warning(report.describe_replay(steps, replayed), steps, replayed.escape is none)
  }

  claim (result == 0) == (io.write_stdout returned _ and replay.run(steps, order).escape is none)

  replayed = replay.run(steps, order)
  print_with_warning(
    steps,
    report.describe_replay(steps, replayed),
    has_passed: replayed.escape is none,
  )
}

fn search_and_report(steps: [Step]) -> u8 {
  claim before io.write_stdout(text) {
    if search.shortest_escape(steps) is some(found) {
      replayed = replay.run(steps, found)
      replayed.escape is not none
        and replayed.taken.size == found.size
        and text == report.describe_replay(steps, replayed).bytes
    } else {
      text == report.safe_plan.bytes
    }
  }

  claim (result == 0) == (io.write_stdout returned _ and not search.can_lose_a_write(steps))

  order = search.shortest_escape(steps) else return print_report(report.safe_plan, has_passed: true)
  replay_and_report(steps, order)
}

// A report ends with the warning just if it says `ok` and a search would fail its plan.
spec fn with_warning(text: [u8], steps: [Step], says_ok: Bool) -> [u8] {
  if says_ok and search.can_lose_a_write(steps) { text + report.warning.bytes } else { text }
}

// Prints the report of one order of turns, and a warning if it only passed by luck.
fn print_with_warning(steps: [Step], text: Str, has_passed: Bool) -> u8 {
  is_lucky = has_passed and search.shortest_escape(steps) is not none
  print_report(if is_lucky { text + report.warning } else { text }, has_passed)
}

// Returns the exit code.
fn print_report(text: Str, has_passed: Bool) -> u8 {
  io.write_stdout(text) catch e { return io.report(3, "harvester: the report was lost: {e}") }

  if has_passed { 0 } else { 1 }
}
