// Makes one run, replay or search, and prints its report.
import io
import ./exit_code
import ./machine { Machine }
import ./migration { Guest, Limits, Workload }
import ./plan { Step }
import ./replay { Turn }
import ./report
import ./search

// A plan, and what to do with it.
pub data Job { steps: List<Step>, mode: Mode }

pub type Mode = run(Workload, Limits) | replay(List<Turn>) | search

// Returns the exit code.
pub fn carry_out(job: Job) -> u8 {
  // It makes the one run, replay or search that the job asks for, and passes on its exit code.
  claim before migrate_and_report(workload, steps, limits) {
    steps == job.steps and job.mode == :run(workload, limits)
  }

  claim before replay_and_report(steps, order) { steps == job.steps and job.mode == :replay(order) }
  claim before search_and_report(steps) { steps == job.steps and job.mode is :search }
  claim migrate_and_report.calls.size <= 1
  claim never uses Guest except [migrate_and_report]
  claim match job.mode {
    :run(_, _) => migrate_and_report returned result
    :replay(_) => replay_and_report returned result
    :search => search_and_report returned result
  }

  match job.mode {
    :run(workload, limits) => migrate_and_report(workload, job.steps, limits)
    :replay(order) => replay_and_report(job.steps, order)
    :search => search_and_report(job.steps)
  }
}

// Builds the guest, migrates it and prints the report. Returns the exit code.
fn migrate_and_report(workload: Workload, steps: [Step], limits: Limits) -> u8 {
  claim before migration.run(run_workload, run_steps, run_limits) {
    run_workload == workload and run_steps == steps and run_limits == limits
  }

  // Nothing else changes the guest.
  claim migration.run.calls.size == 1
  claim never uses Guest except [migration.run, Guest.audit]

  // The report is of that run and of one audit, which is made after it.
  claim Machine.audit.calls.size <= 1
  claim before Machine.audit(_) { migration.run returned _ }
  claim before report.describe(shown_workload, shown_limits, sent, audit) {
    shown_workload == workload
      and migration.run(_, _, shown_limits) returned sent
      and Machine.audit returned audit
  }

  claim before io.write_stdout(text) {
    any report.describe(_, _, _, audit) returned described {
      text == with_warning(described, steps, audit.is_clean())
    }
  }

  // It returns 0 just if that audit was clean and the report was written.
  claim (result == 0)
    == (io.write_stdout returned _ and any Machine.audit(_) returned audit { audit.is_clean() })

  (sent, audit) = with Guest = workload.machine() {
    (migration.run(workload, steps, limits), Guest.audit()) catch _ {
      return io.report(exit_code.no_report, "harvester: the run was interrupted")
    }
  }

  print_with_warning(
    steps,
    report.describe(workload, limits, sent, audit),
    has_passed: audit.is_clean(),
  )
}

fn replay_and_report(steps: [Step], order: [Turn]) -> u8 {
  claim before io.write_stdout(text) {
    replayed = replay.run(steps, order)
    text == with_warning(report.describe_replay(steps, replayed), steps, replayed.escape is none)
  }

  claim (result == 0) == (io.write_stdout returned _ and replay.run(steps, order).escape is none)

  replayed = replay.run(steps, order)
  print_with_warning(
    steps,
    report.describe_replay(steps, replayed),
    has_passed: replayed.escape is none,
  )
}

fn search_and_report(steps: [Step]) -> u8 {
  claim before io.write_stdout(text) {
    if search.shortest_escape(steps) is some(found) {
      replayed = replay.run(steps, found)
      replayed.escape is not none
        and replayed.taken.size == found.size
        and text == report.describe_replay(steps, replayed).bytes
    } else {
      text == report.safe_plan.bytes
    }
  }

  claim (result == 0) == (io.write_stdout returned _ and not search.can_lose_a_write(steps))

  order = search.shortest_escape(steps) else return print_report(report.safe_plan, has_passed: true)
  print_report(report.describe_replay(steps, replay.run(steps, order)), has_passed: false)
}

// A report ends with the warning just if it says `ok` and a search would fail its plan.
spec fn with_warning(text: [u8], steps: [Step], says_ok: Bool) -> [u8] {
  if says_ok and search.can_lose_a_write(steps) { text + report.warning.bytes } else { text }
}

// Prints the report of one order of turns, and a warning if it only passed by luck.
fn print_with_warning(steps: [Step], text: Str, has_passed: Bool) -> u8 {
  is_lucky = has_passed and search.shortest_escape(steps) is not none
  print_report(if is_lucky { text + report.warning } else { text }, has_passed)
}

// Returns the exit code.
fn print_report(text: Str, has_passed: Bool) -> u8 {
  io.write_stdout(text) catch e {
    return io.report(exit_code.no_report, "harvester: the report was lost: {e}")
  }

  if has_passed { exit_code.passed } else { exit_code.write_escaped }
}
