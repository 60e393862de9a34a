// Reads and checks the options, and says what job they ask for.
import cli
import ./job { Job, Mode }
import ./migration { Limits, RoundCount, Workload }
import ./plan
import ./replay

// A 52-bit address space, the largest that x86-64 or Arm has, holds 2^40 pages of 4 KiB.
type PageCount = Int where 1 <= it <= 1 << 40

// Simulates a pre-copy migration, and checks that its dirty page tracking loses no write.
data Options {
  // each round's steps, from harvest, read, clear, protect1, protect2 and copy
  plan: Text = plan.default_text,
  pages: PageCount = 1024,      // pages of guest memory
  preloaded: Size = 0,          // the destination begins with the first N pages
  writers: Size = 4,            // writer tasks in the guest
  working_set: PageCount = 64,  // virtual pages that each writer uses
  write_rate: Size = 40,        // the guest's writes for every 100 turns of the migration
  pause_at: Size = 16,          // pause the guest once no more than N pages remain
  max_rounds: RoundCount = 30,  // pause it anyway after N rounds
  seed: Int = 1,                // chooses the page tables, the writes and the order of turns
  // follow one page through ORDER, in which s takes the plan's next step and w writes the page
  turns: Text? = none,
  search: Bool = false,  // try every order of turns, and show the shortest that loses a write
}
  where turns is none or not search, "--turns can't be used along with --search",
    preloaded <= pages, "--preloaded can't be more than --pages"

Options is cli.Cli { plan as "--plan STEPS", turns as "--turns ORDER" }

claim Options {}.plan == plan.default_text

// Fails with a `cli.Error` if any option is wrong, even one that the mode has no use for.
pub fn read() -> Job {
  claim if succeeds {
    any cli.read<Options>(_) returned options {
      plan.parse(options.plan) returned result.steps and options.asks_for(result.mode)
    }
  }

  options = cli.read<Options>("harvester")
  steps = plan.parse(options.plan) catch problem {
    fail cli.invalid("harvester", "--plan {problem.message}")
  }

  Job { steps, mode: options.mode() }
}

fn Options.mode(self) -> Mode {
  if @search { return :search }

  if @turns is some(letters) {
    order = replay.parse(letters)
      else fail cli.invalid("harvester", "--turns must be one or more of s and w")
    return :replay(order)
  }

  Options { pages, preloaded, writers, working_set, write_rate, pause_at, max_rounds, seed, .. } =
    self
  workload = Workload { pages, preloaded, writers, working_set, write_rate, seed }
  :run(workload, Limits { pause_at, max_rounds })
}

spec fn Options.asks_for(self, mode: Mode) -> Bool {
  Options { pages, preloaded, writers, working_set, write_rate, pause_at, max_rounds, seed, .. } =
    self

  match mode {
    :run(workload, limits) => not @search
      and @turns is none
      and workload == Workload { pages, preloaded, writers, working_set, write_rate, seed }
      and limits == Limits { pause_at, max_rounds }
    :replay(order) => @turns is some(letters) and replay.parse(letters) == order
    :search => @search
  }
}
