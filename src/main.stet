// The command: reads the options, runs one migration and prints its report.
import cli
import io
import random
import ./layout { Layout }
import ./machine { Machine }
import ./migration { Guest, Limits, Percent, Workload }
import ./report

// A 52-bit address space, the largest that x86-64 or Arm has, holds 2^40 pages of 4 KiB.
type PageCount = Int where 1 <= it <= 1 << 40

// Simulates a pre-copy migration, and checks that its dirty page tracking loses no write.
data Options {
  pages: PageCount = 1024,      // pages of guest memory
  writers: Size = 4,            // writer tasks in the guest
  working_set: PageCount = 64,  // virtual pages that each writer uses
  write_rate: Percent = 10,     // a writer's chance of writing on each turn
  pause_at: Size = 16,          // pause the guest once no more than N pages remain
  max_rounds: Size = 30,        // pause it anyway after N rounds
  seed: Int = 1,                // chooses the page tables and the writes
}

Options is cli.Cli { write_rate as "--write-rate PERCENT" }

fn main() -> u8 {
  options = cli.read<Options>("harvester") catch e { return cli.report(e) }
  Options { pages, writers, working_set, write_rate, pause_at, max_rounds, seed } = options
  workload = Workload { writers, working_set, write_rate, seed }
  limits = Limits { pause_at, max_rounds }

  var rng = random.new(seed)
  sent = with Guest = Machine.new(Layout.random(pages, writers, working_set, edit rng)) {
    migration.run(workload, limits) catch _ {
      return io.report(3, "harvester: the run was interrupted")
    }
  }

  io.write_stdout(report.describe(sent, limits)) catch e {
    return io.report(3, "harvester: the report was lost: {e}")
  }

  0
}
