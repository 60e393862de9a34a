// These tests run the real main on a simulated machine. Those of one mode are in main_runs.tests,
// main_replays.tests and main_searches.tests, and those of wrong options in main_refusals.tests.
import server/scenarios { CommandResult, run_command }
import ./plain_search
import ./plan

pub fn with_tool(scene: fn()) { scenarios.run(main, autostart: false, scene) }

// Options that would change an ordinary run, or that no machine has room for.
pub const other_options: List<Text> = [
  "",
  "--writers 0 --write-rate 0 --max-rounds 1 --pause-at 99 --seed 7",
  "--preloaded 1024",
  "--pages 1099511627776 --working-set 1099511627776 --writers 72057594037927936",
]

const readme: [u8] = embed "../README.md"

// What README.md shows below each of its commands, by the command's options. A report that says
// FAILED goes with exit code 1, and any other with 0.
pub fn readme_examples() -> Map<Text, CommandResult> {
  var examples = Map<Text, CommandResult>()
  for paragraph in readme.utf8_lossy().split_text("\n\n") {
    example = paragraph.strip_prefix("    $ tmp/harvester") else continue
    (options, output) = example.replace("\n    ", "\n").cut('\n')
    stdout = "{output else ""}\n"
    examples[options.trim()] = CommandResult {
      exit_code: if stdout.contains("\nFAILED: ") { 1 } else { 0 },
      stdout,
    }
  }

  examples
}

expect readme_examples().size == 6

test "the README's examples print just what it shows" with scenarios {
  options = each(readme_examples().keys())
  with_tool(() => { expect run_command(options) == readme_examples()[options] })
}

test "a run or a replay is warned of just if it passes and its plan is flawed" with scenarios {
  steps = each(plain_search.usual_plans)
  is_flawed = plain_search.can_lose_a_write(plan.parse(steps))
  with_tool(() => {
    // The first two always pass. The others fail under some plans.
    for options in ["--pages 1 --writers 0", "--turns w", "--pages 70", "--turns sssswswsw"] {
      result = run_command("--plan {steps} {options}")
      is_warned =
        result.stdout.ends_with("\nwarning: this plan can lose a write, as --search shows\n")
      expect is_warned == (is_flawed and result.exit_code == 0)
      expect result.stdout.contains("\nok: ") == (result.exit_code == 0)
    }
  })
}
