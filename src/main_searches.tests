// What the command prints for --search.
import server/scenarios { CommandResult, run_command }
import ./main { other_options, readme_examples, with_tool }
import ./plain_search
import ./plan

test "a search calls the default plan safe, whatever the other options" with scenarios {
  options = each(other_options)
  with_tool(() => {
    expect run_command("--search {options}")
      == CommandResult { stdout: "safe: no order of turns lets a write escape\n" }
  })
}

test "a search shows how stage 1 is refilled between the two protections" with scenarios {
  example = "--plan harvest,protect1,protect2,copy --search"
  options = each(other_options)
  with_tool(() => {
    expect run_command("{example} {options}") == readme_examples()[example]
  })
}

test "a search goes into round 2 though the options forbid it, and shows steps without spaces"
    with scenarios {
  steps = "'read, clear + protect1 + protect2, copy'"
  with_tool(() => {
    expect run_command("--plan {steps} --search --writers 0 --max-rounds 1") == CommandResult {
      exit_code: 1,
      stdout: """
        turn 1 (round 1): read -> dirty and waiting, writable in both stages
        turn 2 (round 1): clear+protect1+protect2 -> waiting, protected
        turn 3 (round 1): copy -> clean, protected
        turn 4 (round 2): read -> clean, protected
        turn 5 (round 2): write -> dirty, writable in both stages
        turn 6 (round 2): clear+protect1+protect2 -> clean, writable in both stages
        first escape: the write in turn 5
          its dirty bit was cleared while the page wasn't waiting to be copied
        FAILED: --turns ssssws lets a write escape

        """,
    }
  })
}

test "of two shortest orders, a search shows the first alphabetically" with scenarios {
  options = "--plan harvest+protect1+protect2,copy,protect1,clear --search"
  with_tool(() => {
    expect run_command(options) == CommandResult {
      exit_code: 1,
      stdout: """
        turn 1 (round 1): harvest+protect1+protect2 -> waiting, protected
        turn 2 (round 1): copy -> clean, protected
        turn 3 (round 1): protect1 -> clean, protected
        turn 4 (round 1): write -> dirty, writable in both stages
        turn 5 (round 1): clear -> clean, writable in both stages
        first escape: the write in turn 4
          its dirty bit was cleared while the page wasn't waiting to be copied
        FAILED: --turns sssws lets a write escape

        """,
    }
  })
}

test "a search that fails prints just what a replay of its order does" with scenarios {
  steps = each(plain_search.usual_plans)
  with_tool(() => {
    result = run_command("--plan {steps} --search")
    expect result.exit_code == if plain_search.can_lose_a_write(plan.parse(steps)) { 1 } else { 0 }
    if result.stdout.cut_text("FAILED: ") is (_, some(verdict)) {
      expect run_command("--plan {steps} {verdict.trim_suffix(" lets a write escape\n")}") == result
    }
  })
}
