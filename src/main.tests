// These tests run the real main on a simulated machine.
import server/scenarios { CommandResult, run_command }
import ./plain_search
import ./plan

fn with_tool(scene: fn()) { scenarios.run(main, autostart: false, scene) }

const readme: [u8] = embed "../README.md"

// The options of each command that README.md shows, and the output that it shows below it.
fn readme_examples() -> List<(Text, Text)> {
  var examples = List<(Text, Text)>()
  for paragraph in readme.utf8_lossy().split_text("\n\n") {
    example = paragraph.strip_prefix("    $ tmp/harvester") else continue
    (options, output) = example.replace("\n    ", "\n").cut('\n')
    examples.push((options.trim(), "{output else ""}\n"))
  }

  examples
}

expect readme_examples().size == 6

test "the README's examples print just what it shows" with scenarios {
  (index, exit_code) = each((0, 0), (1, 0), (2, 1), (3, 0), (4, 1), (5, 0))
  (options, stdout) = readme_examples()[index]
  with_tool(() => {
    expect run_command(options) == CommandResult { exit_code, stdout }
  })
}

test "a guest that doesn't write is sent in one round" with scenarios {
  with_tool(() => {
    expect run_command(each("--pages 100 --writers 0", "--pages 100 --write-rate 0"))
      == CommandResult {
        stdout: """
          round 1: 100 pages
          final pause: 0 pages (0 KiB)
          ok: 0 writes, none escaped, and the destination equals the guest

          """,
      }
  })
}

test "round 1 leaves out the preloaded pages, even if that's all of them" with scenarios {
  (options, preloaded, sent) = each(
    ("--preloaded 1000", "1,000 pages (4,000 KiB)", "24 pages"),
    ("--pages 1 --preloaded 1", "1 page (4 KiB)", "0 pages"),
  )

  with_tool(() => {
    expect run_command("{options} --writers 0") == CommandResult {
      stdout: """
        preloaded: {preloaded}
        round 1: {sent}
        final pause: 0 pages (0 KiB)
        ok: 0 writes, none escaped, and the destination equals the guest

        """,
    }
  })
}

const partly_preloaded = "--pages 300 --preloaded 70 --writers 2 --working-set 4 --pause-at 1"

test "a guest that's partly preloaded loses none of its writes" with scenarios {
  with_tool(() => {
    expect run_command("{partly_preloaded} --seed 17") == CommandResult {
      stdout: """
        preloaded: 70 pages (280 KiB)
        round 1: 230 pages
        round 2: 8 pages
        round 3: 3 pages
        round 4: 4 pages
        final pause: 0 pages (0 KiB)
        ok: 112 writes, none escaped, and the destination equals the guest

        """,
    }
  })
}

test "a run that fails also begins with the preloaded pages" with scenarios {
  with_tool(() => {
    expect run_command("--plan harvest+protect1,copy {partly_preloaded} --seed 5")
      == CommandResult {
        exit_code: 1,
        stdout: """
          preloaded: 70 pages (280 KiB)
          round 1: 230 pages
          final pause: 0 pages (0 KiB)
          first escape: write 18 to page 86 (writer 0, virtual page 0, round 1)
            it didn't trap, since the clean page was writable in stage 1
          lost for good: write 68 to page 151 (writer 1, virtual page 2, round 1)
          FAILED: the destination differs from the guest in 8 pages

          """,
      }
  })
}

test "preloading no pages changes nothing" with scenarios {
  with_tool(() => {
    expect run_command("--preloaded 0") == CommandResult {
      stdout: """
        round 1: 1,024 pages
        round 2: 192 pages
        round 3: 61 pages
        round 4: 30 pages
        final pause: 16 pages (64 KiB)
        ok: 567 writes, none escaped, and the destination equals the guest

        """,
    }
  })
}

test "a run, a replay and a search all refuse a wrong count of preloaded pages" with scenarios {
  mode = each("", "--turns ss", "--search")
  options = each(
    "--pages 64 --preloaded 65",
    "--preloaded 65 --pages 64",
    "--preloaded 1025",
    "--preloaded 9223372036854775807",
    "--preloaded -1",
    "--preloaded 1.5",
    "--preloaded many",
    "--preloaded",
  )

  with_tool(() => {
    result = run_command("{mode} {options}")
    expect result.exit_code == 2 and result.stdout == "" and result.stderr.contains("--preloaded")
  })
}

test "a guest that never settles is paused at the limit on rounds" with scenarios {
  with_tool(() => {
    expect run_command("--pages 1 --write-rate 10000 --pause-at 0 --max-rounds 2")
      == CommandResult {
        stdout: """
          round 1: 1 page
          round 2: 1 page
          final pause: 1 page (4 KiB), forced by the limit on rounds
          ok: 267 writes, none escaped, and the destination equals the guest

          """,
      }
  })
}

test "by default, a guest that never settles gets 30 rounds" with scenarios {
  with_tool(() => {
    result = run_command("--pages 1 --write-rate 2000 --pause-at 0")
    expect result.exit_code == 0 and result.stdout.contains("round 30: 1 page\nfinal pause: ")
  })
}

test "a number that's out of range is refused" with scenarios {
  option = each("--pages", "--working-set", "--writers", "--write-rate", "--pause-at")
  with_tool(() => {
    result = run_command("{option} {each("-1", "9223372036854775807", "many")}")
    expect result.exit_code == 2 and result.stdout == "" and result.stderr.contains(option)
  })
}

test "a run needs a page, an address and a round" with scenarios {
  option = each("--pages", "--working-set", "--max-rounds")
  with_tool(() => {
    result = run_command("{option} {each("0", "-1", "many")}")
    expect result.exit_code == 2 and result.stderr.contains(option)
  })
}

test "protecting pages after their copy loses writes, and the report names them" with scenarios {
  with_tool(() => {
    expect run_command("--plan harvest,copy,protect1+protect2") == CommandResult {
      exit_code: 1,
      stdout: """
        round 1: 1,024 pages
        final pause: 4 pages (16 KiB)
        first escape: write 42 to page 46 (writer 0, virtual page 18, round 1)
          it didn't trap, since the clean page was writable in stage 1
        lost for good: write 67 to page 50 (writer 1, virtual page 37, round 1)
        FAILED: the destination differs from the guest in 117 pages

        """,
    }
  })
}

test "the report says why a write escaped" with scenarios {
  (steps, reason) = each(
    ("harvest+protect1,copy", "writable in stage 2"),
    ("harvest+protect2,copy", "writable in stage 1"),
    ("read,clear+protect1+protect2,copy", "its dirty bit was cleared"),
  )

  with_tool(() => {
    result = run_command("--plan {steps}")
    expect result.exit_code == 1 and result.stdout.contains(reason)
  })
}

test "runs with three seeds fail just the plans that can lose a write" with scenarios {
  steps = each(plain_search.usual_plans)
  with_tool(() => {
    codes =
      [1, 2, 3].map(seed => run_command("--plan {steps} --pause-at 0 --seed {seed}").exit_code)
    expect if plain_search.can_lose_a_write(plan.parse(steps)) {
      codes.has(1)
    } else {
      codes == [0, 0, 0]
    }
  })
}

test "with every page preloaded, a run still passes under each plan that's safe" with scenarios {
  steps = each(
    plain_search.usual_plans.filter(steps => not plain_search.can_lose_a_write(plan.parse(steps)))
  )
  with_tool(() => {
    result = run_command(
      "--plan {steps} --pages 70 --preloaded 70 --write-rate 400 --pause-at 0 --max-rounds 4"
    )
    expect result.exit_code == 0 and result.stdout.contains("\nround 4: ")
    expect result.stdout.ends_with("none escaped, and the destination equals the guest\n")
  })
}

test "an escape fails the run even if the destination is right by luck" with scenarios {
  workload = "--pages 2 --writers 1 --write-rate 100 --pause-at 0 --max-rounds 3 --seed 6"
  with_tool(() => {
    result = run_command("--plan harvest,copy,protect1+protect2 {workload}")
    expect result.exit_code == 1 and result.stdout.contains("first escape: write 5 to page 0 ")
    expect result.stdout.ends_with("equals the guest only because later writes trapped\n")
  })
}

test "a plan that makes no sense is refused" with scenarios {
  with_tool(() => {
    expect run_command("--plan harvest")
      == CommandResult { exit_code: 2, stderr: "harvester: --plan must have a copy (see --help)\n" }
  })
}

test "a replay prints each turn, and goes on into the next round" with scenarios {
  with_tool(() => {
    expect run_command("--plan harvest,protect2,protect1,copy --turns wsswswsswsw")
      == CommandResult {
        stdout: """
          turn 1 (round 1): write -> dirty, writable in both stages
          turn 2 (round 1): harvest -> waiting, writable in both stages
          turn 3 (round 1): protect2 -> waiting, writable in stage 1
          turn 4 (round 1): write -> waiting, writable in stage 1
          turn 5 (round 1): protect1 -> waiting, protected
          turn 6 (round 1): write -> dirty and waiting, writable in both stages
          turn 7 (round 1): copy -> dirty, writable in both stages
          turn 8 (round 2): harvest -> waiting, writable in both stages
          turn 9 (round 2): write -> waiting, writable in both stages
          turn 10 (round 2): protect2 -> waiting, writable in stage 1
          turn 11 (round 2): write -> waiting, writable in stage 1
          ok: 5 writes, none escaped

          """,
      }
  })
}

test "a replay stops at the first escape, and gives just the turns that it took" with scenarios {
  with_tool(() => {
    expect run_command("--plan harvest+protect1,copy --turns sswsw") == CommandResult {
      exit_code: 1,
      stdout: """
        turn 1 (round 1): harvest+protect1 -> waiting, writable in stage 2
        turn 2 (round 1): copy -> clean, writable in stage 2
        turn 3 (round 1): write -> clean, writable in both stages
        first escape: the write in turn 3
          it didn't trap, since the clean page was writable in stage 2
        FAILED: --turns ssw lets a write escape

        """,
    }
  })
}

// Options that would change an ordinary run, or that no machine has room for.
const other_options: List<Text> = [
  "",
  "--writers 0 --write-rate 0 --max-rounds 1 --pause-at 99 --seed 7",
  "--preloaded 1024",
  "--pages 1099511627776 --working-set 1099511627776 --writers 72057594037927936",
]

test "the other options don't affect a replay, whose copy is a turn even with nothing to send"
    with scenarios {
  options = each(other_options)
  with_tool(() => {
    expect run_command("--turns sssws {options}") == CommandResult {
      stdout: """
        turn 1 (round 1): harvest+protect1+protect2 -> waiting, protected
        turn 2 (round 1): copy -> clean, protected
        turn 3 (round 2): harvest+protect1+protect2 -> clean, protected
        turn 4 (round 2): write -> dirty, writable in both stages
        turn 5 (round 2): copy -> dirty, writable in both stages
        ok: 1 write, none escaped

        """,
    }
  })
}

test "a replay or a search still checks the other options" with scenarios {
  mode = each("--turns sw", "--search")
  option = each("--pages", "--max-rounds", "--plan")
  with_tool(() => {
    result = run_command("{mode} {option} 0")
    expect result.exit_code == 2 and result.stdout == "" and result.stderr.contains(option)
  })
}

test "an order that's empty or has another character, or one given to a search, is refused"
    with scenarios {
  options = each(
    "--turns",
    "--turns=",
    "--turns sxw",
    "--turns SW",
    "--turns -s",
    "--search --turns sw",
    "--search --turns=",
  )
  with_tool(() => {
    result = run_command(options)
    expect result.exit_code == 2 and result.stdout == "" and result.stderr.contains("--turns")
  })
}

test "a search calls the default plan safe, whatever the other options" with scenarios {
  options = each(other_options)
  with_tool(() => {
    expect run_command("--search {options}")
      == CommandResult { stdout: "safe: no order of turns lets a write escape\n" }
  })
}

test "a search shows how stage 1 is refilled between the two protections" with scenarios {
  options = each(other_options)
  with_tool(() => {
    expect run_command("--plan harvest,protect1,protect2,copy --search {options}")
      == CommandResult {
        exit_code: 1,
        stdout: """
          turn 1 (round 1): harvest -> waiting, writable in both stages
          turn 2 (round 1): protect1 -> waiting, writable in stage 2
          turn 3 (round 1): write -> waiting, writable in both stages
          turn 4 (round 1): protect2 -> waiting, writable in stage 1
          turn 5 (round 1): copy -> clean, writable in stage 1
          turn 6 (round 1): write -> clean, writable in stage 1
          first escape: the write in turn 6
            it didn't trap, since the clean page was writable in stage 1
          FAILED: --turns sswssw lets a write escape

          """,
      }
  })
}

test "a search goes into round 2 though the options forbid it, and shows steps without spaces"
    with scenarios {
  steps = "'read, clear + protect1 + protect2, copy'"
  with_tool(() => {
    expect run_command("--plan {steps} --search --writers 0 --max-rounds 1") == CommandResult {
      exit_code: 1,
      stdout: """
        turn 1 (round 1): read -> dirty and waiting, writable in both stages
        turn 2 (round 1): clear+protect1+protect2 -> waiting, protected
        turn 3 (round 1): copy -> clean, protected
        turn 4 (round 2): read -> clean, protected
        turn 5 (round 2): write -> dirty, writable in both stages
        turn 6 (round 2): clear+protect1+protect2 -> clean, writable in both stages
        first escape: the write in turn 5
          its dirty bit was cleared while the page wasn't waiting to be copied
        FAILED: --turns ssssws lets a write escape

        """,
    }
  })
}

test "a search that fails prints just what a replay of its order does" with scenarios {
  steps = each(plain_search.usual_plans)
  with_tool(() => {
    result = run_command("--plan {steps} --search")
    expect result.exit_code == if plain_search.can_lose_a_write(plan.parse(steps)) { 1 } else { 0 }
    if result.stdout.cut_text("FAILED: ") is (_, some(verdict)) {
      expect run_command("--plan {steps} {verdict.trim_suffix(" lets a write escape\n")}") == result
    }
  })
}

test "a run that passes by luck ends with a warning" with scenarios {
  with_tool(() => {
    expect run_command("--plan read,protect1+protect2+harvest,copy") == CommandResult {
      stdout: """
        round 1: 1,024 pages
        round 2: 194 pages
        round 3: 68 pages
        round 4: 36 pages
        final pause: 7 pages (28 KiB)
        ok: 588 writes, none escaped, and the destination equals the guest
        warning: this plan can lose a write, as --search shows

        """,
    }
  })
}

test "a run or a replay is warned of just if it passes and its plan is flawed" with scenarios {
  steps = each(plain_search.usual_plans)
  is_flawed = plain_search.can_lose_a_write(plan.parse(steps))
  with_tool(() => {
    // The first two always pass. The others fail under some plans.
    for options in ["--pages 1 --writers 0", "--turns w", "--pages 70", "--turns sssswswsw"] {
      result = run_command("--plan {steps} {options}")
      is_warned =
        result.stdout.ends_with("\nwarning: this plan can lose a write, as --search shows\n")
      expect is_warned == (is_flawed and result.exit_code == 0)
      expect result.stdout.contains("\nok: ") == (result.exit_code == 0)
    }
  })
}
