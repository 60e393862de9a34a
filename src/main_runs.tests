// What the command prints for a run.
import server/scenarios { CommandResult, run_command }
import ./main { readme_examples, with_tool }
import ./plain_search
import ./plan

test "a guest that doesn't write is sent in one round" with scenarios {
  with_tool(() => {
    expect run_command(each("--pages 100 --writers 0", "--pages 100 --write-rate 0"))
      == CommandResult {
        stdout: """
          round 1: 100 pages
          final pause: 0 pages (0 KiB)
          ok: 0 writes, none escaped, and the destination equals the guest

          """,
      }
  })
}

test "round 1 leaves out the preloaded pages, even if that's all of them" with scenarios {
  (options, preloaded, sent) = each(
    ("--preloaded 1000", "1,000 pages (4,000 KiB)", "24 pages"),
    ("--pages 1 --preloaded 1", "1 page (4 KiB)", "0 pages"),
  )

  with_tool(() => {
    expect run_command("{options} --writers 0") == CommandResult {
      stdout: """
        preloaded: {preloaded}
        round 1: {sent}
        final pause: 0 pages (0 KiB)
        ok: 0 writes, none escaped, and the destination equals the guest

        """,
    }
  })
}

test "a plan that never clears a bit sends the missing pages in every round" with scenarios {
  options = "--plan read,copy --writers 0 --preloaded 1000 --max-rounds 3"
  with_tool(() => {
    expect run_command(options) == CommandResult {
      stdout: """
        preloaded: 1,000 pages (4,000 KiB)
        round 1: 24 pages
        round 2: 24 pages
        round 3: 24 pages
        final pause: 24 pages (96 KiB), forced by the limit on rounds
        ok: 0 writes, none escaped, and the destination equals the guest

        """,
    }
  })
}

test "a plan that copies before it clears sends the missing pages twice" with scenarios {
  options = "--plan read,copy,harvest+protect1+protect2,copy --writers 0 --preloaded 1000"
  with_tool(() => {
    expect run_command(options) == CommandResult {
      stdout: """
        preloaded: 1,000 pages (4,000 KiB)
        round 1: 48 pages
        final pause: 0 pages (0 KiB)
        ok: 0 writes, none escaped, and the destination equals the guest

        """,
    }
  })
}

const partly_preloaded = "--pages 300 --preloaded 70 --writers 2 --working-set 4 --pause-at 1"

test "a guest that's partly preloaded loses none of its writes" with scenarios {
  with_tool(() => {
    expect run_command("{partly_preloaded} --seed 17") == CommandResult {
      stdout: """
        preloaded: 70 pages (280 KiB)
        round 1: 230 pages
        round 2: 8 pages
        round 3: 3 pages
        round 4: 4 pages
        final pause: 0 pages (0 KiB)
        ok: 112 writes, none escaped, and the destination equals the guest

        """,
    }
  })
}

test "a run that fails also begins with the preloaded pages" with scenarios {
  with_tool(() => {
    expect run_command("--plan harvest+protect1,copy {partly_preloaded} --seed 5")
      == CommandResult {
        exit_code: 1,
        stdout: """
          preloaded: 70 pages (280 KiB)
          round 1: 230 pages
          final pause: 0 pages (0 KiB)
          first escape: write 18 to page 86 (writer 0, virtual page 0, round 1)
            it didn't trap, since the clean page was writable in stage 1
          lost for good: write 68 to page 151 (writer 1, virtual page 2, round 1)
          FAILED: the destination differs from the guest in 8 pages

          """,
      }
  })
}

test "a flawed plan can lose a write to a preloaded page in round 1" with scenarios {
  options = "--plan read,clear+protect1+protect2,copy --preloaded 1024"
  with_tool(() => {
    expect run_command(options) == CommandResult {
      exit_code: 1,
      stdout: """
        preloaded: 1,024 pages (4,096 KiB)
        round 1: 8 pages
        final pause: 4 pages (16 KiB)
        first escape: write 12 to page 143 (writer 1, virtual page 61, round 1)
          its dirty bit was cleared while the page wasn't waiting to be copied
        lost for good: write 8 to page 517 (writer 0, virtual page 46, round 1)
        FAILED: the destination differs from the guest in 7 pages

        """,
    }
  })
}

test "preloading no pages changes nothing" with scenarios {
  with_tool(() => { expect run_command("--preloaded 0") == readme_examples()[""] })
}

test "a guest that never settles is paused at the limit on rounds" with scenarios {
  with_tool(() => {
    expect run_command("--pages 1 --write-rate 10000 --pause-at 0 --max-rounds 2")
      == CommandResult {
        stdout: """
          round 1: 1 page
          round 2: 1 page
          final pause: 1 page (4 KiB), forced by the limit on rounds
          ok: 267 writes, none escaped, and the destination equals the guest

          """,
      }
  })
}

test "by default, a guest that never settles gets 30 rounds" with scenarios {
  with_tool(() => {
    result = run_command("--pages 1 --write-rate 2000 --pause-at 0")
    expect result.exit_code == 0 and result.stdout.contains("round 30: 1 page\nfinal pause: ")
  })
}

test "a large guest settles if it may pause with more pages left" with scenarios {
  with_tool(() => {
    expect run_command("--pages 8192 --pause-at 256 --seed -3") == CommandResult {
      stdout: """
        round 1: 8,192 pages
        final pause: 249 pages (996 KiB)
        ok: 3,302 writes, none escaped, and the destination equals the guest

        """,
    }
  })
}

test "protecting pages after their copy loses writes, and the report names them" with scenarios {
  with_tool(() => {
    expect run_command("--plan harvest,copy,protect1+protect2") == CommandResult {
      exit_code: 1,
      stdout: """
        round 1: 1,024 pages
        final pause: 4 pages (16 KiB)
        first escape: write 42 to page 46 (writer 0, virtual page 18, round 1)
          it didn't trap, since the clean page was writable in stage 1
        lost for good: write 67 to page 50 (writer 1, virtual page 37, round 1)
        FAILED: the destination differs from the guest in 117 pages

        """,
    }
  })
}

test "the report says why a write escaped" with scenarios {
  (steps, reason) = each(
    ("harvest+protect1,copy", "writable in stage 2"),
    ("harvest+protect2,copy", "writable in stage 1"),
    ("read,clear+protect1+protect2,copy", "its dirty bit was cleared"),
  )

  with_tool(() => {
    result = run_command("--plan {steps}")
    expect result.exit_code == 1 and result.stdout.contains(reason)
  })
}

test "runs with three seeds fail just the plans that can lose a write" with scenarios {
  steps = each(plain_search.usual_plans)
  with_tool(() => {
    codes =
      [1, 2, 3].map(seed => run_command("--plan {steps} --pause-at 0 --seed {seed}").exit_code)
    expect if plain_search.can_lose_a_write(plan.parse(steps)) {
      codes.has(1)
    } else {
      codes == [0, 0, 0]
    }
  })
}

test "with every page preloaded, a run still passes under each plan that's safe" with scenarios {
  steps = each(
    plain_search.usual_plans.filter(steps => not plain_search.can_lose_a_write(plan.parse(steps)))
  )
  with_tool(() => {
    result = run_command(
      "--plan {steps} --pages 70 --preloaded 70 --write-rate 400 --pause-at 0 --max-rounds 4"
    )
    expect result.exit_code == 0 and result.stdout.contains("\nround 4: ")
    expect result.stdout.ends_with("none escaped, and the destination equals the guest\n")
  })
}

test "an escape fails the run even if the destination is right by luck" with scenarios {
  workload = "--pages 2 --writers 1 --write-rate 100 --pause-at 0 --max-rounds 3 --seed 6"
  with_tool(() => {
    expect run_command("--plan harvest,copy,protect1+protect2 {workload}") == CommandResult {
      exit_code: 1,
      stdout: """
        round 1: 2 pages
        round 2: 1 page
        round 3: 1 page
        final pause: 2 pages (8 KiB), forced by the limit on rounds
        first escape: write 5 to page 0 (writer 0, virtual page 43, round 1)
          it didn't trap, since the clean page was writable in stage 1
        FAILED: the destination equals the guest only because later writes trapped

        """,
    }
  })
}

test "a run that passes by luck ends with a warning" with scenarios {
  with_tool(() => {
    expect run_command("--plan read,protect1+protect2+harvest,copy") == CommandResult {
      stdout: """
        round 1: 1,024 pages
        round 2: 194 pages
        round 3: 68 pages
        round 4: 36 pages
        final pause: 7 pages (28 KiB)
        ok: 588 writes, none escaped, and the destination equals the guest
        warning: this plan can lose a write, as --search shows

        """,
    }
  })
}
