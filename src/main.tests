// These tests run the real main on a simulated machine.
import server/scenarios { CommandResult, run_command }

fn with_tool(scene: fn()) { scenarios.run(main, autostart: false, scene) }

test "a guest that doesn't write is sent in one round" with scenarios {
  with_tool(() => {
    expect run_command(each("--pages 100 --writers 0", "--pages 100 --write-rate 0"))
      == CommandResult { stdout: "round 1: 100 pages\nfinal pause: 0 pages (0 KiB)\n" }
  })
}

test "a guest that never settles is paused at the limit on rounds" with scenarios {
  with_tool(() => {
    expect run_command("--pages 1 --write-rate 10000 --pause-at 0 --max-rounds 2")
      == CommandResult {
        stdout: """
          round 1: 1 page
          round 2: 1 page
          final pause: 1 page (4 KiB), forced by the limit on rounds

          """,
      }
  })
}

test "a number that's out of range is refused" with scenarios {
  option =
    each("--pages", "--working-set", "--writers", "--write-rate", "--pause-at", "--max-rounds")
  with_tool(() => {
    result = run_command("{option} {each("-1", "9223372036854775807", "many")}")
    expect result.exit_code == 2 and result.stdout == "" and result.stderr.contains(option)
  })
}
