// The options that the command refuses.
import server/scenarios { CommandResult, run_command }
import ./main { with_tool }

test "a run, a replay and a search all refuse a wrong count of preloaded pages" with scenarios {
  mode = each("", "--turns ss", "--search")
  options = each(
    "--pages 64 --preloaded 65",
    "--preloaded 65 --pages 64",
    "--preloaded 1025",
    "--preloaded 9223372036854775807",
    "--preloaded -1",
    "--preloaded 1.5",
    "--preloaded many",
    "--preloaded",
  )

  with_tool(() => {
    result = run_command("{mode} {options}")
    expect result.exit_code == 2 and result.stdout == "" and result.stderr.contains("--preloaded")
  })
}

test "a number that's out of range is refused" with scenarios {
  option = each("--pages", "--working-set", "--writers", "--write-rate", "--pause-at")
  with_tool(() => {
    result = run_command("{option} {each("-1", "9223372036854775807", "many")}")
    expect result.exit_code == 2 and result.stdout == "" and result.stderr.contains(option)
  })
}

test "a run needs a page, an address and a round" with scenarios {
  option = each("--pages", "--working-set", "--max-rounds")
  with_tool(() => {
    result = run_command("{option} {each("0", "-1", "many")}")
    expect result.exit_code == 2 and result.stderr.contains(option)
  })
}

test "a plan that makes no sense is refused" with scenarios {
  (steps, problem) = each(
    ("harvest", "must have a copy"),
    ("protect1,harvest,copy", "must begin with harvest or read"),
  )

  with_tool(() => {
    expect run_command("--plan {steps}")
      == CommandResult { exit_code: 2, stderr: "harvester: --plan {problem} (see --help)\n" }
  })
}

test "a replay or a search still checks the other options" with scenarios {
  mode = each("--turns sw", "--search")
  option = each("--pages", "--max-rounds", "--plan")
  with_tool(() => {
    result = run_command("{mode} {option} 0")
    expect result.exit_code == 2 and result.stdout == "" and result.stderr.contains(option)
  })
}

test "an order that's empty or has another character, or one given to a search, is refused"
    with scenarios {
  options = each(
    "--turns",
    "--turns=",
    "--turns sxw",
    "--turns SW",
    "--turns -s",
    "--search --turns sw",
    "--search --turns=",
  )
  with_tool(() => {
    result = run_command(options)
    expect result.exit_code == 2 and result.stdout == "" and result.stderr.contains("--turns")
  })
}
