// What the command prints for --turns.
import server/scenarios { CommandResult, run_command }
import ./main { other_options, with_tool }

test "a replay prints each turn, and goes on into the next round" with scenarios {
  with_tool(() => {
    expect run_command("--plan harvest,protect2,protect1,copy --turns wsswswsswsw")
      == CommandResult {
        stdout: """
          turn 1 (round 1): write -> dirty, writable in both stages
          turn 2 (round 1): harvest -> waiting, writable in both stages
          turn 3 (round 1): protect2 -> waiting, writable in stage 1
          turn 4 (round 1): write -> waiting, writable in stage 1
          turn 5 (round 1): protect1 -> waiting, protected
          turn 6 (round 1): write -> dirty and waiting, writable in both stages
          turn 7 (round 1): copy -> dirty, writable in both stages
          turn 8 (round 2): harvest -> waiting, writable in both stages
          turn 9 (round 2): write -> waiting, writable in both stages
          turn 10 (round 2): protect2 -> waiting, writable in stage 1
          turn 11 (round 2): write -> waiting, writable in stage 1
          ok: 5 writes, none escaped

          """,
      }
  })
}

test "a replay stops at the first escape, and gives just the turns that it took" with scenarios {
  with_tool(() => {
    expect run_command("--plan harvest+protect1,copy --turns sswsw") == CommandResult {
      exit_code: 1,
      stdout: """
        turn 1 (round 1): harvest+protect1 -> waiting, writable in stage 2
        turn 2 (round 1): copy -> clean, writable in stage 2
        turn 3 (round 1): write -> clean, writable in both stages
        first escape: the write in turn 3
          it didn't trap, since the clean page was writable in stage 2
        FAILED: --turns ssw lets a write escape

        """,
    }
  })
}

test "the other options don't affect a replay, whose copy is a turn even with nothing to send"
    with scenarios {
  options = each(other_options)
  with_tool(() => {
    expect run_command("--turns sssws {options}") == CommandResult {
      stdout: """
        turn 1 (round 1): harvest+protect1+protect2 -> waiting, protected
        turn 2 (round 1): copy -> clean, protected
        turn 3 (round 2): harvest+protect1+protect2 -> clean, protected
        turn 4 (round 2): write -> dirty, writable in both stages
        turn 5 (round 2): copy -> dirty, writable in both stages
        ok: 1 write, none escaped

        """,
    }
  })
}

test "a replay begins with a dirty page, even if every page is preloaded" with scenarios {
  options = "--plan read,clear+protect1+protect2,copy --preloaded 1024 --turns sws"
  with_tool(() => {
    expect run_command(options) == CommandResult {
      stdout: """
        turn 1 (round 1): read -> dirty and waiting, writable in both stages
        turn 2 (round 1): write -> dirty and waiting, writable in both stages
        turn 3 (round 1): clear+protect1+protect2 -> waiting, protected
        ok: 1 write, none escaped
        warning: this plan can lose a write, as --search shows

        """,
    }
  })
}
