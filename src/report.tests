import ./layout { Address }
import ./machine { Escape }

const clean = Audit { write_count: 1, first_escape: none, stale_count: 0, first_lost: none }

test "a pause is only said to be forced if it's larger than the one that was asked for" {
  (final_pause, line) = each(
    (299, "final pause: 299 pages (1,196 KiB)"),
    (300, "final pause: 300 pages (1,200 KiB)"),
    (301, "final pause: 301 pages (1,204 KiB), forced by the limit on rounds"),
  )

  // The limit on rounds has been reached in all three.
  limits = Limits { pause_at: 300, max_rounds: 1 }
  workload = Workload {
    pages: 900,
    preloaded: 0,
    writers: 1,
    working_set: 400,
    write_rate: 90,
    seed: 1,
  }

  report = describe(workload, limits, Sent { rounds: [900], final_pause }, clean)
  expect report.lines() == [
    "round 1: 900 pages",
    line,
    "ok: 1 write, none escaped, and the destination equals the guest",
  ]
}

fn sample_write(number: Size, route: Route) -> Write {
  Write { number, round: 2, address: Address { writer: 3, virtual_page: 4 }, page: 5, route }
}

test "a failure names the first escape, why it escaped, and the write that's lost" {
  (route, stage) = each((Route.cached, 1), (Route.refilled, 2))
  audit = Audit {
    write_count: 9,
    first_escape: Escape { write: sample_write(6, route), cause: :not_trapped },
    stale_count: 1,
    first_lost: sample_write(7, :cached),
  }

  expect describe_audit(audit).lines() == [
    "first escape: write 6 to page 5 (writer 3, virtual page 4, round 2)",
    "  it didn't trap, since the clean page was writable in stage {stage}",
    "lost for good: write 7 to page 5 (writer 3, virtual page 4, round 2)",
    "FAILED: the destination differs from the guest in 1 page",
  ]
}

test "a wiped bit is blamed, however its write got its permission" {
  expect explain(:bit_wiped, each(Route.all))
    == "its dirty bit was cleared while the page wasn't waiting to be copied"
}

test "a destination that differs is a failure, even with no write to name" {
  expect describe_audit(Audit { ..clean, stale_count: 2 })
    == "FAILED: the destination differs from the guest in 2 pages\n"
}

test "a replay's count of writes has commas, but its turns and rounds don't" {
  steps = plan.parse(plan.default_text)
  order = replay.parse("ssw".repeat(1000)) else []
  expect describe_replay(steps, replay.run(steps, order)).lines().last_items(2) == [
    "turn 3000 (round 1000): write -> dirty, writable in both stages",
    "ok: 1,000 writes, none escaped",
  ]
}

test "nor does the turn of the write that escaped" {
  steps = plan.parse("harvest,copy")
  order = replay.parse("s".repeat(1000) + "w") else []
  expect describe_replay(steps, replay.run(steps, order)).contains("the write in turn 1001\n")
}
