// Puts a finished run, replay or search into words.
import ./machine { Audit, Cause, Write }
import ./migration { Limits, Sent, Workload }
import ./one_page { Page }
import ./plan { Step }
import ./replay { Replay }
import ./tables { Route }

const kib_per_page = 4

pub const safe_plan = "safe: no order of turns lets a write escape\n"
pub const warning = "warning: this plan can lose a write, as --search shows\n"

pub fn describe(workload: Workload, limits: Limits, sent: Sent, audit: Audit) -> Text {
  claim result.ends_with(describe_audit(audit))

  var text = ""
  if workload.preloaded > 0 {
    text.add("preloaded: {pages_with_size(workload.preloaded)}\n")
  }

  for index, count in sent.rounds { text.add("round {index + 1}: {pages(count)}\n") }

  text.add("final pause: {pages_with_size(sent.final_pause)}")
  if sent.final_pause > limits.pause_at { text.add(", forced by the limit on rounds") }

  "{text}\n{describe_audit(audit)}"
}

fn describe_audit(audit: Audit) -> Text {
  claim result.starts_with("ok") == (audit.first_escape is none and audit.stale_count == 0)

  if audit.is_clean() {
    writes = audit.write_count.with_noun("write", "writes")
    return "ok: {writes}, none escaped, and the destination equals the guest\n"
  }

  var text = ""
  if audit.first_escape is some(escape) {
    text.add("first escape: {describe_write(escape.write)}\n")
    text.add("  {explain(escape.cause, escape.write.route)}\n")
  }

  if audit.first_lost is some(write) { text.add("lost for good: {describe_write(write)}\n") }

  if audit.stale_count == 0 {
    text + "FAILED: the destination equals the guest only because later writes trapped\n"
  } else {
    text + "FAILED: the destination differs from the guest in {pages(audit.stale_count)}\n"
  }
}

fn describe_write(write: Write) -> Text {
  source = "writer {write.address.writer}, virtual page {write.address.virtual_page}"
  "write {write.number} to page {write.page} ({source}, round {write.round})"
}

pub fn describe_replay(steps: [Step], replayed: Replay) -> Text {
  claim result.ends_with(replay_verdict(replayed))

  var text = ""
  for index, taken in replayed.taken {
    name = if taken.step is some(at) { steps[at].written() } else { "write" }
    state = "{status(taken.page)}, {permissions(taken.page)}"
    text.add("turn {index + 1} (round {taken.round}): {name} -> {state}\n")
  }

  text + replay_verdict(replayed)
}

fn replay_verdict(replayed: Replay) -> Text {
  claim result.starts_with("ok") == (replayed.escape is none)

  escape = replayed.escape else {
    writes = replayed.taken.count(taken => taken.step is none).with_noun("write", "writes")
    return "ok: {writes}, none escaped\n"
  }

  order = replayed.taken.map(taken => taken.turn().letter).join("")
  var text = "first escape: the write in turn {escape.turn}\n"
  text.add("  {explain(escape.cause, escape.route)}\n")
  text + "FAILED: --turns {order} lets a write escape\n"
}

fn status(page: Page) -> Str {
  match (page.is_dirty, page.is_waiting) {
    (false, false) => "clean"
    (true, false) => "dirty"
    (false, true) => "waiting"
    (true, true) => "dirty and waiting"
  }
}

fn permissions(page: Page) -> Str {
  match (page.is_writable_in_stage_1, page.is_writable_in_stage_2) {
    (false, false) => "protected"
    (true, false) => "writable in stage 1"
    (false, true) => "writable in stage 2"
    (true, true) => "writable in both stages"
  }
}

fn explain(cause: Cause, route: Route) -> Str {
  match (cause, route) {
    (:bit_wiped, _) => "its dirty bit was cleared while the page wasn't waiting to be copied"
    (:not_trapped, :cached) => "it didn't trap, since the clean page was writable in stage 1"
    (:not_trapped, :refilled) => "it didn't trap, since the clean page was writable in stage 2"
    (:not_trapped, :trapped) => panic("a trap always marks its page")
  }
}

fn pages(count: Int) -> Text { count.with_noun("page", "pages") }

fn pages_with_size(count: Size) -> Text {
  kib = count * kib_per_page
  "{pages(count)} ({kib.with_commas()} KiB)"
}
