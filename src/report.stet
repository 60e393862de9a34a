// Puts a finished run into words.
import ./machine { Audit, Escape, Write }
import ./migration { Limits, Sent }

const kib_per_page = 4

pub fn describe(sent: Sent, limits: Limits, audit: Audit) -> Text {
  claim result.ends_with(describe_audit(audit))

  var text = ""
  for index, count in sent.rounds { text.add("round {index + 1}: {pages(count)}\n") }

  kib = sent.final_pause * kib_per_page
  text.add("final pause: {pages(sent.final_pause)} ({kib.with_commas()} KiB)")
  if sent.final_pause > limits.pause_at { text.add(", forced by the limit on rounds") }

  "{text}\n{describe_audit(audit)}"
}

fn describe_audit(audit: Audit) -> Text {
  claim result.starts_with("ok") == (audit.first_escape is none and audit.stale_count == 0)

  if audit.is_clean() {
    writes = audit.write_count.with_noun("write", "writes")
    return "ok: {writes}, none escaped, and the destination equals the guest\n"
  }

  var text = ""
  if audit.first_escape is some(escape) {
    text.add("first escape: {describe_write(escape.write)}\n  {explain(escape)}\n")
  }

  if audit.first_lost is some(write) { text.add("lost for good: {describe_write(write)}\n") }

  if audit.stale_count == 0 {
    text + "FAILED: the destination equals the guest only because later writes trapped\n"
  } else {
    text + "FAILED: the destination differs from the guest in {pages(audit.stale_count)}\n"
  }
}

fn describe_write(write: Write) -> Text {
  source = "writer {write.address.writer}, virtual page {write.address.virtual_page}"
  "write {write.number} to page {write.page} ({source}, round {write.round})"
}

fn explain(escape: Escape) -> Str {
  match (escape.cause, escape.write.route) {
    (:bit_wiped, _) => "its dirty bit was cleared while the page wasn't waiting to be copied"
    (:not_trapped, :cached) => "it didn't trap, since the clean page was writable in stage 1"
    (:not_trapped, :refilled) => "it didn't trap, since the clean page was writable in stage 2"
    (:not_trapped, :trapped) => panic("a trap always marks its page")
  }
}

fn pages(count: Int) -> Text { count.with_noun("page", "pages") }
