// Puts a finished run into words.
import ./migration { Limits, Sent }

const kib_per_page = 4

fn pages(count: Int) -> Text { count.with_noun("page", "pages") }

pub fn describe(sent: Sent, limits: Limits) -> Text {
  var text = ""
  for index, count in sent.rounds { text.add("round {index + 1}: {pages(count)}\n") }

  kib = sent.final_pause * kib_per_page
  text.add("final pause: {pages(sent.final_pause)} ({kib.with_commas()} KiB)")
  if sent.final_pause > limits.pause_at { text.add(", forced by the limit on rounds") }
  text.add("\n")

  text
}
