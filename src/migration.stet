// The tasks: one for each writer, and one that migrates the guest while they run.
part one_step

import random
import tasks
import ./layout { Address, Layout }
import ./machine { Machine }
import ./plan { Action, Step }
import ./scheduler { Schedule, Scheduler }

pub shared port Guest = Machine {
  write,
  begin_round,
  act,
  copy_page,
  finish,
  word_count,
  waiting_pages,
  remaining_count,
  is_running,
  audit,
}

pub data Workload {
  pages: Size,
  preloaded: Size,  // How many of the first pages the destination begins with
  writers: Size,
  working_set: Size,
  write_rate: Size,
  seed: Int,
}

pub type RoundCount = Int where 1 <= it

// When to stop the rounds and pause the guest.
pub data Limits { pause_at: Size, max_rounds: RoundCount }

// Pages sent in each round, and in the final pause.
pub data Sent { rounds: List<Size>, final_pause: Size }

// Each use of the seed has a stream of its own. The writers' streams come last.
const layout_stream = 0
const schedule_stream = 1
const first_writer_stream = 2

pub fn Workload.machine(self) -> Machine {
  claim result.tracks_every_write()

  var rng = random.stream(@seed, layout_stream)
  Machine.new(Layout.random(@pages, @writers, @working_set, edit rng), @preloaded)
}

// Migrates the guest while its writers run.
pub fn run(workload: Workload, steps: [Step], limits: Limits) -> Sent {
  // Under the default plan, the only actions are those of `harvest_in_one_step`. Every other
  // operation keeps `tracks_every_write` true by itself, so the order of turns doesn't matter.
  claim never uses Guest except [
    act_as_one,
    Guest.write,
    Guest.begin_round,
    Guest.copy_page,
    Guest.finish,
    Guest.word_count,
    Guest.waiting_pages,
    Guest.remaining_count,
    Guest.is_running,
  ]

  claim before act_as_one(actions, _, _) {
    if steps == plan.default_steps { actions == plan.default_actions }
  }

  claim if succeeds { migrate returned result }

  rng = random.stream(workload.seed, schedule_stream)
  with Scheduler = Schedule.new(rng, workload.writers, workload.write_rate) {
    (sent, _) = tasks.all(
      () => migrate(steps, limits),
      () => tasks.each_index(workload.writers, writer => run_writer(writer, workload)),
    )

    sent
  }
}

fn run_writer(writer: Size, workload: Workload) {
  // A writer only writes if the guest was running when it looked, earlier in the same turn.
  claim before Guest.write(_) {
    last Guest.is_running returned true
      and after scheduler.wait_for_turn(_) returned _ { Guest.is_running returned true }
  }

  var rng = random.stream(workload.seed, first_writer_stream + writer)
  scheduler.wait_for_turn(:writer(writer))
  while Guest.is_running() {
    Guest.write(Address { writer, virtual_page: rng.below(workload.working_set) })
    scheduler.end_turn(:writer(writer))
  }
}

fn migrate(steps: [Step], limits: Limits) -> Sent {
  // The counts are those that the rounds and the final copy gave.
  claim if succeeds {
    result.rounds == run_round.calls.map(call => call.result else 0)
  }

  claim if succeeds { Guest.finish returned result.final_pause }

  // Another round only begins while too many pages remain, and only the limit cuts them short.
  claim if succeeds { 1 <= result.rounds.size <= limits.max_rounds }
  claim before run_round(_) {
    not run_round called or last Guest.remaining_count returned count and count > limits.pause_at
  }

  claim before Guest.finish() {
    last Guest.remaining_count returned count
      and (count <= limits.pause_at or run_round.calls.size == limits.max_rounds)
      and after run_round(_) returned _ { Guest.remaining_count called }
      and after scheduler.wait_for_turn(_) returned _ { Guest.remaining_count called }
  }

  // Even a small guest gets one round, or the run would pass without trying the plan.
  var rounds: List<Size> = [run_round(steps)]
  while Guest.remaining_count() > limits.pause_at and rounds.size < limits.max_rounds {
    rounds.push(run_round(steps))
  }

  // No writer has had a turn since that count, so it's the size of the final pause.
  final_pause = Guest.finish()
  Scheduler.close()

  Sent { rounds, final_pause }
}

// Returns how many pages the round sent.
fn run_round(steps: [Step]) -> Size {
  claim if succeeds { result == Guest.copy_page.calls.size }
  claim Guest.begin_round.calls.size == 1

  Guest.begin_round()

  // The bits that this round has read so far, which are the pages that it protects.
  var seen = List.filled(Guest.word_count(), u64(0)), sent: Size = 0
  for step in steps {
    match step {
      :each_word(actions) => for word, edit bits in seen {
        bits = act_as_one(actions, word, bits)
        scheduler.end_turn(:migration)
      }
      :copy_pages => sent += copy_waiting_pages()
    }
  }

  sent
}

// No write can land between these actions. Returns `seen`, along with any bits that they read.
fn act_as_one(actions: [Action], word: Size, seen: u64) -> u64 uses Guest {
  // It takes each action in order, and passes on the bits that the one before returned.
  claim never uses Guest except [Guest.act]
  claim Guest.act.calls.map(call => call.args.action) == actions
  claim if actions.is_empty() { result == seen } else { last Guest.act returned result }
  claim before Guest.act(_, at, bits) {
    at == word and (if Guest.act called { last Guest.act returned bits } else { bits == seen })
  }

  atomic Guest {
    var bits = seen
    for action in actions { bits = Guest.act(action, word, bits) }
    bits
  }
}

fn copy_waiting_pages() -> Size {
  var sent: Size = 0
  for word in 0..Guest.word_count() {
    for page in Guest.waiting_pages(word) {
      Guest.copy_page(page)
      sent += 1
      scheduler.end_turn(:migration)
    }
  }

  sent
}
