// The tasks: one for each writer, and one that migrates the guest while they run.
import random
import tasks
import ./layout { Address }
import ./machine { Machine }

pub shared port Guest = Machine {
  write,
  harvest,
  protect_stage_1,
  protect_stage_2,
  copy_page,
  finish,
  word_count,
  waiting_pages,
  marked_count,
  is_running,
}

pub type Percent = Int where 0 <= it <= 100

pub data Workload { writers: Size, working_set: Size, write_rate: Percent, seed: Int }

// When to stop the rounds and pause the guest.
pub data Limits { pause_at: Size, max_rounds: Size }

// Pages sent in each round, and in the final pause.
pub data Sent { rounds: List<Size>, final_pause: Size }

pub data Interrupted {}

// Migrates the guest while its writers run.
pub fn run(workload: Workload, limits: Limits) -> Sent {
  (sent, _) = tasks.all(
    () => migrate(limits),
    () => tasks.each_index(workload.writers, writer => run_writer(writer, workload)),
  )

  sent
}

// Time is counted in turns. No task ever waits for the clock.
fn end_turn() {
  if tasks.sleep(0s) is not :woke { fail Interrupted {} }
}

fn run_writer(writer: Size, workload: Workload) {
  // Stream 0 chose the layout.
  var rng = random.stream(workload.seed, writer + 1)
  while Guest.is_running() {
    if rng.below(100) < workload.write_rate {
      Guest.write(Address { writer, virtual_page: rng.below(workload.working_set) })
    }

    end_turn()
  }
}

fn migrate(limits: Limits) -> Sent {
  var rounds = List<Size>()
  while Guest.marked_count() > limits.pause_at and rounds.size < limits.max_rounds {
    rounds.push(run_round())
  }

  // No writer has had a turn since that count, so it's the size of the final pause.
  Sent { rounds, final_pause: Guest.finish() }
}

// Returns how many pages the round sent.
fn run_round() -> Size {
  for word in 0..Guest.word_count() {
    atomic Guest {
      bits = Guest.harvest(word)
      Guest.protect_stage_1(word, bits)
      Guest.protect_stage_2(word, bits)
    }

    end_turn()
  }

  copy_waiting_pages()
}

fn copy_waiting_pages() -> Size {
  var sent: Size = 0
  for word in 0..Guest.word_count() {
    for page in Guest.waiting_pages(word) {
      Guest.copy_page(page)
      sent += 1
      end_turn()
    }
  }

  sent
}
