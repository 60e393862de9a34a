// The tasks: one for each writer, and one that migrates the guest while they run.
import random
import tasks
import ./layout { Address, Layout }
import ./machine { Machine }
import ./turns { Schedule, Turns }

pub shared port Guest = Machine {
  write,
  begin_round,
  harvest,
  protect_stage_1,
  protect_stage_2,
  copy_page,
  finish,
  word_count,
  waiting_pages,
  marked_count,
  is_running,
  audit,
}

pub data Workload { pages: Size, writers: Size, working_set: Size, write_rate: Size, seed: Int }

// When to stop the rounds and pause the guest.
pub data Limits { pause_at: Size, max_rounds: Size }

// Pages sent in each round, and in the final pause.
pub data Sent { rounds: List<Size>, final_pause: Size }

// Each use of the seed has a stream of its own. The writers' streams come last.
const layout_stream = 0
const schedule_stream = 1
const first_writer_stream = 2

pub fn Workload.machine(self) -> Machine {
  var rng = random.stream(@seed, layout_stream)
  Machine.new(Layout.random(@pages, @writers, @working_set, edit rng))
}

// Migrates the guest while its writers run.
pub fn run(workload: Workload, limits: Limits) -> Sent {
  rng = random.stream(workload.seed, schedule_stream)
  with Turns = Schedule.new(rng, workload.writers, workload.write_rate) {
    (sent, _) = tasks.all(
      () => migrate(limits),
      () => tasks.each_index(workload.writers, writer => run_writer(writer, workload)),
    )

    sent
  }
}

fn run_writer(writer: Size, workload: Workload) {
  var rng = random.stream(workload.seed, first_writer_stream + writer)
  turns.wait(:writer(writer))
  while Guest.is_running() {
    Guest.write(Address { writer, virtual_page: rng.below(workload.working_set) })
    turns.end(:writer(writer))
  }
}

fn migrate(limits: Limits) -> Sent {
  var rounds = List<Size>()
  while Guest.marked_count() > limits.pause_at and rounds.size < limits.max_rounds {
    rounds.push(run_round())
  }

  // No writer has had a turn since that count, so it's the size of the final pause.
  final_pause = Guest.finish()
  Turns.close()

  Sent { rounds, final_pause }
}

// Returns how many pages the round sent.
fn run_round() -> Size {
  Guest.begin_round()
  for word in 0..Guest.word_count() {
    atomic Guest {
      bits = Guest.harvest(word)
      Guest.protect_stage_1(word, bits)
      Guest.protect_stage_2(word, bits)
    }

    turns.end(:migration)
  }

  copy_waiting_pages()
}

fn copy_waiting_pages() -> Size {
  var sent: Size = 0
  for word in 0..Guest.word_count() {
    for page in Guest.waiting_pages(word) {
      Guest.copy_page(page)
      sent += 1
      turns.end(:migration)
    }
  }

  sent
}
