// Decides which task runs next. The seed chooses the order, and not the runtime, so
// that a run which loses a write can be repeated exactly.
import random
import tasks

pub type Task = migration | writer(Size)

pub data Interrupted {}

pub shared port Scheduler = Schedule { pass, close, may_run }

pub type Schedule {
  rng: random.Rng,
  writers: Size,
  write_rate: Size,
  holder: Task = :migration,
  is_closed: Bool = false,
}

const turn_came = tasks.Notify.new()

fn Task.notify(self) -> tasks.Notify {
  match self {
    :migration => turn_came
    :writer(writer) => turn_came.derive(writer)
  }
}

// On average, the writers between them get `write_rate` turns for every 100 of the migration's.
pub fn Schedule.new(rng: random.Rng, writers: Size, write_rate: Size) -> Schedule {
  Schedule { rng, writers, write_rate }
}

// Ends the current turn, and draws the task that has the next one.
fn Schedule.pass(edit self) {
  is_for_writer = @writers > 0 and @rng.below(@write_rate + 100) < @write_rate
  @holder = if is_for_writer { :writer(@rng.below(@writers)) } else { :migration }
  @holder.notify().wake_all()
}

// Lets every task run, so that each can see that the run is over.
fn Schedule.close(edit self) {
  @is_closed = true
  for writer in 0..@writers { Task.writer(writer).notify().wake_all() }
}

fn Schedule.may_run(self, task: Task) -> Bool { @is_closed or @holder == task }

pub fn wait_for_turn(task: Task) {
  if not task.notify().wait_until(() => Scheduler.may_run(task)) { fail Interrupted {} }
}

// Ends a task's turn, and waits for its next one.
pub fn end_turn(task: Task) {
  Scheduler.pass()
  wait_for_turn(task)
}
