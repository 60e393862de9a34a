// The command: reads a job from the command line, and carries it out under the memory limit.
import cli
import io
import tasks
import ./command_line
import ./exit_code
import ./job { carry_out }
import ./migration { Guest }

fn main() -> u8 {
  // It does the job that the command line asks for, and nothing else touches a guest.
  claim before carry_out(job) { command_line.read returned job }
  claim command_line.read.calls.size == 1 and carry_out.calls.size <= 1
  claim never uses Guest except [carry_out]

  // The exit code is the job's, unless there's no job or it's stopped.
  claim (command_line.read failed and cli.report returned result)
    or carry_out returned result
    or result is 101 | 102

  job = command_line.read() catch e { return cli.report(e) }

  // The memory limit only applies inside an isolated call. Main itself could take all there is.
  tasks.isolated(() => carry_out(job)) catch stop { report_stop(stop) }
}

fn report_stop(stop: tasks.StopReport) -> u8 {
  if stop.reason is :memory {
    io.report(exit_code.out_of_memory, "harvester: the run doesn't fit in memory")
  } else {
    io.report(exit_code.panicked, "harvester: {stop}")
  }
}
