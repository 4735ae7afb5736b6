// vanished PID...
//
// Watches processes that it didn't start, and writes an account of each one that disappears.
import cli
import io
import system
import ./account
import ./proc_text { Pid }
import ./record { Capacity }
import ./watcher { Plan, Watcher }

// Watches running processes, and says why each one disappears.
data Options {
  pids: List<Pid>,          // the processes to watch
  every: Interval = 500ms,  // the time between samples
  keep: Capacity = 120,     // how many samples to keep of each process
} where not pids.is_empty(), "give a PID to watch"

Options is cli.Cli {
  pids as "PID", every as "--every DURATION", keep as "--keep N"
}

type Interval = Duration where it > 0s

fn complain(exit_code: u8, message: Str) -> u8 {
  io.report(exit_code, "vanished: {system.unquoted_line(message)}")
}

fn run(options: Options) -> u8 {
  var watcher = Watcher.new(Plan { interval: options.every, capacity: options.keep })
  for pid in options.pids {
    watcher.watch(pid) catch e {
      return match e {
        :not_running => complain(1, "can't find a running process with pid {pid}")
        :refused(reason) => complain(1, "can't watch pid {pid}: {reason}")
      }
    }
  }

  while watcher.has_work() {
    watcher.step() catch e { return complain(1, "{e}") }
    for inquest in watcher.judge_settled() {
      io.write_stdout("{account.write(inquest)}\n") catch e {
        return complain(3, "an account was lost: {e}")
      }
    }
  }

  0
}

fn main() -> u8 {
  options = cli.read<Options>("vanished") catch e { return cli.report(e) }
  run(options)
}
