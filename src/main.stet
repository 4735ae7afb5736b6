// vanished [PID...] [--name NAME]...
//
// Watches processes that it didn't start, and writes an account of each one that disappears.
import cli
import io
import sockets { SignalQueue }
import system
import ./account
import ./inquest { Inquest }
import ./proc_text { Pid }
import ./record { Capacity }
import ./watcher { Plan, Watcher }

// Watches running processes, and says why each one disappears.
data Options {
  pids: List<Pid>,          // the processes to watch
  names: List<Name>,        // watch every process with this name, now or later
  every: Interval = 500ms,  // the time between samples
  keep: Capacity = 120,     // how many samples to keep of each process
} where not (pids.is_empty() and names.is_empty()), "give a PID or a --name to watch"

Options is cli.Cli {
  pids as "PID", names as "--name NAME", every as "--every DURATION", keep as "--keep N"
}

type Name = Text where not it.is_empty(), "can't be empty"
type Interval = Duration where it > 0s

fn complain(exit_code: u8, message: Str) -> u8 {
  io.report(exit_code, "vanished: {system.unquoted_line(message)}")
}

fn run(options: Options, signals: SignalQueue) -> u8 {
  var watcher =
    Watcher.new(Plan { names: options.names, interval: options.every, capacity: options.keep })
  for pid in options.pids {
    watcher.watch(pid) catch e {
      return match e {
        :not_running => complain(1, "can't find a running process with pid {pid}")
        :refused(reason) => complain(1, "can't watch pid {pid}: {reason}")
      }
    }
  }

  while watcher.has_work() and not is_asked_to_stop(signals) {
    watcher.step() catch e { return complain(1, "{e}") }
    print(watcher.judge_settled()) catch e { return complain(3, "an account was lost: {e}") }
  }

  last = watcher.finish() catch e { return complain(1, "{e}") }
  print(last) catch e { return complain(3, "an account was lost: {e}") }
  0
}

fn print(inquests: [Inquest]) {
  for inquest in inquests { io.write_stdout("{account.write(inquest)}\n") }
}

fn is_asked_to_stop(signals: SignalQueue) -> Bool { signals.next(wait: 0s) is some(:int | :term) }

fn main() -> u8 {
  options = cli.read<Options>("vanished") catch e { return cli.report(e) }

  // SIGHUP is caught and dropped, since the session that's lost may be the watcher's too.
  sockets.receive_signals([:int, :term, :hup], signals => run(options, signals))
}
