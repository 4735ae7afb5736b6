// vanished [PID...] [--name NAME]... [--out FOLDER [--resume]]
//
// Watches processes that it didn't start, and writes an account of each one that disappears.
import cli
import io
import sockets { SignalQueue }
import system
import ./inquest
import ./judge
import ./messages { ErrorStream, Messages }
import ./oom_ledger
import ./outbox { Outbox }
import ./proc_text { Pid }
import ./record { Capacity }
import ./roster { Roster }
import ./watcher { Plan, Watcher }

// Every death is judged in one place, against the one ledger of out-of-memory kills for its boot.
claim never uses inquest.hold except [judge.judge_each]
claim before oom_ledger.Ledger.new() { not oom_ledger.Ledger.new called }

// Watches running processes, and says why each one disappears.
data Options {
  pids: List<Pid>,          // the processes to watch
  names: List<Name>,        // watch every process with this name, now or later
  out: cli.File?,           // also save each account in this folder
  resume: Bool,             // keep the watch in that folder, and take up the one that's there
  every: Interval = 500ms,  // the time between samples
  keep: Capacity = 120,     // how many samples to keep of each process
}
  where not (pids.is_empty() and names.is_empty()), "give a PID or a --name to watch",
    not (resume and out is none), "--resume needs --out"

Options is cli.Cli {
  pids as "PID",
  names as "--name NAME",
  out as "--out FOLDER",
  resume as "--resume",
  every as "--every DURATION",
  keep as "--keep N"
}

type Name = Text where not it.is_empty(), "can't be empty"
type Interval = Duration where it > 0s

fn complain(exit_code: u8, message: Str) -> u8 {
  messages.tell("vanished: {system.unquoted_line(message)}")
  exit_code
}

fn run(options: Options, signals: SignalQueue) -> u8 {
  // With --out, nothing is watched until a file has been saved. The limits allow no other folder.
  claim before Roster.watch(_, _) { options.out is none or io.save_new returned _ }
  claim before Watcher.resume(_) { options.out is none or io.save_new returned _ }

  outbox = Outbox.open(options.out?.path(), options.resume) catch e { return complain(1, "{e}") }
  plan = Plan { names: options.names, interval: options.every, capacity: options.keep }
  var watcher = Watcher.new(plan, outbox)
  watcher.resume()

  var has_failed = not watch_pids(edit watcher, options)
  if not has_failed {
    keep_watch(edit watcher, signals) catch e {
      _ = complain(1, "{e}")
      has_failed = true
    }
  }

  // However the watch ended, the deaths that it saw get their accounts.
  watcher.finish()
  if has_failed { 1 } else if watcher.outbox.has_lost_any() { 3 } else { 0 }
}

// Returns false if the watch can't go on. With --resume, a pid that isn't running is only reported,
// since the same command is run again after its death.
fn watch_pids(edit watcher: Watcher, options: Options) -> Bool {
  var complaints = List<Text>(), is_refused = false
  for pid in options.pids {
    watcher.watch(pid) catch e {
      complaints.push(match e {
        :not_running => "can't find a running process with pid {pid}"
        :refused(reason) => "can't watch pid {pid}: {reason}"
      })

      is_refused = not (options.resume and e is :not_running)
    }

    if is_refused { break }
  }

  watcher.keep_up()
  for complaint in complaints { _ = complain(1, complaint) }
  not is_refused and watcher.has_work()
}

fn keep_watch(edit watcher: Watcher, signals: SignalQueue) {
  while watcher.has_work() and watcher.outbox.is_usable() and not is_asked_to_stop(signals) {
    watcher.step()
    watcher.report_settled()
  }

  watcher.linger()
}

fn is_asked_to_stop(signals: SignalQueue) -> Bool { signals.next(wait: 0s) is some(:int | :term) }

fn main() -> u8 {
  options = cli.read<Options>("vanished") catch e { return cli.report(e) }

  with Messages = ErrorStream.new() {
    // SIGHUP is caught and dropped, since the session that's lost may be the watcher's too.
    sockets.receive_signals([:int, :term, :hup], signals => run(options, signals))
  }
}
