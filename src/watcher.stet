// Samples the watched processes, and judges each death once it has settled.
import system
import ./death { Death }
import ./inquest { Inquest }
import ./oom_ledger { Ledger }
import ./probe
import ./proc_text { Pid }
import ./record { Capacity }
import ./tracker { Tracker, settling_time }
import ./watched { Watched }

pub data Plan { interval: Duration, capacity: Capacity }

// The longest that a step waits. It bounds how late a settled death is noticed.
const longest_step = 200ms

pub type Watcher {
  plan: Plan,
  tracker: Tracker,
  ledger: Ledger,
  processes: Map<Pid, Watched>,
  next_sample: MonotonicTime,
}

pub fn Watcher.new(take plan: Plan) -> Watcher {
  next_sample = Clock.monotonic() + plan.interval
  Watcher { plan, tracker: Tracker.new(), ledger: Ledger.new(), processes: Map(), next_sample }
}

pub fn Watcher.watch(edit self, pid: Pid) {
  if @processes.has(pid) { return }
  process = Watched.start(edit @tracker, pid, @plan.capacity, probe.machine())
  Log.line("watching {system.unquoted_line(process.label())}")
  @processes[pid] = process
}

pub fn Watcher.has_work(self) -> Bool { not @processes.is_empty() }

// Takes the samples that are due, and then waits a short while for a process to end.
pub fn Watcher.step(edit self) {
  if Clock.monotonic() >= @next_sample { @sample_all() }
  @tracker.wait((@next_sample - Clock.monotonic()).clamp(0s, longest_step))

  for _, edit process in @processes {
    if @tracker.end_of(process.id) is none {
      process.report_visibility()
    } else {
      process.note_end()
    }
  }
}

fn Watcher.sample_all(edit self) {
  @next_sample = Clock.monotonic() + @plan.interval
  machine = probe.machine()
  for _, edit process in @processes {
    if @tracker.end_of(process.id) is none { process.sample(edit @tracker, machine) }
  }
}

// Judges the deaths that have settled, earliest first, and stops watching those processes.
pub fn Watcher.judge_settled(edit self) -> List<Inquest> {
  cutoff = Clock.monotonic() - settling_time
  var deaths = List<Death>()
  for _, process in @processes {
    if @tracker.end_of(process.id) is some(end) and end.noticed <= cutoff {
      deaths.push(process.death(@tracker) else panic("it has ended"))
    }
  }

  if deaths.is_empty() { return [] }
  deaths.sort_by(death => death.end.order)

  machine = probe.machine()
  var suspects = @processes.filter_map((_, process) => process.suspect(@tracker, machine))
  var inquests = List<Inquest>()
  for death in take deaths {
    process = @processes.swap_remove(death.pid) else panic("it was being watched")
    process.release(edit @tracker)
    suspects.retain(suspect => suspect.pid != death.pid)
    inquests.push(inquest.hold(death, edit @ledger, suspects))
  }

  inquests
}
