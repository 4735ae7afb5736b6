// Samples the watched processes, and hands over each death once it has settled.
import system
import ./death { Death }
import ./probe
import ./proc_text { Pid }
import ./record { Capacity }
import ./tracker { Tracker, settling_time }
import ./watched { Watched }

pub data Plan { interval: Duration, capacity: Capacity }

// The longest that a step waits. It bounds how late a settled death is noticed.
const longest_step = 200ms

pub type Watcher {
  plan: Plan,
  tracker: Tracker,
  processes: Map<Pid, Watched>,
  next_sample: MonotonicTime,
}

pub fn Watcher.new(take plan: Plan) -> Watcher {
  next_sample = Clock.monotonic() + plan.interval
  Watcher { plan, tracker: Tracker.new(), processes: Map(), next_sample }
}

pub fn Watcher.watch(edit self, pid: Pid) {
  if @processes.has(pid) { return }
  process = Watched.start(edit @tracker, pid, @plan.capacity, probe.machine())
  Log.line("watching {system.unquoted_line(process.label())}")
  @processes[pid] = process
}

pub fn Watcher.has_work(self) -> Bool { not @processes.is_empty() }

// Takes the samples that are due, and then waits a short while for a process to end.
pub fn Watcher.step(edit self) {
  if Clock.monotonic() >= @next_sample { @sample_all() }
  @tracker.wait((@next_sample - Clock.monotonic()).clamp(0s, longest_step))

  for _, edit process in @processes {
    if @tracker.end_of(process.id) is none {
      process.report_visibility()
    } else {
      process.note_end()
    }
  }
}

fn Watcher.sample_all(edit self) {
  @next_sample = Clock.monotonic() + @plan.interval
  machine = probe.machine()
  for _, edit process in @processes {
    if @tracker.end_of(process.id) is none { process.sample(edit @tracker, machine) }
  }
}

// Returns the deaths that have settled, earliest first, and stops watching those processes.
pub fn Watcher.take_settled(edit self) -> List<Death> {
  cutoff = Clock.monotonic() - settling_time
  var deaths = @processes.filter_map((_, process) => process.death(@tracker))
  deaths.retain(death => death.end.noticed <= cutoff)
  deaths.sort_by(death => death.end.order)
  for death in deaths {
    process = @processes.swap_remove(death.pid) else panic("it was being watched")
    process.release(edit @tracker)
  }

  deaths
}
