// Samples the watched processes, and judges each death once it has settled.
import system
import ./inquest { Inquest }
import ./judging
import ./kill_history { KillHistory }
import ./messages
import ./oom_ledger { Ledger }
import ./outbox { Outbox }
import ./probe
import ./proc_text { Pid }
import ./record { Capacity }
import ./roster { Roster }
import ./script_clues
import ./tracker { settling_time }

pub data Plan { names: List<Text>, interval: Duration, capacity: Capacity }

// The longest that a step waits. It bounds how late a settled death is noticed.
const longest_step = 200ms

// The longest that the count of out-of-memory kills goes unread, however far apart the samples are.
const count_interval = 1s

pub type Watcher {
  plan: Plan,
  pub readonly outbox: Outbox,
  roster: Roster,
  ledger: Ledger,
  next_sample: MonotonicTime,
  oom_kills: Size?,
  counted_at: MonotonicTime,
  history: KillHistory,  // A script's own record may be too short to show which kills are old.
  last_complaints: Set<Text> = Set(),
}
  // A kill that has been used stays used, for as long as the watcher runs.
  claim every method {
    every kill in old @ledger.used { @ledger.used.has(kill) }
  }

pub fn Watcher.new(take plan: Plan, take outbox: Outbox) -> Watcher {
  // Names are looked for at once.
  next_sample = Clock.monotonic() + if plan.names.is_empty() { plan.interval } else { 0s }
  oom_kills = probe.oom_kills()
  var history = KillHistory.new()
  history.note(oom_kills, Clock.monotonic())
  Watcher {
    roster: Roster.new(plan.capacity),
    plan,
    outbox,
    ledger: Ledger.new(),
    next_sample,
    oom_kills,
    counted_at: Clock.monotonic(),
    history,
  }
}

// Takes up what an earlier run saved, and gives the accounts of the deaths in it.
pub fn Watcher.resume(edit self) {
  @report(match @outbox.recover() {
    some(found) => judging.take_over(edit @roster, edit @ledger, found.snapshot, found.restart)
    none => []
  })
}

pub fn Watcher.watch(edit self, pid: Pid) { @roster.watch(pid) }

// Saves the watch if that's due, and then says which processes are newly watched. In that order,
// whoever hears it can rely on their having been saved.
pub fn Watcher.keep_up(edit self, has_news: Bool = false) {
  announcements = @roster.take_announcements()
  if has_news or not announcements.is_empty() or @outbox.is_save_due() { @save() }
  for line in announcements { messages.tell("{system.unquoted_line(line)}") }
}

// Does nothing without --resume.
fn Watcher.save(edit self, is_stopped: Bool = false) {
  @outbox.save_watch(@roster.tracker.ends_seen, is_stopped, () => @roster.snapshot(@ledger))
}

// Starts to watch each new process that has one of the plan's names. What fails is tried again next
// time, but is only reported once.
fn Watcher.watch_named(edit self) {
  var complaints = Set<Text>()
  pids = probe.find_named(@plan.names) catch e {
    complaints.add("can't look for processes: {e.unquoted()}")
    []
  }

  for pid in pids {
    @watch(pid) catch e {
      if e is :refused(reason) { complaints.add("can't watch pid {pid}: {reason}") }
    }
  }

  @keep_up()
  for complaint in complaints.difference(@last_complaints) {
    messages.tell("{system.unquoted_line(complaint)}")
  }

  @last_complaints = complaints
}

pub fn Watcher.has_work(self) -> Bool { not (@roster.is_empty() and @plan.names.is_empty()) }

// Takes the samples that are due, and then waits a short while for a process to end.
pub fn Watcher.step(edit self) {
  if Clock.monotonic() >= @next_sample or @has_new_kill() { @sample_all() }
  @history.advance_to(@roster.tracker.heard_at, script_clues.is_old_kill)
  longest = (@next_sample - Clock.monotonic()).clamp(0s, longest_step)
  @keep_up(has_news: @roster.wait(longest, @history.old_kills))
}

// A new kill brings the samples forward, to show which processes survived it.
fn Watcher.has_new_kill(edit self) -> Bool {
  if Clock.monotonic() - @counted_at < count_interval { return false }
  @counted_at = Clock.monotonic()
  probe.oom_kills() != @oom_kills
}

fn Watcher.sample_all(edit self) {
  @next_sample = Clock.monotonic() + @plan.interval
  @counted_at = Clock.monotonic()
  machine = probe.machine()
  @oom_kills = machine.oom_kills
  @history.note(machine.oom_kills, Clock.monotonic())
  @roster.sample(machine)
  if not @roster.processes.is_empty() { @outbox.note_samples() }
  if not @plan.names.is_empty() { @watch_named() }
}

// Gives the accounts of the deaths that have settled, and of saved processes that are found gone.
pub fn Watcher.report_settled(edit self) {
  // This goes by the tracker's time, since after a stall it hasn't yet heard of the related deaths.
  cutoff = @roster.tracker.heard_at - settling_time
  @report(judging.judge_until(edit @roster, edit @ledger, cutoff))
  @report(judging.settle_doubts(edit @roster, edit @ledger))
}

// Watches a little longer, because whatever is stopping the watcher, such as a shutdown, may be
// ending its processes too.
pub fn Watcher.linger(edit self) {
  deadline = Clock.monotonic() + settling_time
  while not @roster.processes.is_empty() and Clock.monotonic() < deadline { @step() }
}

// Gives the accounts of all the deaths that are left, settled or not, and stops in good order.
pub fn Watcher.finish(edit self) {
  @report(judging.judge_until(edit @roster, edit @ledger, MonotonicTime.distant_future()))
  @save(is_stopped: true)
}

// Saves and prints the accounts of these deaths. Call it before anything else can save the watch,
// which no longer has their processes.
fn Watcher.report(edit self, inquests: [Inquest]) {
  @outbox.add(inquests, @ledger)
  @keep_up(has_news: not inquests.is_empty())
  @outbox.send()
}
