// Runs the parts of the watch in the right order. Each of them has its own module.
import system
import ./inquest { Inquest }
import ./judge { Judge }
import ./messages
import ./name_search { NameSearch }
import ./outbox { Outbox }
import ./proc_text { Pid }
import ./record { Capacity }
import ./roster { Roster }
import ./sampler { Sampler }
import ./tracker { settling_time }

pub data Plan { names: List<Text>, interval: Duration, capacity: Capacity }

pub type Watcher {
  sampler: Sampler,
  search: NameSearch,
  roster: Roster,
  judge: Judge,
  pub readonly outbox: Outbox,
}
  // A kill that has been used stays used, for as long as the watcher runs.
  claim every method {
    every kill in old @judge.ledger.used { @judge.ledger.used.has(kill) }
  }

pub fn Watcher.new(take plan: Plan, take outbox: Outbox) -> Watcher {
  // Names are looked for at once.
  first_after = if plan.names.is_empty() { plan.interval } else { 0s }
  Watcher {
    sampler: Sampler.new(plan.interval, first_after),
    search: NameSearch.new(plan.names),
    roster: Roster.new(plan.capacity),
    judge: Judge.new(),
    outbox,
  }
}

// Takes up what an earlier run saved, and gives the accounts of the deaths in it.
pub fn Watcher.resume(edit self) {
  @report(match @outbox.recover() {
    some(found) => @judge.take_over(edit @roster, found.snapshot, found.restart)
    none => []
  })
}

pub fn Watcher.watch(edit self, pid: Pid) { @roster.watch(pid) }

// Saves the watch if that's due, and then says which processes are newly watched. In that order,
// whoever hears it can rely on their having been saved.
pub fn Watcher.keep_up(edit self, has_news: Bool = false) {
  announcements = @roster.take_announcements()
  if has_news or not announcements.is_empty() or @outbox.is_save_due() { @save() }
  tell_each(announcements)
}

// Does nothing without --resume.
fn Watcher.save(edit self, is_stopped: Bool = false) {
  @outbox.save_watch(@roster.tracker.ends_seen, is_stopped, () => @roster.snapshot(@judge.ledger))
}

fn Watcher.watch_named(edit self) {
  complaints = @search.run(edit @roster)
  @keep_up()
  tell_each(complaints)
}

fn tell_each(lines: [Text]) {
  for line in lines { messages.tell("{system.unquoted_line(line)}") }
}

pub fn Watcher.has_work(self) -> Bool { not (@roster.is_empty() and @search.names.is_empty()) }

// Takes the samples that are due, and then waits a short while for a process to end.
pub fn Watcher.step(edit self) {
  if @sampler.is_due() {
    @sampler.sample(edit @roster)
    if not @roster.processes.is_empty() { @outbox.note_samples() }
    if not @search.names.is_empty() { @watch_named() }
  }

  @keep_up(has_news: @sampler.wait(edit @roster))
}

// Gives the accounts of the deaths that have settled, and of saved processes that are found gone.
pub fn Watcher.report_settled(edit self) {
  // This goes by the tracker's time, since after a stall it hasn't yet heard of the related deaths.
  cutoff = @roster.tracker.heard_at - settling_time
  @report(@judge.judge_until(edit @roster, cutoff))
  @report(@judge.settle_doubts(edit @roster))
}

// Watches a little longer, because whatever is stopping the watcher, such as a shutdown, may be
// ending its processes too.
pub fn Watcher.linger(edit self) {
  deadline = Clock.monotonic() + settling_time
  while not @roster.processes.is_empty() and Clock.monotonic() < deadline { @step() }
}

// Gives the accounts of all the deaths that are left, settled or not, and stops in good order.
pub fn Watcher.finish(edit self) {
  @report(@judge.judge_until(edit @roster, MonotonicTime.distant_future()))
  @save(is_stopped: true)
}

// Saves and prints the accounts of these deaths. Call it before anything else can save the watch,
// which no longer has their processes.
fn Watcher.report(edit self, inquests: [Inquest]) {
  @outbox.add(inquests, @judge.ledger)
  @keep_up(has_news: not inquests.is_empty())
  @outbox.send()
}
