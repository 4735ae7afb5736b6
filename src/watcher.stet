// Samples the watched processes, and judges each death once it has settled.
import system
import ./death { Death, Restart }
import ./inquest { Inquest }
import ./kill_history { KillHistory }
import ./messages
import ./oom_ledger { Ledger, Suspect }
import ./outbox { Outbox }
import ./probe
import ./proc_text { Pid }
import ./record { Capacity }
import ./roster { Roster }
import ./script_clues
import ./snapshot { Snapshot }
import ./tracker { settling_time }

pub data Plan { names: List<Text>, interval: Duration, capacity: Capacity }

// The longest that a step waits. It bounds how late a settled death is noticed.
const longest_step = 200ms

// The longest that the count of out-of-memory kills goes unread, however far apart the samples are.
const count_interval = 1s

pub type Watcher {
  plan: Plan,
  pub readonly outbox: Outbox,
  roster: Roster,
  ledger: Ledger,
  next_sample: MonotonicTime,
  oom_kills: Size?,
  counted_at: MonotonicTime,
  history: KillHistory,  // A script's own record may be too short to show which kills are old.
  last_complaints: Set<Text> = Set(),
}
  // A kill that has been used stays used, for as long as the watcher runs.
  claim every method {
    every kill in old @ledger.used { @ledger.used.has(kill) }
  }

pub fn Watcher.new(take plan: Plan, take outbox: Outbox) -> Watcher {
  // Names are looked for at once.
  next_sample = Clock.monotonic() + if plan.names.is_empty() { plan.interval } else { 0s }
  oom_kills = probe.oom_kills()
  var history = KillHistory.new()
  history.note(oom_kills, Clock.monotonic())
  Watcher {
    roster: Roster.new(plan.capacity),
    plan,
    outbox,
    ledger: Ledger.new(),
    next_sample,
    oom_kills,
    counted_at: Clock.monotonic(),
    history,
  }
}

// Takes up what an earlier run saved, and judges the deaths in it, oldest first.
pub fn Watcher.resume(edit self) -> List<Inquest> {
  if @outbox.recover() is some(found) { @take_over(found.snapshot, found.restart) } else { [] }
}

fn Watcher.take_over(edit self, snapshot: Snapshot, restart: Restart?) -> List<Inquest> {
  // A kill that the saved ledger has used is blamed neither now, nor later in the same boot.
  claim every held in result {
    if blamed_kill(held) is some(kill) { not snapshot.ledger.used.has(kill) }
  }

  claim if restart is none {
    every kill in snapshot.ledger.used { @ledger.used.has(kill) }
  }

  var deaths = snapshot.deaths.sorted_by(death => death.end.order)
  living = snapshot.living.sorted_by(process => process.record.latest().at)
  var inquests = if restart is some(found) {
    // The machine numbers its kills from 1 again, so the old ledger ends with these deaths.
    var ledger = snapshot.ledger
    deaths += living.map(process => process.death_in_restart(found))
    judge_each(deaths, edit ledger, snapshot.suspects)
  } else {
    @ledger.take_over(snapshot.ledger)
    deaths += living.filter_map(process => @roster.take_up(process))
    judge_each(deaths, edit @ledger, snapshot.suspects)
  }

  inquests.sort_by(held => held.death.end.date.seconds())
  inquests
}

// Looks again for the saved processes that are in doubt, and judges those that are gone.
pub fn Watcher.settle_doubts(edit self) -> List<Inquest> {
  deaths = @roster.settle_doubts()
  judge_each(deaths, edit @ledger, [])
}

pub fn Watcher.watch(edit self, pid: Pid) { @roster.watch(pid) }

// Saves the watch if that's due, and then says which processes are newly watched. In that order,
// whoever hears it can rely on their having been saved.
pub fn Watcher.keep_up(edit self, has_news: Bool = false) {
  announcements = @roster.take_announcements()
  if has_news or not announcements.is_empty() or @outbox.is_save_due() { @save() }
  for line in announcements { messages.tell("{system.unquoted_line(line)}") }
}

// Does nothing without --resume.
pub fn Watcher.save(edit self, is_stopped: Bool = false) {
  @outbox.save_watch(@roster.tracker.ends_seen, is_stopped, () => @roster.snapshot(@ledger))
}

// Starts to watch each new process that has one of the plan's names. What fails is tried again next
// time, but is only reported once.
fn Watcher.watch_named(edit self) {
  var complaints = Set<Text>()
  pids = probe.find_named(@plan.names) catch e {
    complaints.add("can't look for processes: {e.unquoted()}")
    []
  }

  for pid in pids {
    @watch(pid) catch e {
      if e is :refused(reason) { complaints.add("can't watch pid {pid}: {reason}") }
    }
  }

  @keep_up()
  for complaint in complaints.difference(@last_complaints) {
    messages.tell("{system.unquoted_line(complaint)}")
  }

  @last_complaints = complaints
}

pub fn Watcher.has_work(self) -> Bool { not (@roster.is_empty() and @plan.names.is_empty()) }

// Takes the samples that are due, and then waits a short while for a process to end.
pub fn Watcher.step(edit self) {
  if Clock.monotonic() >= @next_sample or @has_new_kill() { @sample_all() }
  @history.advance_to(@roster.tracker.heard_at, script_clues.is_old_kill)
  longest = (@next_sample - Clock.monotonic()).clamp(0s, longest_step)
  @keep_up(has_news: @roster.wait(longest, @history.old_kills))
}

// A new kill brings the samples forward, to show which processes survived it.
fn Watcher.has_new_kill(edit self) -> Bool {
  if Clock.monotonic() - @counted_at < count_interval { return false }
  @counted_at = Clock.monotonic()
  probe.oom_kills() != @oom_kills
}

fn Watcher.sample_all(edit self) {
  @next_sample = Clock.monotonic() + @plan.interval
  @counted_at = Clock.monotonic()
  machine = probe.machine()
  @oom_kills = machine.oom_kills
  @history.note(machine.oom_kills, Clock.monotonic())
  @roster.sample(machine)
  if not @roster.processes.is_empty() { @outbox.note_samples() }
  if not @plan.names.is_empty() { @watch_named() }
}

// This goes by the tracker's time, since after a stall it hasn't yet heard of the related deaths.
pub fn Watcher.judge_settled(edit self) -> List<Inquest> {
  @judge_until(@roster.tracker.heard_at - settling_time)
}

// Watches a little longer, because whatever is stopping the watcher, such as a shutdown, may be
// ending its processes too.
pub fn Watcher.linger(edit self) {
  deadline = Clock.monotonic() + settling_time
  while not @roster.processes.is_empty() and Clock.monotonic() < deadline { @step() }
}

// Judges all the deaths that are left, whether or not they've settled.
pub fn Watcher.judge_all(edit self) -> List<Inquest> {
  @judge_until(MonotonicTime.distant_future())
}

spec fn blamed_kill(inquest: Inquest) -> Int? {
  if inquest.blames_a_kill() and inquest.share is some(:granted(kill)) { kill } else { none }
}

// Each inquest that blames an out-of-memory kill has its own, which was used up between the two
// ledgers.
spec fn uses_new_kills(inquests: [Inquest], earlier: Ledger, later: Ledger) -> Bool {
  every i in 0..inquests.size {
    if inquests[i].blames_a_kill() {
      blamed_kill(inquests[i]) is some(kill)
        and not earlier.used.has(kill)
        and later.used.has(kill)
        and every j in 0..i { blamed_kill(inquests[j]) != kill }
    }
  }
}

// Judges the deaths that were noticed by `cutoff`, earliest first, and stops watching those
// processes.
fn Watcher.judge_until(edit self, cutoff: MonotonicTime) -> List<Inquest> {
  // No kill is blamed twice, in this call or in two.
  claim uses_new_kills(result, old @ledger, @ledger)

  // An inquest is only held on a process whose end the tracker has, and has that end's status.
  claim every held in result { (old @roster).has_heard_of(held.death) }

  // Each death that's due gets one inquest, and can't get another. The other processes stay
  // watched.
  claim every pid: Pid {
    is_due = (old @roster).is_due(pid, cutoff)
    @roster.processes.has(pid) == ((old @roster.processes).has(pid) and not is_due)
      and result.count(held => held.death.pid == pid) == if is_due { 1 } else { 0 }
  }

  deaths = @roster.due_deaths(cutoff)
  if deaths.is_empty() { return [] }

  suspects = @roster.suspects()
  @roster.release(deaths)
  judge_each(deaths, edit @ledger, suspects)
}

// Holds an inquest on each death in turn. Each competes with the suspects that are still unjudged.
fn judge_each(
  take deaths: List<Death>,
  edit ledger: Ledger,
  take suspects: List<Suspect>,
) -> List<Inquest> {
  claim uses_new_kills(result, old ledger, ledger)
  claim every kill in (old ledger).used { ledger.used.has(kill) }
  claim every held in result {
    any death in old deaths { death.pid == held.death.pid and death.end == held.death.end }
  }

  claim every pid: Pid {
    result.count(held => held.death.pid == pid) == (old deaths).count(death => death.pid == pid)
  }

  var inquests = List<Inquest>()
  for death in take deaths {
    // Each kill that's been blamed is in the ledger, so the next inquest can't be granted it.
    invariant uses_new_kills(inquests, old ledger, ledger)
    invariant every kill in (old ledger).used { ledger.used.has(kill) }

    suspects.retain(suspect => suspect.pid != death.pid)
    inquests.push(inquest.hold(death, edit ledger, suspects))
  }

  inquests
}

// Saves and prints the accounts of these deaths. Call it before anything else can save the watch,
// which no longer has their processes.
pub fn Watcher.report(edit self, inquests: [Inquest]) {
  @outbox.add(inquests, @ledger)
  @keep_up(has_news: not inquests.is_empty())
  @outbox.send()
}
