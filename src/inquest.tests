// Tries each line between strong and weak evidence from both sides. The numbers are NOTES.md's.
import ./account
import ./death { LastLook, Restart, Unseen, WatchId }
import ./gap { Dying, LateCount, Resumption }
import ./probe { Machine, Sample }
import ./proc_text { Limits, MachineMemory, Stat, Terminal, Usage }
import ./record { Record }
import ./relatives { Fate, Relative }
import ./status { Status }
import ./tracker { End }

const mib = 1 << 20
const sigkill: Status = :killed(9, false)
const sighup: Status = :killed(1, false)

fn at(time: Duration) -> MonotonicTime { MonotonicTime.distant_past() + 1h + time }

// An idle process, on a machine that has 1,000 MiB.
fn quiet() -> Sample {
  Sample {
    at: at(0s),
    stat: Stat {
      name: "kds",
      is_exiting: false,
      parent: 30,
      session: 20,
      terminal: none,
      cpu: 0s,
      threads: 1,
      start_time: 500,
      zombie_status: none,
    },
    counted_cpu: 0s,
    usage: Usage {
      memory: mib,
      address_space: mib,
      data_size: mib,
      ignores_hangup: false,
      survives_sigxcpu: false,
      has_sigkill_pending: false,
    },
    limits: Limits {},
    descriptors: 5,
    oom_adjustment: 0,
    is_pty_listed: false,
    machine: Machine {
      read_at: at(0s),
      oom_kills: 0,
      memory: MachineMemory { total: 1000 * mib, available: 600 * mib },
    },
  }
}

fn end_at(time: Duration, order: Int, status: Status?) -> End {
  End { order, earliest: at(time), noticed: at(time), date: Moment.epoch(), status }
}

// The samples are a second apart, and the death comes `age` after the last.
fn death_after(samples: [Sample], status: Status?, age: Duration = 0s) -> Death {
  dated = List.filled_by(samples.size, i => {
    time = at(1s * (i + 1 - samples.size))
    Sample { ..samples[i], at: time, machine: Machine { ..samples[i].machine, read_at: time } }
  })

  var record = Record.new(120, dated[0])
  for sample in dated[1..] { record.add(sample) }

  Death {
    pid: 40,
    watch_id: WatchId(1),
    record,
    end: end_at(age, 1, status),
    parent: none,
    leader: none,
    dying: none,
    last_look: LastLook { oom_kills: 0 },
    kills_outlived: 0,
  }
}

fn counting(take death: Death, oom_kills: Size?) -> Death {
  death.last_look.oom_kills = oom_kills
  death
}

fn closing_terminal(take death: Death) -> Death {
  death.last_look.is_terminal_gone = true
  death
}

fn dying_at(time: Duration, oom_kills: Size = 0) -> Dying { Dying { seen_at: at(time), oom_kills } }

// Returns the name of the explanation that's blamed.
fn blamed(death: Death) -> Text {
  var ledger = Ledger.new()
  match hold(death, edit ledger, []).verdict {
    :likely(explanation) => explanation.name
    :certain(_) => "certain"
    :unknown => "unknown"
  }
}

fn holding(memory: Size, available: Size = 600 * mib, oom_adjustment: Int = 0) -> Sample {
  var sample = quiet()
  sample.usage.memory = memory
  sample.oom_adjustment = oom_adjustment
  sample.machine.memory = MachineMemory { total: 1000 * mib, available }
  sample
}

fn with_kill(samples: [Sample], status: Status?, age: Duration = 0s) -> Text {
  blamed(counting(death_after(samples, status, age), 1))
}

test "a victim holds a tenth of the machine's memory, allowing for its adjustment" {
  expect with_kill([holding(100 * mib)], sigkill) == "out_of_memory"
  expect with_kill([holding(100 * mib - 1)], sigkill) == "unknown"
  expect with_kill([holding(mib, oom_adjustment: 99)], sigkill) == "out_of_memory"
  expect with_kill([holding(900 * mib, oom_adjustment: -801)], sigkill) == "unknown"
}

test "or it grows by a quarter, and by 16 MiB" {
  expect with_kill([holding(72 * mib), holding(90 * mib)], sigkill) == "out_of_memory"
  expect with_kill([holding(72 * mib), holding(90 * mib - 1)], sigkill) == "unknown"
  expect with_kill([holding(4 * mib), holding(20 * mib)], sigkill) == "out_of_memory"
  expect with_kill([holding(4 * mib), holding(20 * mib - 1)], sigkill) == "unknown"
}

test "without a status, a victim is large, and has grown or the machine is short" {
  expect with_kill([holding(80 * mib), holding(100 * mib)], none) == "out_of_memory"
  expect with_kill([holding(10 * mib), holding(99 * mib)], none) == "unknown"
  expect with_kill([holding(500 * mib, available: 100 * mib - 1)], none) == "out_of_memory"
  expect with_kill([holding(500 * mib, available: 100 * mib)], none) == "unknown"
}

fn using(amount: Size, resource: Str) -> Sample {
  var sample = quiet()
  sample.limits = Limits {
    descriptors: 10_000,
    address_space: 10_000 * mib,
    data_size: 10_000 * mib,
  }

  match resource {
    "descriptors" => sample.descriptors = amount
    "address space" => sample.usage.address_space = amount * mib
    else => sample.usage.data_size = amount * mib
  }

  sample
}

test "use has to be rising, and reach 99% of a limit at twice its latest pace" {
  (resource, limit) = each(
    ("descriptors", "descriptor_limit"),
    ("address space", "memory_limit"),
    ("data", "memory_limit"),
  )
  (amounts, expected) = each(
    ([9000, 9900, 9900], limit),
    ([9000, 9899, 9899], "unknown"),
    ([9000, 9600, 9700], limit),
    ([9000, 9599, 9699], "unknown"),
    ([9000, 9990, 9900], limit),
    ([9999, 9000, 9999], "unknown"),
  )
  samples = amounts.map(amount => using(amount, resource))
  expect blamed(death_after(samples, none, age: 1s)) == expected
}

fn counted(cpu: Duration?, threads: Size = 1, limit: u64 = 120) -> Sample {
  var sample = quiet()
  sample.limits = Limits { cpu_seconds: limit, hard_cpu_seconds: limit }
  sample.counted_cpu = cpu
  sample.stat.threads = threads
  sample
}

fn computing(times: [Duration], age: Duration, threads: Size = 1, limit: u64 = 120) -> Text {
  blamed(death_after(times.map(cpu => counted(cpu, threads, limit)), sigkill, age))
}

test "processor time has to come within 0.04 s of its limit, at a pace that it could keep" {
  expect computing([119.56s, 119.66s], 1.5s) == "processor_limit"
  expect computing([119.55s, 119.65s], 1.5s) == "unknown"
  expect computing([118s, 119s], 960ms) == "processor_limit"
  expect computing([118s, 119s], 959ms) == "unknown"
  expect computing([118s, 119s], 480ms, threads: 2) == "processor_limit"
  expect computing([119.06s, 119.07s], 200ms) == "unknown"
}

test "a process that has stopped just short of its processor limit isn't about to reach it" {
  expect computing([119s, 119.99s, 119.99s], 100ms) == "processor_limit"
  expect computing([119s, 119.99s, 119.99s, 119.99s], 100ms) == "unknown"
}

test "a count that's read after the last sample has to be on course too" {
  (counted_cpu, cause) = each((119.76s, "processor_limit"), (119.759s, "unknown"))
  death = death_after([counted(118s), counted(119s)], sigkill, 1s)
  late_count = LateCount { counted_cpu, since_sample: 800ms }
  expect blamed(Death { ..death, late_count }) == cause
}

test "a processor limit is only possible without the kernel's count, as in an old saved record" {
  unread = death_after([counted(none), counted(none)], sigkill)
  expect account_of(unread).contains("Processor limit: possible\n  for: the kernel's count toward")

  resumed = with_break([counted(none), counted(118s), counted(119s)], 1)
  expect blamed(death_after(resumed, sigkill, 1s)) == "processor_limit"
}

test "a clue says whose count it gives, if the table of last moments has another figure" {
  (shown, whose) = each((2100ms, ""), (2110ms, ", by the kernel's own count"))
  var sample = counted(2s)
  sample.stat.cpu = shown
  expect account_of(death_after([sample], sigkill))
    .contains("it had used 2.00 s of the 120 s allowed{whose}, and had no time to use the rest")
}

test "a pace is forecast for at most twice the time that it was measured over" {
  age = each(2s, 2001ms, 30s)
  (resource, limit) = each(("descriptors", "descriptor_limit"), ("data", "memory_limit"))
  (start, is_enough) = each((0, true), (-1, false))
  samples = [using(9400 + start, resource), using(9500 + start, resource)]
  expect blamed(death_after(samples, none, age)) == if is_enough { limit } else { "unknown" }
  expect computing([119.46s + 10ms * start, 119.56s + 10ms * start], age)
    == if is_enough { "processor_limit" } else { "unknown" }
}

test "a short processor limit has the same margin" {
  expect computing([0s, 1s], 960ms, limit: 2) == "processor_limit"
  expect computing([0s, 1s], 959ms, limit: 2) == "unknown"
}

test "evidence from the record is weak once it's over 30 seconds old" {
  (age, is_strong) = each((30s, true), (30001ms, false))
  causes = [
    with_kill([holding(900 * mib)], sigkill, age),
    computing([118s, 119s], age),
    blamed(death_after([using(9000, "data"), using(9999, "data")], none, age)),
    blamed(death_after([using(9000, "descriptors"), using(9999, "descriptors")], none, age)),
    blamed(Death { ..death_after([on_terminal()], none, age), leader: ended(20, age, 0) }),
  ]

  strong = ["out_of_memory", "processor_limit", "memory_limit", "descriptor_limit", "lost_session"]
  for i, cause in causes {
    expect cause == if is_strong { strong[i] } else { "unknown" }
  }
}

test "the counts on either side of a death have to be read within 30 seconds" {
  (look_delay, cause) = each((29s, "out_of_memory"), (29001ms, "unknown"))
  var victim = counting(death_after([holding(900 * mib)], sigkill, 1s), 1)
  victim.last_look.delay = look_delay
  expect blamed(victim) == cause

  // This count was read before the stall.
  expect blamed(Death { ..victim, dying: dying_at(500ms, oom_kills: 1) }) == "out_of_memory"
}

// A relative with an order of 0 ends before the display, and with 2 after it.
fn ended(pid: Int, time: Duration, order: Int) -> Relative {
  Relative { pid, label: "relative", fate: :ended(end_at(time, order, none)) }
}

test "a parent has to end first, by at most 3 seconds" {
  orphan = death_after([quiet()], sigkill)
  expect blamed(Death { ..orphan, parent: ended(30, -3s, 0) }) == "dying_parent"
  expect blamed(Death { ..orphan, parent: ended(30, -3001ms, 0) }) == "unknown"
  expect blamed(Death { ..orphan, parent: ended(30, 0s, 2) }) == "unknown"
}

test "a relative has to be known to have ended before the process was seen dying" {
  (seen_dying, is_strong) =
    each((-1300ms, false), (-1200ms, false), (-1100ms, false), (-1s, false), (-999ms, true))
  end = End { ..end_at(-1s, 0, none), earliest: at(-1200ms) }
  relative = Relative { pid: 30, label: "relative", fate: :ended(end) }
  display = Death { ..death_after([on_terminal()], none), dying: dying_at(seen_dying) }
  expect blamed(Death { ..display, parent: relative })
    == if is_strong { "dying_parent" } else { "unknown" }
  expect blamed(Death { ..display, leader: relative })
    == if is_strong { "lost_session" } else { "unknown" }
}

test "a relative with threads may have gone first, if it's seen to end up to a second later" {
  (time, order, dying_since, when) = each<(Duration, Int, Duration?, Str)>(
    (1s, 2, none, "at about the same time, perhaps first"),
    (1001ms, 2, none, "just after it, perhaps as a result"),
    (0s, 0, none, "just before it"),
    (0s, 0, -1s, "at about the same time, perhaps first"),
    (0s, 0, -1001ms, "when it was already dying"),
  )
  plain = ended(30, time, order)
  relative = Relative { ..plain, has_threads: true }
  var display = death_after([on_terminal()], each(sighup, sigkill))
  display.dying = dying_since.map(since => dying_at(since))
  threaded = Death { ..display, parent: relative, leader: relative }
  expect account_of(threaded).count("relative, ended {when} (status not captured)") == 2
  expect weights(threaded) == weights(Death { ..display, parent: plain, leader: plain })
}

fn weights(death: Death) -> List<verdicts.Weight> {
  var ledger = Ledger.new()
  hold(death, edit ledger, []).findings.flat_map(finding => finding.clues.map(clue => clue.weight))
}

type Signal = u8 where 1 <= it <= 64

// Returns what the account says about a display's parent, which ended as `end` says.
fn parent_finding(display: Death, end: End) -> Finding {
  var ledger = Ledger.new()
  death = Death { ..display, parent: Relative { pid: 30, label: "launcher", fate: :ended(end) } }
  hold(death, edit ledger, []).findings.first_where(one => one.explanation == :dying_parent)
    else panic("each explanation has a finding")
}

fn mentions_one_sender(finding: Finding) -> Bool {
  finding.clues.any(clue => clue.text == "one sender may have signalled both")
}

test "a parent that the same signal killed is weak evidence, and within 3 seconds it says why" (
  signal: Signal,
  display_dumped: Bool,
  parent_dumped: Bool,
  was_dying: Bool,
) {
  var display = death_after([quiet()], :killed(signal, display_dumped))
  if was_dying { display.dying = dying_at(-10s) }
  (time, order) = each((-3001ms, 0), (-3s, 0), (0s, 0), (0s, 2), (3s, 2), (3001ms, 2))
  finding = parent_finding(display, end_at(time, order, :killed(signal, parent_dumped)))
  expect not finding.has(:strong_for)
  expect mentions_one_sender(finding) == (time.abs() <= 3s)
}

test "ends that a stalled watcher couldn't date may have had one sender too" {
  var display = death_after([quiet()], sigkill)
  display.end.earliest = at(-1m)
  finding = parent_finding(display, End { ..display.end, order: each(0, 2) })
  expect not finding.has(:strong_for) and mentions_one_sender(finding)
}

test "a parent that ended first is strong evidence unless both statuses show one signal" {
  statuses: List<Status?> = [none, :exited(9), :exited(137), sigkill, sighup, :killed(3, true)]
  (own, parents) = (each(statuses), each(statuses))
  is_shared = own is some(:killed(_, _)) and own == parents
  finding = parent_finding(death_after([quiet()], own), end_at(-1s, 0, parents))
  expect finding.has(:strong_for) != is_shared and mentions_one_sender(finding) == is_shared
}

fn on_terminal() -> Sample {
  var sample = quiet()
  sample.stat.terminal = Terminal { major: 136, minor: 3 }
  sample
}

test "a terminal has to have been there at most 3 seconds before" {
  (late, expected) = each((0s, "lost_session"), (1ms, "unknown"))
  expect blamed(death_after([on_terminal(), quiet()], none, 2s + late)) == expected
  hung_up = death_after([on_terminal()], sighup, 3s + late)
  expect blamed(closing_terminal(hung_up)) == expected
}

test "a process that starts a new session hasn't lost its terminal" {
  var detached = quiet()
  detached.stat.session = 40
  expect blamed(death_after([on_terminal(), detached], sighup)) == "unknown"
}

test "without a terminal, a leader's end takes SIGHUP to be strong, and a parent's is its own" {
  leader = ended(20, -1s, 0)
  expect blamed(Death { ..death_after([quiet()], sighup), leader }) == "lost_session"
  expect blamed(Death { ..death_after([quiet()], none), leader }) == "unknown"
  expect blamed(Death { ..death_after([quiet()], sighup), leader, parent: leader })
    == "dying_parent"
}

// The watcher comes back an hour after the last sample, and finds it gone.
fn unseen_after(samples: [Sample], status: Status? = none, restart: Restart? = none) -> Death {
  var death = death_after(samples, status, 1h)
  death.end.earliest = at(0s)
  Death { ..death, unseen: Unseen { found: Moment.epoch() + 1h, restart } }
}

fn account_of(death: Death) -> Text {
  var ledger = Ledger.new()
  account.write(hold(death, edit ledger, []))
}

test "a restart explains an unseen death if it cut the watcher off, or came within 5 minutes" {
  stop = Moment.epoch() + 1h
  (stopped, delay, is_strong) = each<(Moment?, Duration, Bool)>(
    (none, 9h, true),
    (none, -9h, true),
    (stop, 0s, true),
    (stop + 999ms, 0s, true),
    (stop, 5m, true),
    (stop, 5m + 1s, false),
    (stop, -1s, false),
  )
  death = unseen_after([quiet()], restart: Restart { booted: stop + delay, stopped })
  expect blamed(death) == if is_strong { "machine_restart" } else { "unknown" }
  expect account_of(death)
    .contains("Machine restart: {if is_strong { "well supported" } else { "possible" }}\n")
}

test "a restart is unlikely if there was none, and isn't tested for a death that was seen" {
  status: Status? = each(none, sigkill, :exited(1))
  expect account_of(unseen_after([quiet()], status)).contains("Machine restart: unlikely\n")
  expect not account_of(death_after([quiet()], status)).contains("Machine restart")
}

test "use that had risen to a limit is only a hint for an unseen death, however short the break" {
  (resource, title) = each(("descriptors", "Descriptor limit"), ("data", "Memory limit"))
  var death = unseen_after([using(9000, resource), using(9999, resource)])
  death.end.noticed = at(each(100ms, 1h))
  expect blamed(death) == "unknown"
  text = account_of(death)
  expect text.contains("{title}: possible\n") and not text.contains("strongly for")
  expect text.lines().any(line => line.starts_with("  for: ") and line.ends_with("more and more"))
}

test "the status of an unseen death counts as any other does" {
  leaking = [using(9000, "data"), using(9999, "data")]
  crashed = account_of(unseen_after(leaking, :killed(11, false)))
  expect crashed.contains("Cause: it crashed, as its exit status shows.\n\n")
  expect account_of(unseen_after(leaking, sigkill)).contains("Memory limit: ruled out")
}

test "an unseen death takes no kill, and one that's been taken doesn't count for it" {
  victim = [holding(10 * mib), holding(900 * mib)]
  unseen = counting(unseen_after(victim, each(none, sigkill)), 1)
  var ledger = Ledger.new()
  first = hold(unseen, edit ledger, [])
  expect first.verdict == :unknown and ledger == Ledger.new()
  expect account.write(first)
    .contains("Out-of-memory kill: possible\n  for: the machine counted a kill meanwhile\n")

  seen = counting(death_after(victim, sigkill), 1)
  expect hold(seen, edit ledger, []).verdict == :likely(:out_of_memory)
  expect hold(unseen, edit ledger, []).share == :all_used
}

fn launcher(fate: Fate) -> Relative { Relative { pid: 30, label: "launcher", fate } }

test "a parent that's gone is a hint for an unseen death, unless it had gone long before" {
  (fate, clue) = each<(Fate, Str)>(
    (:ended_in_break(end_at(1h, 0, none)), "possible\n  for"),
    (:ended(end_at(-3s, 0, none)), "possible\n  for"),
    (:ended(end_at(-3001ms, 0, none)), "unlikely\n  strongly against"),
    (:running, "unlikely\n  strongly against"),
    (:lost_in_restart, "unlikely\n  against"),
  )
  death = Death { ..unseen_after([quiet()]), parent: launcher(fate) }
  expect blamed(death) == "unknown" and account_of(death).contains("Dying parent: {clue}: its")
}

test "a parent that went during a break is only a hint for a death that's seen just after it" {
  (resumed, standing) = each((-3s, "possible"), (-3001ms, "unlikely"))
  parent = launcher(:ended_in_break(end_at(resumed, 0, sigkill)))
  text = account_of(Death { ..death_after([quiet()], sigkill), parent })
  expect text.contains("Dying parent: {standing}\n")
  expect text.contains("one sender") == (standing == "possible")
}

test "a terminal that was lost just before the last sample is a hint for an unseen death" {
  expect account_of(unseen_after([on_terminal(), quiet()])).contains("Lost session: possible")
  expect account_of(unseen_after([on_terminal()] + List.filled(4, quiet())))
    .contains("Lost session: unlikely")
}

// Marks the sample at `at` as the first after a break.
fn with_break(take samples: List<Sample>, at: Int) -> List<Sample> {
  samples[at].follows_break = true
  samples
}

test "use that rose during a break is strong only if it's seen to rise afterward" {
  (resource, limit) = each(
    ("descriptors", "descriptor_limit"),
    ("address space", "memory_limit"),
    ("data", "memory_limit"),
  )
  (amounts, is_strong) = each(
    ([10, 20, 9950, 9950], false),
    ([10, 20, 9950, 9951], true),
    ([10, 9950, 9950, 9950], true),
  )
  samples = with_break(amounts.map(amount => using(amount, resource)), 2)
  expect blamed(death_after(samples, none)) == if is_strong { limit } else { "unknown" }
  expect account_of(death_after(samples, none)).contains("and had been using more and more")
}

test "no limit is forecast from a pace that spans a break, or through one" {
  samples = [118s, 119s].map(cpu => counted(cpu))
  busy = death_after(samples, sigkill, 1s)
  expect blamed(busy) == "processor_limit"
  expect blamed(death_after(with_break(samples, 1), sigkill, 1s)) == "unknown"
  expect blamed(Death { ..busy, resumption: Resumption { oom_kills: 0 } }) == "unknown"
}

test "growth during a break doesn't make a victim, but growth on either side of it does" {
  (sizes, is_strong) =
    each(([4, 4, 60, 75], false), ([4, 12, 60, 68], true), ([4, 4, 100, 100], true))
  samples = with_break(sizes.map(size => holding(size * mib)), 2)
  expect with_kill(samples, sigkill) == if is_strong { "out_of_memory" } else { "unknown" }
}

test "a kill is strong only if it was counted after the watch resumed" {
  (oom_kills, is_strong) = each<(Size?, Bool)>((0, true), (1, false), (none, false))
  var death = death_after([holding(900 * mib)], sigkill)
  death.last_look.oom_kills = 1
  death.resumption = Resumption { oom_kills }
  expect blamed(death) == if is_strong { "out_of_memory" } else { "unknown" }
}

test "a terminal that may have gone during a break is only a hint" {
  samples: List<Sample> = [on_terminal(), on_terminal(), quiet()]
  expect blamed(death_after(with_break(samples, 1), sighup)) == "lost_session"
  expect blamed(death_after(with_break(samples, 2), sighup)) == "unknown"

  closed = closing_terminal(death_after([on_terminal()], sighup))
  expect blamed(Death { ..closed, resumption: Resumption { oom_kills: 0 } }) == "unknown"
}

// A script whose samples showed these counts of kills. The count was `oom_kills` at its end.
fn script_after(counts: [Size?], oom_kills: Size?, age: Duration = 0s) -> Death {
  samples = counts.map(count => {
    var sample = quiet()
    sample.machine.oom_kills = count
    sample
  })

  counting(death_after(samples, :exited(137), age), oom_kills)
}

// Returns what a script's account makes of an out-of-memory kill.
fn kill_standing(script: Death) -> Text {
  text = account_of(script)
  standing = text.lines().filter_map(line => line.strip_prefix("Out-of-memory kill: "))[0]
  expect text.contains("Cause: it exited by itself, as its exit status shows.\n")
  expect text.contains("What may have led to that: an out-of-memory kill.\n")
    == (standing == "well supported")
  standing
}

test "a script's kill is strong if a sample from its last 3 seconds lacks it" {
  (age, standing) =
    each((0s, "well supported"), (1ms, "possible"), (999ms, "possible"), (1s, "unlikely"))
  expect kill_standing(script_after([7, 7, 8, 8, 8], 8, age)) == standing
  expect kill_standing(script_after([7], 8, 3s)) == "well supported"
  expect kill_standing(script_after([7], 8, each(3001ms, 1m))) == "possible"
}

test "a kill from before a script's record is a hint if that began under 3 seconds before" {
  expect kill_standing(script_after([7, 7, 7], 7)) == "possible"
  expect kill_standing(script_after([0, 0, 0], 0)) == "unlikely"
}

test "a count that couldn't be read shows nothing about a script, and hides nothing" {
  expect kill_standing(script_after([7, none, 8, none], none)) == "well supported"
  expect kill_standing(script_after([7, none, 8, 8, 8], each<Size?>(8, none))) == "possible"
  expect kill_standing(script_after([7, none, none, none, none], 7)) == "unlikely"
  expect account_of(script_after([7, 7, 7, 7], none)).contains("count of kills couldn't be read")
}

test "a script's own memory and adjustment count for nothing" {
  (oom_kills, clue) = each(
    (0, "unlikely\n  strongly against: the machine counted no kill in its last 3 seconds"),
    (
      1,
      "well supported\n  strongly for: the machine counted a kill in its last 3 seconds (number 1 since boot)",
    ),
  )
  samples = [quiet(), holding(each(mib, 900 * mib), oom_adjustment: each(-1000, 0, 1000))]
  expect account_of(counting(death_after(samples, :exited(137)), oom_kills))
    .contains("Out-of-memory kill: {clue}\nProcessor limit: ruled out")
}

test "a machine that's short of memory is no match for a count that hasn't risen" {
  script = death_after([holding(mib, available: mib)], :exited(137), each(0s, 1m))
  expect kill_standing(script) == "unlikely" and account_of(script).contains("memory was free")
}

test "a kill that a stalled watcher counted may have come after the script's end" {
  (delay, standing) = each((1s, "well supported"), (1001ms, "possible"))
  is_sampled = each(false, true)
  var script = script_after([7, if is_sampled { 8 } else { 7 }], 8, 2s)
  if each(false, true) {
    script.end.earliest = at(2s - delay)
  } else {
    script.last_look.delay = delay
  }

  expect kill_standing(script) == if is_sampled { "well supported" } else { standing }
}

test "after a long stall, a kill just before it may or may not be from the last 3 seconds" {
  var script = script_after([7, 7, 7, 7, 8], 8, 10s)
  script.end.earliest = at(0s)
  expect kill_standing(script) == "possible"
}

test "a script's kill is strong on either side of a break, but not in it" {
  var script = script_after([7, 7, 8, 8], 8)
  first_after = each(0..4)
  script.record =
    Record.of(120, with_break(script.record.samples, first_after)) else panic("it has samples")
  expect kill_standing(script) == if first_after == 2 { "possible" } else { "well supported" }
}

test "the same goes for a script that hasn't been sampled since the break" {
  (sampled, resumed, standing) = each<(Size, Size?, Str)>(
    (8, 8, "well supported"),
    (7, 8, "possible"),
    (7, none, "possible"),
    (7, 7, "well supported"),
  )
  script = Death { ..script_after([7, sampled], 8), resumption: Resumption { oom_kills: resumed } }
  expect kill_standing(script) == standing
}

test "a kill is only a hint for a script whose end nobody saw, even if a sample shows it" {
  unseen = Unseen { found: Moment.epoch(), restart: none }
  expect kill_standing(Death { ..script_after([7, 7, 7, each(7, 8)], 8), unseen }) == "possible"
  expect kill_standing(Death { ..script_after([7, 7, 7, 7], 7), unseen }) == "unlikely"
}
