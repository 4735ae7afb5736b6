// These tests run the real main on a fake machine, in simulated time. The scripts in test/ use real
// processes.
import clock { FakeClock }
import file_details
import io
import sockets { FakeSignals }
import system { FakeDisk, FakeEnv, FakeLog, FakeStdout }
import tasks
import unix
import ./exits { Exits }
import ./fake_exits { FakeExits }
import ./fake_proc { FakeProcess, hide, mib, show, show_boot, show_machine }
import ./fake_stalls { FakeStalls, StallingFs, Stalls }
import ./fake_streams { FakeStreams }
import ./streams { Streams }

with Env = FakeEnv.new(),
  Fs, Disk, FileInfo, FileControl = FakeDisk.new(),
  Exits = FakeExits {},
  Stdout, Console = FakeStdout.new(),
  Signals = FakeSignals.new(),
  Process = unix.FakeProcess.new(),
  Streams = FakeStreams {},
  Stalls = FakeStalls.new(),
  Log = FakeLog.new()

const sighup = 1
const sigkill = 9
const sigterm = 15

fn start(process: FakeProcess) {
  show(process)
  Exits.running.add(process.pid)
}

fn end(pid: Int, wait_status: Int?) {
  hide(pid)
  Exits.end(pid, wait_status)
}

// `watch` does this if the test hasn't.
fn boot(id: Str = "first", date: Moment = Moment.epoch()) {
  show_boot(id, date)
  show_machine()
  start(FakeProcess { pid: 1, name: "init", parent: 0 })
  Fs.files["/proc/uptime"] = copy "60.00 0.00\n".bytes
}

// Lets time pass, with the machine's uptime keeping up.
fn pass(time: Duration) {
  deadline = Clock.monotonic() + time
  while Clock.monotonic() < deadline {
    since = Clock.monotonic()
    _ = tasks.sleep(min(deadline - since, 100ms))
    uptime = Fs.files["/proc/uptime"].cut(' ').0.to_float() else panic("it's a number")
    elapsed = (Clock.monotonic() - since).float_seconds()
    Fs.files["/proc/uptime"] = copy "{(uptime + elapsed).to_fixed(3)} 0.00\n".bytes
  }
}

fn run_main() -> u8 {
  with Fs = StallingFs {} { main() }
}

// Runs the watcher beside a story, which begins once it's watching. Returns its exit code. Unless
// the story stops it, it has to end by itself.
fn watch(arguments: Str, story: fn()) -> u8 {
  if not Fs.files.has("/proc/uptime") { boot() }

  // The kernel has closed what an earlier run left open, and dropped a signal that came too late.
  Exits.pidfds = Map()
  Exits.ready = []
  Signals.timed = []
  Signals.scheduled = []

  Env.arguments = arguments.words().map(word => "{word}")
  (_, exit_code) = tasks.all(
    () => {
      pass(if arguments.contains("--resume") { 300ms } else { 110ms })  // That has more to save.
      story()
    },
    () => run_main(),
  )
  exit_code
}

fn stop() { Signals.after(0s, :term) }

// With --out, accounts are printed through Streams.
fn output() -> Text { Stdout.out.utf8_lossy() + Streams.output }

// The cause in each account so far.
fn causes() -> Text {
  output().lines().filter_map(line => line.strip_prefix("Cause: ")).join(" | ")
}

const unknown = "unknown. No explanation has strong enough evidence."
const own_exit = "it exited by itself, as its exit status shows."

fn logged(words: Str) -> Int { Streams.messages.count(line => line.contains(words)) }

test "an account has the exit status and the last moments" {
  start(FakeProcess { pid: 40 })
  expect watch("40", () => {
    pass(1s)
    show(FakeProcess { pid: 40, memory: 30 * mib, cpu: 250ms, descriptors: 9 })
    pass(500ms)
    end(40, 3 << 8)
  }) == 0

  // The samples' ages depend on how long the fake disk takes. account.tests checks that column.
  lines =
    output().split('\n').map(line => if line.get(1) == '.' { "#.##{line[4..]}" } else { "{line}" })
  expect lines.join("\n") == """
    kds (pid 40) vanished at 2027-03-01T09:00:01Z
    Exit status: exited with code 3
    Cause: it exited by itself, as its exit status shows.

    Out-of-memory kill: ruled out by the exit status
      strongly against: such a kill is always by SIGKILL
      against: it held 30.0 MiB of the machine's 1000.0 MiB
    Processor limit: ruled out by the exit status
      strongly against: it had no limit that could kill it
    Memory limit: unlikely
      strongly against: it had no limit on its address space or data
    Descriptor limit: unlikely
      against: it had 9 descriptors open, of the 100 allowed
    Lost session: unlikely
      against: it had no terminal
      against: its session leader, init (pid 1), outlived it
    Dying parent: unlikely
      strongly against: its parent, init (pid 1), outlived it

    Last moments:
    before    memory  processor  descriptors  parent  terminal  free memory  OOM kills
    #.## s  20.0 MiB     0.00 s            5       1      none    600.0 MiB          0
    #.## s  20.0 MiB     0.00 s            5       1      none    600.0 MiB          0
    #.## s  20.0 MiB     0.00 s            5       1      none    600.0 MiB          0
    #.## s  30.0 MiB     0.25 s            9       1      none    600.0 MiB          0


    """
  expect Exits.pidfds.is_empty()
}

test "a process that becomes unreadable isn't declared dead" {
  start(FakeProcess { pid: 40 })
  expect watch("40", () => {
    match each(0..3) {
      0 => hide(40)
      1 => Fs.denied = ["/proc/40/stat"]
      else => Fs.files["/proc/40/stat"] = []
    }

    pass(1m)
    expect output() == "" and logged("kds (pid 40) is still running, but can't be read") == 1
    Fs.denied = []
    show(FakeProcess { pid: 40 })
    pass(1s)
    expect output() == "" and logged("kds (pid 40) can be read again") == 1
    end(40, sigkill)
  }) == 0

  expect output().count("vanished at") == 1 and logged("can't be read") == 1
}

test "the record reaches back only as far as --keep" {
  start(FakeProcess { pid: 40, descriptors: 77 })
  (keep, rows) = each((2, 2), (3, 3))
  expect watch("40 --keep {keep}", () => {
    show(FakeProcess { pid: 40 })
    pass(5s)
    end(40, 0)
  }) == 0

  expect output().count("600.0 MiB") == rows and not output().contains(" 77 ")
}

test "a process that inherits the pid isn't mistaken for the dead one" {
  start(FakeProcess { pid: 40 })
  expect watch("40 40", () => {
    end(40, none)
    start(FakeProcess { pid: 40, name: "other", start_time: 900, zombie_status: 11 })
  }) == 0

  expect output().count("kds (pid 40) vanished") == 1 and output().contains("not captured")
}

test "a pid that can't be watched is an error" {
  expect watch("40", () => {}) == 1 and logged("can't find a running process with pid 40") == 1

  start(FakeProcess { pid: 40 })
  Exits.is_out_of_descriptors = true
  expect watch("40", () => {}) == 1 and logged("can't watch pid 40: too many open files") == 1
}

test "a wrong command line is refused" {
  expect watch(
    each("", "0", "kds", "40 --keep 1", "40 --every 0s", "--name kds --resume"),
    () => {},
  ) == 2
}

// Shows a process whose processor time the kernel has counted just as /proc has it.
fn show_working(process: FakeProcess) {
  show(process)
  Exits.counted_times[process.pid] = process.cpu
}

// Watches a process that's given by `at_step` for each tenth of a second, and ends after the last.
fn watch_changing(steps: Int, wait_status: Int?, at_step: fn(Int) -> FakeProcess) {
  start(at_step(0))
  show_working(at_step(0))
  expect watch("40", () => {
    for step in 1..=steps {
      show_working(at_step(step))
      pass(100ms)
    }

    end(40, wait_status)
  }) == 0
}

fn spin(cpu_limit: Str, steps: Int, wait_status: Int?) {
  watch_changing(steps, wait_status, step => FakeProcess { pid: 40, cpu: 100ms * step, cpu_limit })
}

test "a busy process that dies at its processor limit" {
  spin("3 3", 30, each(sigkill, none))
  expect causes() == "probably its processor limit."
}

test "a busy process that's killed short of its processor limit" {
  spin("3 3", 23, each(sigkill, none))
  expect causes() == unknown and output().contains("had no time to use the rest")
}

test "the soft processor limit doesn't explain a SIGKILL" {
  wait_status: Int? = each(sigkill, none)
  spin("3 60", 30, wait_status)
  expect causes() == if wait_status is none { "probably its processor limit." } else { unknown }
}

test "the soft processor limit doesn't explain the death of a process that blocks SIGXCPU" {
  watch_changing(30, none, step => FakeProcess {
    pid: 40,
    cpu: 100ms * step,
    cpu_limit: "3 60",
    blocks_sigxcpu: true,
  })

  expect causes() == unknown
}

test "an exit at the processor limit is still an exit" {
  spin("3 3", 30, 0)
  expect causes() == own_exit and output().contains("Processor limit: ruled out")
}

test "SIGXCPU outranks a record that shows no limit" {
  spin("unlimited unlimited", 5, 24)
  expect causes() == "it reached its processor limit, as its exit status shows."
  expect output().contains("Processor limit: confirmed by the exit status")
}

test "an idle process near its processor limit is weak evidence" {
  watch_changing(20, sigkill, _ => FakeProcess { pid: 40, cpu: 2990ms, cpu_limit: "3 3" })
  expect causes() == unknown and output().contains("Processor limit: possible")
}

test "a nearly idle process isn't on course to use the last second of a long limit" {
  watch_changing(21, each(sigkill, none), step => FakeProcess {
    pid: 40,
    cpu: 119030ms + 10ms * (step / 5),
    cpu_limit: "120 120",
  })

  expect causes() == unknown and output().contains("Processor limit: unlikely")
  expect output()
    .contains("had used 119.07 s of the 120 s allowed, and had no time to use the rest")
}

test "a busy process is blamed on a long processor limit only if it got there" {
  left = each(0s, 1s, 30s)
  watch_changing(30, sigkill, step => FakeProcess {
    pid: 40,
    cpu: 1h - 3s - left + 100ms * step,
    cpu_limit: "3600 3600",
  })

  expect causes() == if left == 0s { "probably its processor limit." } else { unknown }
}

type Percent = Int where 0 <= it <= 100
type Tenths = Int where 10 <= it <= 60

test "a processor limit is judged by the kernel's count, whatever /proc shows" (
  shown_load: Percent,
  counted_load: Percent,
  killed_after: Tenths,
) {
  start(FakeProcess { pid: 40, cpu_limit: "2 2" })
  Exits.counted_times[40] = 0s
  expect watch("40", () => {
    for step in 1..=killed_after {
      Exits.counted_times[40] += 1ms * counted_load
      show(FakeProcess { pid: 40, cpu: 1ms * shown_load * step, cpu_limit: "2 2" })
      pass(100ms)
      if Exits.counted_times[40] >= 2s { break }
    }

    end(40, sigkill)
  }) == 0

  counted = Exits.counted_times[40]
  if counted >= 2s { expect causes() == "probably its processor limit." }

  // It was over a second from its limit, at the pace that it was going.
  if counted + 10ms * counted_load < 1950ms { expect causes() == unknown }
}

type Pause = Int where 5 <= it <= 40

test "however old its last sample, a process that stops short of its limit isn't blamed on it" (
  tenths_left: Pause,
  idle_tenths: Pause,
) {
  (options, is_hidden) = each(("--every 5s", false), ("", true))
  has_stopped = each(false, true)
  start(FakeProcess { pid: 40, cpu_limit: "10 10" })
  Exits.counted_times[40] = 0s
  expect watch("40 {options}", () => {
    for step in 1..=if has_stopped { 100 - tenths_left } else { 100 } {
      Exits.counted_times[40] = 100ms * step
      if is_hidden and step == 92 { hide(40) }
      pass(100ms)
    }

    if has_stopped { pass(100ms * idle_tenths) }
    end(40, sigkill)
  }) == 0

  expect causes() == if has_stopped { unknown } else { "probably its processor limit." }
}

fn leak_descriptors(wait_status: Int?) {
  watch_changing(24, wait_status, step => FakeProcess { pid: 40, descriptors: 4 + 4 * step })
}

test "a leak of descriptors explains a death that has no status" {
  leak_descriptors(none)
  expect causes() == "probably its descriptor limit."
}

test "a leak of descriptors can lead to an exit" {
  leak_descriptors(1 << 8)
  expect causes() == own_exit
    and output().contains("What may have led to that: its descriptor limit.")
}

test "a leak of descriptors doesn't explain a SIGKILL" {
  leak_descriptors(sigkill)
  expect causes() == unknown
}

test "sitting at the descriptor limit is weak evidence" {
  watch_changing(20, none, _ => FakeProcess { pid: 40, descriptors: 100 })
  expect causes() == unknown and output().contains("Descriptor limit: possible")
}

test "growing up to the limit on address space" {
  address_space_limit = "{100 * mib}"
  watch_changing(24, none, step => FakeProcess {
    pid: 40,
    memory: 2 * mib * step,
    address_space_limit,
  })

  expect causes() == "probably its memory limit."
}

test "two limits at once leave the cause unknown" {
  watch_changing(30, none, step => FakeProcess {
    pid: 40,
    cpu: 100ms * step,
    cpu_limit: "3 3",
    descriptors: 10 + 3 * step,
  })

  expect causes()
    == "unknown. The evidence can't choose between its processor limit and its descriptor limit."
}

test "a record that stopped long before the death is weak evidence" {
  start(FakeProcess { pid: 40 })
  expect watch("40", () => {
    show(FakeProcess { pid: 40, descriptors: 100 })
    pass(500ms)
    hide(40)
    pass(1m)
    end(40, none)
  }) == 0

  expect causes() == unknown and output().contains("against: the last sample was 60.")
}

fn watch_with_parent(story: fn()) {
  start(FakeProcess { pid: 30, name: "launcher" })
  start(FakeProcess { pid: 40, parent: 30 })
  expect watch("40", story) == 0
  expect Exits.pidfds.is_empty()
}

fn orphan_for(time: Duration) {
  end(30, 0)
  show(FakeProcess { pid: 40, parent: 1 })
  pass(time)
}

test "a parent that ends just before, even if the orphan is sampled in between" {
  watch_with_parent(() => {
    orphan_for(each(0s, 1s))
    end(40, each(sigterm, sigkill, sighup, none))
  })

  expect causes() == "probably its dying parent."
  expect output().contains("launcher (pid 30), ended just before it (exited with code 0)")
}

test "a parent that ends just after is weak evidence" {
  watch_with_parent(() => {
    end(40, sigkill)
    end(30, 137 << 8)
  })

  expect causes() == unknown and output().contains("Dying parent: possible")
}

const perhaps_first = "ended at about the same time, perhaps first (killed by SIGKILL)"
const as_a_result = "ended just after it, perhaps as a result (killed by SIGKILL)"

test "a relative that was ever seen with threads isn't said to have ended as a result" {
  (counts, has_threads) =
    each(([1, 1, 1], false), ([5, 5, 5], true), ([2, 1, 1], true), ([1, 2, 1], true))
  (parent, session) = each((30, 1), (1, 30), (30, 30))
  (is_hidden, delay) = (each(false, true), each(0s, 900ms))
  start(FakeProcess { pid: 30, name: "launcher", threads: counts[0] })
  start(FakeProcess { pid: 40, parent, session })
  expect watch("40", () => {
    if is_hidden { hide(40) }
    for threads in counts[1..] {
      show(FakeProcess { pid: 30, name: "launcher", threads })
      pass(1s)
    }

    end(40, none)
    pass(delay)
    end(30, sigkill)
  }) == 0

  clues = output().lines().filter(line => line.contains("launcher (pid 30)"))
  expect causes() == unknown and clues.size == [parent, session].count(pid => pid == 30)
  for clue in clues {
    expect clue.starts_with("  for: ")
    expect clue.ends_with(if has_threads { perhaps_first } else { as_a_result })
  }
}

test "the status line says what a shell means by a code, and a clue about a parent doesn't" {
  watch_with_parent(() => {
    for pid in [40, 30] { end(pid, 139 << 8) }
  })

  expect causes() == own_exit and output().contains("as a result (exited with code 139)\n")
  expect output()
    .contains("Exit status: exited with code 139, which is how a shell reports SIGSEGV\n")
}

test "a parent that ended long before isn't blamed" {
  watch_with_parent(() => {
    orphan_for(2m)
    end(40, sigkill)
  })

  expect causes() == unknown and output().contains("launcher (pid 30), ended 120.")
}

test "a parent that ends just before is blamed, whatever the next one does after the death" {
  (gap, is_recent) = each((1s, true), (2800ms, true), (3200ms, false))
  (is_slow_to_die, delay, wait_status) =
    (each(false, true), each(0s, 900ms), each<Int?>(0, sigterm, none))
  start(FakeProcess { pid: 20, name: "supervisor" })
  watch_with_parent(() => {
    end(30, sigkill)
    show(FakeProcess { pid: 40, parent: 20 })
    if is_slow_to_die {
      pass(gap - 550ms)
      start_dying(FakeProcess { pid: 40, parent: 20 })
      pass(550ms)
      end(20, wait_status)
      end(40, sigterm)
    } else {
      pass(gap)
      end(40, sigterm)
      pass(delay)
      end(20, wait_status)
    }
  })

  expect causes() == if is_recent { "probably its dying parent." } else { unknown }
  expect output().contains(
    if is_recent { "launcher (pid 30), ended just before it" } else { "supervisor (pid 20)" }
  )
}

test "a crash outranks a dying parent" {
  watch_with_parent(() => {
    orphan_for(0s)
    end(40, 11)
  })

  expect causes() == "it crashed, as its exit status shows."
}

const one_sender = "one sender may have signalled both"

test "a parent that's killed by the same signal isn't blamed, whichever ends first" {
  signal = each(sigterm, sigkill)
  watch_with_parent(() => {
    [first, second] = each([30, 40], [40, 30])
    end(first, signal)
    pass(each(0s, 200ms))
    end(second, signal)
  })

  expect causes() == unknown and output().contains(one_sender)
}

test "an account mentions one sender only if the parent has ended by the time that it's written" {
  (gap, has_ended) = each((900ms, true), (2s, false))
  watch_with_parent(() => {
    end(40, sigterm)
    pass(gap)
    end(30, sigterm)
  })

  expect causes() == unknown and output().contains(one_sender) == has_ended
  expect output().contains("launcher (pid 30), outlived it") != has_ended
}

test "a parent that's killed by another signal is blamed, unless that was over 3 seconds before" {
  (gap, stall, cause) =
    each((200ms, 0s, "probably its dying parent."), (4s, 0s, unknown), (4s, 5s, unknown))
  watch_with_parent(() => {
    Exits.stall = stall
    pass(100ms)
    end(30, sigkill)
    pass(gap)
    end(40, sigterm)
  })

  expect causes() == cause and not output().contains(one_sender)
}

test "a parent that becomes unreadable isn't taken for dead" {
  watch_with_parent(() => {
    hide(30)
    end(40, sigkill)
  })

  expect causes() == unknown and output().contains("launcher (pid 30), outlived it")
}

const pty = "/dev/pts/3"

// The display is a job of a login shell.
fn watch_in_session(ignores_hangup: Bool, story: fn()) {
  Fs.files[pty] = []
  start(FakeProcess { pid: 30, name: "bash", session: 30, pty: 3 })
  start(FakeProcess { pid: 40, parent: 30, session: 30, pty: 3, ignores_hangup })
  expect watch("40", story) == 0
  expect Exits.pidfds.is_empty()
}

fn close_terminal() { _ = Fs.files.swap_remove(pty) }

test "a hangup takes the shell and its job, in either order" {
  watch_in_session(false, () => {
    close_terminal()
    for pid in each([30, 40], [40, 30]) { end(pid, sighup) }
  })

  expect causes() == "probably a lost session." and output().contains(one_sender)
}

test "a session that's lost just before explains a death that has no status" {
  watch_in_session(false, () => {
    end(30, none)
    show(FakeProcess { pid: 40, session: 30 })
    pass(each(0s, 1s))
    end(40, none)
  })

  expect causes() == "probably a lost session."
}

test "a terminal that closes after a death is weak evidence" {
  watch_in_session(false, () => {
    end(40, none)
    end(30, none)
    close_terminal()
  })

  expect causes() == unknown and output().contains("Lost session: possible")
}

test "SIGHUP in a healthy session is weak evidence" {
  watch_in_session(false, () => end(40, sighup))
  expect causes() == unknown and output().contains("Lost session: possible")
}

test "a lost session isn't blamed under nohup" {
  watch_in_session(true, () => {
    close_terminal()
    end(30, none)
    end(40, none)
  })

  expect output().contains("Lost session: unlikely") and output().contains("ignoring SIGHUP")
}

test "a lost session may lead a process that ignores SIGHUP to exit" {
  watch_in_session(true, () => {
    end(30, sighup)
    end(40, 1 << 8)
  })

  expect causes() == own_exit and output().contains("What may have led to that: a lost session.")
}

const oom = "probably an out-of-memory kill."

fn watch_oom_kill(process: FakeProcess, wait_status: Int?, available: Int = 600 * mib) {
  start(process)
  expect watch("40", () => {
    show_machine(7, available)
    pass(1s)
    show_machine(8, available)
    end(40, wait_status)
  }) == 0
}

test "a large process that gets SIGKILL as a kill is counted" {
  watch_oom_kill(FakeProcess { pid: 40, memory: 300 * mib }, sigkill)
  expect causes() == oom and output().contains("number 8 since boot")
}

test "a small process may only have died at the same time as a victim" {
  watch_oom_kill(FakeProcess { pid: 40 }, each(sigkill, none), available: 5 * mib)
  expect causes() == unknown and output().contains("Out-of-memory kill: possible")
}

test "without a status, size alone isn't enough" {
  available = each(600 * mib, 5 * mib)
  watch_oom_kill(FakeProcess { pid: 40, memory: 300 * mib }, none, available)
  expect causes() == if available == 5 * mib { oom } else { unknown }
}

test "any status but SIGKILL or code 137 outranks a counted kill" {
  watch_oom_kill(
    FakeProcess { pid: 40, memory: 900 * mib },
    each(0, 9 << 8, 139 << 8, 11, sigterm),
    5 * mib,
  )
  expect output().contains("Out-of-memory kill: ruled out") and causes() != oom
}

test "an exempt process isn't a victim" {
  watch_oom_kill(FakeProcess { pid: 40, memory: 900 * mib, oom_adjustment: -1000 }, sigkill)
  expect causes() == unknown and output().contains("it was exempt")
}

test "a process that swells until it's killed, as under a control group's limit" {
  start(FakeProcess { pid: 40 })
  expect watch("40", () => {
    show(FakeProcess { pid: 40, memory: 60 * mib })
    pass(1s)
    show_machine(1)
    end(40, sigkill)
  }) == 0

  expect causes() == oom
}

test "a kill that it survived doesn't explain a later death" {
  start(FakeProcess { pid: 40, memory: 900 * mib })
  expect watch("40", () => {
    show_machine(1)
    pass(1s)
    end(40, sigkill)
  }) == 0

  expect causes() == unknown and output().contains("counted no kill")
}

// The display becomes unreadable, and gets SIGKILL once the story is over.
fn watch_unreadable(story: fn()) {
  start(FakeProcess { pid: 40, oom_adjustment: 300 })
  expect watch("40", () => {
    hide(40)
    story()
    end(40, sigkill)
  }) == 0
}

test "a kill that it ran on after, unreadable, doesn't explain its death" {
  watch_unreadable(() => {
    show_machine(1)
    pass(each(2s, 10s))
  })

  expect causes() == unknown and output().contains("but it ran on afterward")
  expect not output().contains("a kill at that time")
}

test "an unreadable process can still be the victim of a kill as it dies" {
  watch_unreadable(() => {
    show_machine(1)
    pass(10s)
    show_machine(2)
    pass(each(0s, 900ms))
  })

  expect causes() == oom and output().contains("number 2 since boot")
}

test "a kill that it survived between two distant samples doesn't explain its death" {
  start(FakeProcess { pid: 40, oom_adjustment: 300 })
  (is_readable, ran_on) = (each(true, false), each(0s, 10s))
  expect watch("40 --every 20s", () => {
    if not is_readable { hide(40) }
    pass(2500ms)
    show_machine(1)
    pass(ran_on)
    end(40, sigkill)
  }) == 0

  expect causes() == if ran_on == 0s { oom } else { unknown }
}

test "two deaths need two kills" {
  kills = each(1, 2)
  for pid in [40, 41] { start(FakeProcess { pid, memory: 400 * mib }) }
  expect watch("40 41", () => {
    show_machine(kills)
    for pid in [40, 41] { end(pid, sigkill) }
  }) == 0

  expect causes() == if kills == 1 { "{unknown} | {unknown}" } else { "{oom} | {oom}" }
}

test "a captured SIGKILL wins a kill from a larger process that has no status" {
  start(FakeProcess { pid: 40, memory: 700 * mib })
  start(FakeProcess { pid: 41, memory: 200 * mib })
  expect watch("40 41", () => {
    show_machine(1)
    end(40, none)
    end(41, sigkill)
  }) == 0

  expect causes() == "{unknown} | {oom}"
}

test "a victim that's slow to die keeps its kill" {
  start(FakeProcess { pid: 40, memory: 200 * mib })
  start(FakeProcess { pid: 41, memory: 700 * mib })
  expect watch("40 41", () => {
    show_machine(1)
    show(FakeProcess { pid: 41, memory: 10 * mib, has_sigkill_pending: true })
    end(40, sigkill)
    pass(5s)
    end(41, sigkill)
  }) == 0

  expect causes() == "{unknown} | {oom}"
}

test "a kill isn't used again for a process that was unreadable at the time" {
  for pid in [40, 41] { start(FakeProcess { pid, memory: 400 * mib }) }
  expect watch("40 41", () => {
    hide(41)
    show_machine(1)
    end(40, sigkill)
    pass(10s)
    end(41, sigkill)
  }) == 0

  expect causes() == "{oom} | {unknown}" and output().contains("put down to another death")
}

test "a child that follows its parent doesn't share the parent's kill" {
  start(FakeProcess { pid: 30, memory: 700 * mib })
  start(FakeProcess { pid: 40, parent: 30, memory: 150 * mib })
  (wait_status, cause) = each((sigkill, unknown), (sigterm, "probably its dying parent."))
  expect watch("30 40", () => {
    show_machine(1)
    end(30, sigkill)
    end(40, wait_status)
  }) == 0

  expect causes() == "{oom} | {cause}"
}

test "a parent that got SIGKILL too doesn't keep a counted kill from being named" {
  start(FakeProcess { pid: 30, name: "launcher" })
  start(FakeProcess { pid: 40, parent: 30, oom_adjustment: 300 })
  expect watch("40", () => {
    end(30, sigkill)
    pass(200ms)
    show_machine(1)
    end(40, sigkill)
  }) == 0

  expect causes() == oom and output().contains(one_sender)
}

// Shows the process as one that has been sent SIGKILL, and is taking its time to end.
fn start_dying(process: FakeProcess) { show(FakeProcess { ..process, has_sigkill_pending: true }) }

test "a kill that's counted when it's already dying isn't its own" {
  display = FakeProcess { pid: 40, memory: 900 * mib }
  start(display)
  expect watch("40", () => {
    start_dying(display)
    pass(1s)
    show_machine(1)
    pass(each(0s, 5s))
    end(40, sigkill)
  }) == 0

  expect causes() == unknown and output().contains("counted no kill")
}

test "a victim that was seen dying keeps its kill when it can't be read" {
  victim = FakeProcess { pid: 41, memory: 700 * mib }
  start(FakeProcess { pid: 40, memory: 200 * mib })
  start(victim)
  expect watch("40 41", () => {
    show_machine(1)
    start_dying(victim)
    end(40, sigkill)
    pass(600ms)
    hide(41)
    pass(5s)
    end(41, sigkill)
  }) == 0

  expect causes() == "{unknown} | {oom}"
}

test "a victim that's slow to die doesn't lose its kill to the victim of the next" {
  slow = FakeProcess { pid: 41, memory: 700 * mib }
  start(FakeProcess { pid: 40, memory: 200 * mib })
  start(slow)
  expect watch("40 41", () => {
    hide(40)
    show_machine(1)
    start_dying(slow)
    pass(600ms)
    show_machine(2)
    end(40, sigkill)
    pass(2s)
    end(41, sigkill)
  }) == 0

  expect causes() == "{oom} | {oom}"
}

test "a process that only seemed to be dying can be a victim later" {
  display = FakeProcess { pid: 40, memory: 900 * mib }
  start(display)
  expect watch("40", () => {
    show(FakeProcess { ..display, zombie_status: 0 })  // as when another of its threads calls exec
    pass(1s)
    show(display)
    pass(1s)
    show_machine(1)
    end(40, sigkill)
  }) == 0

  expect causes() == oom
}

test "the time that it took to die doesn't count toward its processor limit" {
  start(FakeProcess { pid: 40, cpu_limit: "5 5" })
  expect watch("40", () => {
    for step in 1..=10 {
      show_working(FakeProcess { pid: 40, cpu: 100ms * step, cpu_limit: "5 5" })
      pass(100ms)
    }

    start_dying(FakeProcess { pid: 40 })
    pass(10s)
    end(40, sigkill)
  }) == 0

  expect causes() == unknown
}

test "a parent that ends when it's already dying isn't blamed" {
  watch_with_parent(() => {
    start_dying(FakeProcess { pid: 40, parent: 30 })
    pass(1s)
    end(30, 0)
    end(40, sigkill)
  })

  expect causes() == unknown and output().contains("launcher (pid 30), ended when it was already")
}

test "a limit isn't forecast through a stall of the watcher" {
  start(FakeProcess { pid: 40 })
  expect watch("40", () => {
    show(FakeProcess { pid: 40, descriptors: 10 })
    pass(450ms)
    Exits.stall = 20s
    pass(100ms)
    end(40, none)
  }) == 0

  expect causes() == unknown and output().contains("it had 10 descriptors open")
}

test "a small rise isn't forecast through all the time that it couldn't be read" {
  start(FakeProcess { pid: 40 })
  expect watch("40", () => {
    show(FakeProcess { pid: 40, descriptors: 7 })
    pass(450ms)
    hide(40)
    pass(25s)
    end(40, none)
  }) == 0

  expect causes() == unknown and output().contains("it had 7 descriptors open")
}

test "a name is watched across restarts, and other names aren't" {
  start(FakeProcess { pid: 40, name: "kitchen-display" })
  start(FakeProcess { pid: 41, name: "kitchen" })
  expect watch("--name kitchen-display-v2", () => {
    for pid in [40, 41] { end(pid, sigkill) }
    start(FakeProcess { pid: 40, name: "kitchen-display", start_time: 900 })
    pass(5s)
    end(40, 0)
    pass(5s)
    stop()
  }) == 0

  expect causes() == "{unknown} | {own_exit}" and logged("watching kitchen-display (pid 40)") == 2
}

test "the watcher doesn't watch itself, or a zombie" {
  start(FakeProcess { pid: Process.pid() })
  show(FakeProcess { pid: 40, zombie_status: 0 })
  expect watch("--name kds", stop) == 0 and Streams.messages.is_empty() and output() == ""
}

test "a process that can't be watched is reported once, and tried again" {
  start(FakeProcess { pid: 40 })
  Exits.is_out_of_descriptors = true
  expect watch("--name kds", () => {
    pass(5s)
    Exits.is_out_of_descriptors = false
    pass(1s)
    stop()
  }) == 0

  expect Streams.messages == ["can't watch pid 40: too many open files", "watching kds (pid 40)"]
}

test "a stop loses no death and invents none, and SIGHUP isn't a stop" {
  for pid in [40, 41, 42] { start(FakeProcess { pid }) }
  expect watch("40 41 42", () => {
    Signals.after(0s, :hup)
    pass(5s)
    end(40, 0)
    stop()
    pass(500ms)
    end(41, sigterm)
  }) == 0

  expect causes() == "{own_exit} | {unknown}"
}

type Slot = Int where 0 <= it <= 2

table Ending | wait_status: Int? | text: Str {
  no_status  | none              | "not captured"
  killed     | 9                 | "killed by SIGKILL"
  exited     | 0                 | "exited with code 0"
  as_script  | 137 << 8          | "exited with code 137, which is how a shell reports SIGKILL"
}

type Event = launch(Slot) | die(Slot, Ending) | conceal(Slot) | oom_kill | pause
type Events = List<Event> where it.size <= 14

// Plays the events. Returns the pid and the status line of each death, in order.
fn play(events: [Event]) -> List<Text> {
  var kills = 0, launches = 0, living = Set<Int>(), deaths = List<Text>()
  for event in events {
    match event {
      :launch(slot) => if not living.has(slot) {
        living.add(slot)
        launches += 1
        start(FakeProcess { pid: 40 + slot, start_time: launches, memory: (slot + 1) * 150 * mib })
        pass(2s)
      }
      :die(slot, ending) => if living.has(slot) {
        _ = living.swap_remove(slot)
        end(40 + slot, ending.wait_status)
        deaths.push("{40 + slot} {ending.text}")
      }
      :conceal(slot) => hide(40 + slot)
      :oom_kill => {
        kills += 1
        show_machine(kills, 5 * mib)
      }
      :pause => pass(700ms)
    }
  }

  deaths
}

test "whatever happens, each death has one account, and each kill explains at most one" (
  events: Events,
) {
  set_time_limit(120s)
  exit_code = watch("--name kds", () => {
    deaths = play([Event.launch(0), :launch(1), :launch(2)] + events)
    stop()
    pass(2s)
    accounts = output().split_text("kds (pid ").list()[1..].map(text => {
      "{text.cut(')').0} {text.lines()[1].trim_prefix("Exit status: ")}"
    })

    expect accounts == deaths
  })

  blamed = output().count(oom) + output().count(led_by_kill)
  expect exit_code == 0 and blamed <= events.count(event => event == :oom_kill)
  for kill in 1..=events.size { expect output().count("number {kill} since boot") <= 1 }
}

const saved_account = "accounts/2027-03-01T090000Z-pid40.txt"

fn watch_into_folder(before_death: fn()) -> u8 {
  start(FakeProcess { pid: 40 })
  watch("40 --out accounts", () => {
    before_death()
    end(40, 0)
  })
}

test "an account is saved as well as printed" {
  expect watch_into_folder(() => {}) == 0
  expect "{Fs.files[saved_account].utf8_lossy()}\n" == output()
}

test "an earlier account isn't replaced" {
  expect watch_into_folder(() => Fs.files[saved_account] = copy "earlier".bytes) == 0
  expect Fs.files[saved_account] == "earlier"
    and Fs.files.has(saved_account.replace(".txt", "-2.txt"))
}

test "a folder that has been cleared away is made again" {
  expect watch_into_folder(() => {
    io.remove_tree("accounts") catch e { panic("the fake disk failed: {e}") }
    expect not Fs.is_folder("accounts")
  }) == 0

  expect io.list_names("accounts").size == 1 and Fs.files.has(saved_account)
}

test "an account that can't be saved is still printed" {
  expect watch_into_folder(() => Fs.free_bytes = 0) == 3
  expect causes() == own_exit and logged("can't save the account of kds (pid 40)") == 1
}

test "an account that can't be printed is still saved" {
  expect watch_into_folder(() => Streams.write.answer_next(:failed(:closed))) == 0
  expect Fs.files.has(saved_account) and output() == ""
  expect logged(`can't print the account of kds (pid 40): "standard output": it's closed`) == 1
}

test "with a folder, a stalled reader is waited for once, and for 2 seconds" {
  for pid in [40, 41] { start(FakeProcess { pid }) }
  Streams.stalled = [:output]
  expect watch("40 41 --out accounts", () => {
    for pid in [40, 41] { end(pid, 0) }
  }) == 0

  prints = Streams.write.calls.filter(call => call.args.stream == :output)
  expect prints.map(call => call.args.longest) == [2s] and folder_contents().size == 2
}

test "only the first message waits long for a stalled reader, and they come again when it reads" {
  for pid in 40..80 { start(FakeProcess { pid }) }
  Streams.stalled = [:error]
  expect watch("--name kds --out accounts", () => {
    pass(3s)
    for pid in 40..80 { end(pid, sigterm) }
    pass(3s)
    Streams.stalled = []
    start(FakeProcess { pid: 90 })
    pass(1s)
    stop()
  }) == 0

  expect folder_contents().size == 40 and Streams.messages == ["watching kds (pid 90)"]
}

test "the watcher gives up if its accounts have nowhere to go" {
  Stdout.write_unbuffered.answer_next(:failed(:closed))
  start(FakeProcess { pid: 40 })
  expect watch("--name kds", () => end(40, 0)) == 3 and logged("can't print the account") == 1
}

test "a folder that can't be made is an error at the start" {
  Fs.files["accounts"] = []
  expect watch_into_folder(() => {}) == 1 and logged("watching") == 0
}

// The names and the contents of all that's in the accounts' folder.
fn folder_contents() -> List<(Text, List<u8>)> { folder_in(Fs.files) }

fn folder_in(files: Map<Text, List<u8>>) -> List<(Text, List<u8>)> {
  files.filter_map((path, bytes) => (try path.strip_prefix("accounts/"), bytes))
}

table FolderFault | reason: Str {
  not_writable    | "access is denied"
  disk_full       | "the disk is full"
  no_size         | "it's too large"
}

test "a folder that wouldn't keep an account is refused at the start, and left as it was" {
  Fs.files["accounts/earlier.txt"] = copy "earlier".bytes
  contents = folder_contents()
  show_machine()
  start(FakeProcess { pid: 40 })

  fault = each(FolderFault.all)
  match fault {
    :not_writable => file_details.chmod("accounts", 0o555)
    :disk_full => Fs.free_bytes = 0
    :no_size => Fs.max_file_size = 0
  }

  Env.arguments = each("40", "--name=kds").words().map(word => "{word}") + ["--out", "accounts"]
  Signals.after(5s, :term)
  expect main() == 1 and Exits.follow never called and folder_contents() == contents
  expect Streams.messages == ["vanished: can't save accounts in \"accounts\": {fault.reason}"]
}

test "trying the folder leaves it as it was, wherever the disk fails" {
  Fs.files["accounts/earlier.txt"] = copy "earlier".bytes
  contents = folder_contents()
  Fs.failing_changes = [each(0..12)]
  _ = Outbox.open("accounts") catch _ {}
  expect folder_contents() == contents
}

test "a session leader that was gone before the watch isn't blamed" {
  start(FakeProcess { pid: 40, session: 30 })
  expect watch("40", () => end(40, sighup)) == 0
  expect causes() == unknown and output().contains("pid 30, had ended before we could follow it")
}

test "a parent that can't be followed isn't blamed" {
  start(FakeProcess { pid: 30, name: "launcher" })
  start(FakeProcess { pid: 40 })
  expect watch("40", () => {
    Exits.is_out_of_descriptors = true
    show(FakeProcess { pid: 40, parent: 30 })
    pass(1s)
    for pid in [30, 40] { end(pid, sigterm) }
  }) == 0

  expect causes() == unknown
}

test "a terminal that was lost long before isn't blamed" {
  watch_in_session(false, () => {
    close_terminal()
    end(30, sighup)
    show(FakeProcess { pid: 40, session: 30 })
    pass(20s)
    end(40, each(sighup, none))
  })

  expect causes() == unknown and output().contains("lived on after losing its terminal, pts/3")
}

test "a terminal that closed while it couldn't be read doesn't explain a later SIGHUP" {
  watch_in_session(false, () => {
    hide(40)
    close_terminal()
    pass(each(10s, 1m))
    end(40, sighup)
  })

  expect causes() == unknown
    and output().contains("pts/3, closed at some time after its last sample")
}

test "a record that stopped long before doesn't show that it was still in the session" {
  watch_in_session(false, () => {
    hide(40)
    pass(1m)
    for pid in [30, 40] { end(pid, none) }
  })

  expect causes() == unknown and output().contains("Lost session: possible")
}

test "a kill isn't blamed if the machine's count can't be read" {
  start(FakeProcess { pid: 40, memory: 900 * mib })
  expect watch("40", () => {
    Fs.denied = ["/proc/vmstat"]
    end(40, sigkill)
  }) == 0

  expect causes() == unknown and output().contains("count of kills couldn't be read")
}

test "a status that appears while the watcher is held up still outranks the evidence" {
  watch_with_parent(() => {
    orphan_for(0s)
    end(40, none)
    pass(150ms)
    Exits.stall = 5s
    pass(150ms)
    for _, edit pidfd in Exits.pidfds {
      if pidfd.pid == 40 { pidfd.wait_status = 11 }
    }
  })

  expect causes() == "it crashed, as its exit status shows."
}

test "a death isn't judged until the watcher has caught up with its rivals" {
  for pid in [40, 41] { start(FakeProcess { pid, memory: 400 * mib }) }
  expect watch("40 41", () => {
    show_machine(1)
    end(40, sigkill)
    pass(150ms)
    Exits.stall = 5s
    pass(150ms)
    end(41, sigkill)
  }) == 0

  expect causes() == "{unknown} | {unknown}"
}

test "a death just before a wait fails still gets its account" {
  for pid in [40, 41] { start(FakeProcess { pid }) }
  expect watch("40 41", () => {
    end(40, 0)
    pass(300ms)
    Exits.wait.answer_next(:malformed)
  }) == 1

  expect causes() == own_exit
}

test "a wait that fails is an error, and not a death" {
  start(FakeProcess { pid: 40 })
  Exits.wait.answer_next(:malformed)
  expect watch("40", () => {}) == 1 and output() == "" and logged("broke off") == 1
}

// These tests are of --resume.

const resuming = "--name kds --out accounts --resume"
const watch_file = "accounts/.watch"

fn folder_names() -> List<Text> { folder_contents().map(((name, _)) => name).sorted() }

// Lets that time pass, and returns the times in it at which the hidden file changed.
fn saves_during(time: Duration) -> List<Duration> {
  var saved = copy Fs.files[watch_file], times = List<Duration>()
  started = Clock.monotonic()
  while Clock.monotonic() - started < time {
    pass(10ms)
    if Fs.files[watch_file] != saved {
      saved = Fs.files[watch_file]
      times.push(Clock.monotonic() - started)
    }
  }

  times
}

test "samples alone are saved every 2 to 5 seconds, and the file stops growing" {
  start(FakeProcess { pid: 40 })
  expect watch("{resuming} --every 100ms --keep 5", () => {
    pass(5s)
    size = Fs.files[watch_file].size
    times = saves_during(20s)
    expect times.size >= 4 and Fs.files[watch_file].size <= size + 8
    for at in 1..times.size { expect 2s <= times[at] - times[at - 1] <= 4s }
    stop()
  }) == 0

  expect folder_names() == [".watch"]
}

test "a new process, a death and a late status are saved at once, and nothing if all is quiet" {
  expect watch(resuming, () => {
    start(FakeProcess { pid: 40 })
    while logged("watching") == 0 { pass(1ms) }
    expect Fs.files[watch_file].contains("kds")

    end(40, none)
    expect saves_during(200ms).size == 1
    for _, edit pidfd in Exits.pidfds {
      if pidfd.pid == 40 { pidfd.wait_status = 11 }
    }

    expect saves_during(200ms).size == 1
    pass(5s)
    expect saves_during(10s).is_empty()
    stop()
  }) == 0
}

test "a failure to save the watch is reported once, and the watcher goes on and keeps trying" {
  start(FakeProcess { pid: 40 })
  expect watch(resuming, () => {
    Fs.denied = [watch_file]
    start(FakeProcess { pid: 41, name: "kds" })
    expect saves_during(10s).is_empty() and logged("watching kds (pid 41)") == 1
    Fs.denied = []
    expect saves_during(2500ms).size > 0
    stop()
  }) == 0

  expect logged("can't save the watch") == 1
}

test "a second watcher is refused, even once the folder has been cleared away and made again" {
  start(FakeProcess { pid: 40 })
  expect watch(resuming, () => {
    if each(false, true) {
      io.remove_tree("accounts") catch e { panic("the fake disk failed: {e}") }
      pass(3s)
    }

    with Signals = FakeSignals.new() { expect main() == 1 }
    expect logged("vanished: another watcher is resuming in accounts") == 1
    end(40, 0)
    pass(2s)
    stop()
  }) == 0

  expect causes() == own_exit and logged("watching") == 1
}

test "the watcher won't resume if it couldn't tell that the machine had restarted" {
  boot()
  Fs.denied = [each("/proc/sys/kernel/random/boot_id", "/proc/stat", "/proc/uptime")]
  expect watch(resuming, stop) == 1 and logged("can't tell when the machine booted") == 1
}

// A test can't really cut the watcher off, so it stops it, and then puts back what the folder had.
fn put_folder_back(contents: [(Text, List<u8>)]) {
  Fs.files.retain((path, _) => not path.starts_with("accounts/"))
  for (name, bytes) in contents { Fs.files["accounts/{name}"] = bytes }
}

// Runs the watcher beside a story, and cuts it off at the end of that, as a SIGKILL would.
fn cut_off_after(story: fn()) {
  var left = folder_contents()
  _ = watch(resuming, () => {
    story()
    left = folder_contents()
    stop()
  })

  put_folder_back(left)
  Streams.output = ""
}

// Watches these displays for 7 seconds, and is cut off once the story is over.
fn watch_until_cut_off(displays: [FakeProcess], story: fn()) {
  for display in displays { start(display) }
  cut_off_after(() => {
    pass(7s)
    story()
  })

  Streams.messages = []
}

fn restart_machine(booted_in: Duration = 0s) {
  for pid in Exits.running.keys() { end(pid, none) }
  Exits.ended = []
  boot("boot {Random.below(1 << 60)}", Clock.now() + booted_in)
}

// The saved accounts, in the order of their names.
fn saved_accounts() -> List<Text> {
  folder_contents().sorted().filter_map(((name, contents)) => {
    if name.starts_with(".") { none } else { contents.utf8_lossy() }
  })
}

fn expect_one_account(phrases: [Str]) -> Text {
  accounts = saved_accounts()
  expect accounts.size == 1
  for phrase in phrases { expect accounts[0].contains(phrase) }
  accounts[0]
}

// The age of each sample that an account shows, in seconds.
fn sample_ages(account: Str) -> List<F64> {
  account.lines().filter_map(line => line.trim().cut(' ').0.to_float())
}

const power_cut = "Cause: probably a power cut or a restart of the machine.\n"

test "a display that's still running is taken up, and its record goes on" {
  watch_until_cut_off([FakeProcess { pid: 40 }], () => {})
  pass(10s)
  arguments = each(resuming, "--name other --out accounts --resume", "40 --out accounts --resume")
  expect watch(arguments, () => {
    expect Streams.messages == ["still watching kds (pid 40)"] and saved_accounts().is_empty()
    pass(1s)
    end(40, sigterm)
    pass(2s)
    stop()
  }) == 0

  account = expect_one_account(["vanished at", "Exit status: killed by SIGTERM"])
  expect not account.contains("Machine restart") and 18.0 < sample_ages(account)[0] < 21.0
}

test "a death that was seen gets its account at the next start, and only then" {
  watch_until_cut_off([FakeProcess { pid: 40 }], () => {
    end(40, 11)
    pass(500ms)
  })

  expect saved_accounts().is_empty()
  if each(false, true) { restart_machine() }
  for _ in 0..2 {
    expect watch(resuming, stop) == 0
    account = expect_one_account([
      "vanished at 2027-03-01T09:00:07Z\n",
      "Exit status: killed by SIGSEGV",
      "Cause: it crashed, as its exit status shows.",
    ])
    expect output() == "{account}\n" and not account.contains("Machine restart")
    expect not Fs.files[watch_file].contains("kds")
  }
}

test "a kill that's counted while the watcher is down is only a hint" {
  watch_until_cut_off([FakeProcess { pid: 40 }], () => {
    show(FakeProcess { pid: 40, memory: 120 * mib })
    pass(3s)
  })

  show_machine(1)
  end(40, sigkill)
  pass(1m)
  expect watch(resuming, stop) == 0
  account = expect_one_account([
    "kds (pid 40) vanished between 2027-03-01T09:00:10Z and 2027-03-01T09:01:11Z, while the",
    "Exit status: not captured",
    "Cause: unknown.",
    "Out-of-memory kill: possible\n  for: the machine counted a kill meanwhile",
    "its parent, init (pid 1), outlived it",
    "Machine restart: unlikely",
  ])
  expect folder_names() == [".watch", "2027-03-01T090010Z-pid40.txt"]
  expect sample_ages(account).last() == 0.0
}

test "no process survives a restart, and its kills and relatives aren't compared" {
  watch_until_cut_off([FakeProcess { pid: 40 }], () => {})
  restart_machine()
  show_machine(1)
  start(FakeProcess { pid: 40 })
  expect watch(resuming, stop) == 0 and Streams.messages == ["watching kds (pid 40)"]
  _ = expect_one_account([
    "Machine restart: well supported",
    power_cut,
    "count of kills began again",
    "its parent, init (pid 1), can't be traced",
  ])
}

test "after a stop in good order, a restart is the cause only if it came soon afterward" {
  start(FakeProcess { pid: 40 })
  expect watch(resuming, () => {
    pass(7s)
    stop()
  }) == 0

  delay = each(1m, 1h, -1h)
  restart_machine(booted_in: delay)
  expect watch(resuming, stop) == 0
  _ = expect_one_account(
    if delay == 1m {
      [power_cut, "Machine restart: well"]
    } else {
      ["Cause: unknown.", "Machine restart: possible"]
    }
  )
}

test "a display that can't be read at the start isn't taken for dead" {
  Exits.has_serials = each(true, false)
  watch_until_cut_off([FakeProcess { pid: 40 }], () => {})
  hide(40)
  expect watch(resuming, () => {
    pass(5s)
    expect saved_accounts().is_empty() and logged("can't be read") == 1
    show(FakeProcess { pid: 40 })
    pass(2s)
    end(40, sigterm)
    pass(2s)
    stop()
  }) == 0

  _ = expect_one_account(["vanished at", "Exit status: killed by SIGTERM"])
  expect logged("watching") == 1 and logged("still watching kds (pid 40)") == 1
}

test "damaged files are reported, and the watcher starts afresh" {
  watch_until_cut_off([FakeProcess { pid: 40 }], () => {})
  damage = each(0..4)
  edit saved = Fs.files[watch_file]
  match damage {
    0 => saved = copy "rubbish".bytes
    1 => saved.clear()
    2 => saved.truncate(saved.size - 1)
    else => saved = saved.replace("kds", "kdt")
  }

  expect watch(resuming, stop) == 0 and saved_accounts().is_empty()
  expect logged("damaged") == 1 and Streams.messages[1..] == ["watching kds (pid 40)"]
}

// Runs the watcher beside a story, and cuts it off after it has made this many changes to the disk.
// Returns false if it didn't make so many.
fn cut_off_at_change(changes: Int, is_power_cut: Bool, story: fn()) -> Bool {
  Fs.snapshot_at = changes
  _ = watch(resuming, () => {
    story()
    stop()
  })

  was_cut_off = Fs.has_snapshot()
  var disk = Fs.at_snapshot()
  if is_power_cut { disk.restart(changes % 3) }
  put_folder_back(folder_in(disk.files))
  was_cut_off
}

fn expect_an_account_each(pids: [Int]) {
  accounts = saved_accounts()
  expect accounts.map(account => "{account.cut(')').0})").sorted()
    == pids.map(pid => "kds (pid {pid})")
  expect accounts.all(account => sample_ages(account).size > 0 and account.ends_with("\n"))
  expect folder_names().filter(name => name.starts_with(".") and not name.contains("trial"))
    == [".watch"]
}

test "wherever the watcher is cut off, each death has one account, and a kill proves one" {
  set_time_limit(120s)
  (changes, is_power_cut) = (each(0..=90), each(false, true))
  watch_until_cut_off([40, 41, 42, 43].map(pid => FakeProcess { pid, memory: 400 * mib }), () => {})

  // One dies unseen, one as a kill is counted, and one that can't be read dies just afterward.
  end(40, sigterm)
  was_cut_off = cut_off_at_change(changes, is_power_cut, () => {
    Fs.denied = ["/proc/41/stat", "/proc/42/stat"]
    Fs.files["/proc/vmstat"] = copy "oom_kill 1\n".bytes
    Exits.end(41, sigkill)
    pass(1500ms)
    Exits.end(42, sigkill)
  })

  expect changes < 90 or not was_cut_off
  expect watch(resuming, stop) == 0
  expect_an_account_each([40, 41, 42])
  expect saved_accounts().count(account => account.contains(oom)) <= 1
}

test "wherever the first start after a power cut is cut off, a pid that came again is kept apart" {
  set_time_limit(120s)
  (changes, is_power_cut) = (each(0..=55), each(false, true))
  watch_until_cut_off([FakeProcess { pid: 40 }], () => {})
  restart_machine()
  start(FakeProcess { pid: 40 })
  was_cut_off = cut_off_at_change(changes, is_power_cut, () => {})
  expect changes < 55 or not was_cut_off

  expect watch(resuming, () => {
    end(40, 0)
    stop()
  }) == 0

  expect_an_account_each([40, 40])
  expect saved_accounts().count(account => account.contains(power_cut)) == 1
}

test "whichever change to the disk fails, the account is saved once" {
  failing = each(0..40)
  watch_until_cut_off([FakeProcess { pid: 40 }], () => {})
  expect watch(resuming, () => {
    end(40, 0)
    Fs.failing_changes = [failing]
    pass(5s)
    Fs.failing_changes = []
    stop()
  }) == 0

  expect_an_account_each([40])
  expect causes() == own_exit
}

test "an account is saved while the watch can't be, and the next run doesn't give another" {
  watch_until_cut_off([FakeProcess { pid: 40 }], () => {
    Fs.denied = [watch_file]
    end(40, 0)
    pass(5s)
    _ = expect_one_account([own_exit])
    expect logged("can't save") == 1
  })

  Fs.denied = []
  expect watch(resuming, stop) == 0
  expect_an_account_each([40])
}

test "an account that can't be saved is reported once, and kept for a later try or the next run" {
  (is_disk_full, is_mended) = (each(false, true), each(false, true))
  start(FakeProcess { pid: 40 })
  room = Fs.free_bytes
  expect watch(resuming, () => {
    end(40, 0)
    pass(500ms)
    if is_disk_full { Fs.free_bytes = 0 } else { Fs.denied = [saved_account] }
    pass(10s)
    expect saved_accounts().is_empty() and causes() == own_exit
    if is_mended {
      Fs.free_bytes = room
      Fs.denied = []
      pass(2500ms)
      expect_an_account_each([40])
    }

    stop()
  }) == if is_mended { 0 } else { 3 }

  expect logged("can't save the account of kds (pid 40)") == 1
  Fs.free_bytes = room
  Fs.denied = []
  expect watch(resuming, stop) == 0
  expect_an_account_each([40])
  _ = expect_one_account([own_exit])
}

test "a resuming watcher replaces no file, even one that appears under the name that it chose" {
  is_late = each(false, true)
  start(FakeProcess { pid: 40 })
  expect watch(resuming, () => {
    end(40, 0)
    if is_late {
      Fs.denied = [saved_account]
      pass(2s)
    }

    Fs.files[saved_account] = copy "earlier".bytes
    Fs.denied = []
    pass(5s)
    stop()
  }) == 0

  expect Fs.files[saved_account] == "earlier"
  expect folder_names()
    == [".watch", "2027-03-01T090000Z-pid40-2.txt", "2027-03-01T090000Z-pid40.txt"]
}

fn printed_pids() -> List<Text> {
  output().lines().filter_map(line => "{(try line.strip_prefix("kds (pid ")).cut(')').0}")
}

test "saved deaths are written oldest first, even if a pid isn't running" {
  watch_until_cut_off([40, 41, 42, 43, 44].map(pid => FakeProcess { pid }), () => {
    hide(43)
    pass(3s)
    end(42, 0)
    pass(100ms)
    end(41, 0)
    pass(100ms)
  })

  for pid in [40, 43] { end(pid, 0) }
  expect watch("40 --out accounts --resume", stop) == 0
  expect printed_pids() == ["43", "42", "41", "40"] and logged("can't find a running process") == 1

  // The one that's left is still saved, and the watcher wasn't cut off.
  restart_machine(booted_in: 1h)
  expect watch(resuming, stop) == 0 and saved_accounts().size == 5
  expect output().contains("Machine restart: possible")
}

// What a pid is at the start. One that's only saved isn't on the command line.
type PidState = running | dead | saved_running | saved_dead | only_saved_running | only_saved_dead

test "with --resume, all that's running is watched, whichever pids have died" {
  (states, has_name) = ([each(PidState.all), each(PidState.all), :dead], each(false, true))
  for at, state in states {
    if state is not :running | :dead { start(FakeProcess { pid: 40 + at }) }
  }

  cut_off_after(() => {})
  var arguments = "--out accounts --resume", running = List<Int>(), missing = List<Int>()
  for at, state in states {
    pid = 40 + at
    if state is not :only_saved_running | :only_saved_dead { arguments.add(" {pid}") }
    if state is :dead | :saved_dead { missing.push(pid) }
    if state is :running | :saved_running | :only_saved_running {
      start(FakeProcess { pid })
      running.push(pid)
    } else {
      end(pid, 0)
    }
  }

  if has_name { arguments.add(" --name kds") }
  exit_code = watch(arguments, () => {
    pass(1s)
    for pid in running { end(pid, 11) }
    stop()
  })

  expect exit_code == if has_name or not running.is_empty() { 0 } else { 1 }
  expect saved_accounts().count(account => account.contains("killed by SIGSEGV")) == running.size
  expect logged("can't find") == missing.size
  for pid in missing {
    expect logged("vanished: can't find a running process with pid {pid}") == 1
  }
}

test "without --resume, one dead pid is an error, whatever else there is to watch" {
  start(FakeProcess { pid: 41 })
  expect watch(each("40 41", "41 40", "40 --name kds", "41 40 --out accounts"), () => {}) == 1
  expect logged("vanished: can't find a running process with pid 40") == 1
}

test "with --resume, a pid that's running and can't be watched is still an error" {
  for pid in [40, 41] { start(FakeProcess { pid }) }
  Fs.denied = ["/proc/40/limits"]
  expect watch("41 39 40 --out accounts --resume", stop) == 1
  expect logged("vanished: can't watch pid 40") == 1 and logged("process with pid 39") == 1
}

test "a watcher that resumed after a stop, and was then killed, was cut off" {
  start(FakeProcess { pid: 40 })
  expect watch(resuming, stop) == 0
  hide(40)
  Exits.has_serials = each(true, false)
  cut_off_after(() => {})
  restart_machine(booted_in: 1h)
  expect watch(resuming, stop) == 0
  _ = expect_one_account([power_cut])
}

test "a change of the clock isn't a restart, and doesn't age the record"
    with Clock = FakeClock.new() {
  watch_until_cut_off([FakeProcess { pid: 40 }, FakeProcess { pid: 41 }], () => {})
  change = each(-5h, 5h)
  Clock.jump_after(0s, change)
  show_boot("first", Moment.epoch() + change)
  end(40, sigkill)
  expect watch(resuming, () => {
    end(41, sigterm)
    stop()
  }) == 0 and logged("still watching kds (pid 41)") == 1

  expect output().contains("Machine restart: unlikely")
  expect sample_ages(output()).all(age => 0.0 <= age < 9.0)
}

test "another process with its pid isn't it, whether or not that can be read" {
  Exits.has_serials = each(true, false)
  watch_until_cut_off([FakeProcess { pid: 40 }], () => {})
  end(40, 0)
  start(FakeProcess { pid: 40, name: "other", start_time: 900 })
  if each(false, true) { hide(40) }
  expect watch(resuming, () => {
    end(40, 11)
    pass(2s)
    stop()
  }) == 0

  _ = expect_one_account(["vanished between", "Exit status: not captured"])
  expect logged("watching") == 0
}

test "a saved process that can't be followed stays saved, and is taken up when it can be" {
  watch_until_cut_off([FakeProcess { pid: 40 }], () => {})
  Exits.is_out_of_descriptors = true
  expect watch(resuming, () => {
    pass(3s)
    stop()
  }) == 0

  expect watch("40 --out accounts --resume", () => {
    pass(3s)
    Exits.is_out_of_descriptors = false
    pass(1s)
    expect saved_accounts().is_empty()
    end(40, 0)
    stop()
  }) == 0

  refusal = "can't watch pid 40 yet: too many open files"
  expect Streams.messages == [refusal, refusal, "still watching kds (pid 40)"]
  _ = expect_one_account([own_exit])
}

test "an unseen death's status is captured if it's still a zombie" {
  watch_until_cut_off([FakeProcess { pid: 40 }], () => {})
  Exits.end(40, 11)
  show(FakeProcess { pid: 40, zombie_status: 11 })
  expect watch(resuming, stop) == 0
  _ = expect_one_account(["vanished between", "Cause: it crashed", "Machine restart: unlikely"])
}

fn watch_with_launcher_until_cut_off(story: fn()) {
  displays = [FakeProcess { pid: 30, name: "launcher" }, FakeProcess { pid: 40, parent: 30 }]
  watch_until_cut_off(displays, story)
}

test "a death that was seen is judged from what was saved, and from nothing later" {
  (is_parent_first, cause) = each((true, "probably its dying parent."), (false, unknown))
  watch_with_launcher_until_cut_off(() => {
    if is_parent_first { end(30, 0) }
    pass(300ms)
    end(40, sigkill)
    pass(300ms)
  })

  end(30, 0)
  show_machine(1)
  expect watch(resuming, stop) == 0 and causes() == cause
  expect output().contains("counted no kill")
  expect output().contains("launcher (pid 30), outlived it") != is_parent_first
}

test "a parent that was seen with threads is remembered as such" {
  has_ended = each(false, true)
  watch_with_launcher_until_cut_off(() => {
    for threads in [5, 1] {
      show(FakeProcess { pid: 30, name: "launcher", threads })
      pass(3s)
    }

    if has_ended {
      end(40, sigterm)
      end(30, sigkill)
      pass(300ms)
    }
  })

  expect watch(resuming, () => {
    end(40, sigterm)
    end(30, sigkill)
    stop()
  }) == 0

  _ = expect_one_account(["Dying parent: possible", perhaps_first])
}

test "a parent is blamed after a break only if its end was seen" {
  ending = each("before", "during", "after")
  watch_with_launcher_until_cut_off(() => {
    if ending == "before" { orphan_for(200ms) }
  })

  if ending == "during" { orphan_for(0s) }
  expect watch(resuming, () => {
    if ending == "after" { orphan_for(200ms) }
    end(40, sigterm)
    stop()
  }) == 0

  expect causes() == if ending == "during" { unknown } else { "probably its dying parent." }
  expect output().contains("Dying parent: possible") == (ending == "during")
}

test "a parent and a terminal that are gone are hints for an unseen death" {
  Fs.files[pty] = []
  shell = FakeProcess { pid: 30, name: "bash", session: 30, pty: 3 }
  watch_until_cut_off([shell, FakeProcess { pid: 40, parent: 30, session: 30, pty: 3 }], () => {})
  close_terminal()
  for pid in [30, 40] { end(pid, sighup) }
  expect watch(resuming, stop) == 0 and causes() == unknown and Exits.pidfds.is_empty()
  _ = expect_one_account([
    "Lost session: possible\n  for: its terminal, pts/3, closed",
    "Dying parent: possible\n  for: its parent, bash (pid 30), ended while the watcher wasn't",
  ])
}

test "a leak explains a later death only if the watcher saw it" {
  is_seen = each(true, false)
  watch_until_cut_off([FakeProcess { pid: 40 }], () => {
    if is_seen { show(FakeProcess { pid: 40, descriptors: 100 }) }
    pass(3s)
  })

  show(FakeProcess { pid: 40, descriptors: 100 })
  cut_off_after(() => {
    pass(2s)
    end(40, none)
    pass(300ms)
  })

  expect watch(resuming, stop) == 0
  expect causes() == if is_seen { "probably its descriptor limit." } else { unknown }
}

test "a kill during a break doesn't explain the death of a display that's then seen to end" {
  display = FakeProcess { pid: 40, memory: 900 * mib }
  watch_until_cut_off([display], () => {})
  show_machine(1)
  if each(false, true) { start_dying(display) } else { hide(40) }
  expect watch(resuming, () => {
    end(40, sigkill)
    stop()
  }) == 0

  _ = expect_one_account(["vanished at", "Cause: unknown.", "Out-of-memory kill: possible"])
}

test "a kill that one run has used, or found contested, proves nothing in the next" {
  (memory, expected) = each((700 * mib, 1), (300 * mib, 0))
  displays = [FakeProcess { pid: 40, memory }, FakeProcess { pid: 41, memory: 300 * mib }]
  watch_until_cut_off(displays, () => {
    show_machine(1)
    start_dying(displays[1])
    end(40, sigkill)
    pass(2s)
    end(41, sigkill)
    pass(300ms)
  })

  expect saved_accounts().size == 1
  if each(false, true) { restart_machine() }
  expect watch(resuming, stop) == 0 and saved_accounts().size == 2
  expect saved_accounts().count(account => account.contains(oom)) == expected
}

test "a saved death still gives way to a rival that was dying when it was saved" {
  victim = FakeProcess { pid: 41, memory: 700 * mib }
  watch_until_cut_off([FakeProcess { pid: 40, memory: 200 * mib }, victim], () => {
    show_machine(1)
    start_dying(victim)
    end(40, sigkill)
    pass(100ms)
  })

  end(41, sigkill)
  expect watch(resuming, stop) == 0 and causes() == "{unknown} | {unknown}"
}

test "kills are numbered afresh after a restart" {
  boot()
  for round in 0..2 {
    if round == 1 { restart_machine() }
    start(FakeProcess { pid: 39 })
    cut_off_after(() => {
      for kill in 1..=4 {
        start(FakeProcess { pid: 40, start_time: kill, memory: 400 * mib })
        pass(1s)
        show_machine(kill)
        end(40, sigkill)
        pass(2s)
      }
    })
  }

  expect saved_accounts().count(account => account.contains(oom)) == 8
}

test "a kill that was used before a restart doesn't stand for the new boot's" {
  displays = [FakeProcess { pid: 40, memory: 700 * mib }, FakeProcess { pid: 41 }]
  watch_until_cut_off(displays, () => {
    start_dying(displays[1])
    show_machine(1)
    end(40, sigkill)
    pass(2s)
  })

  restart_machine()
  start(displays[0])
  expect watch(resuming, () => {
    show_machine(1)
    end(40, sigkill)
    stop()
  }) == 0

  expect saved_accounts().count(account => account.contains(oom)) == 2
}

test "a verdict keeps its kill, and claims no other, though the watch wasn't saved after it" {
  kills = each(1, 2)
  displays = [
    FakeProcess { pid: 40, memory: 600 * mib },
    FakeProcess { pid: 41, memory: 300 * mib },
  ]
  watch_until_cut_off(displays, () => {
    show_machine(kills)
    start_dying(displays[1])
    end(40, sigkill)
    pass(700ms)
    end(41, sigkill)
    pass(100ms)
    Fs.denied = [watch_file]
    pass(600ms)
  })

  _ = expect_one_account([oom])
  Fs.denied = []
  expect watch(resuming, stop) == 0
  expect_an_account_each([40, 41])
  expect saved_accounts().count(account => account.contains(oom)) == kills
}

test "damage is mended at once, even if there's nothing to watch" {
  Fs.files[each(watch_file, "accounts/.judged")] = copy "rubbish".bytes
  for _ in 0..2 {
    cut_off_after(() => {})
  }

  expect logged("damaged") == 1 and folder_names() == [".watch"]
}

// These tests are of a start script, whose display isn't watched unless a test says so.

fn script(pid: Int = 40) -> FakeProcess { FakeProcess { pid, memory: mib } }

const command_killed = 137 << 8
const sigkill_line = "Exit status: exited with code 137, which is how a shell reports SIGKILL\n"
const led_by_kill = "What may have led to that: an out-of-memory kill.\n"

// What each account so far makes of an out-of-memory kill.
fn kill_standings() -> Text {
  standings = output().lines().filter_map(line => line.strip_prefix("Out-of-memory kill: "))
  standings.join(" | ")
}

// Watches a script for 4 seconds, on a machine that has had kills before, and then tells the story.
fn watch_script(story: fn(), options: Str = "") {
  start(script())
  expect watch("40 {options}", () => {
    show_machine(7)
    pass(4s)
    story()
  }) == 0
}

test "a script whose display crashes as a kill is counted" {
  watch_script(() => {
    show_machine(8)
    end(40, 139 << 8)
  })

  expect causes() == own_exit and kill_standings() == "ruled out by the exit status"
  expect not output().contains("What may have led")
}

test "a script whose display is killed as a kill is counted, even if it tidies up" {
  watch_script(() => {
    if each(false, true) { hide(40) }
    show_machine(8)
    pass(each(0s, 1500ms, 2400ms))
    end(40, command_killed)
  })

  expect causes() == own_exit and kill_standings() == "well supported"
  expect output().contains(sigkill_line) and output().contains(led_by_kill)
  expect not output().contains("it held")
}

test "a script whose display is killed with no kill counted, or 6 seconds after one" {
  watch_script(() => {
    if each(false, true) {
      show_machine(8)
      pass(6s)
    }

    end(40, command_killed)
  })

  expect causes() == own_exit and kill_standings() == "unlikely" and output().contains(sigkill_line)
  expect output().contains("Processor limit: ruled out by the exit status")
  expect not output().contains("What may have led")
}

test "an old kill is known to be old, even if the script's record doesn't show it" {
  (options, is_hidden) = each(("--keep 2", false), ("", true), ("--every 20s", true))
  (age, standing) = each((2s, "possible"), (6s, "unlikely"))
  watch_script(() => {
    if is_hidden { hide(40) }
    pass(4s)
    show_machine(8)
    pass(age)
    end(40, command_killed)
  }, options)

  expect kill_standings() == standing
}

test "kills from long before a script started aren't a hint, however soon it ends" {
  expect watch("--name kds", () => {
    show_machine(7)
    pass(4s)
    start(script())
    pass(1s)
    end(40, command_killed)
    stop()
  }) == 0

  expect kill_standings() == "unlikely"
}

test "a display that's watched too keeps its kill, whenever its script ends" {
  display = FakeProcess { pid: 41, memory: 300 * mib }
  (is_script_first, gap) = (each(false, true), each(0s, 2s))
  start(display)
  watch_script(() => {
    show_machine(7, 5 * mib)
    pass(1s)
    show_machine(8, 5 * mib)
    start_dying(display)
    if is_script_first {
      end(40, command_killed)
      pass(gap)
    }

    end(41, each(sigkill, none))
    if not is_script_first {
      pass(gap)
      end(40, command_killed)
    }
  }, "41")

  expect kill_standings()
    == if is_script_first { "possible | well supported" } else { "well supported | possible" }
  expect output().contains(oom) and not output().contains(led_by_kill)
}

test "two scripts need two kills, however large one of them is" {
  (kills, gap) = (each(1, 2), each(0s, 700ms))
  start(FakeProcess { pid: 41, memory: 900 * mib })
  watch_script(() => {
    show_machine(8)
    end(40, command_killed)
    pass(gap)
    show_machine(7 + kills)
    end(41, command_killed)
  }, "41")

  standing = if kills == 1 { "possible" } else { "well supported" }
  expect kill_standings() == "{standing} | {standing}"
}

test "a kill that comes after a script's end, while the watcher is stalled, didn't lead to it" {
  watch_script(() => {
    Exits.stall = 2s
    pass(200ms)
    end(40, command_killed)
    pass(1s)
    show_machine(8)
  })

  expect kill_standings() == "possible" and not output().contains("What may have led")
}

test "a kill that's counted while the watcher is down is only a hint for a script" {
  is_end_seen = each(false, true)
  watch_until_cut_off([script()], () => {})
  show_machine(1)
  if not is_end_seen {
    Exits.end(40, command_killed)
    show(FakeProcess { ..script(), zombie_status: command_killed })
  }

  expect watch(resuming, () => {
    end(40, command_killed)
    stop()
  }) == 0

  when = if is_end_seen { "vanished at" } else { "vanished between" }
  account = expect_one_account([when, sigkill_line, own_exit, "Out-of-memory kill: possible"])
  expect not account.contains("What may have led")
}

test "a kill that one run has used, or found contested, isn't a script's in the next" {
  (victims, expected) = each<(List<Int>, Int)>(([41], 1), ([41, 42], 0))
  displays = victims.map(pid => FakeProcess { pid, memory: 300 * mib })
  watch_until_cut_off([script()] + displays, () => {
    show_machine(1)
    for pid in victims { end(pid, sigkill) }
    pass(1300ms)
  })

  expect saved_accounts().count(account => account.contains(oom)) == expected
  expect watch(resuming, () => {
    end(40, command_killed)
    stop()
  }) == 0 and kill_standings() == "possible"

  expect output().contains("counted a kill in its last 3 seconds, but")
}

test "a kill that one run saw counted explains a script's exit in the next" {
  has_ended = each(false, true)
  watch_until_cut_off([script(), script(41)], () => {
    show_machine(1)
    pass(700ms)
    end(41, 0)  // Any death is saved at once, with the samples so far.
    if has_ended { end(40, command_killed) }
    pass(300ms)
  })

  expect watch(resuming, () => {
    end(40, command_killed)
    stop()
  }) == 0 and output().count(led_by_kill) == 1
}

// These tests hold the watcher up at each of its reads in turn.

// A process that a kill would explain, and how long before or after its death that can come.
table Victim | memory: Int | wait_status: Int | before: Duration | after: Duration {
  script     | mib         | command_killed   | 3s               | 1s
  display    | 900 * mib   | sigkill          | 30s              | 30s
}

fn blames_a_kill() -> Bool {
  expect output().count("vanished at") == 1
  kill_standings() == "well supported"
}

// Ends pid 40 at about the time of a stall, and tells the story once `delay` has passed.
fn stall_at_death(wait_status: Int, delay: Duration, story: fn()) {
  turn = each(0..=40)
  Stalls.plan(turn, delay + 2s)
  pass(600ms)
  end(40, wait_status)
  pass(delay)
  story()
  expect turn < 40 or not Stalls.has_begun
}

test "wherever the watcher stalls, a kill from too long after a death isn't blamed" {
  victim = each(Victim.all)
  start(FakeProcess { pid: 40, memory: victim.memory })
  expect watch("40", () => {
    stall_at_death(victim.wait_status, victim.after + 10ms, () => show_machine(1))
  }) == 0

  expect not blames_a_kill()
}

test "wherever the watcher stalls, a terminal that closes long after a SIGHUP isn't blamed" {
  watch_in_session(false, () => stall_at_death(sighup, 3010ms, close_terminal))
  expect causes() == unknown
}

test "wherever the watcher stalls for less than the time allowed, a victim keeps its kill" {
  victim = each(Victim.all)
  start(FakeProcess { pid: 40, memory: victim.memory })
  expect watch("40", () => {
    Stalls.plan(each(0..8), victim.after * 9 / 10)
    show_machine(1)
    end(40, victim.wait_status)
  }) == 0

  expect blames_a_kill()
}

fn wait_until(is_done: fn() -> Bool) {
  deadline = Clock.monotonic() + 2m
  while not is_done() {
    expect Clock.monotonic() < deadline
    pass(5ms)
  }
}

test "wherever the watcher stalls, a kill from too long before a death isn't blamed" {
  set_time_limit(120s)
  (victim, is_saved, turn) = (each(Victim.all), each(false, true), each(0..60))
  process = FakeProcess { pid: 40, memory: victim.memory }
  boot()
  start(process)
  if is_saved {
    cut_off_after(() => {})
  }

  Streams.messages = []
  Stalls.plan(turn, victim.before)
  _ = tasks.all(
    () => watch("40 --out accounts --resume", () => {}),
    () => {
      wait_until(() => Stalls.has_begun)
      show_machine(1)
      pass(victim.before + 10ms)
      wait_until(() => logged("watching") > 0)
      end(40, victim.wait_status)
    },
  )

  expect not blames_a_kill()
}

test "wherever either run stalls, a kill that the first one saw doesn't look recent to the next" {
  set_time_limit(120s)
  (is_in_first_run, turn) = (each(true, false), each(0..60))
  watch_until_cut_off([script()], () => {
    while saves_during(50ms).is_empty() {}
    pass(700ms)
    show_machine(1)
    if is_in_first_run {
      Stalls.plan(turn, 4s)
      wait_until(() => Stalls.has_begun)
      pass(4100ms)
    } else {
      pass(1600ms)
    }
  })

  if not is_in_first_run { Stalls.plan(turn, 4s) }
  expect watch(resuming, () => {
    wait_until(() => Stalls.has_begun)
    wait_until(() => logged("watching") > 0)
    end(40, command_killed)
    stop()
  }) == 0

  expect not blames_a_kill()
}

test "with --resume, whenever a process dies as the watch begins, the other is still watched" {
  for pid in [40, 41] { start(FakeProcess { pid }) }
  Stalls.plan(each(0..60), 1s)
  expect watch("40 41 --out accounts --resume", () => {
    wait_until(() => Stalls.has_begun)
    end(40, 0)
    pass(2s)
    end(41, 11)
    stop()
  }) == 0

  expect output().contains("killed by SIGSEGV")
}

test "wherever the watcher stalls, a parent with threads isn't said to have ended as a result" {
  start(FakeProcess { pid: 30, name: "launcher", threads: 5 })
  start(FakeProcess { pid: 40, parent: 30 })
  expect watch("40", () => {
    Stalls.plan(each(0..4), 2s)
    end(40, sigterm)
    pass(100ms)
    end(30, sigkill)
  }) == 0

  expect output().contains(perhaps_first)
}
