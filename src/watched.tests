import system { FakeDisk, FakeLog }
import tasks
import ./account
import ./exits { Exits }
import ./fake_exits { FakeExits }
import ./fake_proc { FakeProcess, show, show_machine }
import ./oom_ledger { Ledger }

with Fs, Disk, FileInfo, FileControl = FakeDisk.new(),
  Exits = FakeExits { running: Set.of([1, 30, 31, 40]) },
  Log = FakeLog.new()

fn start_watching(edit tracker: Tracker, process: FakeProcess) -> Watched {
  show_machine()
  show(process)
  Watched.start(edit tracker, process.pid, 120) catch _ { panic("it's running") }
}

fn Watched.see(edit self, edit tracker: Tracker, process: FakeProcess) {
  show(process)
  @sample(edit tracker, probe.machine())
}

fn hear(edit tracker: Tracker) {
  tracker.wait(1s) catch _ { panic("the fake doesn't fail") }
}

fn Watched.see_end(edit self, edit tracker: Tracker) -> Death {
  Exits.end(40, 9)
  hear(edit tracker)
  @note_end(tracker.end_of(@id) else panic("it has ended"), old_kills: 0)
  @death(tracker) else panic("it has ended")
}

test "a kill that comes between reading the machine and the process is still its own" {
  var tracker = Tracker.new()
  var process = start_watching(edit tracker, FakeProcess { pid: 40 })
  machine = probe.machine()
  show_machine(1)
  show(FakeProcess { pid: 40, has_sigkill_pending: true })
  process.sample(edit tracker, machine)
  expect process.see_end(edit tracker).kills_after() == 1
}

test "a kill or a closed terminal that follows the death isn't evidence" {
  Fs.files["/dev/pts/3"] = []
  var tracker = Tracker.new()
  var process = start_watching(edit tracker, FakeProcess { pid: 40, pty: 3 })
  death = process.see_end(edit tracker)
  show_machine(1)
  _ = Fs.files.swap_remove("/dev/pts/3")
  process.note_end(death.end, old_kills: 0)
  later = process.death(tracker) else panic("it has ended")
  expect later.kills_after() == 0 and not later.last_look.is_terminal_gone
}

test "a terminal that was never in our /dev/pts isn't taken to have closed" {
  var tracker = Tracker.new()
  var process = start_watching(edit tracker, FakeProcess { pid: 40, pty: 3 })
  expect not process.see_end(edit tracker).last_look.is_terminal_gone
}

test "an orphan's new parent is the one of interest only if it has ended too" {
  has_ended = each(false, true)
  var tracker = Tracker.new()
  var process = start_watching(edit tracker, FakeProcess { pid: 40, parent: 30 })
  Exits.end(30, 0)
  process.see(edit tracker, FakeProcess { pid: 40, parent: 31 })
  if has_ended { Exits.end(31, 0) }
  expect process.see_end(edit tracker).parent?.pid == if has_ended { 31 } else { 30 }
}

test "a parent that ends right after the sample that found it dying isn't blamed" {
  var tracker = Tracker.new()
  var process = start_watching(edit tracker, FakeProcess { pid: 40, parent: 30 })
  _ = tasks.sleep(1ms)
  process.see(edit tracker, FakeProcess { pid: 40, parent: 30, has_sigkill_pending: true })
  _ = tasks.sleep(100ms)
  Exits.end(30, 0)
  hear(edit tracker)
  var ledger = Ledger.new()
  held = inquest.hold(process.see_end(edit tracker), edit ledger, [])
  expect held.verdict == :unknown
  expect account.write(held).contains("ended when it may already have been dying")
}

test "relatives that come and go don't pile up" {
  var tracker = Tracker.new()
  var process = start_watching(edit tracker, FakeProcess { pid: 40 })
  for round in 0..20 {
    relative = 30 + round % 2
    process.see(edit tracker, FakeProcess { pid: 40, parent: relative, session: relative })
    expect Exits.pidfds.size == 4
  }

  process.release(edit tracker)
  expect Exits.pidfds.is_empty()
}
