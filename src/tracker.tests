import system { FakeDisk }
import tasks
import ./fake_exits { FakeExits }
import ./fake_proc { FakeProcess, hide, show }

with Fs, Disk, FileInfo, FileControl = FakeDisk.new(),
  Exits = FakeExits { running: Set.of([40, 41]) }

fn Tracker.follow_running(edit self, pid: Pid) -> FollowId {
  @follow(pid, 500) else panic("it's running")
}

test "ends are kept in the kernel's order, with their statuses" {
  var tracker = Tracker.new()
  (first, second) = (tracker.follow_running(40), tracker.follow_running(41))
  Exits.end(41, 9)
  Exits.end(40, none)
  tracker.wait(1s)
  expect tracker.end_of(second) is some(End { order: 0, status: some(:killed(9, false)), .. })
  expect tracker.end_of(first) is some(End { order: 1, status: none, .. })
}

test "a process that's missing from /proc hasn't ended" {
  var tracker = Tracker.new()
  show(FakeProcess { pid: 40 })
  id = tracker.follow_running(40)
  hide(40)
  tracker.wait(1s)
  expect tracker.end_of(id) is none
}

test "a zombie's status is captured, but not that of another process with its pid" {
  start_time = each(500, 900)
  var tracker = Tracker.new()
  id = tracker.follow_running(40)
  show(FakeProcess { pid: 40, start_time, zombie_status: 3 << 8 })
  Exits.end(40, none)
  tracker.wait(1s)
  expect tracker.end_of(id)?.status == if start_time == 500 { :exited(3) } else { none }
}

test "a status that appears a little later is captured" {
  var tracker = Tracker.new()
  id = tracker.follow_running(40)
  Exits.end(40, none)
  tracker.wait(1s)
  Exits.pidfds[Int(id)].wait_status = 15
  tracker.wait(1s)
  expect tracker.end_of(id)?.status == :killed(15, false)
}

test "an end that's noticed late says how early it may have been" {
  var tracker = Tracker.new()
  id = tracker.follow_running(40)
  Exits.end(40, 9)
  _ = tasks.sleep(1h)
  tracker.wait(1s)
  expect tracker.end_of(id) is some(end) and end.noticed - end.earliest >= 1h
}

test "an answer that arrives late doesn't vouch for the time in between" {
  var tracker = Tracker.new()
  id = tracker.follow_running(40)
  Exits.stall = 1h
  tracker.wait(1s)
  Exits.end(40, 9)
  tracker.wait(1s)
  expect tracker.end_of(id) is some(end) and end.noticed - end.earliest >= 59m
}

test "nor does it vouch for the rest of a wait that an end cut short" {
  var tracker = Tracker.new()
  (id, _) = (tracker.follow_running(40), tracker.follow_running(41))
  Exits.end(41, 9)
  Exits.stall = 1h
  started = Clock.monotonic()
  tracker.wait(1s)
  Exits.end(40, 9)
  tracker.wait(1s)
  expect tracker.end_of(id) is some(end) and end.earliest - started < 10ms
}

test "a status that appears while the watcher is held up is captured" {
  var tracker = Tracker.new()
  id = tracker.follow_running(40)
  Exits.end(40, none)
  tracker.wait(1s)
  Exits.pidfds[Int(id)].wait_status = 11
  _ = tasks.sleep(1h)
  tracker.wait(1s)
  expect tracker.end_of(id)?.status == :killed(11, false)
}

// Follows pid 40, and looks for it again with a new tracker once the story is over.
fn search_after(story: fn()) -> Search {
  show(FakeProcess { pid: 40 })
  var first = Tracker.new(), second = Tracker.new()
  id = first.follow_running(40)
  mark = first.mark_of(id)
  first.forget(id)

  story()
  search = second.find(mark, Clock.monotonic())
  if search is :running(again) { second.forget(again) }
  expect Exits.pidfds.is_empty()
  search
}

fn reuse_pid(start_time: Int) {
  Exits.end(40, 0)
  Exits.running.add(40)
  show(FakeProcess { pid: 40, start_time })
}

test "a process is found again, and another with its pid isn't taken for it" {
  Exits.has_serials = each(true, false)
  expect search_after(() => {}) is :running(_)
  expect search_after(() => reuse_pid(900)) is :gone(End { status: none, .. })
}

test "a serial tells two processes apart that can't be read, or that started in the same tick" {
  expect search_after(() => hide(40)) is :running(_)
  expect search_after(() => reuse_pid(500)) is :gone(_)
  expect search_after(() => {
    reuse_pid(900)
    hide(40)
  }) is :gone(_)
}

test "a process that can't be identified or followed isn't taken to be gone" {
  Exits.has_serials = false
  expect search_after(() => hide(40)) is :unsure(_)
  expect search_after(() => Exits.is_out_of_descriptors = true) is :unsure(_)
}

test "a process that's gone keeps its status for as long as it's a zombie" {
  (start_time, status) = each<(Int, Status?)>((500, :killed(11, false)), (900, none))
  expect search_after(() => {
    Exits.end(40, 11)
    show(FakeProcess { pid: 40, start_time, zombie_status: 11 })
  }) is :gone(end) and end.status == status
}
