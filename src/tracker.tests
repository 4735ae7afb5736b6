import system { FakeDisk }
import tasks
import ./fake_exits { FakeExits }
import ./fake_proc { FakeProcess, hide, show }

with Fs, Disk, FileInfo, FileControl = FakeDisk.new(),
  Exits = FakeExits { running: Set.of([40, 41]) }

fn Tracker.follow_running(edit self, pid: Pid) -> FollowId {
  @follow(pid, 500) else panic("it's running")
}

test "ends are kept in the kernel's order, with their statuses" {
  var tracker = Tracker.new()
  (first, second) = (tracker.follow_running(40), tracker.follow_running(41))
  Exits.end(41, 9)
  Exits.end(40, none)
  tracker.wait(1s)
  expect tracker.end_of(second) is some(End { order: 0, status: some(:killed(9, false)), .. })
  expect tracker.end_of(first) is some(End { order: 1, status: none, .. })
}

test "a process that's missing from /proc hasn't ended" {
  var tracker = Tracker.new()
  show(FakeProcess { pid: 40 })
  id = tracker.follow_running(40)
  hide(40)
  tracker.wait(1s)
  expect tracker.end_of(id) is none
}

test "a zombie's status is captured, but not that of another process with its pid" {
  start_time = each(500, 900)
  var tracker = Tracker.new()
  id = tracker.follow_running(40)
  show(FakeProcess { pid: 40, start_time, zombie_status: 3 << 8 })
  Exits.end(40, none)
  tracker.wait(1s)
  expect tracker.end_of(id)?.status == if start_time == 500 { :exited(3) } else { none }
}

test "a status that appears a little later is captured" {
  var tracker = Tracker.new()
  id = tracker.follow_running(40)
  Exits.end(40, none)
  tracker.wait(1s)
  Exits.pidfds[Int(id)].wait_status = 15
  tracker.wait(1s)
  expect tracker.end_of(id)?.status == :killed(15, false)
}

test "an end that's noticed late says how early it may have been" {
  var tracker = Tracker.new()
  id = tracker.follow_running(40)
  Exits.end(40, 9)
  _ = tasks.sleep(1h)
  tracker.wait(1s)
  expect tracker.end_of(id) is some(end) and end.noticed - end.earliest >= 1h
}

test "an answer that arrives late doesn't vouch for the time in between" {
  var tracker = Tracker.new()
  id = tracker.follow_running(40)
  Exits.stall = 1h
  tracker.wait(1s)
  Exits.end(40, 9)
  tracker.wait(1s)
  expect tracker.end_of(id) is some(end) and end.noticed - end.earliest >= 59m
}

test "a status that appears while the watcher is held up is captured" {
  var tracker = Tracker.new()
  id = tracker.follow_running(40)
  Exits.end(40, none)
  tracker.wait(1s)
  Exits.pidfds[Int(id)].wait_status = 11
  _ = tasks.sleep(1h)
  tracker.wait(1s)
  expect tracker.end_of(id)?.status == :killed(11, false)
}
