// Stands in for the kernel's pidfds.
import glue
import sim
import ./exits { Exits }

pub data Pidfd { pid: Int, serial: Int, has_ended: Bool = false, wait_status: Int? = none }

pub shared type FakeExits {
  pub running: Set<Int> = Set(),
  pub pidfds: Map<Int, Pidfd> = Map(),
  pub ready: List<Int> = [],
  pub is_out_of_descriptors: Bool = false,
  pub has_serials: Bool = true,
  pub ended: List<Int> = [],
  pub counted_times: Map<Int, Duration> = Map(),
  pub stall: Duration = 0s,  // how late the answer to the next wait arrives
}

// Ends a process. Without a status, it's like a kernel that's too old to keep one.
pub fn FakeExits.end(edit self, pid: Int, wait_status: Int?) {
  _ = @running.swap_remove(pid)
  @ended.push(pid)
  for id, edit pidfd in @pidfds {
    if pidfd.pid != pid or pidfd.has_ended { continue }
    pidfd = Pidfd { ..pidfd, has_ended: true, wait_status }
    @ready.push(id)
  }
}

pub FakeExits is Exits {
  fn follow(edit self, pid: Int) -> Int? fails glue.LibraryError {
    if @is_out_of_descriptors { fail glue.LibraryError { message: "too many open files" } }
    if not @running.has(pid) { return none }

    // As with real descriptors, the lowest free number is used again.
    var id = 3
    while @pidfds.has(id) { id += 1 }
    @pidfds[id] = Pidfd { pid, serial: pid * 1000 + @ended.count(other => other == pid) }
    id
  }

  fn wait(edit self, longest: Duration) -> Exits.wait {
    if @stall > 0s { Sim.delay(replace(edit @stall, 0s).ms()) }
    if @ready.is_empty() { Sim.delay(longest.clamp(1ms, 50ms).ms()) }
    :ok(replace(edit @ready, []))
  }

  fn wait_status(self, id: Int) -> Int? { @pidfds[id].wait_status }

  fn serial(self, id: Int) -> Int? {
    if @has_serials { @pidfds[id].serial } else { none }
  }

  fn forget(edit self, id: Int) {
    expect @pidfds.swap_remove(id) is not none
    @ready.retain(other => other != id)
  }

  fn counted_cpu(self, pid: Int) -> Duration? { @counted_times.get(pid) }
}
