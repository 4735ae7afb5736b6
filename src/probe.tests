import system { FakeDisk }
import ./fake_exits { FakeExits }
import ./fake_proc { FakeProcess, hide, mib, show, show_machine }

with Fs, Disk, FileInfo, FileControl = FakeDisk.new(), Exits = FakeExits {}

fn look_at_display() -> Look { look(Identity { pid: 40, start_time: 500 }, machine()) }

test "a sample has the process's figures and the machine's" {
  show_machine(oom_kills: 3)
  Fs.files["/dev/pts/2"] = []
  show(FakeProcess { pid: 40, parent: 30, pty: 2, cpu: 3s, cpu_limit: "5 6", oom_adjustment: -7 })
  Exits.counted_times[40] = 2s
  :alive(sample) = look_at_display() else panic("it's alive")
  expect sample.usage.memory == 20 * mib and sample.descriptors == 5 and sample.stat.cpu == 3s
  expect sample.stat.parent == 30 and sample.is_pty_listed and sample.oom_adjustment == -7
  expect sample.counted_cpu == 2s
  expect sample.limits == Limits { cpu_seconds: 5, hard_cpu_seconds: 6, descriptors: 100 }
  expect sample.machine.oom_kills == 3 and sample.machine.memory?.available == 600 * mib
}

test "a sample is still taken without the descriptors or the machine's figures" {
  show(FakeProcess { pid: 40 })
  _ = Fs.files.swap_remove("/proc/40/fd")
  :alive(sample) = look_at_display() else panic("it's alive")
  expect sample.descriptors is none
    and sample.machine is Machine { oom_kills: none, memory: none, .. }
}

test "a hidden, forbidden or garbled process is unreadable" {
  show(FakeProcess { pid: 40 })
  match each(0..3) {
    0 => hide(40)
    1 => Fs.denied = ["/proc/40/limits"]
    else => Fs.files["/proc/40/stat"] = []
  }

  expect look_at_display() is :unreadable(_)
}

test "a process that has taken over the pid isn't sampled" {
  show(FakeProcess { pid: 40, start_time: 900 })
  expect look_at_display() == :unreadable("another process has its pid")
}

test "a zombie isn't sampled, and nor is a process that's being killed" {
  show(
    each(
      FakeProcess { pid: 40, zombie_status: 9 },
      FakeProcess { pid: 40, has_sigkill_pending: true },
    )
  )
  expect look_at_display() == :leaving
}
