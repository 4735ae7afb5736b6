// Deaths at a limit on processor time, descriptors or memory.
import ../exits { Exits }
import ../fake_proc { FakeProcess, hide, mib, show }
import ../main
import ./results { causes, output, own_exit, unknown }
import ./story {
  cut_off_after, end, pass, resuming, sigkill, start, start_dying, stop, watch, watch_until_cut_off,
}

with main

// Shows a process whose processor time the kernel has counted just as /proc has it.
fn show_working(process: FakeProcess) {
  show(process)
  Exits.counted_times[process.pid] = process.cpu
}

// Watches a process that's given by `at_step` for each tenth of a second, and ends after the last.
fn watch_changing(steps: Int, wait_status: Int?, at_step: fn(Int) -> FakeProcess) {
  start(at_step(0))
  show_working(at_step(0))
  expect watch("40", () => {
    for step in 1..=steps {
      show_working(at_step(step))
      pass(100ms)
    }

    end(40, wait_status)
  }) == 0
}

fn spin(cpu_limit: Str, steps: Int, wait_status: Int?) {
  watch_changing(steps, wait_status, step => FakeProcess { pid: 40, cpu: 100ms * step, cpu_limit })
}

test "a busy process that dies at its processor limit" {
  spin("3 3", 30, each(sigkill, none))
  expect causes() == "probably its processor limit."
}

test "a busy process that's killed short of its processor limit" {
  spin("3 3", 23, each(sigkill, none))
  expect causes() == unknown and output().contains("had no time to use the rest")
}

test "the soft processor limit doesn't explain a SIGKILL" {
  wait_status: Int? = each(sigkill, none)
  spin("3 60", 30, wait_status)
  expect causes() == if wait_status is none { "probably its processor limit." } else { unknown }
}

test "the soft processor limit doesn't explain the death of a process that blocks SIGXCPU" {
  watch_changing(30, none, step => FakeProcess {
    pid: 40,
    cpu: 100ms * step,
    cpu_limit: "3 60",
    blocks_sigxcpu: true,
  })

  expect causes() == unknown
}

test "an exit at the processor limit is still an exit" {
  spin("3 3", 30, 0)
  expect causes() == own_exit and output().contains("Processor limit: ruled out")
}

test "SIGXCPU outranks a record that shows no limit" {
  spin("unlimited unlimited", 5, 24)
  expect causes() == "it reached its processor limit, as its exit status shows."
  expect output().contains("Processor limit: confirmed by the exit status")
}

test "SIGPIPE and SIGXFSZ name their causes too" {
  (signal, cause) = each(
    (13, "it wrote to a pipe or a socket that had been closed"),
    (25, "it reached its limit on a file's size"),
  )
  start(FakeProcess { pid: 40 })
  expect watch("40", () => end(40, signal)) == 0
  expect causes() == "{cause}, as its exit status shows."
}

test "an idle process near its processor limit is weak evidence" {
  watch_changing(20, sigkill, _ => FakeProcess { pid: 40, cpu: 2990ms, cpu_limit: "3 3" })
  expect causes() == unknown and output().contains("Processor limit: possible")
}

test "a nearly idle process isn't on course to use the last second of a long limit" {
  watch_changing(21, each(sigkill, none), step => FakeProcess {
    pid: 40,
    cpu: 119030ms + 10ms * (step / 5),
    cpu_limit: "120 120",
  })

  expect causes() == unknown and output().contains("Processor limit: unlikely")
  expect output()
    .contains("had used 119.07 s of the 120 s allowed, and had no time to use the rest")
}

test "a busy process is blamed on a long processor limit only if it got there" {
  left = each(0s, 1s, 30s)
  watch_changing(30, sigkill, step => FakeProcess {
    pid: 40,
    cpu: 1h - 3s - left + 100ms * step,
    cpu_limit: "3600 3600",
  })

  expect causes() == if left == 0s { "probably its processor limit." } else { unknown }
}

type Percent = Int where 0 <= it <= 100
type Tenths = Int where 10 <= it <= 60

test "a processor limit is judged by the kernel's count, whatever /proc shows" (
  shown_load: Percent,
  counted_load: Percent,
  killed_after: Tenths,
) {
  start(FakeProcess { pid: 40, cpu_limit: "2 2" })
  Exits.counted_times[40] = 0s
  expect watch("40", () => {
    for step in 1..=killed_after {
      Exits.counted_times[40] += 1ms * counted_load
      show(FakeProcess { pid: 40, cpu: 1ms * shown_load * step, cpu_limit: "2 2" })
      pass(100ms)
      if Exits.counted_times[40] >= 2s { break }
    }

    end(40, sigkill)
  }) == 0

  counted = Exits.counted_times[40]
  if counted >= 2s { expect causes() == "probably its processor limit." }

  // It was over a second from its limit, at the pace that it was going.
  if counted + 10ms * counted_load < 1950ms { expect causes() == unknown }
}

type Pause = Int where 5 <= it <= 40

test "however old its last sample, a process that stops short of its limit isn't blamed on it" (
  tenths_left: Pause,
  idle_tenths: Pause,
) {
  (options, is_hidden) = each(("--every 5s", false), ("", true))
  has_stopped = each(false, true)
  start(FakeProcess { pid: 40, cpu_limit: "10 10" })
  Exits.counted_times[40] = 0s
  expect watch("40 {options}", () => {
    for step in 1..=if has_stopped { 100 - tenths_left } else { 100 } {
      Exits.counted_times[40] = 100ms * step
      if is_hidden and step == 92 { hide(40) }
      pass(100ms)
    }

    if has_stopped { pass(100ms * idle_tenths) }
    end(40, sigkill)
  }) == 0

  expect causes() == if has_stopped { unknown } else { "probably its processor limit." }
}

test "the time that it took to die doesn't count toward its processor limit" {
  start(FakeProcess { pid: 40, cpu_limit: "5 5" })
  expect watch("40", () => {
    for step in 1..=10 {
      show_working(FakeProcess { pid: 40, cpu: 100ms * step, cpu_limit: "5 5" })
      pass(100ms)
    }

    start_dying(FakeProcess { pid: 40 })
    pass(10s)
    end(40, sigkill)
  }) == 0

  expect causes() == unknown
}

fn leak_descriptors(wait_status: Int?) {
  watch_changing(24, wait_status, step => FakeProcess { pid: 40, descriptors: 4 + 4 * step })
}

test "a leak of descriptors explains a death that has no status" {
  leak_descriptors(none)
  expect causes() == "probably its descriptor limit."
}

test "a leak of descriptors can lead to an exit" {
  leak_descriptors(1 << 8)
  expect causes() == own_exit
    and output().contains("What may have led to that: its descriptor limit.")
}

test "a leak of descriptors and a dying parent can both lead to an exit" {
  display = FakeProcess { pid: 40, parent: 30, descriptor_limit: 40 }
  start(FakeProcess { pid: 30, name: "launcher" })
  start(display)
  expect watch("40", () => {
    show(FakeProcess { ..display, descriptors: 40 })
    pass(1s)
    end(30, sigkill)
    show(FakeProcess { ..display, descriptors: 40, parent: 1 })
    pass(1s)
    end(40, 1 << 8)
  }) == 0

  expect output().contains("What may have led to that: its descriptor limit and its dying parent.")
}

test "a leak of descriptors doesn't explain a SIGKILL" {
  leak_descriptors(sigkill)
  expect causes() == unknown
}

test "sitting at the descriptor limit is weak evidence" {
  watch_changing(20, none, _ => FakeProcess { pid: 40, descriptors: 100 })
  expect causes() == unknown and output().contains("Descriptor limit: possible")
}

test "growing up to the limit on address space" {
  address_space_limit = "{100 * mib}"
  watch_changing(24, none, step => FakeProcess {
    pid: 40,
    memory: 2 * mib * step,
    address_space_limit,
  })

  expect causes() == "probably its memory limit."
}

test "two limits at once leave the cause unknown" {
  watch_changing(30, none, step => FakeProcess {
    pid: 40,
    cpu: 100ms * step,
    cpu_limit: "3 3",
    descriptors: 10 + 3 * step,
  })

  expect causes()
    == "unknown. The evidence can't choose between its processor limit and its descriptor limit."
}

test "a record that stopped long before the death is weak evidence" {
  start(FakeProcess { pid: 40 })
  expect watch("40", () => {
    show(FakeProcess { pid: 40, descriptors: 100 })
    pass(500ms)
    hide(40)
    pass(1m)
    end(40, none)
  }) == 0

  expect causes() == unknown and output().contains("against: the last sample was 60.")
}

test "a small rise isn't forecast through all the time that it couldn't be read" {
  start(FakeProcess { pid: 40 })
  expect watch("40", () => {
    show(FakeProcess { pid: 40, descriptors: 7 })
    pass(450ms)
    hide(40)
    pass(25s)
    end(40, none)
  }) == 0

  expect causes() == unknown and output().contains("it had 7 descriptors open")
}

test "a leak explains a later death only if the watcher saw it" {
  is_seen = each(true, false)
  watch_until_cut_off([FakeProcess { pid: 40 }], () => {
    if is_seen { show(FakeProcess { pid: 40, descriptors: 100 }) }
    pass(3s)
  })

  show(FakeProcess { pid: 40, descriptors: 100 })
  cut_off_after(() => {
    pass(2s)
    end(40, none)
    pass(300ms)
  })

  expect watch(resuming, stop) == 0
  expect causes() == if is_seen { "probably its descriptor limit." } else { unknown }
}
