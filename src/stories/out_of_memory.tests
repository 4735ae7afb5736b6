// Whether one display was the victim of an out-of-memory kill.
import ../fake_proc { FakeProcess, hide, mib, show, show_machine }
import ../main
import ./results { causes, expect_one_account, folder_names, oom, output, sample_ages, unknown }
import ./story {
  end, pass, resuming, sigkill, sigterm, start, start_dying, stop, watch, watch_until_cut_off,
}

with main

fn watch_oom_kill(process: FakeProcess, wait_status: Int?, available: Int = 600 * mib) {
  start(process)
  expect watch("40", () => {
    show_machine(7, available)
    pass(1s)
    show_machine(8, available)
    end(40, wait_status)
  }) == 0
}

test "a large process that gets SIGKILL as a kill is counted" {
  watch_oom_kill(FakeProcess { pid: 40, memory: 300 * mib }, sigkill)
  expect causes() == oom and output().contains("number 8 since boot")
}

test "a small process may only have died at the same time as a victim" {
  watch_oom_kill(FakeProcess { pid: 40 }, each(sigkill, none), available: 5 * mib)
  expect causes() == unknown and output().contains("Out-of-memory kill: possible")
}

test "without a status, size alone isn't enough" {
  available = each(600 * mib, 5 * mib)
  watch_oom_kill(FakeProcess { pid: 40, memory: 300 * mib }, none, available)
  expect causes() == if available == 5 * mib { oom } else { unknown }
}

test "any status but SIGKILL or code 137 outranks a counted kill" {
  watch_oom_kill(
    FakeProcess { pid: 40, memory: 900 * mib },
    each(0, 9 << 8, 139 << 8, 11, sigterm),
    5 * mib,
  )
  expect output().contains("Out-of-memory kill: ruled out") and causes() != oom
}

test "an exempt process isn't a victim" {
  watch_oom_kill(FakeProcess { pid: 40, memory: 900 * mib, oom_adjustment: -1000 }, sigkill)
  expect causes() == unknown and output().contains("it was exempt")
}

test "a process that swells until it's killed, as under a control group's limit" {
  start(FakeProcess { pid: 40 })
  expect watch("40", () => {
    show(FakeProcess { pid: 40, memory: 60 * mib })
    pass(1s)
    show_machine(1)
    end(40, sigkill)
  }) == 0

  expect causes() == oom
}

test "a kill that it survived doesn't explain a later death" {
  start(FakeProcess { pid: 40, memory: 900 * mib })
  expect watch("40", () => {
    show_machine(1)
    pass(1s)
    end(40, sigkill)
  }) == 0

  expect causes() == unknown and output().contains("counted no kill")
}

test "a kill isn't blamed if the machine's count can't be read" {
  start(FakeProcess { pid: 40, memory: 900 * mib })
  expect watch("40", () => {
    Fs.denied = ["/proc/vmstat"]
    end(40, sigkill)
  }) == 0

  expect causes() == unknown and output().contains("count of kills couldn't be read")
}

// The display becomes unreadable, and gets SIGKILL once the story is over.
fn watch_unreadable(story: fn()) {
  start(FakeProcess { pid: 40, oom_adjustment: 300 })
  expect watch("40", () => {
    hide(40)
    story()
    end(40, sigkill)
  }) == 0
}

test "a kill that it ran on after, unreadable, doesn't explain its death" {
  watch_unreadable(() => {
    show_machine(1)
    pass(each(2s, 10s))
  })

  expect causes() == unknown and output().contains("but it ran on afterward")
  expect not output().contains("a kill at that time")
}

test "an unreadable process can still be the victim of a kill as it dies" {
  watch_unreadable(() => {
    show_machine(1)
    pass(10s)
    show_machine(2)
    pass(each(0s, 900ms))
  })

  expect causes() == oom and output().contains("number 2 since boot")
}

test "a kill that it survived between two distant samples doesn't explain its death" {
  start(FakeProcess { pid: 40, oom_adjustment: 300 })
  (is_readable, ran_on) = (each(true, false), each(0s, 10s))
  expect watch("40 --every 20s", () => {
    if not is_readable { hide(40) }
    pass(2500ms)
    show_machine(1)
    pass(ran_on)
    end(40, sigkill)
  }) == 0

  expect causes() == if ran_on == 0s { oom } else { unknown }
}

test "a kill that's counted when it's already dying isn't its own" {
  display = FakeProcess { pid: 40, memory: 900 * mib }
  start(display)
  expect watch("40", () => {
    start_dying(display)
    pass(1s)
    show_machine(1)
    pass(each(0s, 5s))
    end(40, sigkill)
  }) == 0

  expect causes() == unknown and output().contains("counted no kill")
}

test "a process that only seemed to be dying can be a victim later" {
  display = FakeProcess { pid: 40, memory: 900 * mib }
  start(display)
  expect watch("40", () => {
    show(FakeProcess { ..display, zombie_status: 0 })  // as when another of its threads calls exec
    pass(1s)
    show(display)
    pass(1s)
    show_machine(1)
    end(40, sigkill)
  }) == 0

  expect causes() == oom
}

test "a kill that's counted while the watcher is down is only a hint" {
  watch_until_cut_off([FakeProcess { pid: 40 }], () => {
    show(FakeProcess { pid: 40, memory: 120 * mib })
    pass(3s)
  })

  show_machine(1)
  end(40, sigkill)
  pass(1m)
  expect watch(resuming, stop) == 0
  account = expect_one_account([
    "kds (pid 40) vanished between 2027-03-01T09:00:10Z and 2027-03-01T09:01:11Z, while the",
    "Exit status: not captured",
    "Cause: unknown.",
    "Out-of-memory kill: possible\n  for: the machine counted a kill meanwhile",
    "its parent, init (pid 1), outlived it",
    "Machine restart: unlikely",
  ])
  expect folder_names() == [".watch", "2027-03-01T090010Z-pid40.txt"]
  expect sample_ages(account).last() == 0.0
}

test "a kill during a break doesn't explain the death of a display that's then seen to end" {
  display = FakeProcess { pid: 40, memory: 900 * mib }
  watch_until_cut_off([display], () => {})
  show_machine(1)
  if each(false, true) { start_dying(display) } else { hide(40) }
  expect watch(resuming, () => {
    end(40, sigkill)
    stop()
  }) == 0

  _ = expect_one_account(["vanished at", "Cause: unknown.", "Out-of-memory kill: possible"])
}
