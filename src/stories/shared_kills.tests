// Deaths that compete for out-of-memory kills, in one run or in several.
import ../fake_proc { FakeProcess, hide, mib, show, show_machine }
import ../main
import ./results {
  causes, expect_an_account_each, expect_one_account, kill_standings, one_sender, oom, output,
  saved_accounts, unknown, watch_file,
}
import ./story {
  boot, cut_off_after, end, pass, restart_machine, resuming, sigkill, sigterm, start, start_dying,
  stop, watch, watch_until_cut_off,
}

with main

test "two deaths need two kills" {
  kills = each(1, 2)
  for pid in [40, 41] { start(FakeProcess { pid, memory: 400 * mib }) }
  expect watch("40 41", () => {
    show_machine(kills)
    for pid in [40, 41] { end(pid, sigkill) }
  }) == 0

  expect causes() == if kills == 1 { "{unknown} | {unknown}" } else { "{oom} | {oom}" }
}

test "two deaths that contest a kill each name the other" {
  for pid in [40, 41] { start(FakeProcess { pid, oom_adjustment: 300 }) }
  expect watch("40 41 --out accounts", () => {
    show_machine(1)
    for pid in [40, 41] { end(pid, sigkill) }
  }) == 0

  expect causes() == "{unknown} | {unknown}" and kill_standings() == "possible | possible"
  for at, rival in [41, 40] {
    expect saved_accounts()[at].contains(
      "  for: the machine counted a kill at that time, but its victim may have been pid {rival}\n"
    )
  }
}

test "a captured SIGKILL wins a kill from a larger process that has no status" {
  start(FakeProcess { pid: 40, memory: 700 * mib })
  start(FakeProcess { pid: 41, memory: 200 * mib })
  expect watch("40 41", () => {
    show_machine(1)
    end(40, none)
    end(41, sigkill)
  }) == 0

  expect causes() == "{unknown} | {oom}"
}

test "a victim that's slow to die keeps its kill" {
  start(FakeProcess { pid: 40, memory: 200 * mib })
  start(FakeProcess { pid: 41, memory: 700 * mib })
  expect watch("40 41", () => {
    show_machine(1)
    show(FakeProcess { pid: 41, memory: 10 * mib, has_sigkill_pending: true })
    end(40, sigkill)
    pass(5s)
    end(41, sigkill)
  }) == 0

  expect causes() == "{unknown} | {oom}"
}

test "a victim that was seen dying keeps its kill when it can't be read" {
  victim = FakeProcess { pid: 41, memory: 700 * mib }
  start(FakeProcess { pid: 40, memory: 200 * mib })
  start(victim)
  expect watch("40 41", () => {
    show_machine(1)
    start_dying(victim)
    end(40, sigkill)
    pass(600ms)
    hide(41)
    pass(5s)
    end(41, sigkill)
  }) == 0

  expect causes() == "{unknown} | {oom}"
}

test "a victim that's slow to die doesn't lose its kill to the victim of the next" {
  slow = FakeProcess { pid: 41, memory: 700 * mib }
  start(FakeProcess { pid: 40, memory: 200 * mib })
  start(slow)
  expect watch("40 41", () => {
    hide(40)
    show_machine(1)
    start_dying(slow)
    pass(600ms)
    show_machine(2)
    end(40, sigkill)
    pass(2s)
    end(41, sigkill)
  }) == 0

  expect causes() == "{oom} | {oom}"
}

test "a kill isn't used again for a process that was unreadable at the time" {
  for pid in [40, 41] { start(FakeProcess { pid, memory: 400 * mib }) }
  expect watch("40 41", () => {
    hide(41)
    show_machine(1)
    end(40, sigkill)
    pass(10s)
    end(41, sigkill)
  }) == 0

  expect causes() == "{oom} | {unknown}" and output().contains("put down to another death")
}

test "a child that follows its parent doesn't share the parent's kill" {
  start(FakeProcess { pid: 30, memory: 700 * mib })
  start(FakeProcess { pid: 40, parent: 30, memory: 150 * mib })
  (wait_status, cause) = each((sigkill, unknown), (sigterm, "probably its dying parent."))
  expect watch("30 40", () => {
    show_machine(1)
    end(30, sigkill)
    end(40, wait_status)
  }) == 0

  expect causes() == "{oom} | {cause}"
}

test "a parent that got SIGKILL too doesn't keep a counted kill from being named" {
  start(FakeProcess { pid: 30, name: "launcher" })
  start(FakeProcess { pid: 40, parent: 30, oom_adjustment: 300 })
  expect watch("40", () => {
    end(30, sigkill)
    pass(200ms)
    show_machine(1)
    end(40, sigkill)
  }) == 0

  expect causes() == oom and output().contains(one_sender)
}

test "a kill that one run has used, or found contested, proves nothing in the next" {
  (memory, expected) = each((700 * mib, 1), (300 * mib, 0))
  displays = [FakeProcess { pid: 40, memory }, FakeProcess { pid: 41, memory: 300 * mib }]
  watch_until_cut_off(displays, () => {
    show_machine(1)
    start_dying(displays[1])
    end(40, sigkill)
    pass(2s)
    end(41, sigkill)
    pass(300ms)
  })

  expect saved_accounts().size == 1
  if each(false, true) { restart_machine() }
  expect watch(resuming, stop) == 0 and saved_accounts().size == 2
  expect saved_accounts().count(account => account.contains(oom)) == expected
}

test "a saved death still gives way to a rival that was dying when it was saved" {
  victim = FakeProcess { pid: 41, memory: 700 * mib }
  watch_until_cut_off([FakeProcess { pid: 40, memory: 200 * mib }, victim], () => {
    show_machine(1)
    start_dying(victim)
    end(40, sigkill)
    pass(100ms)
  })

  end(41, sigkill)
  expect watch(resuming, stop) == 0 and causes() == "{unknown} | {unknown}"
}

test "kills are numbered afresh after a restart" {
  boot()
  for round in 0..2 {
    if round == 1 { restart_machine() }
    start(FakeProcess { pid: 39 })
    cut_off_after(() => {
      for kill in 1..=4 {
        start(FakeProcess { pid: 40, start_time: kill, memory: 400 * mib })
        pass(1s)
        show_machine(kill)
        end(40, sigkill)
        pass(2s)
      }
    })
  }

  expect saved_accounts().count(account => account.contains(oom)) == 8
}

test "a kill that was used before a restart doesn't stand for the new boot's" {
  displays = [FakeProcess { pid: 40, memory: 700 * mib }, FakeProcess { pid: 41 }]
  watch_until_cut_off(displays, () => {
    start_dying(displays[1])
    show_machine(1)
    end(40, sigkill)
    pass(2s)
  })

  restart_machine()
  start(displays[0])
  expect watch(resuming, () => {
    show_machine(1)
    end(40, sigkill)
    stop()
  }) == 0

  expect saved_accounts().count(account => account.contains(oom)) == 2
}

test "a verdict keeps its kill, and claims no other, though the watch wasn't saved after it" {
  kills = each(1, 2)
  displays = [
    FakeProcess { pid: 40, memory: 600 * mib },
    FakeProcess { pid: 41, memory: 300 * mib },
  ]
  watch_until_cut_off(displays, () => {
    show_machine(kills)
    start_dying(displays[1])
    end(40, sigkill)
    pass(700ms)
    end(41, sigkill)
    pass(100ms)
    Fs.denied = [watch_file]
    pass(600ms)
  })

  _ = expect_one_account([oom])
  Fs.denied = []
  expect watch(resuming, stop) == 0
  expect_an_account_each([40, 41])
  expect saved_accounts().count(account => account.contains(oom)) == kills
}
