// Deaths that come close to that of a parent.
import ../exits { Exits }
import ../fake_proc { FakeProcess, hide, show }
import ../main
import ./kitchens { orphan_for, watch_with_launcher_until_cut_off, watch_with_parent }
import ./results { causes, expect_one_account, one_sender, output, perhaps_first, unknown }
import ./story { end, pass, resuming, sighup, sigkill, sigterm, start, start_dying, stop, watch }

with main

test "a parent that ends just before, even if the orphan is sampled in between" {
  watch_with_parent(() => {
    orphan_for(each(0s, 1s))
    end(40, each(sigterm, sigkill, sighup, none))
  })

  expect causes() == "probably its dying parent."
  expect output().contains("launcher (pid 30), ended just before it (exited with code 0)")
}

test "a parent that ends just after is weak evidence" {
  watch_with_parent(() => {
    end(40, sigkill)
    end(30, 137 << 8)
  })

  expect causes() == unknown and output().contains("Dying parent: possible")
}

test "a parent that ended long before isn't blamed" {
  watch_with_parent(() => {
    orphan_for(2m)
    end(40, sigkill)
  })

  expect causes() == unknown and output().contains("launcher (pid 30), ended 120.")
}

test "a parent that ends just before is blamed, whatever the next one does after the death" {
  (gap, is_recent) = each((1s, true), (2800ms, true), (3200ms, false))
  (is_slow_to_die, delay, wait_status) =
    (each(false, true), each(0s, 900ms), each<Int?>(0, sigterm, none))
  start(FakeProcess { pid: 20, name: "supervisor" })
  watch_with_parent(() => {
    end(30, sigkill)
    show(FakeProcess { pid: 40, parent: 20 })
    if is_slow_to_die {
      pass(gap - 550ms)
      start_dying(FakeProcess { pid: 40, parent: 20 })
      pass(550ms)
      end(20, wait_status)
      end(40, sigterm)
    } else {
      pass(gap)
      end(40, sigterm)
      pass(delay)
      end(20, wait_status)
    }
  })

  expect causes() == if is_recent { "probably its dying parent." } else { unknown }
  expect output().contains(
    if is_recent { "launcher (pid 30), ended just before it" } else { "supervisor (pid 20)" }
  )
}

test "a crash outranks a dying parent" {
  watch_with_parent(() => {
    orphan_for(0s)
    end(40, 11)
  })

  expect causes() == "it crashed, as its exit status shows."
}

test "a parent that ends when it's already dying isn't blamed" {
  watch_with_parent(() => {
    start_dying(FakeProcess { pid: 40, parent: 30 })
    pass(1s)
    end(30, 0)
    end(40, sigkill)
  })

  expect causes() == unknown and output().contains("launcher (pid 30), ended when it was already")
}

test "a parent that becomes unreadable isn't taken for dead" {
  watch_with_parent(() => {
    hide(30)
    end(40, sigkill)
  })

  expect causes() == unknown and output().contains("launcher (pid 30), outlived it")
}

test "a parent that can't be followed isn't blamed" {
  start(FakeProcess { pid: 30, name: "launcher" })
  start(FakeProcess { pid: 40 })
  expect watch("40", () => {
    Exits.is_out_of_descriptors = true
    show(FakeProcess { pid: 40, parent: 30 })
    pass(1s)
    for pid in [30, 40] { end(pid, sigterm) }
  }) == 0

  expect causes() == unknown
}

const as_a_result = "ended just after it, perhaps as a result (killed by SIGKILL)"

test "a relative that was ever seen with threads isn't said to have ended as a result" {
  (counts, has_threads) =
    each(([1, 1, 1], false), ([5, 5, 5], true), ([2, 1, 1], true), ([1, 2, 1], true))
  (parent, session) = each((30, 1), (1, 30), (30, 30))
  (is_hidden, delay) = (each(false, true), each(0s, 900ms))
  start(FakeProcess { pid: 30, name: "launcher", threads: counts[0] })
  start(FakeProcess { pid: 40, parent, session })
  expect watch("40", () => {
    if is_hidden { hide(40) }
    for threads in counts[1..] {
      show(FakeProcess { pid: 30, name: "launcher", threads })
      pass(1s)
    }

    end(40, none)
    pass(delay)
    end(30, sigkill)
  }) == 0

  clues = output().lines().filter(line => line.contains("launcher (pid 30)"))
  expect causes() == unknown and clues.size == [parent, session].count(pid => pid == 30)
  for clue in clues {
    expect clue.starts_with("  for: ")
    expect clue.ends_with(if has_threads { perhaps_first } else { as_a_result })
  }
}

test "a parent that was seen with threads is remembered as such" {
  has_ended = each(false, true)
  watch_with_launcher_until_cut_off(() => {
    for threads in [5, 1] {
      show(FakeProcess { pid: 30, name: "launcher", threads })
      pass(3s)
    }

    if has_ended {
      end(40, sigterm)
      end(30, sigkill)
      pass(300ms)
    }
  })

  expect watch(resuming, () => {
    end(40, sigterm)
    end(30, sigkill)
    stop()
  }) == 0

  _ = expect_one_account(["Dying parent: possible", perhaps_first])
}

test "a parent that's killed by the same signal isn't blamed, whichever ends first" {
  signal = each(sigterm, sigkill)
  watch_with_parent(() => {
    [first, second] = each([30, 40], [40, 30])
    end(first, signal)
    pass(each(0s, 200ms))
    end(second, signal)
  })

  expect causes() == unknown and output().contains(one_sender)
}

test "an account mentions one sender only if the parent has ended by the time that it's written" {
  (gap, has_ended) = each((900ms, true), (2s, false))
  watch_with_parent(() => {
    end(40, sigterm)
    pass(gap)
    end(30, sigterm)
  })

  expect causes() == unknown and output().contains(one_sender) == has_ended
  expect output().contains("launcher (pid 30), outlived it") != has_ended
}

test "a parent that's killed by another signal is blamed, unless that was over 3 seconds before" {
  (gap, stall, cause) =
    each((200ms, 0s, "probably its dying parent."), (4s, 0s, unknown), (4s, 5s, unknown))
  watch_with_parent(() => {
    Exits.stall = stall
    pass(100ms)
    end(30, sigkill)
    pass(gap)
    end(40, sigterm)
  })

  expect causes() == cause and not output().contains(one_sender)
}

test "a parent is blamed after a break only if its end was seen" {
  ending = each("before", "during", "after")
  watch_with_launcher_until_cut_off(() => {
    if ending == "before" { orphan_for(200ms) }
  })

  if ending == "during" { orphan_for(0s) }
  expect watch(resuming, () => {
    if ending == "after" { orphan_for(200ms) }
    end(40, sigterm)
    stop()
  }) == 0

  expect causes() == if ending == "during" { unknown } else { "probably its dying parent." }
  expect output().contains("Dying parent: possible") == (ending == "during")
}
