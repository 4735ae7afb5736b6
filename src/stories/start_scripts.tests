// A start script, whose display isn't watched unless a test says so.
import ../exits { Exits }
import ../fake_proc { FakeProcess, hide, mib, show, show_machine }
import ../main
import ./kitchens { script, watch_script, watch_with_parent }
import ./results {
  causes, expect_one_account, kill_standings, led_by_kill, oom, output, own_exit, saved_accounts,
}
import ./story {
  command_killed, end, pass, resuming, sigkill, start, start_dying, stop, watch,
  watch_until_cut_off,
}

with main

test "the status line says what a shell means by a code, and a clue about a parent doesn't" {
  watch_with_parent(() => {
    for pid in [40, 30] { end(pid, 139 << 8) }
  })

  expect causes() == own_exit and output().contains("as a result (exited with code 139)\n")
  expect output()
    .contains("Exit status: exited with code 139, which is how a shell reports SIGSEGV\n")
}

test "a script whose display crashes as a kill is counted" {
  watch_script(() => {
    show_machine(8)
    end(40, 139 << 8)
  })

  expect causes() == own_exit and kill_standings() == "ruled out by the exit status"
  expect not output().contains("What may have led")
}

const sigkill_line = "Exit status: exited with code 137, which is how a shell reports SIGKILL\n"

test "a script whose display is killed as a kill is counted, even if it tidies up" {
  watch_script(() => {
    if each(false, true) { hide(40) }
    show_machine(8)
    pass(each(0s, 1500ms, 2400ms))
    end(40, command_killed)
  })

  expect causes() == own_exit and kill_standings() == "well supported"
  expect output().contains(sigkill_line) and output().contains(led_by_kill)
  expect not output().contains("it held")
}

test "a script whose display is killed with no kill counted, or 6 seconds after one" {
  watch_script(() => {
    if each(false, true) {
      show_machine(8)
      pass(6s)
    }

    end(40, command_killed)
  })

  expect causes() == own_exit and kill_standings() == "unlikely" and output().contains(sigkill_line)
  expect output().contains("Processor limit: ruled out by the exit status")
  expect not output().contains("What may have led")
}

test "an old kill is known to be old, even if the script's record doesn't show it" {
  (options, is_hidden) = each(("--keep 2", false), ("", true), ("--every 20s", true))
  (age, standing) = each((2s, "possible"), (6s, "unlikely"))
  watch_script(() => {
    if is_hidden { hide(40) }
    pass(4s)
    show_machine(8)
    pass(age)
    end(40, command_killed)
  }, options)

  expect kill_standings() == standing
}

test "kills from long before a script started aren't a hint, however soon it ends" {
  expect watch("--name kds", () => {
    show_machine(7)
    pass(4s)
    start(script())
    pass(1s)
    end(40, command_killed)
    stop()
  }) == 0

  expect kill_standings() == "unlikely"
}

test "a display that's watched too keeps its kill, whenever its script ends" {
  display = FakeProcess { pid: 41, memory: 300 * mib }
  (is_script_first, gap) = (each(false, true), each(0s, 2s))
  start(display)
  watch_script(() => {
    show_machine(7, 5 * mib)
    pass(1s)
    show_machine(8, 5 * mib)
    start_dying(display)
    if is_script_first {
      end(40, command_killed)
      pass(gap)
    }

    end(41, each(sigkill, none))
    if not is_script_first {
      pass(gap)
      end(40, command_killed)
    }
  }, "41")

  expect kill_standings()
    == if is_script_first { "possible | well supported" } else { "well supported | possible" }
  expect output().contains(oom) and not output().contains(led_by_kill)
}

test "two scripts need two kills, however large one of them is" {
  (kills, gap) = (each(1, 2), each(0s, 700ms))
  start(FakeProcess { pid: 41, memory: 900 * mib })
  watch_script(() => {
    show_machine(8)
    end(40, command_killed)
    pass(gap)
    show_machine(7 + kills)
    end(41, command_killed)
  }, "41")

  standing = if kills == 1 { "possible" } else { "well supported" }
  expect kill_standings() == "{standing} | {standing}"
}

test "a kill that's counted while the watcher is down is only a hint for a script" {
  is_end_seen = each(false, true)
  watch_until_cut_off([script()], () => {})
  show_machine(1)
  if not is_end_seen {
    Exits.end(40, command_killed)
    show(FakeProcess { ..script(), zombie_status: command_killed })
  }

  expect watch(resuming, () => {
    end(40, command_killed)
    stop()
  }) == 0

  when = if is_end_seen { "vanished at" } else { "vanished between" }
  account = expect_one_account([when, sigkill_line, own_exit, "Out-of-memory kill: possible"])
  expect not account.contains("What may have led")
}

test "a kill that one run has used, or found contested, isn't a script's in the next" {
  (victims, expected) = each<(List<Int>, Int)>(([41], 1), ([41, 42], 0))
  displays = victims.map(pid => FakeProcess { pid, memory: 300 * mib })
  watch_until_cut_off([script()] + displays, () => {
    show_machine(1)
    for pid in victims { end(pid, sigkill) }
    pass(1300ms)
  })

  expect saved_accounts().count(account => account.contains(oom)) == expected
  expect watch(resuming, () => {
    end(40, command_killed)
    stop()
  }) == 0 and kill_standings() == "possible"

  expect output().contains("counted a kill in its last 3 seconds, but")
}

test "a kill that one run saw counted explains a script's exit in the next" {
  has_ended = each(false, true)
  watch_until_cut_off([script(), script(41)], () => {
    show_machine(1)
    pass(700ms)
    end(41, 0)  // Any death is saved at once, with the samples so far.
    if has_ended { end(40, command_killed) }
    pass(300ms)
  })

  expect watch(resuming, () => {
    end(40, command_killed)
    stop()
  }) == 0 and output().count(led_by_kill) == 1
}
