// What a start with --resume makes of the processes that were saved.
import clock { FakeClock }
import ../exits { Exits }
import ../fake_proc { FakeProcess, hide, show, show_boot, show_machine }
import ../main
import ../streams { Streams }
import ./kitchens { watch_with_launcher_until_cut_off }
import ./results {
  causes, expect_one_account, logged, output, own_exit, power_cut, sample_ages, saved_accounts,
  unknown, watch_file,
}
import ./story {
  cut_off_after, end, pass, restart_machine, resuming, sigkill, sigterm, start, stop, watch,
  watch_until_cut_off,
}

with main

test "a display that's still running is taken up, and its record goes on" {
  watch_until_cut_off([FakeProcess { pid: 40 }], () => {})
  pass(10s)
  arguments = each(resuming, "--name other --out accounts --resume", "40 --out accounts --resume")
  expect watch(arguments, () => {
    expect Streams.messages == ["still watching kds (pid 40)"] and saved_accounts().is_empty()
    pass(1s)
    end(40, sigterm)
    pass(2s)
    stop()
  }) == 0

  account = expect_one_account(["vanished at", "Exit status: killed by SIGTERM"])
  expect not account.contains("Machine restart") and 18.0 < sample_ages(account)[0] < 21.0
}

test "a lower --keep shortens a record that's taken up" {
  watch_until_cut_off([FakeProcess { pid: 40 }], () => {})
  expect watch("{resuming} --keep 2", () => {
    expect logged("still watching") == 1
    pass(2s)
    end(40, sigterm)
    stop()
  }) == 0

  expect sample_ages(expect_one_account(["killed by SIGTERM"])).size == 2
}

test "a display that can't be read at the start isn't taken for dead" {
  Exits.has_serials = each(true, false)
  watch_until_cut_off([FakeProcess { pid: 40 }], () => {})
  hide(40)
  expect watch(resuming, () => {
    pass(5s)
    expect saved_accounts().is_empty() and logged("can't be read") == 1
    show(FakeProcess { pid: 40 })
    pass(2s)
    end(40, sigterm)
    pass(2s)
    stop()
  }) == 0

  _ = expect_one_account(["vanished at", "Exit status: killed by SIGTERM"])
  expect logged("watching") == 1 and logged("still watching kds (pid 40)") == 1
}

test "a saved process that can't be followed stays saved, and is taken up when it can be" {
  watch_until_cut_off([FakeProcess { pid: 40 }], () => {})
  Exits.is_out_of_descriptors = true
  expect watch(resuming, () => {
    pass(3s)
    stop()
  }) == 0

  expect watch("40 --out accounts --resume", () => {
    pass(3s)
    Exits.is_out_of_descriptors = false
    pass(1s)
    expect saved_accounts().is_empty()
    end(40, 0)
    stop()
  }) == 0

  refusal = "can't watch pid 40 yet: too many open files"
  expect Streams.messages == [refusal, refusal, "still watching kds (pid 40)"]
  _ = expect_one_account([own_exit])
}

test "another process with its pid isn't it, whether or not that can be read" {
  Exits.has_serials = each(true, false)
  watch_until_cut_off([FakeProcess { pid: 40 }], () => {})
  end(40, 0)
  start(FakeProcess { pid: 40, name: "other", start_time: 900 })
  if each(false, true) { hide(40) }
  expect watch(resuming, () => {
    end(40, 11)
    pass(2s)
    stop()
  }) == 0

  _ = expect_one_account(["vanished between", "Exit status: not captured"])
  expect logged("watching") == 0
}

test "a death that was seen gets its account at the next start, and only then" {
  watch_until_cut_off([FakeProcess { pid: 40 }], () => {
    end(40, 11)
    pass(500ms)
  })

  expect saved_accounts().is_empty()
  if each(false, true) { restart_machine() }
  for _ in 0..2 {
    expect watch(resuming, stop) == 0
    account = expect_one_account([
      "vanished at 2027-03-01T09:00:07Z\n",
      "Exit status: killed by SIGSEGV",
      "Cause: it crashed, as its exit status shows.",
    ])
    expect output() == "{account}\n" and not account.contains("Machine restart")
    expect not Fs.files[watch_file].contains("kds")
  }
}

test "a death that was seen is judged from what was saved, and from nothing later" {
  (is_parent_first, cause) = each((true, "probably its dying parent."), (false, unknown))
  watch_with_launcher_until_cut_off(() => {
    if is_parent_first { end(30, 0) }
    pass(300ms)
    end(40, sigkill)
    pass(300ms)
  })

  end(30, 0)
  show_machine(1)
  expect watch(resuming, stop) == 0 and causes() == cause
  expect output().contains("counted no kill")
  expect output().contains("launcher (pid 30), outlived it") != is_parent_first
}

test "an unseen death's status is captured if it's still a zombie" {
  watch_until_cut_off([FakeProcess { pid: 40 }], () => {})
  Exits.end(40, 11)
  show(FakeProcess { pid: 40, zombie_status: 11 })
  expect watch(resuming, stop) == 0
  _ = expect_one_account(["vanished between", "Cause: it crashed", "Machine restart: unlikely"])
}

fn printed_pids() -> List<Text> {
  output().lines().filter_map(line => "{(try line.strip_prefix("kds (pid ")).cut(')').0}")
}

test "saved deaths are written oldest first, even if a pid isn't running" {
  watch_until_cut_off([40, 41, 42, 43, 44].map(pid => FakeProcess { pid }), () => {
    hide(43)
    pass(3s)
    end(42, 0)
    pass(100ms)
    end(41, 0)
    pass(100ms)
  })

  for pid in [40, 43] { end(pid, 0) }
  expect watch("40 --out accounts --resume", stop) == 0
  expect printed_pids() == ["43", "42", "41", "40"] and logged("can't find a running process") == 1

  // The one that's left is still saved, and the watcher wasn't cut off.
  restart_machine(booted_in: 1h)
  expect watch(resuming, stop) == 0 and saved_accounts().size == 5
  expect output().contains("Machine restart: possible")
}

test "no process survives a restart, and its kills and relatives aren't compared" {
  watch_until_cut_off([FakeProcess { pid: 40 }], () => {})
  restart_machine()
  show_machine(1)
  start(FakeProcess { pid: 40 })
  expect watch(resuming, stop) == 0 and Streams.messages == ["watching kds (pid 40)"]
  _ = expect_one_account([
    "Machine restart: well supported",
    power_cut,
    "count of kills began again",
    "its parent, init (pid 1), can't be traced",
  ])
}

test "after a stop in good order, a restart is the cause only if it came soon afterward" {
  start(FakeProcess { pid: 40 })
  expect watch(resuming, () => {
    pass(7s)
    stop()
  }) == 0

  delay = each(1m, 1h, -1h)
  restart_machine(booted_in: delay)
  expect watch(resuming, stop) == 0
  _ = expect_one_account(
    if delay == 1m {
      [power_cut, "Machine restart: well"]
    } else {
      ["Cause: unknown.", "Machine restart: possible"]
    }
  )
}

test "a watcher that resumed after a stop, and was then killed, was cut off" {
  start(FakeProcess { pid: 40 })
  expect watch(resuming, stop) == 0
  hide(40)
  Exits.has_serials = each(true, false)
  cut_off_after(() => {})
  restart_machine(booted_in: 1h)
  expect watch(resuming, stop) == 0
  _ = expect_one_account([power_cut])
}

test "a change of the clock isn't a restart, and doesn't age the record"
    with Clock = FakeClock.new() {
  watch_until_cut_off([FakeProcess { pid: 40 }, FakeProcess { pid: 41 }], () => {})
  change = each(-5h, 5h)
  Clock.jump_after(0s, change)
  show_boot("first", Moment.epoch() + change)
  end(40, sigkill)
  expect watch(resuming, () => {
    end(41, sigterm)
    stop()
  }) == 0 and logged("still watching kds (pid 41)") == 1

  expect output().contains("Machine restart: unlikely")
  expect sample_ages(output()).all(age => 0.0 <= age < 9.0)
}
