// The command line, and the pids on it that can't be watched. stories/ has the other tests of main.
import ./exits { Exits }
import ./fake_proc { FakeProcess }
import ./fake_stalls { Stalls }
import ./stories/results { logged, output, saved_accounts }
import ./stories/story { cut_off_after, end, pass, sigterm, start, stop, wait_until, watch }

with main

test "a wrong command line is refused" {
  expect watch(
    each("", "0", "kds", "40 --keep 1", "40 --every 0s", "--name kds --resume"),
    () => {},
  ) == 2
}

test "a pid that can't be watched is an error" {
  expect watch("40", () => {}) == 1 and logged("can't find a running process with pid 40") == 1

  start(FakeProcess { pid: 40 })
  Exits.is_out_of_descriptors = true
  expect watch("40", () => {}) == 1 and logged("can't watch pid 40: too many open files") == 1
}

test "without --resume, one dead pid is an error, whatever else there is to watch" {
  start(FakeProcess { pid: 41 })
  expect watch(each("40 41", "41 40", "40 --name kds", "41 40 --out accounts"), () => {}) == 1
  expect logged("vanished: can't find a running process with pid 40") == 1
}

// What a pid is at the start. One that's only saved isn't on the command line.
type PidState = running | dead | saved_running | saved_dead | only_saved_running | only_saved_dead

test "with --resume, all that's running is watched, whichever pids have died" {
  (states, has_name) = ([each(PidState.all), each(PidState.all), :dead], each(false, true))
  for at, state in states {
    if state is not :running | :dead { start(FakeProcess { pid: 40 + at }) }
  }

  cut_off_after(() => {})
  var arguments = "--out accounts --resume", running = List<Int>(), missing = List<Int>()
  for at, state in states {
    pid = 40 + at
    if state is not :only_saved_running | :only_saved_dead { arguments.add(" {pid}") }
    if state is :dead | :saved_dead { missing.push(pid) }
    if state is :running | :saved_running | :only_saved_running {
      start(FakeProcess { pid })
      running.push(pid)
    } else {
      end(pid, 0)
    }
  }

  if has_name { arguments.add(" --name kds") }
  exit_code = watch(arguments, () => {
    pass(1s)
    for pid in running { end(pid, 11) }
    stop()
  })

  expect exit_code == if has_name or not running.is_empty() { 0 } else { 1 }
  expect saved_accounts().count(account => account.contains("killed by SIGSEGV")) == running.size
  expect logged("can't find") == missing.size
  for pid in missing {
    expect logged("vanished: can't find a running process with pid {pid}") == 1
  }
}

test "with --resume, a pid that's running and can't be watched is still an error" {
  for pid in [40, 41] { start(FakeProcess { pid }) }
  Fs.denied = ["/proc/40/limits"]
  expect watch("41 39 40 --out accounts --resume", stop) == 1
  expect logged("vanished: can't watch pid 40") == 1 and logged("process with pid 39") == 1
}

test "a watch that a pid has ended is taken up by a start without that pid" {
  for pid in [40, 41] { start(FakeProcess { pid }) }
  Fs.denied = ["/proc/41/limits"]
  expect watch("40 41 --out accounts --resume", () => {}) == 1
  expect logged("can't watch pid 41") == 1 and saved_accounts().is_empty()

  expect watch("40 --out accounts --resume", () => end(40, sigterm)) == 0
  expect logged("still watching kds (pid 40)") == 1 and saved_accounts().size == 1
}

test "with --resume, whenever a process dies as the watch begins, the other is still watched" {
  for pid in [40, 41] { start(FakeProcess { pid }) }
  Stalls.plan(each(0..60), 1s)
  expect watch("40 41 --out accounts --resume", () => {
    wait_until(() => Stalls.has_begun)
    end(40, 0)
    pass(2s)
    end(41, 11)
    stop()
  }) == 0

  expect output().contains("killed by SIGSEGV")
}
