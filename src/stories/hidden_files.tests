// How --resume keeps its hidden files, through failures, damage and being cut off.
import io
import sockets { FakeSignals }
import ../exits { Exits }
import ../fake_proc { FakeProcess, mib }
import ../main { run_main }
import ../streams { Streams }
import ./results {
  causes, expect_an_account_each, expect_one_account, folder_in, folder_names, logged, oom, output,
  own_exit, power_cut, saved_accounts, saves_during, watch_file,
}
import ./story {
  boot, cut_off_after, end, pass, put_folder_back, restart_machine, resuming, sigkill, sigterm,
  start, stop, watch, watch_until_cut_off,
}

with main

test "samples alone are saved every 2 to 5 seconds, and the file stops growing" {
  start(FakeProcess { pid: 40 })
  expect watch("{resuming} --every 100ms --keep 5", () => {
    pass(5s)
    size = Fs.files[watch_file].size
    times = saves_during(20s)
    expect times.size >= 4 and Fs.files[watch_file].size <= size + 8
    for at in 1..times.size { expect 2s <= times[at] - times[at - 1] <= 4s }
    stop()
  }) == 0

  expect folder_names() == [".watch"]
}

test "a new process, a death and a late status are saved at once, and nothing if all is quiet" {
  expect watch(resuming, () => {
    start(FakeProcess { pid: 40 })
    while logged("watching") == 0 { pass(1ms) }
    expect Fs.files[watch_file].contains("kds")

    end(40, none)
    expect saves_during(200ms).size == 1
    for _, edit pidfd in Exits.pidfds {
      if pidfd.pid == 40 { pidfd.wait_status = 11 }
    }

    expect saves_during(200ms).size == 1
    pass(5s)
    expect saves_during(10s).is_empty()
    stop()
  }) == 0
}

test "a failure to save the watch is reported once, and the watcher goes on and keeps trying" {
  start(FakeProcess { pid: 40 })
  expect watch(resuming, () => {
    Fs.denied = [watch_file]
    start(FakeProcess { pid: 41, name: "kds" })
    expect saves_during(10s).is_empty() and logged("watching kds (pid 41)") == 1
    Fs.denied = []
    expect saves_during(2500ms).size > 0
    stop()
  }) == 0

  expect logged("can't save the watch") == 1
}

test "a second watcher is refused, even once the folder has been cleared away and made again" {
  start(FakeProcess { pid: 40 })
  expect watch(resuming, () => {
    if each(false, true) {
      io.remove_tree("accounts") catch e { panic("the fake disk failed: {e}") }
      pass(3s)
    }

    with Signals = FakeSignals.new() { expect run_main() == 1 }
    expect logged("vanished: another watcher is resuming in accounts") == 1
    end(40, 0)
    pass(2s)
    stop()
  }) == 0

  expect causes() == own_exit and logged("watching") == 1
}

test "the watcher won't resume if it couldn't tell that the machine had restarted" {
  boot()
  Fs.denied = [each("/proc/sys/kernel/random/boot_id", "/proc/stat", "/proc/uptime")]
  expect watch(resuming, stop) == 1 and logged("can't tell when the machine booted") == 1
}

test "damaged files are reported, and the watcher starts afresh" {
  watch_until_cut_off([FakeProcess { pid: 40 }], () => {})
  damage = each(0..4)
  edit saved = Fs.files[watch_file]
  match damage {
    0 => saved = copy "rubbish".bytes
    1 => saved.clear()
    2 => saved.truncate(saved.size - 1)
    else => saved = saved.replace("kds", "kdt")
  }

  expect watch(resuming, stop) == 0 and saved_accounts().is_empty()
  expect logged("damaged") == 1 and Streams.messages[1..] == ["watching kds (pid 40)"]
}

test "an account that's waiting in .judged is saved, even if .watch is damaged" {
  var printed = ""
  watch_until_cut_off([FakeProcess { pid: 40 }], () => {
    Fs.denied = ["accounts/2027-03-01T090007Z-pid40.txt"]
    end(40, sigterm)
    pass(2s)
    printed = output()
  })

  expect folder_names() == [".judged", ".watch"]
  Fs.denied = []
  Fs.files[watch_file] = copy "rubbish".bytes
  expect watch(resuming, stop) == 0
  expect logged("the hidden files are damaged, so the watch starts afresh") == 1
  expect "{expect_one_account([])}\n" == printed and not Fs.files.has("accounts/.judged")
}

test "damage is mended at once, even if there's nothing to watch" {
  Fs.files[each(watch_file, "accounts/.judged")] = copy "rubbish".bytes
  for _ in 0..2 {
    cut_off_after(() => {})
  }

  expect logged("damaged") == 1 and folder_names() == [".watch"]
}

// Runs the watcher beside a story, and cuts it off after it has made this many changes to the disk.
// Returns false if it didn't make so many.
fn cut_off_at_change(changes: Int, is_power_cut: Bool, story: fn()) -> Bool {
  Fs.snapshot_at = changes
  _ = watch(resuming, () => {
    story()
    stop()
  })

  was_cut_off = Fs.has_snapshot()
  var disk = Fs.at_snapshot()
  if is_power_cut { disk.restart(changes % 3) }
  put_folder_back(folder_in(disk.files))
  was_cut_off
}

test "wherever the watcher is cut off, each death has one account, and a kill proves one" {
  set_time_limit(120s)
  (changes, is_power_cut) = (each(0..=90), each(false, true))
  watch_until_cut_off([40, 41, 42, 43].map(pid => FakeProcess { pid, memory: 400 * mib }), () => {})

  // One dies unseen, one as a kill is counted, and one that can't be read dies just afterward.
  end(40, sigterm)
  was_cut_off = cut_off_at_change(changes, is_power_cut, () => {
    Fs.denied = ["/proc/41/stat", "/proc/42/stat"]
    Fs.files["/proc/vmstat"] = copy "oom_kill 1\n".bytes
    Exits.end(41, sigkill)
    pass(1500ms)
    Exits.end(42, sigkill)
  })

  expect changes < 90 or not was_cut_off
  expect watch(resuming, stop) == 0
  expect_an_account_each([40, 41, 42])
  expect saved_accounts().count(account => account.contains(oom)) <= 1
}

test "wherever the first start after a power cut is cut off, a pid that came again is kept apart" {
  set_time_limit(120s)
  (changes, is_power_cut) = (each(0..=55), each(false, true))
  watch_until_cut_off([FakeProcess { pid: 40 }], () => {})
  restart_machine()
  start(FakeProcess { pid: 40 })
  was_cut_off = cut_off_at_change(changes, is_power_cut, () => {})
  expect changes < 55 or not was_cut_off

  expect watch(resuming, () => {
    end(40, 0)
    stop()
  }) == 0

  expect_an_account_each([40, 40])
  expect saved_accounts().count(account => account.contains(power_cut)) == 1
}
