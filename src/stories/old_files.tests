// Hidden files that an earlier version saved on the fake machine, with `--name kds --keep 3`. Never
// make them again: add new ones when the format changes.
import ../fake_proc { FakeProcess, show_machine }
import ../main
import ../streams { Streams }
import ./results { oom, saved_accounts }
import ./story { boot, pass, put_folder_back, resuming, start, stop, watch }

with main

// Pids 40 to 42 were watched for 7 seconds. Then 40 got SIGSEGV, half a second before the cut.
const crash_watch: [u8] = embed "old_files/crash.watch"

test "an earlier version's seen death, unseen death and running display are taken up" {
  boot()
  pass(10s)
  put_folder_back([(".watch", crash_watch)])
  start(FakeProcess { pid: 42 })
  expect watch(resuming, stop) == 0 and Streams.messages == ["still watching kds (pid 42)"]

  accounts = saved_accounts()
  expect accounts.size == 2
  expect accounts[0].contains("(pid 40) vanished at") and accounts[0].contains("killed by SIGSEGV")
  expect accounts[1].contains("(pid 41) vanished between")
    and accounts[1].contains("Exit status: not captured")
}

// Pids 40 and 41 contested kill 1, which 44 outlived while it couldn't be read, and the account of
// 40 couldn't be saved. At kill 2, 43 was seen dying. Its session leader had ended before the
// watch. Then 42 exited with 137 and 43 got SIGKILL, just before the cut.
const kills_watch: [u8] = embed "old_files/kills.watch"
const kills_judged: [u8] = embed "old_files/kills.judged"

test "an earlier version's waiting account and suspects are taken up" {
  boot()
  pass(12s)
  show_machine(2)
  put_folder_back([(".watch", kills_watch), (".judged", kills_judged)])
  expect watch(resuming, stop) == 0 and Streams.messages.is_empty()

  accounts = saved_accounts()
  expect accounts.size == 4
  for (pid, phrase) in [
    (40, "its victim may have been pid 41"),
    (42, "in its last 3 seconds, but that may explain the end of pid 43"),
    (43, oom),
    (43, "pid 30, had ended before we could follow it"),
    (44, "while it couldn't be read, but it ran on afterward"),
  ] {
    expect accounts.any(text => text.starts_with("kds (pid {pid})") and text.contains(phrase))
  }
}
