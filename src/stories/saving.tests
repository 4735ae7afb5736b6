// Printing accounts, and saving them in a folder.
import file_details
import io
import ../exits { Exits }
import ../fake_proc { FakeProcess, show_machine }
import ../main { run_main }
import ../outbox { Outbox }
import ../streams { Streams }
import ./results {
  causes, expect_an_account_each, expect_one_account, folder_contents, folder_names, logged, output,
  own_exit, saved_accounts, watch_file,
}
import ./story { end, pass, resuming, sigterm, start, stop, watch, watch_until_cut_off }

with main

fn watch_into_folder(before_death: fn()) -> u8 {
  start(FakeProcess { pid: 40 })
  watch("40 --out accounts", () => {
    before_death()
    end(40, 0)
  })
}

test "a folder that can't be made is an error at the start" {
  Fs.files["accounts"] = []
  expect watch_into_folder(() => {}) == 1 and logged("watching") == 0
}

table FolderFault | reason: Str {
  not_writable    | "access is denied"
  disk_full       | "the disk is full"
  no_size         | "it's too large"
}

test "a folder that wouldn't keep an account is refused at the start, and left as it was" {
  Fs.files["accounts/earlier.txt"] = copy "earlier".bytes
  contents = folder_contents()
  show_machine()
  start(FakeProcess { pid: 40 })

  fault = each(FolderFault.all)
  match fault {
    :not_writable => file_details.chmod("accounts", 0o555)
    :disk_full => Fs.free_bytes = 0
    :no_size => Fs.max_file_size = 0
  }

  Env.arguments = each("40", "--name=kds").words().map(word => "{word}") + ["--out", "accounts"]
  Signals.after(5s, :term)
  expect run_main() == 1 and Exits.follow never called and folder_contents() == contents
  expect Streams.messages == ["vanished: can't save accounts in \"accounts\": {fault.reason}"]
}

test "trying the folder leaves it as it was, wherever the disk fails" {
  Fs.files["accounts/earlier.txt"] = copy "earlier".bytes
  contents = folder_contents()
  Fs.failing_changes = [each(0..12)]
  _ = Outbox.open("accounts") catch _ {}
  expect folder_contents() == contents
}

const saved_account = "accounts/2027-03-01T090000Z-pid40.txt"

test "an account is saved as well as printed" {
  expect watch_into_folder(() => {}) == 0
  expect "{Fs.files[saved_account].utf8_lossy()}\n" == output()
}

test "an earlier account isn't replaced" {
  expect watch_into_folder(() => Fs.files[saved_account] = copy "earlier".bytes) == 0
  expect Fs.files[saved_account] == "earlier"
    and Fs.files.has(saved_account.replace(".txt", "-2.txt"))
}

test "a folder that has been cleared away is made again" {
  expect watch_into_folder(() => {
    io.remove_tree("accounts") catch e { panic("the fake disk failed: {e}") }
    expect not Fs.is_folder("accounts")
  }) == 0

  expect io.list_names("accounts").size == 1 and Fs.files.has(saved_account)
}

test "an account that can't be saved is still printed" {
  expect watch_into_folder(() => Fs.free_bytes = 0) == 3
  expect causes() == own_exit and logged("can't save the account of kds (pid 40)") == 1
}

test "an account that can't be printed is still saved" {
  expect watch_into_folder(() => Streams.write.answer_next(:failed(:closed))) == 0
  expect Fs.files.has(saved_account) and output() == ""
  expect logged(`can't print the account of kds (pid 40): "standard output": it's closed`) == 1
}

test "with a folder, a stalled reader is waited for once, and for 2 seconds" {
  for pid in [40, 41] { start(FakeProcess { pid }) }
  Streams.stalled = [:output]
  expect watch("40 41 --out accounts", () => {
    for pid in [40, 41] { end(pid, 0) }
  }) == 0

  prints = Streams.write.calls.filter(call => call.args.stream == :output)
  expect prints.map(call => call.args.longest) == [2s] and folder_contents().size == 2
}

test "only the first message waits long for a stalled reader, and they come again when it reads" {
  for pid in 40..80 { start(FakeProcess { pid }) }
  Streams.stalled = [:error]
  expect watch("--name kds --out accounts", () => {
    pass(3s)
    for pid in 40..80 { end(pid, sigterm) }
    pass(3s)
    Streams.stalled = []
    start(FakeProcess { pid: 90 })
    pass(1s)
    stop()
  }) == 0

  expect folder_contents().size == 40 and Streams.messages == ["watching kds (pid 90)"]
}

test "the watcher gives up if its accounts have nowhere to go" {
  Stdout.write_unbuffered.answer_next(:failed(:closed))
  start(FakeProcess { pid: 40 })
  expect watch("--name kds", () => end(40, 0)) == 3 and logged("can't print the account") == 1
}

test "whichever change to the disk fails, the account is saved once" {
  failing = each(0..40)
  watch_until_cut_off([FakeProcess { pid: 40 }], () => {})
  expect watch(resuming, () => {
    end(40, 0)
    Fs.failing_changes = [failing]
    pass(5s)
    Fs.failing_changes = []
    stop()
  }) == 0

  expect_an_account_each([40])
  expect causes() == own_exit
}

test "an account is saved while the watch can't be, and the next run doesn't give another" {
  watch_until_cut_off([FakeProcess { pid: 40 }], () => {
    Fs.denied = [watch_file]
    end(40, 0)
    pass(5s)
    _ = expect_one_account([own_exit])
    expect logged("can't save") == 1
  })

  Fs.denied = []
  expect watch(resuming, stop) == 0
  expect_an_account_each([40])
}

test "an account that can't be saved is reported once, and kept for a later try or the next run" {
  (is_disk_full, is_mended) = (each(false, true), each(false, true))
  start(FakeProcess { pid: 40 })
  room = Fs.free_bytes
  expect watch(resuming, () => {
    end(40, 0)
    pass(500ms)
    if is_disk_full { Fs.free_bytes = 0 } else { Fs.denied = [saved_account] }
    pass(10s)
    expect saved_accounts().is_empty() and causes() == own_exit
    if is_mended {
      Fs.free_bytes = room
      Fs.denied = []
      pass(2500ms)
      expect_an_account_each([40])
    }

    stop()
  }) == if is_mended { 0 } else { 3 }

  expect logged("can't save the account of kds (pid 40)") == 1
  Fs.free_bytes = room
  Fs.denied = []
  expect watch(resuming, stop) == 0
  expect_an_account_each([40])
  _ = expect_one_account([own_exit])
}

test "a resuming watcher replaces no file, even one that appears under the name that it chose" {
  is_late = each(false, true)
  start(FakeProcess { pid: 40 })
  expect watch(resuming, () => {
    end(40, 0)
    if is_late {
      Fs.denied = [saved_account]
      pass(2s)
    }

    Fs.files[saved_account] = copy "earlier".bytes
    Fs.denied = []
    pass(5s)
    stop()
  }) == 0

  expect Fs.files[saved_account] == "earlier"
  expect folder_names()
    == [".watch", "2027-03-01T090000Z-pid40-2.txt", "2027-03-01T090000Z-pid40.txt"]
}
