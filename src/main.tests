// These tests run the real main on a fake machine, in simulated time. The scripts in test/ use real
// processes.
import system { FakeDisk, FakeEnv, FakeLog, FakeStdout }
import tasks
import ./exits { Exits }
import ./fake_exits { FakeExits }
import ./fake_proc { FakeProcess, hide, mib, show, show_machine }

with Env = FakeEnv.new(),
  Fs, Disk, FileInfo, FileControl = FakeDisk.new(),
  Exits = FakeExits {},
  Stdout, Console = FakeStdout.new(),
  Log = FakeLog.new()

const sigkill = 9

fn start(process: FakeProcess) {
  show(process)
  Exits.running.add(process.pid)
}

fn end(pid: Int, wait_status: Int?) {
  hide(pid)
  Exits.end(pid, wait_status)
}

fn pass(time: Duration) { _ = tasks.sleep(time) }

// Runs the watcher beside a story, which begins once it's watching. Returns its exit code.
fn watch(arguments: Str, story: fn()) -> u8 {
  show_machine()
  Env.arguments = arguments.words().map(word => "{word}")
  (exit_code, _) = tasks.all(
    () => main(),
    () => {
      pass(110ms)
      story()
    },
  )
  exit_code
}

fn output() -> Text { Stdout.out.utf8_lossy() }

fn logged(words: Str) -> Int { Log.lines.count(line => line.contains(words)) }

test "an account has the exit status and the last moments" {
  start(FakeProcess { pid: 40 })
  expect watch("40", () => {
    pass(1s)
    show(FakeProcess { pid: 40, memory: 30 * mib, cpu: 250ms, descriptors: 9 })
    pass(500ms)
    end(40, 3 << 8)
  }) == 0

  expect output() == """
    kds (pid 40) vanished at 2027-03-01T09:00:01Z
    Exit status: exited with code 3

    Last moments:
    before    memory  processor  descriptors  parent  terminal  free memory  OOM kills
    1.67 s  20.0 MiB     0.00 s            5       1      none    600.0 MiB          0
    1.17 s  20.0 MiB     0.00 s            5       1      none    600.0 MiB          0
    0.67 s  20.0 MiB     0.00 s            5       1      none    600.0 MiB          0
    0.17 s  30.0 MiB     0.25 s            9       1      none    600.0 MiB          0


    """
  expect Exits.pidfds.is_empty()
}

test "a process that becomes unreadable isn't declared dead" {
  start(FakeProcess { pid: 40 })
  expect watch("40", () => {
    match each(0..3) {
      0 => hide(40)
      1 => Fs.denied = ["/proc/40/stat"]
      else => Fs.files["/proc/40/stat"] = []
    }

    pass(1m)
    expect output() == "" and logged("kds (pid 40) is still running, but can't be read") == 1
    Fs.denied = []
    show(FakeProcess { pid: 40 })
    pass(1s)
    expect output() == "" and logged("kds (pid 40) can be read again") == 1
    end(40, sigkill)
  }) == 0

  expect output().count("vanished at") == 1 and logged("can't be read") == 1
}

test "a process that inherits the pid isn't mistaken for the dead one" {
  start(FakeProcess { pid: 40 })
  expect watch("40 40", () => {
    end(40, none)
    start(FakeProcess { pid: 40, name: "other", start_time: 900, zombie_status: 11 })
  }) == 0

  expect output().count("kds (pid 40) vanished") == 1 and output().contains("not captured")
}

test "a pid that can't be watched is an error" {
  expect watch("40", () => {}) == 1 and logged("can't find a running process with pid 40") == 1

  start(FakeProcess { pid: 40 })
  Exits.is_out_of_descriptors = true
  expect watch("40", () => {}) == 1 and logged("can't watch pid 40: too many open files") == 1
}

test "a wrong command line is refused" {
  expect watch(each("", "0", "kds", "40 --keep 1", "40 --every 0s"), () => {}) == 2
}
