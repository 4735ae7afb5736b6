// The tests in this folder run the real main on a fake machine, in simulated time, beside a story
// of what happens there. These helpers tell it. The scripts in test/ use real processes.
import tasks
import ../exits { Exits }
import ../fake_proc { FakeProcess, hide, show, show_boot, show_machine }
import ../main { run_main }
import ../streams { Streams }
import ./results { folder_contents }

with main

pub const sighup = 1
pub const sigkill = 9
pub const sigterm = 15
pub const command_killed = 137 << 8

// `watch` does this if the test hasn't.
pub fn boot(id: Str = "first", date: Moment = Moment.epoch()) {
  show_boot(id, date)
  show_machine()
  start(FakeProcess { pid: 1, name: "init", parent: 0 })
  Fs.files["/proc/uptime"] = copy "60.00 0.00\n".bytes
}

pub fn restart_machine(booted_in: Duration = 0s) {
  for pid in Exits.running.keys() { end(pid, none) }
  Exits.ended = []
  boot("boot {Random.below(1 << 60)}", Clock.now() + booted_in)
}

pub fn start(process: FakeProcess) {
  show(process)
  Exits.running.add(process.pid)
}

// Shows the process as one that has been sent SIGKILL, and is taking its time to end.
pub fn start_dying(process: FakeProcess) {
  show(FakeProcess { ..process, has_sigkill_pending: true })
}

pub fn end(pid: Int, wait_status: Int?) {
  hide(pid)
  Exits.end(pid, wait_status)
}

// Lets time pass, with the machine's uptime keeping up.
pub fn pass(time: Duration) {
  deadline = Clock.monotonic() + time
  while Clock.monotonic() < deadline {
    since = Clock.monotonic()
    _ = tasks.sleep(min(deadline - since, 100ms))
    uptime = Fs.files["/proc/uptime"].cut(' ').0.to_float() else panic("it's a number")
    elapsed = (Clock.monotonic() - since).float_seconds()
    Fs.files["/proc/uptime"] = copy "{(uptime + elapsed).to_fixed(3)} 0.00\n".bytes
  }
}

pub fn wait_until(is_done: fn() -> Bool) {
  deadline = Clock.monotonic() + 2m
  while not is_done() {
    expect Clock.monotonic() < deadline
    pass(5ms)
  }
}

// Runs the watcher beside a story, which begins once it's watching. Returns its exit code. Unless
// the story stops it, it has to end by itself.
pub fn watch(arguments: Str, story: fn()) -> u8 {
  if not Fs.files.has("/proc/uptime") { boot() }

  // The kernel has closed what an earlier run left open, and dropped a signal that came too late.
  Exits.pidfds = Map()
  Exits.ready = []
  Signals.timed = []
  Signals.scheduled = []

  Env.arguments = arguments.words().map(word => "{word}")
  (_, exit_code) = tasks.all(
    () => {
      pass(if arguments.contains("--resume") { 300ms } else { 110ms })  // That has more to save.
      story()
    },
    () => run_main(),
  )
  exit_code
}

pub fn stop() { Signals.after(0s, :term) }

pub const resuming = "--name kds --out accounts --resume"

// A test can't really cut the watcher off, so it stops it, and then puts back what the folder had.
pub fn put_folder_back(contents: [(Text, List<u8>)]) {
  Fs.files.retain((path, _) => not path.starts_with("accounts/"))
  for (name, bytes) in contents { Fs.files["accounts/{name}"] = bytes }
}

// Runs the watcher beside a story, and cuts it off at the end of that, as a SIGKILL would.
pub fn cut_off_after(story: fn()) {
  var left = folder_contents()
  _ = watch(resuming, () => {
    story()
    left = folder_contents()
    stop()
  })

  put_folder_back(left)
  Streams.output = ""
}

// Watches these displays for 7 seconds, and is cut off once the story is over.
pub fn watch_until_cut_off(displays: [FakeProcess], story: fn()) {
  for display in displays { start(display) }
  cut_off_after(() => {
    pass(7s)
    story()
  })

  Streams.messages = []
}
