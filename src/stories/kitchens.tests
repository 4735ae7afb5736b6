// Displays with their scripts, parents and sessions, as the stories on several subjects need them.
import ../exits { Exits }
import ../fake_proc { FakeProcess, mib, show, show_machine }
import ../main
import ./story { end, pass, start, watch, watch_until_cut_off }

with main

pub fn script(pid: Int = 40) -> FakeProcess { FakeProcess { pid, memory: mib } }

// Watches a script for 4 seconds, on a machine that has had kills before, and then tells the story.
pub fn watch_script(story: fn(), options: Str = "") {
  start(script())
  expect watch("40 {options}", () => {
    show_machine(7)
    pass(4s)
    story()
  }) == 0
}

pub fn watch_with_parent(story: fn()) {
  start(FakeProcess { pid: 30, name: "launcher" })
  start(FakeProcess { pid: 40, parent: 30 })
  expect watch("40", story) == 0
  expect Exits.pidfds.is_empty()
}

pub fn orphan_for(time: Duration) {
  end(30, 0)
  show(FakeProcess { pid: 40, parent: 1 })
  pass(time)
}

pub fn watch_with_launcher_until_cut_off(story: fn()) {
  displays = [FakeProcess { pid: 30, name: "launcher" }, FakeProcess { pid: 40, parent: 30 }]
  watch_until_cut_off(displays, story)
}

pub const pty = "/dev/pts/3"

// The display is a job of a login shell.
pub fn watch_in_session(ignores_hangup: Bool, story: fn()) {
  Fs.files[pty] = []
  start(FakeProcess { pid: 30, name: "bash", session: 30, pty: 3 })
  start(FakeProcess { pid: 40, parent: 30, session: 30, pty: 3, ignores_hangup })
  expect watch("40", story) == 0
  expect Exits.pidfds.is_empty()
}

pub fn close_terminal() { _ = Fs.files.swap_remove(pty) }
