// Deaths that come with the loss of a terminal or a session leader.
import ../exits { Exits }
import ../fake_proc { FakeProcess, hide, show }
import ../main
import ./kitchens { close_terminal, pty, watch_in_session }
import ./results { causes, expect_one_account, one_sender, output, own_exit, unknown }
import ./story { end, pass, resuming, sighup, start, stop, watch, watch_until_cut_off }

with main

test "a hangup takes the shell and its job, in either order" {
  watch_in_session(false, () => {
    close_terminal()
    for pid in each([30, 40], [40, 30]) { end(pid, sighup) }
  })

  expect causes() == "probably a lost session." and output().contains(one_sender)
}

test "a session that's lost just before explains a death that has no status" {
  watch_in_session(false, () => {
    end(30, none)
    show(FakeProcess { pid: 40, session: 30 })
    pass(each(0s, 1s))
    end(40, none)
  })

  expect causes() == "probably a lost session."
}

test "a terminal that closes after a death is weak evidence" {
  watch_in_session(false, () => {
    end(40, none)
    end(30, none)
    close_terminal()
  })

  expect causes() == unknown and output().contains("Lost session: possible")
}

test "SIGHUP in a healthy session is weak evidence" {
  watch_in_session(false, () => end(40, sighup))
  expect causes() == unknown and output().contains("Lost session: possible")
}

test "a lost session isn't blamed under nohup" {
  watch_in_session(true, () => {
    close_terminal()
    end(30, none)
    end(40, none)
  })

  expect output().contains("Lost session: unlikely") and output().contains("ignoring SIGHUP")
}

test "a lost session may lead a process that ignores SIGHUP to exit" {
  watch_in_session(true, () => {
    end(30, sighup)
    end(40, 1 << 8)
  })

  expect causes() == own_exit and output().contains("What may have led to that: a lost session.")
}

test "a session leader that was gone before the watch isn't blamed" {
  start(FakeProcess { pid: 40, session: 30 })
  expect watch("40", () => end(40, sighup)) == 0
  expect causes() == unknown and output().contains("pid 30, had ended before we could follow it")
}

test "a terminal that was lost long before isn't blamed" {
  watch_in_session(false, () => {
    close_terminal()
    end(30, sighup)
    show(FakeProcess { pid: 40, session: 30 })
    pass(20s)
    end(40, each(sighup, none))
  })

  expect causes() == unknown and output().contains("lived on after losing its terminal, pts/3")
}

test "a terminal that closed while it couldn't be read doesn't explain a later SIGHUP" {
  watch_in_session(false, () => {
    hide(40)
    close_terminal()
    pass(each(10s, 1m))
    end(40, sighup)
  })

  expect causes() == unknown
    and output().contains("pts/3, closed at some time after its last sample")
}

test "a record that stopped long before doesn't show that it was still in the session" {
  watch_in_session(false, () => {
    hide(40)
    pass(1m)
    for pid in [30, 40] { end(pid, none) }
  })

  expect causes() == unknown and output().contains("Lost session: possible")
}

test "a parent and a terminal that are gone are hints for an unseen death" {
  Fs.files[pty] = []
  shell = FakeProcess { pid: 30, name: "bash", session: 30, pty: 3 }
  watch_until_cut_off([shell, FakeProcess { pid: 40, parent: 30, session: 30, pty: 3 }], () => {})
  close_terminal()
  for pid in [30, 40] { end(pid, sighup) }
  expect watch(resuming, stop) == 0 and causes() == unknown and Exits.pidfds.is_empty()
  _ = expect_one_account([
    "Lost session: possible\n  for: its terminal, pts/3, closed",
    "Dying parent: possible\n  for: its parent, bash (pid 30), ended while the watcher wasn't",
  ])
}
