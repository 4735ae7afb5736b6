// A watcher that is held up, in a wait or at each of its reads in turn.
import tasks
import ../exits { Exits }
import ../fake_proc { FakeProcess, mib, show, show_machine }
import ../fake_stalls { Stalls }
import ../main
import ../streams { Streams }
import ./kitchens {
  close_terminal, orphan_for, script, watch_in_session, watch_script, watch_with_parent,
}
import ./results { causes, kill_standings, logged, output, perhaps_first, saves_during, unknown }
import ./story {
  boot, command_killed, cut_off_after, end, pass, resuming, sighup, sigkill, sigterm, start, stop,
  wait_until, watch, watch_until_cut_off,
}

with main

test "a limit isn't forecast through a stall of the watcher" {
  start(FakeProcess { pid: 40 })
  expect watch("40", () => {
    show(FakeProcess { pid: 40, descriptors: 10 })
    pass(450ms)
    Exits.stall = 20s
    pass(100ms)
    end(40, none)
  }) == 0

  expect causes() == unknown and output().contains("it had 10 descriptors open")
}

test "a status that appears while the watcher is held up still outranks the evidence" {
  watch_with_parent(() => {
    orphan_for(0s)
    end(40, none)
    pass(150ms)
    Exits.stall = 5s
    pass(150ms)
    for _, edit pidfd in Exits.pidfds {
      if pidfd.pid == 40 { pidfd.wait_status = 11 }
    }
  })

  expect causes() == "it crashed, as its exit status shows."
}

test "a death isn't judged until the watcher has caught up with its rivals" {
  for pid in [40, 41] { start(FakeProcess { pid, memory: 400 * mib }) }
  expect watch("40 41", () => {
    show_machine(1)
    end(40, sigkill)
    pass(150ms)
    Exits.stall = 5s
    pass(150ms)
    end(41, sigkill)
  }) == 0

  expect causes() == "{unknown} | {unknown}"
}

test "a kill that comes after a script's end, while the watcher is stalled, didn't lead to it" {
  watch_script(() => {
    Exits.stall = 2s
    pass(200ms)
    end(40, command_killed)
    pass(1s)
    show_machine(8)
  })

  expect kill_standings() == "possible" and not output().contains("What may have led")
}

// A process that a kill would explain, and how long before or after its death that can come.
table Victim | memory: Int | wait_status: Int | before: Duration | after: Duration {
  script     | mib         | command_killed   | 3s               | 1s
  display    | 900 * mib   | sigkill          | 30s              | 30s
}

fn blames_a_kill() -> Bool {
  expect output().count("vanished at") == 1
  kill_standings() == "well supported"
}

// Ends pid 40 at about the time of a stall, and tells the story once `delay` has passed.
fn stall_at_death(wait_status: Int, delay: Duration, story: fn()) {
  turn = each(0..=40)
  Stalls.plan(turn, delay + 2s)
  pass(600ms)
  end(40, wait_status)
  pass(delay)
  story()
  expect turn < 40 or not Stalls.has_begun
}

test "wherever the watcher stalls, a kill from too long after a death isn't blamed" {
  victim = each(Victim.all)
  start(FakeProcess { pid: 40, memory: victim.memory })
  expect watch("40", () => {
    stall_at_death(victim.wait_status, victim.after + 10ms, () => show_machine(1))
  }) == 0

  expect not blames_a_kill()
}

test "wherever the watcher stalls, a terminal that closes long after a SIGHUP isn't blamed" {
  watch_in_session(false, () => stall_at_death(sighup, 3010ms, close_terminal))
  expect causes() == unknown
}

test "wherever the watcher stalls for less than the time allowed, a victim keeps its kill" {
  victim = each(Victim.all)
  start(FakeProcess { pid: 40, memory: victim.memory })
  expect watch("40", () => {
    Stalls.plan(each(0..8), victim.after * 9 / 10)
    show_machine(1)
    end(40, victim.wait_status)
  }) == 0

  expect blames_a_kill()
}

test "wherever the watcher stalls, a kill from too long before a death isn't blamed" {
  set_time_limit(120s)
  (victim, is_saved, turn) = (each(Victim.all), each(false, true), each(0..60))
  process = FakeProcess { pid: 40, memory: victim.memory }
  boot()
  start(process)
  if is_saved {
    cut_off_after(() => {})
  }

  Streams.messages = []
  Stalls.plan(turn, victim.before)
  _ = tasks.all(
    () => watch("40 --out accounts --resume", () => {}),
    () => {
      wait_until(() => Stalls.has_begun)
      show_machine(1)
      pass(victim.before + 10ms)
      wait_until(() => logged("watching") > 0)
      end(40, victim.wait_status)
    },
  )

  expect not blames_a_kill()
}

test "wherever either run stalls, a kill that the first one saw doesn't look recent to the next" {
  set_time_limit(120s)
  (is_in_first_run, turn) = (each(true, false), each(0..60))
  watch_until_cut_off([script()], () => {
    while saves_during(50ms).is_empty() {}
    pass(700ms)
    show_machine(1)
    if is_in_first_run {
      Stalls.plan(turn, 4s)
      wait_until(() => Stalls.has_begun)
      pass(4100ms)
    } else {
      pass(1600ms)
    }
  })

  if not is_in_first_run { Stalls.plan(turn, 4s) }
  expect watch(resuming, () => {
    wait_until(() => Stalls.has_begun)
    wait_until(() => logged("watching") > 0)
    end(40, command_killed)
    stop()
  }) == 0

  expect not blames_a_kill()
}

test "wherever the watcher stalls, a parent with threads isn't said to have ended as a result" {
  start(FakeProcess { pid: 30, name: "launcher", threads: 5 })
  start(FakeProcess { pid: 40, parent: 30 })
  expect watch("40", () => {
    Stalls.plan(each(0..4), 2s)
    end(40, sigterm)
    pass(100ms)
    end(30, sigkill)
  }) == 0

  expect output().contains(perhaps_first)
}
