// What's watched, and that each death gets one account.
import unix { Process }
import ../exits { Exits }
import ../fake_proc { FakeProcess, hide, mib, show, show_machine }
import ../main
import ../streams { Streams }
import ./results { causes, led_by_kill, logged, oom, output, own_exit, unknown }
import ./story { end, pass, sigkill, sigterm, start, stop, watch }

with main

test "an account has the exit status and the last moments" {
  start(FakeProcess { pid: 40 })
  expect watch("40", () => {
    pass(1s)
    show(FakeProcess { pid: 40, memory: 30 * mib, cpu: 250ms, descriptors: 9 })
    pass(500ms)
    end(40, 3 << 8)
  }) == 0

  // The samples' ages depend on how long the fake disk takes. account.tests checks that column.
  lines =
    output().split('\n').map(line => if line.get(1) == '.' { "#.##{line[4..]}" } else { "{line}" })
  expect lines.join("\n") == """
    kds (pid 40) vanished at 2027-03-01T09:00:01Z
    Exit status: exited with code 3
    Cause: it exited by itself, as its exit status shows.

    Out-of-memory kill: ruled out by the exit status
      strongly against: such a kill is always by SIGKILL
      against: it held 30.0 MiB of the machine's 1000.0 MiB
    Processor limit: ruled out by the exit status
      strongly against: it had no limit that could kill it
    Memory limit: unlikely
      strongly against: it had no limit on its address space or data
    Descriptor limit: unlikely
      against: it had 9 descriptors open, of the 100 allowed
    Lost session: unlikely
      against: it had no terminal
      against: its session leader, init (pid 1), outlived it
    Dying parent: unlikely
      strongly against: its parent, init (pid 1), outlived it

    Last moments:
    before    memory  processor  descriptors  parent  terminal  free memory  OOM kills
    #.## s  20.0 MiB     0.00 s            5       1      none    600.0 MiB          0
    #.## s  20.0 MiB     0.00 s            5       1      none    600.0 MiB          0
    #.## s  20.0 MiB     0.00 s            5       1      none    600.0 MiB          0
    #.## s  30.0 MiB     0.25 s            9       1      none    600.0 MiB          0


    """
  expect Exits.pidfds.is_empty()
}

test "the record reaches back only as far as --keep" {
  start(FakeProcess { pid: 40, descriptors: 77 })
  (keep, rows) = each((2, 2), (3, 3))
  expect watch("40 --keep {keep}", () => {
    show(FakeProcess { pid: 40 })
    pass(5s)
    end(40, 0)
  }) == 0

  expect output().count("600.0 MiB") == rows and not output().contains(" 77 ")
}

test "a process that becomes unreadable isn't declared dead" {
  start(FakeProcess { pid: 40 })
  expect watch("40", () => {
    match each(0..3) {
      0 => hide(40)
      1 => Fs.denied = ["/proc/40/stat"]
      else => Fs.files["/proc/40/stat"] = []
    }

    pass(1m)
    expect output() == "" and logged("kds (pid 40) is still running, but can't be read") == 1
    Fs.denied = []
    show(FakeProcess { pid: 40 })
    pass(1s)
    expect output() == "" and logged("kds (pid 40) can be read again") == 1
    end(40, sigkill)
  }) == 0

  expect output().count("vanished at") == 1 and logged("can't be read") == 1
}

test "a process that inherits the pid isn't mistaken for the dead one" {
  start(FakeProcess { pid: 40 })
  expect watch("40 40", () => {
    end(40, none)
    start(FakeProcess { pid: 40, name: "other", start_time: 900, zombie_status: 11 })
  }) == 0

  expect output().count("kds (pid 40) vanished") == 1 and output().contains("not captured")
}

test "a name is watched across restarts, and other names aren't" {
  start(FakeProcess { pid: 40, name: "kitchen-display" })
  start(FakeProcess { pid: 41, name: "kitchen" })
  expect watch("--name kitchen-display-v2", () => {
    for pid in [40, 41] { end(pid, sigkill) }
    start(FakeProcess { pid: 40, name: "kitchen-display", start_time: 900 })
    pass(5s)
    end(40, 0)
    pass(5s)
    stop()
  }) == 0

  expect causes() == "{unknown} | {own_exit}" and logged("watching kitchen-display (pid 40)") == 2
}

test "the watcher doesn't watch itself, or a zombie" {
  start(FakeProcess { pid: Process.pid() })
  show(FakeProcess { pid: 40, zombie_status: 0 })
  expect watch("--name kds", stop) == 0 and Streams.messages.is_empty() and output() == ""
}

test "a process that can't be watched is reported once, and tried again" {
  start(FakeProcess { pid: 40 })
  Exits.is_out_of_descriptors = true
  expect watch("--name kds", () => {
    pass(5s)
    Exits.is_out_of_descriptors = false
    pass(1s)
    stop()
  }) == 0

  expect Streams.messages == ["can't watch pid 40: too many open files", "watching kds (pid 40)"]
}

test "a stop loses no death and invents none, and SIGHUP isn't a stop" {
  for pid in [40, 41, 42] { start(FakeProcess { pid }) }
  expect watch("40 41 42", () => {
    Signals.after(0s, :hup)
    pass(5s)
    end(40, 0)
    stop()
    pass(500ms)
    end(41, sigterm)
  }) == 0

  expect causes() == "{own_exit} | {unknown}"
}

test "names and pids can be mixed, and a death just after SIGINT gets its account" {
  for (pid, name) in [(40, "kds"), (41, "till"), (42, "sleep")] { start(FakeProcess { pid, name }) }
  expect watch("--name kds --name till 42 40", () => {
    end(40, sigterm)
    pass(2s)
    Signals.after(0s, :int)
    pass(500ms)
    end(41, sigterm)
  }) == 0

  headings = output().lines().filter(line => line.contains("vanished"))
  expect headings.map(line => line.cut(')').0) == ["kds (pid 40", "till (pid 41"]
  expect logged("watching") == 3
}

test "a death just before a wait fails still gets its account" {
  for pid in [40, 41] { start(FakeProcess { pid }) }
  expect watch("40 41", () => {
    end(40, 0)
    pass(300ms)
    Exits.wait.answer_next(:malformed)
  }) == 1

  expect causes() == own_exit
}

test "a wait that fails is an error, and not a death" {
  start(FakeProcess { pid: 40 })
  Exits.wait.answer_next(:malformed)
  expect watch("40", () => {}) == 1 and output() == "" and logged("broke off") == 1
}

type Slot = Int where 0 <= it <= 2

table Ending | wait_status: Int? | text: Str {
  no_status  | none              | "not captured"
  killed     | 9                 | "killed by SIGKILL"
  exited     | 0                 | "exited with code 0"
  as_script  | 137 << 8          | "exited with code 137, which is how a shell reports SIGKILL"
}

type Event = launch(Slot) | die(Slot, Ending) | conceal(Slot) | oom_kill | pause
type Events = List<Event> where it.size <= 14

// Plays the events. Returns the pid and the status line of each death, in order.
fn play(events: [Event]) -> List<Text> {
  var kills = 0, launches = 0, living = Set<Int>(), deaths = List<Text>()
  for event in events {
    match event {
      :launch(slot) => if not living.has(slot) {
        living.add(slot)
        launches += 1
        start(FakeProcess { pid: 40 + slot, start_time: launches, memory: (slot + 1) * 150 * mib })
        pass(2s)
      }
      :die(slot, ending) => if living.has(slot) {
        _ = living.swap_remove(slot)
        end(40 + slot, ending.wait_status)
        deaths.push("{40 + slot} {ending.text}")
      }
      :conceal(slot) => hide(40 + slot)
      :oom_kill => {
        kills += 1
        show_machine(kills, 5 * mib)
      }
      :pause => pass(700ms)
    }
  }

  deaths
}

test "whatever happens, each death has one account, and each kill explains at most one" (
  events: Events,
) {
  set_time_limit(120s)
  exit_code = watch("--name kds", () => {
    deaths = play([Event.launch(0), :launch(1), :launch(2)] + events)
    stop()
    pass(2s)
    accounts = output().split_text("kds (pid ").list()[1..].map(text => {
      "{text.cut(')').0} {text.lines()[1].trim_prefix("Exit status: ")}"
    })

    expect accounts == deaths
  })

  blamed = output().count(oom) + output().count(led_by_kill)
  expect exit_code == 0 and blamed <= events.count(event => event == :oom_kill)
  for kill in 1..=events.size { expect output().count("number {kill} since boot") <= 1 }
}
