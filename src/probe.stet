// Reads a process's state from /proc. Nothing here can say that a process is dead: a missing file
// may only mean that it has been hidden from us.
import io
import unix { Process }
import ./exits { Exits }
import ./proc_text { Limits, MachineMemory, Pid, Stat, Terminal, Usage }

// A pid alone doesn't name a process, since the kernel reuses them.
pub data Identity { pid: Pid, start_time: Size }

// The state of a living process, and of the machine, at one moment.
pub data Sample {
  at: MonotonicTime,
  stat: Stat,
  counted_cpu: Duration?,  // what the kernel holds against its processor limit, if we know
  usage: Usage,
  limits: Limits,
  descriptors: Size?,  // how many are open, if we may know
  oom_adjustment: OomAdjustment,
  is_pty_listed: Bool,  // its terminal is in our /dev/pts
  machine: Machine,
  follows_break: Bool = false,  // the sample before it is from an earlier run of the watcher
}

pub type OomAdjustment = Int where -1000 <= it <= 1000

// A figure is none if it couldn't be read. A kill that the count lacks came after `read_at`, which
// is well before the time of a sample that has it, if the watcher was held up in between.
pub data Machine { read_at: MonotonicTime, oom_kills: Size?, memory: MachineMemory? }

pub type Look =
  | alive(Sample)
  | leaving  // It's being killed or is exiting, so its figures no longer describe its life.
  | unreadable(reason: Text)

// The text of a file in /proc wasn't in the form that we know.
type Garbled { file: Text }

// Names and other fields in these files needn't be UTF-8.
fn read_text(path: Path) -> Text { io.read(path).utf8_lossy() }

// Returns none if the kernel doesn't count them, or the count can't be read.
pub fn oom_kills() -> Size? {
  proc_text.parse_oom_kills(read_text("/proc/vmstat") catch _ { return none })
}

fn machine_memory() -> MachineMemory? {
  proc_text.parse_machine_memory(read_text("/proc/meminfo") catch _ { return none })
}

pub fn machine() -> Machine {
  read_at = Clock.monotonic()
  Machine { read_at, oom_kills: oom_kills(), memory: machine_memory() }
}

// The id is new at each boot, and a change of the clock only moves the date.
pub data Boot { id: Text, date: Moment, uptime: Duration, seen_at: MonotonicTime }

fn read_parsed<T: Owned>(path: Path, parse: fn(Str) -> T?) -> T {
  parse(read_text(path)) else fail io.error(path, :invalid)
}

pub fn boot() -> Boot {
  id = read_parsed("/proc/sys/kernel/random/boot_id", text => copy try text.words().first())
  date = read_parsed("/proc/stat", text => proc_text.parse_boot_date(text))

  // In this order, a stall can only make what was saved look older than it is.
  seen_at = Clock.monotonic()
  Boot { id, date, uptime: uptime(), seen_at }
}

pub fn uptime() -> Duration {
  read_parsed("/proc/uptime", text => proc_text.parse_uptime(text))
}

// Returns none if it can't be read, for any reason.
pub fn stat(pid: Pid) -> Stat? {
  proc_text.parse_stat(io.read("/proc/{pid}/stat") catch _ { return none })
}

// The kernel keeps only this much of a process's name.
const name_bytes = 15

// Returns the processes that have one of these names, apart from this one and any that we can't
// read.
pub fn find_named(names: [Text]) -> List<Pid> {
  wanted = names.map(name => concat([name.bytes.first_items(name_bytes), "\n"]))
  io.list_names("/proc").filter_map(entry => {
    pid = try Pid.of(try entry.to_int())
    name = io.read("/proc/{pid}/comm") catch _ { return none }
    if wanted.has(name) and pid != Process.pid() { pid } else { none }
  })
}

fn count_descriptors(pid: Pid) -> Size? {
  // Since Linux 6.2 the folder's size is the count, which any user may read.
  size = (io.stat("/proc/{pid}/fd") catch _ { return none })?.size
  if size is some(count) and count > 0 { return Size.of(count) }
  (io.list_names("/proc/{pid}/fd") catch _ { return none }).size
}

// Says whether a pseudo-terminal is in /dev/pts, which it leaves when its other end closes. Returns
// none for any other terminal, or if we can't tell.
pub fn is_pty_listed(terminal: Terminal?) -> Bool? {
  number = try (try terminal).pty_number()
  io.exists("/dev/pts/{number}") catch _ { return none }
}

// Read `machine_before` before you call this. The kernel counts an out-of-memory kill just as it
// sends SIGKILL, so a process that's found alive afterward wasn't among the victims in that count.
pub fn look(identity: Identity, machine_before: Machine) -> Look {
  read_look(identity, machine_before) catch e {
    match e {
      io.Error(error) => :unreadable("{error.unquoted()}")
      Garbled(garbled) => :unreadable("/proc/{identity.pid}/{garbled.file} is in an unknown form")
    }
  }
}

fn read_stat(pid: Pid) -> Stat {
  proc_text.parse_stat(io.read("/proc/{pid}/stat")) else fail Garbled { file: "stat" }
}

fn read_look(identity: Identity, machine_before: Machine) -> Look {
  pid = identity.pid
  main_look = read_thread(pid, pid, machine_before)

  // Checking this afterward shows that what was read came from the right process.
  main_stat = read_stat(pid)
  if main_stat.start_time != identity.start_time {
    return :unreadable("another process has its pid")
  }

  if not main_stat.is_exiting { return main_look }

  // A process lives on if only its main thread ends, and any other thread then has its figures.
  if main_stat.threads <= 1 { return :leaving }
  threads = io.list_names("/proc/{pid}/task").filter_map(name => Pid.of(try name.to_int()))
  other = threads.first_where(thread => thread != pid) else return :leaving
  var other_look = read_thread(pid, other, machine_before) catch _ { return :leaving }
  if edit other_look is :alive(sample) { sample.stat.name = main_stat.name }
  other_look
}

// /proc takes a thread's id in place of a pid, and describes that thread's whole process.
fn read_thread(pid: Pid, thread: Pid, machine_before: Machine) -> Look {
  at = Clock.monotonic()
  counted_cpu = Exits.counted_cpu(pid)
  status_text = read_text("/proc/{thread}/status")
  limits_text = read_text("/proc/{thread}/limits")
  adjustment_text = read_text("/proc/{thread}/oom_score_adj")
  descriptors = count_descriptors(thread)

  // This comes last, to vouch that it was still alive when all of the above was read.
  seen = read_stat(thread)
  if seen.is_exiting { return :leaving }

  usage = proc_text.parse_usage(status_text) else fail Garbled { file: "status" }
  if usage.has_sigkill_pending { return :leaving }

  adjustment = adjustment_text.trim().to_int() else fail Garbled { file: "oom_score_adj" }
  :alive(Sample {
    at,
    stat: seen,
    counted_cpu,
    usage,
    limits: proc_text.parse_limits(limits_text) else fail Garbled { file: "limits" },
    descriptors,
    oom_adjustment: OomAdjustment.of(adjustment) else fail Garbled { file: "oom_score_adj" },
    is_pty_listed: is_pty_listed(seen.terminal) == true,
    machine: machine_before,
  })
}
