// Writes a machine's /proc on the tests' fake disk.
import io

pub const mib = 1 << 20

pub data FakeProcess {
  pid: Int,
  name: Text = "kds",
  start_time: Int = 500,
  parent: Int = 1,
  session: Int = 1,
  pty: Int? = none,
  cpu: Duration = 0s,
  threads: Int = 1,
  memory: Int = 20 * mib,
  descriptors: Int = 5,
  descriptor_limit: Int = 100,
  oom_adjustment: Int = 0,
  ignores_hangup: Bool = false,
  blocks_sigxcpu: Bool = false,
  has_sigkill_pending: Bool = false,
  cpu_limit: Text = "unlimited unlimited",  // soft and hard
  address_space_limit: Text = "unlimited",
  zombie_status: Int? = none,
}

fn stat_text(process: FakeProcess) -> Text {
  var fields = List<Text>.filled(53, "0")
  fields[1] = "{process.pid}"
  fields[2] = "({process.name})"
  fields[3] = if process.zombie_status is none { "S" } else { "Z" }
  fields[4] = "{process.parent}"
  fields[6] = "{process.session}"
  if process.pty is some(number) { fields[7] = "{136 * 256 + number}" }
  fields[14] = "{process.cpu / 10ms}"
  fields[20] = "{process.threads}"
  fields[22] = "{process.start_time}"
  fields[35] = "1"
  fields[52] = "{process.zombie_status else 0}"
  fields[1..].join(" ")
}

fn status_text(process: FakeProcess) -> Text {
  kilobytes = process.memory / 1024
  pending = if process.has_sigkill_pending { "100" } else { "0" }
  """
    VmSize: {kilobytes * 2} kB
    VmRSS: {kilobytes} kB
    VmData: {kilobytes} kB
    VmSwap: 0 kB
    SigPnd: 0
    ShdPnd: {pending}
    SigBlk: {if process.blocks_sigxcpu { "800000" } else { "0" }}
    SigIgn: {if process.ignores_hangup { 1 } else { 0 }}
    SigCgt: 0
    """
}

fn limits_text(process: FakeProcess) -> Text {
  """
    Max cpu time {process.cpu_limit} seconds
    Max data size unlimited unlimited bytes
    Max open files {process.descriptor_limit} 4096 files
    Max address space {process.address_space_limit} unlimited bytes
    """
}

fn put(path: Path, text: Str) {
  io.save(path, text, durable: false) catch e { panic("the fake disk failed: {e}") }
}

fn make_folder(path: Path) {
  io.make_folders(path) catch e { panic("the fake disk failed: {e}") }
}

// Adds the process to /proc, or updates it.
pub fn show(process: FakeProcess) {
  folder: Path = "/proc/{process.pid}"
  make_folder(folder)
  put("{folder}/comm", "{process.name}\n")
  put("{folder}/stat", stat_text(process))
  put("{folder}/status", status_text(process))
  put("{folder}/limits", limits_text(process))
  put("{folder}/oom_score_adj", "{process.oom_adjustment}\n")
  put("{folder}/fd", "x".repeat(process.descriptors))  // Only its size is read.
}

// Takes a process out of /proc, as reaping it or hiding it does.
pub fn hide(pid: Int) {
  io.remove_tree("/proc/{pid}") catch e { panic("the fake disk failed: {e}") }
}

// The machine has 1,000 MiB of memory.
pub fn show_machine(oom_kills: Int = 0, available: Int = 600 * mib) {
  make_folder("/proc")
  put("/proc/vmstat", "oom_kill {oom_kills}\n")
  put("/proc/meminfo", "MemTotal: {1000 * 1024} kB\nMemAvailable: {available / 1024} kB\n")
}

pub fn show_boot(id: Str, date: Moment) {
  make_folder("/proc/sys/kernel/random")
  put("/proc/sys/kernel/random/boot_id", "{id}\n")
  put("/proc/stat", "cpu 1 2 3\nbtime {date.seconds()}\nprocesses 9\n")
}
