// Parses the text of the files in /proc. Each parser returns none for text that it can't read.
import printf
import ./status { Status }

// The kernel's own limit on process numbers is 2^22, and a pid_t holds 31 bits.
pub type Pid = Int where 1 <= it < 1 << 31

// The line in /proc/PID/stat.
pub data Stat {
  name: Text,        // safe to print
  is_exiting: Bool,  // its main thread has begun to exit, or is a zombie
  parent: Pid?,      // none for init, or if the parent is outside our PID namespace
  session: Pid?,     // the pid of the session's leader
  terminal: Terminal?,
  cpu: Duration,
  threads: Size,
  start_time: Size,        // in ticks since boot. With the pid, this names one process
  zombie_status: Status?,  // only if it's a zombie whose status we're allowed to see
}

// The kernel's device numbers have 12 bits and 20.
pub type Major = Int where 0 <= it < 1 << 12
pub type Minor = Int where 0 <= it < 1 << 20
pub data Terminal { major: Major, minor: Minor }

// Returns N for /dev/pts/N.
pub fn Terminal.pty_number(self) -> Int? {
  if @major == 136 { @minor } else { none }
}

pub fn Terminal.name(self) -> Text {
  if @pty_number() is some(number) { return "pts/{number}" }
  match (@major, @minor) {
    (4, 0..=63) => "tty{@minor}"
    (4, _) => "ttyS{@minor - 64}"
    else => "device {@major}:{@minor}"
  }
}

fn terminal_of(device: u32) -> Terminal? {
  if device == 0 { return none }
  Terminal { major: (device >> 8) & 0xfff, minor: (device & 0xff) | ((device >> 12) & 0xfff00) }
}

const tick = 10ms       // USER_HZ is 100.
const exiting_flag = 4  // PF_EXITING

pub fn parse_stat(text: [u8]) -> Stat? {
  // A process chooses its own name, which may have spaces, parentheses and line breaks.
  (head, some(tail)) = text.cut_last(')') else return none
  (_, some(name)) = head.cut('(') else return none
  words = tail.words().list()

  state = try words.first()
  is_zombie = state == "Z" or state == "X"
  exit_code = stat_field(words, 52)

  // The kernel shows a status of 0 to a reader who may not see it. It then hides field 35 (wchan)
  // too, which is otherwise nonzero for a zombie. That tells a real 0 from a hidden status.
  is_status_visible = exit_code != 0 or stat_field(words, 35) != 0

  Stat {
    name: printf.replace_control_chars(name.utf8_lossy()),
    is_exiting: is_zombie or ((try stat_field(words, 9)) & exiting_flag) != 0,
    parent: Pid.of(try stat_field(words, 4)),
    session: Pid.of(try stat_field(words, 6)),
    terminal: terminal_of(u32.wrap(try stat_field(words, 7))),  // It's printed as a signed number.
    cpu: tick * (try stat_field(words, 14)) + tick * (try stat_field(words, 15)),
    threads: try Size.of(try stat_field(words, 20)),
    start_time: try Size.of(try stat_field(words, 22)),
    zombie_status: if is_zombie and is_status_visible {
      status.decode(try exit_code)
    } else {
      none
    },
  }
}

// Returns a field by its number in proc(5). The words begin with field 3.
fn stat_field(words: [[u8]], number: Int) -> Int? { (try words.get(number - 3)).to_int() }

// Returns the words after `label`, on the line that begins with it.
fn words_after(text: Str, label: Str) -> List<Str>? {
  for line in text.split('\n') {
    if line.strip_prefix(label) is some(rest) { return rest.words().list() }
  }

  none
}

fn number_after(text: Str, label: Str) -> Size? {
  words = try words_after(text, label)
  Size.of(try (try words.first()).to_int())
}

// Reads a line such as "VmRSS: 120 kB", as bytes.
fn bytes_after(text: Str, label: Str) -> Size? {
  Size.of(try (try number_after(text, label)).checked_mul(1024))
}

// Reads a line such as "SigIgn: 0000000000000001", in which bit n - 1 stands for signal n.
fn signals_after(text: Str, label: Str) -> u32? {
  words = try words_after(text, label)
  u32.of(try (try words.first()).last_bytes(8).parse_digits(16))
}

const sighup_bit: u32 = 1 << 0
const sigkill_bit: u32 = 1 << 8
const sigxcpu_bit: u32 = 1 << 23

// What we use from /proc/PID/status. Sizes are in bytes.
pub data Usage {
  memory: Size,  // in RAM or in swap
  address_space: Size,
  data_size: Size,
  ignores_hangup: Bool,
  survives_sigxcpu: Bool,  // It ignores, catches or blocks it.
  has_sigkill_pending: Bool,
}

pub fn parse_usage(text: Str) -> Usage? {
  ignored = try signals_after(text, "SigIgn:")
  caught = try signals_after(text, "SigCgt:")
  blocked = try signals_after(text, "SigBlk:")
  pending = (try signals_after(text, "SigPnd:")) | (try signals_after(text, "ShdPnd:"))
  Usage {
    memory: try Size.of((try bytes_after(text, "VmRSS:")) + (try bytes_after(text, "VmSwap:"))),
    address_space: try bytes_after(text, "VmSize:"),
    data_size: try bytes_after(text, "VmData:"),
    ignores_hangup: (ignored & sighup_bit) != 0,
    survives_sigxcpu: ((ignored | caught | blocked) & sigxcpu_bit) != 0,
    has_sigkill_pending: (pending & sigkill_bit) != 0,
  }
}

// What we use from /proc/PID/limits, where none means unlimited. All but one are soft limits.
pub data Limits {
  cpu_seconds: u64? = none,
  hard_cpu_seconds: u64? = none,
  descriptors: u64? = none,
  address_space: u64? = none,
  data_size: u64? = none,
}

pub fn parse_limits(text: Str) -> Limits? {
  (cpu_seconds, hard_cpu_seconds) = try limit_after(text, "Max cpu time")
  Limits {
    cpu_seconds,
    hard_cpu_seconds,
    descriptors: (try limit_after(text, "Max open files")).0,
    address_space: (try limit_after(text, "Max address space")).0,
    data_size: (try limit_after(text, "Max data size")).0,
  }
}

// Returns the soft limit and the hard one.
fn limit_after(text: Str, label: Str) -> (u64?, u64?)? {
  [soft, hard, ..] = try words_after(text, label) else return none
  if [soft, hard].any(word => word != "unlimited" and word.to_u64() is none) { return none }
  (soft.to_u64(), hard.to_u64())
}

// The machine's memory in bytes, from /proc/meminfo.
pub data MachineMemory { total: Size, available: Size } where total > 0

pub fn parse_machine_memory(text: Str) -> MachineMemory? {
  total = try bytes_after(text, "MemTotal:")
  if total == 0 { return none }
  MachineMemory { total, available: try bytes_after(text, "MemAvailable:") }
}

// Returns the count of out-of-memory kills since boot, from /proc/vmstat.
pub fn parse_oom_kills(text: Str) -> Size? { number_after(text, "oom_kill ") }

// Returns the time of the boot, in whole seconds by the clock as it's now set, from /proc/stat.
pub fn parse_boot_date(text: Str) -> Moment? {
  words = try words_after(text, "btime ")
  Moment.checked_from_seconds(try (try words.first()).to_int())
}

// Returns the time since the boot, from /proc/uptime.
pub fn parse_uptime(text: Str) -> Duration? {
  Duration.from_float_seconds(try (try text.words().first()).to_float())
}
