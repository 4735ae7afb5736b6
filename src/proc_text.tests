// These samples were copied from a real /proc.
fn stat_line(name: Str, state: Str = "S", wchan: Int = 1, exit_code: Int = 0) -> Text {
  "2438 ({name}) {state} 2396 2356 1421 34819 -1 4194304 75 0 0 0 150 25 0 0 20 0 3 0 32024 2990080 389 "
    + "18446744073709551615 94627785965568 94627785983497 140722902781104 0 0 0 0 0 0 {wchan} 0 0 17 1 0 0 "
    + "0 0 0 94627785997584 94627785998848 94628757159936 140722902784107 140722902784116 "
    + "140722902784116 140722902786025 {exit_code}\n"
}

test "a living process's stat" {
  expect parse_stat(stat_line("kds")) == Stat {
    name: "kds",
    is_exiting: false,
    parent: 2396,
    session: 1421,
    terminal: Terminal { major: 136, minor: 3 },
    cpu: 1750ms,
    threads: 3,
    start_time: 32024,
    zombie_status: none,
  }
}

test "a name can't pass for other fields, or reach the terminal" {
  stat = parse_stat(stat_line("a) Z 1 (\n")) else panic("it parses")
  expect stat.name == "a) Z 1 (\u{fffd}" and not stat.is_exiting and stat.parent == 2396
}

test "a zombie's status is only believed if the kernel shows it" {
  expect parse_stat(stat_line("kds", "Z", 1, 9))?.zombie_status == :killed(9, false)
  expect parse_stat(stat_line("kds", "Z", 1, 0))?.zombie_status == :exited(0)
  expect parse_stat(stat_line("kds", "Z", 0, 0))?.zombie_status is none
}

test "the signal that stopped a process isn't an exit status" {
  expect parse_stat(stat_line("kds", "T", 1, 19))?.zombie_status is none
}

fn terminal_name(device: u32) -> Text { terminal_of(device)?.name() else "none" }

test terminal_name {
  0          => "none"
  0x0401     => "tty1"
  0x0440     => "ttyS0"
  0x10882c   => "pts/300"
  0xbc00     => "device 188:0"
  0xffffffff => "device 4095:1048575"
}

const status_file = """
  Name:\tVmRSS: 1 kB
  VmSize:\t    3060 kB
  VmRSS:\t    1600 kB
  VmData:\t     360 kB
  VmSwap:\t     400 kB
  SigPnd:\t0000000000000000
  ShdPnd:\t0000000000000100
  SigBlk:\t0000000000000000
  SigIgn:\t8000000000000001
  SigCgt:\t0000000000800000
  """

test "memory and signals" {
  expect parse_usage(status_file) == Usage {
    memory: 2000 * 1024,
    address_space: 3060 * 1024,
    data_size: 360 * 1024,
    ignores_hangup: true,
    survives_sigxcpu: true,
    has_sigkill_pending: true,
  }
}

const limits_file = """
  Limit                     Soft Limit           Hard Limit           Units
  Max cpu time              60                   70                   seconds
  Max data size             unlimited            unlimited            bytes
  Max open files            1024                 20000                files
  Max address space         18446744073709551614 unlimited            bytes
  """

test "limits" {
  expect parse_limits(limits_file) == Limits {
    cpu_seconds: 60,
    hard_cpu_seconds: 70,
    descriptors: 1024,
    address_space: 18446744073709551614,
  }

  expect parse_limits(limits_file.replace("60", "sixty")) is none
}

test "the machine's memory and kills" {
  expect parse_machine_memory("MemTotal: 8 kB\nMemFree: 1 kB\nMemAvailable: 2 kB\n")
    == MachineMemory { total: 8192, available: 2048 }
  expect parse_oom_kills("pgfault 9\noom_kill 4\n") == 4
  expect parse_oom_kills("pgfault 9\n") is none
}

test "a damaged file doesn't crash a parser" (position: u16, new_byte: u8?) {
  var text = concat([each(stat_line("kds", "Z"), "{status_file}", "{limits_file}")])
  index = Int(position) % text.size
  if new_byte is some(byte) { text[index] = byte } else { text.truncate(index) }
  _ = parse_stat(text)
  _ = parse_usage(text.utf8_lossy())
  _ = parse_limits(text.utf8_lossy())
}

test "the boot's date and the uptime" {
  expect parse_boot_date("cpu  5 0\nbtime 1799462989\nprocesses 9\n")
    == Moment.from_seconds(1799462989)
  expect parse_uptime("52.25 189.49\n") == 52250ms
  expect parse_boot_date("cpu  5 0\n") is none and parse_uptime(each("", "soon", "inf")) is none
}
