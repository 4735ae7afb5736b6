import unix { SignalKind }

fn described(wait_status: Int) -> Text { decode(wait_status)?.describe() else "not a death" }

test described {
  0      => "exited with code 0"
  0x0300 => "exited with code 3"
  0x8900 => "exited with code 137"
  9      => "killed by SIGKILL"
  0x8b   => "killed by SIGSEGV, core dumped"
  32     => "killed by signal 32"
  0x137f => "not a death"  // This is a stop by SIGSTOP.
  0xffff => "not a death"
  -1     => "not a death"
}

fn explained(code: u8) -> Text { Status.exited(code).explain() }

test explained {
  0   => "exited with code 0"
  128 => "exited with code 128"
  129 => "exited with code 129, which is how a shell reports SIGHUP"
  137 => "exited with code 137, which is how a shell reports SIGKILL"
  139 => "exited with code 139, which is how a shell reports SIGSEGV"
  160 => "exited with code 160, which is how a shell reports signal 32"
  192 => "exited with code 192, which is how a shell reports SIGRT30"
  193 => "exited with code 193"
  255 => "exited with code 255"
}

test "a shell's signal is named as it is for a process that it killed" {
  signal = u8(each(1..=64))
  name = Status.killed(signal, false).explain().replace("killed by ", "")
  expect explained(128 + signal).ends_with(" reports {name}")
}

test "each signal has its manner" {
  kind = each(SignalKind.all)
  expected: Manner = match kind {
    :segv | :bus | :ill | :fpe | :abrt | :trap | :sys => :named(:crash)
    :xcpu => :named(:processor_limit)
    :xfsz => :named(:file_size_limit)
    :pipe => :named(:broken_pipe)
    :kill => :sigkill
    :hup => :hangup
    else => :other_signal
  }

  expect decode(kind.number)?.manner() == expected
}

test "an exit code that imitates a signal is still an exit" {
  expect decode(137 << 8)?.manner() == :named(:own_exit)
}
