// The exit status of a dead process, as the kernel reports it.
import unix

pub type Status = exited(code: u8) | killed(signal: u8, dumped_core: Bool)

// How a shell exits when its command has got SIGKILL.
pub const command_killed: Status = :exited(137)

// A cause of death that a status names by itself.
pub table Cause   | description: Str {
  own_exit        | "it exited by itself"
  crash           | "it crashed"
  processor_limit | "it reached its processor limit"
  file_size_limit | "it reached its limit on a file's size"
  broken_pipe     | "it wrote to a pipe or a socket that had been closed"
}

// What a status says about a death. The last three are signals that anyone could have sent, so they
// say how it died and not why.
pub type Manner = named(Cause) | sigkill | hangup | other_signal

// Reads the number that waitpid gives. Returns none if it isn't that of a dead process.
pub fn decode(wait_status: Int) -> Status? {
  bits = try u16.of(wait_status)
  signal = u8(bits & 0x7f)
  match signal {
    0 => :exited(u8(bits >> 8))
    1..=64 => :killed(signal, (bits & 0x80) != 0)
    else => none
  }
}

table manner_of_signal(signal: u8) -> Manner {
  1                                 => :hangup
  4 or 5 or 6 or 7 or 8 or 11 or 31 => :named(:crash)  // SIGILL, TRAP, ABRT, BUS, FPE, SEGV and SYS
  9                                 => :sigkill
  13                                => :named(:broken_pipe)
  24                                => :named(:processor_limit)
  25                                => :named(:file_size_limit)
  else                              => :other_signal
}

pub fn Status.manner(self) -> Manner {
  match self {
    :exited(_) => :named(:own_exit)
    :killed(signal, _) => manner_of_signal(signal)
  }
}

fn signal_name(number: Int) -> Text {
  kind = unix.SignalKind.of_number(number) else return "signal {number}"
  "SIG{kind.name.upper_ascii()}"
}

pub fn Status.describe(self) -> Text {
  match self {
    :exited(code) => "exited with code {code}"
    :killed(signal, false) => "killed by {signal_name(signal)}"
    :killed(signal, true) => "killed by {signal_name(signal)}, core dumped"
  }
}

// Also says what a shell would mean by it: 128 plus the signal that killed its command.
pub fn Status.explain(self) -> Text {
  if self is :exited(code) and 129 <= code <= 192 {
    return "{@describe()}, which is how a shell reports {signal_name(code - 128)}"
  }

  @describe()
}
