// The fake machine for the tests that say `with main`.
import sockets { FakeSignals }
import system { FakeDisk, FakeEnv, FakeLog, FakeStdout }
import unix
import ./exits { Exits }
import ./fake_exits { FakeExits }
import ./fake_stalls { FakeStalls, StallingFs, Stalls }
import ./fake_streams { FakeStreams }
import ./streams { Streams }

with Env = FakeEnv.new(),
  Fs, Disk, FileInfo, FileControl = FakeDisk.new(),
  Exits = FakeExits {},
  Stdout, Console = FakeStdout.new(),
  Signals = FakeSignals.new(),
  Process = unix.FakeProcess.new(),
  Streams = FakeStreams {},
  Stalls = FakeStalls.new(),
  Log = FakeLog.new()

pub fn run_main() -> u8 {
  with Fs = StallingFs {} { main() }
}
