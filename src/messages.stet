// Tells whoever runs the watcher what it's doing, on standard error. A message matters less than
// the watch, so it's dropped if its reader has stalled.
import exec { Exec }
import net { ConnId, Net }
import tasks

pub port Messages {
  send(line: LogLine) within forever
}

pub fn tell(line: LogLine) { _ = Messages.send(line) }

// How long a message waits for its reader, and how long once the one before has waited in vain.
const patience = 250ms
const patience_when_stalled = 1ms

pub type ErrorStream { stream: ConnId?, is_stalled: Bool = false }

pub fn ErrorStream.open() -> ErrorStream {
  :ok(stream) = Exec.standard_stream(:error) else return ErrorStream { stream: none }
  ErrorStream { stream }
}

pub ErrorStream is Messages {
  fn send(edit self, line: LogLine) -> Messages.send {
    if @stream is some(stream) {
      limit = if @is_stalled { patience_when_stalled } else { patience }
      @is_stalled = tasks.limit_waits(limit, () => Net.write(stream, "{line}\n")) is not :sent
    } else {
      Log.line(line)  // This has no time limit, but it's the only way left.
    }

    :ok
  }
}
