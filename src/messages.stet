// Tells whoever runs the watcher what it's doing, on standard error. A message matters less than
// the watch, so it's dropped if its reader has stalled.
import ./streams { Streams }

pub port Messages {
  send(line: LogLine) within forever
}

pub fn tell(line: LogLine) { _ = Messages.send(line) }

// How long a message waits for its reader, and how long once the one before has waited in vain.
const patience = 250ms
const patience_when_stalled = 1ms

pub type ErrorStream { is_stalled: Bool = false }

pub fn ErrorStream.new() -> ErrorStream { ErrorStream {} }

pub ErrorStream is Messages {
  fn send(edit self, line: LogLine) -> Messages.send {
    limit = if @is_stalled { patience_when_stalled } else { patience }
    @is_stalled = match Streams.write(:error, "{line}\n", limit) {
      :ok => false
      :failed(_) | :timed_out | :canceled | :malformed => true
    }

    :ok
  }
}
