// How things are written in an account.
import printf

pub fn process(name: Str, pid: Int) -> Text { "{name} (pid {pid})" }

pub fn seconds(time: Duration) -> Text { "{time.float_seconds().to_fixed(2)} s" }

pub fn size(bytes: Int) -> Text { printf.format_size(bytes, :binary) }
