// How things are written in an account.
import printf
import time

pub fn process(name: Str, pid: Int) -> Text { "{name} (pid {pid})" }

pub fn seconds(span: Duration) -> Text { "{span.float_seconds().to_fixed(2)} s" }

pub fn date(moment: Moment) -> Text { time.Timestamp.of(moment).format_fixed(0) }

pub fn size(bytes: Int) -> Text { printf.format_size(bytes, :binary) }
