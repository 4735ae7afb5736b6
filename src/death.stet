// All that's known about one death.
import ./proc_text { Pid }
import ./record { Record }
import ./relatives { Relative }
import ./status { Manner }
import ./tracker { End }
import ./words

pub data Death {
  pid: Pid,
  record: Record,
  end: End,
  parent: Relative?,
  leader: Relative?,       // none if it led its own session
  is_terminal_gone: Bool,  // its pseudo-terminal closed after the last sample
  oom_kills: Size?,        // the machine's count just after the death
  kills_outlived: Size,    // it ran on, unreadable, after the count had reached this
}

// Returns none if no status was captured.
pub fn Death.manner(self) -> Manner? { @end.status?.manner() }

// The longest that it may have lived after its last sample.
pub fn Death.unseen_time(self) -> Duration { @end.noticed - @record.latest().at }

pub fn Death.label(self) -> Text { words.process(@record.latest().stat.name, @pid) }
