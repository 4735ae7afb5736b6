// Sends each account to standard output, and to a folder if there is one. Neither failing stops the
// other, since the terminal may have gone with the process, and the disk may be full.
import error
import io
import system
import ./account
import ./death { Death }
import ./inquest { Inquest }
import ./messages
import ./streams { Streams }
import ./words

// If accounts are being saved, a reader that stalls for this long is given up on.
const printing_patience = 2s

pub type Outbox {
  folder: Path?,
  is_printing: Bool = true,
  pub readonly has_lost_any: Bool = false,  // an account is missing from the place that keeps them
}

pub fn Outbox.open(take folder: Path?) -> Outbox {
  claim if succeeds and old folder is not none { io.save_new returned _ }

  if folder is some(path) {
    io.make_folders(path)
    try_saving(path) catch e {
      fail error.other("can't save accounts in {io.error(path, e.reason)}")
    }
  }

  Outbox { folder }
}

// Saves a hidden file just as an account is saved, and removes it. Permissions alone wouldn't show
// a full disk, or a file system that takes no files.
fn try_saving(folder: Path) {
  claim if succeeds { io.save_new returned _ }

  trial: Path = "{folder}/.trial-{Random.below(Int.max_value())}"
  {
    io.save_new(trial, "This file only tests the folder.\n")
    io.remove(trial)
  } catch e {
    io.remove(trial) catch _ {}  // A failing disk can leave it there after either call.
    fail e
  }
}

// Whether there's still any point in watching.
pub fn Outbox.is_usable(self) -> Bool { @folder is not none or not @has_lost_any }

pub fn Outbox.send(edit self, inquest: Inquest) {
  // With a folder, nothing is printed by the runtime. That could freeze the watch on a stalled
  // terminal, or turn the exit code into 101.
  claim if old @folder is not none {
    Stdout.write never called and Stdout.write_unbuffered never called and Stdout.flush never called
  }

  text = account.write(inquest)
  if @folder is some(folder) {
    save(folder, inquest.death, text) catch e {
      @has_lost_any = true
      report_unsaved(inquest.death.label(), e)
    }
  }

  @print(inquest.death, text)
}

// Only prints an account, which leaves saving it to the caller.
pub fn Outbox.print(edit self, death: Death, text: Str) {
  claim if old @folder is not none {
    Stdout.write never called and Stdout.write_unbuffered never called and Stdout.flush never called
  }

  if not @is_printing { return }
  (if @folder is none { io.write_stdout("{text}\n") } else { print_copy("{text}\n") }) catch e {
    if @folder is none { @has_lost_any = true } else { @is_printing = false }
    messages.tell("can't print the account of {system.unquoted_line(death.label())}: {e}")
  }
}

// Prints an account that the folder keeps too, so the reader isn't worth a long wait.
fn print_copy(text: Str) {
  reason: system.FsError = match Streams.write(:output, text, printing_patience) {
    :ok => return
    :failed(cause) => cause
    :timed_out | :canceled => :canceled
    :malformed => :other
  }

  fail io.Error { path: "standard output", reason }
}

pub fn report_unsaved(label: Str, failure: io.Error) {
  messages.tell("can't save the account of {system.unquoted_line(label)}: {failure}")
}

// The start of the name of a death's account.
pub fn name_stem(death: Death) -> Text {
  "{words.date(death.end.date).replace(":", "")}-pid{death.pid}"
}

// A machine without a clock battery can repeat both a time and a pid.
pub fn file_name(stem: Str, copies: Int) -> Text {
  if copies == 1 { "{stem}.txt" } else { "{stem}-{copies}.txt" }
}

// Never replaces a file.
fn save(folder: Path, death: Death, text: Str) {
  io.make_folders(folder)  // Someone may have cleared it away.
  var copies = 1
  loop {
    io.save_new(
      "{folder}/{file_name(name_stem(death), copies)}",
      text,
    ) catch io.Error { reason: :exists, .. } {
      copies += 1
      continue
    }

    return
  }
}
