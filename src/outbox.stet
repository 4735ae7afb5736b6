// Sends each account to standard output, and to a folder if there is one. Neither failing stops the
// other, since the terminal may have gone with the process, and the disk may be full.
import error
import io
import system
import ./account
import ./death { Death }
import ./inquest { Inquest }
import ./messages
import ./streams { Streams }
import ./words

// If accounts are being saved, a reader that stalls for this long is given up on.
const printing_patience = 2s

pub type Outbox {
  folder: Path?,
  is_printing: Bool = true,
  pub readonly has_lost_any: Bool = false,  // an account is missing from the place that keeps them
}

pub fn Outbox.open(take folder: Path?) -> Outbox {
  claim if succeeds and old folder is not none { io.save_new returned _ }

  if folder is some(path) {
    io.make_folders(path)
    try_saving(path) catch e {
      fail error.other("can't save accounts in {io.error(path, e.reason)}")
    }
  }

  Outbox { folder }
}

// Saves a hidden file just as an account is saved, and removes it. Permissions alone wouldn't show
// a full disk, or a file system that takes no files.
fn try_saving(folder: Path) {
  claim if succeeds { io.save_new returned _ }

  trial: Path = "{folder}/.trial-{Random.below(Int.max_value())}"
  {
    io.save_new(trial, "This file only tests the folder.\n")
    io.remove(trial)
  } catch e {
    io.remove(trial) catch _ {}  // A failing disk can leave it there after either call.
    fail e
  }
}

// Whether there's still any point in watching.
pub fn Outbox.is_usable(self) -> Bool { @folder is not none or not @has_lost_any }

pub fn Outbox.send(edit self, inquest: Inquest) {
  // With a folder, nothing is printed by the runtime. That could freeze the watch on a stalled
  // terminal, or turn the exit code into 101.
  claim if old @folder is not none {
    Stdout.write never called and Stdout.write_unbuffered never called and Stdout.flush never called
  }

  text = account.write(inquest)
  label = system.unquoted_line(inquest.death.label())
  if @folder is some(folder) {
    save(folder, inquest.death, text) catch e {
      @has_lost_any = true
      messages.tell("can't save the account of {label}: {e}")
    }
  }

  if not @is_printing { return }
  (if @folder is none { io.write_stdout("{text}\n") } else { print_copy("{text}\n") }) catch e {
    if @folder is none { @has_lost_any = true } else { @is_printing = false }
    messages.tell("can't print the account of {label}: {e}")
  }
}

// Prints an account that the folder keeps too, so the reader isn't worth a long wait.
fn print_copy(text: Str) {
  reason: system.FsError = match Streams.write(:output, text, printing_patience) {
    :ok => return
    :failed(cause) => cause
    :timed_out | :canceled => :canceled
    :malformed => :other
  }

  fail io.Error { path: "standard output", reason }
}

// Never replaces a file. A machine without a clock battery can repeat both a time and a pid.
fn save(folder: Path, death: Death, text: Str) {
  io.make_folders(folder)  // Someone may have cleared it away.
  date = words.date(death.end.date).replace(":", "")
  var name = "{date}-pid{death.pid}.txt", copies = 1
  loop {
    io.save_new("{folder}/{name}", text) catch io.Error { reason: :exists, .. } {
      copies += 1
      name = "{date}-pid{death.pid}-{copies}.txt"
      continue
    }

    return
  }
}
