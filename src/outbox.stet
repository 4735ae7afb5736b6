// Keeps each account, and prints it. With --out the folder keeps it, and neither failing stops the
// other, since the terminal may have gone with the process, and the disk may be full. With --resume
// a journal saves it there, along with the watch, and tries again if that fails.
import error
import io
import system
import ./account_file { AccountFile }
import ./inquest { Inquest }
import ./journal { Journal, Recovered }
import ./messages
import ./oom_ledger { Ledger }
import ./snapshot { Snapshot }
import ./streams { Streams }

// If accounts are being saved, a reader that stalls for this long is given up on.
const printing_patience = 2s

// An account is lost if it doesn't reach its keeper.
type Keeper = reader | folder(Path) | journal(Journal)

pub type Outbox {
  keeper: Keeper,
  unsent: List<AccountFile> = [],
  is_printing: Bool = true,
  has_dropped_any: Bool = false,
}

pub fn Outbox.open(take folder: Path?, is_resuming: Bool = false) -> Outbox {
  claim if succeeds and old folder is not none { io.save_new returned _ }

  // The claims on printing go by this.
  claim if succeeds { (result.keeper is :reader) == (old folder is none) }

  path = folder else return Outbox { keeper: :reader }
  io.make_folders(path)
  try_saving(path) catch e {
    fail error.other("can't save accounts in {io.error(path, e.reason)}")
  }

  Outbox { keeper: if is_resuming { :journal(Journal.open(path)) } else { :folder(path) } }
}

// Saves a hidden file just as an account is saved, and removes it. Permissions alone wouldn't show
// a full disk, or a file system that takes no files.
fn try_saving(folder: Path) {
  claim if succeeds { io.save_new returned _ }

  trial: Path = "{folder}/.trial-{Random.below(Int.max_value())}"
  {
    io.save_new(trial, "This file only tests the folder.\n")
    io.remove(trial)
  } catch e {
    io.remove(trial) catch _ {}  // A failing disk can leave it there after either call.
    fail e
  }
}

// Whether an account has failed to reach its keeper. A journal may yet mend that.
pub fn Outbox.has_lost_any(self) -> Bool {
  match @keeper {
    :reader | :folder(_) => @has_dropped_any
    :journal(journal) => journal.has_unsaved_accounts()
  }
}

// Whether there's still any point in watching.
pub fn Outbox.is_usable(self) -> Bool { @keeper is not :reader or not @has_lost_any() }

// Takes the accounts of deaths that have just been judged, and the ledger after those verdicts.
pub fn Outbox.add(edit self, inquests: [Inquest], ledger: Ledger) {
  if inquests.is_empty() { return }
  if edit @keeper is :journal(journal) { journal.note_ledger(ledger) }
  for held in inquests {
    account = AccountFile.new(held)
    if edit @keeper is :journal(journal) { journal.add_account(held.death.watch_id, account) }
    @unsent.push(account)
  }
}

// Sends what has been added. Call `save_watch` first, since that's when a journal saves accounts.
pub fn Outbox.send(edit self) {
  // With a folder, nothing is printed by the runtime. That could freeze the watch on a stalled
  // terminal, or turn the exit code into 101.
  claim if old @keeper is not :reader {
    Stdout.write never called and Stdout.write_unbuffered never called and Stdout.flush never called
  }

  var accounts = replace(edit @unsent, [])
  for edit account in accounts {
    if @keeper is :folder(folder) and not account.save(folder) { @has_dropped_any = true }
    @print(account)
  }
}

fn Outbox.print(edit self, account: AccountFile) {
  claim if old @keeper is not :reader {
    Stdout.write never called and Stdout.write_unbuffered never called and Stdout.flush never called
  }

  if not @is_printing { return }
  text = "{account.text}\n"
  (if @keeper is :reader { io.write_stdout(text) } else { print_copy(text) }) catch e {
    if @keeper is :reader { @has_dropped_any = true } else { @is_printing = false }
    messages.tell("can't print the account of {system.unquoted_line(account.label)}: {e}")
  }
}

// Prints an account that the folder keeps too, so the reader isn't worth a long wait.
fn print_copy(text: Str) {
  reason: system.FsError = match Streams.write(:output, text, printing_patience) {
    :ok => return
    :failed(cause) => cause
    :timed_out | :canceled => :canceled
    :malformed => :other
  }

  fail io.Error { path: "standard output", reason }
}

// The rest is about the watch itself, which only a journal keeps.

pub fn Outbox.recover(edit self) -> Recovered? {
  if edit @keeper is :journal(journal) { journal.recover() } else { none }
}

pub fn Outbox.note_samples(edit self) {
  if edit @keeper is :journal(journal) { journal.note_samples() }
}

pub fn Outbox.is_save_due(self) -> Bool { @keeper is :journal(journal) and journal.is_due() }

// `next_order` is the order that the next end will get.
pub fn Outbox.save_watch(edit self, next_order: Int, is_stopped: Bool, snapshot: fn() -> Snapshot) {
  if edit @keeper is :journal(journal) { journal.save(snapshot(), next_order, is_stopped) }
}
