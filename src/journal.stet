// Keeps what the watcher knows in the accounts' folder, so that a later run can resume.
//
// .watch has the processes. A death's account goes into .judged first, with the name that it will
// have, and from then on the process in .watch no longer counts. So wherever a run is cut off, the
// next one either judges the death for the first time, or saves the same text under the same name.
// .judged is a small file of its own so that accounts are still saved while .watch can't be.
import bytes { Bytes }
import crc
import error
import io
import ./account_file { AccountFile }
import ./death { Restart, WatchId }
import ./messages
import ./oom_ledger { Ledger, SavedLedger }
import ./probe { Boot }
import ./snapshot { Origin, SavedSnapshot, Snapshot }

// The least time from one save until the next that has only samples, or that tries again.
const save_interval = 2s

// A watcher that has just been killed holds its lock until its last write has ended.
const lock_patience = 2s

data WatchFile {
  boot_id: Text,
  uptime: Duration,
  date: Moment,
  is_stopped: Bool,  // the watcher saved this as it stopped in good order
  snapshot: SavedSnapshot,
}

WatchFile is Bytes { is_saved = true }

data JudgedFile {
  watch_ids: Set<WatchId> = Set(),      // the judged processes that .watch may still have
  accounts: List<AccountFile> = [],     // those that may not have been saved yet
  ledger: (Text, SavedLedger)? = none,  // a boot's id, and its ledger after the latest verdict
}

JudgedFile is Bytes { is_saved = true }

// The lock is on the folder itself, so it leaves no file, and the kernel drops it at a kill.
type FolderLock { _lock: io.Lock, folder: io.Stat }

fn FolderLock.new(folder: Path, wait: Duration) -> FolderLock {
  lock = io.lock("{folder}/", wait)
  FolderLock { _lock: lock, folder: io.stat(folder) else fail io.error(folder, :missing) }
}

pub type Journal {
  folder: Path,
  lock: FolderLock,
  boot: Boot,
  judged: JudgedFile = JudgedFile {},
  is_judged_stale: Bool = false,  // the file may differ from `judged`
  next_save: MonotonicTime,
  // At first, the file may be damaged, or say that the watcher has stopped.
  is_behind: Bool = true,
  is_failing: Bool = false,
}

pub fn Journal.open(take folder: Path) -> Journal {
  lock = FolderLock.new(folder, lock_patience) catch e {
    if e.reason is :busy {
      fail error.other("another watcher is resuming in {folder.display()}")
    }

    fail error.other("can't resume in {io.error(folder, e.reason)}")
  }

  boot = probe.boot() catch e { fail error.other("can't tell when the machine booted: {e}") }
  Journal { folder, lock, boot, next_save: Clock.monotonic() }
}

// What an earlier run left, and the restart of the machine that has come since, if there was one.
pub data Recovered { snapshot: Snapshot, restart: Restart? }

// Returns none if there's nothing to take up.
pub fn Journal.recover(edit self) -> Recovered? {
  @is_judged_stale = true
  saved = {
    @judged = read_file<JudgedFile>("{@folder}/.judged") else JudgedFile {}
    read_file<WatchFile>("{@folder}/.watch")
  } catch e {
    messages.tell("the hidden files are damaged, so the watch starts afresh: {e}")
    return none
  }

  file = try saved

  // The clock may have been changed, so it's only used if the uptime has begun again.
  uptime = @boot.uptime
  var restart: Restart? = none, age = max(uptime - file.uptime, 0s)
  if file.boot_id != @boot.id {
    restart = Restart {
      booted: @boot.date,
      stopped: if file.is_stopped { file.date } else { none },
    }

    age = max(Clock.now() - file.date, uptime)
  }

  var snapshot = file.snapshot.loaded(Origin { time: @boot.seen_at - age, order: 0 })
  snapshot.drop_judged(@judged.watch_ids)
  if @judged.ledger is some((boot_id, ledger)) and boot_id == file.boot_id {
    snapshot.ledger = ledger.loaded()
  }

  Recovered { snapshot, restart }
}

// Takes the account of a death that has just been judged. The next save writes it.
pub fn Journal.add_account(edit self, watch_id: WatchId, take account: AccountFile) {
  @judged.watch_ids.add(watch_id)
  @judged.accounts.push(account)
}

// Takes the ledger as it is after the latest verdict.
pub fn Journal.note_ledger(edit self, ledger: Ledger) {
  @judged.ledger = (@boot.id, ledger.saved())
}

pub fn Journal.has_unsaved_accounts(self) -> Bool { not @judged.accounts.is_empty() }

pub fn Journal.note_samples(edit self) { @is_behind = true }

pub fn Journal.is_due(self) -> Bool { @is_behind and Clock.monotonic() >= @next_save }

// `next_order` is the order that the next end will get.
pub fn Journal.save(edit self, snapshot: Snapshot, next_order: Int, is_stopped: Bool) {
  was_failing = replace(edit @is_failing, false)
  @save_in_order(snapshot, next_order, is_stopped) catch e {
    @is_failing = true
    if not was_failing {
      messages.tell("can't save the watch, and will keep trying: {e}")
    }

    for edit account in @judged.accounts { account.report(e) }
  }

  @is_behind = @is_failing or @has_unsaved_accounts()
  @next_save = Clock.monotonic() + save_interval
}

// Fails if a hidden file can't be saved.
fn Journal.save_in_order(edit self, snapshot: Snapshot, next_order: Int, is_stopped: Bool) {
  // Until .judged has the new accounts, none is saved, and .watch doesn't drop their processes.
  claim before AccountFile.save(_, _) { Journal.save_judged returned _ }
  claim before Journal.save_watch(_, _, _, _) {
    (old @judged).accounts.is_empty() or Journal.save_judged returned _
  }

  // It's only removed once .watch has dropped them.
  claim before io.remove(_, _) { Journal.save_watch returned _ }

  @keep_folder()
  if @has_unsaved_accounts() {
    @is_judged_stale = true
    @name_accounts()
    @save_judged()
  }

  @save_watch(snapshot, next_order, is_stopped) catch e {
    if @has_unsaved_accounts() {
      @save_accounts()

      // This only keeps it small, and the first failure is the one to tell.
      @save_judged() catch _ {}
    }

    fail e
  }

  @save_accounts()
  if @is_judged_stale {
    @judged.watch_ids.clear()
    if @has_unsaved_accounts() { @save_judged() } else { io.remove("{@folder}/.judged") }
    @is_judged_stale = false
  }
}

fn Journal.name_accounts(edit self) {
  var taken = Set.of(io.list_names(@folder) + @judged.accounts.filter_map(account => account.name))
  for edit account in @judged.accounts { account.reserve_name(edit taken) }
}

fn Journal.save_judged(self) {
  claim if succeeds { io.save returned _ }

  io.save("{@folder}/.judged", with_checksum(bytes.encode(@judged)))
}

// Keeps those that can't be saved for the next try.
fn Journal.save_accounts(edit self) {
  // Under any name but the one in .judged, a later run would save it again.
  require @judged.accounts.all(account => account.name is not none)

  for saving in replace(edit @judged.accounts, []) {
    var account = saving
    if not account.save(@folder) { @judged.accounts.push(account) }
  }
}

// If the folder has been cleared away, it's made again, and the new one has to be locked.
fn Journal.keep_folder(edit self) {
  if io.stat(@folder) is some(found) and found.is_same_file(@lock.folder) { return }
  io.make_folders(@folder)
  @lock = FolderLock.new(@folder, 0s)
}

fn Journal.save_watch(self, snapshot: Snapshot, next_order: Int, is_stopped: Bool) {
  claim if succeeds { io.save returned _ }

  // In this order, a stall can only make what's saved look older than it is.
  (date, uptime) = (Clock.now(), probe.uptime())
  origin = Origin { time: Clock.monotonic(), order: next_order }
  file = WatchFile { boot_id: @boot.id, date, uptime, is_stopped, snapshot: snapshot.saved(origin) }

  io.save("{@folder}/.watch", with_checksum(bytes.encode(file)))
}

fn with_checksum(take contents: List<u8>) -> List<u8> {
  contents.put_be32(crc.crc32(0, contents))
  contents
}

// Returns none if there's no such file.
fn read_file<T: Bytes<bytes.Anywhere> + Owned>(path: Path) -> T? {
  saved = io.read(path) catch io.Error { reason: :missing, .. } { return none }
  contents = saved.slice(0, saved.size - 4) else fail io.error(path, :invalid)
  if saved.be32(contents.size) != crc.crc32(0, contents) { fail io.error(path, :invalid) }
  bytes.try_decode<T>(contents) else fail io.error(path, :invalid)
}
