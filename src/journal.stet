// Keeps what the watcher knows in the accounts' folder, so that a later run can resume.
import bytes { Bytes }
import crc
import error
import io
import ./death { Restart }
import ./messages
import ./probe { Boot }
import ./snapshot { Origin, SavedSnapshot, Snapshot }

// The least time from one save until the next that has only samples, or that tries again.
const save_interval = 2s

// A watcher that has just been killed holds its lock until its last write has ended.
const lock_patience = 2s

data WatchFile {
  boot_id: Text,
  uptime: Duration,
  date: Moment,
  is_stopped: Bool,  // the watcher saved this as it stopped in good order
  snapshot: SavedSnapshot,
}

WatchFile is Bytes { is_saved = true }

// The lock is on the folder itself, so it leaves no file, and the kernel drops it at a kill.
type FolderLock { _lock: io.Lock, folder: io.Stat }

fn FolderLock.new(folder: Path, wait: Duration) -> FolderLock {
  lock = io.lock("{folder}/", wait)
  FolderLock { _lock: lock, folder: io.stat(folder) else fail io.error(folder, :missing) }
}

pub type Journal {
  folder: Path,
  lock: FolderLock,
  boot: Boot,
  next_save: MonotonicTime,
  // At first, the file may be damaged, or say that the watcher has stopped.
  is_behind: Bool = true,
  is_failing: Bool = false,
}

pub fn Journal.open(take folder: Path) -> Journal {
  lock = FolderLock.new(folder, lock_patience) catch e {
    if e.reason is :busy {
      fail error.other("another watcher is resuming in {folder.display()}")
    }

    fail error.other("can't resume in {io.error(folder, e.reason)}")
  }

  boot = probe.boot() catch e { fail error.other("can't tell when the machine booted: {e}") }
  Journal { folder, lock, boot, next_save: Clock.monotonic() }
}

// What an earlier run left, and the restart of the machine that has come since, if there was one.
pub data Recovered { snapshot: Snapshot, restart: Restart? }

// Returns none if there's nothing to take up.
pub fn Journal.recover(self) -> Recovered? {
  file = try (read_file<WatchFile>("{@folder}/.watch") catch e {
    messages.tell("the saved watch is damaged, so it starts afresh: {e}")
    return none
  })

  // The clock may have been changed, so it's only used if the uptime has begun again.
  uptime = @boot.uptime
  var restart: Restart? = none, age = max(uptime - file.uptime, 0s)
  if file.boot_id != @boot.id {
    restart = Restart {
      booted: @boot.date,
      stopped: if file.is_stopped { file.date } else { none },
    }

    age = max(Clock.now() - file.date, uptime)
  }

  origin = Origin { time: @boot.seen_at - age, order: 0 }
  Recovered { snapshot: file.snapshot.loaded(origin), restart }
}

pub fn Journal.note_samples(edit self) { @is_behind = true }

pub fn Journal.is_due(self) -> Bool { @is_behind and Clock.monotonic() >= @next_save }

// `next_order` is the order that the next end will get.
pub fn Journal.save(edit self, snapshot: Snapshot, next_order: Int, is_stopped: Bool) {
  was_failing = replace(edit @is_failing, false)
  {
    @keep_folder()
    @save_watch(snapshot, next_order, is_stopped)
  } catch e {
    @is_failing = true
    if not was_failing {
      messages.tell("can't save the watch, and will keep trying: {e}")
    }
  }

  @is_behind = @is_failing
  @next_save = Clock.monotonic() + save_interval
}

// If the folder has been cleared away, it's made again, and the new one has to be locked.
fn Journal.keep_folder(edit self) {
  if io.stat(@folder) is some(found) and found.is_same_file(@lock.folder) { return }
  io.make_folders(@folder)
  @lock = FolderLock.new(@folder, 0s)
}

fn Journal.save_watch(self, snapshot: Snapshot, next_order: Int, is_stopped: Bool) {
  origin = Origin { time: Clock.monotonic(), order: next_order }
  file = WatchFile {
    boot_id: @boot.id,
    date: Clock.now(),
    uptime: probe.uptime(),
    is_stopped,
    snapshot: snapshot.saved(origin),
  }

  io.save("{@folder}/.watch", with_checksum(bytes.encode(file)))
}

fn with_checksum(take contents: List<u8>) -> List<u8> {
  contents.put_be32(crc.crc32(0, contents))
  contents
}

// Returns none if there's no such file.
fn read_file<T: Bytes<bytes.Anywhere> + Owned>(path: Path) -> T? {
  saved = io.read(path) catch io.Error { reason: :missing, .. } { return none }
  contents = saved.slice(0, saved.size - 4) else fail io.error(path, :invalid)
  if saved.be32(contents.size) != crc.crc32(0, contents) { fail io.error(path, :invalid) }
  bytes.try_decode<T>(contents) else fail io.error(path, :invalid)
}
