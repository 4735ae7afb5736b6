// An account on its way to a file of its own, which never replaces another.
import io
import system
import ./account
import ./inquest { Inquest }
import ./messages
import ./words

pub data AccountFile {
  label: Text,
  stem: Text,  // the start of its name
  text: Text,
  name: Text? = none,         // if one has been reserved
  is_reported: Bool = false,  // a failure to save it has been
}

pub fn AccountFile.new(inquest: Inquest) -> AccountFile {
  death = inquest.death
  stem = "{words.date(death.end.date).replace(":", "")}-pid{death.pid}"
  AccountFile { label: death.label(), stem, text: account.write(inquest) }
}

// Returns the first name that `try_name` accepts. It may take several, since a machine without a
// clock battery can repeat both a time and a pid.
fn AccountFile.find_name<E>(self, try_name: fn(Str) -> Bool fails E) -> Text {
  var name = "{@stem}.txt", copies = 1
  while not try_name(name) {
    copies += 1
    name = "{@stem}-{copies}.txt"
  }

  name
}

// Chooses its name in advance, so that saving it twice makes only one file.
pub fn AccountFile.reserve_name(edit self, edit taken: Set<Text>) {
  if @name is not none { return }
  free = @find_name(name => not taken.has(name))
  taken.add(free)
  @name = free
}

// Returns false if it can't be saved, and reports that.
pub fn AccountFile.save(edit self, folder: Path) -> Bool {
  @write(folder) catch e {
    @report(e)
    return false
  }

  true
}

fn AccountFile.write(edit self, folder: Path) {
  reserved = @name else {
    io.make_folders(folder)  // Someone may have cleared it away.
    _ = @find_name(name => @create("{folder}/{name}"))
    return
  }

  // The name was free when it was reserved, so the same text there is this very account.
  path: Path = "{folder}/{reserved}"
  if @create(path) or io.read(path) == @text.bytes { return }
  @name = none
  fail io.error(path, :exists)
}

// Returns false if there's a file there already.
fn AccountFile.create(self, path: Path) -> Bool {
  io.save_new(path, @text) catch io.Error { reason: :exists, .. } { return false }
  true
}

// Only the first failure is told.
pub fn AccountFile.report(edit self, failure: io.Error) {
  if replace(edit @is_reported, true) { return }
  messages.tell("can't save the account of {system.unquoted_line(@label)}: {failure}")
}
