// Helpers that read back what the watcher has printed and saved.
import ../main
import ../streams { Streams }
import ./story { pass }

with main

// With --out, accounts are printed through Streams.
pub fn output() -> Text { Stdout.out.utf8_lossy() + Streams.output }

pub fn logged(words: Str) -> Int { Streams.messages.count(line => line.contains(words)) }

// The cause in each account so far.
pub fn causes() -> Text {
  output().lines().filter_map(line => line.strip_prefix("Cause: ")).join(" | ")
}

pub const unknown = "unknown. No explanation has strong enough evidence."
pub const own_exit = "it exited by itself, as its exit status shows."
pub const oom = "probably an out-of-memory kill."
pub const power_cut = "Cause: probably a power cut or a restart of the machine.\n"
pub const led_by_kill = "What may have led to that: an out-of-memory kill.\n"
pub const one_sender = "one sender may have signalled both"
pub const perhaps_first = "ended at about the same time, perhaps first (killed by SIGKILL)"

// What each account so far makes of an out-of-memory kill.
pub fn kill_standings() -> Text {
  standings = output().lines().filter_map(line => line.strip_prefix("Out-of-memory kill: "))
  standings.join(" | ")
}

// The age of each sample that an account shows, in seconds.
pub fn sample_ages(account: Str) -> List<F64> {
  account.lines().filter_map(line => line.trim().cut(' ').0.to_float())
}

// The names and the contents of all that's in the accounts' folder.
pub fn folder_contents() -> List<(Text, List<u8>)> { folder_in(Fs.files) }

pub fn folder_in(files: Map<Text, List<u8>>) -> List<(Text, List<u8>)> {
  files.filter_map((path, bytes) => (try path.strip_prefix("accounts/"), bytes))
}

pub fn folder_names() -> List<Text> { folder_contents().map(((name, _)) => name).sorted() }

// The saved accounts, in the order of their names.
pub fn saved_accounts() -> List<Text> {
  folder_contents().sorted().filter_map(((name, contents)) => {
    if name.starts_with(".") { none } else { contents.utf8_lossy() }
  })
}

pub fn expect_one_account(phrases: [Str]) -> Text {
  accounts = saved_accounts()
  expect accounts.size == 1
  for phrase in phrases { expect accounts[0].contains(phrase) }
  accounts[0]
}

pub fn expect_an_account_each(pids: [Int]) {
  accounts = saved_accounts()
  expect accounts.map(account => "{account.cut(')').0})").sorted()
    == pids.map(pid => "kds (pid {pid})")
  expect accounts.all(account => sample_ages(account).size > 0 and account.ends_with("\n"))
  expect folder_names().filter(name => name.starts_with(".") and not name.contains("trial"))
    == [".watch"]
}

pub const watch_file = "accounts/.watch"

// Lets that time pass, and returns the times in it at which the hidden file changed.
pub fn saves_during(time: Duration) -> List<Duration> {
  var saved = copy Fs.files[watch_file], times = List<Duration>()
  started = Clock.monotonic()
  while Clock.monotonic() - started < time {
    pass(10ms)
    if Fs.files[watch_file] != saved {
      saved = Fs.files[watch_file]
      times.push(Clock.monotonic() - started)
    }
  }

  times
}
