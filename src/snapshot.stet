// All that the watcher knows at one moment, and the form in which that's saved.
import bytes { Bytes }
import ./death { Death, Delay, LastLook, WatchId }
import ./gap { Dying, LateCount, Resumption }
import ./oom_ledger { Ledger, SavedLedger, SavedSuspect, Suspect }
import ./probe { Identity, Machine, OomAdjustment, Sample }
import ./proc_text { Limits, MachineMemory, Pid, Stat, Usage }
import ./record { Capacity, Record }
import ./relatives { Fate, Relative }
import ./script_clues { time_to_exit }
import ./standard
import ./status { Status }
import ./tracker { End, Mark }
import ./watched { Living }

pub data Snapshot {
  living: List<Living>,
  deaths: List<Death>,      // those that have been seen, and not yet judged
  suspects: List<Suspect>,  // all that were competing with those deaths for a kill
  ledger: Ledger,
}

// Leaves out the kills that none of these processes could have had. One that's watched later is
// seen alive after them all, so what's saved needn't grow with time. The living were all running at
// `heard_at`.
pub fn Snapshot.new(
  take living: List<Living>,
  take deaths: List<Death>,
  take suspects: List<Suspect>,
  ledger: Ledger,
  heard_at: MonotonicTime,
) -> Snapshot {
  claim every death in result.deaths {
    every kill in ledger.used {
      if standard.is_timely(death, kill)
          or (any sample in death.record.samples {
            standard.recently_lacked(death, sample, kill)
          }) {
        result.ledger.used.has(kill)
      }
    }
  }

  claim every process in result.living {
    every kill in ledger.used {
      if process.record.latest().machine.oom_kills is some(before)
          and before < kill
          and process.kills_outlived < kill {
        result.ledger.used.has(kill)
      }
    }
  }

  claim every process in result.living {
    every sample in process.record.samples {
      every kill in ledger.used {
        if heard_at - sample.machine.read_at <= 3s
            and sample.machine.oom_kills is some(before)
            and before < kill {
          result.ledger.used.has(kill)
        }
      }
    }
  }

  counts = living.filter_map(process => kills_survived(process.record, process.kills_outlived))
    + deaths.filter_map(death => kills_survived(death.record, death.kills_outlived))
    + living.filter_map(process => lowest_recent_count(process.record, heard_at))
    + deaths.filter_map(death => lowest_recent_count(death.record, death.end.noticed))
  Snapshot { living, deaths, suspects, ledger: ledger.after(counts) }
}

fn kills_survived(record: Record, kills_outlived: Size) -> Size? {
  max(try record.latest().machine.oom_kills, kills_outlived)
}

// Any process may turn out to be a script, which can have a kill that it survived, if that's
// recent.
fn lowest_recent_count(record: Record, end: MonotonicTime) -> Size? {
  claim every sample in record.samples {
    if end - sample.machine.read_at <= 3s and sample.machine.oom_kills is some(count) {
      result is some(lowest) and lowest <= count
    }
  }

  counts = record.samples.filter_map(sample => {
    if end - sample.machine.read_at <= time_to_exit { sample.machine.oom_kills } else { none }
  })

  counts.min()
}

// Drops the processes that have been judged since the snapshot was taken.
pub fn Snapshot.drop_judged(edit self, judged: Set<WatchId>) {
  claim @living == (old @living).filter(process => not judged.has(process.watch_id))
  claim @deaths == (old @deaths).filter(death => not judged.has(death.watch_id))

  @living.retain(process => not judged.has(process.watch_id))
  @deaths.retain(death => not judged.has(death.watch_id))
  pids = Set.of(@living.map(process => process.identity.pid) + @deaths.map(death => death.pid))
  @suspects.retain(suspect => pids.has(suspect.pid))
}

// A monotonic time and the order of an end mean nothing to another run, so they're saved as
// distances from an origin: the time of the snapshot, and the order that the next end would get.
pub data Origin { time: MonotonicTime, order: Int }

pub data SavedSnapshot {
  living: List<SavedLiving>,
  deaths: List<SavedDeath>,
  suspects: List<SavedSuspect>,
  ledger: SavedLedger,
}

pub SavedSnapshot is Bytes

pub fn Snapshot.saved(self, origin: Origin) -> SavedSnapshot {
  SavedSnapshot {
    living: @living.map(process => origin.save_living(process)),
    deaths: @deaths.map(death => origin.save_death(death)),
    suspects: @suspects.map(suspect => suspect.saved()),
    ledger: @ledger.saved(),
  }
}

pub fn SavedSnapshot.loaded(self, origin: Origin) -> Snapshot {
  Snapshot {
    living: @living.map(process => origin.load_living(process)),
    deaths: @deaths.map(death => origin.load_death(death)),
    suspects: @suspects.map(suspect => suspect.loaded()),
    ledger: @ledger.loaded(),
  }
}

data SavedLiving {
  identity: Identity,
  watch_id: WatchId,
  serial: Int?,
  record: SavedRecord,
  sampled_on: Moment,
  dying: (Duration, Size?)?,
  kills_outlived: Size,
  parent: SavedRelative?,
  former_parent: SavedRelative?,
  leader: SavedRelative?,
}

fn Origin.save_living(self, process: Living) -> SavedLiving {
  SavedLiving {
    identity: process.identity,
    watch_id: process.watch_id,
    serial: process.serial,
    record: @save_record(process.record),
    sampled_on: process.sampled_on,
    dying: process.dying.map(dying => (dying.seen_at - @time, dying.oom_kills)),
    kills_outlived: process.kills_outlived,
    parent: @save_relative(process.parent),
    former_parent: @save_relative(process.former_parent),
    leader: @save_relative(process.leader),
  }
}

fn Origin.load_living(self, saved: SavedLiving) -> Living {
  Living {
    identity: saved.identity,
    watch_id: saved.watch_id,
    serial: saved.serial,
    record: @load_record(saved.record),
    sampled_on: saved.sampled_on,
    dying: saved.dying.map(((seen_at, oom_kills)) => Dying { seen_at: @time + seen_at, oom_kills }),
    kills_outlived: saved.kills_outlived,
    parent: @load_relative(saved.parent),
    former_parent: @load_relative(saved.former_parent),
    leader: @load_relative(saved.leader),
  }
}

// This keeps the layout that earlier versions saved. Of a death's two counts of kills, it only has
// the one that's weighed.
data SavedDeath {
  pid: Pid,
  watch_id: WatchId,
  record: SavedRecord,
  end: SavedEnd,
  parent: SavedRelative?,
  leader: SavedRelative?,
  is_terminal_gone: Bool,
  dying_since: Duration?,
  oom_kills: Size?,
  kills_outlived: Size,
  resumption: Resumption?,
  old_kills: Size = 0,
  late_count: LateCount? = none,
  look_delay: Delay = 0s,
}

fn Origin.save_death(self, death: Death) -> SavedDeath {
  SavedDeath {
    pid: death.pid,
    watch_id: death.watch_id,
    record: @save_record(death.record),
    end: @save_end(death.end),
    parent: @save_relative(death.parent),
    leader: @save_relative(death.leader),
    is_terminal_gone: death.last_look.is_terminal_gone,
    dying_since: death.dying.map(dying => dying.seen_at - @time),
    oom_kills: death.kills_after(),
    kills_outlived: death.kills_outlived,
    resumption: death.resumption,
    old_kills: death.last_look.old_kills,
    late_count: death.late_count,
    look_delay: death.last_look.delay,
  }
}

fn Origin.load_death(self, saved: SavedDeath) -> Death {
  Death {
    pid: saved.pid,
    watch_id: saved.watch_id,
    record: @load_record(saved.record),
    end: @load_end(saved.end),
    parent: @load_relative(saved.parent),
    leader: @load_relative(saved.leader),
    dying: saved.dying_since.map(since => Dying {
      seen_at: @time + since,
      oom_kills: saved.oom_kills,
    }),
    last_look: LastLook {
      oom_kills: if saved.dying_since is none { saved.oom_kills } else { none },
      old_kills: saved.old_kills,
      is_terminal_gone: saved.is_terminal_gone,
      delay: saved.look_delay,
    },
    kills_outlived: saved.kills_outlived,
    resumption: saved.resumption,
    late_count: saved.late_count,
  }
}

data SavedRecord { capacity: Capacity, samples: List<SavedSample> } where samples.size > 0

data SavedSample {
  at: Duration,
  stat: Stat,
  usage: Usage,
  limits: Limits,
  descriptors: Size?,
  oom_adjustment: OomAdjustment,
  is_pty_listed: Bool,
  machine: SavedMachine,
  follows_break: Bool,
  counted_cpu: Duration? = none,
}

// `age` is how long before its sample it was read.
data SavedMachine { oom_kills: Size?, memory: MachineMemory?, age: Duration = 0s }

fn Origin.save_record(self, record: Record) -> SavedRecord {
  samples = record.samples.map(sample => SavedSample {
    at: sample.at - @time,
    stat: sample.stat,
    counted_cpu: sample.counted_cpu,
    usage: sample.usage,
    limits: sample.limits,
    descriptors: sample.descriptors,
    oom_adjustment: sample.oom_adjustment,
    is_pty_listed: sample.is_pty_listed,
    machine: SavedMachine {
      oom_kills: sample.machine.oom_kills,
      memory: sample.machine.memory,
      age: sample.at - sample.machine.read_at,
    },
    follows_break: sample.follows_break,
  })

  SavedRecord { capacity: record.capacity, samples }
}

fn Origin.load_record(self, saved: SavedRecord) -> Record {
  samples = saved.samples.map(sample => Sample {
    at: @time + sample.at,
    stat: sample.stat,
    counted_cpu: sample.counted_cpu,
    usage: sample.usage,
    limits: sample.limits,
    descriptors: sample.descriptors,
    oom_adjustment: sample.oom_adjustment,
    is_pty_listed: sample.is_pty_listed,
    machine: Machine {
      read_at: @time + sample.at - sample.machine.age,
      oom_kills: sample.machine.oom_kills,
      memory: sample.machine.memory,
    },
    follows_break: sample.follows_break,
  })

  Record.of(saved.capacity, samples) else panic("a saved record has a sample")
}

data SavedEnd { order: Int, earliest: Duration, noticed: Duration, date: Moment, status: Status? }

fn Origin.save_end(self, end: End) -> SavedEnd {
  SavedEnd {
    order: end.order - @order,
    earliest: end.earliest - @time,
    noticed: end.noticed - @time,
    date: end.date,
    status: end.status,
  }
}

fn Origin.load_end(self, saved: SavedEnd) -> End {
  End {
    order: @order + saved.order,
    earliest: @time + saved.earliest,
    noticed: @time + saved.noticed,
    date: saved.date,
    status: saved.status,
  }
}

type SavedFate =
  | running
  | ended(SavedEnd)
  | already_ended
  | ended_in_break(SavedEnd)
  | lost_in_restart
  | unknown

SavedFate is Bytes { already_ended as "ended_unseen" }

data SavedRelative {
  pid: Pid,
  label: Text,
  fate: SavedFate,
  mark: Mark?,
  has_threads: Bool = false,
}

fn Origin.save_relative(self, known: Relative?) -> SavedRelative? {
  relative = try known
  fate: SavedFate = match relative.fate {
    :running => :running
    :ended(end) => :ended(@save_end(end))
    :already_ended => :already_ended
    :ended_in_break(end) => :ended_in_break(@save_end(end))
    :lost_in_restart => :lost_in_restart
    :unknown => :unknown
  }

  SavedRelative {
    pid: relative.pid,
    label: relative.label,
    fate,
    mark: relative.mark,
    has_threads: relative.has_threads,
  }
}

fn Origin.load_relative(self, known: SavedRelative?) -> Relative? {
  saved = try known
  fate: Fate = match saved.fate {
    :running => :running
    :ended(end) => :ended(@load_end(end))
    :already_ended => :already_ended
    :ended_in_break(end) => :ended_in_break(@load_end(end))
    :lost_in_restart => :lost_in_restart
    :unknown => :unknown
  }

  Relative {
    pid: saved.pid,
    label: saved.label,
    fate,
    mark: saved.mark,
    has_threads: saved.has_threads,
  }
}
