// Finds the processes that --name asks for.
import ./probe
import ./roster { Roster }

pub type NameSearch { pub readonly names: List<Text>, last_complaints: Set<Text> = Set() }

pub fn NameSearch.new(take names: List<Text>) -> NameSearch { NameSearch { names } }

// Starts to watch each new process that has one of the names, and returns any new complaints. What
// fails is tried again next time, but is only complained of once.
pub fn NameSearch.run(edit self, edit roster: Roster) -> List<Text> {
  var complaints = Set<Text>()
  pids = probe.find_named(@names) catch e {
    complaints.add("can't look for processes: {e.unquoted()}")
    []
  }

  for pid in pids {
    roster.watch(pid) catch e {
      if e is :refused(reason) { complaints.add("can't watch pid {pid}: {reason}") }
    }
  }

  earlier = replace(edit @last_complaints, complaints)
  @last_complaints.difference(earlier).keys()
}
