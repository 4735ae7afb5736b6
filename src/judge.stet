// Holds an inquest on each death, against the one ledger of out-of-memory kills for its boot.
import ./death { Death, Restart }
import ./inquest { Inquest }
import ./oom_ledger { Ledger, Suspect }
import ./proc_text { Pid }
import ./roster { Roster }
import ./snapshot { Snapshot }

// It can't be copied, or each copy could use the same kill.
pub unique type Judge { pub readonly ledger: Ledger }
  // A kill that has been used stays used.
  claim every method {
    every kill in old @ledger.used { @ledger.used.has(kill) }
  }

pub fn Judge.new() -> Judge { Judge { ledger: Ledger.new() } }

spec fn blamed_kill(inquest: Inquest) -> Int? {
  if inquest.blames_a_kill() and inquest.share is some(:granted(kill)) { kill } else { none }
}

// Each inquest that blames an out-of-memory kill has its own, which was used up between the two
// ledgers.
spec fn uses_new_kills(inquests: [Inquest], earlier: Ledger, later: Ledger) -> Bool {
  every i in 0..inquests.size {
    if inquests[i].blames_a_kill() {
      blamed_kill(inquests[i]) is some(kill)
        and not earlier.used.has(kill)
        and later.used.has(kill)
        and every j in 0..i { blamed_kill(inquests[j]) != kill }
    }
  }
}

// Judges the deaths that were noticed by `cutoff`, earliest first, and stops watching those
// processes.
pub fn Judge.judge_until(edit self, edit roster: Roster, cutoff: MonotonicTime) -> List<Inquest> {
  // No kill is blamed twice, in this call or in two.
  claim uses_new_kills(result, old @ledger, @ledger)

  // An inquest is only held on a process whose end the tracker has, and has that end's status.
  claim every held in result { (old roster).has_heard_of(held.death) }

  // Each death that's due gets one inquest, and can't get another. The other processes stay
  // watched.
  claim every pid: Pid {
    is_due = (old roster).is_due(pid, cutoff)
    roster.processes.has(pid) == ((old roster).processes.has(pid) and not is_due)
      and result.count(held => held.death.pid == pid) == if is_due { 1 } else { 0 }
  }

  deaths = roster.due_deaths(cutoff)
  if deaths.is_empty() { return [] }

  suspects = roster.suspects()
  roster.release(deaths)
  judge_each(deaths, edit @ledger, suspects)
}

// Takes up what an earlier run saved, and judges the deaths in it, oldest first.
pub fn Judge.take_over(
  edit self,
  edit roster: Roster,
  snapshot: Snapshot,
  restart: Restart?,
) -> List<Inquest> {
  // A kill that the saved ledger has used is blamed neither now, nor later in the same boot.
  claim every held in result {
    if blamed_kill(held) is some(kill) { not snapshot.ledger.used.has(kill) }
  }

  claim if restart is none {
    every kill in snapshot.ledger.used { @ledger.used.has(kill) }
  }

  var deaths = snapshot.deaths.sorted_by(death => death.end.order)
  living = snapshot.living.sorted_by(process => process.record.latest().at)
  var inquests = if restart is some(found) {
    // The machine numbers its kills from 1 again, so the old ledger ends with these deaths.
    var earlier = snapshot.ledger
    deaths += living.map(process => process.death_in_restart(found))
    judge_each(deaths, edit earlier, snapshot.suspects)
  } else {
    @ledger.take_over(snapshot.ledger)
    deaths += living.filter_map(process => roster.take_up(process))
    judge_each(deaths, edit @ledger, snapshot.suspects)
  }

  inquests.sort_by(held => held.death.end.date.seconds())
  inquests
}

// Judges the saved processes that were in doubt, and have now been found gone.
pub fn Judge.settle_doubts(edit self, edit roster: Roster) -> List<Inquest> {
  judge_each(roster.recheck_doubtful(), edit @ledger, [])
}

// Holds an inquest on each death in turn. Each competes with the suspects that are still unjudged.
fn judge_each(
  take deaths: List<Death>,
  edit ledger: Ledger,
  take suspects: List<Suspect>,
) -> List<Inquest> {
  claim uses_new_kills(result, old ledger, ledger)
  claim every kill in (old ledger).used { ledger.used.has(kill) }
  claim every held in result {
    any death in old deaths { death.pid == held.death.pid and death.end == held.death.end }
  }

  claim every pid: Pid {
    result.count(held => held.death.pid == pid) == (old deaths).count(death => death.pid == pid)
  }

  var inquests = List<Inquest>()
  for death in take deaths {
    // Each kill that's been blamed is in the ledger, so the next inquest can't be granted it.
    invariant uses_new_kills(inquests, old ledger, ledger)
    invariant every kill in (old ledger).used { ledger.used.has(kill) }

    suspects.retain(suspect => suspect.pid != death.pid)
    inquests.push(inquest.hold(death, edit ledger, suspects))
  }

  inquests
}
