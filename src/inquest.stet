// Tests each explanation of a death.
import ./break_clues
import ./death { Death, stale_after }
import ./family_clues
import ./limit_clues
import ./oom_clues
import ./oom_ledger { Ledger, Share, Suspect }
import ./script_clues
import ./standard
import ./verdicts { Clue, Explanation, Finding, Verdict, weak_against }
import ./words

pub data Inquest { death: Death, share: Share?, findings: List<Finding>, verdict: Verdict }

// Its account gives an out-of-memory kill as the cause, or as what may have led to it.
pub spec fn Inquest.blames_a_kill(self) -> Bool {
  @verdict == :likely(:out_of_memory)
    or (@verdict is :certain(_)
      and verdicts.supported(@death.end.status, @findings).has(:out_of_memory))
}

// Weakens clues that come from the record, if it stopped long before the death.
fn allow_for_age(death: Death, take clues: List<Clue>) -> List<Clue> {
  claim if standard.is_fresh(death) {
    result == old clues
  } else {
    not standard.has_strong_clue(result)
  }

  if death.sample_age() <= stale_after { return clues }
  for edit clue in clues {
    clue.weight = match clue.weight {
      :strong_for | :weak_for => :weak_for
      :strong_against | :weak_against => :weak_against
    }
  }

  clues + [weak_against("the last sample was {words.seconds(death.sample_age())} old")]
}

// Weakens clues that rest on the record, as far as the watcher missed what they're about.
fn from_record(
  death: Death,
  share: Share?,
  explanation: Explanation,
  take clues: List<Clue>,
) -> Finding {
  if break_clues.may_rest_on_break(death, explanation, share) {
    clues = break_clues.as_hints(clues)
  }

  // An unseen death may have come right after its last sample, so that has no known age.
  if death.unseen is none { clues = allow_for_age(death, clues) }
  Finding { explanation, clues }
}

// Clues that go by the time of an event, such as a parent's end, have allowed for all that already.
fn from_events(explanation: Explanation, take clues: List<Clue>) -> Finding {
  Finding { explanation, clues }
}

// Returns its claim to an out-of-memory kill, if it has one.
pub fn suspect(death: Death) -> Suspect? {
  match death.kill_target() {
    :itself => oom_clues.dead_suspect(death)
    :its_command => script_clues.suspect(death)
  }
}

fn kill_finding(death: Death, share: Share?) -> Finding {
  // A script's clue is strong just when it has been granted a kill.
  claim if standard.is_script(death) {
    standard.has_strong_clue(result.clues) == (share is some(:granted(_)))
  }

  match death.kill_target() {
    :itself => from_record(death, share, :out_of_memory, oom_clues.out_of_memory(death, share))
    :its_command => from_events(:out_of_memory, script_clues.out_of_memory(death, share))
  }
}

fn gather(death: Death, share: Share?) -> List<Finding> {
  claim every finding in result {
    if standard.has_strong_clue(finding.clues) {
      is_kill = finding.explanation == :out_of_memory
      (not is_kill or share is some(:granted(_)))
        and ((is_kill and standard.is_script(death))
          or (standard.is_met(death, finding.explanation)
            and standard.was_watched(death, finding.explanation, share)))
    }
  }

  session = Finding { explanation: :lost_session, clues: family_clues.session(death) }

  // The record's age isn't allowed for here, or doubt about the session would convict the parent.
  is_session_lost = session.standing(death.end.status) == :supported
  findings: List<Finding> = [
    kill_finding(death, share),
    from_record(death, share, :processor_limit, limit_clues.processor(death)),
    from_record(death, share, :memory_limit, limit_clues.memory(death)),
    from_record(death, share, :descriptor_limit, limit_clues.descriptors(death)),
    from_record(death, share, :lost_session, session.clues),
    from_events(:dying_parent, family_clues.parent(death, is_session_lost)),
  ]

  unseen = death.unseen else return findings
  restart = break_clues.machine_restart(unseen.restart)
  findings + [from_events(:machine_restart, [restart])]
}

spec fn is_a_sixth_of(used: Int, limit: u64?) -> Bool {
  limit is some(allowed) and used * 6 >= Int(allowed)
}

// `others` are the processes that may compete with this one for an out-of-memory kill.
pub fn hold(death: Death, edit ledger: Ledger, others: [Suspect]) -> Inquest {
  claim result.death.pid == death.pid and result.death.end == death.end
  claim result.verdict == verdicts.decide(death.end.status, result.findings)

  // No explanation is blamed on evidence that falls short of the standard.
  claim if result.verdict is :likely(explanation) { standard.is_met(death, explanation) }

  // Blaming an out-of-memory kill uses up one from that time that no earlier death has used, for
  // good.
  claim if result.blames_a_kill() {
    result.share is some(:granted(kill))
      and (if standard.is_script(death) {
        standard.came_just_before(death, kill)
      } else {
        standard.is_timely(death, kill)
      })
      and not (old ledger).used.has(kill)
      and ledger.used.has(kill)
  }

  // An exit is always its own cause, and a kill is only said to have led to one with code 137.
  claim if death.end.status is some(:exited(code)) {
    result.verdict == :certain(:own_exit) and (code == 137 or not result.blames_a_kill())
  }

  claim every kill in (old ledger).used { ledger.used.has(kill) }

  // Whatever the standard says, nobody is sent after a cause that can't have been the killer: a
  // processor limit that the kernel's count had no time to reach, a kill that it was exempt from,
  // or a parent that was still running.
  spec latest = standard.last(death)
  claim if result.verdict == :likely(:processor_limit) {
    latest.counted_cpu is not none
      and [latest.limits.cpu_seconds, latest.limits.hard_cpu_seconds].any(
        limit => standard.may_have_counted_to(death, limit, margin: 40_000)
      )
  }

  claim if result.verdict == :likely(:out_of_memory) { latest.oom_adjustment != -1000 }
  claim if result.verdict == :likely(:dying_parent) {
    death.parent?.fate is some(:ended(end)) and end.order < death.end.order
  }

  // Nor after a parent that may still have been running when the process was already dying.
  claim if result.verdict == :likely(:dying_parent) and death.dying is some(dying) {
    death.parent?.fate is some(:ended(end)) and end.noticed < dying.seen_at
  }

  // Nor after a leak, when the process was last seen with under a sixth of what it was allowed.
  claim if result.verdict == :likely(:descriptor_limit) {
    latest.descriptors is some(count) and is_a_sixth_of(count, latest.limits.descriptors)
  }

  claim if result.verdict == :likely(:memory_limit) {
    is_a_sixth_of(latest.usage.address_space, latest.limits.address_space)
      or is_a_sixth_of(latest.usage.data_size, latest.limits.data_size)
  }

  // A parent that the same signal killed isn't blamed, even as what may have led to the status.
  claim if standard.died_like_its_parent(death) {
    result.verdict != :likely(:dying_parent)
      and not verdicts.supported(death.end.status, result.findings).has(:dying_parent)
  }

  // Nor does it keep a well-supported cause from being named, when that has no other rival.
  claim if standard.died_like_its_parent(death) {
    causes = result.findings.count(
      one => one.explanation != :dying_parent and one.standing(death.end.status) == :supported
    )
    if causes == 1 { result.verdict != :unknown }
  }

  // Nothing but a restart is strongly supported for a death that nobody saw, and it takes no kill.
  claim if death.unseen is not none {
    identical(ledger, old ledger) and every finding in result.findings {
      if standard.has_strong_clue(finding.clues) { finding.explanation == :machine_restart }
    }
  }

  // A restart is tested for such a death alone. If there's no status, it's the cause just when it
  // meets the standard.
  claim result.findings.any(one => one.explanation == :machine_restart)
    == (death.unseen is not none)
  claim if death.end.status is none {
    (result.verdict == :likely(:machine_restart)) == standard.went_down_with_machine(death)
  }

  // If it hasn't been sampled since a break, no limit is blamed, and no kill from before then.
  claim if result.verdict is :likely(explanation) {
    standard.was_watched(death, explanation, result.share)
  }

  share = suspect(death).map(found => {
    if death.unseen is none { ledger.share(found, others) } else { ledger.left_for(found) }
  })

  findings = gather(death, share)
  Inquest { death, share, verdict: verdicts.decide(death.end.status, findings), findings }
}
