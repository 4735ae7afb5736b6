// Tests each explanation of a death.
import ./death { Death }
import ./family_clues
import ./limit_clues
import ./oom_clues
import ./oom_ledger { Ledger, Share, Suspect }
import ./standard
import ./verdicts { Clue, Finding, Verdict, weak_against }
import ./words

// A sample that's older than this says little about the moment of death.
const stale_after = 30s

pub data Inquest { death: Death, share: Share?, findings: List<Finding>, verdict: Verdict }

// Weakens clues that come from the record, if it stopped long before the death.
fn allow_for_age(death: Death, take clues: List<Clue>) -> List<Clue> {
  claim if standard.is_fresh(death) {
    result == old clues
  } else {
    not standard.has_strong_clue(result)
  }

  if death.unseen_time() <= stale_after { return clues }
  for edit clue in clues {
    clue.weight = match clue.weight {
      :strong_for | :weak_for => :weak_for
      :strong_against | :weak_against => :weak_against
    }
  }

  clues + [weak_against("the last sample was {words.seconds(death.unseen_time())} old")]
}

fn gather(death: Death, share: Share?) -> List<Finding> {
  claim every finding in result {
    if finding.explanation == :out_of_memory and finding.has(:strong_for) {
      share is some(:granted(_)) and standard.is_fresh(death) and standard.looks_like_victim(death)
    }
  }

  session = Finding { explanation: :lost_session, clues: family_clues.session(death) }

  // The record's age isn't allowed for here, or doubt about the session would convict the parent.
  is_session_lost = session.standing(death.end.status) == :supported
  [
    Finding {
      explanation: :out_of_memory,
      clues: allow_for_age(death, oom_clues.out_of_memory(death, share)),
    },
    Finding {
      explanation: :processor_limit,
      clues: allow_for_age(death, limit_clues.processor(death)),
    },
    Finding { explanation: :memory_limit, clues: allow_for_age(death, limit_clues.memory(death)) },
    Finding {
      explanation: :descriptor_limit,
      clues: allow_for_age(death, limit_clues.descriptors(death)),
    },
    Finding { explanation: :lost_session, clues: allow_for_age(death, session.clues) },
    Finding { explanation: :dying_parent, clues: family_clues.parent(death, is_session_lost) },
  ]
}

// `others` are the processes that may compete with this one for an out-of-memory kill.
pub fn hold(death: Death, edit ledger: Ledger, others: [Suspect]) -> Inquest {
  claim result.death.end == death.end
  claim result.verdict == verdicts.decide(death.end.status, result.findings)

  // Blaming an out-of-memory kill uses up one that no earlier death has used, for good.
  claim if result.verdict == :likely(:out_of_memory) {
    result.share is some(:granted(kill))
      and not (old ledger).used.has(kill)
      and ledger.used.has(kill)
  }

  claim if result.verdict == :likely(:out_of_memory) {
    standard.is_fresh(death)
      and standard.looks_like_victim(death)
      and result.share is some(:granted(kill))
      and standard.is_timely(death, kill)
  }

  claim every kill in (old ledger).used { ledger.used.has(kill) }

  share = oom_clues.dead_suspect(death).map(suspect => ledger.share(suspect, others))
  findings = gather(death, share)
  Inquest { death, share, verdict: verdicts.decide(death.end.status, findings), findings }
}
