// Tests each explanation of a death.
import ./death { Death }
import ./family_clues
import ./limit_clues
import ./verdicts { Clue, Finding, Verdict, weak_against }
import ./words

// A sample that's older than this says little about the moment of death.
const stale_after = 30s

pub data Inquest { death: Death, findings: List<Finding>, verdict: Verdict }

// Weakens clues that come from the record, if it stopped long before the death.
fn allow_for_age(death: Death, take clues: List<Clue>) -> List<Clue> {
  if death.unseen_time() <= stale_after { return clues }
  for edit clue in clues {
    clue.weight = match clue.weight {
      :strong_for | :weak_for => :weak_for
      :strong_against | :weak_against => :weak_against
    }
  }

  clues + [weak_against("the last sample was {words.seconds(death.unseen_time())} old")]
}

fn gather(death: Death) -> List<Finding> {
  session = Finding { explanation: :lost_session, clues: family_clues.session(death) }
  is_session_lost = session.standing(death.end.status) == :supported
  [
    Finding {
      explanation: :processor_limit,
      clues: allow_for_age(death, limit_clues.processor(death)),
    },
    Finding { explanation: :memory_limit, clues: allow_for_age(death, limit_clues.memory(death)) },
    Finding {
      explanation: :descriptor_limit,
      clues: allow_for_age(death, limit_clues.descriptors(death)),
    },
    session,
    Finding { explanation: :dying_parent, clues: family_clues.parent(death, is_session_lost) },
  ]
}

pub fn hold(death: Death) -> Inquest {
  claim result.death.end == death.end
  claim result.verdict == verdicts.decide(death.end.status, result.findings)

  findings = gather(death)
  Inquest { death, verdict: verdicts.decide(death.end.status, findings), findings }
}
