// Weighs the evidence about a death, and reaches a verdict.
import ./status { Cause, Manner, Status }

// What circumstantial evidence can point to.
pub table Explanation | title: Str           | phrase: Str {
  out_of_memory       | "Out-of-memory kill" | "an out-of-memory kill"
  processor_limit     | "Processor limit"    | "its processor limit"
  memory_limit        | "Memory limit"       | "its memory limit"
  descriptor_limit    | "Descriptor limit"   | "its descriptor limit"
  lost_session        | "Lost session"       | "a lost session"
  dying_parent        | "Dying parent"       | "its dying parent"
  machine_restart     | "Machine restart"    | "a power cut or a restart of the machine"
}

pub type Weight = strong_for | weak_for | weak_against | strong_against
pub data Clue { weight: Weight, text: Text }

pub fn strong_for(take text: Text) -> Clue { Clue { weight: :strong_for, text } }
pub fn weak_for(take text: Text) -> Clue { Clue { weight: :weak_for, text } }
pub fn weak_against(take text: Text) -> Clue { Clue { weight: :weak_against, text } }
pub fn strong_against(take text: Text) -> Clue { Clue { weight: :strong_against, text } }

// A clue for an explanation, whose strength depends on something else.
pub fn support(is_strong: Bool, take text: Text) -> Clue {
  Clue { weight: if is_strong { :strong_for } else { :weak_for }, text }
}

// The evidence for and against one explanation.
pub data Finding { explanation: Explanation, clues: List<Clue> }

pub fn Finding.has(self, weight: Weight) -> Bool { @clues.any(clue => clue.weight == weight) }

// Whether an explanation could lead to a death in this manner.
table could_lead_to(explanation: Explanation, manner: Manner) -> Bool {
  :out_of_memory                     | :sigkill                                  => true
  :processor_limit                   | :sigkill or :named(:processor_limit)      => true
  // These two limits kill nothing. They make a call fail, and the program then gives up or crashes.
  :memory_limit or :descriptor_limit | :named(:own_exit) or :named(:crash)       => true
  :lost_session                      | :hangup or :named(:own_exit) or :named(:broken_pipe) => true
  // A process can ask for any signal when its parent dies.
  :dying_parent                      | :sigkill or :hangup or :other_signal      => true
  :dying_parent                      | :named(:own_exit) or :named(:broken_pipe) => true
  :machine_restart                   | _                                         => true
  _                                  | _                                         => false
}

pub fn fits(explanation: Explanation, exit_status: Status?) -> Bool {
  captured = exit_status else return true
  could_lead_to(explanation, captured.manner())
    or (explanation == :out_of_memory and captured == status.command_killed)
}

// No number of weak clues adds up to a strong one.
pub type Standing = ruled_out | unlikely | possible | supported

pub fn Finding.standing(self, exit_status: Status?) -> Standing {
  if not fits(@explanation, exit_status) { return :ruled_out }
  if @has(:strong_against) { return :unlikely }
  if @has(:strong_for) { return :supported }
  if @has(:weak_for) { :possible } else { :unlikely }
}

// Returns the explanations that have strong evidence for them and none against.
pub fn supported(exit_status: Status?, findings: [Finding]) -> List<Explanation> {
  findings
    .filter(finding => finding.standing(exit_status) == :supported)
    .map(finding => finding.explanation)
}

pub type Verdict = certain(Cause) | likely(Explanation) | unknown

spec fn is_strong(finding: Finding) -> Bool {
  (any clue in finding.clues { clue.weight == :strong_for })
    and every clue in finding.clues { clue.weight != :strong_against }
}

pub fn decide(exit_status: Status?, findings: [Finding]) -> Verdict {
  // A status that names a cause settles the matter, and nothing else makes a cause certain.
  claim every cause: Cause {
    (result == :certain(cause)) == (exit_status?.manner() == :named(cause))
  }

  // Otherwise a cause is named only if it fits the status, has strong evidence, and has no rival
  // that does too.
  claim if result is :likely(chosen) {
    fits(chosen, exit_status)
      and (any finding in findings { finding.explanation == chosen and is_strong(finding) })
      and every finding in findings {
        if is_strong(finding) and fits(finding.explanation, exit_status) {
          finding.explanation == chosen
        }
      }
  }

  // The cause isn't unknown when just one explanation is like that.
  claim if findings.count(finding => is_strong(finding) and fits(finding.explanation, exit_status))
      == 1 {
    result != :unknown
  }

  // Nobody is sent looking for a memory leak when the kernel can't have been the killer, or for an
  // outside cause when the process chose to exit.
  claim if result == :likely(:out_of_memory) { exit_status is none | some(:killed(9, _)) }
  claim if exit_status is some(:exited(_)) { result == :certain(:own_exit) }

  if exit_status?.manner() is some(:named(cause)) { return :certain(cause) }
  [only] = supported(exit_status, findings) else return :unknown
  :likely(only)
}
