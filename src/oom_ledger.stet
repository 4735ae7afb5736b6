// Shares out the machine's out-of-memory kills among deaths. The kernel only gives a count, so a
// kill is known by its number: kill 5 is the one that took the count from 4 to 5.
import bytes { Bytes }
import ./proc_text { Pid }

// A process that one of the kills may have ended.
pub data Suspect {
  pid: Pid,
  kills_before: Size,    // the count when it was last seen unharmed
  kills_outlived: Size,  // it ran on after the count had reached this, though it couldn't be read
  kills_after: Size,     // the count once it was seen to be dead or dying
  has_sigkill: Bool,     // it's known to have got SIGKILL
  badness: Badness,
  is_script: Bool = false,  // the victim would have been its command
}

// How the kernel ranks its victims: thousandths of the machine's memory, plus oom_score_adj.
pub type Badness = Int where -1000 <= it <= 1 << 60

// A lead of a tenth of the machine's memory.
const clear_lead = 100

pub fn Suspect.could_be(self, kill: Int) -> Bool {
  max(@kills_before, @kills_outlived) < kill <= @kills_after
}

fn Suspect.span(self) -> (Size, Size) { (max(@kills_before, @kills_outlived), @kills_after) }

fn Suspect.outranks(self, other: Suspect) -> Bool {
  if @is_script != other.is_script { return other.is_script }

  // Nothing is known of two scripts' commands, but one that has a later kill can do without these.
  if @is_script { return @kills_after < other.kills_after }
  if @has_sigkill != other.has_sigkill { return @has_sigkill }
  @badness >= other.badness + clear_lead
}

pub type Share =
  | no_kill   // None was counted at the time.
  | all_used  // Those that were have gone to other deaths.
  | outlived  // It ran on after those that are left.
  | contested(rival: Pid)
  | granted(kill: Int)
  | unproven  // One is left, but nobody saw the death.

// It grows only when a watched process dies at the time of a kill.
pub type Ledger {
  pub readonly used: Set<Int> = Set(),
  // These lost a contest. They stay rivals, or the last of the contestants would win by default.
  passed_over: List<Suspect> = [],
}

pub Ledger is Bytes

pub fn Ledger.new() -> Ledger { Ledger {} }

// Whether a suspect has to give way to this rival over a kill. It repeats NOTES.md, and not the
// code.
spec fn has_as_good_a_claim(rival: Suspect, suspect: Suspect, kill: Int) -> Bool {
  is_timely = rival.kills_before < kill <= rival.kills_after and kill > rival.kills_outlived
  is_timely
    and if rival.is_script {
      suspect.is_script and rival.kills_after <= suspect.kills_after
    } else if suspect.is_script {
      true
    } else if rival.has_sigkill == suspect.has_sigkill {
      suspect.badness - rival.badness < 100
    } else {
      rival.has_sigkill
    }
}

// Grants the suspect a kill, unless that could leave too few for rivals with as good a claim.
// `others` are the suspects that haven't been judged yet.
pub fn Ledger.share(edit self, suspect: Suspect, others: [Suspect]) -> Share {
  claim if result is :granted(kill) {
    suspect.kills_before < kill <= suspect.kills_after
      and kill > suspect.kills_outlived
      and not (old @used).has(kill)
      and @used.has(kill)
  }

  // A single kill goes to the suspect if it's the clear winner, and only then.
  claim if suspect.kills_outlived <= suspect.kills_before == suspect.kills_after - 1 {
    kill = suspect.kills_after
    (result == :granted(kill))
      == (not (old @used).has(kill)
        and (every rival in others { not has_as_good_a_claim(rival, suspect, kill) })
        and (every rival in old @passed_over { not has_as_good_a_claim(rival, suspect, kill) }))
  }

  claim every kill in old @used { @used.has(kill) }

  if suspect.kills_after <= suspect.kills_before { return :no_kill }

  var free = List<Int>()
  for count in suspect.kills_before..suspect.kills_after {
    if not @used.has(count + 1) { free.push(count + 1) }
  }

  if free.is_empty() { return :all_used }
  free.retain(kill => suspect.could_be(kill))
  if free.is_empty() { return :outlived }
  rivals = (others + @passed_over).filter(
    other => not suspect.outranks(other) and free.any(kill => other.could_be(kill))
  )
  choices = if suspect.is_script { spare_kills(free, suspect, others) } else { copy free }
  if rivals.size >= free.size or choices.is_empty() {
    @passed_over.push(suspect)
    return :contested(rivals[0].pid)
  }

  needed = @needed_sooner(suspect, others)
  chosen = choices.first_where(kill => not needed.has(kill)) else choices[0]
  @used.add(chosen)
  :granted(chosen)
}

// Returns the kills that a script may take, at no cost to a suspect that may itself be a victim. If
// those all have the script's span of kills, it only matters that there are enough to go around.
fn spare_kills(free: [Int], script: Suspect, others: [Suspect]) -> List<Int> {
  victims = others.filter(other => not other.is_script and other.could_be(other.kills_after))
  are_alike = victims.all(victim => victim.span() == script.span())
  free.filter(kill => are_alike or not victims.any(victim => victim.could_be(kill)))
}

// Adds what an earlier run had shared out, since the machine booted.
pub fn Ledger.take_over(edit self, earlier: Ledger) {
  claim every kill in old @used { @used.has(kill) }
  claim every kill in earlier.used { @used.has(kill) }

  @used.add_all(earlier.used)
  @passed_over.extend(earlier.passed_over)
}

// Returns the part that's about the kills after the count had reached one of these.
pub fn Ledger.after(self, counts: [Size]) -> Ledger {
  claim every kill in @used { result.used.has(kill) == counts.any(count => count < kill) }

  var part = copy self
  part.used.retain(kill => counts.any(count => count < kill))
  part.passed_over.retain(rival => counts.any(count => count < rival.kills_after))
  part
}

// Says what's left for a suspect that died unseen. No kill can prove that, so it takes none.
pub fn Ledger.left_for(self, suspect: Suspect) -> Share {
  claim result is not :granted(_)

  var scratch = copy self
  share = scratch.share(suspect, [])
  if share is :granted(_) | :contested(_) { :unproven } else { share }
}

// Returns the kills to leave for rivals that were dying sooner, and so can't have the later ones.
fn Ledger.needed_sooner(self, suspect: Suspect, others: [Suspect]) -> Set<Int> {
  sooner =
    others.filter(other => other.kills_after < suspect.kills_after and not suspect.outranks(other))
  var needed = Set<Int>()
  for rival in sooner.sorted_by(other => other.kills_after) {
    for kill in rival.kills_before..=rival.kills_after {
      if rival.could_be(kill) and not @used.has(kill) and not needed.has(kill) {
        needed.add(kill)
        break
      }
    }
  }

  needed
}
