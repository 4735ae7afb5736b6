// Shares out the machine's out-of-memory kills among deaths. The kernel only gives a count, so a
// kill is known by its number: kill 5 is the one that took the count from 4 to 5.
import bytes { Bytes }
import ./proc_text { Pid }

// A process whose end one of the kills may explain.
pub data Suspect {
  pid: Pid,
  kills_before: Size,  // the count when it was last seen unharmed
  kills_after: Size,   // the count once it was seen to be dead or dying
  role: Role,
}

// The kill would have hit the process itself, or the command that it ran as a script.
pub type Role = victim(Victim) | script

pub data Victim {
  kills_outlived: Size,  // it ran on after the count had reached this, though it couldn't be read
  has_sigkill: Bool,     // it's known to have got SIGKILL
  badness: Badness,
}

// How the kernel ranks its victims: thousandths of the machine's memory, plus oom_score_adj.
pub type Badness = Int where -1000 <= it <= 1 << 60

// A lead of a tenth of the machine's memory.
const clear_lead = 100

// It could have had the kills after the first of these counts, up to the second.
fn Suspect.span(self) -> (Size, Size) {
  match @role {
    :victim(victim) => (max(@kills_before, victim.kills_outlived), @kills_after)
    :script => (@kills_before, @kills_after)
  }
}

pub fn Suspect.could_be(self, kill: Int) -> Bool {
  (low, high) = @span()
  low < kill <= high
}

fn Suspect.outranks(self, other: Suspect) -> Bool {
  match (@role, other.role) {
    (:victim(own), :victim(theirs)) => own.outranks(theirs)
    (:victim(_), :script) => true
    (:script, :victim(_)) => false
    // Nothing is known of two scripts' commands, but one that has a later kill can do without
    // these.
    (:script, :script) => @kills_after < other.kills_after
  }
}

fn Victim.outranks(self, other: Victim) -> Bool {
  if @has_sigkill != other.has_sigkill { return @has_sigkill }
  @badness >= other.badness + clear_lead
}

pub type Share =
  | no_kill   // None was counted at the time.
  | all_used  // Those that were have gone to other deaths.
  | outlived  // It ran on after those that are left.
  | contested(rival: Pid)
  | granted(kill: Int)
  | unproven  // One is left, but nobody saw the death.

// It grows only when a watched process dies at the time of a kill.
pub type Ledger {
  pub readonly used: Set<Int> = Set(),
  // These lost a contest. They stay rivals, or the last of the contestants would win by default.
  passed_over: List<Suspect> = [],
}

pub fn Ledger.new() -> Ledger { Ledger {} }

spec fn has_outlived(suspect: Suspect, kill: Int) -> Bool {
  suspect.role is :victim(victim) and kill <= victim.kills_outlived
}

// Whether a suspect has to give way to this rival over a kill. It repeats NOTES.md, and not the
// code.
spec fn has_as_good_a_claim(rival: Suspect, suspect: Suspect, kill: Int) -> Bool {
  is_timely = rival.kills_before < kill <= rival.kills_after and not has_outlived(rival, kill)
  :victim(theirs) = rival.role
    else return is_timely and suspect.role == :script and rival.kills_after <= suspect.kills_after
  :victim(own) = suspect.role else return is_timely
  is_timely
    and if theirs.has_sigkill == own.has_sigkill {
      own.badness - theirs.badness < 100
    } else {
      theirs.has_sigkill
    }
}

// Grants the suspect a kill, unless that could leave too few for rivals with as good a claim.
// `others` are the suspects that haven't been judged yet.
pub fn Ledger.share(edit self, suspect: Suspect, others: [Suspect]) -> Share {
  claim if result is :granted(kill) {
    suspect.kills_before < kill <= suspect.kills_after
      and not has_outlived(suspect, kill)
      and not (old @used).has(kill)
      and @used.has(kill)
  }

  // A single kill goes to the suspect if it's the clear winner, and only then.
  claim if suspect.kills_before == suspect.kills_after - 1
      and not has_outlived(suspect, suspect.kills_after) {
    kill = suspect.kills_after
    (result == :granted(kill))
      == (not (old @used).has(kill)
        and (every rival in others { not has_as_good_a_claim(rival, suspect, kill) })
        and (every rival in old @passed_over { not has_as_good_a_claim(rival, suspect, kill) }))
  }

  claim every kill in old @used { @used.has(kill) }

  if suspect.kills_after <= suspect.kills_before { return :no_kill }

  var free = List<Int>()
  for count in suspect.kills_before..suspect.kills_after {
    if not @used.has(count + 1) { free.push(count + 1) }
  }

  if free.is_empty() { return :all_used }
  free.retain(kill => suspect.could_be(kill))
  if free.is_empty() { return :outlived }
  rivals = (others + @passed_over).filter(
    other => not suspect.outranks(other) and free.any(kill => other.could_be(kill))
  )
  choices = match suspect.role {
    :victim(_) => copy free
    :script => spare_kills(free, suspect, others)
  }

  if rivals.size >= free.size or choices.is_empty() {
    @passed_over.push(suspect)
    return :contested(rivals[0].pid)
  }

  needed = @needed_sooner(suspect, others)
  chosen = choices.first_where(kill => not needed.has(kill)) else choices[0]
  @used.add(chosen)
  :granted(chosen)
}

// Returns the kills that a script may take, at no cost to a suspect that may itself be a victim. If
// those all have the script's span of kills, it only matters that there are enough to go around.
fn spare_kills(free: [Int], script: Suspect, others: [Suspect]) -> List<Int> {
  victims = others.filter(other => other.role is :victim(_) and other.could_be(other.kills_after))
  are_alike = victims.all(victim => victim.span() == script.span())
  free.filter(kill => are_alike or not victims.any(victim => victim.could_be(kill)))
}

// Adds what an earlier run had shared out, since the machine booted.
pub fn Ledger.take_over(edit self, earlier: Ledger) {
  claim every kill in old @used { @used.has(kill) }
  claim every kill in earlier.used { @used.has(kill) }

  @used.add_all(earlier.used)
  @passed_over.extend(earlier.passed_over)
}

// Returns the part that's about the kills after the count had reached one of these.
pub fn Ledger.after(self, counts: [Size]) -> Ledger {
  claim every kill in @used { result.used.has(kill) == counts.any(count => count < kill) }

  var part = copy self
  part.used.retain(kill => counts.any(count => count < kill))
  part.passed_over.retain(rival => counts.any(count => count < rival.kills_after))
  part
}

// Says what's left for a suspect that died unseen. No kill can prove that, so it takes none.
pub fn Ledger.left_for(self, suspect: Suspect) -> Share {
  claim result is not :granted(_)

  var scratch = copy self
  share = scratch.share(suspect, [])
  if share is :granted(_) | :contested(_) { :unproven } else { share }
}

// Returns the kills to leave for rivals that were dying sooner, and so can't have the later ones.
fn Ledger.needed_sooner(self, suspect: Suspect, others: [Suspect]) -> Set<Int> {
  sooner =
    others.filter(other => other.kills_after < suspect.kills_after and not suspect.outranks(other))
  var needed = Set<Int>()
  for rival in sooner.sorted_by(other => other.kills_after) {
    for kill in rival.kills_before..=rival.kills_after {
      if rival.could_be(kill) and not @used.has(kill) and not needed.has(kill) {
        needed.add(kill)
        break
      }
    }
  }

  needed
}

// This keeps the layout that earlier versions saved, in which a script has zeros for a victim's
// figures.
pub data SavedSuspect {
  pid: Pid,
  kills_before: Size,
  kills_outlived: Size,
  kills_after: Size,
  has_sigkill: Bool,
  badness: Badness,
  is_script: Bool = false,
}

pub fn Suspect.saved(self) -> SavedSuspect {
  victim = match @role {
    :victim(figures) => figures
    :script => Victim { kills_outlived: 0, has_sigkill: false, badness: 0 }
  }

  SavedSuspect {
    pid: @pid,
    kills_before: @kills_before,
    kills_outlived: victim.kills_outlived,
    kills_after: @kills_after,
    has_sigkill: victim.has_sigkill,
    badness: victim.badness,
    is_script: @role == :script,
  }
}

pub fn SavedSuspect.loaded(self) -> Suspect {
  victim = Victim { kills_outlived: @kills_outlived, has_sigkill: @has_sigkill, badness: @badness }
  role: Role = if @is_script { :script } else { :victim(victim) }
  Suspect { pid: @pid, kills_before: @kills_before, kills_after: @kills_after, role }
}

pub data SavedLedger { used: Set<Int> = Set(), passed_over: List<SavedSuspect> = [] }

pub SavedLedger is Bytes

pub fn Ledger.saved(self) -> SavedLedger {
  claim result.used == @used

  SavedLedger { used: @used, passed_over: @passed_over.map(rival => rival.saved()) }
}

pub fn SavedLedger.loaded(self) -> Ledger {
  claim result.used == @used

  Ledger { used: @used, passed_over: @passed_over.map(rival => rival.loaded()) }
}
