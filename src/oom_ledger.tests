fn suspect(
  pid: Pid,
  kills_before: Size,
  kills_after: Size,
  badness: Badness = 300,
  has_sigkill: Bool = true,
  kills_outlived: Size = 0,
) -> Suspect {
  Suspect {
    pid,
    kills_before,
    kills_after,
    role: :victim(Victim { kills_outlived, has_sigkill, badness }),
  }
}

// Judges them in order, each against those that come after it.
fn shares(suspects: [Suspect]) -> List<Share> {
  var ledger = Ledger.new()
  List.filled_by(suspects.size, at => ledger.share(suspects[at], suspects[at + 1..]))
}

test "a kill has to fall within the suspect's time" {
  expect shares([suspect(1, 4, 4), suspect(2, 4, 5), suspect(3, 5, 4)])
    == [:no_kill, :granted(5), :no_kill]
}

test "two equal suspects get two kills, but neither gets a single one" {
  expect shares([suspect(1, 0, 2), suspect(2, 0, 2)]) == [:granted(1), :granted(2)]
  expect shares([suspect(1, 0, 1), suspect(2, 0, 1)]) == [:contested(2), :contested(1)]
}

test "three equal suspects get none of two kills, but a clear leader gets one" {
  equals = [suspect(1, 0, 2), suspect(2, 0, 2)]
  expect shares(equals + [suspect(3, 0, 2)]).all(share => share is :contested(_))
  expect shares(equals + [suspect(3, 0, 2, badness: 400)])
    == [:contested(2), :contested(3), :granted(1)]
}

test "a much larger suspect gets the kill, whichever is judged first" {
  (large, small) = (suspect(1, 0, 1, badness: 700), suspect(2, 0, 1, badness: 20))
  expect shares([large, small]) == [:granted(1), :all_used]
  expect shares([small, large]) == [:contested(1), :granted(1)]
}

test "a contested kill takes a lead of a tenth of the machine's memory" {
  other = suspect(2, 0, 1, badness: 300)
  expect shares([suspect(1, 0, 1, badness: 400), other]) == [:granted(1), :all_used]
  expect shares([suspect(1, 0, 1, badness: 399), other]) == [:contested(2), :contested(1)]
}

test "a captured SIGKILL outranks size" {
  expect shares([suspect(1, 0, 1, badness: 900, has_sigkill: false), suspect(2, 0, 1)])
    == [:contested(2), :granted(1)]
}

test "an old contest doesn't affect a new kill" {
  expect shares([suspect(1, 0, 1), suspect(2, 0, 1), suspect(3, 1, 2)])[2] == :granted(2)
}

test "a suspect neither gets nor contests a kill that it outlived" {
  survivor = suspect(1, 0, 1, badness: 900, kills_outlived: 1)
  expect shares([survivor, suspect(2, 0, 1)]) == [:outlived, :granted(1)]
  expect shares([suspect(2, 0, 1), survivor]) == [:granted(1), :all_used]
  expect shares([Suspect { ..survivor, kills_after: 2 }]) == [:granted(2)]
}

type Count = Int where 0 <= it <= 3

test "no kill is granted twice" (cases: List<(Count, Count, Badness, Bool)>) {
  suspects = cases.map(
    ((before, after, badness, has_sigkill)) => suspect(1, before, after, badness, has_sigkill)
  )
  granted = shares(suspects)
  for kill in 1..=3 { expect granted.count(share => share == :granted(kill)) <= 1 }
}

// A real victim, whose span of time takes in some of the kills on each side of its own.
data Casualty { earlier: Count, later: Count, turn: u8 }

test "if equal suspects each had a kill, none finds them all used" (victims: List<Casualty>) {
  suspects = List.filled_by(victims.size, at => {
    victim = victims[at]
    suspect(at + 1, max(at - victim.earlier, 0), min(at + 1 + victim.later, victims.size))
  })

  judged = shares(suspects.sorted_by(one => victims[one.pid - 1].turn))
  expect judged.all(share => share is :granted(_) | :contested(_))
}

test "a kill is left for a stronger suspect, but not for a weaker one at a rival's cost" {
  expect shares([suspect(1, 0, 2), suspect(2, 0, 1, badness: 700)]) == [:granted(2), :granted(1)]
  expect shares([suspect(1, 0, 2), suspect(2, 0, 1, badness: 20), suspect(3, 1, 2)])
    == [:granted(1), :all_used, :granted(2)]
}

fn script(pid: Pid, kills_before: Size, kills_after: Size) -> Suspect {
  Suspect { pid, kills_before, kills_after, role: :script }
}

test "a script gives way to the weakest of other suspects, whichever is judged first" {
  weakest = suspect(2, 0, 1, badness: -999, has_sigkill: false)
  expect shares([script(1, 0, 1), weakest]) == [:contested(2), :granted(1)]
  expect shares([weakest, script(1, 0, 1)]) == [:granted(1), :all_used]
  expect shares([script(1, 0, 2), suspect(2, each(0, 1), 2)]) == [:granted(1), :granted(2)]
}

test "two scripts need two kills" {
  expect shares([script(1, 0, 1), script(2, 0, 1)]) == [:contested(2), :contested(1)]
  expect shares([script(1, 0, each(1, 2)), script(2, 0, 2)]) == [:granted(1), :granted(2)]
  expect shares([script(2, 0, 2), script(1, 0, 1)]) == [:granted(2), :granted(1)]
}

test "a script doesn't leave two other suspects to contest a kill" {
  expect shares([script(1, 0, 3), suspect(2, 0, 2), suspect(3, 0, 3)])
    == [:contested(2), :granted(1), :granted(2)]
  expect shares([suspect(1, 2, 3), suspect(2, 2, 3), script(3, 0, 2), suspect(4, 0, 3)])[2..]
    == [:contested(4), :granted(1)]
}

data Entrant { earlier: Count, kills: Count, is_large: Bool, is_script: Bool }

test "the other suspects that get a kill are those that would with no scripts" (
  entrants: List<Entrant>,
) {
  suspects = List.filled_by(entrants.size, at => {
    Entrant { earlier, kills, is_large, is_script } = entrants[at]
    badness: Badness = if is_large { 700 } else { 20 }
    (pid, later) = (at + 1, earlier + kills)
    if is_script { script(pid, earlier, later) } else { suspect(pid, earlier, later, badness) }
  })

  expect victims(suspects) == victims(suspects.filter(one => one.role != :script))
}

// Returns the suspects that are granted a kill, apart from scripts.
fn victims(suspects: [Suspect]) -> List<Suspect> {
  var found = List<Suspect>()
  for at, share in shares(suspects) {
    if share is :granted(_) and suspects[at].role != :script { found.push(suspects[at]) }
  }

  found
}
