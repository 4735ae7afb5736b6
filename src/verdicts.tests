fn finding(explanation: Explanation, weights: [Weight]) -> Finding {
  Finding { explanation, clues: weights.map(weight => Clue { weight, text: "a clue" }) }
}

fn all_strong() -> List<Finding> {
  Explanation.all.map(each_one => finding(each_one, [:strong_for]))
}

test "a status that names a cause outranks any evidence" {
  expect decide(:exited(0), all_strong()) == :certain(:own_exit)
  expect decide(:killed(11, true), all_strong()) == :certain(:crash)
  expect decide(:killed(24, false), [finding(:processor_limit, [:strong_against])])
    == :certain(:processor_limit)
}

test "a signal rules out the explanations that don't fit it" {
  expect supported(:killed(9, false), all_strong())
    == [:out_of_memory, :processor_limit, :dying_parent, :machine_restart]
  expect supported(:killed(1, false), all_strong())
    == [:lost_session, :dying_parent, :machine_restart]
  expect supported(:killed(15, false), all_strong()) == [:dying_parent, :machine_restart]
  expect supported(none, all_strong()).size == Explanation.all.size
}

test "a status that names a cause leaves only what could have led to it" {
  expect supported(:exited(1), all_strong())
    == [:memory_limit, :descriptor_limit, :lost_session, :dying_parent, :machine_restart]
  expect supported(:killed(11, true), all_strong())
    == [:memory_limit, :descriptor_limit, :machine_restart]
  expect supported(:killed(13, false), all_strong())
    == [:lost_session, :dying_parent, :machine_restart]
  expect supported(:killed(24, false), all_strong()) == [:processor_limit, :machine_restart]
  expect supported(:killed(25, false), all_strong()) == [:machine_restart]
}

test "code 137 fits an out-of-memory kill, and is otherwise like any exit" {
  code = u8(each(0..=255))
  extra: List<Explanation> = if code == 137 { [:out_of_memory] } else { [] }
  expect supported(:exited(code), all_strong()) == extra + supported(:exited(1), all_strong())
}

test "it takes a strong clue for an explanation, and none against" {
  expect decide(none, [finding(:lost_session, [:strong_for, :weak_against])])
    == :likely(:lost_session)
  expect decide(none, [finding(:lost_session, [:weak_for, :weak_for, :weak_for])]) == :unknown
  expect decide(none, [finding(:lost_session, [:strong_for, :strong_against])]) == :unknown
  expect decide(none, []) == :unknown
}

test "a tie is unknown" { expect decide(none, all_strong()) == :unknown }
