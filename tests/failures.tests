// Catches the answer of a call that finds no plan, and reads its trace.

import htn { DeadEnd, NoPlan, Trace }

pub fn failure<Answer, Task: Owned + Copy + Shown, Action: Owned + Copy + Shown>(
  search: fn() -> Answer fails NoPlan<Task, Action>,
) -> NoPlan<Task, Action> {
  _ = search() catch why { return why }
  panic("there's a plan")
}

pub fn exhausted<Answer, Task: Owned + Copy + Shown, Action: Owned + Copy + Shown>(
  search: fn() -> Answer fails NoPlan<Task, Action>,
) -> Trace<Task, Action> {
  :exhausted(details) = failure(search) else panic("the budget ran out")
  details
}

pub fn blockers<Task: Owned + Copy + Shown, Action: Owned + Copy + Shown>(
  details: Trace<Task, Action>,
) -> List<Text> {
  details.blockers.map(each => "{each.cause}")
}

// The dead ends that were met, without the place where the budget ran out.
pub fn dead_ends(details: Trace<Text, Text>) -> List<DeadEnd<Text, Text>> {
  details.blockers.filter(each => each.cause is not :stopped_before(_)) + details.avoided
}

// The causes of those that are blockers.
pub fn blamed(details: Trace<Text, Text>) -> Set<Text> {
  met = details.blockers.filter(each => each.cause is not :stopped_before(_))
  Set.of(met.map(each => "{each.cause}"))
}

// Checks that a trace counts each cause as many times as a model met it, and has no other.
pub fn check_tally(details: Trace<Text, Text>, met: [Text]) {
  var reported = Map<Text, Int>(), expected = Map<Text, Int>()
  for each in dead_ends(details) { reported.get_or_insert("{each.cause}", 0) += each.times }
  for cause in met { expected.increment(cause) }
  expect reported == expected
}
