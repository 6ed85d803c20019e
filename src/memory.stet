// Remembers the situations that a search has been in, and which of them it's still searching.

import ./agendas { Agendas }
import ./domain { Item }

// A state's key and all that's still to do, each by its number.
data Situation { key: Size, agenda: Size }

// How the search from a situation went.
pub data Failure {
  // How many of the situation's items, counting from the last, it never reached.
  unreached: Size,
  // The tracer's entry for a dead end that stopped it there.
  dead_end: Size,
  is_circle: Bool,
}

type Status = searching | failed(Failure)

// What's known of a situation that the search has just come to.
pub type Recall<Task: Owned> = new | circle(Task) | failed(Failure)

// A step on the way from the start to where the search is.
data Frame {
  situation: Situation,
  // How many nodes the plan had before this step.
  node_count: Size,
  // The situation's position in `visits`, or none if this step only came back to it.
  visit: Size?,
  // The furthest that any try from here has got, once one has failed.
  failure: Failure? = none,
}

pub type Memory<StateKey: Owned + Copy + Key, Task: Owned + Copy + Key, Action: Owned + Copy + Key> {
  keys: Map<StateKey, ()> = Map(),
  agendas: Agendas<Task, Action> = Agendas(),
  visits: Map<Situation, Status> = Map(),
  path: List<Frame> = [],
}

pub fn Memory.new() -> Memory<StateKey, Task, Action> { Memory {} }

// How many of the items that are still to do have been added since the step before.
pub fn Memory.count_added(self, waiting: Size) -> Size { waiting - @count_behind() }

// The items that were waiting behind the step before.
fn Memory.left_over(self) -> Size {
  if @path.last() is some(frame) { @agendas.rest(frame.situation.agenda) } else { agendas.empty }
}

// Notes that the search is about to take a step, and returns what was known of its situation.
pub fn Memory.enter(
  edit self,
  key: StateKey,
  added: [Item<Task, Action>],
  node_count: Size,
) -> Recall<Task> {
  var agenda = @left_over()
  for item in reverse added { agenda = @agendas.prepend(item, agenda) }
  situation = Situation { key: @keys.position_or_insert(key, ()), agenda }

  status = @visits.get(situation) else {
    @path.push(Frame { situation, node_count, visit: @visits.size })
    @visits[situation] = :searching
    return :new
  }

  failure = if status is :failed(known) { some(known) } else { none }
  @path.push(Frame { situation, node_count, visit: none, failure })
  if failure is some(known) { return :failed(known) }
  :circle(@agendas.first_task(agenda) else panic("only a task adds items"))
}

// How many items are waiting behind the one that the latest step takes up.
pub fn Memory.count_behind(self) -> Size { @agendas.length(@left_over()) }

// Notes that the search goes on from the first `node_count` nodes, so any later step has failed. If
// the latest step met a dead end, `dead_end` is the tracer's entry for it.
pub fn Memory.back_up(edit self, node_count: Size, dead_end: Size) {
  while @path.last() is some(frame) and frame.node_count >= node_count {
    failure = frame.failure
      else Failure { unreached: @count_behind(), dead_end, is_circle: frame.visit is none }
    if frame.visit is some(visit) { @visits.value_at(visit) = :failed(failure) }
    _ = @path.pop()
    @report(failure)
  }
}

// Tells the latest step that a try from there has failed.
fn Memory.report(edit self, failure: Failure) {
  // How far it got among the items that the step added says nothing about the step's own.
  latest = Failure { ..failure, unreached: min(failure.unreached, @count_behind()) }
  edit frame = @path.last() else return
  frame.failure = if frame.failure is some(earlier) { further(earlier, latest) } else { latest }
}

// Of two that got as far, a circle says less about what's wrong.
fn further(a: Failure, b: Failure) -> Failure {
  if (b.unreached, b.is_circle) < (a.unreached, a.is_circle) { b } else { a }
}
