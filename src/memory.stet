// Remembers the situations that a search has been in, and which of them it's still searching.

import ./agendas { Agendas }
import ./domain { Item }

// A state's key and all that's still to do, each by its number.
data Situation { key: Size, agenda: Size }

type Status = searching | failed

// What's known of a situation that the search has just come to.
pub type Recall<Task: Owned> = new | circle(Task) | failed

// A step on the way from the start to where the search is.
data Frame {
  situation: Situation,
  // How many nodes the plan had before this step.
  node_count: Size,
  // The situation's position in `visits`, or none if this step only came back to it.
  visit: Size?,
}

pub type Memory<StateKey: Owned + Copy + Key, Task: Owned + Copy + Key, Action: Owned + Copy + Key> {
  keys: Map<StateKey, ()> = Map(),
  agendas: Agendas<Task, Action> = Agendas(),
  visits: Map<Situation, Status> = Map(),
  path: List<Frame> = [],
}

pub fn Memory.new() -> Memory<StateKey, Task, Action> { Memory {} }

// How many of the items that are still to do have been added since the step before.
pub fn Memory.count_added(self, waiting: Size) -> Size { waiting - @agendas.length(@left_over()) }

// The items that were waiting behind the step before.
fn Memory.left_over(self) -> Size {
  if @path.last() is some(frame) { @agendas.rest(frame.situation.agenda) } else { agendas.empty }
}

// Notes that the search is about to take a step, and returns what was known of its situation.
pub fn Memory.enter(
  edit self,
  key: StateKey,
  added: [Item<Task, Action>],
  node_count: Size,
) -> Recall<Task> {
  var agenda = @left_over()
  for item in reverse added { agenda = @agendas.prepend(item, agenda) }
  situation = Situation { key: @keys.position_or_insert(key, ()), agenda }

  status = @visits.get(situation) else {
    @path.push(Frame { situation, node_count, visit: @visits.size })
    @visits[situation] = :searching
    return :new
  }

  @path.push(Frame { situation, node_count, visit: none })
  match status {
    :searching => :circle(@agendas.first_task(agenda) else panic("only a task adds items"))
    :failed => :failed
  }
}

// Notes that the search goes on from the first `node_count` nodes. Any later step has failed.
pub fn Memory.back_up(edit self, node_count: Size) {
  while @path.last() is some(frame) and frame.node_count >= node_count {
    if frame.visit is some(visit) { @visits.value_at(visit) = :failed }
    _ = @path.pop()
  }
}
