// The same search, but it turns back wherever it has been before.

part of search

import ./domain { KeyOf }
import ./memory { Failure, Memory }

// This is `run`, with a memory that lasts for the call.
pub fn Search.run_with_memory<State: Owned + Copy, Task: Owned + Copy + Shown + Key, Action: Owned + Copy + Shown + Key, StateKey: Owned + Copy + Key>(
  take self,
  methods: Methods<State, Task, Action>,
  apply: Apply<State, Action>,
  key: KeyOf<State, StateKey>,
  budget: Size,
  free_steps: Size = 0,
) -> Plan<Task, Action> fails NoPlan<Task, Action> {
  var memory = Memory<StateKey, Task, Action>(@old_nodes)
  var steps: Int = -free_steps
  while @waiting() > 0 {
    if steps >= budget { fail @out_of_steps(steps) }
    steps += 1
    if not @step_with_memory(edit memory, methods, apply, key) { fail @tracer.exhausted(steps) }
  }

  plans.of(@nodes, steps)
}

fn Search.step_with_memory<State: Owned + Copy, Task: Owned + Copy + Shown + Key, Action: Owned + Copy + Shown + Key, StateKey: Owned + Copy + Key>(
  edit self,
  edit memory: Memory<StateKey, Task, Action>,
  methods: Methods<State, Task, Action>,
  apply: Apply<State, Action>,
  key: KeyOf<State, StateKey>,
) -> Bool {
  proved require @waiting() > 0

  // A repair's first pass only follows the old plan, and never comes this way again.
  if @position.keeping == :any_task { return @step(methods, apply) }

  next_old = @position.next_old
  added = @position.agenda.top_items(memory.count_added(@position.agenda.size(), next_old))
  place = memory.locate(
    key(@position.state.value),
    added.map(job => job.item),
    next_old,
    is_keeping: @position.keeping != :no_task,
  )

  last_resort_count = @last_resorts.size
  goes_on = match memory.enter(place, @nodes.size) {
    :new => @step(methods, apply)
    :circle(task) => {
      within = @take_up_next()
      @tracer.record(:circle(task), within, @waiting())
      @take_choice()
    }
    :failed(failure) => {
      _ = @take_up_next()
      @skip_to(failure, edit memory)
      @take_choice()
    }
  }

  // The last resorts start again from the old plan's nodes.
  starts_again = @last_resorts.size < last_resort_count
  memory.back_up(if starts_again { 0 } else { @nodes.size }, @tracer.latest)
  goes_on
}

// Leaves behind what a search from here would, on its way to a failure that's already known.
fn Search.skip_to<State: Owned + Copy, Task: Owned + Copy + Shown + Key, Action: Owned + Copy + Shown + Key, StateKey: Owned + Copy + Key>(
  edit self,
  failure: Failure,
  edit memory: Memory<StateKey, Task, Action>,
) {
  // Otherwise these tasks' scopes wouldn't expire, and might give another plan than without memory.
  while memory.pass_next(failure) is some(at) { @reached_at[@old_nodes[at].end] = @tracer.now + 1 }

  if failure.stop is :obstacle(entry) | :circle(entry) {
    @tracer.skip(entry, @waiting() - (memory.count_behind() - failure.unreached))
  }
}
