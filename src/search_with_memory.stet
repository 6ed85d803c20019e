// The same search, but it turns back wherever it has been before.

part of search

import ./domain { KeyOf }
import ./memory { Memory }

// This is `run`, with a memory that lasts for the call.
pub fn Search.run_with_memory<State: Owned + Copy, Task: Owned + Copy + Shown + Key, Action: Owned + Copy + Shown + Key, StateKey: Owned + Copy + Key>(
  take self,
  methods: Methods<State, Task, Action>,
  apply: Apply<State, Action>,
  key: KeyOf<State, StateKey>,
  budget: Size,
) -> Plan<Task, Action> fails NoPlan<Task, Action> {
  var memory = Memory<StateKey, Task, Action>()
  var steps: Int = 0
  while @waiting() > 0 {
    if steps >= budget { fail @out_of_steps(steps) }
    steps += 1
    if not @step_with_memory(edit memory, methods, apply, key) { fail @tracer.exhausted(steps) }
  }

  plans.of(@nodes, steps)
}

fn Search.step_with_memory<State: Owned + Copy, Task: Owned + Copy + Shown + Key, Action: Owned + Copy + Shown + Key, StateKey: Owned + Copy + Key>(
  edit self,
  edit memory: Memory<StateKey, Task, Action>,
  methods: Methods<State, Task, Action>,
  apply: Apply<State, Action>,
  key: KeyOf<State, StateKey>,
) -> Bool {
  proved require @waiting() > 0

  added = @position.agenda.top_items(memory.count_added(@position.agenda.size()))
  recall = memory.enter(key(@position.state.value), added.map(job => job.item), @nodes.size)
  goes_on = match recall {
    :new => @step(methods, apply)
    :circle(task) => {
      within = @take_up_next()
      @tracer.record(:circle(task), within, @waiting())
      @take_choice()
    }
    :failed(failure) => {
      _ = @take_up_next()
      @tracer.skip(failure.dead_end, failure.unreached)
      @take_choice()
    }
  }

  memory.back_up(@nodes.size, @tracer.latest)
  goes_on
}
