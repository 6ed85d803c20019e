// The same search, but it turns back wherever it has been before.

part of search

import ./domain { KeyOf }
import ./memory { Failure, Memory, Recall }

// This is `run`, with a memory that lasts for the call.
pub fn Search.run_with_memory<State: Owned + Copy, Task: Owned + Copy + Shown + Key, Action: Owned + Copy + Shown + Key, StateKey: Owned + Copy + Key>(
  take self,
  methods: Methods<State, Task, Action>,
  apply: Apply<State, Action>,
  key: KeyOf<State, StateKey>,
  budget: Size,
  free_steps: Size = 0,
) -> Plan<Task, Action> fails NoPlan<Task, Action> {
  claim if succeeds and (old self).is_new() {
    (old self).branch().goal.is_met_by(result.nodes, methods, apply)
      and state_after(old @start.value, result.nodes, apply) is not none
  }

  spec found = (old self).found_with_memory(free_steps + budget, methods, apply, key)
  claim succeeds == (found is not none)
  claim if succeeds { identical(some(result.nodes), found) }
  claim if succeeds { result.steps <= budget }
  claim if fails :out_of_steps(details) { details.steps == budget }

  var memory = Memory<StateKey, Task, Action>(@old_nodes)
  var steps: Int = -free_steps
  while @waiting() > 0 {
    invariant identical(
      Explorer { search: self, memory }.found_within(budget - steps, methods, apply, key),
      found,
    )
    invariant every plan: List<Node<Task, Action>> {
      if @may_find(plan, methods, apply) { (old self).may_find(plan, methods, apply) }
    }

    if steps >= budget { fail @out_of_steps(steps) }
    steps += 1
    spec before = Explorer { search: self, memory }
    goes_on = @step_with_memory(edit memory, methods, apply, key)
    prove identical(
      before.successor(methods, apply, key),
      if goes_on { some(Explorer { search: self, memory }) } else { none },
    ) by {
      unfold before.successor(methods, apply, key)
    }

    if not goes_on { fail @tracer.exhausted(steps) }
  }

  proof {
    unfold @branch().leads_to(@nodes, methods, apply)
    if (old self).is_new() { (old self).finds_only_its_goal(@nodes, methods, apply) }
  }

  plans.of(@nodes, steps)
}

fn Search.step_with_memory<State: Owned + Copy, Task: Owned + Copy + Shown + Key, Action: Owned + Copy + Shown + Key, StateKey: Owned + Copy + Key>(
  edit self,
  edit memory: Memory<StateKey, Task, Action>,
  methods: Methods<State, Task, Action>,
  apply: Apply<State, Action>,
  key: KeyOf<State, StateKey>,
) -> Bool {
  proved require @waiting() > 0
  claim every plan: List<Node<Task, Action>> {
    if result and @may_find(plan, methods, apply) { (old self).may_find(plan, methods, apply) }
  }

  // A repair's first pass only follows the old plan, and never comes this way again.
  if @position.keeping == :any_task { return @step(methods, apply) }

  next_old = @position.next_old
  added = @position.agenda.top_items(memory.count_added(@position.agenda.size(), next_old))
  place = memory.locate(
    key(@position.state.value),
    added.map(job => job.item),
    next_old,
    is_keeping: @position.keeping != :no_task,
  )

  last_resort_count = @last_resorts.size
  spec before = @branch()
  prove every plan: List<Node<Task, Action>> {
    every branch: Branch<State, Task, Action> {
      if before.may_widen_to(branch) and branch.leads_to(plan, methods, apply) {
        before.leads_to(plan, methods, apply)
      }
    }
  } by {
    before.widening_adds_no_plan(branch, plan, methods, apply)
  }

  goes_on = match memory.enter(place, @nodes.size) {
    none => @step(methods, apply)
    some(recall) => @turn_back(recall, edit memory)
  }

  // The last resorts start again from the old plan's nodes.
  starts_again = @last_resorts.size < last_resort_count
  memory.back_up(if starts_again { 0 } else { @nodes.size }, @tracer.latest)
  goes_on
}

// Takes up the next item as a dead end. Returns false if there's nothing left to try.
fn Search.turn_back<State: Owned + Copy, Task: Owned + Copy + Shown + Key, Action: Owned + Copy + Shown + Key, StateKey: Owned + Copy + Key>(
  edit self,
  recall: Recall<Task>,
  edit memory: Memory<StateKey, Task, Action>,
) -> Bool {
  claim every branch: Branch<State, Task, Action> {
    if result and @is_open(branch) {
      (old self).is_waiting(branch) or (old self).branch().may_widen_to(branch)
    }
  }

  claim if (old self).is_planning() and (old @position).agenda.size() > 0 {
    @goes_on_from(old self, result)
  }

  within = @take_up_next()
  match recall {
    :circle(task) => @tracer.record(:circle(task), within, @waiting())
    :failed(failure) => @skip_to(failure, edit memory)
  }

  @take_choice()
}

// Leaves behind what a search from here would, on its way to a failure that's already known.
fn Search.skip_to<State: Owned + Copy, Task: Owned + Copy + Shown + Key, Action: Owned + Copy + Shown + Key, StateKey: Owned + Copy + Key>(
  edit self,
  failure: Failure,
  edit memory: Memory<StateKey, Task, Action>,
) {
  claim identical(self, Search { ..old self, reached_at: @reached_at, tracer: @tracer })

  // Otherwise these tasks' scopes wouldn't expire, and might give another plan than without memory.
  while memory.pass_next(failure) is some(at) { @reached_at[@old_nodes[at].end] = @tracer.now + 1 }

  if failure.stop is :obstacle(entry) | :circle(entry) {
    @tracer.skip(entry, @waiting() - (memory.count_behind() - failure.unreached))
  }
}
