// The same search, but it turns back wherever it has been before. With a faithful key, it takes the
// choices that it would without memory, in the same order, and only skips what's sure to fail or to
// go round forever.

part of search

import ./domain { KeyOf }
import ./goals { is_faithful }
import ./memory { Failure, Memory, Place, Recall, Situation }

// This is `run`, with a memory that lasts for the call.
pub fn Search.run_with_memory<State: Owned + Copy, Task: Owned + Copy + Shown + Key, Action: Owned + Copy + Shown + Key, StateKey: Owned + Copy + Key>(
  take self,
  methods: Methods<State, Task, Action>,
  apply: Apply<State, Action>,
  key: KeyOf<State, StateKey>,
  budget: Size,
  free_steps: Size = 0,
) -> Draft<Task, Action> fails NoPlan<Task, Action> {
  claim if succeeds and (old self).is_at_start() {
    (old self).branch().goal.is_met_by(result.nodes, methods, apply)
      and state_after(old @start.value, result.nodes, apply) is not none
  }

  spec is_complete =
    (old self).is_at_start() and (old self).is_planning() and is_faithful(key, methods, apply)
  claim if is_complete and fails :exhausted(_) {
    every plan: List<Node<Task, Action>> {
      not (old self).branch().goal.is_met_by(plan, methods, apply)
    }
  }

  spec found = (old self).found_with_memory(free_steps + budget, methods, apply, key)
  claim succeeds == (found is not none)
  claim if succeeds { identical(some(result.nodes), found) }
  claim if succeeds { result.steps <= budget }
  claim if fails :out_of_steps(details) { details.steps == budget }

  prove every plan: List<Node<Task, Action>> {
    if is_complete and @branch().goal.is_met_by(plan, methods, apply) {
      @branch().can_end_in(plan.size, methods, apply)
    }
  } by {
    situations.a_plan_does_its_items(@branch().goal, plan, methods, apply)
  }

  var memory = Memory<StateKey, Task, Action>(@old_nodes, @purpose.are_old_tasks_fixed())
  var steps: Int = -free_steps
  while @waiting() > 0 {
    invariant identical(
      Explorer { search: self, memory }.found_within(budget - steps, methods, apply, key),
      found,
    )
    invariant every plan: List<Node<Task, Action>> {
      if @may_find(plan, methods, apply) { (old self).may_find(plan, methods, apply) }
    }

    invariant steps <= budget
    invariant if is_complete {
      Explorer { search: self, memory }.is_sound(methods, apply, key) and every size: Size {
        if (old self).branch().can_end_in(size, methods, apply) {
          @can_end_in(size, methods, apply)
        }
      }
    }

    if steps >= budget { fail @out_of_steps(steps) }
    steps += 1
    spec before = Explorer { search: self, memory }
    goes_on = @step_with_memory(edit memory, methods, apply, key)
    prove identical(
      before.successor(methods, apply, key),
      if goes_on { some(Explorer { search: self, memory }) } else { none },
    ) by {
      unfold before.successor(methods, apply, key)
    }

    if not goes_on { fail @tracer.exhausted(steps) }
  }

  proof {
    unfold @branch().leads_to(@nodes, methods, apply)
    if (old self).is_at_start() { (old self).finds_only_its_goal(@nodes, methods, apply) }
  }

  Draft { nodes: @nodes, steps }
}

// Takes a step, unless the search has been here before. Returns false if there's nothing left to
// try.
fn Search.step_with_memory<State: Owned + Copy, Task: Owned + Copy + Shown + Key, Action: Owned + Copy + Shown + Key, StateKey: Owned + Copy + Key>(
  edit self,
  edit memory: Memory<StateKey, Task, Action>,
  methods: Methods<State, Task, Action>,
  apply: Apply<State, Action>,
  key: KeyOf<State, StateKey>,
) -> Bool {
  proved require @waiting() > 0
  claim every plan: List<Node<Task, Action>> {
    if result and @may_find(plan, methods, apply) { (old self).may_find(plan, methods, apply) }
  }

  spec start = Explorer { search: old self, memory: old memory }
  claim if start.is_sound(methods, apply, key) and is_faithful(key, methods, apply) {
    (not result or Explorer { search: self, memory }.is_sound(methods, apply, key))
      and every size: Size {
        if (old self).can_end_in(size, methods, apply) {
          result and @can_end_in(size, methods, apply)
        }
      }
  }

  // A repair's first pass only follows the old plan, and never comes this way again.
  if @position.stage == :as_before {
    goes_on = @step(methods, apply)
    _ = @tracer.log_latest()
    return goes_on
  }

  place = @locate(edit memory, key(@position.state.value))
  last_resort_count = @last_resorts.size
  spec before = @branch()
  prove every plan: List<Node<Task, Action>> {
    every branch: Branch<State, Task, Action> {
      if before.may_widen_to(branch) and branch.leads_to(plan, methods, apply) {
        before.leads_to(plan, methods, apply)
      }
    }
  } by {
    before.widening_adds_no_plan(branch, plan, methods, apply)
  }

  recalled = memory.enter(place, @nodes.size, @tracer.now)
  spec is_unseen = recalled is none
  goes_on = match recalled {
    none => @step(methods, apply)
    some(recall) => @turn_back(recall, edit memory)
  }

  // The last resorts start again from the old plan's nodes.
  starts_again = @last_resorts.size < last_resort_count
  dead_end = @tracer.log_latest()
  memory.back_up(if starts_again { 0 } else { @nodes.size }, dead_end)
  proof if start.is_sound(methods, apply, key) and is_faithful(key, methods, apply) {
    next = Explorer { search: self, memory }
    start.stays_in_step(next, goes_on)
    start.loses_no_plan(next, goes_on, is_unseen, methods, apply, key)
  }

  goes_on
}

// Returns where the search is, in the memory's terms.
fn Search.locate<State: Owned + Copy, Task: Owned + Copy + Shown + Key, Action: Owned + Copy + Shown + Key, StateKey: Owned + Copy + Key>(
  self,
  edit memory: Memory<StateKey, Task, Action>,
  key: StateKey,
) -> Place {
  spec start = Explorer { search: self, memory: old memory }
  claim if start.is_in_step() {
    memory.is_for_planning()
      and memory.knows(result)
      and identical(memory.situation(result), Situation { key, items: @branch().items() })
      and identical(memory.seen(), (old memory).seen())
      and identical(memory.trail(), (old memory).trail())
  }

  Position { agenda, next_old, stage, .. } = @position

  // Most steps add nothing, and then the agenda needn't be copied.
  count = memory.count_added(agenda.size(), next_old)
  added: List<Item<Task, Action>> = if count == 0 {
    []
  } else {
    agenda.top_items(count).map(job => job.item)
  }

  memory.locate(key, added, next_old, is_keeping: stage != :afresh)
}

// Takes up the next item as a dead end. Returns false if there's nothing left to try.
fn Search.turn_back<State: Owned + Copy, Task: Owned + Copy + Shown + Key, Action: Owned + Copy + Shown + Key, StateKey: Owned + Copy + Key>(
  edit self,
  recall: Recall<Task>,
  edit memory: Memory<StateKey, Task, Action>,
) -> Bool {
  claim every branch: Branch<State, Task, Action> {
    if result and @is_open(branch) {
      (old self).is_waiting(branch) or (old self).branch().may_widen_to(branch)
    }
  }

  claim if (old self).is_planning() and (old @position).agenda.size() > 0 {
    @goes_on_from(old self, result)
  }

  claim memory.has_the_past_of(old memory)

  within = @take_up_next()
  match recall {
    :circle(task, began_at) => @tracer.record_circle(task, within, @waiting(), began_at)
    :failed(failure) => @skip_to(failure, within, edit memory)
  }

  @take_choice()
}

// Leaves behind what a search from here would, on its way to a failure that's already known.
fn Search.skip_to<State: Owned + Copy, Task: Owned + Copy + Shown + Key, Action: Owned + Copy + Shown + Key, StateKey: Owned + Copy + Key>(
  edit self,
  failure: Failure,
  within: TaskPath<Task>,
  edit memory: Memory<StateKey, Task, Action>,
) {
  claim identical(self, Search { ..old self, reached_at: @reached_at, tracer: @tracer })
  claim memory.has_the_past_of(old memory)

  // Otherwise these tasks' scopes wouldn't expire, and might give another plan than without memory.
  // The time is the next step's, since this step may have offered one of them.
  while memory.pass_next(failure) is some(at) { @reached_at[@old_nodes[at].end] = @tracer.now + 1 }

  if failure.stop is :obstacle(meeting) | :circle(meeting) {
    @tracer.skip(meeting, within, @waiting() - (memory.count_behind() - failure.unreached))
  }
}
