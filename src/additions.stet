// Slips one more task into a plan.
//
// The task that's under way is only replayed. From the state that it leads to, an ordinary search
// plans the new task, and then follows the later ones, none of which it may replan. So if one of
// their actions is refused, backtracking tries the next way to do the new task.

import ./domain { Apply, KeyOf, Methods }
import ./old_plans { Progress }
import ./plans { Node, Plan }
import ./search { OldNode, Search, has_empty_method }
import ./tracer { Tracer }
import ./traces { NoPlan }

// Returns a replacement for a plan, which has `task` too.
pub fn add<State: Owned + Copy, Task: Owned + Copy + Shown, Action: Owned + Copy + Shown>(
  state: State,
  current: Plan<Task, Action>,
  task: Task,
  methods: Methods<State, Task, Action>,
  apply: Apply<State, Action>,
  budget: Size,
) -> Plan<Task, Action> fails NoPlan<Task, Action> {
  Addition { under_way, search } = prepare(state, current, task, methods, apply)
  join(under_way, search.run(methods, apply, budget))
}

// The same, by a search that remembers where it has been.
pub fn add_with_memory<State: Owned + Copy, Task: Owned + Copy + Shown + Key, Action: Owned + Copy + Shown + Key, StateKey: Owned + Copy + Key>(
  state: State,
  current: Plan<Task, Action>,
  task: Task,
  methods: Methods<State, Task, Action>,
  apply: Apply<State, Action>,
  key: KeyOf<State, StateKey>,
  budget: Size,
) -> Plan<Task, Action> fails NoPlan<Task, Action> {
  Addition { under_way, search } = prepare(state, current, task, methods, apply)
  join(under_way, search.run_with_memory(methods, apply, key, budget))
}

// The nodes of the task that's under way, if there is one, and a search for all that follows it.
data Addition<State: Owned + Copy, Task: Owned + Copy + Shown, Action: Owned + Copy + Shown> {
  under_way: List<Node<Task, Action>>,
  search: Search<State, Task, Action>,
}

fn prepare<State: Owned + Copy, Task: Owned + Copy + Shown, Action: Owned + Copy + Shown>(
  state: State,
  current: Plan<Task, Action>,
  task: Task,
  methods: Methods<State, Task, Action>,
  apply: Apply<State, Action>,
) -> Addition<State, Task, Action> fails NoPlan<Task, Action> {
  Progress { finished, is_under_way } = old_plans.progress(current)
  nodes = current.nodes[finished..]
  slot = if is_under_way { old_plans.subtree_ends(nodes)[0] } else { 0 }
  turn = carry_out(state, old_plans.note(nodes[..slot]), apply)
  var later = old_plans.note(nodes[slot..])
  mark_lapsed(edit later, turn, methods, apply)
  Addition { under_way: nodes[..slot], search: Search.new(turn, [task], later, :every_task) }
}

// Returns the state after the task that's under way. Nothing that's added could cure a refusal
// there, so that leaves no alternative to try.
fn carry_out<State: Owned + Copy, Task: Owned + Copy + Shown, Action: Owned + Copy + Shown>(
  start: State,
  under_way: [OldNode<Task, Action>],
  apply: Apply<State, Action>,
) -> State fails NoPlan<Task, Action> {
  var state = copy start
  for each in under_way {
    :action(action) = each.node.kind else continue
    match apply(state, action) {
      :ok(next) => state = next
      :refused(reason) => {
        var tracer = Tracer<Task, Action>(0)
        tracer.record(:refused(action, reason), each.within, waiting: 0)
        fail tracer.exhausted(steps: 0)
      }
    }
  }

  state
}

// The new task mustn't undo what a later method with no items counted on. But it isn't to blame for
// one that the world has already undone, and since repair leaves that alone, no task could ever be
// added.
fn mark_lapsed<State: Owned + Copy, Task: Owned + Copy, Action: Owned + Copy>(
  edit later: List<OldNode<Task, Action>>,
  turn: State,
  methods: Methods<State, Task, Action>,
  apply: Apply<State, Action>,
) {
  var state = copy turn
  for at in 0..later.size {
    match later[at].node.kind {
      :action(action) => {
        :ok(next) = apply(state, action) else return
        state = next
      }
      :task(task, name) if later[at].end == at + 1 =>
        later[at].has_lapsed = not has_empty_method(methods(state, task), name)
      :task(_, _) | :done(_) => {}
    }
  }
}

fn join<Task: Owned + Copy + Shown, Action: Owned + Copy + Shown>(
  under_way: [Node<Task, Action>],
  rest: Plan<Task, Action>,
) -> Plan<Task, Action> {
  var joined = plans.of(under_way + rest.nodes, rest.steps)
  if not under_way.is_empty() { plans.mark_resumed(edit joined) }
  joined
}
