// Slips one more task into a plan.
//
// The task that's under way is only replayed. From the state that it leads to, an ordinary search
// plans the new task, and then follows the later ones, none of which it may replan. So if one of
// their actions is refused, backtracking tries the next way to do the new task.

import ./domain { Apply, KeyOf, Methods }
import ./goals { adding, has_lapsed, inserts, started, unstarted }
import ./old_plans { OldNode, Progress, has_empty_method, is_well_noted, nodes_of }
import ./plans { Draft, Node, Plan, state_after }
import ./search { Search }
import ./tracer { Tracer }
import ./traces { NoPlan }

// Returns a replacement for a plan, which has `task` too.
pub fn add<State: Owned + Copy, Task: Owned + Copy + Shown, Action: Owned + Copy + Shown>(
  state: State,
  current: Plan<Task, Action>,
  task: Task,
  methods: Methods<State, Task, Action>,
  apply: Apply<State, Action>,
  budget: Size,
) -> Plan<Task, Action> fails NoPlan<Task, Action> {
  claim if succeeds { inserts(state, current, task, result.nodes, methods, apply) }
  claim if fails :exhausted(_) {
    every nodes: List<Node<Task, Action>> {
      not inserts(state, current, task, nodes, methods, apply)
    }
  }

  PreparedAddition { under_way, search } = prepare(state, current, task, methods, apply)
  prove every nodes: List<Node<Task, Action>> {
    if inserts(state, current, task, nodes, methods, apply) {
      search.will_try(nodes[under_way.size..], methods, apply)
    }
  } by {
    unfold search.branch().leads_to(nodes[under_way.size..], methods, apply)
  }

  join(under_way, search.run(methods, apply, budget))
}

// The same, by a search that remembers where it has been.
pub fn add_with_memory<State: Owned + Copy, Task: Owned + Copy + Shown + Key, Action: Owned + Copy + Shown + Key, StateKey: Owned + Copy + Key>(
  state: State,
  current: Plan<Task, Action>,
  task: Task,
  methods: Methods<State, Task, Action>,
  apply: Apply<State, Action>,
  key: KeyOf<State, StateKey>,
  budget: Size,
) -> Plan<Task, Action> fails NoPlan<Task, Action> {
  claim if succeeds { inserts(state, current, task, result.nodes, methods, apply) }

  PreparedAddition { under_way, search } = prepare(state, current, task, methods, apply)
  join(under_way, search.run_with_memory(methods, apply, key, budget))
}

// The nodes of the task that's under way, if there is one, and a search for all that follows it.
data PreparedAddition<State: Owned + Copy, Task: Owned + Copy + Shown, Action: Owned + Copy + Shown> {
  under_way: List<Node<Task, Action>>,
  search: Search<State, Task, Action>,
}

fn prepare<State: Owned + Copy, Task: Owned + Copy + Shown, Action: Owned + Copy + Shown>(
  state: State,
  current: Plan<Task, Action>,
  task: Task,
  methods: Methods<State, Task, Action>,
  apply: Apply<State, Action>,
) -> PreparedAddition<State, Task, Action> fails NoPlan<Task, Action> {
  spec reached = state_after(state, started(current), apply)
  claim if fails { reached is none and fails :exhausted(_) }
  claim if succeeds {
    identical(result.under_way, started(current))
      and result.search.is_at_start()
      and reached is some(start)
      and identical(
        result.search.branch().goal,
        adding(start, task, unstarted(current), methods, apply),
      )
  }

  Progress { finished, is_under_way } = old_plans.progress(current)
  nodes = current.nodes[finished..]
  slot = if is_under_way { old_plans.subtree_ends(nodes)[0] } else { 0 }
  turn = carry_out(state, old_plans.note(nodes[..slot]), apply)
  later = old_plans.note(nodes[slot..])
  lapsed = find_lapsed(turn, later, methods, apply)
  PreparedAddition {
    under_way: nodes[..slot],
    search: Search.new(turn, [task], :adding(lapsed), later),
  }
}

// Returns the state after the task that's under way. Nothing that's added could cure a refusal
// there, so that leaves no alternative to try.
fn carry_out<State: Owned + Copy, Task: Owned + Copy + Shown, Action: Owned + Copy + Shown>(
  start: State,
  under_way: [OldNode<Task, Action>],
  apply: Apply<State, Action>,
) -> State fails NoPlan<Task, Action> {
  spec reached = state_after(start, nodes_of(under_way), apply)
  claim if succeeds {
    identical(some(result), reached)
  } else {
    reached is none and fails :exhausted(_)
  }

  var state = copy start
  for at, each in under_way {
    invariant identical(state_after(start, nodes_of(under_way)[..at], apply), some(state))

    proof plans.refusal_is_final(start, nodes_of(under_way), at + 1, apply)
    :action(action) = each.node.kind else continue
    match apply(state, action) {
      :ok(next) => state = next
      :refused(reason) => {
        var tracer = Tracer<Task, Action>(0)
        tracer.record(:refused(action, reason), each.within, waiting: 0, after_adding: none)
        fail tracer.exhausted(steps: 0)
      }
    }
  }

  state
}

// Returns whether each later node is a method with no items that the world has already undone. The
// new task isn't to blame for those, and since repair leaves them alone, no task could ever be
// added if they had to hold.
fn find_lapsed<State: Owned + Copy, Task: Owned + Copy, Action: Owned + Copy>(
  turn: State,
  later: [OldNode<Task, Action>],
  methods: Methods<State, Task, Action>,
  apply: Apply<State, Action>,
) -> List<Bool> {
  spec nodes = nodes_of(later)
  proved require is_well_noted(later)
  claim result.size == later.size
    and every at, is_lapsed in result { is_lapsed == has_lapsed(turn, nodes, at, methods, apply) }

  var lapsed = List.filled(later.size, false), state = copy turn
  for at in 0..later.size {
    invariant identical(state_after(turn, nodes[..at], apply), some(state))
    invariant lapsed.size == later.size and every i, is_lapsed in lapsed {
      is_lapsed == (i < at and has_lapsed(turn, nodes, i, methods, apply))
    }

    prove every i in at + 1..nodes.size {
      if state_after(turn, nodes[..at + 1], apply) is none {
        state_after(turn, nodes[..i], apply) is none
      }
    } by {
      plans.refusal_is_final(turn, nodes[..i], at + 1, apply)
    }

    match later[at].node.kind {
      :action(action) => {
        :ok(next) = apply(state, action) else return lapsed
        state = next
      }
      :task(task, _) if later[at].end == at + 1 =>
        lapsed[at] = not has_empty_method(methods(state, task))
      :task(_, _) | :done(_) => {}
    }
  }

  lapsed
}

fn join<Task: Owned + Copy + Shown, Action: Owned + Copy + Shown>(
  under_way: [Node<Task, Action>],
  rest: Draft<Task, Action>,
) -> Plan<Task, Action> {
  whole = Draft { nodes: under_way + rest.nodes, steps: rest.steps }
  plans.of(whole, was_under_way: not under_way.is_empty())
}
