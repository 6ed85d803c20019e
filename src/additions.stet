// Slips one more task into a plan.
//
// The task that's under way is only replayed. From the state that it leads to, an ordinary search
// plans the new task, and then follows the later ones, none of which it may replan. So if one of
// their actions is refused, backtracking tries the next way to do the new task.

import ./domain { Apply, KeyOf, Methods }
import ./goals { adding, has_lapsed, inserts, started, unstarted }
import ./old_plans { Progress, has_empty_method }
import ./plans { Draft, Node, Plan, state_after }
import ./replays
import ./search { Search }
import ./traces { NoPlan, Trace }

// Returns a replacement for a plan, which has `task` too.
pub fn add<State: Owned + Copy, Task: Owned + Copy + Shown, Action: Owned + Copy + Shown>(
  state: State,
  current: Plan<Task, Action>,
  task: Task,
  methods: Methods<State, Task, Action>,
  apply: Apply<State, Action>,
  budget: Size,
) -> Plan<Task, Action> fails NoPlan<Task, Action> {
  claim if succeeds { inserts(state, current, task, result.nodes, methods, apply) }
  claim if fails :exhausted(_) {
    every nodes: List<Node<Task, Action>> {
      not inserts(state, current, task, nodes, methods, apply)
    }
  }

  PreparedAddition { under_way, search } = prepare(state, current, task, methods, apply)
  prove every nodes: List<Node<Task, Action>> {
    if inserts(state, current, task, nodes, methods, apply) {
      search.will_try(nodes[under_way.size..], methods, apply)
    }
  } by {
    unfold search.branch().leads_to(nodes[under_way.size..], methods, apply)
  }

  join(under_way, search.run(methods, apply, budget))
}

// The same, by a search that remembers where it has been.
pub fn add_with_memory<State: Owned + Copy, Task: Owned + Copy + Shown + Key, Action: Owned + Copy + Shown + Key, StateKey: Owned + Copy + Key>(
  state: State,
  current: Plan<Task, Action>,
  task: Task,
  methods: Methods<State, Task, Action>,
  apply: Apply<State, Action>,
  key: KeyOf<State, StateKey>,
  budget: Size,
) -> Plan<Task, Action> fails NoPlan<Task, Action> {
  claim if succeeds { inserts(state, current, task, result.nodes, methods, apply) }

  PreparedAddition { under_way, search } = prepare(state, current, task, methods, apply)
  join(under_way, search.run_with_memory(methods, apply, key, budget))
}

// The nodes of the task that's under way, if there is one, and a search for all that follows it.
data PreparedAddition<State: Owned + Copy, Task: Owned + Copy + Shown, Action: Owned + Copy + Shown> {
  under_way: List<Node<Task, Action>>,
  search: Search<State, Task, Action>,
}

fn prepare<State: Owned + Copy, Task: Owned + Copy + Shown, Action: Owned + Copy + Shown>(
  state: State,
  current: Plan<Task, Action>,
  task: Task,
  methods: Methods<State, Task, Action>,
  apply: Apply<State, Action>,
) -> PreparedAddition<State, Task, Action> fails NoPlan<Task, Action> {
  spec reached = state_after(state, started(current), apply)
  claim if fails { reached is none and fails :exhausted(_) }
  claim if succeeds {
    identical(result.under_way, started(current))
      and result.search.is_at_start()
      and reached is some(start)
      and identical(
        result.search.branch().goal,
        adding(start, task, unstarted(current), methods, apply),
      )
  }

  Progress { finished, is_under_way } = old_plans.progress(current)
  nodes = current.nodes[finished..]
  slot = if is_under_way { old_plans.subtree_ends(nodes)[0] } else { 0 }
  turn = carry_out(state, nodes[..slot], apply)
  lapsed = find_lapsed(turn, nodes[slot..], methods, apply)
  later = old_plans.note(nodes[slot..])
  PreparedAddition {
    under_way: nodes[..slot],
    search: Search.new(turn, [task], :adding(lapsed), later),
  }
}

// Returns the state after the task that's under way. Nothing that's added could cure a refusal
// there, so that leaves no alternative to try.
fn carry_out<State: Owned + Copy, Task: Owned + Copy + Shown, Action: Owned + Copy + Shown>(
  start: State,
  under_way: [Node<Task, Action>],
  apply: Apply<State, Action>,
) -> State fails NoPlan<Task, Action> {
  spec reached = state_after(start, under_way, apply)
  claim if succeeds {
    identical(some(result), reached)
  } else {
    reached is none and fails :exhausted(_)
  }

  var state = copy start
  refusal = replays.run_through(edit state, under_way, apply) else return state
  within = old_plans.note(under_way)[refusal.at].within
  blocker = traces.dead_end<Task, Action>(
    :refused(refusal.action, refusal.reason),
    1,
    within,
    after_adding: none,
  )
  fail :exhausted(Trace { blockers: [blocker], avoided: [], steps: 0 })
}

// Returns whether each later node is a method with no items that the world has already undone. The
// new task isn't to blame for those, and since repair leaves them alone, no task could ever be
// added if they had to hold.
fn find_lapsed<State: Owned + Copy, Task: Owned + Copy, Action: Owned + Copy>(
  turn: State,
  later: [Node<Task, Action>],
  methods: Methods<State, Task, Action>,
  apply: Apply<State, Action>,
) -> List<Bool> {
  claim result.size == later.size
    and every at, is_lapsed in result { is_lapsed == has_lapsed(turn, later, at, methods, apply) }

  var lapsed = List.filled(later.size, false), state = copy turn, replayed: Size = 0
  for at, node in later {
    invariant replayed <= at and identical(state_after(turn, later[..replayed], apply), some(state))
    invariant lapsed.size == later.size and every i, is_lapsed in lapsed {
      is_lapsed == (i < at and has_lapsed(turn, later, i, methods, apply))
    }

    :task(task, _) = node.kind else continue
    has_items = later.get(at + 1) is some(next) and next.depth > node.depth
    if has_items { continue }

    proof goals.replay_from(turn, later[..at], replayed, apply)
    if replays.run_through(edit state, later[replayed..at], apply) is not none {
      prove every i in at..later.size { state_after(turn, later[..i], apply) is none } by {
        plans.refusal_is_final(turn, later[..i], at, apply)
      }

      return lapsed
    }

    replayed = at
    lapsed[at] = not has_empty_method(methods(state, task))
  }

  lapsed
}

fn join<Task: Owned + Copy + Shown, Action: Owned + Copy + Shown>(
  under_way: [Node<Task, Action>],
  take rest: Draft<Task, Action>,
) -> Plan<Task, Action> {
  whole = Draft { nodes: under_way + rest.nodes, steps: rest.steps }
  plans.of(whole, was_under_way: not under_way.is_empty())
}
