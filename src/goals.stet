// What it means for a plan to do some tasks. The package's claims are written in these terms, which
// share no code with the search.

part goal_proofs

import ./domain { Apply, Item, KeyOf, Method, Methods }
import ./plans { Node, Plan, state_after }

// Whether `nodes` do all the tasks, in order, and nothing else, by methods that are offered and
// actions that are accepted when their turn comes.
pub spec fn does<State: Owned + Copy, Task: Owned + Copy + Shown, Action: Owned + Copy + Shown>(
  state: State,
  tasks: [Task],
  nodes: [Node<Task, Action>],
  methods: Methods<State, Task, Action>,
  apply: Apply<State, Action>,
) -> Bool {
  claim if result { identical(top_level(nodes), tasks) }

  todo = at_depth(tasks.map(task => Item<Task, Action>.task(task)), 0)
  proof Goal { state, todo }.keeps_the_top_level(nodes, methods, apply)
  proof all_are_top_level<Task, Action>(tasks)
  Goal { state, todo }.is_met_by(nodes, methods, apply)
}

// Whether `nodes` are the unfinished part of a plan, with some of its tasks planned afresh.
pub spec fn redoes<State: Owned + Copy, Task: Owned + Copy + Shown, Action: Owned + Copy + Shown>(
  state: State,
  before: Plan<Task, Action>,
  nodes: [Node<Task, Action>],
  methods: Methods<State, Task, Action>,
  apply: Apply<State, Action>,
) -> Bool {
  claim if result {
    identical(top_level(nodes), top_level(unfinished(before.nodes, 0)))
  }

  earlier = unfinished(before.nodes, 0)
  proof Goal { state, earlier, keeping: :any_task }.keeps_the_top_level(nodes, methods, apply)
  Goal { state, earlier, keeping: :any_task }.is_met_by(nodes, methods, apply)
}

// Whether `nodes` start with `kept` nodes of the unfinished part of a plan, and then plan all its
// other tasks afresh. If the plan is under way, the first node that isn't kept can be the next
// action, or any before it that isn't finished.
pub spec fn finishes<State: Owned + Copy, Task: Owned + Copy + Shown, Action: Owned + Copy + Shown>(
  state: State,
  before: Plan<Task, Action>,
  kept: Size,
  nodes: [Node<Task, Action>],
  methods: Methods<State, Task, Action>,
  apply: Apply<State, Action>,
) -> Bool {
  earlier = unfinished(before.nodes, 0)
  (if has_task_under_way(before) { is_restart_point(earlier, kept) } else { kept == 0 })
    and kept <= min(earlier.size, nodes.size)
    and identical(nodes[..kept], earlier[..kept])
    and Goal { state, earlier, at: kept }.is_met_by(nodes[kept..], methods, apply)
}

// Whether the first of a plan's unfinished tasks has been started.
pub spec fn has_task_under_way<Task: Owned + Copy + Shown, Action: Owned + Copy + Shown>(
  plan: Plan<Task, Action>,
) -> Bool {
  rest = unfinished(plan.nodes, 0)
  any node in rest { node.kind is :done(_) }
    or (plans.was_under_way(plan) and rest.size == plan.nodes.size)
}

// The nodes of the task that's under way, if there is one.
pub spec fn started<Task: Owned + Copy + Shown, Action: Owned + Copy + Shown>(
  plan: Plan<Task, Action>,
) -> [Node<Task, Action>] {
  rest = unfinished(plan.nodes, 0)
  rest[..if has_task_under_way(plan) and not rest.is_empty() { end_of(rest, 0) } else { 0 }]
}

// The nodes of the tasks after that.
pub spec fn unstarted<Task: Owned + Copy + Shown, Action: Owned + Copy + Shown>(
  plan: Plan<Task, Action>,
) -> [Node<Task, Action>] {
  unfinished(plan.nodes, 0)[started(plan).size..]
}

// Whether `nodes` are the unfinished part of a plan, with `task` planned after what's started.
pub spec fn inserts<State: Owned + Copy, Task: Owned + Copy + Shown, Action: Owned + Copy + Shown>(
  state: State,
  before: Plan<Task, Action>,
  task: Task,
  nodes: [Node<Task, Action>],
  methods: Methods<State, Task, Action>,
  apply: Apply<State, Action>,
) -> Bool {
  slot = started(before).size
  slot <= nodes.size
    and identical(nodes[..slot], started(before))
    and state_after(state, started(before), apply) is some(turn)
    and adding(turn, task, unstarted(before), methods, apply)
      .is_met_by(nodes[slot..], methods, apply)
}

// Whether `nodes` start with all of `first` and end with all of `last`, and the only top-level task
// between those is `task`.
pub spec fn surrounds<Task: Owned + Copy, Action: Owned + Copy>(
  first: [Node<Task, Action>],
  task: Task,
  last: [Node<Task, Action>],
  nodes: [Node<Task, Action>],
) -> Bool {
  first.size + last.size <= nodes.size
    and identical(nodes[..first.size], first)
    and identical(nodes[nodes.size - last.size..], last)
    and identical(top_level(nodes), top_level(first) + [task] + top_level(last))
}

// The goal of planning a task, and then keeping all of some later ones.
pub spec fn adding<State: Owned + Copy, Task: Owned + Copy, Action: Owned + Copy>(
  state: State,
  task: Task,
  later: [Node<Task, Action>],
  methods: Methods<State, Task, Action>,
  apply: Apply<State, Action>,
) -> Goal<State, Task, Action> {
  Goal {
    state,
    todo: at_depth<Task, Action>([:task(task)], 0),
    earlier: later,
    keeping: :every_task,
    lapsed: range_list(0, later.size).map(at => has_lapsed(state, later, at, methods, apply)),
  }
}

// Whether some nodes get as far as a method with no items, and it doesn't hold there.
pub spec fn has_lapsed<State: Owned + Copy, Task: Owned + Copy, Action: Owned + Copy>(
  start: State,
  nodes: [Node<Task, Action>],
  at: Int,
  methods: Methods<State, Task, Action>,
  apply: Apply<State, Action>,
) -> Bool {
  nodes.get(at) is some(node)
    and node.kind is :task(task, _)
    and end_of(nodes, at) == at + 1
    and state_after(start, nodes[..at], apply) is some(state)
    and not needs_nothing(state, task, methods)
}

// Whether a task is offered any method with no items. That's when a kept one holds, since names are
// only for people.
pub spec fn needs_nothing<State: Owned + Copy, Task: Owned + Copy, Action: Owned + Copy>(
  state: State,
  task: Task,
  methods: Methods<State, Task, Action>,
) -> Bool {
  any method in offered(state, task, methods) { method.items.is_empty() }
}

// Whether states that share a key get the same methods and refusals, and each action takes them to
// states that share a key again.
pub spec fn is_faithful<State: Owned + Copy, Task: Owned + Copy, Action: Owned + Copy, StateKey: Owned + Copy + Key>(
  key: KeyOf<State, StateKey>,
  methods: Methods<State, Task, Action>,
  apply: Apply<State, Action>,
) -> Bool {
  opaque

  every a: State {
    every b: State {
      if key(a) == key(b) {
        (every task: Task {
          identical(offered(a, task, methods), offered(b, task, methods))
        })
          and every action: Action {
            match apply(a, action) {
              :ok(after_a) => apply(b, action) is :ok(after_b) and key(after_a) == key(after_b)
              :refused(_) => apply(b, action) is :refused(_)
            }
          }
      }
    }
  }
}

// The tasks of the caller's list that some nodes stand for.
pub spec fn top_level<Task: Owned + Copy, Action: Owned + Copy>(
  nodes: [Node<Task, Action>],
) -> [Task] {
  nodes.filter_map(node => if node.depth == 0 and node.kind is :task(task, _) {
    some(task)
  } else {
    none
  })
}

// An item, and how deep it is in the decomposition.
pub spec data Todo<Task: Owned + Copy, Action: Owned + Copy> {
  item: Item<Task, Action>,
  depth: Int,
}

// Which of an earlier plan's tasks may keep their methods without those being offered again. With
// `every_task`, they have to keep them.
pub type Keeping = every_task | any_task | tasks_with_items | no_task

// A method with no items says that the state leaves nothing to do, and has no action that could be
// refused if that's wrong. So once an earlier task has changed, it has to be checked.
pub spec fn Keeping.after_a_change(self) -> Keeping {
  if self == :any_task { :tasks_with_items } else { self }
}

// Whether this leaves no choice between keeping a task and planning it afresh.
pub spec fn Keeping.is_settled(self) -> Bool { self is :every_task | :no_task }

pub spec fn Keeping.allows<Task: Owned + Copy, Action: Owned + Copy>(
  self,
  earlier: [Node<Task, Action>],
  at: Int,
) -> Bool {
  require 0 <= at < earlier.size

  self == :any_task or (self == :tasks_with_items and end_of(earlier, at) > at + 1)
}

// What a plan has to do, starting from `state`: the items in `todo`, and then what an earlier plan
// did from `at` on.
pub spec data Goal<State: Owned + Copy, Task: Owned + Copy, Action: Owned + Copy> {
  state: State,
  todo: List<Todo<Task, Action>> = [],
  earlier: List<Node<Task, Action>> = [],
  at: Int = 0,
  keeping: Keeping = :no_task,
  // If every task is kept, which of the earlier nodes needn't hold, though they have no items.
  lapsed: List<Bool> = [],
}

// Whether the earlier task that's next can be kept, in a goal that has to keep every task.
pub spec fn Goal.can_keep(self, methods: Methods<State, Task, Action>) -> Bool {
  @earlier.get(@at) is some(node)
    and node.kind is :task(task, _)
    and (end_of(@earlier, @at) > @at + 1
      or (@lapsed.get(@at) else false)
      or needs_nothing(@state, task, methods))
}

// The same for a goal that may plan it afresh instead.
pub spec fn Goal.may_keep(self, task: Task, methods: Methods<State, Task, Action>) -> Bool {
  require 0 <= @at < @earlier.size

  @keeping.allows(@earlier, @at)
    or (@keeping == :tasks_with_items and needs_nothing(@state, task, methods))
}

// Whether a plan's nodes do all that, in order, and nothing else. Each action has to be accepted,
// and each task has to be followed by the items of a method that's offered, in the state that the
// actions before it lead to.
pub spec fn Goal.is_met_by(
  self,
  nodes: [Node<Task, Action>],
  methods: Methods<State, Task, Action>,
  apply: Apply<State, Action>,
) -> Bool {
  opaque

  decreases (max(@earlier.size - @at, 0), nodes.size)

  if @todo.first() is some(next) {
    node = nodes.first() else return false
    return node.depth == next.depth and match next.item {
      :action(action) => identical(node.kind, :action(action))
        and apply(@state, action) is :ok(state)
        and Goal { ..self, state, todo: @todo[1..] }.is_met_by(nodes[1..], methods, apply)
      :task(task) => any method in offered(@state, task, methods) {
        todo = at_depth(method.items, next.depth + 1) + @todo[1..]
        identical(node.kind, :task(task, method.name))
          and Goal { ..self, todo }.is_met_by(nodes[1..], methods, apply)
      }
    }
  }

  old_node = @earlier.get(@at) else return nodes.is_empty()
  next = Goal { ..self, at: @at + 1 }
  is_kept = identical(nodes.first(), some(old_node)) and next.is_met_by(nodes[1..], methods, apply)
  match old_node.kind {
    :done(_) => is_kept
    :action(action) => {
      todo = at_depth<Task, Action>([:action(action)], old_node.depth)
      Goal { ..next, todo }.is_met_by(nodes, methods, apply)
    }
    :task(_, _) if @keeping == :every_task => is_kept and @can_keep(methods)
    :task(task, _) => {
      todo = at_depth<Task, Action>([:task(task)], old_node.depth)
      afresh = Goal { ..self, todo, at: end_of(@earlier, @at), keeping: @keeping.after_a_change() }
      (@may_keep(task, methods) and is_kept) or afresh.is_met_by(nodes, methods, apply)
    }
  }
}

// A call that panics, or never ends, offers nothing.
pub spec fn offered<State: Owned + Copy, Task: Owned + Copy, Action: Owned + Copy>(
  state: State,
  task: Task,
  methods: Methods<State, Task, Action>,
) -> [Method<Task, Action>] {
  if methods(state, task) returns list { return list }
  []
}

pub spec fn at_depth<Task: Owned + Copy, Action: Owned + Copy>(
  items: [Item<Task, Action>],
  depth: Int,
) -> [Todo<Task, Action>] {
  items.map(item => Todo { item, depth })
}

// The position just after all that's under a node.
pub spec fn end_of<Task: Owned + Copy, Action: Owned + Copy>(
  nodes: [Node<Task, Action>],
  at: Int,
) -> Int {
  opaque

  require 0 <= at < nodes.size
  claim at < result <= nodes.size
  claim every under in at + 1..result { nodes[under].depth > nodes[at].depth }
  claim result == nodes.size or nodes[result].depth <= nodes[at].depth

  after = nodes[at + 1..]
  at + 1 + (after.find_where(node => node.depth <= nodes[at].depth) else after.size)
}

// The position of the first action that's still to do, or the end.
pub spec fn next_action<Task: Owned + Copy, Action: Owned + Copy>(
  nodes: [Node<Task, Action>],
) -> Int {
  nodes.find_where(node => node.kind is :action(_)) else nodes.size
}

// Whether a task has no action left, and it or a later task has been started. Once the whole plan
// has no action left, every task is finished.
pub spec fn is_finished<Task: Owned + Copy, Action: Owned + Copy>(
  nodes: [Node<Task, Action>],
  at: Int,
) -> Bool {
  require 0 <= at < nodes.size

  next = next_action(nodes)
  next == nodes.size
    or (end_of(nodes, at) <= next and any i in at..next { nodes[i].kind is :done(_) })
}

// Whether planning afresh from a node on would skip no action, and restart nothing that's finished.
pub spec fn is_restart_point<Task: Owned + Copy, Action: Owned + Copy>(
  nodes: [Node<Task, Action>],
  at: Int,
) -> Bool {
  0 <= at < nodes.size and at <= next_action(nodes) and not is_finished(nodes, at)
}

// A plan from one of its top-level tasks on, without those that are finished.
pub spec fn unfinished<Task: Owned + Copy, Action: Owned + Copy>(
  nodes: [Node<Task, Action>],
  from: Int,
) -> [Node<Task, Action>] {
  require 0 <= from <= nodes.size
  decreases nodes.size - from
  claim if next_action(nodes) == nodes.size { result.is_empty() }

  if from < nodes.size and is_finished(nodes, from) {
    return unfinished(nodes, end_of(nodes, from))
  }

  nodes[from..]
}
