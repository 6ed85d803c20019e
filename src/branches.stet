// The search as its proofs see it: a set of branches, each of which is the start of a plan and a
// goal for the rest. A step replaces one branch with its children.

import ./domain { Apply, Item, Method, Methods }
import ./goals { Goal, at_depth, end_of, offered }
import ./plans { Node, NodeKind }
import ./search { Answer }
import ./situations { can_do, items_of }

pub spec data Branch<State: Owned + Copy, Task: Owned + Copy, Action: Owned + Copy> {
  nodes: List<Node<Task, Action>>,
  goal: Goal<State, Task, Action>,
}

// Whether a whole plan is on this branch.
pub spec fn Branch.leads_to(
  self,
  plan: [Node<Task, Action>],
  methods: Methods<State, Task, Action>,
  apply: Apply<State, Action>,
) -> Bool {
  opaque

  @nodes.size <= plan.size
    and identical(plan[..@nodes.size], @nodes)
    and @goal.is_met_by(plan[@nodes.size..], methods, apply)
}

// Whether there's an item to take up, and it's at this depth.
pub spec fn Branch.has_next_at(self, depth: Int) -> Bool {
  if @goal.todo.first() is some(next) { return next.depth == depth }
  @goal.earlier.get(@goal.at) is some(node) and node.depth == depth
}

// Whether this is what the user's functions say about the next item.
pub spec fn Branch.is_answered_by(
  self,
  answer: Answer<State, Task, Action>,
  methods: Methods<State, Task, Action>,
  apply: Apply<State, Action>,
) -> Bool {
  Goal { state, todo, earlier, at, keeping, .. } = @goal
  match answer {
    :offered(task, list) => identical(list, offered(state, task, methods))
      and if todo.first() is some(next) {
        identical(next.item, :task(task))
      } else {
        keeping == :no_task
          and earlier.get(at) is some(node)
          and node.kind is :task(old_task, _)
          and identical(old_task, task)
      }
    :applied(action, applied) => identical(applied, apply(state, action))
      and if todo.first() is some(next) {
        identical(next.item, :action(action))
      } else {
        earlier.get(at) is some(node) and identical(node.kind, :action(action))
      }
    :kept(kind) => todo.is_empty()
      and earlier.get(at) is some(node)
      and identical(node.kind, kind)
      and match kind {
        :done(_) => true
        :action(_) => false
        :task(_, _) if keeping == :every_task => @goal.can_keep(methods)
        :task(task, _) => @goal.may_keep(task, methods)
      }
    :withdrawn(_) => keeping != :no_task
      and if keeping == :every_task {
        todo.is_empty()
          and earlier.get(at) is some(node)
          and node.kind is :task(_, _)
          and not @goal.can_keep(methods)
      }
  }
}

// The branch without its next item.
pub spec fn Branch.passed(self) -> Branch<State, Task, Action> {
  Goal { todo, earlier, at, keeping, .. } = @goal
  if not todo.is_empty() {
    return Branch { ..self, goal: Goal { ..@goal, todo: todo[1..] } }
  }

  is_replanned = keeping == :no_task and earlier.get(at) is some(node) and node.kind is :task(_, _)
  Branch {
    ..self,
    goal: Goal { ..@goal, at: if is_replanned { end_of(earlier, at) } else { at + 1 } },
  }
}

pub spec fn Branch.with_node(
  self,
  depth: Size,
  kind: NodeKind<Task, Action>,
) -> Branch<State, Task, Action> {
  Branch { ..self, nodes: @nodes + [Node { depth, kind }] }
}

pub spec fn Branch.with_action(
  self,
  depth: Size,
  action: Action,
  state: State,
) -> Branch<State, Task, Action> {
  Branch { ..@with_node(depth, :action(action)), goal: Goal { ..@goal, state } }
}

pub spec fn Branch.with_method(
  self,
  depth: Size,
  task: Task,
  method: Method<Task, Action>,
) -> Branch<State, Task, Action> {
  Branch {
    ..@with_node(depth, :task(task, method.name)),
    goal: Goal { ..@goal, todo: at_depth(method.items, depth + 1) + @goal.todo },
  }
}

// The branch that replans the earlier plan's task at `at`, and then goes on after it.
pub spec fn Branch.replanning_task(self, at: Int) -> Branch<State, Task, Action> {
  back = Branch { ..self, goal: Goal { ..@goal, at } }
  node = @goal.earlier.get(at) else return back
  :task(task, _) = node.kind else return back
  todo = at_depth<Task, Action>([:task(task)], node.depth)
  keeping = @goal.keeping.after_a_change()
  Branch { ..self, goal: Goal { ..@goal, todo, at: end_of(@goal.earlier, at), keeping } }
}

// The branch that replans all of the earlier plan's tasks from `at` on.
pub spec fn Branch.replanning_rest(self, at: Int) -> Branch<State, Task, Action> {
  Branch { ..self, goal: Goal { ..@goal, at, keeping: :no_task } }
}

// Whether `child` takes up the next item, which is at `depth`, in a way that the answer allows.
pub spec fn Branch.has_child(
  self,
  depth: Size,
  answer: Answer<State, Task, Action>,
  child: Branch<State, Task, Action>,
) -> Bool {
  match answer {
    :kept(kind) => identical(child, @passed().with_node(depth, kind))
    :applied(action, :ok(state)) => identical(child, @passed().with_action(depth, action, state))
    :applied(_, :refused(_)) | :withdrawn(_) => false
    :offered(task, list) => any method in list {
      identical(child, @passed().with_method(depth, task, method))
    }
  }
}

// Whether `other` replans some of the earlier plan that this branch is about to keep.
pub spec fn Branch.may_widen_to(self, other: Branch<State, Task, Action>) -> Bool {
  @goal.todo.is_empty()
    and @goal.keeping != :every_task
    and (identical(other, @replanning_task(@goal.at))
      or identical(other, @replanning_rest(@goal.at)))
}

pub proof fn Branch.children_add_no_plan(
  self,
  depth: Size,
  answer: Answer<State, Task, Action>,
  child: Branch<State, Task, Action>,
  plan: [Node<Task, Action>],
  methods: Methods<State, Task, Action>,
  apply: Apply<State, Action>,
) {
  require @has_next_at(depth), @is_answered_by(answer, methods, apply)
  require @has_child(depth, answer, child), child.leads_to(plan, methods, apply)
  claim @leads_to(plan, methods, apply)

  unfold child.leads_to(plan, methods, apply)
  unfold @leads_to(plan, methods, apply)
  rest = plan[@nodes.size..]
  prove identical(rest[1..], plan[child.nodes.size..])
  prove identical(rest[0], child.nodes[@nodes.size])
  unfold @goal.is_met_by(rest, methods, apply) 2
}

pub proof fn Branch.widening_adds_no_plan(
  self,
  other: Branch<State, Task, Action>,
  plan: [Node<Task, Action>],
  methods: Methods<State, Task, Action>,
  apply: Apply<State, Action>,
) {
  require @may_widen_to(other), other.leads_to(plan, methods, apply)
  claim @leads_to(plan, methods, apply)

  if @goal.keeping != :no_task {
    @goal.keeping_is_optional(plan[@nodes.size..], methods, apply)
  }
}

// If a branch keeps nothing or everything, then each of its plans is on one of its children.
pub proof fn Branch.children_lose_no_plan(
  self,
  depth: Size,
  answer: Answer<State, Task, Action>,
  plan: [Node<Task, Action>],
  methods: Methods<State, Task, Action>,
  apply: Apply<State, Action>,
) {
  require @has_next_at(depth), @is_answered_by(answer, methods, apply)
  require @goal.keeping.is_settled(), @leads_to(plan, methods, apply)
  claim match answer {
    :kept(kind) => @passed().with_node(depth, kind).leads_to(plan, methods, apply)
    :applied(action, :ok(state)) =>
      @passed().with_action(depth, action, state).leads_to(plan, methods, apply)
    :applied(_, :refused(_)) | :withdrawn(_) => false
    :offered(task, list) => any method in list {
      @passed().with_method(depth, task, method).leads_to(plan, methods, apply)
    }
  }
}

pub spec fn Branch.items(self) -> [Item<Task, Action>] { items_of(@goal.todo) }

// Whether `size` more nodes are enough for a branch that has no earlier plan.
pub spec fn Branch.can_end_in(
  self,
  size: Int,
  methods: Methods<State, Task, Action>,
  apply: Apply<State, Action>,
) -> Bool {
  can_do(@goal.state, @items(), size, methods, apply)
}

// Whether all but the first of `items` are the last ones that are waiting.
pub spec fn Branch.follows(self, items: [Item<Task, Action>]) -> Bool {
  opaque

  0 < items.size <= @items().size + 1
    and identical(@items()[@items().size + 1 - items.size..], items[1..])
}

// Whether a branch keeps no task, and its last node came from a step that had that much of `trail`
// to do.
pub spec fn Branch.forks_off(self, trail: [List<Item<Task, Action>>]) -> Bool {
  @goal.keeping == :no_task
    and @nodes.size <= trail.size
    and (@nodes.is_empty() or @follows(trail[@nodes.size - 1]))
}

pub spec fn Branch.is_parent_of(self, child: Branch<State, Task, Action>) -> Bool {
  child.nodes.size == @nodes.size + 1
    and child.goal.keeping == @goal.keeping
    and child.follows(@items())
}

pub proof fn Branch.children_follow(
  self,
  depth: Size,
  answer: Answer<State, Task, Action>,
  child: Branch<State, Task, Action>,
) {
  require not @goal.todo.is_empty(), @has_child(depth, answer, child)
  claim @is_parent_of(child)
}

pub proof fn Branch.a_child_is_nearer(
  self,
  depth: Size,
  answer: Answer<State, Task, Action>,
  size: Int,
  methods: Methods<State, Task, Action>,
  apply: Apply<State, Action>,
) {
  require not @goal.todo.is_empty(),
    @is_answered_by(answer, methods, apply),
    @can_end_in(size, methods, apply)
  claim match answer {
    :applied(action, :ok(state)) =>
      @passed().with_action(depth, action, state).can_end_in(size - 1, methods, apply)
    :offered(task, list) => any method in list {
      @passed().with_method(depth, task, method).can_end_in(size - 1, methods, apply)
    }
    :applied(_, :refused(_)) | :kept(_) => false
    :withdrawn(_) => @goal.keeping != :no_task
  }

  unfold can_do(@goal.state, @items(), size, methods, apply)
  prove identical(@passed().items(), @items()[1..])
  if answer is :offered(task, list) {
    prove every method in list {
      identical(@passed().with_method(depth, task, method).items(), method.items + @items()[1..])
    }
  }
}
