// The terms that the search's claims are written in.

part of search

// The branch that the search is on.
pub spec fn Search.branch(self) -> Branch<State, Task, Action> {
  @position.branch(@nodes, @old_nodes, @purpose)
}

// Whether a branch is one that the search can go back to.
pub spec fn Search.is_waiting(self, branch: Branch<State, Task, Action>) -> Bool {
  any choice in @choices {
    identical(branch, choice.branch(@nodes, @old_nodes, @purpose))
  } or any at in @last_resorts { identical(branch, @last_resort(at)) }
}

pub spec fn Search.is_open(self, branch: Branch<State, Task, Action>) -> Bool {
  identical(branch, @branch()) or @is_waiting(branch)
}

// Whether a plan is on any branch that's still open.
pub spec fn Search.may_find(
  self,
  plan: [Node<Task, Action>],
  methods: Methods<State, Task, Action>,
  apply: Apply<State, Action>,
) -> Bool {
  any branch: Branch<State, Task, Action> {
    @is_open(branch) and branch.leads_to(plan, methods, apply)
  }
}

// Whether a plan is on an open branch that keeps none of the old plan's methods, or has to keep
// all. The others may be dropped when they expire, but these are always tried.
pub spec fn Search.will_try(
  self,
  plan: [Node<Task, Action>],
  methods: Methods<State, Task, Action>,
  apply: Apply<State, Action>,
) -> Bool {
  any branch: Branch<State, Task, Action> {
    @is_open(branch) and branch.goal.keeping.is_settled() and branch.leads_to(plan, methods, apply)
  }
}

// Whether every branch that was waiting in `before`, and can't expire, is still waiting.
spec fn Search.has_all_that_lasts_of(self, before: Search<State, Task, Action>) -> Bool {
  every branch: Branch<State, Task, Action> {
    if before.is_waiting(branch) and branch.goal.keeping.is_settled() { @is_waiting(branch) }
  }
}

spec fn Position.branch<State: Owned + Copy, Task: Owned + Copy, Action: Owned + Copy>(
  self,
  nodes: [Node<Task, Action>],
  old_nodes: [OldNode<Task, Action>],
  purpose: Purpose,
) -> Branch<State, Task, Action> {
  goal = Goal<State, Task, Action> {
    state: @state.value,
    todo: todo_of(@agenda),
    earlier: nodes_of(old_nodes),
    at: @next_old,
    keeping: purpose.keeping(@stage),
    lapsed: purpose.lapsed(@stage),
  }

  Branch { nodes, goal }
}

// The branch that taking a choice leads to.
spec fn Choice.branch<State: Owned + Copy, Task: Owned + Copy, Action: Owned + Copy>(
  self,
  nodes: [Node<Task, Action>],
  old_nodes: [OldNode<Task, Action>],
  purpose: Purpose,
) -> Branch<State, Task, Action> {
  base = @position.branch(nodes[..min(@node_count, nodes.size)], old_nodes, purpose)
  taking(base, @alternative, @within.size())
}

spec fn taking<State: Owned + Copy, Task: Owned + Copy, Action: Owned + Copy>(
  base: Branch<State, Task, Action>,
  alternative: Alternative<Task, Action>,
  depth: Size,
) -> Branch<State, Task, Action> {
  match alternative {
    :method(task, method) => base.with_method(depth, task, method)
    :replan(:task | :lasting_task, at) => base.replanning_task(at)
    :replan(:rest, at) => base.replanning_rest(at)
  }
}

pub spec fn Search.last_resort(self, at: Size) -> Branch<State, Task, Action> {
  earlier = nodes_of(@old_nodes)
  Branch {
    nodes: earlier[..min(at, earlier.size)],
    goal: Goal { state: @start.value, earlier, at },
  }
}

spec fn todo_of<Task: Owned + Copy, Action: Owned + Copy>(
  agenda: Stack<Job<Task, Action>>,
) -> [Todo<Task, Action>] {
  agenda.items().map(job => Todo { item: job.item, depth: job.within.size() })
}

// Whether each choice goes back to a part of the plan, and no further than those before it.
spec fn are_nested<State: Owned + Copy, Task: Owned + Copy, Action: Owned + Copy>(
  choices: [Choice<State, Task, Action>],
  node_count: Int,
  old_nodes: [OldNode<Task, Action>],
  purpose: Purpose,
) -> Bool {
  every i, choice in choices {
    choice.node_count <= node_count
      and choice.position.next_old <= old_nodes.size
      and every j in 0..i { choices[j].node_count <= choice.node_count }
      and (choice.alternative is not :replan(:task, _) or choice.position.stage != :afresh)
      and if choice.alternative is :replan(_, at) {
        choice.position.agenda.size() == 0
          and (purpose is :repairing(_) or choice.position.stage == :afresh)
          and at < old_nodes.size
          and choice.within.size() == old_nodes[at].node.depth
      }
  }
}

// Whether two searches are the same, apart from their choices and what they've traced.
spec fn Search.is_level_with(self, other: Search<State, Task, Action>) -> Bool {
  identical(@position, other.position)
    and identical(@nodes, other.nodes)
    and @has_the_inputs_of(other)
}

spec fn Search.has_the_inputs_of(self, other: Search<State, Task, Action>) -> Bool {
  identical(@start, other.start)
    and identical(@purpose, other.purpose)
    and identical(@old_nodes, other.old_nodes)
}

// The depth of the next item.
spec fn Search.next_depth(self) -> Size {
  if @position.agenda.peek() is some(job) { return job.within.size() }
  @old_nodes.get(@position.next_old)?.node.depth else 0
}

// A new search can only find plans that meet the goal it was given.
pub proof fn Search.finds_only_its_goal(
  self,
  plan: [Node<Task, Action>],
  methods: Methods<State, Task, Action>,
  apply: Apply<State, Action>,
) {
  require @is_at_start(), @may_find(plan, methods, apply)
  claim @branch().goal.is_met_by(plan, methods, apply)
  claim state_after(@start.value, plan, apply) is not none

  goal = @branch().goal
  prove every at in @last_resorts {
    if @last_resort(at).leads_to(plan, methods, apply) { goal.is_met_by(plan, methods, apply) }
  } by {
    Goal { ..goal, at }.keeping_is_optional(plan[at..], methods, apply)
    goal.may_keep_up_to(at, plan, methods, apply)
  }

  goal.replays(plan, methods, apply)
}

// Whether the search has yet to take a step.
pub spec fn Search.is_at_start(self) -> Bool {
  @nodes.is_empty()
    and @choices.is_empty()
    and identical(@position.state, @start)
    and @position.next_old == 0
    and (@last_resorts.is_empty()
      or (@position.stage == :as_before and @position.agenda.size() == 0))
}

// The nodes of the plan that a search finds in at most `budget` steps.
pub spec fn Search.found_within(
  self,
  budget: Int,
  methods: Methods<State, Task, Action>,
  apply: Apply<State, Action>,
) -> List<Node<Task, Action>>? {
  decreases max(budget, 0)

  if @position.agenda.size() + @old_nodes.size <= @position.next_old { return some(@nodes) }
  if budget <= 0 { return none }
  (try @successor(methods, apply)).found_within(budget - 1, methods, apply)
}

// The search after one more step, or none if that step ends it without a plan.
spec fn Search.successor(
  self,
  methods: Methods<State, Task, Action>,
  apply: Apply<State, Action>,
) -> Search<State, Task, Action>? {
  opaque

  if @consult(methods, apply) returns answer {
    if @absorbed(answer) returns next { return next }
  }

  none
}

// `absorb` on a copy, since a claim can't make a call that edits.
fn Search.absorbed(self, answer: Answer<State, Task, Action>) -> Search<State, Task, Action>? {
  var next = copy self
  if next.absorb(answer) { some(next) } else { none }
}

pub proof fn more_steps_find_the_same<State: Owned + Copy, Task: Owned + Copy + Shown, Action: Owned + Copy + Shown>(
  search: Search<State, Task, Action>,
  small: Int,
  large: Int,
  methods: Methods<State, Task, Action>,
  apply: Apply<State, Action>,
) {
  require small <= large
  decreases max(small, 0)

  about search.found_within(small, methods, apply), search.found_within(large, methods, apply)
  claim if search.found_within(small, methods, apply) is not none {
    identical(
      search.found_within(large, methods, apply),
      search.found_within(small, methods, apply),
    )
  }

  if small > 0 and search.successor(methods, apply) is some(next) {
    more_steps_find_the_same(next, small - 1, large - 1, methods, apply)
  }
}

// Whether there's no old plan to follow.
pub spec fn Search.is_planning(self) -> Bool {
  @old_nodes.is_empty() and @position.stage == :afresh
}

// With no old plan, whether every choice goes back to before the last node.
spec fn Search.is_past_its_choices(self) -> Bool {
  not @old_nodes.is_empty() or every choice in @choices { choice.node_count < @nodes.size }
}

// Whether `size` more nodes are enough for some open branch.
spec fn Search.can_end_in(
  self,
  size: Int,
  methods: Methods<State, Task, Action>,
  apply: Apply<State, Action>,
) -> Bool {
  any branch: Branch<State, Task, Action> {
    @is_open(branch) and branch.can_end_in(size, methods, apply)
  }
}

// Whether a step from `before` has kept all that was waiting, and added only its branch's children.
spec fn Search.goes_on_from(self, before: Search<State, Task, Action>, goes_on: Bool) -> Bool {
  @old_nodes.is_empty()
    and (every branch: Branch<State, Task, Action> {
      if before.is_waiting(branch) and branch.goal.keeping == :no_task {
        goes_on and @is_open(branch)
      }
    })
    and every branch: Branch<State, Task, Action> {
      if goes_on and @is_open(branch) {
        branch.nodes.size <= @nodes.size
          and (before.is_waiting(branch) or before.branch().is_parent_of(branch))
      }
    }
}
