// Depth-first search for a decomposition, one step at a time. It doesn't recurse, so only the
// budget limits how deeply tasks nest.
//
// This file has all that planning needs. Repair and adding go on to follow an old plan, which is in
// search_following.stet, and repair may replan parts of that, which is in search_replanning.stet.

part search_following
part search_replanning
part search_proofs
part search_with_memory
part search_with_memory_proofs

import ./branches { Branch }
import ./domain { Applied, Apply, Item, Method, Methods }
import ./goals { Goal, Todo, at_depth }
import ./numbers { Time }
import ./old_plans { OldNode, is_well_noted, nodes_of, skip_no_action }
import ./paths { Attempt, TaskPath }
import ./plans { Draft, Node, NodeKind, state_after }
import ./purposes { Purpose, Scope, Stage }
import ./stack { Stack }
import ./tracer { Tracer }
import ./traces { Cause, NoPlan }

// An item that's waiting its turn, and the tasks that it's a part of.
data Job<Task: Owned, Action: Owned> { item: Item<Task, Action>, within: TaskPath<Task> }

// Where the search is. A copy takes constant time.
data Position<State: Owned, Task: Owned, Action: Owned> {
  state: Frozen<State>,
  agenda: Stack<Job<Task, Action>>,
  // Where the old plan goes on, once the agenda is empty.
  next_old: Size = 0,
  stage: Stage,
}

type Alternative<Task: Owned, Action: Owned> =
  | method(Task, Method<Task, Action>)
  // A scope, and the position of the old node where it starts.
  | replan(Scope, Size)

// An alternative that hasn't been tried, and where to go back to for it.
data Choice<State: Owned, Task: Owned, Action: Owned> {
  position: Position<State, Task, Action>,
  node_count: Size,
  offered_at: Time,
  within: TaskPath<Task>,
  alternative: Alternative<Task, Action>,
}

// What the user's functions say about an item. They aren't asked about an old plan's actions that
// are done, or the tasks that may be kept without asking.
pub type Answer<State: Owned, Task: Owned, Action: Owned> =
  | offered(Task, List<Method<Task, Action>>)
  | applied(Action, Applied<State>)
  | kept(NodeKind<Task, Action>)
  // An old task's method had no items, and the task is no longer offered any such method.
  | withdrawn(Attempt<Task>)

pub type Search<State: Owned + Copy, Task: Owned + Copy + Shown, Action: Owned + Copy + Shown> {
  pub readonly start: Frozen<State>,
  purpose: Purpose,
  // The plan so far.
  nodes: List<Node<Task, Action>> = [],
  position: Position<State, Task, Action>,
  // The last is tried first.
  choices: List<Choice<State, Task, Action>> = [],
  old_nodes: List<OldNode<Task, Action>>,
  // When a repair last took up each of those.
  reached_at: List<Time>,
  // How many of them the search has reached or passed, on its furthest try.
  reached_count: Size = 0,
  // The positions from which a repair replans the rest of the old plan, once all else has failed.
  // They're in order, the last is tried first, and no action that's still to do comes before one.
  last_resorts: List<Size>,
  // In an addition, the new task, with the method that's being tried for it.
  added_task: Attempt<Task>? = none,
  tracer: Tracer<Task, Action>,
}
  claim is_well_noted(@old_nodes) and skip_no_action(@last_resorts, @old_nodes)
  claim @position.next_old <= @old_nodes.size
    and are_nested(@choices, @nodes.size, @old_nodes, @purpose)

// Starts a search that plans `tasks`, and then follows `old_nodes`.
pub fn Search.new(
  state: State,
  tasks: [Task],
  take purpose: Purpose,
  take old_nodes: List<OldNode<Task, Action>> = [],
  take last_resorts: List<Size> = [],
) -> Search<State, Task, Action> {
  proved require is_well_noted(old_nodes) and skip_no_action(last_resorts, old_nodes)
  claim if last_resorts.is_empty() or (tasks.is_empty() and purpose is :repairing(_)) {
    result.is_at_start()
  }

  claim identical(result.start.value, state) and result.branch().nodes.is_empty()
  claim every at in last_resorts {
    earlier = nodes_of(old_nodes)
    result.is_waiting(Branch { nodes: earlier[..at], goal: Goal { state, earlier, at } })
  }

  claim identical(result.branch().goal, Goal {
    state,
    todo: at_depth(tasks.map(task => Item<Task, Action>.task(task)), 0),
    earlier: nodes_of(old_nodes),
    keeping: purpose.keeping(purpose.first_stage()),
    lapsed: purpose.lapsed(purpose.first_stage()),
  })

  start = Frozen.of(state)
  var position = Position<State, Task, Action> {
    state: start,
    agenda: Stack(),
    stage: purpose.first_stage(),
  }

  position.schedule(tasks.map(task => :task(task)), TaskPath())
  Search {
    start,
    purpose,
    position,
    tracer: Tracer(tasks.size + old_nodes.size),
    reached_at: List.filled(old_nodes.size, Time(0)),
    old_nodes,
    last_resorts,
  }
}

// The budget is read only here, so it decides when the search stops, and never where it goes. The
// first `free_steps` aren't counted, and the search mustn't end during them.
pub fn Search.run(
  take self,
  methods: Methods<State, Task, Action>,
  apply: Apply<State, Action>,
  budget: Size,
  free_steps: Size = 0,
) -> Draft<Task, Action> fails NoPlan<Task, Action> {
  claim if succeeds and (old self).is_at_start() {
    (old self).branch().goal.is_met_by(result.nodes, methods, apply)
      and state_after(old @start.value, result.nodes, apply) is not none
  }

  claim if fails :exhausted(_) {
    every plan: List<Node<Task, Action>> { not (old self).will_try(plan, methods, apply) }
  }

  claim succeeds == ((old self).found_within(free_steps + budget, methods, apply) is not none)
  claim if succeeds {
    identical(some(result.nodes), (old self).found_within(free_steps + budget, methods, apply))
  }

  claim if succeeds { result.steps <= budget }
  claim if fails :out_of_steps(details) { details.steps == budget }

  var steps: Int = -free_steps
  while @waiting() > 0 {
    invariant identical(
      @found_within(budget - steps, methods, apply),
      (old self).found_within(free_steps + budget, methods, apply),
    )
    invariant every plan: List<Node<Task, Action>> {
      if @may_find(plan, methods, apply) { (old self).may_find(plan, methods, apply) }
    }

    invariant every plan: List<Node<Task, Action>> {
      if (old self).will_try(plan, methods, apply) { @will_try(plan, methods, apply) }
    }

    if steps >= budget { fail @out_of_steps(steps) }
    steps += 1
    if not @step(methods, apply) { fail @tracer.exhausted(steps) }
  }

  proof {
    unfold @branch().leads_to(@nodes, methods, apply)
    if (old self).is_at_start() { (old self).finds_only_its_goal(@nodes, methods, apply) }
  }

  Draft { nodes: @nodes, steps }
}

// How many items have yet to be taken up.
fn Search.waiting(self) -> Size {
  @position.agenda.size() + (@old_nodes.size - @position.next_old)
}

fn Search.out_of_steps(self, steps: Size) -> NoPlan<Task, Action> {
  claim result is :out_of_steps(details) and details.steps == steps

  if @position.agenda.peek() is some(job) {
    return @tracer.out_of_steps(steps, job.item, job.within, after_adding: none)
  }

  next = @old_nodes[@position.next_old]
  item: Item<Task, Action> = match next.node.kind {
    :task(task, _) => :task(task)
    :action(action) | :done(action) => :action(action)
  }

  @tracer.out_of_steps(steps, item, next.within, @added_task)
}

// Notes a dead end at the item that has just been taken up. `is_old` if that's an old plan's node.
fn Search.record(edit self, take cause: Cause<Task, Action>, within: TaskPath<Task>, is_old: Bool) {
  claim identical(self, Search { ..old self, tracer: @tracer })

  @tracer.record(cause, within, @waiting(), after_adding: if is_old { @added_task } else { none })
}

// Takes up one task or action. Returns false if there's nothing left to try.
fn Search.step(
  edit self,
  methods: Methods<State, Task, Action>,
  apply: Apply<State, Action>,
) -> Bool {
  proved require @waiting() > 0
  claim every plan: List<Node<Task, Action>> {
    if result and @may_find(plan, methods, apply) { (old self).may_find(plan, methods, apply) }
  }

  claim every plan: List<Node<Task, Action>> {
    if (old self).will_try(plan, methods, apply) { result and @will_try(plan, methods, apply) }
  }

  claim identical((old self).successor(methods, apply), if result { some(self) } else { none })
  claim if (old self).is_planning() {
    @goes_on_from(old self, result) and every size: Size {
      if (old self).branch().can_end_in(size, methods, apply) {
        result and @can_end_in(size - 1, methods, apply)
      }
    }
  }

  answer = @consult(methods, apply)
  spec said = answer
  spec before = @branch()
  spec depth = @next_depth()
  goes_on = @absorb(answer)
  prove every plan: List<Node<Task, Action>> {
    every branch: Branch<State, Task, Action> {
      if (before.may_widen_to(branch) or before.has_child(depth, said, branch))
          and branch.leads_to(plan, methods, apply) {
        before.leads_to(plan, methods, apply)
      }
    }
  } by {
    if before.may_widen_to(branch) {
      before.widening_adds_no_plan(branch, plan, methods, apply)
    } else {
      before.children_add_no_plan(depth, said, branch, plan, methods, apply)
    }
  }

  prove every plan: List<Node<Task, Action>> {
    if before.goal.keeping.is_settled() and before.leads_to(plan, methods, apply) {
      goes_on and @will_try(plan, methods, apply)
    }
  } by {
    before.children_lose_no_plan(depth, said, plan, methods, apply)
  }

  prove every branch: Branch<State, Task, Action> {
    if (old self).is_planning() and before.has_child(depth, said, branch) {
      before.is_parent_of(branch)
    }
  } by {
    before.children_follow(depth, said, branch)
  }

  prove every size: Size {
    if (old self).is_planning() and before.can_end_in(size, methods, apply) {
      goes_on and @can_end_in(size - 1, methods, apply)
    }
  } by {
    before.a_child_is_nearer(depth, said, size, methods, apply)
  }

  goes_on
}

// Asks about the next item. The search calls `methods` and `apply` only from here.
fn Search.consult(
  self,
  methods: Methods<State, Task, Action>,
  apply: Apply<State, Action>,
) -> Answer<State, Task, Action> {
  claim @branch().is_answered_by(result, methods, apply) and @branch().has_next_at(@next_depth())

  job = @position.agenda.peek() else return @consult_old_node(methods, apply)
  match job.item {
    :task(task) => :offered(task, methods(@position.state.value, task))
    :action(action) => :applied(action, apply(@position.state.value, action))
  }
}

// Moves past the next item, and goes on as its answer allows. Returns false if there's nothing left
// to try.
fn Search.absorb(edit self, take answer: Answer<State, Task, Action>) -> Bool {
  spec before = (old self).branch()

  claim every branch: Branch<State, Task, Action> {
    if result and @is_open(branch) {
      (old self).is_waiting(branch)
        or before.may_widen_to(branch)
        or before.has_child((old self).next_depth(), answer, branch)
    }
  }

  claim every branch: Branch<State, Task, Action> {
    if branch.goal.keeping.is_settled()
        and ((old self).is_waiting(branch)
          or before.has_child((old self).next_depth(), answer, branch)) {
      result and @is_open(branch)
    }
  }

  claim @has_the_inputs_of(old self) and if result { @is_past_its_choices() }

  is_old = @position.agenda.size() == 0
  within = @take_up_next()
  match take answer {
    :kept(kind) => {
      @nodes.push(Node { depth: within.size(), kind })
      true
    }
    :withdrawn(attempt) => {
      @withdraw(attempt, within)
      @take_choice()
    }
    :applied(action, :ok(state)) => {
      @position.state = Frozen.of(state)
      @nodes.push(Node { depth: within.size(), kind: :action(action) })
      true
    }
    :applied(action, :refused(reason)) => {
      @record(:refused(action, reason), within, is_old)
      @take_choice()
    }
    :offered(task, methods) => {
      if methods.is_empty() { @record(:no_method(task), within, is_old) }
      @offer_methods(task, methods, within)
      @take_choice()
    }
  }
}

// Moves past the next item, and returns the tasks that it's a part of.
fn Search.take_up_next(edit self) -> TaskPath<Task> {
  claim result.size() == (old self).next_depth()
  claim identical(@branch(), (old self).branch().passed()) and @has_all_that_lasts_of(old self)
  claim every branch: Branch<State, Task, Action> {
    if @is_waiting(branch) {
      (old self).is_waiting(branch) or (old self).branch().may_widen_to(branch)
    }
  }

  job = @position.agenda.pop() else return @take_up_old_node()
  @tracer.advance(@waiting())
  job.within
}

fn Search.offer_methods(
  edit self,
  task: Task,
  take methods: List<Method<Task, Action>>,
  within: TaskPath<Task>,
) {
  claim @is_level_with(old self)
  claim every branch: Branch<State, Task, Action> {
    @is_waiting(branch)
      == ((old self).is_waiting(branch) or any method in old methods {
        identical(branch, @branch().with_method(within.size(), task, method))
      })
  }

  while methods.pop() is some(method) { @offer(:method(task, method), within) }
}

fn Search.offer(
  edit self,
  take alternative: Alternative<Task, Action>,
  take within: TaskPath<Task>,
) {
  proved require alternative is not :replan(:task, _) or @position.stage != :afresh
  proved require if alternative is :replan(_, at) {
    @position.agenda.size() == 0
      and @purpose is :repairing(_)
      and at < @old_nodes.size
      and within.size() == @old_nodes[at].node.depth
  }

  claim @is_level_with(old self)
  claim every branch: Branch<State, Task, Action> {
    @is_waiting(branch)
      == ((old self).is_waiting(branch)
        or identical(branch, taking(@branch(), old alternative, within.size())))
  }

  @choices.push(Choice {
    position: @position,
    node_count: @nodes.size,
    offered_at: @tracer.now,
    within,
    alternative,
  })
}

// Goes on from the latest untried alternative, or returns false if there isn't one.
fn Search.take_choice(edit self) -> Bool {
  claim every branch: Branch<State, Task, Action> {
    if result and @is_open(branch) { (old self).is_waiting(branch) }
  }

  claim every branch: Branch<State, Task, Action> {
    if (old self).is_waiting(branch) and branch.goal.keeping.is_settled() {
      result and @is_open(branch)
    }
  }

  claim @has_the_inputs_of(old self) and if result { @is_past_its_choices() }

  @drop_expired_choices()
  if @choices.is_empty() { @offer_last_resorts() }
  Choice { position, node_count, offered_at, within, alternative } =
    @choices.pop() else return false
  @position = position
  @nodes.truncate(node_count)
  match take alternative {
    :method(task, method) => @break_down(task, method, within, offered_at)
    :replan(scope, at) => @redo_scope(scope, at, within, offered_at)
  }

  true
}

// Adds a task to the plan, and schedules its method's items.
fn Search.break_down(
  edit self,
  take task: Task,
  take method: Method<Task, Action>,
  take within: TaskPath<Task>,
  offered_at: Time,
) {
  @tracer.branch(offered_at, @waiting(), method.items.size)
  @nodes.push(Node { depth: within.size(), kind: :task(task, method.name) })
  attempt = Attempt { task, method: method.name }
  if @purpose is :adding(_) and within.size() == 0 { @added_task = attempt }
  within.push(attempt, :begun_at(@tracer.now), @waiting())
  @position.schedule(method.items, within)
}

// Puts items at the front of the agenda.
fn Position.schedule<State: Owned, Task: Owned + Copy, Action: Owned + Copy>(
  edit self,
  take items: List<Item<Task, Action>>,
  within: TaskPath<Task>,
) {
  claim identical(self, Position { ..old self, agenda: @agenda })
  claim identical(todo_of(@agenda), at_depth(old items, within.size()) + todo_of(old @agenda))

  while items.pop() is some(item) {
    invariant identical(
      todo_of(@agenda),
      at_depth((old items)[items.size..], within.size()) + todo_of(old @agenda),
    )

    @agenda.push(Job { item, within })
  }
}
