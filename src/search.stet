// Depth-first search for a decomposition, one step at a time. It doesn't recurse, so only the
// budget limits how deeply tasks nest.

import ./domain { Apply, Item, Method, Methods }
import ./plans { Node, Plan }
import ./stack { Stack }
import ./tracer { Tracer }
import ./traces { Attempt, NoPlan }

// An item that's waiting its turn, and the tasks that it's a part of.
data Job<Task: Owned, Action: Owned> { item: Item<Task, Action>, within: Stack<Attempt<Task>> }

// Where the search is. A copy takes constant time.
data Position<State: Owned, Task: Owned, Action: Owned> {
  state: Frozen<State>,
  agenda: Stack<Job<Task, Action>>,
}

// An alternative that hasn't been tried: go back to `position`, and do `task` by `method`.
data Choice<State: Owned, Task: Owned, Action: Owned> {
  position: Position<State, Task, Action>,
  node_count: Size,
  offered_at: Size,
  within: Stack<Attempt<Task>>,
  task: Task,
  method: Method<Task, Action>,
}

pub type Search<State: Owned + Copy, Task: Owned + Copy + Shown, Action: Owned + Copy + Shown> {
  // The plan so far.
  nodes: List<Node<Task, Action>> = [],
  position: Position<State, Task, Action>,
  // The last is tried first.
  choices: List<Choice<State, Task, Action>> = [],
  tracer: Tracer<Task, Action>,
}

pub fn Search.new(state: State, tasks: [Task]) -> Search<State, Task, Action> {
  var position = Position<State, Task, Action> { state: Frozen.of(state), agenda: Stack() }
  position.schedule(tasks.map(task => :task(task)), Stack())
  Search { position, tracer: Tracer(tasks.size) }
}

// The budget is read only here, so it decides when the search stops, and never where it goes.
pub fn Search.run(
  take self,
  methods: Methods<State, Task, Action>,
  apply: Apply<State, Action>,
  budget: Size,
) -> Plan<Task, Action> fails NoPlan<Task, Action> {
  var steps: Size = 0
  while @position.agenda.peek() is some(next) {
    if steps >= budget { fail @tracer.out_of_steps(steps, next.item, next.within) }
    steps += 1
    if not @step(methods, apply) { fail @tracer.exhausted(steps) }
  }

  plans.of(@nodes, steps)
}

// Takes up one task or action. Returns false if there's nothing left to try.
fn Search.step(
  edit self,
  methods: Methods<State, Task, Action>,
  apply: Apply<State, Action>,
) -> Bool {
  job = @position.agenda.pop() else panic("the search has finished")
  @tracer.advance(@position.waiting())
  match job.item {
    :action(action) => @try_action(action, job.within, apply) or @take_choice()
    :task(task) => {
      @offer_methods(task, job.within, methods)
      @take_choice()
    }
  }
}

// Adds an action to the plan, or returns false if it's refused.
fn Search.try_action(
  edit self,
  action: Action,
  within: Stack<Attempt<Task>>,
  apply: Apply<State, Action>,
) -> Bool {
  match apply(@position.state.value, action) {
    :ok(state) => {
      @position.state = Frozen.of(state)
      @nodes.push(Node { depth: within.size(), kind: :action(action) })
      true
    }
    :refused(reason) => {
      @tracer.record(:refused(action, reason), within, @position.waiting())
      false
    }
  }
}

fn Search.offer_methods(
  edit self,
  task: Task,
  within: Stack<Attempt<Task>>,
  methods: Methods<State, Task, Action>,
) {
  var offered = methods(@position.state.value, task)
  if offered.is_empty() {
    @tracer.record(:no_method(task), within, @position.waiting())
  }

  while offered.pop() is some(method) {
    @choices.push(Choice {
      position: @position,
      node_count: @nodes.size,
      offered_at: @tracer.now,
      within,
      task,
      method,
    })
  }
}

// Goes on from the latest untried alternative, or returns false if there isn't one.
fn Search.take_choice(edit self) -> Bool {
  Choice { position, node_count, offered_at, within, task, method } =
    @choices.pop() else return false
  @position = position
  @tracer.branch(offered_at, @position.waiting(), method.items.size)
  @nodes.truncate(node_count)
  @nodes.push(Node { depth: within.size(), kind: :task(task, method.name) })
  var inside = within
  inside.push(Attempt { task, method: method.name })
  @position.schedule(method.items, inside)
  true
}

fn Position.waiting(self) -> Size { @agenda.size() }

// Puts items at the front of the agenda.
fn Position.schedule(
  edit self,
  take items: List<Item<Task, Action>>,
  within: Stack<Attempt<Task>>,
) {
  while items.pop() is some(item) { @agenda.push(Job { item, within }) }
}
