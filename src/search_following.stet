// How the search follows an old plan, a node at a time, once its agenda is empty.

part of search

import ./old_plans { has_empty_method }

// Asks about the old plan's next node, unless it can be kept without asking.
fn Search.consult_old_node(
  self,
  methods: Methods<State, Task, Action>,
  apply: Apply<State, Action>,
) -> Answer<State, Task, Action> {
  state = @position.state.value
  at = @position.next_old
  kind = @old_nodes[at].node.kind
  match kind {
    :action(action) => :applied(action, apply(state, action))
    :done(_) => :kept(kind)
    :task(task, name) => match @position.stage {
      :as_before => :kept(kind)
      :after_a_change => {
        has_items = @old_nodes[at].end > at + 1
        holds = has_items or @purpose.excuses(at) or has_empty_method(methods(state, task))
        if holds { :kept(kind) } else { :withdrawn(Attempt { task, method: name }) }
      }
      :afresh => :offered(task, methods(state, task))
    }
  }
}

// Moves past the old plan's next node, along with all that's under it if it's planned afresh.
fn Search.take_up_old_node(edit self) -> TaskPath<Task> {
  proved require @position.agenda.size() == 0

  at = @position.next_old
  end = @old_nodes[at].end
  @position.next_old += 1
  @tracer.advance(@waiting())
  match @position.stage {
    :as_before | :after_a_change => @offer_scopes(at)
    :afresh => if @old_nodes[at].node.kind is :task(_, _) { @position.next_old = end }
  }

  @reached_count = max(@reached_count, at + 1)
  @tracer.follow_old_plan(@old_nodes.size - max(@reached_count, @position.next_old))
  @old_nodes[at].within
}

// Notes that the old task which has just been taken up can't keep its method. In a repair that
// isn't a dead end, since the task's own scope is the next choice.
fn Search.withdraw(edit self, attempt: Attempt<Task>, take within: TaskPath<Task>) {
  claim identical(self, Search { ..old self, tracer: @tracer })

  if not @purpose.are_old_tasks_fixed() { return }
  within.push(attempt, :begun_at(@tracer.now), @waiting())
  @record(:no_longer_holds(attempt), within, is_old: true)
}
