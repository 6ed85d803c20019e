// The terms that the search's claims are written in.

part of search

// The plan so far leads to the current state, and each choice goes back to a part of it that leads
// to the choice's state.
pub spec fn Search.is_sound(self, apply: Apply<State, Action>) -> Bool {
  identical(state_after(@start.value, @nodes, apply), some(@position.state.value))
    and every i, choice in @choices {
      choice.node_count <= @nodes.size
        and identical(
          state_after(@start.value, @nodes[..choice.node_count], apply),
          some(choice.position.state.value),
        )
        and every j in 0..i { @choices[j].node_count <= choice.node_count }
    }
    and skip_no_action(@last_resorts, @old_nodes)
}

// Whether some positions are in order, and no action that's still to do comes before any of them.
pub spec fn skip_no_action<Task: Owned, Action: Owned>(
  points: [Size],
  old_nodes: [OldNode<Task, Action>],
) -> Bool {
  every i, point in points {
    point < old_nodes.size
      and every at in 0..point { old_nodes[at].node.kind is not :action(_) }
      and every j in 0..i { points[j] <= point }
  }
}

// Whether the choices are the first few of `before`, and then some that go back to the present.
spec fn Search.has_only_added_choices(self, before: [Choice<State, Task, Action>]) -> Bool {
  every i, choice in @choices {
    (i < before.size and every j in 0..=i { identical(@choices[j], before[j]) })
      or (choice.node_count == @nodes.size and identical(choice.position.state, @position.state))
  }
}

// The nodes of the plan that a search finds in at most `budget` steps.
pub spec fn Search.found_within(
  self,
  budget: Int,
  methods: Methods<State, Task, Action>,
  apply: Apply<State, Action>,
) -> List<Node<Task, Action>>? {
  decreases max(budget, 0)

  if @position.agenda.size() + @old_nodes.size <= @position.next_old { return some(@nodes) }
  if budget <= 0 { return none }
  (try @successor(methods, apply)).found_within(budget - 1, methods, apply)
}

// The search after one more step, or none if that step ends it without a plan.
spec fn Search.successor(
  self,
  methods: Methods<State, Task, Action>,
  apply: Apply<State, Action>,
) -> Search<State, Task, Action>? {
  opaque

  if @consult(methods, apply) returns answer {
    if @absorbed(answer) returns next { return next }
  }

  none
}

// `absorb` on a copy, since a claim can't make a call that edits.
fn Search.absorbed(self, answer: Answer<State, Task, Action>) -> Search<State, Task, Action>? {
  var next = copy self
  if next.absorb(answer) { some(next) } else { none }
}

pub proof fn more_steps_find_the_same<State: Owned + Copy, Task: Owned + Copy + Shown, Action: Owned + Copy + Shown>(
  search: Search<State, Task, Action>,
  small: Int,
  large: Int,
  methods: Methods<State, Task, Action>,
  apply: Apply<State, Action>,
) {
  require small <= large
  decreases max(small, 0)

  about search.found_within(small, methods, apply), search.found_within(large, methods, apply)
  claim if search.found_within(small, methods, apply) is not none {
    identical(
      search.found_within(large, methods, apply),
      search.found_within(small, methods, apply),
    )
  }

  if small > 0 and search.successor(methods, apply) is some(next) {
    more_steps_find_the_same(next, small - 1, large - 1, methods, apply)
  }
}
