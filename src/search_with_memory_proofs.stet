// The terms that the claims about a search with memory are written in.

part of search

// A search and its memory.
data Explorer<State: Owned + Copy, Task: Owned + Copy + Shown + Key, Action: Owned + Copy + Shown + Key, StateKey: Owned + Copy + Key> {
  search: Search<State, Task, Action>,
  memory: Memory<StateKey, Task, Action>,
}

// The nodes of the plan that a search finds in at most `budget` steps, if it starts to remember
// now.
pub spec fn Search.found_with_memory<State: Owned + Copy, Task: Owned + Copy + Shown + Key, Action: Owned + Copy + Shown + Key, StateKey: Owned + Copy + Key>(
  self,
  budget: Int,
  methods: Methods<State, Task, Action>,
  apply: Apply<State, Action>,
  key: KeyOf<State, StateKey>,
) -> List<Node<Task, Action>>? {
  if Memory<StateKey, Task, Action>.new(@old_nodes) returns memory {
    return Explorer { search: self, memory }.found_within(budget, methods, apply, key)
  }

  none
}

spec fn Explorer.found_within(
  self,
  budget: Int,
  methods: Methods<State, Task, Action>,
  apply: Apply<State, Action>,
  key: KeyOf<State, StateKey>,
) -> List<Node<Task, Action>>? {
  decreases max(budget, 0)

  Search { position, old_nodes, nodes, .. } = @search
  if position.agenda.size() + old_nodes.size <= position.next_old { return some(nodes) }
  if budget <= 0 { return none }
  (try @successor(methods, apply, key)).found_within(budget - 1, methods, apply, key)
}

// The same after one more step, or none if that step ends the search without a plan.
spec fn Explorer.successor(
  self,
  methods: Methods<State, Task, Action>,
  apply: Apply<State, Action>,
  key: KeyOf<State, StateKey>,
) -> Explorer<State, Task, Action, StateKey>? {
  opaque

  if @stepped(methods, apply, key) returns next { return next }
  none
}

// `step_with_memory` on a copy, since a claim can't make a call that edits.
fn Explorer.stepped(
  self,
  methods: Methods<State, Task, Action>,
  apply: Apply<State, Action>,
  key: KeyOf<State, StateKey>,
) -> Explorer<State, Task, Action, StateKey>? {
  var search = copy @search, memory = copy @memory
  if search.waiting() > 0 and search.step_with_memory(edit memory, methods, apply, key) {
    some(Explorer { search, memory })
  } else {
    none
  }
}

proof fn more_steps_with_memory_find_the_same<State: Owned + Copy, Task: Owned + Copy + Shown + Key, Action: Owned + Copy + Shown + Key, StateKey: Owned + Copy + Key>(
  explorer: Explorer<State, Task, Action, StateKey>,
  small: Int,
  large: Int,
  methods: Methods<State, Task, Action>,
  apply: Apply<State, Action>,
  key: KeyOf<State, StateKey>,
) {
  require small <= large
  decreases max(small, 0)

  about explorer.found_within(small, methods, apply, key),
    explorer.found_within(large, methods, apply, key)
  claim if explorer.found_within(small, methods, apply, key) is not none {
    identical(
      explorer.found_within(large, methods, apply, key),
      explorer.found_within(small, methods, apply, key),
    )
  }

  if small > 0 and explorer.successor(methods, apply, key) is some(next) {
    more_steps_with_memory_find_the_same(next, small - 1, large - 1, methods, apply, key)
  }
}
