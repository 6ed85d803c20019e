// The terms that the claims about a search with memory are written in.

part of search

import ./situations { can_do, states_with_one_key_agree }

// A search and its memory.
data Explorer<State: Owned + Copy, Task: Owned + Copy + Shown + Key, Action: Owned + Copy + Shown + Key, StateKey: Owned + Copy + Key> {
  search: Search<State, Task, Action>,
  memory: Memory<StateKey, Task, Action>,
}

// The nodes of the plan that a search finds in at most `budget` steps, if it starts to remember
// now.
pub spec fn Search.found_with_memory<State: Owned + Copy, Task: Owned + Copy + Shown + Key, Action: Owned + Copy + Shown + Key, StateKey: Owned + Copy + Key>(
  self,
  budget: Int,
  methods: Methods<State, Task, Action>,
  apply: Apply<State, Action>,
  key: KeyOf<State, StateKey>,
) -> List<Node<Task, Action>>? {
  if Memory<StateKey, Task, Action>.new(@old_nodes, @purpose.are_old_tasks_fixed()) returns memory {
    return Explorer { search: self, memory }.found_within(budget, methods, apply, key)
  }

  none
}

spec fn Explorer.found_within(
  self,
  budget: Int,
  methods: Methods<State, Task, Action>,
  apply: Apply<State, Action>,
  key: KeyOf<State, StateKey>,
) -> List<Node<Task, Action>>? {
  decreases max(budget, 0)

  Search { position, old_nodes, nodes, .. } = @search
  if position.agenda.size() + old_nodes.size <= position.next_old { return some(nodes) }
  if budget <= 0 { return none }
  (try @successor(methods, apply, key)).found_within(budget - 1, methods, apply, key)
}

// The same after one more step, or none if that step ends the search without a plan.
spec fn Explorer.successor(
  self,
  methods: Methods<State, Task, Action>,
  apply: Apply<State, Action>,
  key: KeyOf<State, StateKey>,
) -> Explorer<State, Task, Action, StateKey>? {
  opaque

  if @stepped(methods, apply, key) returns next { return next }
  none
}

// `step_with_memory` on a copy, since a claim can't make a call that edits.
fn Explorer.stepped(
  self,
  methods: Methods<State, Task, Action>,
  apply: Apply<State, Action>,
  key: KeyOf<State, StateKey>,
) -> Explorer<State, Task, Action, StateKey>? {
  var search = copy @search, memory = copy @memory
  if search.waiting() > 0 and search.step_with_memory(edit memory, methods, apply, key) {
    some(Explorer { search, memory })
  } else {
    none
  }
}

proof fn more_steps_with_memory_find_the_same<State: Owned + Copy, Task: Owned + Copy + Shown + Key, Action: Owned + Copy + Shown + Key, StateKey: Owned + Copy + Key>(
  explorer: Explorer<State, Task, Action, StateKey>,
  small: Int,
  large: Int,
  methods: Methods<State, Task, Action>,
  apply: Apply<State, Action>,
  key: KeyOf<State, StateKey>,
) {
  require small <= large
  decreases max(small, 0)

  about explorer.found_within(small, methods, apply, key),
    explorer.found_within(large, methods, apply, key)
  claim if explorer.found_within(small, methods, apply, key) is not none {
    identical(
      explorer.found_within(large, methods, apply, key),
      explorer.found_within(small, methods, apply, key),
    )
  }

  if small > 0 and explorer.successor(methods, apply, key) is some(next) {
    more_steps_with_memory_find_the_same(next, small - 1, large - 1, methods, apply, key)
  }
}

// Whether a search with no old plan can turn back from what it has seen, and lose nothing by it.
spec fn Explorer.is_sound(
  self,
  methods: Methods<State, Task, Action>,
  apply: Apply<State, Action>,
  key: KeyOf<State, StateKey>,
) -> Bool {
  @is_in_step() and @is_nearer_than_all_seen(methods, apply, key)
}

// Whether the memory's path leads to the search's branch, and each open branch forks off it.
spec fn Explorer.is_in_step(self) -> Bool {
  trail = @memory.trail()
  @search.is_planning()
    and @memory.is_for_planning()
    and trail.size == @search.nodes.size
    and every branch: Branch<State, Task, Action> {
      if @search.is_open(branch) { branch.forks_off(trail) }
    }
}

// Whether each situation that has been seen, and has a plan, has led to an open branch with a
// shorter one. So the branch with the shortest plan of all isn't in a situation that has been seen.
spec fn Explorer.is_nearer_than_all_seen(
  self,
  methods: Methods<State, Task, Action>,
  apply: Apply<State, Action>,
  key: KeyOf<State, StateKey>,
) -> Bool {
  opaque

  every seen in @memory.seen() {
    every state: State {
      every size: Size {
        if seen.key == key(state) and can_do(state, seen.items, size, methods, apply) {
          size > 0 and @search.can_end_in(size - 1, methods, apply)
        }
      }
    }
  }
}

proof fn Explorer.stays_in_step(
  self,
  next: Explorer<State, Task, Action, StateKey>,
  goes_on: Bool,
) {
  require @is_in_step(), next.search.goes_on_from(@search, goes_on)
  require if goes_on {
    next.memory.is_for_planning()
      and next.search.nodes.size <= @search.nodes.size + 1
      and identical(
        next.memory.trail(),
        (@memory.trail() + [@search.branch().items()])[..next.search.nodes.size],
      )
  }

  claim if goes_on { next.is_in_step() }
}

// A branch that has come back to a situation has no plan but what a waiting one has too.
proof fn Explorer.may_turn_back(
  self,
  size: Size,
  methods: Methods<State, Task, Action>,
  apply: Apply<State, Action>,
  key: KeyOf<State, StateKey>,
) {
  require @is_nearer_than_all_seen(methods, apply, key), is_faithful(key, methods, apply)
  require any seen in @memory.seen() {
    seen.key == key(@search.position.state.value)
      and identical(seen.items, @search.branch().items())
  }

  decreases size
  claim if @search.can_end_in(size, methods, apply) {
    any branch: Branch<State, Task, Action> {
      @search.is_waiting(branch) and branch.can_end_in(size, methods, apply)
    }
  }

  if not @search.branch().can_end_in(size, methods, apply) { return }
  prove size > 0 and @search.can_end_in(size - 1, methods, apply) by {
    unfold @is_nearer_than_all_seen(methods, apply, key)
  }

  @may_turn_back(size - 1, methods, apply, key)
  prove every branch: Branch<State, Task, Action> {
    if branch.can_end_in(size - 1, methods, apply) { branch.can_end_in(size, methods, apply) }
  } by {
    states_with_one_key_agree(
      branch.goal.state,
      branch.goal.state,
      branch.items(),
      size - 1,
      size,
      methods,
      apply,
      key,
    )
  }
}

// `is_unseen` says whether the step searched its situation, or turned back from it.
proof fn Explorer.loses_no_plan(
  self,
  next: Explorer<State, Task, Action, StateKey>,
  goes_on: Bool,
  is_unseen: Bool,
  methods: Methods<State, Task, Action>,
  apply: Apply<State, Action>,
  key: KeyOf<State, StateKey>,
) {
  spec before = @search.branch()
  spec here = Situation<StateKey, Task, Action> {
    key: key(before.goal.state),
    items: before.items(),
  }

  require @is_sound(methods, apply, key), is_faithful(key, methods, apply)
  require not before.items().is_empty(), next.search.goes_on_from(@search, goes_on)
  require if goes_on {
    identical(next.memory.seen(), if is_unseen { @memory.seen() + [here] } else { @memory.seen() })
  }

  require if is_unseen {
    every size: Size {
      if before.can_end_in(size, methods, apply) {
        goes_on and next.search.can_end_in(size - 1, methods, apply)
      }
    }
  } else {
    any seen in @memory.seen() { identical(seen, here) }
  }

  claim every size: Size {
    if @search.can_end_in(size, methods, apply) {
      goes_on and next.search.can_end_in(size, methods, apply)
    }
  }

  claim if goes_on { next.is_nearer_than_all_seen(methods, apply, key) }

  prove every size: Size {
    if @search.can_end_in(size, methods, apply) {
      goes_on and next.search.can_end_in(size, methods, apply)
    }
  } by {
    if is_unseen {
      prove every branch: Branch<State, Task, Action> {
        if branch.can_end_in(size - 1, methods, apply) { branch.can_end_in(size, methods, apply) }
      } by {
        states_with_one_key_agree(
          branch.goal.state,
          branch.goal.state,
          branch.items(),
          size - 1,
          size,
          methods,
          apply,
          key,
        )
      }
    } else {
      @may_turn_back(size, methods, apply, key)
    }
  }

  prove every state: State {
    every size: Size {
      if here.key == key(state) and can_do(state, here.items, size, methods, apply) {
        size > 0 and before.can_end_in(size, methods, apply)
      }
    }
  } by {
    states_with_one_key_agree(state, before.goal.state, here.items, size, size, methods, apply, key)
    unfold can_do(state, here.items, size, methods, apply)
  }

  unfold @is_nearer_than_all_seen(methods, apply, key)
  unfold next.is_nearer_than_all_seen(methods, apply, key)
}
