// Situations as the proofs see them. Whether one has a plan doesn't depend on how its items are
// nested, or with a faithful key, on which of the key's states it's in.

import ./domain { Apply, Item, KeyOf, Methods }
import ./goals { Goal, Todo, at_depth, is_faithful, offered }
import ./plans { Node }

pub spec fn items_of<Task: Owned + Copy, Action: Owned + Copy>(
  todo: [Todo<Task, Action>],
) -> [Item<Task, Action>] {
  todo.map(each => each.item)
}

// Whether some items have a plan of at most `size` nodes.
pub spec fn can_do<State: Owned + Copy, Task: Owned + Copy, Action: Owned + Copy>(
  state: State,
  items: [Item<Task, Action>],
  size: Int,
  methods: Methods<State, Task, Action>,
  apply: Apply<State, Action>,
) -> Bool {
  opaque

  decreases max(size, 0)
  claim if result { size >= 0 }

  first = items.first() else return size >= 0
  size > 0 and match first {
    :action(action) =>
      apply(state, action) is :ok(after) and can_do(after, items[1..], size - 1, methods, apply)
    :task(task) => any method in offered(state, task, methods) {
      can_do(state, method.items + items[1..], size - 1, methods, apply)
    }
  }
}

pub proof fn a_plan_does_its_items<State: Owned + Copy, Task: Owned + Copy, Action: Owned + Copy>(
  goal: Goal<State, Task, Action>,
  nodes: [Node<Task, Action>],
  methods: Methods<State, Task, Action>,
  apply: Apply<State, Action>,
) {
  require goal.earlier.is_empty()
  decreases nodes.size
  claim if goal.is_met_by(nodes, methods, apply) {
    can_do(goal.state, items_of(goal.todo), nodes.size, methods, apply)
  }

  if nodes.is_empty() or goal.todo.is_empty() { return }
  next = goal.todo[0]
  if next.item is :action(action) and apply(goal.state, action) is :ok(state) {
    a_plan_does_its_items(Goal { ..goal, state, todo: goal.todo[1..] }, nodes[1..], methods, apply)
  }

  if next.item is :task(task) {
    prove every method in offered(goal.state, task, methods) {
      todo = at_depth(method.items, next.depth + 1) + goal.todo[1..]
      if Goal { ..goal, todo }.is_met_by(nodes[1..], methods, apply) {
        can_do(goal.state, method.items + items_of(goal.todo)[1..], nodes.size - 1, methods, apply)
      }
    } by {
      todo = at_depth(method.items, next.depth + 1) + goal.todo[1..]
      a_plan_does_its_items(Goal { ..goal, todo }, nodes[1..], methods, apply)
    }
  }
}

// What can be done from one state can be done from any with the same key, and in any larger size.
pub proof fn states_with_one_key_agree<State: Owned + Copy, Task: Owned + Copy, Action: Owned + Copy, StateKey: Owned + Copy + Key>(
  a: State,
  b: State,
  items: [Item<Task, Action>],
  small: Int,
  large: Int,
  methods: Methods<State, Task, Action>,
  apply: Apply<State, Action>,
  key: KeyOf<State, StateKey>,
) {
  require is_faithful(key, methods, apply), key(a) == key(b), small <= large
  decreases max(small, 0)
  claim if can_do(a, items, small, methods, apply) { can_do(b, items, large, methods, apply) }

  unfold is_faithful(key, methods, apply)
  unfold can_do(a, items, small, methods, apply)
  unfold can_do(b, items, large, methods, apply)
  if items.is_empty() or small <= 0 { return }
  if items[0] is :action(action) and apply(a, action) is :ok(after_a) {
    prove apply(b, action) is :ok(_)
    if apply(b, action) is :ok(after_b) {
      states_with_one_key_agree(
        after_a,
        after_b,
        items[1..],
        small - 1,
        large - 1,
        methods,
        apply,
        key,
      )
    }
  }

  if items[0] is :task(task) {
    prove identical(offered(a, task, methods), offered(b, task, methods))
    prove every method in offered(a, task, methods) {
      if can_do(a, method.items + items[1..], small - 1, methods, apply) {
        can_do(b, method.items + items[1..], large - 1, methods, apply)
      }
    } by {
      states_with_one_key_agree(
        a,
        b,
        method.items + items[1..],
        small - 1,
        large - 1,
        methods,
        apply,
        key,
      )
    }
  }
}
