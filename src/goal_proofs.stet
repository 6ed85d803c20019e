// Lemmas about goals.

part of goals

// A plan that replans every task also meets the goal that lets it keep some.
pub proof fn Goal.keeping_is_optional(
  self,
  nodes: [Node<Task, Action>],
  methods: Methods<State, Task, Action>,
  apply: Apply<State, Action>,
) {
  require @keeping != :every_task
  decreases (max(@earlier.size - @at, 0), nodes.size)
  claim if Goal { ..self, keeping: :no_task }.is_met_by(nodes, methods, apply) {
    @is_met_by(nodes, methods, apply)
  }

  if @todo.first() is some(next) {
    if nodes.is_empty() { return }
    if next.item is :action(action) and apply(@state, action) is :ok(state) {
      Goal { ..self, state, todo: @todo[1..] }.keeping_is_optional(nodes[1..], methods, apply)
    }

    if next.item is :task(task) {
      prove every method in offered(@state, task, methods) {
        todo = at_depth(method.items, next.depth + 1) + @todo[1..]
        if Goal { ..self, todo, keeping: :no_task }.is_met_by(nodes[1..], methods, apply) {
          Goal { ..self, todo }.is_met_by(nodes[1..], methods, apply)
        }
      } by {
        todo = at_depth(method.items, next.depth + 1) + @todo[1..]
        Goal { ..self, todo }.keeping_is_optional(nodes[1..], methods, apply)
      }
    }
  } else if @earlier.get(@at) is some(old_node) {
    next = Goal { ..self, at: @at + 1 }
    if not nodes.is_empty() { next.keeping_is_optional(nodes[1..], methods, apply) }
    if old_node.kind is :action(action) {
      todo = at_depth<Task, Action>([:action(action)], old_node.depth)
      Goal { ..next, todo }.keeping_is_optional(nodes, methods, apply)
    }

    if old_node.kind is :task(task, _) {
      todo = at_depth<Task, Action>([:task(task)], old_node.depth)
      Goal {
        ..self,
        todo,
        at: end_of(@earlier, @at),
        keeping: @keeping.after_a_change(),
      }.keeping_is_optional(nodes, methods, apply)
    }
  }
}

// A plan that meets a goal can be carried out.
pub proof fn Goal.replays(
  self,
  nodes: [Node<Task, Action>],
  methods: Methods<State, Task, Action>,
  apply: Apply<State, Action>,
) {
  decreases (max(@earlier.size - @at, 0), nodes.size)
  claim if @is_met_by(nodes, methods, apply) { state_after(@state, nodes, apply) is not none }

  if nodes.is_empty() { return }
  replay_from_the_front(@state, nodes, apply)
  if @todo.first() is some(next) {
    if next.item is :action(action) and apply(@state, action) is :ok(state) {
      Goal { ..self, state, todo: @todo[1..] }.replays(nodes[1..], methods, apply)
    }

    if next.item is :task(task) {
      prove every method in offered(@state, task, methods) {
        todo = at_depth(method.items, next.depth + 1) + @todo[1..]
        if Goal { ..self, todo }.is_met_by(nodes[1..], methods, apply) {
          state_after(@state, nodes[1..], apply) is not none
        }
      } by {
        todo = at_depth(method.items, next.depth + 1) + @todo[1..]
        Goal { ..self, todo }.replays(nodes[1..], methods, apply)
      }
    }
  } else if @earlier.get(@at) is some(old_node) {
    next = Goal { ..self, at: @at + 1 }
    next.replays(nodes[1..], methods, apply)
    if old_node.kind is :action(action) {
      todo = at_depth<Task, Action>([:action(action)], old_node.depth)
      Goal { ..next, todo }.replays(nodes, methods, apply)
    }

    if old_node.kind is :task(task, _) {
      todo = at_depth<Task, Action>([:task(task)], old_node.depth)
      Goal { ..self, todo, at: end_of(@earlier, @at), keeping: @keeping.after_a_change() }.replays(
        nodes, methods, apply,
      )
    }
  }
}

proof fn replay_from_the_front<State: Owned + Copy, Task: Owned + Copy, Action: Owned + Copy>(
  start: State,
  nodes: [Node<Task, Action>],
  apply: Apply<State, Action>,
) {
  require not nodes.is_empty()
  claim identical(
    state_after(start, nodes, apply),
    if state_after(start, nodes[..1], apply) is some(next) {
      state_after(next, nodes[1..], apply)
    } else {
      none
    },
  )

  if nodes.size > 1 { replay_from_the_front(start, nodes[..nodes.size - 1], apply) }
}

// Keeping the start of an earlier plan is one way to redo it, if no action is left in that part.
pub proof fn Goal.may_keep_up_to(
  self,
  point: Int,
  plan: [Node<Task, Action>],
  methods: Methods<State, Task, Action>,
  apply: Apply<State, Action>,
) {
  require @todo.is_empty()
    and @keeping == :any_task
    and 0 <= @at <= point <= min(@earlier.size, plan.size)
  require every i in 0..point {
    identical(plan[i], @earlier[i]) and plan[i].kind is not :action(_)
  }

  require Goal { ..self, at: point }.is_met_by(plan[point..], methods, apply)
  decreases point - @at
  claim @is_met_by(plan[@at..], methods, apply)

  if @at < point {
    Goal { ..self, at: @at + 1 }.may_keep_up_to(point, plan, methods, apply)
  }
}

// The top-level tasks among some items.
spec fn top_level_todo<Task: Owned + Copy, Action: Owned + Copy>(
  todo: [Todo<Task, Action>],
) -> [Task] {
  todo.filter_map(each => if each.depth == 0 and each.item is :task(task) {
    some(task)
  } else {
    none
  })
}

// A plan that meets a goal has the goal's top-level tasks, with none lost, added or moved.
proof fn Goal.keeps_the_top_level(
  self,
  nodes: [Node<Task, Action>],
  methods: Methods<State, Task, Action>,
  apply: Apply<State, Action>,
) {
  require 0 <= @at <= @earlier.size
  decreases (@earlier.size - @at, nodes.size)
  claim if @is_met_by(nodes, methods, apply) {
    identical(top_level(nodes), top_level_todo(@todo) + top_level(@earlier[@at..]))
  }

  unfold @is_met_by(nodes, methods, apply)
  if not nodes.is_empty() {
    prove identical(nodes, [nodes[0]] + nodes[1..])
    prove identical(top_level(nodes), top_level([nodes[0]]) + top_level(nodes[1..]))
  }

  if @todo.first() is some(next) {
    if nodes.is_empty() or nodes[0].depth != next.depth { return }
    prove identical(@todo, [next] + @todo[1..])
    if next.item is :action(action) and apply(@state, action) is :ok(state) {
      Goal { ..self, state, todo: @todo[1..] }.keeps_the_top_level(nodes[1..], methods, apply)
    }

    if next.item is :task(task) {
      prove every method in offered(@state, task, methods) {
        todo = at_depth(method.items, next.depth + 1) + @todo[1..]
        if Goal { ..self, todo }.is_met_by(nodes[1..], methods, apply) {
          identical(top_level(nodes[1..]), top_level_todo(@todo[1..]) + top_level(@earlier[@at..]))
        }
      } by {
        added = at_depth(method.items, next.depth + 1)
        prove top_level_todo(added).is_empty()
        Goal { ..self, todo: added + @todo[1..] }.keeps_the_top_level(nodes[1..], methods, apply)
      }
    }
  } else if @earlier.get(@at) is some(old_node) {
    prove identical(@earlier[@at..], [old_node] + @earlier[@at + 1..])
    next = Goal { ..self, at: @at + 1 }
    if not nodes.is_empty() { next.keeps_the_top_level(nodes[1..], methods, apply) }
    if old_node.kind is :action(action) {
      todo = at_depth<Task, Action>([:action(action)], old_node.depth)
      Goal { ..next, todo }.keeps_the_top_level(nodes, methods, apply)
    }

    if old_node.kind is :task(task, _) {
      todo = at_depth<Task, Action>([:task(task)], old_node.depth)
      end = end_of(@earlier, @at)
      prove top_level(@earlier[@at + 1..end]).is_empty()
      Goal { ..self, todo, at: end, keeping: @keeping.after_a_change() }.keeps_the_top_level(
        nodes, methods, apply,
      )
    }
  }
}

proof fn all_are_top_level<Task: Owned + Copy, Action: Owned + Copy>(tasks: [Task]) {
  claim identical(
    top_level_todo(at_depth(tasks.map(task => Item<Task, Action>.task(task)), 0)),
    tasks,
  )

  if not tasks.is_empty() { all_are_top_level<Task, Action>(tasks[..tasks.size - 1]) }
}

// If every task is kept, a plan ends with all the earlier nodes.
proof fn Goal.keeps_every_node(
  self,
  nodes: [Node<Task, Action>],
  methods: Methods<State, Task, Action>,
  apply: Apply<State, Action>,
) {
  require @keeping == :every_task, 0 <= @at <= @earlier.size
  decreases nodes.size

  spec first_kept = nodes.size - (@earlier.size - @at)
  claim if @is_met_by(nodes, methods, apply) {
    first_kept >= 0
      and (first_kept == 0 or not @todo.is_empty())
      and identical(nodes[first_kept..], @earlier[@at..])
  }

  if nodes.is_empty() { return }
  if @todo.first() is some(next) {
    if next.item is :action(action) and apply(@state, action) is :ok(state) {
      Goal { ..self, state, todo: @todo[1..] }.keeps_every_node(nodes[1..], methods, apply)
    }

    if next.item is :task(task) {
      prove every method in offered(@state, task, methods) {
        todo = at_depth(method.items, next.depth + 1) + @todo[1..]
        if Goal { ..self, todo }.is_met_by(nodes[1..], methods, apply) {
          first_kept >= 1 and identical(nodes[first_kept..], @earlier[@at..])
        }
      } by {
        todo = at_depth(method.items, next.depth + 1) + @todo[1..]
        Goal { ..self, todo }.keeps_every_node(nodes[1..], methods, apply)
      }
    }
  } else if @earlier.get(@at) is some(old_node) {
    next = Goal { ..self, at: @at + 1 }
    next.keeps_every_node(nodes[1..], methods, apply)
    if old_node.kind is :action(action) and apply(@state, action) is :ok(state) {
      Goal { ..next, state }.keeps_every_node(nodes[1..], methods, apply)
    }
  }
}

// A plan with a task inserted can be carried out, and has the others as they were on either side.
pub proof fn inserting_keeps_the_others<State: Owned + Copy, Task: Owned + Copy + Shown, Action: Owned + Copy + Shown>(
  state: State,
  before: Plan<Task, Action>,
  task: Task,
  nodes: [Node<Task, Action>],
  methods: Methods<State, Task, Action>,
  apply: Apply<State, Action>,
) {
  require inserts(state, before, task, nodes, methods, apply)
  claim state_after(state, nodes, apply) is not none
  claim surrounds(started(before), task, unstarted(before), nodes)

  slot = started(before).size
  turn = state_after(state, started(before), apply) else return
  goal = adding(turn, task, unstarted(before), methods, apply)
  goal.replays(nodes[slot..], methods, apply)
  replay_from(state, nodes, slot, apply)
  goal.keeps_every_node(nodes[slot..], methods, apply)
  goal.keeps_the_top_level(nodes[slot..], methods, apply)
  prove identical(nodes, nodes[..slot] + nodes[slot..])
}

// Replaying some nodes is replaying the first few, and then the rest from where those lead.
pub proof fn replay_from<State: Owned + Copy, Task: Owned + Copy, Action: Owned + Copy>(
  start: State,
  nodes: [Node<Task, Action>],
  at: Int,
  apply: Apply<State, Action>,
) {
  require 0 <= at <= nodes.size
  claim if state_after(start, nodes[..at], apply) is some(state) {
    identical(state_after(start, nodes, apply), state_after(state, nodes[at..], apply))
  }

  if at < nodes.size { replay_from(start, nodes[..nodes.size - 1], at, apply) }
}
