// This file is only here for its proofs. Generic code is proved for the functions that it's given,
// so these look their answers up in arbitrary tables, which can stand for any finite domain.

import ./htn { Applied, Apply, Method, Methods, Plan }

// States, tasks and actions are numbered, and each key starts with a state.
pub data Tables {
  offers: Map<(Int, Int), List<Method<Int, Int>>>,
  effects: Map<(Int, Int), Applied<Int>>,
}

fn Tables.methods(self, state: Int, task: Int) -> List<Method<Int, Int>> {
  @offers.get((state, task)) else []
}

fn Tables.apply(self, state: Int, action: Int) -> Applied<Int> {
  @effects.get((state, action)) else :refused("unknown")
}

// A larger budget finds the same plan as a smaller one that found any.
fn plan_twice(
  state: Int,
  tasks: [Int],
  methods: Methods<Int, Int, Int>,
  apply: Apply<Int, Int>,
  small: Size,
  large: Size,
) -> Bool {
  claim if small <= large { result }

  first = htn.plan(state, tasks, methods, apply, small) catch _ { return true }
  second = htn.plan(state, tasks, methods, apply, large) catch _ { return false }
  first.nodes == second.nodes
}

pub fn Tables.plan_twice(self, start: Int, tasks: [Int], small: Size, large: Size) -> Bool {
  plan_twice(
    start,
    tasks,
    (state, task) => @methods(state, task),
    (state, action) => @apply(state, action),
    small,
    large,
  )
}

// The same goes for a repair.
fn repair_twice(
  state: Int,
  current: Plan<Int, Int>,
  methods: Methods<Int, Int, Int>,
  apply: Apply<Int, Int>,
  small: Size,
  large: Size,
) -> Bool {
  claim if small <= large { result }

  var first = copy current, second = copy current
  _ = htn.repair(state, edit first, methods, apply, small) catch _ { return true }
  _ = htn.repair(state, edit second, methods, apply, large) catch _ { return false }
  first.nodes == second.nodes
}

pub fn Tables.repair_twice(
  self,
  start: Int,
  current: Plan<Int, Int>,
  small: Size,
  large: Size,
) -> Bool {
  repair_twice(
    start,
    current,
    (state, task) => @methods(state, task),
    (state, action) => @apply(state, action),
    small,
    large,
  )
}
