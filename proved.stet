// This file is only here for its proofs. Generic code is proved for the functions that it's given,
// so these look their answers up in arbitrary tables, which can stand for any finite domain.

import ./htn { Applied, Apply, KeyOf, Method, Methods, Node, Plan }
import ./src/goals { does }

// States, tasks and actions are numbered, and each key starts with a state.
pub data Tables {
  offers: Map<(Int, Int), List<Method<Int, Int>>>,
  effects: Map<(Int, Int), Applied<Int>>,
  state_keys: Map<Int, Int>,
}

fn Tables.methods(self, state: Int, task: Int) -> List<Method<Int, Int>> {
  @offers.get((state, task)) else []
}

fn Tables.apply(self, state: Int, action: Int) -> Applied<Int> {
  @effects.get((state, action)) else :refused("unknown")
}

fn Tables.key(self, state: Int) -> Int { @state_keys.get(state) else state }

// A larger budget finds the same plan as a smaller one that found any.
fn plan_twice(
  state: Int,
  tasks: [Int],
  methods: Methods<Int, Int, Int>,
  apply: Apply<Int, Int>,
  small: Size,
  large: Size,
) -> Bool {
  claim if small <= large { result }

  first = htn.plan(state, tasks, methods, apply, small) catch _ { return true }
  second = htn.plan(state, tasks, methods, apply, large) catch _ { return false }
  first.nodes == second.nodes
}

pub fn Tables.plan_twice(self, start: Int, tasks: [Int], small: Size, large: Size) -> Bool {
  plan_twice(
    start,
    tasks,
    (state, task) => @methods(state, task),
    (state, action) => @apply(state, action),
    small,
    large,
  )
}

// The same goes for a repair.
fn repair_twice(
  state: Int,
  current: Plan<Int, Int>,
  methods: Methods<Int, Int, Int>,
  apply: Apply<Int, Int>,
  small: Size,
  large: Size,
) -> Bool {
  claim if small <= large { result }

  var first = copy current, second = copy current
  _ = htn.repair(state, edit first, methods, apply, small) catch _ { return true }
  _ = htn.repair(state, edit second, methods, apply, large) catch _ { return false }
  first.nodes == second.nodes
}

pub fn Tables.repair_twice(
  self,
  start: Int,
  current: Plan<Int, Int>,
  small: Size,
  large: Size,
) -> Bool {
  repair_twice(
    start,
    current,
    (state, task) => @methods(state, task),
    (state, action) => @apply(state, action),
    small,
    large,
  )
}

// And for adding a task.
fn add_twice(
  state: Int,
  current: Plan<Int, Int>,
  task: Int,
  methods: Methods<Int, Int, Int>,
  apply: Apply<Int, Int>,
  small: Size,
  large: Size,
) -> Bool {
  claim if small <= large { result }

  var first = copy current, second = copy current
  htn.add_task(state, edit first, task, methods, apply, small) catch _ { return true }
  htn.add_task(state, edit second, task, methods, apply, large) catch _ { return false }
  first.nodes == second.nodes
}

pub fn Tables.add_twice(
  self,
  start: Int,
  current: Plan<Int, Int>,
  added: Int,
  small: Size,
  large: Size,
) -> Bool {
  add_twice(
    start,
    current,
    added,
    (state, task) => @methods(state, task),
    (state, action) => @apply(state, action),
    small,
    large,
  )
}

// All three also hold with memory, whatever the key.
fn plan_twice_with_memory(
  state: Int,
  tasks: [Int],
  methods: Methods<Int, Int, Int>,
  apply: Apply<Int, Int>,
  key: KeyOf<Int, Int>,
  small: Size,
  large: Size,
) -> Bool {
  claim if small <= large { result }

  first = htn.plan_with_memory(state, tasks, methods, apply, key, small) catch _ { return true }
  second = htn.plan_with_memory(state, tasks, methods, apply, key, large) catch _ { return false }
  first.nodes == second.nodes
}

pub fn Tables.plan_twice_with_memory(
  self,
  start: Int,
  tasks: [Int],
  small: Size,
  large: Size,
) -> Bool {
  plan_twice_with_memory(
    start,
    tasks,
    (state, task) => @methods(state, task),
    (state, action) => @apply(state, action),
    state => @key(state),
    small,
    large,
  )
}

fn repair_twice_with_memory(
  state: Int,
  current: Plan<Int, Int>,
  methods: Methods<Int, Int, Int>,
  apply: Apply<Int, Int>,
  key: KeyOf<Int, Int>,
  small: Size,
  large: Size,
) -> Bool {
  claim if small <= large { result }

  var first = copy current, second = copy current
  _ = htn.repair_with_memory(state, edit first, methods, apply, key, small) catch _ { return true }
  _ = htn.repair_with_memory(state, edit second, methods, apply, key, large) catch _ {
    return false
  }

  first.nodes == second.nodes
}

pub fn Tables.repair_twice_with_memory(
  self,
  start: Int,
  current: Plan<Int, Int>,
  small: Size,
  large: Size,
) -> Bool {
  repair_twice_with_memory(
    start,
    current,
    (state, task) => @methods(state, task),
    (state, action) => @apply(state, action),
    state => @key(state),
    small,
    large,
  )
}

fn add_twice_with_memory(
  state: Int,
  current: Plan<Int, Int>,
  task: Int,
  methods: Methods<Int, Int, Int>,
  apply: Apply<Int, Int>,
  key: KeyOf<Int, Int>,
  small: Size,
  large: Size,
) -> Bool {
  claim if small <= large { result }

  var first = copy current, second = copy current
  htn.add_task_with_memory(state, edit first, task, methods, apply, key, small) catch _ {
    return true
  }

  htn.add_task_with_memory(state, edit second, task, methods, apply, key, large) catch _ {
    return false
  }

  first.nodes == second.nodes
}

pub fn Tables.add_twice_with_memory(
  self,
  start: Int,
  current: Plan<Int, Int>,
  added: Int,
  small: Size,
  large: Size,
) -> Bool {
  add_twice_with_memory(
    start,
    current,
    added,
    (state, task) => @methods(state, task),
    (state, action) => @apply(state, action),
    state => @key(state),
    small,
    large,
  )
}

// The whole state is always a faithful key, so with that, "exhausted" is true with no condition.
fn is_exhausted_with_memory(
  state: Int,
  tasks: [Int],
  methods: Methods<Int, Int, Int>,
  apply: Apply<Int, Int>,
  budget: Size,
) -> Bool {
  claim if result {
    every nodes: List<Node<Int, Int>> { not does(state, tasks, nodes, methods, apply) }
  }

  _ = htn.plan_with_memory(state, tasks, methods, apply, now => now, budget) catch why {
    return why is :exhausted(_)
  }

  false
}

pub fn Tables.is_exhausted_with_memory(self, start: Int, tasks: [Int], budget: Size) -> Bool {
  is_exhausted_with_memory(
    start,
    tasks,
    (state, task) => @methods(state, task),
    (state, action) => @apply(state, action),
    budget,
  )
}
