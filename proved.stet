// This file is only here for its proofs. Generic code is proved for the functions that it's given,
// so these look their answers up in arbitrary tables, which can stand for any finite domain.

import ./htn { Applied, Method, Plan, Repair }

// States, tasks and actions are numbered, and each key starts with a state.
pub data Tables {
  offers: Map<(Int, Int), List<Method<Int, Int>>>,
  effects: Map<(Int, Int), Applied<Int>>,
}

fn Tables.methods(self, state: Int, task: Int) -> List<Method<Int, Int>> {
  @offers.get((state, task)) else []
}

fn Tables.apply(self, state: Int, action: Int) -> Applied<Int> {
  @effects.get((state, action)) else :refused("unknown")
}

pub fn Tables.plan(self, start: Int, tasks: [Int], budget: Size) -> Plan<Int, Int> {
  htn.plan(
    start,
    tasks,
    (state, task) => @methods(state, task),
    (state, action) => @apply(state, action),
    budget,
  )
}

pub fn Tables.repair(self, start: Int, edit current: Plan<Int, Int>, budget: Size) -> Repair {
  htn.repair(
    start,
    edit current,
    (state, task) => @methods(state, task),
    (state, action) => @apply(state, action),
    budget,
  )
}
