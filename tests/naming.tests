// A method's name is only for people, even if it changes with the state.

import htn { Applied, Method, Plan }
import random
import ./calls
import ./problems { Problem }
import ./rulebook { Facts, apply, facts, whole_state }

type Chore = trip | refuel | errand
type Deed = drive | fill | walk

// The state is the fuel.
data Garage { can_walk: Bool = true, always_offers_pump: Bool = false, broken: Deed? = none }

fn Garage.methods(self, fuel: Int, chore: Chore) -> List<Method<Chore, Deed>> {
  var offered = List<Method<Chore, Deed>>()
  match chore {
    :trip => offered.push(Method { name: "drive", items: [:task(:refuel), :action(:drive)] })
    :refuel => {
      if fuel < 3 or @always_offers_pump {
        offered.push(Method { name: "pump", items: [:action(:fill)] })
      }

      if fuel >= 3 {
        offered.push(Method { name: "already have {fuel}", items: [] })
      }
    }
    :errand => {
      offered.push(Method { name: "by car", items: [:action(:drive)] })
      if @can_walk {
        offered.push(Method { name: "on foot", items: [:action(:walk)] })
      }
    }
  }

  offered
}

fn Garage.apply(self, fuel: Int, deed: Deed) -> Applied<Int> {
  if @broken == deed { return :refused("broken") }
  match deed {
    :drive => if fuel == 0 { :refused("no fuel") } else { :ok(fuel - 1) }
    :fill => :ok(10)
    :walk => :ok(fuel)
  }
}

fn Garage.plan(self, fuel: Int, chores: [Chore]) -> Plan<Chore, Deed> {
  htn.plan(
    fuel,
    chores,
    (now, chore) => @methods(now, chore),
    (now, deed) => @apply(now, deed),
    100,
  )
}

// Plans the trip with some fuel, and adds the errand with what's left, with memory and without.
fn Garage.trip_with_errand(self, planned_with: Int, fuel: Int) -> Plan<Chore, Deed> {
  var current = @plan(planned_with, [:trip])
  calls.add_task(
    with_memory: each(false, true),
    fuel,
    edit current,
    :errand,
    (now, chore) => @methods(now, chore),
    (now, deed) => @apply(now, deed),
    now => now,
    100,
  )

  current
}

test "an errand that leaves too little fuel gives way to the next method" {
  expect Garage {}.trip_with_errand(4, 3).remaining() == [:walk, :drive]
}

test "if there's no other method, that errand can't be added" {
  expect Garage { can_walk: false }.trip_with_errand(4, 3) fails :exhausted(_)
}

test "an errand that leaves plenty is added, and the plan shows the name that it had" {
  current = Garage { can_walk: each(false, true) }.trip_with_errand(10, 10)
  expect current.remaining() == [:drive, :drive]
  expect current.outline().contains("refuel: already have 10\n")
}

test "a repair doesn't fill a tank that still has enough" {
  var current = Garage { always_offers_pump: true, broken: :fill }.plan(5, [:errand, :refuel])
  expect current.remaining() == [:drive]

  garage = Garage { always_offers_pump: true, broken: :drive }
  outcome = calls.repair(
    with_memory: each(false, true),
    5,
    edit current,
    (now, chore) => garage.methods(now, chore),
    (now, deed) => garage.apply(now, deed),
    now => now,
    100,
  )

  expect outcome == :repaired and current.remaining() == [:walk]
  expect current.outline().ends_with("refuel: already have 4")
}

type Naming = as_written | all_alike | after_the_state

fn renamed(rules: Str, naming: Naming, state: Facts, task: Str) -> List<Method<Text, Text>> {
  rulebook.methods(rules, state, task).map(method => Method {
    ..method,
    name: match naming {
      :as_written => method.name
      :all_alike => "m"
      :after_the_state => "{method.name} with {whole_state(state)}"
    },
  })
}

// Returns what a user is given by each call, in a random run of progress, repairs and additions.
fn answers(
  problem: Problem,
  seed: Int,
  with_memory: Bool,
  methods: htn.Methods<Facts, Text, Text>,
) -> List<Text> {
  var rng = random.new(seed), given = List<Text>()
  tasks = problem.tasks.words().map(word => "{word}")
  var current = htn.plan_with_memory(
    facts(problem.state),
    tasks,
    methods,
    apply,
    whole_state,
    100,
  ) catch _ {
    return []
  }

  for _ in 0..8 {
    if current.next() is not none and rng.below(4) == 0 { current.mark_done() }
    now = facts(problems.draw_state(edit rng))
    task = problems.draw_task(edit rng)
    {
      if rng.below(2) == 0 {
        _ = calls.repair(with_memory, now, edit current, methods, apply, whole_state, 100)
      } else {
        calls.add_task(with_memory, now, edit current, task, methods, apply, whole_state, 100)
      }
    } catch why {
      given.push(if why is :exhausted(_) { "exhausted" } else { "out of steps" })
    }

    given.push("{current.remaining()} in {current.steps} steps")
  }

  given
}

test "renaming methods never changes the actions, or whether there's a plan" (seed: u32) {
  var rng = random.new(seed)
  for round in 0..4 {
    problem = if round % 2 == 0 {
      problems.draw(edit rng, with_recursion: seed % 3 == 0)
    } else {
      problems.draw_tangle(edit rng, with_circles: seed % 3 == 0)
    }

    runs = Naming.all.map(naming => {
      answers(
        problem,
        seed,
        with_memory: round >= 2,
        (now, task) => renamed(problem.rules, naming, now, task),
      )
    })

    for run in runs { expect run == runs[0] }
  }
}
