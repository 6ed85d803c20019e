// A method's name is only for people, even if it changes with the state.

import htn { Applied, Method, Plan }

type Chore = trip | refuel | errand
type Deed = drive | fill | walk

// The state is the fuel.
data Garage { can_walk: Bool = true, always_offers_pump: Bool = false, broken: Deed? = none }

fn Garage.methods(self, fuel: Int, chore: Chore) -> List<Method<Chore, Deed>> {
  var offered = List<Method<Chore, Deed>>()
  match chore {
    :trip => offered.push(Method { name: "drive", items: [:task(:refuel), :action(:drive)] })
    :refuel => {
      if fuel < 3 or @always_offers_pump {
        offered.push(Method { name: "pump", items: [:action(:fill)] })
      }

      if fuel >= 3 {
        offered.push(Method { name: "already have {fuel}", items: [] })
      }
    }
    :errand => {
      offered.push(Method { name: "by car", items: [:action(:drive)] })
      if @can_walk {
        offered.push(Method { name: "on foot", items: [:action(:walk)] })
      }
    }
  }

  offered
}

fn Garage.apply(self, fuel: Int, deed: Deed) -> Applied<Int> {
  if @broken == deed { return :refused("broken") }
  match deed {
    :drive => if fuel == 0 { :refused("no fuel") } else { :ok(fuel - 1) }
    :fill => :ok(10)
    :walk => :ok(fuel)
  }
}

fn Garage.plan(self, fuel: Int, chores: [Chore]) -> Plan<Chore, Deed> {
  htn.plan(
    fuel,
    chores,
    (now, chore) => @methods(now, chore),
    (now, deed) => @apply(now, deed),
    100,
  )
}

// Plans the trip with some fuel, and adds the errand with what's left, with memory and without.
fn Garage.trip_with_errand(self, planned_with: Int, fuel: Int) -> Plan<Chore, Deed> {
  var current = @plan(planned_with, [:trip])
  if each(false, true) {
    htn.add_task_with_memory(
      fuel,
      edit current,
      :errand,
      (now, chore) => @methods(now, chore),
      (now, deed) => @apply(now, deed),
      now => now,
      100,
    )
  } else {
    htn.add_task(
      fuel,
      edit current,
      :errand,
      (now, chore) => @methods(now, chore),
      (now, deed) => @apply(now, deed),
      100,
    )
  }

  current
}

test "an errand that leaves too little fuel gives way to the next method" {
  expect Garage {}.trip_with_errand(4, 3).remaining() == [:walk, :drive]
}

test "if there's no other method, that errand can't be added" {
  expect Garage { can_walk: false }.trip_with_errand(4, 3) fails :exhausted(_)
}

test "an errand that leaves plenty is added, and the plan shows the name that it had" {
  current = Garage { can_walk: each(false, true) }.trip_with_errand(10, 10)
  expect current.remaining() == [:drive, :drive]
  expect current.outline().contains("refuel: already have 10\n")
}

test "a repair doesn't fill a tank that still has enough" {
  var current = Garage { always_offers_pump: true, broken: :fill }.plan(5, [:errand, :refuel])
  expect current.remaining() == [:drive]

  garage = Garage { always_offers_pump: true, broken: :drive }
  outcome = if each(false, true) {
    htn.repair_with_memory(
      5,
      edit current,
      (now, chore) => garage.methods(now, chore),
      (now, deed) => garage.apply(now, deed),
      now => now,
      100,
    )
  } else {
    htn.repair(
      5,
      edit current,
      (now, chore) => garage.methods(now, chore),
      (now, deed) => garage.apply(now, deed),
      100,
    )
  }

  expect outcome == :repaired and current.remaining() == [:walk]
  expect current.outline().ends_with("refuel: already have 4")
}
