// Going in a circle is no way around a dead end.

import htn { Applied, Item, Method, Plan }
import random { Rng }
import ./failures { blockers, exhausted, failure }
import ./rulebook { plan_with_memory }

type Chore = trip | pack | go | step | look
type Deed = grab_bag | grab_coat | peek | wait | move(Int)

// The state is the room, and a door is the rooms that it leads from and to. `leg` is what Go does
// before it recurses.
data Maze {
  goal: Int,
  doors: List<(Int, Int)>,
  locked: List<(Int, Int)>,
  leg: List<Item<Chore, Deed>> = [:task(:step)],
}

fn Maze.methods(self, room: Int, chore: Chore) -> List<Method<Chore, Deed>> {
  match chore {
    :trip => [Method { name: "out", items: [:task(:pack), :task(:go)] }]
    :look => [
      Method { name: "peek", items: [:action(:peek)] },
      Method { name: "wait", items: [:action(:wait)] },
    ]
    :pack => [
      Method { name: "bag", items: [:action(:grab_bag)] },
      Method { name: "coat", items: [:action(:grab_coat)] },
    ]
    :go if room == @goal => [Method { name: "there", items: [] }]
    :go => [Method { name: "on", items: @leg + [:task(:go)] }]
    :step => @doors
      .filter(door => door.0 == room)
      .map(((_, next)) => Method { name: "to {next}", items: [:action(:move(next))] })
  }
}

fn Maze.apply(self, room: Int, deed: Deed) -> Applied<Int> {
  match deed {
    :grab_bag => :refused("lost")
    :peek => :refused("dark")
    :grab_coat | :wait => :ok(room)
    :move(next) => if @locked.has((room, next)) { :refused("locked") } else { :ok(next) }
  }
}

fn Maze.plan(self, chores: [Chore]) -> Plan<Chore, Deed> {
  htn.plan_with_memory(
    0,
    chores,
    (room, chore) => @methods(room, chore),
    (room, deed) => @apply(room, deed),
    room => room,
    1000,
  )
}

const corridor = Maze {
  goal: 3,
  doors: [(0, 1), (1, 0), (1, 2), (2, 1), (2, 3), (3, 2)],
  locked: [(2, 3)],
}

test "a locked door is a blocker, if the only way around it goes in a circle" {
  why = failure(() => corridor.plan([:go]))
  expect "{why}" == "no plan: every alternative failed, in 13 steps (move(3) was refused: locked)"
  expect why.explain() == """
    no plan: every alternative failed, in 13 steps
    stuck on:
      move(3) was refused: locked
        in go: on > go: on > go: on > step: to 3
      go is going in a circle (2 times)
        in go: on > go: on
    """
}

test "a dead end in an earlier task stays worked around" {
  details = exhausted(() => corridor.plan([:pack, :go]))
  expect blockers(details) == ["move(3) was refused: locked", "go is going in a circle"]
  expect details.avoided.map(each => each.cause) == [:refused(:grab_bag, "lost")]
}

// Only ringing the bell gets Go anywhere, and it can be rung once.
const waiting = """
  Go/there if open: -open
  Go/on unless open: Step Go
  Step/door: ?key
  Step/bell: -bell +open
  Step/wait: wait
  """

test "the same task is an earlier one too, if the search got through it" {
  rules = "{waiting}\nTrip/m: Go Go".replace("Step/door:", "Step/hatch if bell: ?hatch\nStep/door:")
  details = exhausted(() => plan_with_memory(rules, each("Go Go", "Trip"), "bell"))
  expect details.avoided.map(each => "{each.cause}") == ["?hatch was refused: needs hatch"]
  expect blockers(details)
    == ["?key was refused: needs key", "-bell was refused: needs bell", "Go is going in a circle"]
}

test "a circle that's worked around makes nothing a blocker" {
  details = exhausted(() => plan_with_memory("{waiting}\nGo/give up:", "Go End"))
  expect blockers(details) == ["no method applies to End"]
}

test "a dead end that was worked around elsewhere is shown where it's a blocker" {
  details = exhausted(() => plan_with_memory("{waiting}\nPack/m: Step +packed", "Pack Go"))
  expect details.avoided.is_empty() and details.blockers[0].times == 2
  expect details.blockers[0].path().map(each => each.task) == ["Go", "Step"]
}

test "a task that leads into a circle which has already failed is going round too" {
  rules = """
    {waiting}
    Trip/direct: Go
    Trip/by the yard: +yard Go
    Go/from the yard if yard: Leave Go
    Leave/gate: ?gate
    Leave/fence: -yard
    """.replace("Go/on unless open", "Go/on unless yard")

  details = exhausted(() => plan_with_memory(rules, "Trip"))
  expect blockers(details).has("?gate was refused: needs gate") and details.avoided.is_empty()
}

test "a task that a repair plans again is still the task that it kept" {
  // Memory spares the new Go a second try at the last door.
  maze = Maze {
    goal: 5,
    doors: [(0, 2), (0, 0), (2, 5), (2, 1)],
    locked: [(2, 5)],
    leg: [:task(:step), :action(:wait)],
  }

  details = exhausted(() => maze.attempt(:repair, [:pack, :go], done: 1))
  expect blockers(details)[0] == "move(5) was refused: locked" and details.avoided.is_empty()
}

// Doors can be one-way, so a circle needn't lead back to where Go began. With more than a step in
// a leg, it can close at any of its items.
fn draw_maze(edit rng: Rng) -> Maze {
  var doors = List<(Int, Int)>(), leg: List<Item<Chore, Deed>> = [:task(:step)]
  for _ in 0..10 { doors.push_unique((rng.below(5), rng.below(6))) }
  if rng.below(2) == 0 { leg.push(:task(:look)) }
  if rng.below(2) == 0 { leg.push(:action(:wait)) }
  rng.shuffle(edit leg)
  Maze { goal: 5, doors, locked: doors.filter(door => door.1 == 5 or rng.below(5) == 0), leg }
}

type Call = plan | repair | add

fn Maze.attempt(self, call: Call, chores: [Chore], done: Size) -> Plan<Chore, Deed>? {
  if call == :plan { return @plan(chores) }

  unlocked = Maze { ..self, locked: [] }
  var current = unlocked.plan(
    if call == :add { [Chore.pack].list() } else { chores.list() }
  ) catch _ {
    return none
  }

  var here = 0
  for _ in 0..done {
    if current.next() is some(:move(next)) { here = next }
    if current.next() is not none { current.mark_done() }
  }

  if call == :add {
    htn.add_task_with_memory(
      here,
      edit current,
      :trip,
      (room, chore) => @methods(room, chore),
      (room, deed) => @apply(room, deed),
      room => room,
      1000,
    )
  } else {
    _ = htn.repair_with_memory(
      here,
      edit current,
      (room, chore) => @methods(room, chore),
      (room, deed) => @apply(room, deed),
      room => room,
      1000,
    )
  }

  current
}

test "in any maze where a circle is a blocker, only packing is worked around" (seed: u32) {
  var rng = random.new(seed)
  for round in 0..30 {
    maze = draw_maze(edit rng)
    chores: List<Chore> = if rng.below(2) == 0 { [:trip] } else { [:pack, :go] }
    _ = maze.attempt(Call.all[round % 3], chores, done: rng.below(4)) catch why {
      details = why.details()
      expect why is :exhausted(_) and not blockers(details).has("grab_bag was refused: lost")
      if details.blockers.any(each => each.cause is :circle(_)) {
        expect details.avoided.all(each => each.cause == :refused(:grab_bag, "lost"))
        expect details.blockers.map(each => each.cause is :circle(_)).is_sorted()
      }
    }
  }
}
