// Going in a circle is no way around a dead end.

import htn { Applied, Method }
import ./worlds { blockers, exhausted, failure }

type Chore = pack | go | step
type Deed = grab_bag | grab_coat | move(Int)

// The state is the room, and a door is the rooms that it leads from and to.
data Maze { goal: Int, doors: List<(Int, Int)>, locked: List<(Int, Int)> }

fn Maze.methods(self, room: Int, chore: Chore) -> List<Method<Chore, Deed>> {
  match chore {
    :pack => [
      Method { name: "bag", items: [:action(:grab_bag)] },
      Method { name: "coat", items: [:action(:grab_coat)] },
    ]
    :go if room == @goal => [Method { name: "there", items: [] }]
    :go => [Method { name: "on", items: [:task(:step), :task(:go)] }]
    :step => @doors
      .filter(door => door.0 == room)
      .map(((_, next)) => Method { name: "to {next}", items: [:action(:move(next))] })
  }
}

fn Maze.apply(self, room: Int, deed: Deed) -> Applied<Int> {
  match deed {
    :grab_bag => :refused("lost")
    :grab_coat => :ok(room)
    :move(next) => if @locked.has((room, next)) { :refused("locked") } else { :ok(next) }
  }
}

fn Maze.plan(self, chores: [Chore]) -> htn.Plan<Chore, Deed> {
  htn.plan_with_memory(
    0,
    chores,
    (room, chore) => @methods(room, chore),
    (room, deed) => @apply(room, deed),
    room => room,
    1000,
  )
}

const corridor = Maze {
  goal: 3,
  doors: [(0, 1), (1, 0), (1, 2), (2, 1), (2, 3), (3, 2)],
  locked: [(2, 3)],
}

test "a locked door is a blocker, if the only way around it goes in a circle" {
  why = failure(() => corridor.plan([:go]))
  expect "{why}" == "no plan: every alternative failed, in 13 steps (move(3) was refused: locked)"
  expect why.explain() == """
    no plan: every alternative failed, in 13 steps
    stuck on:
      move(3) was refused: locked
        in go: on > go: on > go: on > step: to 3
      go is going in a circle (2 times)
        in go: on > go: on
    """
}

test "a dead end in an earlier task stays worked around" {
  details = exhausted(() => corridor.plan([:pack, :go]))
  expect blockers(details) == ["move(3) was refused: locked", "go is going in a circle"]
  expect details.avoided.map(each => each.cause) == [:refused(:grab_bag, "lost")]
}
