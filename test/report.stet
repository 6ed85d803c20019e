// Lists every dead end of some traces whose paths are 100,000 tasks long. A report has to take time
// by its own length, whichever call made the trace, and whichever list the dead ends are in.

import htn { Applied, Method, NoPlan }

const last_room = 100_000
const budget = 10_000_000

// Go moves and recurses in one method. Explore leaves that to Step, which first tries a side door.
type Task = go | explore | step

// The state is the room, and an action is the room to move to. A side door's is negative.
fn methods(room: Int, task: Task) -> List<Method<Task, Int>> {
  if not 0 <= room < last_room { return [Method { name: "there", items: [] }] }
  neighbors = [room - 1, room + 1].filter(next => next >= 0)
  match task {
    :go => neighbors.map(next => Method { name: "to {next}", items: [:action(next), :task(:go)] })
    :explore => [Method { name: "on", items: [:task(:step), :task(:explore)] }]
    :step => ([-1 - room].list() + neighbors).map(next => Method {
      name: "to {next}",
      items: [:action(next)],
    })
  }
}

fn apply(_room: Int, next: Int) -> Applied<Int> {
  if next < 0 or next == last_room { :refused("locked") } else { :ok(next) }
}

fn apply_one_way(room: Int, next: Int) -> Applied<Int> {
  if next < room { :refused("one way") } else { apply(room, next) }
}

fn apply_unlocked(room: Int, next: Int) -> Applied<Int> {
  if next == last_room { :ok(next) } else { apply(room, next) }
}

data Wrong { what: Text }

fn failure<Answer>(call: fn() -> Answer fails NoPlan<Task, Int>) -> NoPlan<Task, Int> {
  _ = call() catch why { return why }
  fail Wrong { what: "there's a plan" }
}

// Times a call that's exhausted along with its report, which has to list all its dead ends.
fn check_report<Answer>(
  name: Str,
  blockers: Size,
  avoided: Size,
  call: fn() -> Answer fails NoPlan<Task, Int>,
) -> Size {
  start = Clock.monotonic()
  why = failure(call)
  report = why.explain(limit: 1_000_000)
  elapsed = Clock.monotonic() - start
  Console.print("{name}: {elapsed}")
  if elapsed >= 10s { fail Wrong { what: "{name} was too slow" } }

  :exhausted(details) = why else fail Wrong { what: "{name} ran out of steps" }
  if details.blockers.size != blockers
      or details.avoided.size != avoided
      or report.count("\n    in ") != blockers + avoided {
    fail Wrong { what: "{name} has {details.blockers.size} and {details.avoided.size} dead ends" }
  }

  details.steps
}

fn main() {
  steps = check_report(
    "the locked corridor",
    blockers: last_room,
    avoided: 0,
    () => htn.plan_with_memory(0, [Task.go], methods, apply, room => room, budget),
  )
  if steps != 399_998 {
    fail Wrong { what: "the locked corridor took {steps} steps" }
  }

  // The last room's three ways are blockers. Each other room has a side door, and all but the first
  // a way back.
  _ = check_report(
    "a one-way corridor, without memory",
    blockers: 3,
    avoided: 2 * last_room - 3,
    () => htn.plan(0, [Task.explore], methods, apply_one_way, budget),
  )

  // Each side door, the lock and the circle.
  all_doors = last_room + 2
  _ = check_report(
    "side doors inside a circle",
    all_doors,
    avoided: 0,
    () => htn.plan_with_memory(0, [Task.explore], methods, apply, room => room, budget),
  )

  var walk = htn.plan_with_memory(0, [Task.explore], methods, apply_unlocked, room => room, budget)
  _ = check_report(
    "adding another walk",
    all_doors,
    avoided: 0,
    () => htn.add_task_with_memory(0, edit walk, :explore, methods, apply, room => room, budget),
  )
  _ = check_report(
    "repairing the walk",
    all_doors,
    avoided: 0,
    () => htn.repair_with_memory(0, edit walk, methods, apply, room => room, budget),
  )
}
