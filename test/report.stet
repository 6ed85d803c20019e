// Lists every dead end of a long corridor, and times the report.

import htn { Applied, Method, NoPlan }

const last_room = 100_000
const budget = 10_000_000

type Task = go

// The state is the room, and an action is the room to move to.
fn methods(room: Int, _task: Task) -> List<Method<Task, Int>> {
  if room == last_room { return [Method { name: "there", items: [] }] }
  neighbors = if 0 < room < last_room { [room - 1, room + 1].list() } else { [1].list() }
  neighbors.map(next => Method { name: "to {next}", items: [:action(next), :task(:go)] })
}

fn apply(_room: Int, next: Int) -> Applied<Int> {
  if next == last_room { :refused("locked") } else { :ok(next) }
}

data Wrong { what: Text }

fn failure<Answer>(call: fn() -> Answer fails NoPlan<Task, Int>) -> NoPlan<Task, Int> {
  _ = call() catch why { return why }
  fail Wrong { what: "there's a plan" }
}

// The report has to be quick, and to give a path for each of `count` dead ends.
fn check_report(name: Str, why: NoPlan<Task, Int>, count: Size) {
  start = Clock.monotonic()
  report = why.explain(limit: 1_000_000)
  elapsed = Clock.monotonic() - start
  Console.print("{name}: {elapsed}")
  if elapsed >= 10s { fail Wrong { what: "{name} was too slow" } }
  if report.count("\n    in ") != count { fail Wrong { what: "{name} doesn't list them all" } }
}

fn main() {
  locked = failure(() => htn.plan_with_memory(0, [Task.go], methods, apply, room => room, budget))
  :exhausted(details) = locked else fail Wrong { what: "the budget ran out" }
  if details.steps != 399_998 or details.blockers.size != last_room {
    fail Wrong { what: "the search went another way" }
  }

  check_report("the locked corridor", locked, last_room)
}
