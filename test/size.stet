// Plans, repairs and adds tasks with memory, on 100,000 tasks and on a task that nests as deep, and
// times each call.

import htn { Applied, Method, NoPlan }

const size = 100_000
const budget = 10_000_000

type Task = walk | move(Int)
type Action = forward | knock | live(Int) | offline(Int)

// The state is how far the walk has got, or how many services have been moved.
fn methods(count: Int, task: Task) -> List<Method<Task, Action>> {
  match task {
    :walk if count == size => [Method { name: "arrived", items: [:action(:knock)] }]
    :walk => [Method { name: "on", items: [:action(:forward), :task(:walk)] }]
    :move(service) => [
      Method { name: "live", items: [:action(:live(service))] },
      Method { name: "offline", items: [:action(:offline(service))] },
    ]
  }
}

fn apply(count: Int, _action: Action) -> Applied<Int> {
  if count > size { :refused("past the end") } else { :ok(count + 1) }
}

fn apply_but_the_last(count: Int, action: Action) -> Applied<Int> {
  is_last = action == :knock or action == :live(size) or action == :offline(size)
  if is_last { :refused("stuck") } else { apply(count, action) }
}

// Past the end, this accepts an action and stops counting.
fn apply_anywhere(count: Int, _action: Action) -> Applied<Int> {
  if count > size { :ok(count) } else { :ok(count + 1) }
}

data Wrong { what: Text }

fn timed<Answer>(name: Str, call: fn() -> Answer fails NoPlan<Task, Action>) -> Answer {
  start = Clock.monotonic()
  answer = call()
  elapsed = Clock.monotonic() - start
  Console.print("{name}: {elapsed}")
  if elapsed >= 10s { fail Wrong { what: "{name} was too slow" } }
  answer
}

fn expect_stuck<Answer>(
  name: Str,
  refused: [Action],
  call: fn() -> Answer fails NoPlan<Task, Action>,
) {
  causes = timed(name, () => {
    _ = call() catch :exhausted(details) { return details.blockers.map(each => each.cause) }
    []
  })

  if causes != refused.map(action => htn.Cause<Task, Action>.refused(action, "stuck")) {
    fail Wrong { what: "{name} wasn't exhausted with those blockers" }
  }
}

fn main() {
  var walk = timed(
    "planning the walk",
    () => htn.plan_with_memory(0, [Task.walk], methods, apply, count => count, budget),
  )
  expect_stuck(
    "repairing the walk",
    [:knock],
    () => htn.repair_with_memory(0, edit walk, methods, apply_but_the_last, count => count, budget),
  )

  services = List.filled_by(size, i => Task.move(i + 1))
  both: List<Action> = [:live(size), :offline(size)]
  expect_stuck(
    "planning stuck services",
    both,
    () => htn.plan_with_memory(0, services, methods, apply_but_the_last, count => count, budget),
  )

  var migration = timed(
    "planning the services",
    () => htn.plan_with_memory(0, services, methods, apply, count => count, budget),
  )
  migration.mark_done()
  before = migration
  expect_stuck(
    "repairing the services",
    both,
    () => htn.repair_with_memory(
      1,
      edit migration,
      methods,
      apply_but_the_last,
      count => count,
      budget,
    ),
  )
  if migration != before { fail Wrong { what: "a failed repair changed the plan" } }

  expect_stuck(
    "adding to stuck services",
    [:live(size)],
    () => htn.add_task_with_memory(
      0,
      edit migration,
      :move(0),
      methods,
      apply_but_the_last,
      count => count,
      budget,
    ),
  )
  if migration != before { fail Wrong { what: "a failed addition changed the plan" } }

  timed(
    "adding the walk to the services",
    () => htn.add_task_with_memory(
      0,
      edit migration,
      :walk,
      methods,
      apply_anywhere,
      count => count,
      budget,
    ),
  )
  if migration.remaining().size != 2 * size { fail Wrong { what: "the walk wasn't added" } }
}
