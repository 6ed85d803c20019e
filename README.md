# htn

A hierarchical task planner for Stet programs. It turns a list of tasks into a sequence of actions, by breaking the tasks down in order and backtracking at dead ends. It works within a step budget, explains its failures, repairs a plan when the world changes, and slips an urgent task into one. A game could direct its characters with it, and demo/main.stet uses it to migrate a server.

Add it to your project with `stet add DIR local/htn`, where DIR is this folder.

## An example
You bring types for states, tasks and actions, and two pure functions. Tasks and actions have to be printable, as variants and `data` records are.

```stet
import local/htn { Applied, Method }

data World { is_bus_running: Bool = true, is_in_town: Bool = false }
type Task = get_bread | go_to_town
type Action = ride_bus | walk | buy_bread

// Offers the ways to do a task, best first.
fn methods(world: World, task: Task) -> List<Method<Task, Action>> {
  match task {
    :get_bread => [Method { name: "bakery", items: [:task(:go_to_town), :action(:buy_bread)] }]
    :go_to_town if world.is_in_town => [Method { name: "already there", items: [] }]
    :go_to_town => [
      Method { name: "by bus", items: [:action(:ride_bus)] },
      Method { name: "on foot", items: [:action(:walk)] },
    ]
  }
}

// Predicts what an action does, or says why it can't be done.
fn apply(world: World, action: Action) -> Applied<World> {
  match action {
    :ride_bus if not world.is_bus_running => :refused("there's no bus")
    :ride_bus | :walk => :ok(World { ..world, is_in_town: true })
    :buy_bread => if world.is_in_town { :ok(world) } else { :refused("the bakery is in town") }
  }
}

fn main() {
  var plan = htn.plan(World {}, [Task.get_bread], methods, apply, budget: 1000)
  Console.print("{plan.remaining()}")  // [ride_bus, buy_bread]

  strike = World { is_bus_running: false }
  _ = htn.repair(strike, edit plan, methods, apply, budget: 1000) catch no_plan {
    Console.print(no_plan.explain())
    return
  }

  while plan.next() is some(action) {
    Console.print("{action}")  // walk, and then buy_bread
    plan.mark_done()
  }
}
```

| Call | What it does |
|-|-|
| `htn.plan(state, tasks, methods, apply, budget)` | Returns the first plan that works, or fails with a `NoPlan`. |
| `htn.repair(state, edit plan, methods, apply, budget)` | Returns `:unchanged` or `:repaired`, or fails with a `NoPlan` and leaves the plan as it was. |
| `htn.add_task(state, edit plan, task, methods, apply, budget)` | Adds a task after the one that's under way, or fails with a `NoPlan` and leaves the plan as it was. |
| `htn.plan_with_memory(state, tasks, methods, apply, key, budget)`, `htn.repair_with_memory(state, edit plan, methods, apply, key, budget)`, `htn.add_task_with_memory(state, edit plan, task, methods, apply, key, budget)` | The same, but they remember where the search has been. |
| `plan.next()`, `plan.remaining()` | The next action, and all that are still to do. |
| `plan.mark_done()` | Moves past the next action. If it failed in the real world, repair instead. |
| `plan.nodes`, `plan.outline()` | The decomposition, as data and as indented text. |
| `plan.steps` | The steps that it took to find the plan. |
| `no_plan.details()`, `no_plan.explain()` | The trace, as data and as a report. `"{no_plan}"` is one line. |

## The budget
A step takes up one task or one action, and makes at most one call of `methods` or `apply`. A `NoPlan` is `:exhausted(_)` if every alternative failed, or `:out_of_steps(_)` if a larger budget might help. Search can take exponential time, and plans needn't be shortest. A method that recurses forever uses up the budget, so ask for memory, or have the state rule out going in circles. The space that a search uses can grow with the steps taken.

## Repair
Repair replays the remaining actions from the state that you give it. If one is refused, it replans the smallest task around that action, then that task's parent, and so on up. After that it replans together all the tasks of your list that haven't been started, and then includes the one that's under way. Later actions that are refused too get small repairs of their own. Finished tasks of your list are never started again.

If none of that works and a task is under way, the last resort is to keep what's done and plan everything after it afresh, at every depth. That's tried again with each task around the next action started over, from the smallest up. So `:exhausted` means that the methods which are offered now can't finish the plan.

- A task that's under way can be replanned from its beginning. So have its methods skip what the state shows is done, as "already there" does above.
- A plan works if `apply` accepts its actions. Repair doesn't ask whether the methods that it keeps would still be offered, so put any condition that has to hold in `apply`.
- The exception is a method with no items that comes after a replanned task, which may have been what made it true. It holds if its task is offered any method with no items, whatever the name, and the plan goes on showing the name that it had. Otherwise its task is replanned too. Anywhere else, "already there" isn't checked again. If the world itself can undo it, give it an action that does nothing, and that `apply` refuses unless it's true.
- Each wider task searches the smaller ones again, so in a deep plan, repair without memory can take steps by the square of the depth. If it runs out of steps, `plan` on the tasks that are left may still succeed.

## Adding a task
`add_task` slips one more task into a plan, without losing what's done or changing a choice.

```stet
var plan = htn.plan(World {}, [Task.get_bread], methods, apply, budget: 1000)
plan.mark_done()  // The bus ride is over.

htn.add_task(World { is_in_town: true }, edit plan, :get_bread, methods, apply, budget: 1000)
Console.print("{plan.remaining()}")  // [buy_bread, buy_bread], with no second ride
```

The new task goes straight after the last task of your list that has been started, or at the front if none has. A task has been started once one of its actions is done, even if a repair has since replaced those. So of two tasks that are added in a row, the later comes first. Finished tasks are left out, as after a repair. Once a plan has no action left, all its tasks are finished, so adding to it is the same as planning the new task alone.

It's planned from the state that the actions before it lead to, in the first way with which the whole plan works. The other tasks are never replanned.

- A way that gets a later action refused is a dead end. If every way does, the answer is `:exhausted`, even if replanning the later task would make room.
- So is a way after which a later method with no items, such as "already there", no longer holds. Its cause is `:no_longer_holds(_)`, with that task and method. That doesn't apply if the plan without the new task gets as far as the method, and it doesn't hold there either.
- Each dead end in a later task also has `after_adding`, which is the new task and a method for it that led there. The report shows that as "after adding Lunch: at home".
- Adding repairs nothing, so call `repair` first if the world may have changed. Otherwise a refused action is the blocker, unless it comes after the new task, and that cures it.
- Checking the plan is free, and so is the task that's under way. From the new task on, each node costs a step, including those that are kept, so the budget has to cover the later tasks too.

## Memory
Give one more function, which turns a state into a key, and the search won't go through the same situation twice. A situation is a state's key with all the tasks and actions that are still to do, in order, however they're nested. Coming back to one is a dead end that costs a step.

```stet
var plan = htn.plan_with_memory(World {}, [Task.get_bread], methods, apply, world => world, 1000)
_ = htn.repair_with_memory(strike, edit plan, methods, apply, world => world, 1000)
htn.add_task_with_memory(strike, edit plan, :go_to_town, methods, apply, world => world, 1000)
```

The key can be the whole state, or leave out what doesn't matter, such as a clock. Keys, tasks and actions are compared by value, and have to be types that a Map takes as keys. That rules out floats, Sets and Maps, so give a float's `bits()`, or a Set's `keys().sorted()`. A record with private fields has to say `T is Equal`. Nothing is remembered between calls, and any plan can be repaired or added to with memory or without.

**The key has to be faithful:** states that share it get the same methods and refusals, and each action takes them to states that share a key again. Then, wherever the call without memory finds a plan or is exhausted, memory gives the same plan or is exhausted too, in no more steps. **An unfaithful key may miss plans,** and say `:exhausted` when there is one. Nothing detects that, though any plan that you do get is still sound.

Memory helps when:
- Different methods lead to the same state. If each of thirty services can be moved in two ways, and the last is stuck, it takes about 120 steps to find that out, and not billions.
- A task leads back to itself with nothing changed, such as a walk between two rooms.
- A repair is deep. Its wider tries and its last resort are spared what the smaller ones searched.

It can't help when:
- Every choice leads to another key, as when the key has a clock or a history in it.
- The work still to do keeps growing, as with a method that is its own task and then an action. Each time is another situation, so that can still use up the budget.
- A repair's try gets through a task that it keeps from the old plan, and fails later. A wider try plans that task afresh, so it has to search again, and a deep repair like that can still take steps by the square of the depth.

Each step also calls `key` once at most, and stores a little until the call ends. Apart from the work on your own values, a step takes no longer, on average, as the plan, the work still to do or the memory grows.

## Failures
If the bakery were shut during the strike, `explain()` for a fresh plan would say:
```
no plan: every alternative failed, in 5 steps
stuck on:
  buy_bread was refused: the bakery is shut
    in get_bread: bakery
worked around:
  ride_bus was refused: there's no bus
    in get_bread: bakery > go_to_town: by bus
```
A trace's `blockers` are the dead ends that the search never got past, and `avoided` are those that it found a way around. Each has a `cause`, the number of `times` that it was met, and a `path()` of the tasks and methods around it.

When the search backtracks and breaks a task down again, that's a new attempt, and getting further in one attempt doesn't clear the dead ends of another. So a blocker may be something that another choice for an earlier task would cure. `"{no_plan}"` names only the first blocker, so read `explain()` before you act on it.

With memory, coming back to a situation that's still being searched has the cause `:circle(task)`, and circles are listed after the other dead ends. Coming back to one that has failed adds nothing, so dead ends may be met fewer times, and some of the blockers may show as worked around. With a faithful key, an exhausted trace still has every cause, and at least one blocker.

Going in a circle is no way around. When a circle is a blocker, so is every dead end that was met inside the task that's going round, such as a locked door that the search stepped back from. Those in earlier tasks stay worked around. Of the tasks on the circle's path, one counts as going round if the search took it up on the way round, or took up one that prints like it.

That rule is a guess at where a recursion starts. If a task prints differently as it recurses, as in `go_from(0)` and then `go_from(1)`, a dead end from before the circle began still shows as worked around. So does one that was only met elsewhere, because memory spared the search for it here. And a harmless one inside the task, such as a bus that isn't running, shows as a blocker.

## What's proved, and what's tested
Proved, for calls that return:
- Every plan from `plan`, `repair` or `add_task` replays from the given state with no action refused. `remaining`, `next` and `mark_done` hand out just those actions, in order, and `mark_done` changes nothing else in the decomposition.
- A fresh plan does all your tasks, in order, and nothing else. Each task's method is one that `methods` offers in the state that the actions before it lead to.
- A repaired plan is the old one without its finished top-level tasks. Each of its other tasks is either kept or planned afresh in that way. After a task that's planned afresh, each task that has no items is offered a method with none in the state reached.
- `repair` returns `:unchanged` exactly when the remaining plan still works. Then, and when it fails, the plan is as it was.
- After `add_task`, the plan is the task that was under way, then the new one, then the other unfinished ones, with every old node as it was. The new task is planned as in a fresh plan, from the state at its turn. If no action was left, it's the only task. When it fails, the plan is as it was.
- If a later method with no items, such as "already there", would hold without the added task, it still holds with it: its task is offered some method with no items.
- If `plan` says `:exhausted`, there's no plan for your tasks.
- If `repair` says `:exhausted`, the rest can't be planned afresh. For a plan that's under way, that goes for starting at the next action, and at any unfinished task before or around it.
- If `add_task` says `:exhausted`, no way to do the new task lets the rest of the plan stand, by the rules in "Adding a task".
- If a budget finds a plan, a repair or an addition, every larger budget finds the same one.
- The steps reported for any of those are within the budget, and those reported with `:out_of_steps` are all of it.
- With memory, whatever the key, all of that holds too, except for the three about `:exhausted`.
- If `plan_with_memory` says `:exhausted` and the key is faithful, there's no plan for your tasks, even where circles were cut. The whole state is a faithful key.

src/goals.stet defines the terms that those claims use, separately from the search.

Where the proofs stop:
- Generic code is proved for the types and functions that it's given. Here those are the demo's, test/size.stet's, and arbitrary lookup tables over numbered states, keys, tasks and actions (proved.stet).
- Nothing checks that your own key is faithful.
- If a plan shows no done action, the proofs take its word for whether its first task is under way. That decides where an added task goes, and it's only tested that the plan has it right.
- While the plan has an action left, a task counts as finished if it has none, and the plan shows a done action in it or after it. So one that a repair has left as "already there" can be started again, until a later action is done.
- A method with items that `repair` or `add_task` keeps may no longer be offered, even because of the added task. It's only proved that its actions are accepted.
- An exhausted repair may have missed a plan that keeps a method which is no longer offered, for a task that hasn't been started.
- The proofs don't say that a large enough budget gets an answer. With a method that recurses forever, none does. A search that always ran out of steps would meet them all, so that it gets anywhere is only tested.

Only tested, by examples and against plain recursive planners on random domains, whose methods depend on the state:
- A fresh plan, or an added task's way, is the first that works, in the order that methods are offered.
- Repair replans the smallest task first, widens in the order given above, and doesn't restart a finished subtask by itself.
- A task counts as under way only once one of its actions is done. It still does after a repair has replaced all that was done of it, and after a task has been added to that plan.
- Renaming methods changes no action that you're given, nor whether there's a plan.
- Adding to a plan with no action left gives just the plan, or the failure, that planning the task alone does.
- How steps are counted, and all that a trace says, such as that no method applies only where none is offered. Its whole paths and most of its wording are tested only by examples.
- With a faithful key, `:exhausted` from `repair_with_memory` or `add_task_with_memory` is true.
- With a faithful key, memory gives the answers that are found without it, in no more steps.
- What memory saves. test/size.stet times a built program on 100,000 tasks.
- A report takes time by its own length, however deep its dead ends are. test/report.stet times some that list 100,000 or more.

| Rule in NOTES.md | Proved by the claims on | Tested in tests/ by |
|-|-|-|
| 1. A plan can be carried out | `plan`, `repair`, `add_task`, all with memory too, `next`, `mark_done`, `remaining` | plan_model, repair_rules, add_model, memory_plan_model, memory_repair_rules, adding_with_memory |
| 2. It does my tasks, in order, by my methods | `plan`, `repair`, `add_task`, all with memory too, but not that a kept method still applies | planning, plan_model, repair_rules, adding, add_model, memory_plan_model |
| 3. A plan that works is left alone | `repair`, `repair_with_memory` | repairing, repair_rules, memory_repair_rules |
| 4. Repair starts small, and restarts no finished task | `repair`, `repair_with_memory`, only for the finished tasks | repairing, repair_model, repair_rules |
| 5. "Exhausted" is true | `plan`, `repair`, `add_task`, `plan_with_memory`, `is_exhausted_with_memory` | planning, plan_model, repairing, repair_rules, add_model, memory_plan_model, memory_repair_rules, adding_with_memory |
| 6. A larger budget loses no plan | `plan_twice`, `repair_twice`, `add_twice`, all with memory too | plan_model, repair_rules |
| 7. I can see what got stuck | Nothing | explaining, circles, plan_model, repairing, repair_model, adding, add_model, planning_with_memory, memory_plan_model, memory_repair_rules |
| 8. Memory changes no answer, and costs no step | Nothing | memory_plan_model, memory_repair_rules, repairing_with_memory, adding_with_memory |
| 9. An added task moves no other, and cuts into none | `add_task`, `add_task_with_memory`, given which task is under way | adding, add_model, adding_with_memory |
| 10. A failed addition changes nothing | `add_task`, `add_task_with_memory` | adding, add_model, adding_with_memory |
| 11. Names change no plan | Nothing, though what `repair` and `add_task` claim of a kept method ignores its name | naming |
| 12. Adding to a finished plan is planning afresh | `add_task`, `add_task_with_memory`, only that the new task is alone and is planned afresh | adding, add_model, adding_with_memory |
| 13. "No method applies" is true | Nothing | adding, plan_model, repair_model, add_model, memory_plan_model |

Checked at run time: the indexes and counts that aren't proved, and that the depths in a plan that's being repaired or added to make an outline. `mark_done` panics on a finished plan.
