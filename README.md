# htn

This is a hierarchical task planner for Stet programs. You tell it the ways to break each task down into smaller tasks and actions, and it finds a sequence of actions that does your list of tasks, in order. When there's no plan, it shows which tasks got stuck and why. It can also repair a plan when the world changes, and slip an urgent task into one. A game could direct its characters with it, and demo/main.stet uses it to migrate a server.

## Making a plan
Add the package to your project with `stet add DIR local/htn`, where DIR is this folder. You bring types for states, tasks and actions, and two pure functions. Tasks and actions have to be printable, as variants and `data` records are.

Save this as src/main.stet, and run it with `stet run src/main.stet`.

```stet
import local/htn { Applied, Method }

data World { is_bus_running: Bool = true, is_in_town: Bool = false }
type Task = get_bread | go_to_town
type Action = ride_bus | walk | buy_bread

// Offers the ways to do a task, best first.
fn methods(world: World, task: Task) -> List<Method<Task, Action>> {
  match task {
    :get_bread => [Method { name: "bakery", items: [:task(:go_to_town), :action(:buy_bread)] }]
    :go_to_town if world.is_in_town => [Method { name: "already there", items: [] }]
    :go_to_town => [
      Method { name: "by bus", items: [:action(:ride_bus)] },
      Method { name: "on foot", items: [:action(:walk)] },
    ]
  }
}

// Predicts what an action does, or says why it can't be done.
fn apply(world: World, action: Action) -> Applied<World> {
  match action {
    :ride_bus if not world.is_bus_running => :refused("there's no bus")
    :ride_bus | :walk => :ok(World { ..world, is_in_town: true })
    :buy_bread => if world.is_in_town { :ok(world) } else { :refused("the bakery is in town") }
  }
}

fn main() {
  var plan = htn.plan(World {}, [Task.get_bread], methods, apply, budget: 1000)
  Console.print("planned {plan.remaining()}")

  // The buses stop before we set out.
  strike = World { is_bus_running: false }
  _ = htn.repair(strike, edit plan, methods, apply, budget: 1000) catch no_plan {
    Console.print(no_plan.explain())
    return
  }

  while plan.next() is some(action) {
    Console.print("doing {action}")
    plan.mark_done()
  }
}
```

It prints:
```
planned [ride_bus, buy_bread]
doing walk
doing buy_bread
```

| Call | What it does |
|-|-|
| `htn.plan(state, tasks, methods, apply, budget)` | It returns the first plan that works, trying methods in the order that they're offered. |
| `htn.repair(state, edit plan, methods, apply, budget)` | It makes the rest of a plan work from the state now, and returns `:unchanged` or `:repaired`. |
| `htn.add_task(state, edit plan, task, methods, apply, budget)` | It adds a task after the one that's under way. Call `repair` first if the world may have changed. |
| `htn.plan_with_memory`, `htn.repair_with_memory`, `htn.add_task_with_memory` | These do the same without searching anything twice. Each takes a `key` after `apply`, such as `world => world`. |
| `plan.next()`, `plan.remaining()` | These return the next action, and all that are still to do. |
| `plan.mark_done()` | It moves past the next action, and panics if there's none. If the action failed in the real world, repair instead. |
| `plan.nodes`, `plan.outline()` | These give the decomposition, as data and as indented text. |
| `plan.steps` | This is how many steps it took to find the plan. |

The budget is the most steps that a call may take, and a step takes up one task or one action. A call that finds no plan fails with a `NoPlan`. That's `:exhausted(_)` if every alternative failed, or `:out_of_steps(_)` if a larger budget might help. `"{no_plan}"` is one line, `no_plan.details()` is the trace as data, and `no_plan.explain()` is a report. If the bakery were shut during the strike, the report for a fresh plan would say:
```
no plan: every alternative failed, in 5 steps
stuck on:
  buy_bread was refused: the bakery is shut
    in get_bread: bakery
worked around:
  ride_bus was refused: there's no bus
    in get_bread: bakery > go_to_town: by bus
```

## What's proved, and what's only tested
These are proved, for calls that return. They hold with memory too, whatever the key, except where they mention `:exhausted`.
- Every plan that you're given can be carried out from the state that you passed in, with no action refused. `remaining`, `next` and `mark_done` hand out just those actions, in order, and `mark_done` changes nothing else in the decomposition.
- A fresh plan does all your tasks, in order, and nothing else. Each task's method is one that's offered in the state that the actions before it lead to.
- `repair` returns `:unchanged`, and leaves the plan alone, exactly when the rest of it still works.
- A repaired plan is the old one without its finished top-level tasks, and each of its other tasks is either kept or planned as in a fresh plan.
- After `add_task`, the plan is the task that was under way, then the new one, then the other unfinished ones, with every old node as it was. The new task is planned as in a fresh plan, and if no action was left, it's the only task.
- A kept method with no items, such as "already there", holds if it comes after a replanned task. After an added task, it holds if it would have without that task.
- A repair or an addition that fails leaves the plan as it was.
- `:exhausted` from `plan` means that there's no plan for your tasks. So it does from `plan_with_memory`, if the key is faithful, which the whole state always is.
- `:exhausted` from `repair` means that the rest can't be planned afresh. If a task is under way, that goes for starting at the next action, and at any unfinished task before or around it.
- `:exhausted` from `add_task` means that no way to do the new task lets the rest of the plan stand.
- If a budget finds a plan, a repair or an addition, every larger budget finds the same one. Its steps are within the budget, and `:out_of_steps` reports all of the budget.

These are only tested, by examples and against plain recursive planners on random domains.
- The search gets an answer at all. One that always ran out of steps would meet every proof.
- A fresh plan, or an added task's way, is the first that works.
- Repair replans the smallest task first, widens in the order given below, and doesn't restart a finished subtask by itself.
- A plan knows whether a task is under way, even after a repair has replaced all that was done of it. That decides where an added task goes, and if no done action shows, the proofs take the plan's word for it.
- Renaming methods changes no action that you're given, nor whether there's a plan.
- Adding to a plan with no action left gives just the plan, or the failure, that planning the task alone does.
- Steps are counted as described below, and a trace is right in all that it says. Its whole paths and most of its wording are tested only by examples.
- With a faithful key, memory gives the answers that are found without it, in no more steps, and `:exhausted` from a repair or an addition is true.
- Large problems are quick. test/size.stet times calls with memory on 100,000 tasks, and test/report.stet times reports of 100,000 dead ends or more.

Generic code is proved only for the types and functions that it's given. Here those are the ones in demo/main.stet, test/size.stet and test/report.stet, and the arbitrary lookup tables in proved.stet. The indexes and counts that aren't proved are checked at run time, and so is the nesting of a plan that's being changed.

## The fine points

### The budget
A step makes at most one call of `methods` or `apply`. Search can take exponential time, its space can grow with the steps taken, and plans needn't be shortest. A method that recurses forever uses up any budget, so ask for memory, or have the state rule out going in circles.

Checking an old plan is free. A repair pays from the first refused action on, and an addition from the new task on. From there, a node that's kept costs a step too, each time that the search reaches it, so the budget has to cover the later tasks.

### Tasks that are under way, and finished
A task of your list has been started once one of its actions is done, even if a repair has since replaced those. It's then under way until it's finished.

A task at any depth is finished when it has no action left, and the plan shows a done action in it or after it. So one that a repair has left as "already there" can be started again, until a later action is done. Once a plan has no action left, all its tasks are finished, even if it never had an action. Repair and adding leave out the finished tasks of your list.

### Methods that are kept
A plan works if `apply` accepts its actions. Neither repair nor adding asks whether a method with items would still be offered, even if the added task undoes the reason for it. So put any condition that has to hold in `apply`.

A method with no items is checked again where it comes after a replanned or an added task, and nowhere else. It holds if its task is offered any method with no items, whatever the name, and the plan goes on showing the name that it had. If it doesn't hold, repair replans its task.

An "already there" is checked again only if it has no items at all. One whose only item is a task with nothing to do is kept like any other method. If the world itself can undo one, give it an action that does nothing, and that `apply` refuses unless it's true.

### Repair
Repair replans the smallest task around the first refused action, then that task's parent, and so on up. After that it replans together all the tasks of your list that haven't been started, and then includes the one that's under way. So a wide repair can change a choice that had nothing to do with the surprise.

If none of that works and a task is under way, the last resort is to keep what's done and plan everything after it afresh, at every depth. That's tried again with each task around the next action started over, from the smallest up.

- **Starting a task over repeats its done actions,** such as a payment, unless `apply` refuses them or the methods skip what the state shows is done. That includes its finished subtasks, and the plan no longer shows any of them as done.
- When repair goes back to an earlier task for a later one's sake, it asks again for the methods of every task that it hasn't reached. So it can be exhausted where keeping an unstarted task's method, which is no longer offered, would have worked.
- Each wider try searches the smaller ones again, so without memory, a deep repair can take steps by the square of the depth. If it runs out of steps, `plan` on the tasks that are left may still succeed.

### Adding a task
The new task goes straight after the one that's under way, or else at the front, so of two that are added in a row, the later comes first. It's done in the first way with which the whole plan works, and the other tasks are never replanned, even where that would make room.

- A way that gets a later action refused is a dead end.
- So is a way after which a later method with no items no longer holds, and its cause is `:no_longer_holds(_)`. The method is let off only if the plan without the new task gets as far as it, and it doesn't hold there either.
- Each dead end in a later task has `after_adding`, which is the new task and a method for it that led there. A report shows that as "after adding Lunch: at home".
- Adding repairs nothing. If an action of the plan is already refused, the call is exhausted with that as its blocker, unless it comes after the new task, and that cures it.

### Memory
A `key` turns a state into what matters about it, which can be all of it, or leave out something such as a clock. A situation is a state's key with all the tasks and actions that are still to do, in order, however they're nested. Coming back to one is a dead end that costs a step. Nothing is remembered between calls, and any plan can be repaired or added to with memory or without.

**The key has to be faithful:** states that share it get the same methods and refusals, and each action takes them to states that share a key again. Nothing checks that, and an unfaithful key may give `:exhausted` when there is a plan.

Keys, tasks and actions are compared by value, and have to be types that a Map takes as keys. That rules out floats, Sets and Maps, and a record with private fields has to say `T is Equal`. For a float, give its `bits()`. For a Set, `keys().sorted()` is faithful only if your functions ignore the Set's order, and otherwise give `keys()`.

Memory helps when a task leads back to itself with nothing changed, when a repair is deep, and when different methods lead to the same state. If each of thirty services can be moved in two ways, and the last is stuck, it takes about 120 steps to find that out, and not billions.

It can't help when every choice leads to another key, or when the work still to do keeps growing, as with a method that is its own task and then an action. Nor does it spare a wider repair what a smaller one did, if that got through a kept task and failed later. A deep repair like that can still take steps by the square of the depth.

Each step calls `key` once at most, and stores a little until the call ends. Apart from the work on your own values, a step takes no longer, on average, as the plan, the work still to do or the memory grows.

### Reading a failure
A trace's `blockers` are the dead ends that the search never got past, and `avoided` are those that it found a way around. Each has a `cause`, the number of `times` that it was met, and a `path()` of the tasks and methods around it. A report takes time by its own length, however deep those paths are.

Getting further in one breakdown of a task doesn't clear the dead ends of another, so a blocker may be something that another choice for an earlier task would cure. `"{no_plan}"` names only the first blocker's cause, so read `explain()` before you act on it.

With memory, coming back to a situation that's still being searched has the cause `:circle(task)`, and circles come last in both lists. Coming back to one that has failed adds nothing, so dead ends may be met fewer times, and some of the blockers may show as worked around. With a faithful key, an exhausted trace still has every cause, and at least one blocker.

Going in a circle is no way around. When a circle is a blocker, so is every dead end that was met inside the task that's going round, even a harmless one. Those in earlier tasks stay worked around. A task on the circle's path counts as going round if the search took it up on the way round, or took up one that prints like it. So if a task prints differently as it recurses, as in `go_from(0)` and then `go_from(1)`, a dead end from before the circle began still shows as worked around. So does one that was only met elsewhere, because memory spared the search for it here.

## Where each rule is checked
NOTES.md has the rules that must always hold. The claims are in htn.stet and proved.stet, and src/goals.stet defines their terms, separately from the search. To check them all, run `stet prove --thorough` and then `stet test --thorough --scripts`.

| Rule in NOTES.md | Proved by the claims on | Tested in tests/ by |
|-|-|-|
| 1. A plan can be carried out | `plan`, `repair`, `add_task`, all with memory too, `next`, `mark_done`, `remaining` | plan_model, repair_rules, add_model, memory_plan_model, memory_repair_rules, adding_with_memory |
| 2. It does my tasks, in order, by my methods | `plan`, `repair`, `add_task`, all with memory too, but not that a kept method still applies | planning, plan_model, repair_rules, adding, add_model, memory_plan_model |
| 3. A plan that works is left alone | `repair`, `repair_with_memory` | repairing, repair_rules, memory_repair_rules |
| 4. Repair starts small, and restarts no finished task | `repair`, `repair_with_memory`, only for the finished tasks | repairing, repair_model, repair_rules |
| 5. "Exhausted" is true | `plan`, `repair`, `add_task`, `plan_with_memory`, `is_exhausted_with_memory` | planning, plan_model, repairing, repair_rules, add_model, memory_plan_model, memory_repair_rules, adding_with_memory |
| 6. A larger budget loses no plan | `plan_twice`, `repair_twice`, `add_twice`, all with memory too | plan_model, repair_rules |
| 7. I can see what got stuck | Nothing | explaining, circles, plan_model, repairing, repair_model, adding, add_model, planning_with_memory, memory_plan_model, memory_repair_rules |
| 8. Memory changes no answer, and costs no step | Nothing | memory_plan_model, memory_repair_rules, repairing_with_memory, adding_with_memory |
| 9. An added task moves no other, and cuts into none | `add_task`, `add_task_with_memory`, given which task is under way | adding, add_model, adding_with_memory |
| 10. A failed addition changes nothing | `add_task`, `add_task_with_memory` | adding, add_model, adding_with_memory |
| 11. Names change no plan | Nothing, though what `repair` and `add_task` claim of a kept method ignores its name | naming |
| 12. Adding to a finished plan is planning afresh | `add_task`, `add_task_with_memory`, only that the new task is alone and is planned afresh | adding, add_model, adding_with_memory |
| 13. "No method applies" is true | Nothing | adding, plan_model, repair_model, add_model, memory_plan_model |
