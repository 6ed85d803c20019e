# Reviews

## 2027-01-06, at 77aa197

### Bugs
Both use this domain, and both happen with `add_task` and with `add_task_with_memory` (the whole state as the key), at a budget of 1,000.

- The state is the fuel in the tank. The action drive uses 1 and is refused at 0, fill makes it 10, and walk changes nothing.
- Trip offers "drive": the task Refuel, and then the action drive.
- With 3 or more, Refuel offers only a method with no items, named `"already have {fuel}"`. With less, it offers only "pump": fill.
- Errand offers only "by car": drive.

`Method`'s documentation says "The name is only for people to read", and nothing tells a user that it has to be the same in every state. So the answers should be those for the fixed name "already have enough", with which both cases come out right.

**1. An added task silently undoes a later task, if that task's method has a name that mentions the state.**
- Input: plan Trip with 4 fuel. The fuel drops to 3, which is still enough. Add Errand.
- Right answer: `:exhausted`. Errand leaves 2, so Refuel would have to pump, while without Errand it has nothing to do. NOTES.md's third question makes that a dead end.
- What it did: it succeeded, leaving drive, drive, and Refuel is never done. If Errand also offers "on foot" (walk) second, the right plan is walk, drive, but it's still drive, drive.

**2. With such a name, a task that does no harm can't be added.**
- Input: plan Trip with 10 fuel, and add Errand from the same state.
- Right answer: drive, drive. Errand leaves 9, so Refuel still has nothing to do, and every action is accepted (rule 5).
- What it did: `:exhausted` in 4 steps, with "no method applies to Refuel, in Trip: drive > Refuel: already have 10". If Errand also offers "on foot" second, it returns walk, drive, which isn't the first way that works.

### For the owner to decide
Each of these was seen, and follows from README.md or NOTES.md, but could hurt a user.

1. **An added task can undo the reason that a later method was chosen.** Wipe offers "quick" (wipe) only while there's a backup, and then "safe" (back up, wipe). Plan Wipe with a backup, and add Purge, which deletes it. The plan is to delete the backup and then wipe, with no warning, where a fresh plan for Purge, Wipe backs up first. Only a condition in `apply` prevents that. Should a kept method with items have to be offered still, as one with none does?
2. **A task that a repair found to be done isn't finished, and can start again.** Plan Move, Check, and do Move's first action. The move is then completed by hand, so a repair leaves Move as "already moved", with no items. Adding Patch makes the list Move, Patch, Check, though Move was started and has nothing left. If the move is then rolled back so that Check is refused, repair does all of Move again, ahead of the urgent Patch. Should a started task with no actions left count as finished?
3. **An "already there" that the world has undone goes unnoticed.** Plan Move, Start while the service is up, so that Start is "already up". The service goes down. `repair` says `:unchanged`, and `add_task` succeeds, and neither plan ever starts it.
4. **An urgent task is refused where a later one could simply be replanned.** In that same plan, with the service up, adding a Patch that stops it is `:exhausted`. The blocker reads "no method applies to Start", though Start offers a method that would start it again. Repairing first changes nothing.
5. **The refusal to cure can be listed as "worked around".** Patch's hotfix is refused, and its other way stops a service that a later action needs. Adding it is exhausted, and the only blocker is that later action, which works in the plan as it stands. Its path doesn't mention Patch.

### Tried, with nothing wrong
- About two million additions and repairs, in runs with progress and changes to the world, on random tables that include mutual and left recursion and empty lists. Memory gave the same plans and causes in no more steps, and every exhausted trace had a blocker. No `:exhausted` was contradicted by a separate fixed-point solver, the list of tasks matched a separate record of which were started, and unfaithful keys gave no panic and no plan that didn't replay.
- A built program, with and without memory, at 100,000 and 200,000: top-level tasks, depth on the left and on the right, methods of one task, items of one method, tasks with no items, and every task broken at once. Each call took under a second, and only the deep repairs without memory ran out of 3,000,000 steps, as README.md warns. Adding a task that recurses forever used that budget in 5 s at most, and 3,000 additions in a row took 2 s.
- The demo, and README.md's three examples in a new project, by `stet add`. That project's `stet prove` passes, as does one whose `apply` could overflow. It takes over a minute the first time, since some of the package's claims are proved again for the caller's functions.

## 2027-01-06, at 1dda815
A second look at the same code, so the two bugs above are still open.

### Bugs
**1. Repair also changes a choice for no reason, if a method's name mentions the state.** This is like the two bugs above, but in `repair` and `repair_with_memory`.
- Input: the state is the fuel. Errand offers drive, which uses 1, and then walk. Refuel offers "pump" (fill), and then, with 3 or more, a method with no items named `"already have {fuel}"`. Plan Errand, Refuel with 5 fuel while fill is refused, which leaves drive. Now drive is refused and fill works. Repair with 5 fuel and a budget of 100.
- Right answer: walk, as with a fixed name. Refuel's method is still offered, so rule 4 replans only Errand.
- What it did: walk, fill.

**2. The full report of a failure takes minutes, where the search took under a second.**
- Input: rooms 0 to 100,000 form a corridor, and the move into the last is refused. In the last, Go offers "there". Elsewhere it offers `"to {room}"` for each neighbor, lower first: move there, and then Go. Plan Go from room 0 with memory, the room as the key and a budget of 10,000,000. That's exhausted in 0.3 s, with 100,000 blockers. Then call `explain(limit: 1_000_000)`, to list them all.
- Right answer: the report within seconds, since it's 15 MB, and shows at most nine tasks of each path.
- What it did: it took 409 s in a built program. It takes 3.5 s for 10,000 rooms, and 15 s for 20,000. Limits of 10 and 1,000 are quick.

### For the owner to decide
Each of these was seen, and follows from README.md or NOTES.md, but could hurt a user. The first five happen with memory and without.

1. **A plan that has been carried out can refuse a new task for good.** Plan Move, Start while the service is up, so that Start is "already up". Do every action, and add Stop. That's `:exhausted`, with "no method applies to Start", though `next()` is none. Repair doesn't help, and nor does adding and doing another task, since each goes in before Start, which so never finishes. Start can also come back: if the service is later stopped by hand, repairing some other added task boots it again. Should every task count as finished once the plan has no action left?
2. **Such tasks also pile up until the budget runs out.** Carry out a plan for Work, and add Eat 99 times while it's "not hungry", with no items. Nothing is left to do, yet adding Work, which needs 2 steps, now runs out of a budget of 100. A game that keeps one plan for each character would get there with any budget.
3. **Repair repeats a done action where it needn't.** Trip is pay, Pack, Hike. After paying, the sun goes in, so Hike needs the coat from Pack's second method. The repaired plan pays again, and no longer shows that it has paid. Only if `apply` refuses a second payment, or Trip's methods skip it, is that avoided. Should replanning the parts that haven't been started come before starting Trip over?
4. **Repair can change a choice that has nothing to do with the surprise.** Plan Move, Pack, Hike while copying is refused, so that Move is offline. Copying then works, and the sun goes in. The repair packs the coat, but also makes Move live, though offline still works.
5. **An "already there" isn't protected if its one item is a task with nothing to do.** Let Go's "already there" be just Idle, whose method has no items. A repair that stops an earlier task from going to town keeps it, and so does adding a task that leaves town. Go then has no actions, and is silently never done.
6. **With memory, the only blocker can be a circle, and not the locked door.** In a corridor of rooms 0 to 3, let Go be Step and then Go, where Step offers a move to each neighbor, and lock room 3. The one-line message says only "go is going in a circle", and the report lists the lock as "worked around".
7. **README.md's `keys().sorted()` for a Set can be an unfaithful key.** Queue adds web and db to a Set in either order, and Start starts the Set's first, which is refused for web. With that key, planning is `:exhausted`. With plain `keys()`, or without memory, there's a plan. The advice only holds if the user's functions ignore the Set's order.
8. **A caller's `expect … fails` can't take a large trace.** For bug 2's corridor with 10,000 rooms, `expect … fails :exhausted(_)` leaves the test inconclusive, at stet's limit on a message. Under `stet test --js` and `--wasm`, two of the package's own tests that use it stop with "Depth" (tests/planning.tests:59 and tests/planning_with_memory.tests:38). Catching the failure instead works, so this may be the toolchain's doing.

### Tried, with nothing wrong
- A fetch and a delivery on grids of 30 by 30 and 200 by 200, with memory, before and after some progress, with a cell, either end or a later action blocked. Repair and a fresh plan agreed on whether there's a way, and each repair took under a second, and under twice the steps.
- Callers with odd types: floats, Maps and recursive tasks; states that are `()`, optional, Frozen or a 100 KB array; tasks that print alike; names that are empty or have a newline; and a budget of 2^56.
- A caller's `stet prove` with closures, loops and floats, and its `stet release` with an `apply` that itself plans and a `methods` that can panic. Both pass, in two to three minutes.
- Running out of 1,000,000 steps inside `tasks.isolated`, in four tasks at once, out of `main`, and in programs built as JavaScript and Wasm. The package's other 117 tests pass on both of those.
