# Reviews

## 2027-01-06, at 77aa197

### Bugs
Both use this domain, and both happen with `add_task` and with `add_task_with_memory` (the whole state as the key), at a budget of 1,000.

- The state is the fuel in the tank. The action drive uses 1 and is refused at 0, fill makes it 10, and walk changes nothing.
- Trip offers "drive": the task Refuel, and then the action drive.
- With 3 or more, Refuel offers only a method with no items, named `"already have {fuel}"`. With less, it offers only "pump": fill.
- Errand offers only "by car": drive.

`Method`'s documentation says "The name is only for people to read", and nothing tells a user that it has to be the same in every state. So the answers should be those for the fixed name "already have enough", with which both cases come out right.

**1. An added task silently undoes a later task, if that task's method has a name that mentions the state.**
- Input: plan Trip with 4 fuel. The fuel drops to 3, which is still enough. Add Errand.
- Right answer: `:exhausted`. Errand leaves 2, so Refuel would have to pump, while without Errand it has nothing to do. NOTES.md's third question makes that a dead end.
- What it did: it succeeded, leaving drive, drive, and Refuel is never done. If Errand also offers "on foot" (walk) second, the right plan is walk, drive, but it's still drive, drive.

**2. With such a name, a task that does no harm can't be added.**
- Input: plan Trip with 10 fuel, and add Errand from the same state.
- Right answer: drive, drive. Errand leaves 9, so Refuel still has nothing to do, and every action is accepted (rule 5).
- What it did: `:exhausted` in 4 steps, with "no method applies to Refuel, in Trip: drive > Refuel: already have 10". If Errand also offers "on foot" second, it returns walk, drive, which isn't the first way that works.

### For the owner to decide
Each of these was seen, and follows from README.md or NOTES.md, but could hurt a user.

1. **An added task can undo the reason that a later method was chosen.** Wipe offers "quick" (wipe) only while there's a backup, and then "safe" (back up, wipe). Plan Wipe with a backup, and add Purge, which deletes it. The plan is to delete the backup and then wipe, with no warning, where a fresh plan for Purge, Wipe backs up first. Only a condition in `apply` prevents that. Should a kept method with items have to be offered still, as one with none does?
2. **A task that a repair found to be done isn't finished, and can start again.** Plan Move, Check, and do Move's first action. The move is then completed by hand, so a repair leaves Move as "already moved", with no items. Adding Patch makes the list Move, Patch, Check, though Move was started and has nothing left. If the move is then rolled back so that Check is refused, repair does all of Move again, ahead of the urgent Patch. Should a started task with no actions left count as finished?
3. **An "already there" that the world has undone goes unnoticed.** Plan Move, Start while the service is up, so that Start is "already up". The service goes down. `repair` says `:unchanged`, and `add_task` succeeds, and neither plan ever starts it.
4. **An urgent task is refused where a later one could simply be replanned.** In that same plan, with the service up, adding a Patch that stops it is `:exhausted`. The blocker reads "no method applies to Start", though Start offers a method that would start it again. Repairing first changes nothing.
5. **The refusal to cure can be listed as "worked around".** Patch's hotfix is refused, and its other way stops a service that a later action needs. Adding it is exhausted, and the only blocker is that later action, which works in the plan as it stands. Its path doesn't mention Patch.

### Tried, with nothing wrong
- About two million additions and repairs, in runs with progress and changes to the world, on random tables that include mutual and left recursion and empty lists. Memory gave the same plans and causes in no more steps, and every exhausted trace had a blocker. No `:exhausted` was contradicted by a separate fixed-point solver, the list of tasks matched a separate record of which were started, and unfaithful keys gave no panic and no plan that didn't replay.
- A built program, with and without memory, at 100,000 and 200,000: top-level tasks, depth on the left and on the right, methods of one task, items of one method, tasks with no items, and every task broken at once. Each call took under a second, and only the deep repairs without memory ran out of 3,000,000 steps, as README.md warns. Adding a task that recurses forever used that budget in 5 s at most, and 3,000 additions in a row took 2 s.
- The demo, and README.md's three examples in a new project, by `stet add`. That project's `stet prove` passes, as does one whose `apply` could overflow. It takes over a minute the first time, since some of the package's claims are proved again for the caller's functions.
