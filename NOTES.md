# Notes

## Open questions
None.

## Rules that must always hold
1. Any plan that I'm given, fresh, repaired or with a task added, can be carried out from the state that I passed in: no action is refused when its turn comes.
2. A plan does all of my tasks, in order, and only by methods that I offered.
3. If the rest of my plan still works, repair leaves it alone.
4. Repair replans the smallest task around the broken action first, and a wider one only if that isn't enough. It never starts a finished task of my list again.
5. I'm told that the alternatives are exhausted only if they are. Running out of steps is a different answer.
6. A larger budget never loses a plan that a smaller one found.
7. When there's no plan, I can see which tasks got stuck and why.
8. With a faithful key, wherever planning, repair or adding a task without memory finds a plan or is exhausted, memory gives the same plan or is exhausted too, in no more steps.
9. When I add a task, my other tasks stay in their order, and the new one never cuts into the task that's under way.
10. If adding a task fails, my plan is as it was.
11. Renaming my methods never changes the actions that I'm given, or whether there's a plan.
12. Adding a task to a plan with no action left gives the same answer as planning that task alone.
13. I'm told that no method applies to a task only if none is offered.

With memory, rules 1, 2, 3, 6 and 9 to 13 hold whatever the key, and the others with a faithful key. README.md sets each of these beside what checks it.

## Other rules
- A plan works if its actions replay, even if one of its methods would no longer be offered.
- Wherever a kept method with no items is checked, it holds if its task is offered any method with no items. The plan goes on showing the name that it had.
- A way to do an added task that gets a later action refused is a dead end. If every way does, adding is exhausted, even where replanning a later task would make room.
- So is a way after which a later method with no items doesn't hold, though its actions replay. The method is let off only if the plan without the new task gets as far as it, and it doesn't hold there either.
- Adding repairs nothing. If the task that's under way has a refused action, adding is exhausted with that as its blocker. A refused action of a later task does the same, unless some way to do the new task cures it.
- A half-done task may be replanned, from the current state.
- If a replanned task spoils a later one, that's repaired in its turn, even if the earlier task's next method would have spared it.
- Repair needn't exhaust an unstarted task's method that's no longer offered. When it goes back to change an earlier task for a later one's sake, it asks again for every task that it hasn't reached, so it can be exhausted where keeping such a method would replay.
- A blocker may be a dead end that another breakdown of the same task passed.
- Without memory, repair may take steps by the square of the depth.
- A repair with memory may break a task down again in a situation, where one of the two searches goes on to keep a task of the old plan.
- A circle that closes at an action names the first task that's still to do, with the path of that action.
- With memory, coming back to a situation costs one step. In a repair, following the old plan from a situation and searching it are remembered separately, and each costs its own step.
- Coming back to a failed situation adds nothing to a trace, and counts no dead end again. If the search has got no further than that, one dead end that stopped it there is a blocker, so that there always is one.
- A circle that's a blocker only because it's inside a task that's going round doesn't make any further dead end a blocker.
- Circles come after the other dead ends, among those that were worked around as well as among the blockers.
- Repair doesn't charge the budget for checking the plan, or for the part before the first refused action. From there on, each node that it keeps costs a step too. The last resort is charged for all that it plans, so an impossible repair can cost a fresh search for each task around the next action.
- Adding a task doesn't charge the budget for checking the plan, or for the task that's under way, even if that's refused. From the new task on, each node costs a step, and a kept one costs it again for each way that reaches it.
- A method with no items that no longer holds isn't a dead end in a repair's trace, which shows what became of replanning its task.
- A repaired plan leaves out the finished top-level tasks, and the done actions of any task that was replanned.
- Once a plan has no action left, all of its tasks are finished, even if it never had an action. Until then, a top-level task with no actions counts as finished only once a later task has been started.
- Once repair has got through a task, it comes back to replan that task by itself only if it's around the first refused action, or is the top-level task that's under way. Otherwise it's replanned along with all that follows it.
- A finished subtask is done again only if a task around it is started over. One with no actions counts as finished only while the plan shows a later action as done.
- In a repair's trace, a dead end also counts as worked around if the search later gets further through the old plan than it had before.
- A trace merges dead ends that print alike and are directly under the same task and method, and gives one path for them. If they're in an added task and in a later one, it's the later one's.
- If an addition runs out of steps in a later task, that place names the new task too. The one-line message gives only a cause.
- `outline` indents at most 100 levels. A deeper line starts with its depth, as in `(101)`.
- `explain` lists ten dead ends of each kind unless it's given a `limit`, and shows only the ends of a long path. The trace itself has them all.
