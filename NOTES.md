# Notes

## Open questions
None.

## Rules that must always hold
1. Any plan that I'm given, fresh, repaired or with a task added, can be carried out from the state that I passed in: no action is refused when its turn comes.
2. A plan does all of my tasks, in order, and only by methods that I offered.
3. If the rest of my plan still works, repair leaves it alone.
4. Repair replans the smallest task around the broken action first, and a wider one only if that isn't enough. It never starts a finished task of my list again.
5. I'm told that the alternatives are exhausted only if they are. Running out of steps is a different answer.
6. A larger budget never loses a plan that a smaller one found.
7. When there's no plan, I can see which tasks got stuck and why.
8. With a faithful key, wherever planning, repair or adding a task without memory finds a plan or is exhausted, memory gives the same plan or is exhausted too, in no more steps.
9. When I add a task, my other tasks stay in their order, and the new one never cuts into the task that's under way.
10. If adding a task fails, my plan is as it was.
11. Renaming my methods never changes the actions that I'm given, or whether there's a plan.
12. Adding a task to a plan with no action left gives the same answer as planning that task alone.
13. I'm told that no method applies to a task only if none is offered.

With memory, rules 1, 2, 3, 6 and 9 to 13 hold whatever the key, and the others with a faithful key. README.md sets each of these beside what checks it.

## Other rules
- If a replanned task spoils a later one, that's repaired in its turn, even if the earlier task's next method would have spared it.
- Once repair has got through a task, it comes back to replan that task by itself only if it's around the first refused action, or is the top-level task that's under way. Otherwise it's replanned along with all that follows it.
- The last resort is charged for all that it plans, so an impossible repair can cost a fresh search for each task around the next action.
- A repair with memory remembers following the old plan from a situation apart from searching it. So it may break a task down there twice, and each costs its own steps.
- In a repair's trace, a dead end also counts as worked around if the search later gets further through the old plan than it had before. A method with no items that no longer holds isn't a dead end there, and the trace shows what became of replanning its task.
- A trace merges dead ends that print alike and are directly under the same task and method, and gives one path for them. If they're in an added task and in a later one, it's the later one's.
- If an addition runs out of steps in a later task, that place names the new task too.
- When memory comes back to a failed situation, and the search has got no further than that, one dead end that stopped it there is a blocker.
- A circle that closes at an action names the first task that's still to do, with the path of that action.
- A circle that's a blocker only because it's inside a task that's going round doesn't make any further dead end a blocker.
- `outline` indents at most 100 levels. A deeper line starts with its depth, as in `(101)`.
- `explain` lists ten dead ends of each kind unless it's given a `limit`, and shows only the ends of a long path. The trace itself has them all.
