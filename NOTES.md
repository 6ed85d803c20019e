# Notes

## Open questions
- **Does a plan "still work" if its actions replay, but one of its methods would no longer be offered?** Taken as yes, since the spec speaks only of actions' preconditions. So if the world undoes an "already there" and no action is refused, repair says `:unchanged`, and the task is never done. The alternative is to ask again for every task that hasn't been started. That's done only for a method with no items that comes after a replanned task.
- **May repair replan a task that's half done?** Taken as yes, from the current state, or it could hardly ever widen. Methods that ignore the state will then repeat actions.
- **What if a replanned task's first working method breaks a later task?** The later task is repaired in its turn, even if the earlier one's next method would have spared it. Looking for such a method first could spend the whole budget when the two breaks are unrelated.
- **Is a method that's no longer offered one of the alternatives that repair has to exhaust?** Only if its task is under way. Repair keeps the others while it can, but when it goes back to change an earlier task for a later one's sake, it asks again for every task that it hasn't reached, before or after that one. So it can be exhausted although changing the earlier task and keeping such a method would replay. Trying every such mix would double the cost for each task, unless tasks and actions had to be `Equal`, and would give more plans that use a method which isn't offered.
- **Should a trace see that a dead end was passed in another breakdown of the same task?** It doesn't, except along the old plan in a repair. If Enter is `unlock`, `disarm`, and only Pack's second method brings the key, `unlock` is a blocker as well as `disarm`, and is the one that the one-line message names. Telling that exactly means remembering every place that the search has been, so an exponential search would take exponential memory too.
- **May a repair take far more steps than a fresh plan?** Taken as yes, since the spec has it widen from the smallest task. Each wider task searches the smaller ones again, so on a recursive plan 1,000 deep that's blocked at its end, repair takes 1,003,003 steps where `plan` takes 2,002. Skipping the method that has just failed would need `Equal` too.

## Rules that must always hold
1. Any plan that I'm given, fresh or repaired, can be carried out from the state that I passed in: no action is refused when its turn comes.
2. A plan does all of my tasks, in order, and only by methods that I offered.
3. If the rest of my plan still works, repair leaves it alone.
4. Repair replans the smallest task around the broken action first, and a wider one only if that isn't enough. It never starts a finished task of my list again.
5. I'm told that the alternatives are exhausted only if they are. Running out of steps is a different answer.
6. A larger budget never loses a plan that a smaller one found.
7. When there's no plan, I can see which tasks got stuck and why.

README.md sets each of these beside what checks it.

## Other rules
- Repair doesn't charge the budget for checking the plan, or for the part before the first refused action. From there on, each node that it keeps costs a step too. The last resort is charged for all that it plans, so an impossible repair can cost a fresh search for each task around the next action.
- A method with no items that's no longer offered isn't a dead end in a repair's trace, which shows what became of replanning its task.
- A repaired plan leaves out the finished top-level tasks, and the done actions of any task that was replanned.
- A top-level task with no actions counts as finished only once a later task has been started.
- Once repair has got through a task, it comes back to replan that task by itself only if it's around the first refused action, or is the top-level task that's under way. Otherwise it's replanned along with all that follows it.
- A finished subtask is done again only if a task around it is started over. One with no actions counts as finished only while the plan shows a later action as done.
- In a repair's trace, a dead end also counts as worked around if the search later gets further through the old plan than it had before.
- A trace merges dead ends that print alike and are directly under the same task and method, and gives one path for them.
- `outline` indents at most 100 levels. A deeper line starts with its depth, as in `(101)`.
- `explain` lists ten dead ends of each kind unless it's given a `limit`, and shows only the ends of a long path. The trace itself has them all.
