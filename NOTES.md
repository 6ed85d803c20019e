# Notes

## Open questions
- **Does a plan "still work" if its actions replay, but one of its methods would no longer be offered?** Taken as yes, since the spec speaks only of actions' preconditions.
- **May repair replan a task that's half done?** Taken as yes, from the current state, or it could hardly ever widen. Methods that ignore the state will then repeat actions.
- **What if a replanned task's first working method breaks a later task?** The later task is repaired in its turn, even if the earlier one's next method would have spared it. Looking for such a method first could spend the whole budget when the two breaks are unrelated.



## Other rules
- Repair doesn't charge the budget for checking the plan, or for the part before the first refused action. From there on, each node that it keeps costs a step too.
- A repaired plan leaves out the finished top-level tasks, and the done actions of any task that was replanned.
- A top-level task with no actions counts as finished only once a later task has been started.
- Once repair has got through a task, it comes back to replan that task by itself only if it's around the first refused action, or is the top-level task that's under way.
- A trace merges dead ends that print alike and are directly under the same task and method, and gives one path for them.
- `explain` lists ten dead ends of each kind unless it's given a `limit`, and shows only the ends of a long path. The trace itself has them all.
