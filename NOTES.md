# Notes

## Rules that must always hold
1. Any plan that I'm given, fresh or repaired, can be carried out from the state that I passed in: no action is refused when its turn comes.
2. A plan does all of my tasks, in order, and only by methods that I offered.
3. If the rest of my plan still works, repair leaves it alone.
4. Repair replans the smallest task around the broken action first, and a wider one only if that isn't enough. It never starts a finished task of my list again.
5. I'm told that the alternatives are exhausted only if they are. Running out of steps is a different answer.
6. A larger budget never loses a plan that a smaller one found.
7. When there's no plan, I can see which tasks got stuck and why.
