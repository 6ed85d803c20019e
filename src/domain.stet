// The functions that a user brings, and what they return.

// One thing to do: a task that has to be broken down further, or an action.
pub type Item<Task: Owned, Action: Owned> = task(Task) | action(Action)

// One way to do a task. With no items, it says that there's nothing left to do. The name is only
// for people to read.
pub data Method<Task: Owned, Action: Owned> { name: Text, items: List<Item<Task, Action>> }

// The state after an action, or the reason that the action can't be done.
pub type Applied<State: Owned> = ok(State) | refused(Text)

// Returns the ways to do a task in a state, best first.
pub type Methods<State: Owned, Task: Owned, Action: Owned> =
  pure fn(State, Task) -> List<Method<Task, Action>> uses nothing

// Predicts what an action does to a state.
pub type Apply<State: Owned, Action: Owned> = pure fn(State, Action) -> Applied<State> uses nothing

// Returns what matters about a state. A search with memory takes states with equal keys as the
// same.
pub type KeyOf<State: Owned, StateKey: Owned> = pure fn(State) -> StateKey uses nothing

// The state after some actions, or none if one of them is refused when its turn comes.
pub spec fn replay<State: Owned + Copy, Action: Owned + Copy>(
  start: State,
  actions: [Action],
  apply: Apply<State, Action>,
) -> State? {
  last = actions.last() else return some(start)
  before = try replay(start, actions[..actions.size - 1], apply)
  if apply(before, last) is :ok(after) { some(after) } else { none }
}
