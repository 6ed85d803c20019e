// Replays the actions that an old plan still has to do.

import ./domain { Apply }
import ./plans { Node, state_after }

// An action that was refused, and its node's position.
pub data Refusal<Action: Owned> { at: Size, action: Action, reason: Text }

// Takes `state` through the actions that are still to do among some nodes, until one is refused.
pub fn run_through<State: Owned + Copy, Task: Owned + Copy, Action: Owned + Copy>(
  edit state: State,
  nodes: [Node<Task, Action>],
  apply: Apply<State, Action>,
) -> Refusal<Action>? {
  claim identical(
    state_after(old state, nodes, apply),
    if result is none { some(state) } else { none },
  )
  claim if result is some(refusal) {
    refusal.at < nodes.size
      and state_after(old state, nodes[..refusal.at + 1], apply) is none
      and every at in 0..=refusal.at { state_after(old state, nodes[..at], apply) is not none }
  }

  for at, node in nodes {
    invariant identical(state_after(old state, nodes[..at], apply), some(state))

    proof plans.refusal_is_final(old state, nodes, at + 1, apply)
    :action(action) = node.kind else continue
    match apply(state, action) {
      :ok(next) => state = next
      :refused(reason) => return Refusal { at, action, reason }
    }
  }

  none
}
