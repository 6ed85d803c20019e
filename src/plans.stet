// A plan, with the decomposition that led to it and how much of it has been carried out.

import ./domain { Apply, replay }
import ./replays

// A recursive method makes a plan as deep as it's long, so indenting every line in full would take
// memory by the square of that.
const deepest_indent = 100

// A line of a plan's outline. The nodes under a task come straight after it, and are deeper. A flat
// list is used because a recursive method can nest too deeply for a recursive walk.
pub data Node<Task: Owned, Action: Owned> { depth: Size, kind: NodeKind<Task, Action> }

// A task comes with the name of the method that was chosen for it. An action becomes `done` once it
// has been carried out.
pub type NodeKind<Task: Owned, Action: Owned> = task(Task, Text) | action(Action) | done(Action)

pub type Plan<Task: Owned + Copy + Shown, Action: Owned + Copy + Shown> {
  pub readonly nodes: List<Node<Task, Action>>,
  // How many steps it took to find this plan.
  pub readonly steps: Size,
  // The position of the next action, or the end.
  cursor: Size,
  // Whether the first task was already under way when this plan was made. The nodes may not show
  // that, since a task that's replanned loses its done actions.
  was_under_way: Bool,
}
  claim @cursor <= @nodes.size and every at in 0..@cursor { @nodes[at].kind is not :action(_) }
  claim if @cursor < @nodes.size { @nodes[@cursor].kind is :action(_) }

Plan is Equal

// What a search has found. It takes more to make a plan, since a search doesn't know what's under
// way.
pub data Draft<Task: Owned, Action: Owned> { nodes: List<Node<Task, Action>>, steps: Size }

// This and the next aren't methods, so that the package's users can't call them.
pub fn of<Task: Owned + Copy + Shown, Action: Owned + Copy + Shown>(
  take draft: Draft<Task, Action>,
  was_under_way: Bool,
) -> Plan<Task, Action> {
  claim identical(result.nodes, old draft.nodes) and result.steps == old draft.steps

  Draft { nodes, steps } = take draft
  cursor = find_action(nodes, 0)
  Plan { nodes, steps, cursor, was_under_way }
}

pub fn was_under_way<Task: Owned + Copy + Shown, Action: Owned + Copy + Shown>(
  plan: Plan<Task, Action>,
) -> Bool {
  plan.was_under_way
}

fn find_action<Task: Owned, Action: Owned>(nodes: [Node<Task, Action>], from: Size) -> Size {
  var at = from
  while at < nodes.size and nodes[at].kind is not :action(_) { at += 1 }
  at
}

// Returns the action to carry out now, or none if the plan is finished.
pub fn Plan.next(self) -> Action? {
  claim identical(result, to_do(@nodes).first())

  proof split_at_cursor(@nodes, @cursor)
  if (try @nodes.get(@cursor)).kind is :action(action) { some(action) } else { none }
}

// Records that the next action has been carried out.
pub fn Plan.mark_done(edit self) {
  require @next() is not none
  claim identical(to_do(@nodes), to_do(old @nodes)[1..])

  // Nothing else in the decomposition changes.
  claim (old self).next() is some(action)
    and (old @nodes).find_where(node => node.kind is :action(_)) is some(at)
    and identical(@nodes, (old @nodes).with_item_at(at, Node {
      ..(old @nodes)[at],
      kind: :done(action),
    }))

  action = @next() else panic("the plan is finished")
  proof split_at_cursor(@nodes, @cursor)
  @nodes[@cursor].kind = :done(action)
  proof split_at_cursor(@nodes, @cursor + 1)
  @cursor = find_action(@nodes, @cursor + 1)
}

// Returns the actions that are still to do, in order.
pub fn Plan.remaining(self) -> List<Action> {
  claim identical(result, to_do(@nodes))

  @nodes.filter_map(node => if node.kind is :action(action) { some(action) } else { none })
}

// Replays the remaining actions, and returns the position of the first node that's refused.
pub fn find_broken<State: Owned + Copy, Task: Owned + Copy + Shown, Action: Owned + Copy + Shown>(
  plan: Plan<Task, Action>,
  start: State,
  apply: Apply<State, Action>,
) -> Size? {
  claim (result is none) == (state_after(start, plan.nodes, apply) is not none)
  claim if result is some(broken) {
    broken < plan.nodes.size
      and state_after(start, plan.nodes[..broken + 1], apply) is none
      and every at in 0..=broken { state_after(start, plan.nodes[..at], apply) is not none }
  }

  prove every end in plan.cursor..=plan.nodes.size {
    identical(
      state_after(start, plan.nodes[..end], apply),
      state_after(start, plan.nodes[plan.cursor..end], apply),
    )
  }

  var state = copy start
  refusal = try replays.run_through(edit state, plan.nodes[plan.cursor..], apply)
  plan.cursor + refusal.at
}

// Returns the decomposition as indented lines. One that's too deep to indent starts with its depth.
pub fn Plan.outline(self) -> Text {
  lines = @nodes.map(node => {
    label = match node.kind {
      :task(task, method) => "{task}: {method}"
      :action(action) => "[ ] {action}"
      :done(action) => "[x] {action}"
    }

    indent = "  ".repeat(min(node.depth, deepest_indent))
    if node.depth > deepest_indent { "{indent}({node.depth}) {label}" } else { indent + label }
  })

  lines.join("\n")
}

// The actions that are still to do among some nodes.
pub spec fn to_do<Task: Owned + Copy, Action: Owned + Copy>(
  nodes: [Node<Task, Action>],
) -> [Action] {
  nodes.filter_map(node => if node.kind is :action(action) { some(action) } else { none })
}

// Replays those actions a node at a time, which is how the search builds a plan.
pub spec fn state_after<State: Owned + Copy, Task: Owned + Copy, Action: Owned + Copy>(
  start: State,
  nodes: [Node<Task, Action>],
  apply: Apply<State, Action>,
) -> State? {
  claim identical(result, replay(start, to_do(nodes), apply))

  last = nodes.last() else return some(start)
  before = try state_after(start, nodes[..nodes.size - 1], apply)
  :action(action) = last.kind else return some(before)
  if apply(before, action) is :ok(after) { some(after) } else { none }
}

pub proof fn refusal_is_final<State: Owned + Copy, Task: Owned + Copy, Action: Owned + Copy>(
  start: State,
  nodes: [Node<Task, Action>],
  count: Int,
  apply: Apply<State, Action>,
) {
  require 0 <= count <= nodes.size
  claim if state_after(start, nodes[..count], apply) is none {
    state_after(start, nodes, apply) is none
  }

  if count < nodes.size {
    refusal_is_final(start, nodes[..nodes.size - 1], count, apply)
  }
}

proof fn split_at_cursor<Task: Owned + Copy, Action: Owned + Copy>(
  nodes: [Node<Task, Action>],
  cursor: Int,
) {
  require 0 <= cursor <= nodes.size, every at in 0..cursor { nodes[at].kind is not :action(_) }
  claim identical(to_do(nodes), to_do(nodes[cursor..]))
  claim if cursor < nodes.size and nodes[cursor].kind is :action(action) {
    identical(to_do(nodes), [action] + to_do(nodes[cursor + 1..]))
  }

  if cursor > 0 { split_at_cursor(nodes, cursor - 1) }
}
