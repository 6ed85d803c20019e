// A plan, with the decomposition that led to it.

// A line of a plan's outline. The nodes under a task come straight after it, and are deeper. A flat
// list is used because a recursive method can nest too deeply for a recursive walk.
pub data Node<Task: Owned, Action: Owned> { depth: Size, kind: NodeKind<Task, Action> }

// A task comes with the name of the method that was chosen for it.
pub type NodeKind<Task: Owned, Action: Owned> = task(Task, Text) | action(Action)

pub type Plan<Task: Owned + Copy + Shown, Action: Owned + Copy + Shown> {
  pub readonly nodes: List<Node<Task, Action>>,
  // How many steps it took to find this plan.
  pub readonly steps: Size,
}

Plan is Equal

// This isn't a method, so that the package's users can't make up a plan.
pub fn of<Task: Owned + Copy + Shown, Action: Owned + Copy + Shown>(
  take nodes: List<Node<Task, Action>>,
  steps: Size,
) -> Plan<Task, Action> {
  Plan { nodes, steps }
}

// Returns the actions that are still to do, in order.
pub fn Plan.remaining(self) -> List<Action> {
  @nodes.filter_map(node => if node.kind is :action(action) { some(action) } else { none })
}

// Returns the decomposition as indented lines.
pub fn Plan.outline(self) -> Text {
  lines = @nodes.map(node => {
    label = match node.kind {
      :task(task, method) => "{task}: {method}"
      :action(action) => "[ ] {action}"
    }

    "  ".repeat(node.depth) + label
  })

  lines.join("\n")
}
