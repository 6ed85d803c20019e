// Reads a plan that's about to be changed: how far it has got, and how its nodes are nested.

import ./domain { Method }
import ./goals { end_of, has_task_under_way, next_action, unfinished }
import ./paths { Attempt, TaskPath }
import ./plans { Node, Plan }

// A node of a plan that's being repaired, or added to.
pub data OldNode<Task: Owned, Action: Owned> {
  node: Node<Task, Action>,
  within: TaskPath<Task>,
  // The position just after all that's under it.
  end: Size,
}

// `finished` counts the nodes of the finished tasks, and `is_under_way` is about the task after.
pub data Progress { finished: Size, is_under_way: Bool }

// A task is under way if it was when the plan was made, or if one of its actions has been done
// since.
pub fn progress<Task: Owned + Copy + Shown, Action: Owned + Copy + Shown>(
  current: Plan<Task, Action>,
) -> Progress {
  claim result.finished <= current.nodes.size
    and identical(current.nodes[result.finished..], unfinished(current.nodes, 0))
  claim result.is_under_way == has_task_under_way(current)

  finished = count_finished(current.nodes)
  is_under_way = (finished == 0 and plans.was_under_way(current))
    or current.nodes[finished..].any(node => node.kind is :done(_))

  Progress { finished, is_under_way }
}

// Returns how many nodes at the start of a plan belong to top-level tasks that are finished. While
// any action is left, a task that has none only counts once a later task has been started.
fn count_finished<Task: Owned + Copy, Action: Owned + Copy>(nodes: [Node<Task, Action>]) -> Size {
  claim result <= nodes.size and identical(nodes[result..], unfinished(nodes, 0))

  next = nodes.find_where(node => node.kind is :action(_)) else return nodes.size
  last_done = nodes[..next].find_last_where(node => node.kind is :done(_)) else return 0
  first = nodes[..=last_done].find_last_where(node => node.depth == 0)
    else panic("every action is in a task")
  end = subtree_ends(nodes)[first]
  proof skips_finished_tasks(nodes, 0, first, last_done)
  if next < end { first } else { end }
}

proof fn skips_finished_tasks<Task: Owned + Copy, Action: Owned + Copy>(
  nodes: [Node<Task, Action>],
  from: Int,
  task: Int,
  done: Int,
) {
  require 0 <= from <= task <= done < next_action(nodes)
  require nodes[task].depth == 0 and nodes[done].kind is :done(_)
  decreases task - from
  claim identical(unfinished(nodes, from), unfinished(nodes, task))

  if from < task { skips_finished_tasks(nodes, end_of(nodes, from), task, done) }
}

// Returns some whole top-level tasks as a search follows them.
pub fn note<Task: Owned + Copy, Action: Owned + Copy>(
  nodes: [Node<Task, Action>],
) -> List<OldNode<Task, Action>> {
  claim identical(nodes_of(result), nodes) and is_well_noted(result)

  ends = subtree_ends(nodes)
  var old_nodes = List<OldNode<Task, Action>>(), within = TaskPath<Task>()
  for at, node in nodes {
    invariant old_nodes.size == at and every i, each in old_nodes {
      identical(each.node, nodes[i])
        and each.within.size() == each.node.depth
        and each.end == ends[i]
    }

    while within.size() > node.depth { _ = within.pop() }
    if within.size() < node.depth { panic("every node is at the top, or directly under a task") }
    old_nodes.push(OldNode { node, within, end: ends[at] })
    if node.kind is :task(task, method) {
      within.push(Attempt { task, method }, id: :in_old_plan(at), waiting: nodes.size - ends[at])
    }
  }

  old_nodes
}

// Returns, for each node, the position just after all that's under it.
pub fn subtree_ends<Task: Owned + Copy, Action: Owned + Copy>(
  nodes: [Node<Task, Action>],
) -> List<Size> {
  claim result.size == nodes.size and every at, end in result { end == end_of(nodes, at) }

  var ends = List.filled(nodes.size, Size(0))
  for at in reverse 0..nodes.size {
    invariant ends.size == nodes.size and every i in at..nodes.size { ends[i] == end_of(nodes, i) }

    var end: Size = at + 1
    while end < nodes.size and nodes[end].depth > nodes[at].depth {
      invariant at < end <= end_of(nodes, at)

      end = ends[end]
    }

    ends[at] = end
  }

  ends
}

// Whether a kept method with no items holds, given what its task is offered. Any such method will
// do, since a name such as "already have 4" can change with the state.
pub fn has_empty_method<Task: Owned, Action: Owned>(methods: [Method<Task, Action>]) -> Bool {
  methods.any(each => each.items.is_empty())
}

pub spec fn nodes_of<Task: Owned + Copy, Action: Owned + Copy>(
  old_nodes: [OldNode<Task, Action>],
) -> [Node<Task, Action>] {
  old_nodes.map(each => each.node)
}

// Whether what's noted beside each old node is true of it.
pub spec fn is_well_noted<Task: Owned + Copy, Action: Owned + Copy>(
  old_nodes: [OldNode<Task, Action>],
) -> Bool {
  every at, each in old_nodes {
    each.within.size() == each.node.depth and each.end == end_of(nodes_of(old_nodes), at)
  }
}

// Whether some positions are in order, and no action that's still to do comes before any of them.
pub spec fn skip_no_action<Task: Owned, Action: Owned>(
  points: [Size],
  old_nodes: [OldNode<Task, Action>],
) -> Bool {
  every i, point in points {
    point < old_nodes.size
      and every at in 0..point { old_nodes[at].node.kind is not :action(_) }
      and every j in 0..i { points[j] <= point }
  }
}
