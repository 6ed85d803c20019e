// Checks repair's rules on random domains, through runs of progress and surprises. Fresh planning,
// which has its own model, says what a repair could have done.

import htn { Item, Method, Node, Plan }
import random
import ./problems { Problem }
import ./rulebook { facts, plan, repair }

type Line = Node<Text, Text>

fn end_of(lines: [Line], at: Size) -> Size {
  after = lines[at + 1..]
  at + 1 + (after.find_where(line => line.depth <= lines[at].depth) else after.size)
}

fn word(line: Line) -> Text {
  match line.kind {
    :task(name, _) | :action(name) | :done(name) => name
  }
}

fn to_do(lines: [Line]) -> Text {
  lines.filter(line => line.kind is :action(_)).map(word).join(" ")
}

fn top_level(lines: [Line]) -> Text { lines.filter(line => line.depth == 0).map(word).join(" ") }

fn first_refused(lines: [Line], start: Str) -> Size? {
  var state = facts(start)
  for at, line in lines {
    :action(action) = line.kind else continue
    :ok(next) = rulebook.apply(state, action) else return at
    state = next
  }

  none
}

fn unfinished(lines: [Line]) -> [Line] {
  end = end_of(lines, 0)
  is_finished = to_do(lines[..end]).is_empty() and lines.any(line => line.kind is :done(_))
  if is_finished { unfinished(lines[end..]) } else { lines }
}

fn follows_the_methods(rules: Str, lines: [Line]) -> Bool {
  for at, line in lines {
    :task(task, name) = line.kind else continue
    children = lines[at..end_of(lines, at)].filter(each => each.depth == line.depth + 1)
    items: List<Item<Text, Text>> = children.map(child => {
      if child.kind is :task(_, _) { :task(word(child)) } else { :action(word(child)) }
    })

    if not rulebook.methods(rules, task).has(Method { name, items }) { return false }
  }

  true
}

// Returns the actions of the first plan for some tasks and actions, if there's a plan.
fn first_plan(rules: Str, items: Str, state: Str) -> Text? {
  found = plan("{rules}Z/m: {items}", "Z", state, 1 << 56) catch :exhausted(_) { return none }
  rulebook.actions(found)
}

// `after` is none if the repair was exhausted.
fn check_widening(rules: Str, state: Str, before: [Line], after: List<Line>?) {
  broken = first_refused(before, state) else panic("nothing is broken")
  var is_smallest = true
  for at in reverse 0..broken {
    end = end_of(before, at)
    if end <= broken { continue }
    up_to_task = "{to_do(before[..at])} {word(before[at])}"
    whole = first_plan(rules, "{up_to_task} {to_do(before[end..])}", state)
    alone = first_plan(rules, up_to_task, state) else continue

    // If replanning this task is enough, nothing before it changes.
    if whole is not none {
      expect after is some(lines) and lines.first_items(at) == before[..at]
    }

    // If it's the smallest that can be replanned, and that spoils nothing, it's the only change.
    if is_smallest
        and first_plan(rules, "{alone} {to_do(before[end..])}", state) is some(expected) {
      expect after is some(lines)
        and to_do(lines) == expected
        and lines.last_items(before.size - end) == before[end..]
    }

    is_smallest = false
  }

  if first_plan(rules, top_level(before), state) is not none { expect after is not none }
}

fn check_repair(rules: Str, edit current: Plan<Text, Text>, state: Str, with_recursion: Bool) {
  before = current
  budget = if with_recursion { 100 } else { 1 << 56 }
  outcome = repair(rules, edit current, state, budget) catch e {
    expect current == before and first_refused(before.nodes, state) is not none
    expect not e.details().blockers.is_empty()
    if e is :out_of_steps(details) { expect details.steps == budget }
    if not with_recursion { check_widening(rules, state, unfinished(before.nodes), none) }
    return
  }

  expect (outcome == :unchanged) == (first_refused(before.nodes, state) is none)
  if outcome == :unchanged {
    expect current == before
    return
  }

  old_lines = unfinished(before.nodes)
  expect first_refused(current.nodes, state) is none
  expect follows_the_methods(rules, current.nodes)
  expect top_level(current.nodes) == top_level(old_lines)
  if current.nodes.find_last_where(line => line.kind is :done(_)) is some(last) {
    expect current.nodes[..last + 1] == old_lines[..last + 1]
  }

  if not with_recursion { check_widening(rules, state, old_lines, current.nodes) }

  for other in [0, current.steps - 1, current.steps, current.steps + 1, 1 << 56] {
    var again = copy before
    if other < current.steps {
      expect repair(rules, edit again, state, other) fails :out_of_steps(_)
    } else {
      expect repair(rules, edit again, state, other) == :repaired and again == current
    }
  }
}

test "every repair replays, follows the methods, and widens only when it has to" (seed: u32) {
  var rng = random.new(seed)
  with_recursion = seed % 3 == 0
  for _ in 0..5 {
    Problem { rules, tasks, state } = problems.draw(edit rng, with_recursion)
    var current = plan(rules, tasks, state, 100) catch _ { continue }
    for _ in 0..8 {
      if current.next() is not none and rng.below(3) == 0 { current.mark_done() }
      check_repair(rules, edit current, problems.draw_state(edit rng), with_recursion)
    }
  }
}
