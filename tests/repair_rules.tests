// Checks repair's rules on random domains, through runs of progress and surprises. Fresh planning,
// which has its own model, says what a repair could have done.

import htn { Item, Method, Plan }
import random
import ./outlines {
  Line, children, end_of, first_refused, is_empty_task, item_of, state_after, to_do, top_level,
  unfinished, word,
}
import ./problems { Problem }
import ./rulebook { Facts, facts, plan, repair }

// Whether a task and all those under it use methods that are offered when their turn comes.
fn is_fresh(rules: Str, start: Str, lines: [Line], task: Size) -> Bool {
  for at in task..end_of(lines, task) {
    if lines[at].kind is :done(_) { return false }
    :task(name, method) = lines[at].kind else continue
    items = children(lines, at).map(child => item_of(lines[child]))
    state = state_after(lines[..at], start) else return false
    if not rulebook.methods(rules, state, name).has(Method { name: method, items }) { return false }
  }

  true
}

// Whether each line under a new parent is the old parent's, or else its task planned afresh.
fn is_kept_or_fresh(
  rules: Str,
  start: Str,
  before: [Line],
  after: [Line],
  old_parent: Size? = none,
  new_parent: Size? = none,
) -> Bool {
  old_children = children(before, old_parent)
  new_children = children(after, new_parent)
  if old_children.size != new_children.size { return false }
  for index, at in new_children {
    was = old_children[index]
    is_kept = after[at] == before[was] and is_kept_or_fresh(rules, start, before, after, was, at)
    is_replanned = word(after[at]) == word(before[was]) and is_fresh(rules, start, after, at)
    if not is_kept and not is_replanned { return false }
  }

  true
}

// Whether each task with no items, from the first change on, needs nothing when its turn comes.
fn skips_no_work(rules: Str, start: Str, before: [Line], after: [Line]) -> Bool {
  var has_changed = false
  for at, line in after {
    has_changed = has_changed or before.get(at) != line
    if has_changed and is_empty_task(after, at) {
      state = state_after(after[..at], start) else return false
      if not rulebook.needs_nothing(rules, state, word(line)) { return false }
    }
  }

  true
}

// Returns the actions of the first plan for some tasks and actions, if there's a plan.
fn first_plan(rules: Str, items: Str, state: Str) -> Text? {
  all_rules = "{rulebook.with_idle_tasks(rules)}Z/m: {items}"
  found = plan(all_rules, "Z", state, 1 << 56) catch :exhausted(_) { return none }
  rulebook.actions(found)
}

// The items that have to work if the lines from `start` on are to be kept after a change.
fn needs(lines: [Line], start: Size) -> Text {
  var items = ""
  for at in start..lines.size {
    if lines[at].kind is :action(action) { items.add(" {action}") }
    if is_empty_task(lines, at) { items.add(" Idle_{word(lines[at])}") }
  }

  items
}

// `after` is none if the repair was exhausted.
fn check_widening(rules: Str, state: Str, before: [Line], after: List<Line>?) {
  broken = first_refused(before, state) else panic("nothing is broken")
  var is_smallest = true
  for at in reverse 0..broken {
    end = end_of(before, at)
    if end <= broken { continue }
    up_to_task = "{to_do(before[..at])} {word(before[at])}"
    whole = first_plan(rules, "{up_to_task} {needs(before, end)}", state)
    alone = first_plan(rules, up_to_task, state) else continue

    // If replanning this task is enough, nothing before it changes.
    if whole is not none {
      expect after is some(lines) and lines.first_items(at) == before[..at]
    }

    // If it's the smallest that can be replanned, and that spoils nothing, it's the only change.
    if is_smallest and first_plan(rules, "{alone} {needs(before, end)}", state) is some(expected) {
      expect after is some(lines)
        and to_do(lines) == expected
        and lines.last_items(before.size - end) == before[end..]
    }

    is_smallest = false
  }

  if first_plan(rules, top_level(before), state) is not none { expect after is not none }
}

// Every state that doing an item can lead to, by any of the methods that are offered.
fn outcomes(rules: Str, state: Facts, item: Item<Text, Text>) -> List<Facts> {
  match item {
    :action(action) => if rulebook.apply(state, action) is :ok(next) { [next] } else { [] }
    :task(task) => {
      var found = List<Facts>()
      for method in rulebook.methods(rules, state, task) {
        var states: List<Facts> = [state]
        for each in method.items { states = states.flat_map(now => outcomes(rules, now, each)) }
        for each in states { found.push_unique(each) }
      }

      found
    }
  }
}

// The same for the lines under `parent`, in a plan that may be partly done. A task that has been
// started can go on with its method, and one that isn't finished can be planned afresh.
fn endings(rules: Str, start: Facts, lines: [Line], parent: Size? = none) -> List<Facts> {
  var states: List<Facts> = [start]
  for at in children(lines, parent) {
    is_started = lines[at..].any(line => line.kind is :done(_))
    is_finished = is_started and to_do(lines[at..end_of(lines, at)]).is_empty()
    var next = List<Facts>()
    for state in states {
      if is_started { next.append(endings(rules, state, lines, at)) }
      if not is_finished { next.append(outcomes(rules, state, item_of(lines[at]))) }
    }

    states = []
    for state in next { states.push_unique(state) }
  }

  states
}

fn check_repair(rules: Str, edit current: Plan<Text, Text>, state: Str, with_recursion: Bool) {
  before = current
  budget = if with_recursion { 100 } else { 1 << 56 }
  outcome = repair(rules, edit current, state, budget) catch e {
    expect current == before and first_refused(before.nodes, state) is not none
    expect not e.details().blockers.is_empty()
    if e is :out_of_steps(details) { expect details.steps == budget }
    if not with_recursion {
      check_widening(rules, state, unfinished(before.nodes), none)
      expect endings(rules, facts(state), unfinished(before.nodes)).is_empty()
    }

    return
  }

  expect (outcome == :unchanged) == (first_refused(before.nodes, state) is none)
  if outcome == :unchanged {
    expect current == before
    return
  }

  old_lines = unfinished(before.nodes)
  expect first_refused(current.nodes, state) is none
  expect is_kept_or_fresh(rules, state, old_lines, current.nodes)
  expect skips_no_work(rules, state, old_lines, current.nodes)
  expect top_level(current.nodes) == top_level(old_lines)
  if current.nodes.find_last_where(line => line.kind is :done(_)) is some(last) {
    expect current.nodes[..last + 1] == old_lines[..last + 1]
  }

  if not with_recursion { check_widening(rules, state, old_lines, current.nodes) }

  for other in [0, current.steps - 1, current.steps, current.steps + 1, 1 << 56] {
    var again = copy before
    if other < current.steps {
      expect repair(rules, edit again, state, other) fails :out_of_steps(_)
    } else {
      expect repair(rules, edit again, state, other) == :repaired and again == current
    }
  }
}

test "every repair replays, follows the methods, and widens only when it has to" (seed: u32) {
  var rng = random.new(seed)
  with_recursion = seed % 3 == 0
  for _ in 0..5 {
    Problem { rules, tasks, state } = problems.draw(edit rng, with_recursion)
    var current = plan(rules, tasks, state, 100) catch _ { continue }
    for _ in 0..8 {
      if current.next() is not none and rng.below(3) == 0 { current.mark_done() }
      check_repair(rules, edit current, problems.draw_state(edit rng), with_recursion)
    }
  }
}

test "the same rules hold inside tasks that can't be started over" (seed: u32) {
  var rng = random.new(seed)
  for _ in 0..5 {
    problem = problems.draw(edit rng, with_recursion: false)

    // When Check can't be done, any search has to try every one of these.
    if problems.count_decompositions(problem.rules, problem.tasks) > 1000.0 { continue }
    Problem { rules, tasks, state } = problems.as_one_job(problem)
    var current = plan(rules, tasks, state, 100) catch _ { continue }
    for _ in 0..4 {
      if current.next() is not none { current.mark_done() }
      var attempt = copy current
      check_repair(rules, edit attempt, problems.draw_state(edit rng), with_recursion: false)
      check_repair(rules, edit current, "ok {problems.draw_state(edit rng)}", with_recursion: false)
    }
  }
}
