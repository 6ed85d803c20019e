// Checks repair with memory on random domains, against repair without it, which has its own model.
// Where that never ends, an oracle says whether the rest could have been planned afresh.

import htn { Plan }
import random
import ./memory_oracle { Outcome, check_against_no_memory, check_blockers, is_possible }
import ./outlines { Line, end_of, first_refused, item_of, to_do, top_level, unfinished }
import ./problems { Problem }
import ./rulebook { Keying, facts, plan_with_memory, repair }

const budget = 300

fn outcome(
  rules: Str,
  take current: Plan<Text, Text>,
  state: Str,
  keying: Keying?,
  limit: Size = budget,
) -> Outcome {
  before = current
  _ = repair(rules, edit current, state, limit, keying) catch why {
    expect current == before
    return :failed(why)
  }

  :found(current)
}

// Whether the rest of a plan can be planned afresh, from the next action or an unfinished task
// before it.
fn can_be_finished(rules: Str, lines: [Line], state: Str) -> Bool {
  next = lines.find_where(line => line.kind is :action(_)) else panic("nothing is broken")
  is_under_way = lines.any(line => line.kind is :done(_))
  for point in 0..(if is_under_way { next + 1 } else { 1 }) {
    is_started = lines[point..].any(line => line.kind is :done(_))
    if is_started and to_do(lines[point..end_of(lines, point)]).is_empty() { continue }

    var rest = List<Line>(), at = point
    while at < lines.size {
      rest.push(lines[at])
      at = end_of(lines, at)
    }

    if is_possible(rules, facts(state), rest.map(item_of)) { return true }
  }

  false
}

// Returns the repaired plan, if there is one.
fn check_repair(
  rules: Str,
  current: Plan<Text, Text>,
  state: Str,
  keying: Keying,
) -> Plan<Text, Text>? {
  remembered = outcome(rules, current, state, keying)
  if first_refused(current.nodes, state) is none {
    expect remembered is :found(same) and same == current
    return none
  }

  if keying != :only_x {
    check_against_no_memory(remembered, outcome(rules, current, state, none))
    if remembered is :failed(:exhausted(details)) {
      check_blockers(details)
      expect not can_be_finished(rules, unfinished(current.nodes), state)
    }
  }

  :found(repaired) = remembered else return none
  expect first_refused(repaired.nodes, state) is none
  expect top_level(repaired.nodes) == top_level(unfinished(current.nodes))
  expect outcome(rules, current, state, keying, repaired.steps) is :found(again)
    and again == repaired
  repaired
}

test "memory changes no repair, costs no step, loses no cause, and is exhausted only rightly" (
  seed: u32,
) {
  var rng = random.new(seed)
  for round in 0..12 {
    drawn = if round % 2 == 0 {
      problems.draw(edit rng, with_recursion: seed % 2 == 0)
    } else {
      problems.draw_tangle(edit rng, with_circles: seed % 2 == 0)
    }

    Problem { rules, tasks, state } = if round < 4 { problems.as_one_job(drawn) } else { drawn }

    var current = plan_with_memory(rules, tasks, state, 100) catch _ { continue }
    for _ in 0..6 {
      if current.next() is not none and rng.below(3) == 0 { current.mark_done() }
      surprise = problems.draw_state(edit rng)
      current = check_repair(rules, current, surprise, Keying.all[round % 3]) else continue
    }
  }
}
