import htn { NoPlan, Plan }
import random
import ./failures { blockers, exhausted }
import ./memory_oracle { Outcome, check_against_no_memory, check_blockers, is_possible }
import ./outlines { Line, end_of, first_refused, is_empty_task, item_of, unfinished, word }
import ./problems { Problem }
import ./rulebook { Keying, actions, add_task, facts, plan, plan_with_memory }
import ./worlds { Errand, Ring, Site, move, routes, services, transfer, transfers }

test "a task that goes in circles can be added only with memory" {
  var current = htn.plan(Ring {}, [Errand.go_home], routes, move, 100)
  before = current
  expect htn.add_task(Ring {}, edit current, :go, routes, move, 100) fails :out_of_steps(_)
  expect current == before
  htn.add_task_with_memory(Ring {}, edit current, :go, routes, move, now => now, 100)
  expect current.remaining() == [1, 2, 3, 0]
}

test "the later tasks are followed only once from each state" {
  var current = htn.plan(Site {}, services(30), transfers, transfer, 100)
  site = Site { stuck: 30 }
  details = exhausted(
    () => htn.add_task_with_memory(site, edit current, 31, transfers, transfer, now => now, 100)
  )

  // The new task, its two actions, the later nodes, and coming back to them.
  expect details.steps == 1 + 2 + 60 + 1 and blockers(details) == ["live(30) was refused: stuck"]
}

test "having followed a later task through a situation isn't having searched it" {
  // Either way, Cloud comes to "step Dry Laundry" with no sun. Only the second may choose for Dry.
  rules = """
    Laundry/done if dry:
    Laundry/more: step Dry Laundry
    Dry/outside: ?sun +dry
    Dry/wait: +sun
    Cloud/pass: -sun
    Cloud/linger: -sun step Dry
    """

  var current = plan(rules, "Laundry", "sun")
  add_task(rules, edit current, "Cloud", "sun", keying: :whole)
  expect actions(current) == "-sun step +sun step ?sun +dry"
}

const budget = 300

data Addition { rules: Text, current: Plan<Text, Text>, task: Text, state: Text }

fn Addition.outcome(self, keying: Keying?, limit: Size = budget) -> Outcome {
  var changed = copy @current
  add_task(@rules, edit changed, @task, @state, limit, keying) catch why {
    expect changed == @current
    return :failed(why)
  }

  :found(changed)
}

// The unfinished lines, and where the new task goes among them. No plan here has been repaired.
fn Addition.split(self) -> (List<Line>, Size) {
  lines = unfinished(@current.nodes)
  (lines, if lines.any(line => line.kind is :done(_)) { end_of(lines, 0) } else { 0 })
}

// Whether the new task has a way that lets the actions replay, and each later method with no items
// hold.
fn Addition.is_possible(self) -> Bool {
  (lines, slot) = @split()
  var items = lines[..slot].filter(line => line.kind is :action(_)).map(item_of)
  items.push(:task(@task))
  for at in slot..lines.size {
    if lines[at].kind is :action(action) { items.push(:action(action)) }
    if is_empty_task(lines, at) { items.push(:task("Idle_{word(lines[at])}")) }
  }

  is_possible(rulebook.with_idle_tasks(@rules), facts(@state), items)
}

// Returns the new plan, if there is one.
fn Addition.check(self, keying: Keying) -> Plan<Text, Text>? {
  remembered = @outcome(keying)
  if keying != :only_x {
    plain = @outcome(none)
    check_against_no_memory(remembered, plain)
    if remembered is :failed(:exhausted(details)) {
      check_blockers(details)
      expect not @is_possible()
      if plain is :failed(:exhausted(expected)) {
        expect Set.of(blockers(expected)).has_all(Set.of(blockers(details)))
      }
    }
  }

  if remembered is :failed(why) { @check_names_the_new_task(why) }
  :found(added) = remembered else return none
  (lines, slot) = @split()
  expect first_refused(added.nodes, @state) is none and word(added.nodes[slot]) == @task
  expect added.nodes[..slot] + added.nodes[end_of(added.nodes, slot)..] == lines
  expect @outcome(keying, added.steps) is :found(again) and again == added
  added
}

// Unless the task that's under way is refused, each dead end is in the new task, or else names it.
fn Addition.check_names_the_new_task(self, why: NoPlan<Text, Text>) {
  (lines, slot) = @split()
  if first_refused(lines[..slot], @state) is not none { return }
  for each in why.details().blockers + why.details().avoided {
    if each.after_adding is some(way) {
      expect way.task == @task and why.explain(limit: budget).contains("\n    after adding {way}")
    } else if each.path().first() is some(outermost) {
      expect outermost.task == @task
    } else {
      expect each.cause == :no_method(@task)
    }
  }
}

test "memory changes no addition, costs no step, loses no cause, and is exhausted only rightly" (
  seed: u32,
) {
  var rng = random.new(seed)
  for round in 0..9 {
    Problem { rules, tasks, state } = if round % 2 == 0 {
      problems.draw_tangle(edit rng, with_circles: seed % 3 > 0)
    } else {
      problems.draw(edit rng, with_recursion: seed % 3 > 0)
    }

    var current = plan_with_memory(rules, tasks, state, 100) catch _ { continue }
    for _ in 0..5 {
      if current.next() is not none and rng.below(3) == 0 { current.mark_done() }
      now = if rng.below(2) == 0 { problems.draw_state(edit rng) } else { state }
      addition = Addition { rules, current, task: problems.draw_task(edit rng), state: now }
      current = addition.check(Keying.all[round % 3]) else continue
    }
  }
}

fn plan_alone(rules: Str, task: Str, state: Str, keying: Keying?, limit: Size) -> Outcome {
  :found(plan(rules, task, state, limit, keying) catch why { return :failed(why) })
}

test "adding to a plan with no action left is planning that task alone" (seed: u32) {
  var rng = random.new(seed)
  for round in 0..8 {
    Problem { rules, tasks, state } = if seed % 2 == 0 {
      problems.draw_tangle(edit rng, with_circles: true)
    } else {
      problems.draw(edit rng, with_recursion: true)
    }

    keying = Keying.all.get(round % 4)
    var current = plan_with_memory(rules, tasks, state, 100) catch _ { continue }
    for _ in 0..4 {
      // A repair can leave a task that's under way with nothing to do.
      if current.next() is not none { current.mark_done() }
      _ = rulebook.repair(rules, edit current, problems.draw_state(edit rng), 100) catch _ {}
      while current.next() is not none { current.mark_done() }

      task = problems.draw_task(edit rng)
      now = problems.draw_state(edit rng)
      limit = rng.below(50)
      added = Addition { rules, current, task, state: now }.outcome(keying, limit)
      match plan_alone(rules, task, now, keying, limit) {
        :found(alone) => {
          expect added is :found(same) and same == alone
          current = alone
        }
        :failed(why) => {
          expect added is :failed(same) and same.explain(limit: 100) == why.explain(limit: 100)
        }
      }
    }
  }
}
