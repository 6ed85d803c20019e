// Compares the planner with the textbook recursion, which copies everything and shares no code.

import htn { Trace }
import random
import ./failures { blamed, check_tally }
import ./problems { Problem }
import ./rulebook { Facts, facts, plan }

data Todo { id: Text, word: Text, depth: Size }
data Stuck { cause: Text, waiting: List<Todo> }
data OutOfSteps {}

type Model {
  rules: Text,
  budget: Size,
  steps: Size = 0,
  dead_ends: List<Stuck> = [],
  reached: Set<Text> = Set(),
}

// Returns the lines of the first plan's outline.
fn Model.solve(edit self, state: Facts, todo: [Todo]) -> List<Text>? {
  [first, ..] = todo else return some([])
  if @steps == @budget { fail OutOfSteps {} }
  @steps += 1
  @reached.add(first.id)
  indent = "  ".repeat(first.depth)

  if first.word[0] is not 'A'..='Z' {
    match rulebook.apply(state, first.word) {
      :ok(next) => return ["{indent}[ ] {first.word}"].list() + try @solve(next, todo[1..])
      :refused(reason) => @note("{first.word} was refused: {reason}", todo[1..])
    }

    return none
  }

  methods = rulebook.methods(@rules, state, first.word)
  if methods.is_empty() { @note("no method applies to {first.word}", todo[1..]) }
  for method in methods {
    items = List.filled_by(method.items.size, i => match method.items[i] {
      :task(word) | :action(word) => Todo { id: "{@steps}.{i}", word, depth: first.depth + 1 }
    })

    if @solve(state, items + todo[1..]) is some(lines) {
      return ["{indent}{first.word}: {method.name}"].list() + lines
    }
  }

  none
}

fn Model.note(edit self, cause: Str, waiting: [Todo]) { @dead_ends.push(Stuck { cause, waiting }) }

fn Model.check_trace(self, details: Trace<Text, Text>) {
  check_tally(details, @dead_ends.map(each => each.cause))

  never_passed = @dead_ends.filter(each => not each.waiting.any(todo => @reached.has(todo.id)))
  expect blamed(details) == Set.of(never_passed.map(each => each.cause))
}

fn check_against_model(problem: Problem, budget: Size) {
  var model = Model { rules: problem.rules, budget }
  tasks = problem.tasks.words().list()
  todo = List.filled_by(tasks.size, i => Todo { id: "0.{i}", word: tasks[i], depth: 0 })
  expected = {
    model.solve(facts(problem.state), todo).map(lines => lines.join("\n")) else "exhausted"
  } catch _ {
    "out of steps"
  }

  found = plan(problem.rules, problem.tasks, problem.state, budget) catch e {
    expect expected == if e is :exhausted(_) { "exhausted" } else { "out of steps" }
    expect e.details().steps == model.steps
    model.check_trace(e.details())
    return
  }

  expect found.outline() == expected and found.steps == model.steps
}

test "plans, steps and dead ends are those of the textbook recursion" (seed: u32) {
  var rng = random.new(seed)
  for _ in 0..20 {
    problem = problems.draw(edit rng, with_recursion: seed % 2 == 0)
    check_against_model(problem, rng.below(100))
  }
}

test "once a budget finds a plan, every larger one finds the same plan" (seed: u32) {
  var rng = random.new(seed)
  Problem { rules, tasks, state } = problems.draw(edit rng, with_recursion: true)
  for budget in 0..40 {
    found = plan(rules, tasks, state, budget) catch _ { continue }
    expect plan(rules, tasks, state, budget + 1) == found
    expect plan(rules, tasks, state, 1 << 56) == found
  }
}
