// Compares the planner with the textbook recursion, which copies everything and shares no code.

import random
import ./problems { Problem }
import ./rulebook { Facts, facts, plan }

data Todo { word: Text, depth: Size }
data OutOfSteps {}

type Model { rules: Text, budget: Size, steps: Size = 0, dead_ends: Map<Text, Int> = Map() }

// Returns the lines of the first plan's outline.
fn Model.solve(edit self, state: Facts, todo: [Todo]) -> List<Text>? {
  [first, ..] = todo else return some([])
  if @steps == @budget { fail OutOfSteps {} }
  @steps += 1
  indent = "  ".repeat(first.depth)

  if first.word[0] is not 'A'..='Z' {
    match rulebook.apply(state, first.word) {
      :ok(next) => return ["{indent}[ ] {first.word}"].list() + try @solve(next, todo[1..])
      :refused(reason) => @dead_ends.increment("{first.word} was refused: {reason}")
    }

    return none
  }

  methods = rulebook.methods(@rules, first.word)
  if methods.is_empty() { @dead_ends.increment("no method applies to {first.word}") }
  for method in methods {
    items = method.items.map(item => match item {
      :task(word) | :action(word) => Todo { word, depth: first.depth + 1 }
    })

    if @solve(state, items + todo[1..]) is some(lines) {
      return ["{indent}{first.word}: {method.name}"].list() + lines
    }
  }

  none
}

fn check_against_model(problem: Problem, budget: Size) {
  var model = Model { rules: problem.rules, budget }
  todo = problem.tasks.words().map(word => Todo { word, depth: 0 })
  expected = {
    model.solve(facts(problem.state), todo).map(lines => lines.join("\n")) else "exhausted"
  } catch _ {
    "out of steps"
  }

  found = plan(problem.rules, problem.tasks, problem.state, budget) catch e {
    expect expected == if e is :exhausted(_) { "exhausted" } else { "out of steps" }
    expect e.details().steps == model.steps

    var reported = Map<Text, Int>()
    for dead_end in e.details().blockers {
      if dead_end.cause is :stopped_before(_) { continue }
      reported.get_or_insert("{dead_end.cause}", 0) += dead_end.times
    }

    expect reported == model.dead_ends
    return
  }

  expect found.outline() == expected and found.steps == model.steps
}

test "plans, steps and dead ends are those of the textbook recursion" (seed: u32) {
  var rng = random.new(seed)
  for _ in 0..20 {
    problem = problems.draw(edit rng, with_recursion: seed % 2 == 0)
    check_against_model(problem, rng.below(100))
  }
}

test "once a budget finds a plan, every larger one finds the same plan" (seed: u32) {
  var rng = random.new(seed)
  Problem { rules, tasks, state } = problems.draw(edit rng, with_recursion: true)
  for budget in 0..40 {
    found = plan(rules, tasks, state, budget) catch _ { continue }
    expect plan(rules, tasks, state, budget + 1) == found
    expect plan(rules, tasks, state, 1 << 56) == found
  }
}
