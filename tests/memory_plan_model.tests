// Checks planning with memory on random domains, against a plain recursion that keeps whole
// situations, and against planning without memory.

import htn { Item, Method, Node }
import random
import ./memory_oracle { Keying, causes, check_blockers, is_possible, key }
import ./problems { Problem }
import ./rulebook { Facts, facts, plan, plan_with_memory }
import ./worlds { blockers }

data Todo { item: Item<Text, Text>, depth: Size }
data OutOfSteps {}

type Model {
  rules: Text,
  keying: Keying,
  budget: Size,
  steps: Size = 0,
  is_searching: Map<(List<Text>, List<Item<Text, Text>>), Bool> = Map(),
  met: Map<Text, Int> = Map(),
}

fn Model.solve(edit self, state: Facts, todo: [Todo]) -> List<Node<Text, Text>>? {
  if todo.is_empty() { return some([]) }
  if @steps == @budget { fail OutOfSteps {} }
  @steps += 1
  situation = (key(@keying, @rules, state), todo.map(each => each.item))
  if @is_searching.get(situation) == true
      and todo.first_where(each => each.item is :task(_))?.item is some(:task(task)) {
    @met.increment("{task} is going in a circle")
  }

  if @is_searching.has(situation) { return none }
  @is_searching[situation] = true
  found = @take_up(state, todo[0], todo[1..])
  @is_searching[situation] = false
  found
}

fn Model.take_up(edit self, state: Facts, first: Todo, rest: [Todo]) -> List<Node<Text, Text>>? {
  depth = first.depth
  match first.item {
    :action(action) => match rulebook.apply(state, action) {
      :ok(next) =>
        return [Node<Text, Text> { depth, kind: :action(action) }].list() + try @solve(next, rest)
      :refused(reason) => @met.increment("{action} was refused: {reason}")
    }
    :task(task) => {
      methods = rulebook.methods(@rules, state, task)
      if methods.is_empty() { @met.increment("no method applies to {task}") }
      for method in methods {
        items = method.items.map(item => Todo { item, depth: depth + 1 })
        nodes = @solve(state, items + rest) else continue
        return [Node<Text, Text> { depth, kind: :task(task, method.name) }].list() + nodes
      }
    }
  }

  none
}

fn items_of(tasks: Str) -> List<Item<Text, Text>> { tasks.words().map(word => :task(word)) }

fn check_against_model(problem: Problem, keying: Keying, budget: Size) {
  Problem { rules, tasks, state } = problem
  var model = Model { rules, keying, budget }, is_out_of_steps = false
  todo = items_of(tasks).map(item => Todo { item, depth: 0 })
  expected = model.solve(facts(state), todo) catch _ {
    is_out_of_steps = true
    none
  }

  found = plan_with_memory(rules, tasks, state, budget, now => key(keying, rules, now)) catch e {
    expect expected is none and is_out_of_steps == (e is :out_of_steps(_))
    expect e.details().steps == model.steps
    var reported = Map<Text, Int>()
    for each in e.details().blockers + e.details().avoided {
      if each.cause is :stopped_before(_) { continue }
      reported.get_or_insert("{each.cause}", 0) += each.times
    }

    expect reported == model.met
    return
  }

  expect expected == found.nodes and found.steps == model.steps
}

test "with any key, plans, steps and dead ends are those of a plain recursion" (seed: u32) {
  var rng = random.new(seed)
  for round in 0..12 {
    problem = problems.draw(edit rng, with_recursion: round % 4 != 0)
    check_against_model(problem, Keying.all[round % 3], rng.below(100))
    check_against_model(problems.draw_tangle(edit rng, true), Keying.all[round % 3], 100)
  }
}

fn check_against_no_memory(problem: Problem, keying: Keying) {
  Problem { rules, tasks, state } = problem
  plain = plan(rules, tasks, state, 150) catch plain_failure {
    _ = plan_with_memory(rules, tasks, state, 150, now => key(keying, rules, now)) catch e {
      if e is :exhausted(details) {
        check_blockers(details)
        expect not is_possible(rules, facts(state), items_of(tasks))
        expect causes(details).has_all(causes(plain_failure.details()))
      }

      :exhausted(without) = plain_failure else return
      expect e is :exhausted(_) and e.details().steps <= without.steps
      expect causes(e.details()) == causes(without)
      expect blockers(e.details()).all(cause => blockers(without).has(cause))
      return
    }

    expect plain_failure is :out_of_steps(_)
    return
  }

  found = plan_with_memory(rules, tasks, state, plain.steps, now => key(keying, rules, now))
  expect found.nodes == plain.nodes
}

test "with a faithful key, memory loses no plan, step or cause, and is exhausted only rightly" (
  seed: u32,
) {
  var rng = random.new(seed)
  for round in 0..10 {
    problem = problems.draw(edit rng, with_recursion: round % 3 != 0)
    check_against_no_memory(problem, Keying.all[round % 2])
    tangle = problems.draw_tangle(edit rng, with_circles: round % 3 != 0)
    check_against_no_memory(problems.as_one_job(tangle), Keying.all[round % 2])
  }
}
