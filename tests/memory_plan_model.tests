// Checks planning with memory on random domains, against a plain recursion that keeps whole
// situations, and against planning without memory.

import htn { Item, Method, Node, Trace }
import random
import ./failures { blamed, blockers, check_tally }
import ./memory_oracle { causes, check_blockers, is_possible }
import ./problems { Problem }
import ./rulebook { Facts, Keying, facts, key, plan }

data Todo { id: Text, item: Item<Text, Text>, within: List<Outer> = [] }

// A task around an item, and the step that took it up.
data Outer { id: Text, task: Text, step: Size }

// `todo` starts with the item that was stuck. A circle has the step that it came back to.
data Stuck { cause: Text, todo: List<Todo>, back_to: Size? = none }
data OutOfSteps {}

type Model {
  rules: Text,
  keying: Keying,
  budget: Size,
  steps: Size = 0,
  // The step at which each situation was met, or none once it has failed.
  searching_since: Map<(List<Text>, List<Item<Text, Text>>), Size?> = Map(),
  dead_ends: List<Stuck> = [],
  reached: Set<Text> = Set(),
  was_spared_a_search: Bool = false,
}

fn Model.solve(edit self, state: Facts, todo: [Todo]) -> List<Node<Text, Text>>? {
  if todo.is_empty() { return some([]) }
  if @steps == @budget { fail OutOfSteps {} }
  @steps += 1
  @reached.add(todo[0].id)
  situation = (key(@keying, @rules, state), todo.map(each => each.item))
  if @searching_since.has(situation) {
    if @searching_since[situation] is some(back_to)
        and todo.first_where(each => each.item is :task(_))?.item is some(:task(task)) {
      @dead_ends.push(Stuck { cause: "{task} is going in a circle", todo, back_to })
    } else {
      @was_spared_a_search = true
    }

    return none
  }

  @searching_since[situation] = some(@steps)
  found = @take_up(state, todo)
  @searching_since[situation] = none
  found
}

fn Model.take_up(edit self, state: Facts, todo: [Todo]) -> List<Node<Text, Text>>? {
  depth = todo[0].within.size
  match todo[0].item {
    :action(action) => match rulebook.apply(state, action) {
      :ok(next) => return [Node<Text, Text> { depth, kind: :action(action) }].list()
        + try @solve(next, todo[1..])
      :refused(reason) => @dead_ends.push(Stuck { cause: "{action} was refused: {reason}", todo })
    }
    :task(task) => {
      methods = rulebook.methods(@rules, state, task)
      if methods.is_empty() {
        @dead_ends.push(Stuck { cause: "no method applies to {task}", todo })
      }

      within = todo[0].within + [Outer { id: todo[0].id, task, step: @steps }]
      for method in methods {
        items = List.filled_by(method.items.size, i => Todo {
          id: "{@steps}.{i}",
          item: method.items[i],
          within,
        })

        nodes = @solve(state, items + todo[1..]) else continue
        return [Node<Text, Text> { depth, kind: :task(task, method.name) }].list() + nodes
      }
    }
  }

  none
}

// The causes of the dead ends that were never passed, and of those inside a task that's going
// round.
fn Model.blockers(self) -> Set<Text> {
  never_passed = @dead_ends.filter(each => not each.todo[1..].any(todo => @reached.has(todo.id)))
  var around = Set<Text>(), on_the_way_round = Set<Text>()
  for circle in never_passed {
    back_to = circle.back_to else continue
    for outer in circle.todo[0].within {
      around.add(outer.id)
      if outer.step >= back_to { on_the_way_round.add(outer.task) }
    }
  }

  inside = @dead_ends.filter(each => {
    each.todo[0].within.any(outer => around.has(outer.id) and on_the_way_round.has(outer.task))
  })

  Set.of((never_passed + inside).map(each => each.cause))
}

fn Model.check_trace(self, details: Trace<Text, Text>) {
  check_tally(details, @dead_ends.map(each => each.cause))

  // This doesn't model how far a search that was spared would have got.
  if not @was_spared_a_search { expect blamed(details) == @blockers() }
}

fn items_of(tasks: Str) -> List<Item<Text, Text>> { tasks.words().map(word => :task(word)) }

fn check_against_model(problem: Problem, keying: Keying, budget: Size) {
  Problem { rules, tasks, state } = problem
  var model = Model { rules, keying, budget }, is_out_of_steps = false
  items = items_of(tasks)
  todo = List.filled_by(items.size, i => Todo { id: "0.{i}", item: items[i] })
  expected = model.solve(facts(state), todo) catch _ {
    is_out_of_steps = true
    none
  }

  found = plan(rules, tasks, state, budget, keying) catch e {
    expect expected is none and is_out_of_steps == (e is :out_of_steps(_))
    expect e.details().steps == model.steps
    model.check_trace(e.details())
    return
  }

  expect expected == found.nodes and found.steps == model.steps
}

test "with any key, plans, steps and dead ends are those of a plain recursion" (seed: u32) {
  var rng = random.new(seed)
  for round in 0..12 {
    problem = problems.draw(edit rng, with_recursion: round % 4 != 0)
    check_against_model(problem, Keying.all[round % 3], rng.below(100))
    check_against_model(problems.draw_tangle(edit rng, true), Keying.all[round % 3], 100)
  }
}

fn check_against_no_memory(problem: Problem, keying: Keying) {
  Problem { rules, tasks, state } = problem
  plain = plan(rules, tasks, state, 150) catch plain_failure {
    _ = plan(rules, tasks, state, 150, keying) catch e {
      if e is :exhausted(details) {
        check_blockers(details)
        expect not is_possible(rules, facts(state), items_of(tasks))
        expect causes(details).has_all(causes(plain_failure.details()))
      }

      :exhausted(without) = plain_failure else return
      expect e is :exhausted(_) and e.details().steps <= without.steps
      expect causes(e.details()) == causes(without)
      expect blockers(e.details()).all(cause => blockers(without).has(cause))
      return
    }

    expect plain_failure is :out_of_steps(_)
    return
  }

  found = plan(rules, tasks, state, plain.steps, keying)
  expect found.nodes == plain.nodes
}

test "with a faithful key, memory loses no plan, step or cause, and is exhausted only rightly" (
  seed: u32,
) {
  var rng = random.new(seed)
  for round in 0..10 {
    problem = problems.draw(edit rng, with_recursion: round % 3 != 0)
    check_against_no_memory(problem, Keying.all[round % 2])
    tangle = problems.draw_tangle(edit rng, with_circles: round % 3 != 0)
    check_against_no_memory(problems.as_one_job(tangle), Keying.all[round % 2])
  }
}
