// Compares repair with a plain recursion that's written from README.md and NOTES.md. The last
// resort would mend a plan even if the smaller repairs were never tried, so this checks their
// order.

import htn { Plan, Trace }
import random
import ./failures { blamed, check_tally }
import ./outlines { Line, children, end_of, first_refused, is_empty_task, to_do, unfinished, word }
import ./problems { Problem }
import ./rulebook {
  Facts, add_task, facts, plan, plan_with_memory, repair, repair_with_memory, whole_state,
}

// An old line's id is its position. `kept` is the position of an old line that needn't be asked
// about again.
data Todo { id: Text, word: Text, depth: Size, kept: Size? = none }
data Stuck { cause: Text, waiting: List<Todo>, step: Int }
data OutOfSteps {}

type Model {
  rules: Text,
  old_lines: List<Line>,
  broken: Size,
  is_under_way: Bool,
  budget: Size,
  steps: Int,
  reached_at: Map<Text, Int> = Map(),
  dead_ends: List<Stuck> = [],
  // The furthest old line that has been reached, and the step at which it first was.
  furthest: Int = -1,
  furthest_at: Int = 0,
  // If circles are to be cut, the states and items that are still being searched.
  open: Set<(List<Text>, List<(Text, Size?)>)>? = none,
}

fn Model.repair(edit self, state: Facts) -> List<Line>? {
  if @solve(state, @old_children(none)) is some(lines) { return lines }

  next = @old_lines.find_where(line => line.kind is :action(_)) else panic("nothing is broken")
  for point in reverse 0..(if @is_under_way { next + 1 } else { 1 }) {
    is_finished = to_do(@old_lines[point..end_of(@old_lines, point)]).is_empty()
      and @old_lines[point..].any(line => line.kind is :done(_))
    if is_finished { continue }

    var todo = List<Todo>(), at = point
    while at < @old_lines.size {
      todo.push(afresh(@old_todo(at)))
      at = end_of(@old_lines, at)
    }

    if @solve(state, todo) is some(lines) { return @old_lines[..point] + lines }
  }

  none
}

fn Model.solve(edit self, state: Facts, todo: [Todo]) -> List<Line>? {
  if @open is none { return @take_step(state, todo) }
  place = (whole_state(state), todo.map(each => (each.word, each.kept)))
  if edit @open is some(open) and not open.add(place) { return none }
  lines = @take_step(state, todo)
  if edit @open is some(open) { open.swap_remove(place) }
  lines
}

fn Model.take_step(edit self, state: Facts, todo: [Todo]) -> List<Line>? {
  [first, ..] = todo else return some([])
  if @steps == @budget { fail OutOfSteps {} }
  @steps += 1
  @reached_at[first.id] = @steps
  if first.id.to_int() is some(at) and at > @furthest {
    @furthest = at
    @furthest_at = @steps
  }

  if first.kept is some(at) { return @keep_or_replan(state, at, todo) }

  if first.word[0] is not 'A'..='Z' {
    line = Line { depth: first.depth, kind: :action(first.word) }
    match rulebook.apply(state, first.word) {
      :ok(next) => return [line].list() + try @solve(next, todo[1..])
      :refused(reason) => @note("{first.word} was refused: {reason}", todo[1..])
    }

    return none
  }

  methods = rulebook.methods(@rules, state, first.word)
  if methods.is_empty() { @note("no method applies to {first.word}", todo[1..]) }
  for method in methods {
    items = List.filled_by(method.items.size, i => match method.items[i] {
      :task(word) | :action(word) => Todo { id: "{@steps}.{i}", word, depth: first.depth + 1 }
    })

    line = Line { depth: first.depth, kind: :task(first.word, method.name) }
    if @solve(state, items + todo[1..]) is some(lines) { return [line].list() + lines }
  }

  none
}

fn Model.keep_or_replan(edit self, state: Facts, at: Size, todo: [Todo]) -> List<Line>? {
  entered_at = @steps
  line = @old_lines[at]
  if @may_keep(state, at) and @solve(state, @old_children(at) + todo[1..]) is some(lines) {
    return [line].list() + lines
  }

  if line.kind is :done(_) { return none }

  end = end_of(@old_lines, at)
  got_through =
    todo.get(1) is some(next) and @reached_at.get(next.id) is some(step) and step > entered_at
  comes_back = at < @broken < end or (at == 0 and @is_under_way)
  is_the_last_resort = at == 0 and todo.size == 1 and not @is_under_way
  if (comes_back or not got_through) and not is_the_last_resort {
    if @solve(state, [afresh(todo[0])].list() + todo[1..]) is some(lines) { return lines }
  }

  is_first_unstarted = @is_under_way and at == end_of(@old_lines, 0)
  if is_first_unstarted and todo.size > 1 { @solve(state, todo.map(afresh)) } else { none }
}

fn Model.may_keep(self, state: Facts, at: Size) -> Bool {
  :task(task, _) = @old_lines[at].kind else return true

  // Nothing has changed until the first dead end, and after it, an earlier task always has.
  if @dead_ends.is_empty() or not is_empty_task(@old_lines, at) { return true }
  rulebook.needs_nothing(@rules, state, task)
}

fn Model.old_children(self, parent: Size?) -> List<Todo> {
  children(@old_lines, parent).map(at => @old_todo(at))
}

fn Model.old_todo(self, at: Size) -> Todo {
  line = @old_lines[at]
  kept = if line.kind is :action(_) { none } else { some(at) }
  Todo { id: "{at}", word: word(line), depth: line.depth, kept }
}

fn afresh(todo: Todo) -> Todo { Todo { ..todo, kept: none } }

fn Model.note(edit self, cause: Str, waiting: [Todo]) {
  @dead_ends.push(Stuck { cause, waiting, step: @steps })
}

fn Model.check_trace(self, details: Trace<Text, Text>) {
  check_tally(details, @dead_ends.map(each => each.cause))

  never_passed = @dead_ends.filter(each => {
    each.step >= @furthest_at and not each.waiting.any(todo => @reached_at.has(todo.id))
  })

  expect blamed(details) == Set.of(never_passed.map(each => each.cause))
}

// `started` is how many top-level tasks were left when an action was last done.
fn check_against_model(
  rules: Str,
  edit current: Plan<Text, Text>,
  state: Str,
  started: Size,
  budget: Size,
) {
  if first_refused(current.nodes, state) is none { return }
  old_lines = unfinished(current.nodes)
  broken = first_refused(old_lines, state) else panic("finished tasks have no action left")
  is_under_way = children(old_lines, none).size == started
  var model = Model { rules, old_lines, broken, is_under_way, budget, steps: -broken }
  var is_out_of_steps = false
  expected = model.repair(facts(state)) catch _ {
    is_out_of_steps = true
    none
  }

  _ = repair(rules, edit current, state, budget) catch e {
    expect expected is none and is_out_of_steps == (e is :out_of_steps(_))
    expect e.details().steps == model.steps
    model.check_trace(e.details())
    return
  }

  expect expected == current.nodes and current.steps == model.steps
}

test "repairs, steps and dead ends are those of a plain recursion" (seed: u32) {
  var rng = random.new(seed)
  for round in 0..20 {
    drawn = problems.draw(edit rng, with_recursion: seed % 3 == 0)
    Problem { rules, tasks, state } = if round % 4 == 0 {
      problems.as_one_job(drawn)
    } else {
      drawn
    }

    var current = plan(rules, tasks, state, 100) catch _ { continue }
    var started: Size = 0
    for _ in 0..8 {
      if current.nodes.find_where(line => line.kind is :action(_)) is some(next)
          and rng.below(3) == 0 {
        started = 1 + current.nodes[next..].count(line => line.depth == 0)
        current.mark_done()
      }

      check_against_model(
        rules,
        edit current,
        problems.draw_state(edit rng),
        started,
        rng.below(150),
      )
    }
  }
}

test "a plan that has had tasks added is repaired like any other" (seed: u32) {
  var rng = random.new(seed)
  for _ in 0..8 {
    Problem { rules, tasks, state } = problems.draw(edit rng, with_recursion: seed % 3 == 0)
    var current = plan(rules, tasks, state, 100) catch _ { continue }
    var started: Size = 0
    for _ in 0..6 {
      if current.nodes.find_where(line => line.kind is :action(_)) is some(next)
          and rng.below(2) == 0 {
        started = 1 + current.nodes[next..].count(line => line.depth == 0)
        current.mark_done()
      }

      now = problems.draw_state(edit rng)
      check_against_model(rules, edit current, now, started, budget: 100)
      add_task(rules, edit current, problems.draw_task(edit rng), now) catch _ { continue }

      // The new task comes after the one that was started last.
      if started > 0 { started += 1 }
    }
  }
}

// The model forgets each failure, and only turns back from circles. Remembering them too must
// change nothing but the steps.
fn check_memory_against_model(rules: Str, take current: Plan<Text, Text>, state: Str) {
  if first_refused(current.nodes, state) is none { return }
  old_lines = unfinished(current.nodes)
  broken = first_refused(old_lines, state) else panic("finished tasks have no action left")
  is_under_way = old_lines.any(line => line.kind is :done(_))
  var model = Model {
    rules,
    old_lines,
    broken,
    is_under_way,
    budget: 1000,
    steps: -broken,
    open: Set(),
  }

  expected = model.repair(facts(state)) catch _ { return }

  _ = repair_with_memory(rules, edit current, state, 100_000) catch e {
    expect expected is none and e is :exhausted(_)
    return
  }

  expect expected == current.nodes
}

test "with memory, repairs are those of the same recursion with its circles cut" (seed: u32) {
  var rng = random.new(seed)
  for round in 0..4 {
    drawn = problems.draw_tangle(edit rng, with_circles: round > 0)
    Problem { rules, tasks, state } = if seed % 2 == 0 { problems.as_one_job(drawn) } else { drawn }
    var current = plan_with_memory(rules, tasks, state) catch _ { continue }
    for _ in 0..3 {
      check_memory_against_model(rules, current, problems.draw_state(edit rng))
      if current.next() is not none { current.mark_done() }
    }
  }
}
