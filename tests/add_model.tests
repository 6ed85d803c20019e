// Compares adding a task with a plain recursion that's written from README.md and NOTES.md,
// through random runs of progress, repairs and additions.

import htn { Plan, Trace }
import random
import ./failures { blamed, check_tally, dead_ends }
import ./outlines { Line, children, end_of, first_refused, is_empty_task, state_after, to_do, word }
import ./problems { Problem }
import ./rulebook { Facts, add_task, facts, plan, repair }

// `kept` is the position of a line of the old plan.
data Todo { id: Text, word: Text, depth: Size, parent: Text = "", kept: Size? = none }

// `parent` is the task and method that it's directly under. `after_adding` is none unless it's in a
// later task.
data Stuck { cause: Text, waiting: List<Todo>, parent: Text, after_adding: Text? }
data OutOfSteps {}

// `old_lines` start with the first unfinished task, and `now` is the state before those.
type Model {
  rules: Text,
  now: Text,
  old_lines: List<Line>,
  budget: Size,
  steps: Size = 0,
  dead_ends: List<Stuck> = [],
  reached: Set<Text> = Set(),
  // The new task, and the method that's being tried for it.
  way: Text = "",
}

fn Model.add(edit self, task: Str, slot: Size) -> List<Line>? {
  under_way = @old_lines[..slot]
  turn = state_after(under_way, @now) else {
    at = first_refused(under_way, @now) else panic("it has to be refused")
    state = state_after(under_way[..at], @now) else panic("that's the first")
    _ = @try_action(state, [Todo { ..@old_todo(at), kept: none }])
    return none
  }

  var todo: List<Todo> = [Todo { id: "new", word: task, depth: 0 }]
  for at in slot..@old_lines.size { todo.push(@old_todo(at)) }
  under_way + try @solve(turn, todo)
}

fn Model.old_todo(self, at: Size) -> Todo {
  depth = @old_lines[at].depth
  parent = @old_lines[..at].last_where(line => line.depth < depth).map(label) else ""
  Todo { id: "{at}", word: word(@old_lines[at]), depth, parent, kept: at }
}

fn label(line: Line) -> Text {
  :task(task, method) = line.kind else panic("only a task has a method")
  "{task}: {method}"
}

fn Model.solve(edit self, state: Facts, todo: [Todo]) -> List<Line>? {
  [first, ..] = todo else return some([])
  if @steps == @budget { fail OutOfSteps {} }
  @steps += 1
  @reached.add(first.id)

  if first.word[0] is not 'A'..='Z' {
    next = try @try_action(state, todo)
    line = Line { depth: first.depth, kind: :action(first.word) }
    return [line].list() + try @solve(next, todo[1..])
  }

  if first.kept is some(at) {
    if @may_keep(state, at) {
      return [@old_lines[at]].list() + try @solve(state, todo[1..])
    }

    :task(_, name) = @old_lines[at].kind else panic("it has to be a task")
    inside = Todo { ..first, parent: label(@old_lines[at]) }
    @note("{first.word}'s \"{name}\" no longer holds", [inside].list() + todo[1..])
    return none
  }

  methods = rulebook.methods(@rules, state, first.word)
  if methods.is_empty() { @note("no method applies to {first.word}", todo) }
  for method in methods {
    line = Line { depth: first.depth, kind: :task(first.word, method.name) }
    items = List.filled_by(method.items.size, i => match method.items[i] {
      :task(word) | :action(word) => Todo {
        id: "{@steps}.{i}",
        word,
        depth: first.depth + 1,
        parent: label(line),
      }
    })

    if first.id == "new" { @way = label(line) }
    if @solve(state, items + todo[1..]) is some(lines) { return [line].list() + lines }
  }

  none
}

fn Model.try_action(edit self, state: Facts, todo: [Todo]) -> Facts? {
  action = todo[0].word
  match rulebook.apply(state, action) {
    :ok(next) => return next
    :refused(reason) => @note("{action} was refused: {reason}", todo)
  }

  none
}

fn Model.may_keep(self, state: Facts, at: Size) -> Bool {
  not is_empty_task(@old_lines, at)
    or @holds(state, at)
    or (state_after(@old_lines[..at], @now) is some(without) and not @holds(without, at))
}

fn Model.holds(self, state: Facts, at: Size) -> Bool {
  rulebook.needs_nothing(@rules, state, word(@old_lines[at]))
}

// Notes a dead end at the first of some items.
fn Model.note(edit self, cause: Str, todo: [Todo]) {
  after_adding = if todo[0].kept is none { none } else { some(@way) }
  @dead_ends.push(Stuck { cause, waiting: todo[1..], parent: todo[0].parent, after_adding })
}

fn Model.check_trace(self, details: Trace<Text, Text>) {
  check_tally(details, @dead_ends.map(each => each.cause))
  expect not details.blockers.is_empty()

  never_passed = @dead_ends.filter(each => not each.waiting.any(todo => @reached.has(todo.id)))
  expect blamed(details) == Set.of(never_passed.map(each => each.cause))

  // If it was met in a later task, it names one of the ways that led there.
  for each in dead_ends(details) {
    parent = each.path().last().map(attempt => "{attempt}") else ""
    alike = @dead_ends.filter(stuck => stuck.cause == "{each.cause}" and stuck.parent == parent)
    ways = alike.filter_map(stuck => stuck.after_adding)
    expect alike.size == each.times
    expect if each.after_adding is some(way) { ways.has("{way}") } else { ways.is_empty() }
  }
}

// A plan, and what its user knows of it: which tasks of the list have had an action done.
type Run { rules: Text, current: Plan<Text, Text>, are_started: List<Bool> }

fn Run.do_next(edit self) {
  next = @current.nodes.find_where(line => line.kind is :action(_)) else return
  @are_started[@current.nodes[..next].count(line => line.depth == 0) - 1] = true
  @current.mark_done()
}

fn Run.repair(edit self, state: Str) {
  _ = repair(@rules, edit @current, state, 100) catch _ { return }
  @are_started = @are_started.last_items(children(@current.nodes, none).size)
}

fn Run.add(edit self, task: Str, state: Str, budget: Size) {
  before = @current
  starts = children(before.nodes, none)
  var first: Size = 0, slot: Size = 0
  if to_do(before.nodes).is_empty() {
    first = before.nodes.size
    slot = first
  } else if @are_started.find_last_where(is_started => is_started) is some(last) {
    slot = end_of(before.nodes, starts[last])
    lines = before.nodes[starts[last]..slot]
    is_finished = to_do(lines).is_empty() and lines.any(line => line.kind is :done(_))
    first = if is_finished { slot } else { starts[last] }
  }

  var model = Model { rules: @rules, now: state, old_lines: before.nodes[first..], budget }
  var is_out_of_steps = false
  expected = model.add(task, slot - first) catch _ {
    is_out_of_steps = true
    none
  }

  add_task(@rules, edit @current, task, state, budget) catch e {
    expect expected is none and is_out_of_steps == (e is :out_of_steps(_))
    expect e.details().steps == model.steps and @current == before
    model.check_trace(e.details())
    return
  }

  expect expected == @current.nodes and @current.steps == model.steps
  expect first_refused(@current.nodes, state) is none
  @are_started = List.filled_by(children(@current.nodes, none).size, i => i == 0 and first < slot)
}

test "additions, steps and dead ends are those of a plain recursion" (seed: u32) {
  var rng = random.new(seed)
  for round in 0..10 {
    Problem { rules, tasks, state } = if round % 2 == 0 {
      problems.draw(edit rng, with_recursion: seed % 3 == 0)
    } else {
      problems.draw_tangle(edit rng, with_circles: seed % 3 == 0)
    }

    current = plan(rules, tasks, state, 100) catch _ { continue }
    var run = Run { rules, current, are_started: tasks.words().map(_ => false) }, now = state
    for _ in 0..8 {
      if rng.below(2) == 0 { run.do_next() }
      if rng.below(2) == 0 { now = problems.draw_state(edit rng) }
      if rng.below(3) > 0 { run.repair(now) }
      run.add(problems.draw_task(edit rng), now, rng.below(100))
    }
  }
}
