// A long walk by a recursive method. Its actions hold floats, as a game's would.

import htn { Applied, Item, Method }
import ./failures { failure }

type Move = step(F64) | wade(F64)

fn methods(_flood: F64, distance: Int) -> List<Method<Int, Move>> {
  if distance <= 0 { return [Method { name: "arrived", items: [] }] }
  [
    Method { name: "dry", items: [:action(:step(F64(distance))), :task(distance - 1)] },
    Method { name: "wet", items: [:action(:wade(F64(distance))), :task(distance - 1)] },
  ]
}

fn apply(flood: F64, move: Move) -> Applied<F64> {
  if move is :step(height) and height <= flood { :refused("flooded") } else { :ok(flood) }
}

test "a plan that nests 100,000 deep is made, repaired and carried out" {
  var walk = htn.plan(0.0, [100_000], methods, apply, 200_001)
  for _ in 0..50_000 { walk.mark_done() }
  expect htn.repair(10.0, edit walk, methods, apply, 100) == :repaired
  expect walk.remaining().count(move => move is :wade(_)) == 10
  for _ in 0..50_000 { walk.mark_done() }
  expect walk.next() is none
}

test "a task that nests 100,000 deep is added after one that does, and before another" {
  var walk = htn.plan(0.0, [100_000, 100_000], methods, apply, 400_002)
  for _ in 0..50_000 { walk.mark_done() }
  htn.add_task(0.0, edit walk, 100_000, methods, apply, 400_002)
  expect walk.steps == 400_002 and walk.remaining().size == 250_000
}

// Task 0 is the whole outing, and task -1 is its end. A flood leaves no way to start the others.
fn outing(flood: F64, task: Int) -> List<Method<Int, Move>> {
  if task == -1 {
    return [Method { name: "home", items: [:action(:step(0.5))] }]
  }

  if flood > 0.0 { return [] }
  if task == 0 {
    return [Method { name: "out", items: [:task(100_000), :task(-1)] }]
  }

  if task == 1 {
    return [Method { name: "arrived", items: [:action(:wade(1.0))] }]
  }

  [Method { name: "on", items: [:action(:wade(F64(task))), :task(task - 1)] }]
}

test "the last resort takes a step for each of 100,000 tasks that can't be started over" {
  var walk = htn.plan(0.0, [0], outing, apply, 300_000)
  for _ in 0..99_999 { walk.mark_done() }

  // An `expect … fails` would print the whole trace, with a long path for each task.
  verdict = { "{htn.repair(1.0, edit walk, outing, apply, 100_010)}" } catch e { "{e}" }
  expect verdict.starts_with("no plan: every alternative failed, in 100,008 steps")
}

// Task 0 has a billion other ways to be done, and task 1 is a coin toss. Any other task is that
// many steps, which a flood leaves no way to take.
fn trek(flood: F64, task: Int) -> List<Method<Int, Move>> {
  if task == 0 {
    return [
      Method { name: "set out", items: [:action(:step(0.0))] },
      Method { name: "dither", items: List.filled(30, Item<Int, Move>.task(1)) },
    ]
  }

  if task == 1 {
    return [Method { name: "heads", items: [] }, Method { name: "tails", items: [] }]
  }

  if flood >= 0.0 { return [] }
  [Method { name: "march", items: List.filled(task, Item<Int, Move>.action(:step(0.0))) }]
}

test "a repair's steps take no longer for a long task that it keeps coming back to" {
  var walk = htn.plan(-1.0, [0, 1_000_000], trek, apply, 2_000_000)
  expect htn.repair(0.0, edit walk, trek, apply, 1_000_000) fails :out_of_steps(_)
}

test "the outline of a deep plan grows no faster than the plan" {
  walk = htn.plan(0.0, [10_000], methods, apply, 20_001)
  expect walk.outline().size < 250 * walk.nodes.size
}

type Distance = Int where 1 <= it <= 1000

test "no line that's printed grows with the depth, and an outline still shows it" (
  distance: Distance,
) {
  walk = htn.plan(0.0, [distance], methods, apply, 10_000)
  lines = walk.outline().lines().map(line => "{line}")
  expect lines.size == walk.nodes.size
  for at, line in lines {
    expect line.size < 250 and depth_shown(line) == walk.nodes[at].depth
  }

  report = {
    htn.plan(0.0, [distance], methods, apply, distance).outline()
  } catch e {
    e.explain()
  }

  expect report.starts_with("no plan yet") and report.lines().all(line => line.size < 250)
}

// A line gives its depth in parentheses, or else by its indentation.
fn depth_shown(line: Str) -> Int? {
  label = line.trim_start()
  if label.strip_prefix("(") is some(rest) { return rest.cut(')').0.to_int() }
  (line.size - label.size) / 2
}

// Task n is the next one down and then a rest, so each of those is around all the earlier ones.
// Task 0 has 100,000 ways to end up in the same place. Task -1 is the start, and -2 the rest.
fn descent(_is_flooded: Bool, task: Int) -> List<Method<Int, Int>> {
  match task {
    -1 => [Method { name: "dry", items: [:action(-1)] }, Method { name: "wet", items: [] }]
    -2 => [Method { name: "rest", items: [:action(0)] }]
    0 => List.filled_by(100_000, i => Method { name: "way", items: [:action(-i - 1), :action(1)] })
    else => [Method { name: "down", items: [:task(task - 1), :task(-2)] }]
  }
}

fn descend(is_flooded: Bool, action: Int) -> Applied<Bool> {
  if is_flooded and action.abs() == 1 { :refused("flooded") } else { :ok(is_flooded) }
}

test "with memory, a step takes no longer for 100,000 tasks around it and waiting behind it" {
  set_time_limit(120s)
  var walk = htn.plan(false, [-1, 100_000], descent, descend, 1_000_000)
  verdict = {
    "{htn.repair_with_memory(true, edit walk, descent, descend, now => now, 1_000_000)}"
  } catch e {
    "{e}"
  }

  expect verdict.starts_with("no plan: every alternative failed")
}

// The state is the room, and an action is the room to move to. The only task is the last room.
fn doors(room: Int, last: Int) -> List<Method<Int, Int>> {
  if room == last { return [Method { name: "there", items: [] }] }
  neighbors = [room - 1, room + 1].filter(next => next >= 0)
  neighbors.map(next => Method { name: "to {next}", items: [:action(next), :task(last)] })
}

fn enter(_room: Int, next: Int) -> Applied<Int> {
  if next == 10_000 { :refused("locked") } else { :ok(next) }
}

// The path of a walk straight to a room, and then to the next.
fn path_through(room: Size, next: Int) -> Text {
  shown = if room < 9 {
    List.filled_by(room, i => i + 1)
  } else {
    [1, 2, 3, 4, room - 2, room - 1, room].list()
  }

  var labels = (shown + [next]).map(each => "10000: to {each}")
  if room >= 9 { labels.insert(4, "({(room - 7).with_commas()} more)") }
  labels.join(" > ")
}

test "the full report of 10,000 rooms has the lock, and then each room's circle" {
  var expected = "no plan: every alternative failed, in 39,998 steps\nstuck on:"
  expected.add("\n  10000 was refused: locked\n    in {path_through(9999, 10_000)}")
  for room in 1..10_000 {
    expected.add("\n  10000 is going in a circle\n    in {path_through(room, room - 1)}")
  }

  why = failure(() => htn.plan_with_memory(0, [10_000], doors, enter, room => room, 10_000_000))
  expect why.explain(limit: 1_000_000) == expected
}
