// A long walk by a recursive method. Its actions hold floats, as a game's would.

import htn { Applied, Method }

type Move = step(F64) | wade(F64)

fn methods(_flood: F64, distance: Int) -> List<Method<Int, Move>> {
  if distance <= 0 { return [Method { name: "arrived", items: [] }] }
  [
    Method { name: "dry", items: [:action(:step(F64(distance))), :task(distance - 1)] },
    Method { name: "wet", items: [:action(:wade(F64(distance))), :task(distance - 1)] },
  ]
}

fn apply(flood: F64, move: Move) -> Applied<F64> {
  if move is :step(height) and height <= flood { :refused("flooded") } else { :ok(flood) }
}

test "a plan that nests 100,000 deep is made, repaired and carried out" {
  var walk = htn.plan(0.0, [100_000], methods, apply, 200_001)
  for _ in 0..50_000 { walk.mark_done() }
  expect htn.repair(10.0, edit walk, methods, apply, 100) == :repaired
  expect walk.remaining().count(move => move is :wade(_)) == 10
  for _ in 0..50_000 { walk.mark_done() }
  expect walk.next() is none
}
