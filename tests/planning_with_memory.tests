import htn { Applied, Method }
import ./failures { blockers, exhausted, failure }
import ./rulebook { actions, plan, plan_with_memory }
import ./worlds { Errand, Ring, Site, move, routes, services, transfer, transfers }

test "a stuck service is found without trying every mix of the others" {
  site = Site { stuck: 30 }
  details =
    exhausted(() => htn.plan_with_memory(site, services(30), transfers, transfer, now => now, 1000))
  expect details.steps == 119
  expect blockers(details) == ["live(30) was refused: stuck", "offline(30) was refused: stuck"]
  expect htn.plan(site, services(30), transfers, transfer, 1_000_000) fails :out_of_steps(_)
}

test "a walk around a ring of rooms doesn't go back and forth" {
  found = htn.plan_with_memory(Ring {}, [Errand.go], routes, move, now => now, 100)
  expect found.remaining() == [1, 2, 3]
}

test "a room that's locked off is blamed on its doors first, and then on the circles" {
  ring = Ring { locked: [(2, 3), (3, 4)] }
  why = failure(() => htn.plan_with_memory(ring, [Errand.go], routes, move, now => now, 100))
  expect why is :exhausted(_) and "{why}".ends_with("(3 was refused: the door from 2 is locked)")
  expect why.explain(limit: 3) == """
    no plan: every alternative failed, in 15 steps
    stuck on:
      3 was refused: the door from 2 is locked
        in go: to 1 > go: to 2 > go: to 3
      3 was refused: the door from 4 is locked
        in go: to 4 > go: to 3
      go is going in a circle (2 times)
        in go: to 1 > go: to 0
      and 1 more
    """
}

test "a key can leave out a clock, which would make every situation new" {
  ring = Ring { clock: 0 }
  found = htn.plan_with_memory(ring, [Errand.go], routes, move, now => now.room, 100)
  expect found.remaining() == [1, 2, 3]
  expect htn.plan_with_memory(
    ring,
    [Errand.go],
    routes,
    move,
    now => now,
    10_000,
  ) fails :out_of_steps(_)
}

fn orchard(_height: Int, task: Text) -> List<Method<Text, Text>> {
  if task == "Pick" { return [Method { name: "reach", items: [:action("pick")] }] }
  [
    Method { name: "stop", items: [] },
    Method { name: "more", items: [:task("Climb"), :action("up")] },
  ]
}

fn climb(height: Int, action: Text) -> Applied<Int> {
  if action == "up" { :ok(height + 1) } else if height < 2 { :refused("low") } else { :ok(height) }
}

test "the same task in the same state isn't a circle if there's more to do after it" {
  tasks: List<Text> = ["Climb", "Pick"]
  found = htn.plan_with_memory(0, tasks, orchard, climb, height => height, 100)
  expect actions(found) == "up up pick"
  expect found == htn.plan(0, tasks, orchard, climb, 100)
}

test "an unfaithful key may miss a plan" {
  rules = "Pack/nothing:\nPack/card: +card\nEnter/door: ?card"
  expect actions(plan_with_memory(rules, "Pack Enter")) == "+card ?card"
  expect plan(rules, "Pack Enter", keying: :only_x) fails :exhausted(_)
}

test "coming back costs one step, however it's nested, and even with actions to do first" {
  rules = "A/flat: p p p End\nA/nested: B p End\nB/m: p p"
  details = exhausted(() => plan_with_memory(rules, "A"))
  expect details.steps == 7 and blockers(details) == ["no method applies to End"]
  expect details.blockers[0].times == 1 and details.avoided.is_empty()
}

test "a circle that closes at an action names the next task" {
  details =
    exhausted(() => plan_with_memory("Start/m: p Pace\nPace/m: Turn Pace\nTurn/m: p", "Start"))
  expect details.steps == 5 and details.blockers.map(each => each.cause) == [:circle("Pace")]
  expect details.blockers[0].path().map(each => each.task) == ["Start", "Pace", "Turn"]
}

test "a circle that the search finds a way around isn't a blocker" {
  details = exhausted(() => plan_with_memory("Wait/more: Wait\nWait/enough:", "Wait End"))
  expect blockers(details) == ["no method applies to End"]
  expect details.avoided.map(each => each.cause) == [:circle("Wait")]
}

test "a dead end that was worked around is a blocker again if the search comes back to it" {
  rules = "Pack/m: Find\nPack/skip:\nLeave/later: Find Leave\nFind/again: Find\nFind/m: ?key"
  details = exhausted(() => plan_with_memory(rules, "Pack Leave"))
  expect blockers(details) == ["?key was refused: needs key"] and details.blockers[0].times == 1
}

test "a dead end isn't a blocker if the search that memory spares would have got past it" {
  rules = "Trip/a: p End\nTrip/b: Travel End\nTravel/bus: ?bus\nTravel/on foot: p"
  expect blockers(exhausted(() => plan_with_memory(rules, "Trip"))) == ["no method applies to End"]
}

data Door { number: Int }

Door is Shown {
  fn text(self) -> Text { "a door" }
}

// Door 0 stands for any of the others, and only door 2 opens.
fn doors(_state: Int, door: Door) -> List<Method<Door, Door>> {
  if door.number > 0 { return [Method { name: "open", items: [:action(door)] }] }
  [1, 2].map(number => Method { name: "try", items: [:task(Door { number })] })
}

fn open(state: Int, door: Door) -> Applied<Int> {
  if door.number == 2 { :ok(state) } else { :refused("locked") }
}

test "tasks and actions that print alike aren't the same" {
  found = htn.plan_with_memory(0, [Door { number: 0 }], doors, open, now => now, 100)
  expect found.remaining() == [Door { number: 2 }]
}
