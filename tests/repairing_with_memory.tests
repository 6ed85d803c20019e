import htn
import ./failures { blockers, exhausted }
import ./rulebook { actions, plan, plan_with_memory, repair, repair_with_memory }
import ./worlds {
  Corridor, Errand, Ring, Site, move, routes, services, stride, transfer, transfers, walk,
}

test "a service that gets stuck is found without trying every mix of the others" {
  var current = htn.plan_with_memory(Site {}, services(30), transfers, transfer, now => now, 1000)
  current.mark_done()
  before = current
  site = Site { moved: 1, stuck: 30 }
  details = exhausted(
    () => htn.repair_with_memory(site, edit current, transfers, transfer, now => now, 5000)
  )
  expect blockers(details) == ["live(30) was refused: stuck", "offline(30) was refused: stuck"]
  expect current == before
}

test "when a door is locked on the way, the repair goes round the other way" {
  var current = htn.plan_with_memory(Ring {}, [Errand.go], routes, move, now => now, 100)
  for _ in 0..2 { current.mark_done() }
  ring = Ring { room: 2, locked: [(2, 3)] }
  expect htn.repair_with_memory(ring, edit current, routes, move, now => now, 200) == :repaired
  expect current.remaining() == [1, 0, 4, 3]
  expect current.nodes.filter(node => node.kind is :done(_)).map(node => node.kind)
    == [:done(1), :done(2)]
}

test "a plan that works is left alone, even with an unfaithful key" {
  rules = "Pack/nothing:\nPack/card: +card\nEnter/door: ?card"
  var current = plan_with_memory(rules, "Pack Enter")
  before = current
  expect repair(rules, edit current, "", keying: :only_x) == :unchanged
  expect current == before
}

test "each wider try of a deep repair is spared the smaller ones" {
  var current = htn.plan_with_memory(Corridor {}, [1000], walk, stride, now => now, 10_000)
  corridor = Corridor { is_answered: false }
  details = exhausted(
    () => htn.repair_with_memory(corridor, edit current, walk, stride, now => now, 10_000)
  )
  expect blockers(details) == ["knock was refused: nobody's in"]
  expect exhausted(() => htn.repair(corridor, edit current, walk, stride, 2_000_000)).steps
    == 1_003_003
}

test "having followed the old plan through a situation isn't having searched it" {
  rules = """
    Trip/m: -home Travel Pack Hike
    Travel/bus: bus
    Travel/on foot: walk
    Pack/light: snack
    Pack/warm: +coat
    Hike/stroll: ?sun
    Hike/trudge: ?coat
    """

  var current = plan(rules, "Trip", "home sun")
  current.mark_done()
  expect repair_with_memory(rules, edit current, "no_bus") == :repaired
  expect actions(current) == "walk +coat ?coat"
}

test "a task that memory gets through isn't replanned by itself, as it wouldn't be without" {
  rules = """
    Start/a: one
    Start/b: +x
    Start/c: +y
    Start/d: +z
    Work/first: Clear
    Work/second: +ok
    Clear/m: Drop wait
    Drop/none: two
    Drop/x: -x
    Drop/y: -y
    End/a: three
    End/b: ?ok
    End/c: ?z
    Drop/z: ?z
    """

  var current = plan(rules, "Start Work End"), plain = copy current
  expect repair(rules, edit plain, "no_one no_two no_three") == :repaired
  expect repair_with_memory(rules, edit current, "no_one no_two no_three") == :repaired
  expect actions(current) == "+z ?z wait ?z" and current.nodes == plain.nodes
}

// Leg0 to Leg49 each take a step, then the next leg, and then `after`.
fn legs(after: Str) -> Text {
  List.filled_by(50, i => "Leg{i}/on: step Leg{i + 1} {after}\n").join("")
}

test "a wider try is spared a smaller one that failed before the tasks which they'd keep" {
  rules = "{legs("Tidy")}Leg50/arrived: knock\nTidy/m: sweep"
  var current = plan(rules, "Leg0 Tidy")
  details = exhausted(() => repair_with_memory(rules, edit current, "no_knock"))

  // The first knock, the last leg, each of the others, and the last resort.
  expect details.steps == 1 + 2 + 50 * 3 + 1 and blockers(details) == ["knock was refused: blocked"]
}

test "the last resort is spared a try that left nothing out" {
  rules = "{legs("back")}Leg50/a: knock\nLeg50/b: ring\nEnd/m: leave"
  var current = plan(rules, "Leg0 End")
  details = exhausted(() => repair_with_memory(rules, edit current, "no_knock no_leave"))
  expect details.steps == 1 + 3 + 50 + 4 + 50 * 3 + 1
}

test "a situation that only led back to an open one is searched again by the last resort" {
  // From home, the search goes to the park and to the shop, and each only leads back.
  (elsewhere, expected) = each(("+park", "-park +home"), ("+shop", "-shop +park -park +home"))
  rules = """
    Start/in the sun if sun: +home
    Start/elsewhere: {elsewhere}
    Go/by bus if home: bus
    Go/to the park if home: -home +park Go
    Go/to the shop if home: -home +shop Go
    Go/on foot if home: walk
    Go/back if park: -park +home Go
    Go/by the park if shop: -shop +park Go
    Pack/light: snack
    Pack/warm: +coat
    Hike/stroll: ?sun
    Hike/trudge: ?coat
    """

  var current = plan(rules, "Start Go Pack Hike", "sun")
  expect repair_with_memory(rules, edit current, "no_bus") == :repaired
  expect actions(current) == "{elsewhere} {expected} walk +coat ?coat"
}

test "a task that can't be planned afresh is still kept by a later try" {
  rules = """
    Pack/light: snack water
    Pack/full: +coat
    Rest/nap: nap
    Rest/by the fire: +coat
    Swim/m if sun: swim
    Hike/dry: ?sun
    Hike/wet: ?coat
    """

  var current = plan(rules, "Pack Rest Swim Hike", "sun")
  current.mark_done()
  expect repair_with_memory(rules, edit current, "") == :repaired
  expect actions(current) == "+coat nap swim ?coat"
}

test "coming back to a kept task that was got through doesn't replan it" {
  rules = """
    Travel/bus: bus
    Travel/on foot: walk
    Travel/by bike: ride
    Travel/by taxi: +coat
    Pack/light: snack
    Pack/warm: +coat
    Hike/stroll: ?sun
    Hike/trudge: ?coat
    """

  var current = plan(rules, "Travel Pack Hike", "sun")
  expect repair_with_memory(rules, edit current, "no_bus") == :repaired
  expect actions(current) == "+coat snack ?coat"
}
