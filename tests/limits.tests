// Answers that may surprise a user. README.md warns of each.

import htn { Applied, Method }
import ./failures { blockers, exhausted }
import ./outlines
import ./rulebook { actions, add_task, either_way, plan, repair }

const hike = """
  Pack/light: hat
  Pack/warm: +coat
  Hike/sunny: ?sun
  Hike/cold: ?coat
  """

test "starting a task over repeats its done actions, unless they're refused" {
  (state, left, done) = each(("", "pay +coat ?coat", ""), ("no_pay", "+coat ?coat", "pay"))
  rules = "Trip/m: pay Pack Hike\n{hike}"
  keying = either_way()
  var current = plan(rules, "Trip", "sun", 100, keying)
  current.mark_done()
  expect repair(rules, edit current, state, 100, keying) == :repaired
  expect actions(current) == left
  expect current.nodes.filter(node => node.kind is :done(_)).map(outlines.word).join(" ") == done
}

test "an \"already there\" is checked again only if it has no items at all" {
  (items, left, way) = each(("", "order walk", "walk"), (" Idle", "order", "already there"))
  rules = """
    Shop/in town: +town
    Shop/online: order
    Go/already there if town:{items}
    Go/walk unless town: walk
    Idle/m:
    """

  keying = either_way()
  var current = plan(rules, "Shop Go", "", 100, keying)
  expect repair(rules, edit current, "no_+town", 100, keying) == :repaired
  expect actions(current) == left and current.outline().contains("\nGo: {way}\n")
}

test "a method with items is kept, though the added task undoes the reason for it" {
  rules = "Wipe/quick if backup: wipe\nWipe/safe: save wipe\nPurge/m: -backup"
  keying = either_way()
  var current = plan(rules, "Wipe", "backup", 100, keying)
  add_task(rules, edit current, "Purge", "backup", 100, keying)
  expect actions(current) == "-backup wipe" and current.steps == 4
  expect actions(plan(rules, "Purge Wipe", "backup", 100, keying)) == "-backup save wipe"
}

test "a wide repair can change a choice that had nothing to do with the surprise" {
  rules = "Move/live: copy\nMove/offline: restore\n{hike}"
  keying = either_way()
  var current = plan(rules, "Move Pack Hike", "sun no_copy", 100, keying)
  expect actions(current) == "restore hat ?sun"
  expect repair(rules, edit current, "", 100, keying) == :repaired
  expect actions(current) == "copy +coat ?coat"
}

// The state is the services that are queued, and Start goes by their order.
fn launches(queued: Set<Text>, task: Text) -> List<Method<Text, Text>> {
  if task == "Start" {
    return [Method { name: "first", items: [:action("start {queued.keys()[0]}")] }]
  }

  [
    Method { name: "web first", items: [:action("web"), :action("db")] },
    Method { name: "db first", items: [:action("db"), :action("web")] },
  ]
}

fn launch(queued: Set<Text>, action: Text) -> Applied<Set<Text>> {
  if action == "start web" { return :refused("it needs db") }
  if action == "start db" { :ok(queued) } else { :ok(queued.union(Set.of([action]))) }
}

test "a Set's sorted members are an unfaithful key, if the methods go by its order" {
  tasks: List<Text> = ["Queue", "Start"]
  nothing = Set<Text>()
  found = htn.plan_with_memory(nothing, tasks, launches, launch, now => now.keys(), 100)
  expect found.remaining() == ["db", "web", "start db"]

  details = exhausted(
    () => htn.plan_with_memory(nothing, tasks, launches, launch, now => now.keys().sorted(), 100)
  )
  expect details.steps == 8
}

test "a dead end from before a circle began is a blocker only under a task that prints alike" {
  rules = """
    Go/idle if hall: wait Go
    Step/door: open
    Step/hall: +hall
    """

  alike = exhausted(() => plan("{rules}\nGo/on unless hall: Step Go", "Go", "no_open", 100, :whole))
  expect alike.steps == 7
  expect blockers(alike) == ["open was refused: blocked", "Go is going in a circle"]

  apart = exhausted(() => plan("{rules}\nStart/on: Step Go", "Start", "no_open", 100, :whole))
  expect apart.steps == 7 and blockers(apart) == ["Go is going in a circle"]
  expect apart.avoided.map(each => each.cause) == [:refused("open", "blocked")]
}
