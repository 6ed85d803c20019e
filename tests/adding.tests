import htn { Attempt, Plan }
import ./failures { blockers, exhausted, failure }
import ./outlines { top_level }
import ./rulebook { actions, add_task, either_way, plan, repair }

// Each of the first three tasks moves a service.
const site = """
  Web/live: copy_web switch_web
  Web/offline: restore_web start_web
  Db/live: copy_db switch_db
  Db/offline: restore_db start_db
  Mail/live: copy_mail switch_mail
  Mail/offline: restore_mail start_mail
  Patch/hot: hotfix
  Patch/cold: reboot
  """

fn migration(done: Size, rules: Str = site) -> Plan<Text, Text> {
  var current = plan(rules, "Web Db")
  for _ in 0..done { current.mark_done() }
  current
}

test "with nothing started, a task goes to the front, and a later one before that" {
  var current = migration(done: 0)
  add_task(site, edit current, "Patch")
  expect actions(current) == "hotfix copy_web switch_web copy_db switch_db"
  add_task(site, edit current, "Mail")
  expect top_level(current.nodes) == "Mail Patch Web Db"
}

test "a task goes after the one that's under way, whose done actions still show" {
  var current = migration(done: 1)
  add_task(site, edit current, "Patch")
  expect actions(current) == "switch_web hotfix copy_db switch_db"
  expect current.outline() == """
    Web: live
      [x] copy_web
      [ ] switch_web
    Patch: hot
      [ ] hotfix
    Db: live
      [ ] copy_db
      [ ] switch_db
    """
}

test "finished tasks are left out, even if that's all of them" {
  var current = migration(done: 2)
  add_task(site, edit current, "Patch")
  expect actions(current) == "hotfix copy_db switch_db" and top_level(current.nodes) == "Patch Db"
  for _ in 0..3 { current.mark_done() }
  add_task(site, edit current, "Patch")
  expect actions(current) == "hotfix" and top_level(current.nodes) == "Patch"
}

test "a task can be added to a plan for no tasks" {
  var current = plan(site, "")
  add_task(site, edit current, "Patch")
  expect actions(current) == "hotfix"
}

test "the new task is planned from the state at its turn" {
  // The hotfix needs the fact that switching adds.
  rules = site.replace("switch_web", "+switched").replace("hotfix", "?switched")
  (done, expected) = each(
    (0, "reboot copy_web +switched copy_db switch_db"),
    (1, "+switched ?switched copy_db switch_db"),
  )

  var current = migration(done, rules)
  add_task(rules, edit current, "Patch")
  expect actions(current) == expected
}

test "the other tasks keep their breakdowns, though better ones would now work" {
  var current = plan(site, "Web Db", "no_copy_web no_copy_db")
  add_task(site, edit current, "Patch")
  expect actions(current) == "hotfix restore_web start_web restore_db start_db"
}

test "a task is still under way after a repair has replaced all that was done of it" {
  var current = migration(done: 1)
  expect repair(site, edit current, "no_switch_web") == :repaired
  expect actions(current) == "restore_web start_web copy_db switch_db"
  expect not current.outline().contains("[x]")
  add_task(site, edit current, "Patch", "no_switch_web")
  expect actions(current) == "restore_web start_web hotfix copy_db switch_db"
  add_task(site, edit current, "Mail", "no_switch_web")
  expect top_level(current.nodes) == "Web Mail Patch Db"
}

test "that goes for one that a repair has left with no actions" {
  rules = "Web/skip if moved:\n{site}"
  var current = migration(done: 1, rules)
  expect repair(rules, edit current, "moved no_switch_web") == :repaired
  add_task(rules, edit current, "Patch", "moved")
  expect top_level(current.nodes) == "Web Patch Db"
}

test "a failure says why, and leaves the plan as it was" {
  var current = migration(done: each(0..4))
  before = current
  details = exhausted(() => add_task(site, edit current, "Patch", "no_hotfix no_reboot"))
  expect blockers(details) == ["hotfix was refused: blocked", "reboot was refused: blocked"]
  expect current == before
  expect add_task(site, edit current, "Patch", budget: 1) fails :out_of_steps(_)
  expect current == before
}

test "the task that's under way is free, and each node from the new task on costs a step" {
  var current = migration(done: 1)
  expect add_task(site, edit current, "Patch", budget: 4) fails :out_of_steps(_)
  add_task(site, edit current, "Patch", budget: 5)
  expect current.steps == 5
}

test "the new task is then repaired like any other" {
  var current = migration(done: 1)
  add_task(site, edit current, "Patch")
  expect repair(site, edit current, "no_hotfix") == :repaired
  expect actions(current) == "switch_web reboot copy_db switch_db"
}

const errand = """
  Shop/cash: -cash
  Shop/card: card
  Eat/cafe: -cash soup
  Eat/picnic: sandwich
  """

test "a way that spoils a later action gives way to the next" {
  var current = plan(errand, "Shop", "cash")
  add_task(errand, edit current, "Eat", "cash")
  expect actions(current) == "sandwich -cash"
}

test "if every way spoils a later action, that task isn't replanned to make room" {
  var current = plan(errand, "Shop", "cash")
  before = current
  expect failure(() => add_task(errand, edit current, "Eat", "cash no_sandwich")).explain() == """
    no plan: every alternative failed, in 6 steps
    stuck on:
      -cash was refused: needs cash
        in Shop: cash
        after adding Eat: cafe
    worked around:
      sandwich was refused: blocked
        in Eat: picnic
    """

  expect current == before
}

test "a plan that's already broken isn't repaired, and the refusal is the blocker" {
  (state, path) = each(("no_switch_web", "Web: live"), ("no_copy_db", "Db: live"))
  var current = migration(done: 1)
  before = current
  details = exhausted(() => add_task(site, edit current, "Patch", state))
  expect blockers(details) == ["{state[3..]} was refused: blocked"]
  expect "{details.blockers[0].path()[0]}" == path and current == before
}

test "if the task that's under way is stuck, that's the answer in no steps, whatever is added" {
  rules = "Move/live: copy switch\nPatch/m: -no_switch"
  keying = either_way()
  var current = plan(rules, "Move", "", 100, keying)
  current.mark_done()
  before = current
  why = failure(() => add_task(rules, edit current, "Patch", "no_switch", 0, keying))
  expect why is :exhausted(_) and why.details().steps == 0 and current == before

  expect why.details().blockers is [only]
    and only.cause == :refused("switch", "blocked")
    and only.path() == [Attempt<Text> { task: "Move", method: "live" }]
    and only.after_adding is none
  expect why.explain(limit: 0) == """
    no plan: every alternative failed, in 0 steps
    stuck on:
      and 1 more
    """
}

test "the new task may be what cures a later refusal" {
  rules = "{errand}\nBank/look: look\nBank/withdraw: +cash"
  var current = plan(rules, "Shop", "cash")
  add_task(rules, edit current, "Bank")
  expect actions(current) == "+cash -cash"
}

const outing = """
  Go/already there if town:
  Go/on foot: +town
  Eat/at home: -town soup
  Eat/picnic: sandwich
  Ride/bus: bus
  """

test "a way that undoes what a later task counted on gives way to the next" {
  var current = plan(outing, "Go Ride", "town")
  add_task(outing, edit current, "Eat", "town")
  expect current.outline() == "Eat: picnic\n  [ ] sandwich\nGo: already there\nRide: bus\n  [ ] bus"
}

test "if every way undoes it, the trace names that task and its method" {
  var current = plan(outing, "Go Ride", "town")
  before = current
  report = failure(() => add_task(outing, edit current, "Eat", "town no_sandwich")).explain()
  expect report.contains("""
    stuck on:
      Go's "already there" no longer holds
        in Go: already there
        after adding Eat: at home
    worked
    """)

  expect current == before
}

test "a method with no items that the world has undone doesn't stop a task from being added" {
  var current = plan(outing, "Go Ride", "town")
  expect repair(outing, edit current, "") == :unchanged
  add_task(outing, edit current, "Eat")
  expect current.outline() == "Eat: picnic\n  [ ] sandwich\nGo: already there\nRide: bus\n  [ ] bus"
}

test "that's judged at the method's turn, and not by the state now" {
  rules = "{outing}\nWalk/m: +town\nSpend/m: -ticket\nSpend/n: wait\nPay/paid if ticket:"
  var current = plan(rules, "Walk Go Pay", "ticket")
  add_task(rules, edit current, "Spend", "ticket")
  expect actions(current) == "wait +town"

  // Walking puts right what eating at home undoes.
  add_task(rules, edit current, "Eat", "ticket town")
  expect actions(current) == "-town soup wait +town"
}

test "one that comes after a refused action has to be offered, once the new task has cured that" {
  rules = "{outing}\nMend/m: -no_bus"
  var current = plan(rules, "Ride Go", "town")
  expect add_task(rules, edit current, "Mend", "no_bus") fails :exhausted(_)
  add_task(rules, edit current, "Mend", "no_bus town")
  expect actions(current) == "-no_bus bus"
}

const service = """
  Move/m: copy switch
  Start/already up if up:
  Start/boot unless up: +up
  Stop/m: -up
  """

test "once a plan has no action left, all its tasks are finished, even if it never had one" {
  var current = plan(service, each("Move Start", "Start"), "up")
  while current.next() is not none { current.mark_done() }
  add_task(service, edit current, "Stop", "up", keying: either_way())
  expect actions(current) == "-up" and top_level(current.nodes) == "Stop"
}

test "while an action is left, a later task with nothing to do isn't finished" {
  var current = plan(service, "Move Start", "up")
  current.mark_done()
  before = current
  expect add_task(service, edit current, "Stop", "up", keying: either_way()) fails :exhausted(_)
  expect current == before
}

test "a repair doesn't bring back a task of a plan that was carried out" {
  rules = "{service}\nCheck/m: ?up"
  var current = plan(rules, "Start", "up")
  add_task(rules, edit current, "Check", "up", keying: either_way())
  expect repair("{rules}\nCheck/skip: wait", edit current, "") == :repaired
  expect actions(current) == "wait"
}

test "tasks with nothing to do don't pile up" {
  rules = "Work/m: work\nEat/not hungry:"
  keying = either_way()
  var current = plan(rules, "Work")
  current.mark_done()
  for _ in 0..200 {
    add_task(rules, edit current, "Eat", keying: keying)
    expect top_level(current.nodes) == "Eat"
  }

  add_task(rules, edit current, "Work", budget: 2, keying: keying)
  expect top_level(current.nodes) == "Work"
}

const lunch = """
  Shop/on foot: GoTown wave
  GoTown/already there if town:
  GoTown/walk unless town: +town
  Lunch/at home: -town eat
  Lunch/at the inn: pay eat
  """

test "a method with no items that no longer holds is reported as that, with the way that undid it" {
  var current = plan(lunch, "Shop", "town")
  why = failure(() => add_task(lunch, edit current, "Lunch", "town no_pay", keying: either_way()))
  expect why.explain() == """
    no plan: every alternative failed, in 6 steps
    stuck on:
      GoTown's "already there" no longer holds
        in Shop: on foot > GoTown: already there
        after adding Lunch: at home
    worked around:
      pay was refused: blocked
        in Lunch: at the inn
    """

  blocker = why.details().blockers[0]
  expect blocker.cause
    == :no_longer_holds(Attempt<Text> { task: "GoTown", method: "already there" })
  expect blocker.after_adding == Attempt<Text> { task: "Lunch", method: "at home" }
}

test "a later action that's refused is reported with the way that came before it" {
  rules = "Ping/m: ?up\nPatch/hot: hotfix\nPatch/cold: -up"
  var current = plan(rules, "Ping", "up")
  why = failure(() => add_task(rules, edit current, "Patch", "up no_hotfix", keying: either_way()))
  expect why.explain() == """
    no plan: every alternative failed, in 5 steps
    stuck on:
      ?up was refused: needs up
        in Ping: m
        after adding Patch: cold
    worked around:
      hotfix was refused: blocked
        in Patch: hot
    """
}

test "a budget that runs out in a later task names the new one too" {
  (budget, ending) = each(
    (1, "stopped before hotfix\n    in Patch: hot"),
    (2, "stopped before Web\n    after adding Patch: hot"),
    (3, "stopped before copy_web\n    in Web: live\n    after adding Patch: hot"),
  )

  var current = migration(done: 0)
  expect failure(() => add_task(site, edit current, "Patch", "", budget, keying: either_way()))
    .explain()
    .ends_with(ending)
}

test "a dead end that's met in the new task and in a later one is shown in the later" {
  rules = """
    Shop/m: Pay ?open
    Pay/cash: -cash
    Eat/shut the shop: -open
    Eat/twice: -cash Pay
    Eat/once: -cash
    """

  var current = plan(rules, "Shop", "cash open")
  why = failure(() => add_task(rules, edit current, "Eat", "cash open", keying: either_way()))
  expect why.explain().ends_with("""
    worked around:
      -cash was refused: needs cash (2 times)
        in Shop: m > Pay: cash
        after adding Eat: once
    """)
}
