import htn { Plan }
import ./failures { blockers, exhausted }
import ./rulebook { actions, plan, repair }

// Plans in one state, carries out some actions, and returns what's left after a repair in another.
fn after_surprise(rules: Str, tasks: Str, before: Str, done: Size, after: Str) -> Text {
  var current = plan(rules, tasks, before)
  for _ in 0..done { current.mark_done() }
  outcome = repair(rules, edit current, after)
  expect outcome == :repaired
  actions(current)
}

// Planned with "no_suit no_cake". A fresh plan would bring those back, which shows what's
// replanned.
const evening = """
  Evening/out: Dress Travel Eat
  Evening/in: read
  Dress/smart: suit
  Dress/casual: jeans
  Travel/drive: Fuel drive
  Travel/bus: bus
  Fuel/pump: park pump
  Fuel/can: can
  Eat/dessert: cake
  Eat/light: soup
  """

test "a plan that still works is left alone, even with no budget or a better plan to be had" {
  var current = plan(evening, "Evening", "no_suit no_cake")
  current.mark_done()
  before = current
  expect repair(evening, edit current, "no_jeans", budget: 0) == :unchanged
  expect current == before
}

test "repair widens no further than it has to" {
  (after, expected) = each(
    ("no_pump", "jeans can drive soup"),
    ("no_pump no_can", "jeans bus soup"),
    ("no_pump no_drive", "jeans bus soup"),
    ("no_pump no_can no_bus", "read"),
    ("no_jeans no_soup", "suit park pump drive cake"),
    ("no_pump no_soup", "jeans can drive cake"),
  )

  expect after_surprise(evening, "Evening", "no_suit no_cake", 0, after) == expected
}

test "what's done stays done, and a task that's under way is replanned from where things stand" {
  var current = plan(evening, "Eat Evening", "no_suit no_cake")
  for _ in 0..3 { current.mark_done() }
  expect repair(evening, edit current, "no_pump") == :repaired
  expect current.next() == "can"
  expect current.outline() == """
    Evening: out
      Dress: casual
        [x] jeans
      Travel: drive
        Fuel: can
          [ ] can
        [ ] drive
      Eat: light
        [ ] soup
    """
}

test "a failed repair says why, and leaves the plan as it was" {
  var current = plan(evening, "Travel")
  before = current
  expect repair(evening, edit current, "no_drive", budget: 2) fails :out_of_steps(_)
  report = { "{repair(evening, edit current, "no_drive no_bus")}" } catch e { e.explain() }
  expect current == before
  expect report == """
    no plan: every alternative failed, in 9 steps
    stuck on:
      drive was refused: blocked (3 times)
        in Travel: drive
      bus was refused: blocked
        in Travel: bus
    """
}

test "a replacement that spoils a later action gives way to the task's next method" {
  rules = "Shop/m: -home Travel -cash\nTravel/a: bus\nTravel/b: -cash taxi\nTravel/c: walk"
  expect after_surprise(rules, "Shop", "home cash", 1, "cash no_bus") == "walk -cash"
}

const hike = """
  Wake/m: -asleep stretch
  Pack/light: snack water
  Pack/full: snack +coat
  Hike/dry: ?sun
  Hike/wet: ?coat
  """

test "past a top-level task, repair replans those that haven't been started" {
  expect after_surprise(hike, "Wake Pack Hike", "asleep sun", 1, "") == "stretch snack +coat ?coat"
}

test "as a last resort it starts over on the task that's under way, but never a finished one" {
  expect after_surprise(hike, "Pack Hike", "sun", 1, "") == "snack +coat ?coat"
  expect after_surprise(hike, "Pack Hike", "sun", 2, "") fails :exhausted(_)
}

test "a finished task with no actions stays finished through a second repair" {
  rules = "Prepare/no need:\nPrepare/m: +x\nWork/a: one two\nWork/b: three\nWork/c: ?x"
  var current = plan(rules, "Prepare Work")
  current.mark_done()
  expect repair(rules, edit current, "no_two") == :repaired
  expect repair(rules, edit current, "no_two no_three") fails :exhausted(_)
}

test "many small repairs don't multiply the cost of a last one that's impossible" {
  rules = "Move/m: Copy check\nCopy/fast: link\nCopy/slow: disk\nEnd/m: switch"
  var current = plan(rules, "Move ".repeat(50) + "End")
  expect repair(rules, edit current, "no_link no_switch", budget: 2000) fails :exhausted(_)
}

test "if the smallest repair spoils an action further on, the next wider task is still tried" {
  rules = """
    Shop/m: -home Travel -cash
    Travel/drive: Fuel drive
    Travel/on foot: walk
    Fuel/free: can
    Fuel/paid: -cash pump
    """

  expect after_surprise(rules, "Shop", "home cash", 1, "cash no_can") == "walk -cash"
}

test "a later task can be repaired even though it worked after an earlier try" {
  rules = """
    Shop/m: -home Travel Enter -cash
    Travel/a: bus
    Travel/b: -cash taxi
    Travel/c: -pass train
    Enter/a: ?pass
    Enter/b: queue
    """

  expect after_surprise(rules, "Shop", "home cash pass", 1, "cash pass no_bus")
    == "-pass train queue -cash"
}

test "a dead end on a second pass through an old task is a blocker too" {
  var current = plan("Pack/a: one\nWork/m: ?x ?y rest", "Pack Work", "x y")
  rules = "Pack/b: two\nPack/c: +x"
  report = { "{repair(rules, edit current, "no_one")}" } catch e { e.explain() }
  expect report.cut_text("worked around").0.contains("?y was refused")
}

test "a task is still under way after a repair has replaced all that was done of it" {
  rules = "{hike}\nWash/shower: undress shower\nWash/sink: splash"
  var current = plan("{rules}\nRise/only once: Wash", "Rise Pack Hike", "sun")
  current.mark_done()
  expect repair(rules, edit current, "sun no_shower") == :repaired
  expect repair(rules, edit current, "no_shower") == :repaired
  expect actions(current) == "splash snack +coat ?coat"
}

test "a replanned task is offered methods for the state that the actions before it lead to" {
  rules = """
    Visit/m: -home +key Enter
    Enter/bell: ring
    Enter/shout if home: shout
    Enter/knock unless key: knock
    Enter/unlock if key: unlock
    """

  expect after_surprise(rules, "Visit", "home", 0, "home no_ring") == "-home +key unlock"
  expect after_surprise(rules, "Visit", "home", 2, "no_ring") == "knock"
}

test "a method that's no longer offered is kept for as long as its actions work" {
  rules = "Swim/m if sun: swim\nEat/a: cake\nEat/b: soup"
  var current = plan(rules, "Swim Eat", "sun")
  expect repair(rules, edit current, "") == :unchanged
  expect repair(rules, edit current, "no_cake") == :repaired and actions(current) == "swim soup"
}

const shopping = """
  Shop/in person: +town buy
  Shop/by phone: call
  Go/already there if town:
  """

test "a task that needed nothing is planned again if the repair takes away what it counted on" {
  expect after_surprise("{shopping}\nGo/on foot: +town", "Shop Go", "", 0, "no_buy") == "call +town"
  expect after_surprise(shopping, "Shop Go", "", 0, "no_buy") fails :exhausted(_)
}

test "if that task has no other method, the repair finds another way to give it what it needs" {
  rules = "{shopping}\nShop/at the market: +town haggle"
  expect after_surprise(rules, "Shop Go", "", 0, "no_buy") == "+town haggle"
}

test "such a task is planned again even if it comes before the refused action" {
  rules = """
    Dress/for town: boots +town
    Dress/for rain: +coat
    Go/already there if town:
    Go/on foot: +town
    Hike/dry: ?sun
    Hike/wet: ?coat
    """

  expect after_surprise(rules, "Dress Go Hike", "sun", 1, "") == "+coat +town ?coat"
}

test "a task that still needs nothing is kept, even if a better method would now work" {
  rules = "Go/for fun: stroll\n{shopping}"
  expect after_surprise(rules, "Shop Go", "no_stroll", 0, "town no_buy") == "call"
}

test "a dead end that a wider repair gets past isn't a blocker" {
  rules = "{hike}\nCamp/m: pitch"
  var current = plan(rules, "Pack Hike Camp", "sun")
  expect blockers(exhausted(() => repair(rules, edit current, "no_pitch")))
    == ["pitch was refused: blocked"]
}

// "-home" can be done only once, so the trip can't be started over.
const trip = """
  Trip/m: -home Pack Hike
  Pack/light: snack
  Pack/warm: +coat
  Hike/stroll: ?sun
  Hike/trudge: ?coat
  """

test "an earlier part of a task that's under way is replanned for a later part's sake" {
  expect after_surprise(trip, "Trip", "home sun", 1, "") == "+coat ?coat"
}

test "that goes for parts at any depth, and keeps the methods of the tasks that are under way" {
  (tasks, expected) = each(
    ("Outing", "lock +coat ?coat"),
    ("Leave Hike", "lock +coat ?coat"),
    ("Holiday", "lock +coat drive ?coat rest"),
  )

  rules = """
    {trip}
    Leave/m if home: -home lock Pack
    Outing/m if home: Leave Hike
    Holiday/m if home: Leave drive Arrive rest
    Arrive/m: Hike
    """

  expect after_surprise(rules, tasks, "home sun", 1, "") == expected
}

test "a part with no actions can be replanned too" {
  rules = "Trip/m: -home Dress Hike\nDress/as is:\n{trip}\nDress/warmly: +coat"
  expect after_surprise(rules, "Trip", "home sun", 1, "") == "+coat ?coat"
}

test "a part that's half done is started over only after the parts ahead, and a finished one never" {
  rules = "Walk/m: -home Dress Pack Hike\nDress/light: hat boots\nDress/warm: hat +coat\n{trip}"
  expect after_surprise(rules, "Walk", "home sun", 2, "") == "boots +coat ?coat"

  without_pack = rules.replace("Dress Pack", "Dress")
  expect after_surprise(without_pack, "Walk", "home sun", 2, "") == "hat +coat ?coat"
  expect after_surprise(without_pack, "Walk", "home sun", 3, "") fails :exhausted(_)
}

test "a task keeps its method after a repair has replaced all that was done of it" {
  rules = "{trip}\nRise/m if home: Wash Pack Hike\nWash/shower: -home shower\nWash/sink: splash"
  var current = plan(rules, "Rise", "home sun")
  current.mark_done()
  expect repair(rules, edit current, "sun no_shower") == :repaired
  expect repair(rules, edit current, "no_shower") == :repaired
  expect actions(current) == "splash +coat ?coat"
}

test "once it goes back for a later task's sake, repair uses only methods that are offered now" {
  rules = "Day/m: -home Pack Swim Hike\nSwim/m if sun: swim\n{trip}"
  expect after_surprise(rules, "Day", "home sun", 1, "") fails :exhausted(_)
  expect after_surprise("{rules}\nSwim/skip:", "Day", "home sun", 1, "") == "+coat ?coat"

  swim_first = rules.replace("Pack Swim", "wait Swim Pack")
  expect after_surprise(swim_first, "Day", "home sun", 1, "") fails :exhausted(_)
}

test "the last resort shows the dead end that it couldn't get past" {
  rules = "Tour/m: -home Pack Hike pitch\n{trip}"
  var current = plan(rules, "Tour", "home sun")
  current.mark_done()

  // The hike was worked around. Pitching wasn't, and nor was starting the tour over.
  expect blockers(exhausted(() => repair(rules, edit current, "no_pitch")))
    == ["-home was refused: needs home", "pitch was refused: blocked"]
}

test "many small repairs inside a task that's under way don't multiply the cost either" {
  rules = "Move/m: Copy check\nCopy/fast: link\nCopy/slow: disk\nEnd/m: switch"
  var current = plan("{rules}\nJob/m: start {"Move ".repeat(50)} End", "Job")
  current.mark_done()
  expect repair(rules, edit current, "no_link no_switch", budget: 2000) fails :exhausted(_)
}

test "a dead end that a second pass through an old task gets past isn't a blocker" {
  var current = plan("Go/m: start on\nWork/m: ?x ?y rest", "Go Work", "x y")
  current.mark_done()
  stuck_on = blockers(exhausted(() => repair("Go/b: +x", edit current, "")))
  expect stuck_on.has("?y was refused: needs y") and not stuck_on.has("?x was refused: needs x")
}

test "when a repair runs out of steps, the trace shows where in the old plan it was" {
  (budget, place) = each(
    (5, "stopped before Fuel\n    in Evening: out > Travel: drive\n"),
    (6, "stopped before park\n    in Evening: out > Travel: drive > Fuel: pump\n"),
  )

  var current = plan(evening, "Evening")
  report = { "{repair(evening, edit current, "no_suit", budget)}" } catch e { e.explain() }
  expect report.contains(place)
}
