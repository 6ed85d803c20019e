import htn { Attempt }
import random
import ./failures { blockers, failure }
import ./problems
import ./rulebook { plan }

const burglary = """
  Rob/by night: Enter grab
  Enter/door: ?key
  Enter/window: Climb
  """

test "a trace has each stuck task, and why it was stuck" {
  stuck_on = failure(() => plan(burglary, "Rob")).details().blockers
  expect stuck_on.map(each => each.cause) == [:refused("?key", "needs key"), :no_method("Climb")]
  expect stuck_on[1].path() == [
    Attempt<Text> { task: "Rob", method: "by night" },
    Attempt<Text> { task: "Enter", method: "window" },
  ]
}

test "a failure is explained in a report, or in one line" {
  why = failure(() => plan(burglary, "Rob"))
  expect "{why}" == "no plan: every alternative failed, in 4 steps (?key was refused: needs key)"
  expect why.explain() == """
    no plan: every alternative failed, in 4 steps
    stuck on:
      ?key was refused: needs key
        in Rob: by night > Enter: door
      no method applies to Climb
        in Rob: by night > Enter: window
    """

  expect why.explain(limit: 1).ends_with("Enter: door\n  and 1 more")
}

test "a dead end that's met again is counted, and listed once" {
  expect failure(() => plan("Toss/heads:\nToss/tails:", "Toss Toss Toss Win")).explain() == """
    no plan: every alternative failed, in 15 steps
    stuck on:
      no method applies to Win (8 times)
    """
}

test "when the budget runs out, the trace shows where the search was" {
  why = failure(() => plan("A/x: A", "A", budget: 100))
  expect why.details().blockers[0].path().size == 100
  expect why.explain() == """
    no plan yet: the budget of 100 steps ran out
    stuck on:
      stopped before A
        in A: x > A: x > A: x > A: x > (92 more) > A: x > A: x > A: x > A: x
    """
}

test "a long detour that was worked around isn't blamed for an early obstacle" {
  rules = """
    Errand/in town: Travel Shop
    Travel/bus: queue wait wait ?bus
    Travel/on foot: walk
    Travel/taxi: call wait wait ?taxi
    """

  expect failure(() => plan(rules, "Errand")).explain() == """
    no plan: every alternative failed, in 12 steps
    stuck on:
      no method applies to Shop
        in Errand: in town
    worked around:
      ?bus was refused: needs bus
        in Errand: in town > Travel: bus
      ?taxi was refused: needs taxi
        in Errand: in town > Travel: taxi
    """
}

test "a dead end that's harmless in one task and fatal in another is shown where it's fatal" {
  rules = "Snack/buy: Pay\nSnack/skip:\nRent/monthly: Pay\nPay/cash: -cash"
  details = failure(() => plan(rules, "Snack Rent")).details()
  expect details.avoided.is_empty()
  expect details.blockers.map(each => "{each.path()[0]}") == ["Rent: monthly"]
}

test "getting further in another breakdown of a task doesn't clear a blocker" {
  rules = "Pack/light:\nPack/key: +key\nEnter/door: ?key ?code"
  expect blockers(failure(() => plan(rules, "Pack Enter")).details())
    == ["?key was refused: needs key", "?code was refused: needs code"]
}

test "the same dead end is listed for each task and method that it's directly under" {
  stuck_on = failure(() => plan("Pay/shop: -cash\nPay/bar: -cash", "Pay")).details().blockers
  expect stuck_on.map(each => "{each.path()[0]}") == ["Pay: shop", "Pay: bar"]
}

test "the place where the budget ran out comes before the dead ends" {
  why = failure(() => plan("Enter/door: ?key\nEnter/window: climb", "Enter", budget: 2))
  expect blockers(why.details()) == ["stopped before climb", "?key was refused: needs key"]
}

test "a report lists ten dead ends, and counts only those that it leaves out" {
  (count, ending) = each((10, "in A: m9"), (11, "in A: m9\n  and 1 more"))
  rules = List.filled_by(count, i => "A/m{i}: ?x").join("\n")
  expect failure(() => plan(rules, "A")).explain().ends_with(ending)
}

test "a path is shortened only if that hides at least two tasks" {
  expect not failure(() => plan("A/x: A", "A", budget: 9)).explain().contains("more")
  expect failure(() => plan("A/x: A", "A", budget: 10)).explain().contains("(2 more)")
}

// A path as the report should show it, given all of it.
fn shortened(path: [Attempt<Text>]) -> Text {
  labels = path.map(attempt => "{attempt}")
  if path.size < 10 { return labels.join(" > ") }
  "{labels.first_items(4).join(" > ")} > ({path.size - 8} more) > {labels.last_items(4).join(" > ")}"
}

test "a report shows the ends of each path that the trace has" (seed: u32) {
  var rng = random.new(seed)
  for _ in 0..10 {
    problem = problems.draw(edit rng, with_recursion: true)
    why = failure(() => plan(problem.rules, "{problem.tasks} End", budget: rng.below(100)))
    paths = (why.details().blockers + why.details().avoided).map(each => each.path())
    shown = why.explain(limit: 200)
      .lines()
      .filter_map(line => line.strip_prefix("    in ").map(path => "{path}"))
    expect shown == paths.filter(path => not path.is_empty()).map(path => shortened(path))
  }
}
