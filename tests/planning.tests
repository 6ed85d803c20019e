import ./rulebook { actions, plan }

const errands = """
  Shop/in town: Travel -cash
  Travel/already there: ?in_town
  Travel/taxi: -cash ride
  Travel/on foot: walk
  Rest/not tired:
  """

test "tasks are done in order, each by its first method that works" {
  expect actions(plan(errands, "Travel Rest Travel", "cash")) == "-cash ride walk"
}

test "a dead end goes back into a task that had seemed settled" {
  expect actions(plan(errands, "Shop", "cash")) == "walk -cash"
  expect actions(plan(errands, "Travel Shop", "cash")) == "walk walk -cash"
}

const doors = """
  Fetch/key: +key
  Fetch/nothing:
  Enter/unlock if key: unlock
  Enter/knock unless key: knock
  """

test "methods are offered for the state that the earlier actions lead to" {
  expect actions(plan(doors, "Enter Fetch Enter")) == "knock +key unlock"
}

test "after a dead end, methods are offered for the state that the search went back to" {
  expect actions(plan(doors, "Fetch Enter", "no_unlock")) == "knock"
}

test "a plan remembers its decomposition, and nothing of the dead ends" {
  expect plan(errands, "Shop Rest", "cash").outline() == """
    Shop: in town
      Travel: on foot
        [ ] walk
      [ ] -cash
    Rest: not tired
    """
}

test "no tasks take no steps" { expect plan(errands, "", budget: 0).nodes.is_empty() }

test "a step takes up one task or one action" {
  // Travel, ?in_town, -cash and walk.
  expect plan(errands, "Travel", budget: 4).steps == 4
  expect plan(errands, "Travel", budget: each(0..4)) fails :out_of_steps(_)
}

test "exhaustion is reported as soon as the last alternative has failed" {
  expect plan(errands, "Travel", "no_walk", budget: 3) fails :out_of_steps(_)
  expect plan(errands, "Travel", "no_walk", budget: 4) fails :exhausted(_)
  expect plan(errands, "Unknown", budget: 1) fails :exhausted(_)
}

test "endless recursion runs out of steps, and not of stack" {
  expect plan("Loop/again: Loop tick", "Loop", budget: 100_000) fails :out_of_steps(_)
}

test "a plan hands out its actions one at a time, and remembers which are done" {
  var trip = plan(errands, "Rest Shop Rest", "cash")
  expect trip.next() == "walk"
  trip.mark_done()
  expect trip.next() == "-cash" and actions(trip) == "-cash"
  expect trip.outline().contains("    [x] walk\n  [ ] -cash")
  trip.mark_done()
  expect trip.next() is none and trip.remaining().is_empty()
}
