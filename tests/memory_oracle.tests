// What the tests of memory compare it with. None of this uses the package's search.

import htn { Item, NoPlan, Plan, Trace }
import ./failures { dead_ends }
import ./rulebook { Facts, whole_state }

type State = List<Text>

// Every state that each task can lead to from each state. It grows until nothing more is found, so
// it ends even where a search would recurse forever.
type Outcomes { rules: Text, known: Map<(State, Text), Set<State>> = Map(), has_grown: Bool = true }

fn Outcomes.after(edit self, start: State, items: [Item<Text, Text>]) -> Set<State> {
  var states = Set.of([start])
  for item in items {
    var next = Set<State>()
    for state in states {
      match item {
        :action(action) => if rulebook.apply(Set.of(state), action) is :ok(after) {
          next.add(whole_state(after))
        }
        :task(task) => {
          if not @known.has((state, task)) { @has_grown = true }
          next.add_all(@known.get_or_insert((state, task), Set()))
        }
      }
    }

    states = next
  }

  states
}

// Whether there's any plan for some items.
pub fn is_possible(rules: Str, start: Facts, items: [Item<Text, Text>]) -> Bool {
  var outcomes = Outcomes { rules }
  while replace(edit outcomes.has_grown, false) {
    if not outcomes.after(whole_state(start), items).is_empty() { return true }
    for (state, task) in outcomes.known.keys() {
      for method in rulebook.methods(rules, Set.of(state), task) {
        for each in outcomes.after(state, method.items) {
          if outcomes.known[(state, task)].add(each) { outcomes.has_grown = true }
        }
      }
    }
  }

  false
}

pub fn causes(details: Trace<Text, Text>) -> Set<Text> {
  Set.of(dead_ends(details).map(each => "{each.cause}"))
}

// The rules for a trace that's exhausted with a faithful key.
pub fn check_blockers(details: Trace<Text, Text>) {
  expect not details.blockers.is_empty()
  expect details.blockers.map(each => each.cause is :circle(_)).is_sorted()
}

// What came of a call.
pub type Outcome = found(Plan<Text, Text>) | failed(NoPlan<Text, Text>)

// The rules for a call with a faithful key, given what came of it without memory.
pub fn check_against_no_memory(remembered: Outcome, plain: Outcome) {
  match plain {
    :found(expected) => {
      expect remembered is :found(given)
        and given.nodes == expected.nodes
        and given.steps <= expected.steps
    }
    :failed(:exhausted(expected)) => {
      expect remembered is :failed(:exhausted(details))
        and details.steps <= expected.steps
        and causes(details) == causes(expected)
    }
    :failed(:out_of_steps(so_far)) => if remembered is :failed(:exhausted(details)) {
      expect causes(details).has_all(causes(so_far))
    }
  }
}
