// A domain that a test can write in a few lines.
//
// Each line of a rulebook is a method, as in "Travel/drive: Refuel ?car go". Words that start with
// a capital are tasks, and the rest are actions. The state is a set of facts: "+x" adds x, "?x"
// needs it, and "-x" needs it and uses it up. Any action "a" is refused while "no_a" is a fact.
//
// A method such as "Travel/drive if car: go" is offered only while car is a fact, and one such as
// "Travel/walk unless car: go" only while it isn't.

import htn { Applied, Item, Method, Plan }
import ./calls

pub type Facts = Set<Text>

pub fn facts(names: Str) -> Facts { Set.of(words(names)) }

fn words(text: Str) -> List<Text> { text.words().map(word => "{word}") }

pub fn methods(rules: Str, state: Facts, task: Str) -> List<Method<Text, Text>> {
  rules.lines().filter_map(line => {
    (head, body) = (try line.strip_prefix("{task}/")).cut(':')
    (unconditional, needed) = head.cut_text(" if ")
    (name, barred) = unconditional.cut_text(" unless ")
    if needed is some(fact) and not state.has(fact) { return none }
    if barred is some(fact) and state.has(fact) { return none }
    some(Method { name, items: words(try body).map(item) })
  })
}

// Whether a task is offered any method with no items.
pub fn needs_nothing(rules: Str, state: Facts, task: Str) -> Bool {
  methods(rules, state, task).any(method => method.items.is_empty())
}

// Adds a task such as "Idle_A" for each task, which has just its methods with no items.
pub fn with_idle_tasks(rules: Str) -> Text {
  idle = rules.lines().filter(line => line.ends_with(":")).map(line => "Idle_{line}\n")
  "{rules}\n{idle.join("")}"
}

fn item(word: Text) -> Item<Text, Text> {
  if word[0] is 'A'..='Z' { :task(word) } else { :action(word) }
}

pub fn apply(state: Facts, action: Text) -> Applied<Facts> {
  if state.has("no_{action}") { return :refused("blocked") }
  fact = action[1..]
  if action[0] is '?' | '-' and not state.has(fact) { return :refused("needs {fact}") }

  var next = copy state
  if action[0] == '+' { next.add(fact) }
  if action[0] == '-' { _ = next.swap_remove(fact) }
  :ok(next)
}

// A Set can't be a key, so this lists the facts.
pub fn whole_state(state: Facts) -> List<Text> { state.keys().sorted() }

// What a search with memory takes as its key. The last of these is unfaithful.
pub type Keying = whole | what_rules_read | only_x

pub fn key(keying: Keying, rules: Str, state: Facts) -> List<Text> {
  whole_state(state).filter(fact => match keying {
    :whole => true
    :what_rules_read => fact.starts_with("no_")
      or ["?", "-", " if ", " unless "].any(reader => rules.contains(reader + fact))
    :only_x => fact == "x"
  })
}

// Has a test run without memory, and again with the whole state as the key.
pub fn either_way() -> Keying? { each(none, some(Keying.whole)) }

// This call and the next two use memory only if they're given a `keying`.
pub fn plan(
  rules: Str,
  tasks: Str,
  state: Str = "",
  budget: Size = 1000,
  keying: Keying? = none,
) -> Plan<Text, Text> {
  calls.plan(
    with_memory: keying is not none,
    facts(state),
    words(tasks),
    (now, task) => methods(rules, now, task),
    apply,
    now => key(keying else :whole, rules, now),
    budget,
  )
}

pub fn repair(
  rules: Str,
  edit current: Plan<Text, Text>,
  state: Str,
  budget: Size = 1000,
  keying: Keying? = none,
) -> htn.Repair {
  calls.repair(
    with_memory: keying is not none,
    facts(state),
    edit current,
    (now, task) => methods(rules, now, task),
    apply,
    now => key(keying else :whole, rules, now),
    budget,
  )
}

pub fn add_task(
  rules: Str,
  edit current: Plan<Text, Text>,
  added: Text,
  state: Str = "",
  budget: Size = 100,
  keying: Keying? = none,
) {
  calls.add_task(
    with_memory: keying is not none,
    facts(state),
    edit current,
    added,
    (now, task) => methods(rules, now, task),
    apply,
    now => key(keying else :whole, rules, now),
    budget,
  )
}

pub fn plan_with_memory(
  rules: Str,
  tasks: Str,
  state: Str = "",
  budget: Size = 1000,
) -> Plan<Text, Text> {
  plan(rules, tasks, state, budget, keying: :whole)
}

pub fn repair_with_memory(
  rules: Str,
  edit current: Plan<Text, Text>,
  state: Str,
  budget: Size = 1000,
) -> htn.Repair {
  repair(rules, edit current, state, budget, keying: :whole)
}

pub fn actions(found: Plan<Text, Text>) -> Text { found.remaining().join(" ") }
