// A domain that a test can write in a few lines.
//
// Each line of a rulebook is a method, as in "Travel/drive: Refuel ?car go". Words that start with
// a capital are tasks, and the rest are actions. The state is a set of facts: "+x" adds x, "?x"
// needs it, and "-x" needs it and uses it up. Any action "a" is refused while "no_a" is a fact.
//
// A method such as "Travel/drive if car: go" is offered only while car is a fact, and one such as
// "Travel/walk unless car: go" only while it isn't.

import htn { Applied, Item, KeyOf, Method, Plan }

pub type Facts = Set<Text>

pub fn facts(names: Str) -> Facts { Set.of(words(names)) }

fn words(text: Str) -> List<Text> { text.words().map(word => "{word}") }

pub fn methods(rules: Str, state: Facts, task: Str) -> List<Method<Text, Text>> {
  rules.lines().filter_map(line => {
    (head, body) = (try line.strip_prefix("{task}/")).cut(':')
    (unconditional, needed) = head.cut_text(" if ")
    (name, barred) = unconditional.cut_text(" unless ")
    if needed is some(fact) and not state.has(fact) { return none }
    if barred is some(fact) and state.has(fact) { return none }
    some(Method { name, items: words(try body).map(item) })
  })
}

// Whether a task is offered any method with no items.
pub fn needs_nothing(rules: Str, state: Facts, task: Str) -> Bool {
  methods(rules, state, task).any(method => method.items.is_empty())
}

// Adds a task such as "Idle_A" for each task, which has just its methods with no items.
pub fn with_idle_tasks(rules: Str) -> Text {
  idle = rules.lines().filter(line => line.ends_with(":")).map(line => "Idle_{line}\n")
  "{rules}\n{idle.join("")}"
}

fn item(word: Text) -> Item<Text, Text> {
  if word[0] is 'A'..='Z' { :task(word) } else { :action(word) }
}

pub fn apply(state: Facts, action: Text) -> Applied<Facts> {
  if state.has("no_{action}") { return :refused("blocked") }
  fact = action[1..]
  if action[0] is '?' | '-' and not state.has(fact) { return :refused("needs {fact}") }

  var next = copy state
  if action[0] == '+' { next.add(fact) }
  if action[0] == '-' { _ = next.swap_remove(fact) }
  :ok(next)
}

pub fn plan(rules: Str, tasks: Str, state: Str = "", budget: Size = 1000) -> Plan<Text, Text> {
  htn.plan(facts(state), words(tasks), (now, task) => methods(rules, now, task), apply, budget)
}

// A Set can't be a key, so this lists the facts.
pub fn whole_state(state: Facts) -> List<Text> { state.keys().sorted() }

pub fn plan_with_memory(
  rules: Str,
  tasks: Str,
  state: Str = "",
  budget: Size = 1000,
  key: KeyOf<Facts, List<Text>> = whole_state,
) -> Plan<Text, Text> {
  htn.plan_with_memory(
    facts(state),
    words(tasks),
    (now, task) => methods(rules, now, task),
    apply,
    key,
    budget,
  )
}

pub fn repair(
  rules: Str,
  edit current: Plan<Text, Text>,
  state: Str,
  budget: Size = 1000,
) -> htn.Repair {
  htn.repair(facts(state), edit current, (now, task) => methods(rules, now, task), apply, budget)
}

pub fn repair_with_memory(
  rules: Str,
  edit current: Plan<Text, Text>,
  state: Str,
  budget: Size = 1000,
  key: KeyOf<Facts, List<Text>> = whole_state,
) -> htn.Repair {
  htn.repair_with_memory(
    facts(state),
    edit current,
    (now, task) => methods(rules, now, task),
    apply,
    key,
    budget,
  )
}

pub fn add_task(
  rules: Str,
  edit current: Plan<Text, Text>,
  added: Text,
  state: Str = "",
  budget: Size = 100,
) {
  htn.add_task(
    facts(state),
    edit current,
    added,
    (now, task) => methods(rules, now, task),
    apply,
    budget,
  )
}

pub fn add_task_with_memory(
  rules: Str,
  edit current: Plan<Text, Text>,
  added: Text,
  state: Str = "",
  budget: Size = 100,
  key: KeyOf<Facts, List<Text>> = whole_state,
) {
  htn.add_task_with_memory(
    facts(state),
    edit current,
    added,
    (now, task) => methods(rules, now, task),
    apply,
    key,
    budget,
  )
}

pub fn actions(found: Plan<Text, Text>) -> Text { found.remaining().join(" ") }
