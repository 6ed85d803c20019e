// Random rulebooks. With so few tasks and facts, one task often helps or spoils another, or
// changes which methods it's offered.

import random { Rng }

const task_names: List<Text> = ["A", "B", "C", "D"]
const action_names: List<Text> = ["+x", "+y", "+z", "-x", "-y", "-z", "?x", "?y", "?z", "p", "q"]
const conditions: List<Text> = [" if x", " if y", " if z", " unless x", " unless y", " unless z"]
const fact_names: List<Text> = ["x", "y", "z", "no_p", "no_q"]

pub data Problem { rules: Text, tasks: Text, state: Text }

// Without recursion, a task only uses those after it in the alphabet, so every search ends.
pub fn draw(edit rng: Rng, with_recursion: Bool) -> Problem {
  var rules = ""
  for index, task in task_names {
    subtasks = task_names[(if with_recursion { 0 } else { index + 1 })..]
    for number in 0..(if rng.below(12) == 0 { 0 } else { 1 + rng.below(3) }) {
      condition = if rng.below(3) == 0 { pick(edit rng, conditions) } else { "" }
      rules.add("{task}/m{number}{condition}:")
      for _ in 0..rng.below(4) {
        is_task = not subtasks.is_empty() and rng.below(5) < 2
        rules.add(" {pick(edit rng, if is_task { subtasks } else { action_names })}")
      }

      rules.add("\n")
    }
  }

  tasks = List.filled_by(1 + rng.below(3), _ => pick(edit rng, task_names))
  Problem { rules, tasks: tasks.join(" "), state: draw_state(edit rng) }
}

const tangle_actions: List<Text> = ["+x", "+x", "+y", "-x", "-x", "-y", "?x", "?y", "p", "p", "q"]

const tangle_conditions: List<Text> = [
  " if x", " unless x", " if y", " unless y", " unless no_p", " if no_p",
]

// With two facts and many short methods, a search keeps coming back to where it has been. A task
// recurses only as its last item, so there are only so many situations.
pub fn draw_tangle(edit rng: Rng, with_circles: Bool) -> Problem {
  var rules = ""
  for index, task in task_names {
    subtasks = task_names[index + 1..]
    for number in 0..2 + rng.below(3) {
      condition = if rng.below(2) == 0 { pick(edit rng, tangle_conditions) } else { "" }
      rules.add("{task}/m{number}{condition}:")
      for _ in 0..rng.below(3) + rng.below(2) {
        is_task = not subtasks.is_empty() and rng.below(2) == 0
        rules.add(" {pick(edit rng, if is_task { subtasks } else { tangle_actions })}")
      }

      rules.add(if with_circles and rng.below(3) == 0 { " {task}\n" } else { "\n" })
    }
  }

  tasks = List.filled_by(2 + rng.below(3), _ => pick(edit rng, task_names))
  Problem { rules, tasks: tasks.join(" "), state: draw_state(edit rng) }
}

// Puts the tasks in one that can be started only once, and ends it with one that needs some facts.
// Starting over mends most random plans, which would hide an alternative that repair has missed.
pub fn as_one_job(problem: Problem) -> Problem {
  job = "Job/m if new: -new {problem.tasks} Check\nCheck/a: ?ok\nCheck/b: ?x ?y\n"
  Problem { rules: problem.rules + job, tasks: "Job", state: "new ok {problem.state}" }
}

pub fn draw_task(edit rng: Rng) -> Text { pick(edit rng, task_names) }

pub fn draw_state(edit rng: Rng) -> Text { fact_names.filter(_ => rng.below(2) == 0).join(" ") }

// How many ways there are to break down some items, whatever the state. The rules can't recurse.
pub fn count_decompositions(rules: Str, items: Str) -> F64 {
  var count = 1.0
  for word in items.words() {
    bodies = rules.lines().filter_map(line => (try line.strip_prefix("{word}/")).cut(':').1)
    count *= max(1.0, bodies.sum(body => count_decompositions(rules, body)))
  }

  count
}

fn pick(edit rng: Rng, names: [Text]) -> Text { names[rng.below(names.size)] }
