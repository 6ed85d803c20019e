// Reads a rulebook's plans, without any of the package's code.

import htn { Item, Node }
import ./rulebook { Facts, facts }

pub type Line = Node<Text, Text>

pub fn end_of(lines: [Line], at: Size) -> Size {
  after = lines[at + 1..]
  at + 1 + (after.find_where(line => line.depth <= lines[at].depth) else after.size)
}

pub fn is_empty_task(lines: [Line], at: Size) -> Bool {
  lines[at].kind is :task(_, _) and end_of(lines, at) == at + 1
}

pub fn word(line: Line) -> Text {
  match line.kind {
    :task(name, _) | :action(name) | :done(name) => name
  }
}

pub fn item_of(line: Line) -> Item<Text, Text> {
  if line.kind is :task(_, _) { :task(word(line)) } else { :action(word(line)) }
}

pub fn to_do(lines: [Line]) -> Text {
  lines.filter(line => line.kind is :action(_)).map(word).join(" ")
}

pub fn top_level(lines: [Line]) -> Text {
  lines.filter(line => line.depth == 0).map(word).join(" ")
}

pub fn first_refused(lines: [Line], start: Str) -> Size? {
  var state = facts(start)
  for at, line in lines {
    :action(action) = line.kind else continue
    :ok(next) = rulebook.apply(state, action) else return at
    state = next
  }

  none
}

pub fn state_after(lines: [Line], start: Str) -> Facts? {
  var state = facts(start)
  for action in to_do(lines).words() {
    :ok(next) = rulebook.apply(state, action) else return none
    state = next
  }

  some(state)
}

pub fn unfinished(lines: [Line]) -> [Line] {
  if to_do(lines).is_empty() { return lines[lines.size..] }
  end = end_of(lines, 0)
  is_finished = to_do(lines[..end]).is_empty() and lines.any(line => line.kind is :done(_))
  if is_finished { unfinished(lines[end..]) } else { lines }
}

// The positions of the lines that are directly under a task, or else at the top.
pub fn children(lines: [Line], parent: Size?) -> List<Size> {
  var found = List<Size>(), at: Size = if parent is some(task) { task + 1 } else { 0 }
  while at < lines.size and (parent is none or lines[at].depth > lines[parent else 0].depth) {
    found.push(at)
    at = end_of(lines, at)
  }

  found
}
