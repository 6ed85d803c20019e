// Gives each list of items a number, so that two of any length can be compared in constant time.

import ./domain { Item }

// The number of the list that has no items.
pub const empty: Size = 0

data Cell<Task: Owned, Action: Owned> { first: Item<Task, Action>, rest: Size }

// `from_task` is the number of the list without the actions that it starts with.
data Summary { length: Size, from_task: Size }

// A list's number is one more than its position here.
pub type Agendas<Task: Owned + Copy + Key, Action: Owned + Copy + Key> {
  cells: Map<Cell<Task, Action>, Summary> = Map(),
  // The list that each number stands for.
  pub readonly lists: ProofOnly<List<List<Item<Task, Action>>>> = proof_only([[]]),
}
  claim @lists.size == @cells.size + 1 and @lists[0].is_empty()
  claim every at, entry in @cells.entry_list() {
    entry.key.rest <= at < @lists.size - 1
      and identical(@lists[at + 1], [entry.key.first] + @lists[entry.key.rest])
      and entry.value.length == @lists[at + 1].size
  }

pub fn Agendas.new() -> Agendas<Task, Action> { Agendas {} }

// Returns the number of the list that has `first`, and then the items of the list `rest`.
pub fn Agendas.prepend(edit self, take first: Item<Task, Action>, rest: Size) -> Size {
  claim rest < (old @lists).size and result < @lists.size and (old @lists).is_prefix_of(@lists)
  claim identical(@lists[result], [old first] + @lists[rest])

  from_task = if first is :task(_) { @cells.size + 1 } else { @summary(rest).from_task }
  summary = Summary { length: @length(rest) + 1, from_task }
  spec list = [first] + @lists[rest]
  agenda = @cells.position_or_insert(Cell { first, rest }, summary) + 1
  @lists = proof_only(if agenda == @lists.size { @lists + [list] } else { @lists })
  agenda
}

pub fn Agendas.length(self, agenda: Size) -> Size {
  claim agenda < @lists.size and result == @lists[agenda].size

  @summary(agenda).length
}

// Returns the number of a list without its first item.
pub fn Agendas.rest(self, agenda: Size) -> Size {
  claim result < agenda < @lists.size and not @lists[agenda].is_empty()
  claim identical(@lists[result], @lists[agenda][1..])

  @cells.key_at(agenda - 1).rest
}

pub fn Agendas.first_task(self, agenda: Size) -> Task? {
  from_task = @summary(agenda).from_task
  if from_task == empty { return none }
  if @cells.key_at(from_task - 1).first is :task(task) { some(task) } else { none }
}

fn Agendas.summary(self, agenda: Size) -> Summary {
  if agenda == empty {
    Summary { length: 0, from_task: empty }
  } else {
    @cells.value_at(agenda - 1)
  }
}
