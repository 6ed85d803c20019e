type Items = List<Item<Bool, Bool>>

fn Agendas.number(edit self, items: [Item<Task, Action>]) -> Size {
  var agenda: Size = empty
  for item in reverse items { agenda = @prepend(item, agenda) }
  agenda
}

test "two lists have the same number exactly when they're equal" (lists: List<Items>) {
  var agendas = Agendas<Bool, Bool>()
  numbers = lists.map(items => agendas.number(items))
  for i, a in lists {
    for j, b in lists { expect (numbers[i] == numbers[j]) == (a == b) }
  }
}

test "a number gives its list's length, its first task and its rest" (lists: List<Items>) {
  var agendas = Agendas<Bool, Bool>()
  for items in lists {
    agenda = agendas.number(items)
    tasks = items.filter_map(item => if item is :task(task) { some(task) } else { none })
    expect agendas.length(agenda) == items.size and agendas.first_task(agenda) == tasks.first()
    if not items.is_empty() {
      rest = agendas.number(items[1..])
      expect agendas.rest(agenda) == rest
    }
  }
}
