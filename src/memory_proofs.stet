// The terms that the memory's claims are written in. They're only about a search with no old plan.

part of memory

pub spec data Situation<StateKey: Owned + Copy, Task: Owned + Copy, Action: Owned + Copy> {
  key: StateKey?,
  items: List<Item<Task, Action>>,
}

pub spec fn Memory.is_blank(self) -> Bool { @visits.size == 0 and @path.is_empty() }

// Whether a place's numbers stand for something, and it keeps no task.
pub spec fn Memory.knows(self, place: Place) -> Bool {
  place.key < @keys.size and place.agenda < @agendas.lists.size and place.kept_from is none
}

spec fn Memory.keeps_no_task(self) -> Bool {
  every place in @visits.keys() { place.kept_from is none }
}

// Whether there's no old plan, and so each step on the path has added one node.
pub spec fn Memory.is_for_planning(self) -> Bool {
  @old_rests.size == 1
    and @old_rests[0].agenda == agendas.empty
    and @old_rests[0].next_task is none
    and (every place in @visits.keys() { @knows(place) })
    and every at, frame in @path { frame.node_count == at and @knows(frame.place) }
}

spec fn Memory.items(self, place: Place) -> [Item<Task, Action>] {
  if place.agenda < @agendas.lists.size { @agendas.lists[place.agenda] } else { [] }
}

pub spec fn Memory.situation(self, place: Place) -> Situation<StateKey, Task, Action> {
  Situation { key: @keys.keys().get(place.key), items: @items(place) }
}

pub spec fn Memory.seen(self) -> [Situation<StateKey, Task, Action>] {
  @visits.keys().map(place => @situation(place))
}

// What there was to do at each step on the path.
pub spec fn Memory.trail(self) -> [List<Item<Task, Action>>] {
  @path.map(frame => @items(frame.place))
}

// The items that are waiting behind the one that the latest step takes up.
pub spec fn Memory.waiting(self) -> [Item<Task, Action>] {
  items = @trail().last() else return []
  items[min(1, items.size)..]
}

// Whether this is `before` with some steps taken off its path, apart from what came of its visits.
spec fn Memory.is_back_from(self, before: Memory<StateKey, Task, Action>) -> Bool {
  identical(@keys, before.keys)
    and identical(@agendas, before.agendas)
    and identical(@old_rests, before.old_rests)
    and identical(@visits.keys(), before.visits.keys())
    and @path.size <= before.path.size
    and every at, frame in @path {
      frame.place == before.path[at].place and frame.node_count == before.path[at].node_count
    }
}

// Whether two memories are the same, apart from which kept tasks have been passed.
pub spec fn Memory.has_the_past_of(self, other: Memory<StateKey, Task, Action>) -> Bool {
  identical(self, Memory { ..other, kept: @kept })
}
