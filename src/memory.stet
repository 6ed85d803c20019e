// Remembers the situations that a search has been in, and what came of each.
//
// A repair doesn't search all of a situation. It keeps the old plan's tasks while they work, and
// doesn't go back into one that it has got through. So what came of a visit only holds for another
// that would keep the same tasks, unless it shows how a search that keeps none would go. That in
// turn holds for any visit whose kept tasks all come after the furthest that it got. Adding a task
// is the same, but there the old plan's tasks are never planned afresh.

part memory_proofs

import ./agendas { Agendas }
import ./domain { Item }
import ./numbers { MeetingId, Time }
import ./old_plans { OldNode }

pub data Place {
  // The situation: a state's key and all that's still to do, each by its number.
  key: Size,
  agenda: Size,
  // The position of the next old task, if the search will try to keep it.
  kept_from: Size?,
}

// How the search from a place went.
pub data Failure {
  // How many of the items that were still to do, counting from the last, it never reached.
  unreached: Size,
  // The same for a search that keeps no task, or none if that would try something that this didn't.
  unreached_afresh: Size?,
  // What stopped it there.
  stop: Stop,
}

// The dead end that was met. In a repair, a withdrawn method isn't one.
pub type Stop = obstacle(MeetingId) | circle(MeetingId) | withdrawn

type Status =
  // With the time when that began.
  | searching(Time)
  // It led back to a visit that's still being searched, so it leads to all that that one does.
  | unsettled(Failure)
  | failed(Failure)

// What's known of a place that the search has come back to. A circle has the time when it began,
// which is when the search was first there.
pub type Recall<Task: Owned> = circle(Task, Time) | failed(Failure)

// A step on the way from the start to where the search is.
data Frame {
  place: Place,
  // How many nodes the plan had before this step.
  node_count: Size,
  // The place's position in `visits`, or none if this step only came back to it.
  visit: Size?,
  // The earliest visit that isn't settled, and that this step has led back to.
  leads_back_to: Size? = none,
  // What came of the tries from here, once one has failed.
  failure: Failure? = none,
}

// The old plan from some position on.
data OldRest { agenda: Size, next_task: Size? }

pub type Memory<StateKey: Owned + Copy + Key, Task: Owned + Copy + Key, Action: Owned + Copy + Key> {
  keys: Map<StateKey, ()> = Map(),
  agendas: Agendas<Task, Action>,
  old_rests: List<OldRest>,
  // Whether the old plan's tasks can only be kept, as in an addition.
  are_old_tasks_fixed: Bool,
  visits: Map<Place, Status> = Map(),
  path: List<Frame> = [],
  // The visits that are `:unsettled`.
  unsettled: List<Size> = [],
  // The old tasks that are kept on the path, in order, except any that `pass_next` has returned.
  kept: List<Size> = [],
}

pub fn Memory.new(
  old_nodes: [OldNode<Task, Action>],
  are_old_tasks_fixed: Bool,
) -> Memory<StateKey, Task, Action> {
  claim if old_nodes.is_empty() { result.is_for_planning() and result.is_blank() }

  var numbered = Agendas<Task, Action>()
  var old_rests =
    List.filled(old_nodes.size + 1, OldRest { agenda: agendas.empty, next_task: none })
  for at, each in reverse old_nodes {
    after = old_rests[each.end]
    old_rests[at] = match each.node.kind {
      :task(task, _) => OldRest {
        agenda: numbered.prepend(:task(task), after.agenda),
        next_task: at,
      }
      :action(action) => OldRest {
        agenda: numbered.prepend(:action(action), after.agenda),
        next_task: after.next_task,
      }
      :done(_) => after
    }
  }

  Memory { agendas: numbered, old_rests, are_old_tasks_fixed }
}

// Of the `scheduled` items that come before the old plan goes on at `next_old`, how many have been
// added since the latest step.
pub fn Memory.count_added(self, scheduled: Size, next_old: Size) -> Size {
  claim if @is_for_planning() { result == scheduled - @waiting().size }

  scheduled + @agendas.length(@old_rests[next_old].agenda) - @agendas.length(@numbered(next_old))
}

// As much of what's still to do as already has a number.
fn Memory.numbered(self, next_old: Size) -> Size {
  claim if @is_for_planning() {
    result < @agendas.lists.size and identical(@agendas.lists[result], @waiting())
  }

  old_rest = @old_rests[next_old].agenda
  if @agendas.length(old_rest) > @count_behind() { old_rest } else { @behind() }
}

// The items that are waiting behind the one that the latest step takes up.
fn Memory.behind(self) -> Size {
  if @path.last() is some(frame) { @agendas.rest(frame.place.agenda) } else { agendas.empty }
}

pub fn Memory.count_behind(self) -> Size { @agendas.length(@behind()) }

// Returns the place that the search has come to, given the items that `count_added` counted.
pub fn Memory.locate(
  edit self,
  key: StateKey,
  added: [Item<Task, Action>],
  next_old: Size,
  is_keeping: Bool,
) -> Place {
  claim if (old self).is_for_planning() {
    @is_for_planning()
      and @knows(result)
      and identical(@situation(result), Situation { key, items: added + (old self).waiting() })
      and identical(@seen(), (old self).seen())
      and identical(@trail(), (old self).trail())
  }

  var agenda = @numbered(next_old)
  for at, item in reverse added {
    invariant identical(self, Memory { ..old self, agendas: @agendas })
    invariant (old @agendas).lists.is_prefix_of(@agendas.lists)
    invariant if (old self).is_for_planning() {
      agenda < @agendas.lists.size
        and identical(@agendas.lists[agenda], added[at..] + (old self).waiting())
    }

    agenda = @agendas.prepend(item, agenda)
  }

  kept_from = if is_keeping { @old_rests[next_old].next_task } else { none }
  Place { key: @keys.position_or_insert(key, ()), agenda, kept_from }
}

// Notes that the search is about to take a step, and returns none if the place is new.
pub fn Memory.enter(edit self, place: Place, node_count: Size, now: Time) -> Recall<Task>? {
  spec situation = (old self).situation(place)
  claim if (old self).is_for_planning()
      and (old self).knows(place)
      and node_count == (old self).trail().size {
    @is_for_planning()
      and identical(@trail(), (old self).trail() + [situation.items])
      and if result is none {
        identical(@seen(), (old self).seen() + [situation])
      } else {
        identical(@seen(), (old self).seen()) and any each in @seen() { identical(each, situation) }
      }
  }

  if @task_kept_at(place) is some(at) { @kept.push(at) }
  earlier = @visits.position(place) else @find_afresh(place) else {
    @path.push(Frame { place, node_count, visit: @visits.size })
    @visits[place] = :searching(now)
    return none
  }

  back = Frame { place, node_count, visit: none }
  match @visits.value_at(earlier) {
    :searching(began_at) => {
      @path.push(Frame { ..back, leads_back_to: earlier })
      :circle(@agendas.first_task(place.agenda) else panic("only a task adds items"), began_at)
    }
    :unsettled(failure) => {
      @path.push(Frame { ..back, leads_back_to: earlier, failure })
      :failed(failure)
    }
    :failed(failure) => {
      @path.push(Frame { ..back, failure })
      :failed(failure)
    }
  }
}

// Returns a visit to the same situation that kept no task, if it failed before any that this keeps.
fn Memory.find_afresh(self, place: Place) -> Size? {
  kept_length = @agendas.length(@old_rests[try place.kept_from].agenda)
  visit = try @visits.position(Place { ..place, kept_from: none })
  :failed(failure) = @visits.value_at(visit) else return none
  if failure.unreached >= kept_length { visit } else { none }
}

// The position of the old task that a step from this place keeps, if that's what it takes up.
fn Memory.task_kept_at(self, place: Place) -> Size? {
  at = try place.kept_from
  if @old_rests[at].agenda == place.agenda { at } else { none }
}

// Returns the position of a kept task that a search from here gets through on its way to `failure`.
// Each is returned only once, so that a step needn't go over all the tasks around it.
pub fn Memory.pass_next(edit self, failure: Failure) -> Size? {
  after = @agendas.rest(@old_rests[try @kept.last()].agenda)
  if failure.unreached < @agendas.length(after) { @kept.pop() } else { none }
}

// Notes that the search goes on from the first `node_count` nodes, so any later step has failed. If
// the latest step met a dead end, that's `dead_end`.
pub fn Memory.back_up(edit self, node_count: Size, dead_end: MeetingId?) {
  claim if (old self).is_for_planning() and node_count <= (old self).trail().size {
    @is_for_planning()
      and identical(@seen(), (old self).seen())
      and identical(@trail(), (old self).trail()[..node_count])
  }

  while @path.last() is some(frame) and frame.node_count >= node_count {
    invariant if (old self).is_for_planning() and node_count <= (old @path).size {
      node_count <= @path.size <= (old @path).size and @is_back_from(old self)
    }

    @leave(dead_end)
  }
}

// Takes the latest step off the path, since every try from there has failed.
fn Memory.leave(edit self, dead_end: MeetingId?) {
  claim if (old self).is_for_planning() {
    @path.size == (old @path).size - 1 and @is_back_from(old self)
  }

  unreached = @count_behind()
  frame = @path.pop() else panic("there's a step to leave")
  kept_task = @task_kept_at(frame.place)
  if kept_task is not none and @kept.last() == kept_task { _ = @kept.pop() }

  var failure = frame.failure else {
    met = dead_end else panic("no step fails until a dead end has been met")
    Failure {
      unreached,
      unreached_afresh: unreached,
      stop: if frame.visit is none {
        :circle(met)
      } else if kept_task is none or @are_old_tasks_fixed {
        :obstacle(met)
      } else {
        :withdrawn
      },
    }
  }

  // A kept task is planned afresh next, which is a step of its own, unless it's fixed or the search
  // got through it.
  if kept_task is not none {
    is_replanned = not @are_old_tasks_fixed and failure.unreached >= unreached
    failure.unreached_afresh = if is_replanned { unreached } else { none }
  }

  var leads_back_to = frame.leads_back_to
  if frame.visit is some(visit) {
    if leads_back_to is some(earlier) and earlier < visit {
      @visits.value_at(visit) = :unsettled(failure)
      @unsettled.push(visit)
    } else {
      @settle(visit, failure)
      leads_back_to = none
    }
  }

  @report(failure, leads_back_to)
}

// A visit and those that led back to it can all reach each other, so they all get as far. This is
// Tarjan's way of finding strongly connected components.
fn Memory.settle(edit self, visit: Size, failure: Failure) {
  claim identical(self, Memory { ..old self, visits: @visits, unsettled: @unsettled })
  claim if (old self).keeps_no_task() { identical(@visits.keys(), (old @visits).keys()) }

  @mark_failed(visit, failure)
  while @unsettled.last() is some(later) and later > visit {
    @mark_failed(later, failure)
    _ = @unsettled.pop()
  }
}

// If the visit shows how a search that keeps no task would go, that's remembered too.
fn Memory.mark_failed(edit self, visit: Size, failure: Failure) {
  claim if (old self).keeps_no_task() { identical(@visits.keys(), (old @visits).keys()) }

  @visits.value_at(visit) = :failed(failure)
  place = @visits.key_at(visit)
  if place.kept_from is none or @task_kept_at(place) is not none { return }
  unreached = failure.unreached_afresh else return
  @visits[Place { ..place, kept_from: none }] = :failed(Failure { ..failure, unreached })
}

// Tells the latest step that a try from there has failed.
fn Memory.report(edit self, failure: Failure, leads_back_to: Size?) {
  claim identical(self, Memory { ..old self, path: @path }) and @path.size == (old @path).size
  claim @is_back_from(old self)

  // How far it got among the items that the step added says nothing about the step's own.
  behind = @count_behind()
  latest = Failure {
    ..failure,
    unreached: min(failure.unreached, behind),
    unreached_afresh: failure.unreached_afresh.map(count => min(count, behind)),
  }

  edit frame = @path.last() else return
  frame.failure = if frame.failure is some(earlier) { together(earlier, latest) } else { latest }
  if leads_back_to is some(visit) {
    frame.leads_back_to = min(visit, frame.leads_back_to else visit)
  }
}

fn together(a: Failure, b: Failure) -> Failure {
  is_b_further = (b.unreached, vagueness(b.stop)) < (a.unreached, vagueness(a.stop))
  Failure {
    unreached: min(a.unreached, b.unreached),
    unreached_afresh: if (a.unreached_afresh, b.unreached_afresh) is (some(x), some(y)) {
      min(x, y)
    } else {
      none
    },
    stop: if is_b_further { b.stop } else { a.stop },
  }
}

// Of two stops that are as far on, the one to blame is the one that says more about what's wrong.
table vagueness(stop: Stop) -> Int {
  :obstacle(_) => 0
  :circle(_)   => 1
  :withdrawn   => 2
}
