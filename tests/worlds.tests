// The domains of the cases that memory was asked for.

import htn { Applied, Method, NoPlan, Trace }

pub fn failure<Answer, Task: Owned + Copy + Shown, Action: Owned + Copy + Shown>(
  search: fn() -> Answer fails NoPlan<Task, Action>,
) -> NoPlan<Task, Action> {
  _ = search() catch why { return why }
  panic("there's a plan")
}

pub fn exhausted<Answer, Task: Owned + Copy + Shown, Action: Owned + Copy + Shown>(
  search: fn() -> Answer fails NoPlan<Task, Action>,
) -> Trace<Task, Action> {
  :exhausted(details) = failure(search) else panic("the budget ran out")
  details
}

pub fn blockers<Task: Owned + Copy + Shown, Action: Owned + Copy + Shown>(
  details: Trace<Task, Action>,
) -> List<Text> {
  details.blockers.map(each => "{each.cause}")
}

// Services are tasks, and are numbered from 1. Either way of moving one leads to the same state.
pub data Site { moved: Int = 0, stuck: Int? = none }
pub type Transfer = live(Int) | offline(Int)

pub fn services(count: Size) -> List<Int> { List.filled_by(count, i => i + 1) }

pub fn transfers(_site: Site, service: Int) -> List<Method<Int, Transfer>> {
  [
    Method { name: "live", items: [:action(:live(service))] },
    Method { name: "offline", items: [:action(:offline(service))] },
  ]
}

pub fn transfer(site: Site, action: Transfer) -> Applied<Site> {
  match action {
    :live(service) | :offline(service) if site.stuck == service => :refused("stuck")
    :live(_) | :offline(_) => :ok(Site { ..site, moved: site.moved + 1 })
  }
}

// Rooms 0 to 4 form a ring, and an action is the room to move to. A door is its two rooms, the
// lower first. The clock is none unless it's counting the moves.
pub data Ring { room: Int = 0, locked: List<(Int, Int)> = [], clock: Int? = none }
pub type Errand = go

pub fn routes(ring: Ring, _errand: Errand) -> List<Method<Errand, Int>> {
  if ring.room == 3 { return [Method { name: "there", items: [] }] }
  neighbors = [(ring.room + 1) % 5, (ring.room + 4) % 5].sorted()
  neighbors.map(room => Method { name: "to {room}", items: [:action(room), :task(:go)] })
}

pub fn move(ring: Ring, room: Int) -> Applied<Ring> {
  if ring.locked.has((min(ring.room, room), max(ring.room, room))) {
    return :refused("the door from {ring.room} is locked")
  }

  :ok(Ring { ..ring, room, clock: ring.clock.map(moves => moves + 1) })
}

// A corridor with a door at its end. A task is where the door is.
pub data Corridor { position: Int = 0, is_answered: Bool = true }
pub type Stride = forward | knock

pub fn walk(corridor: Corridor, door: Int) -> List<Method<Int, Stride>> {
  if corridor.position == door {
    return [Method { name: "arrived", items: [:action(:knock)] }]
  }

  [Method { name: "on", items: [:action(:forward), :task(door)] }]
}

pub fn stride(corridor: Corridor, action: Stride) -> Applied<Corridor> {
  match action {
    :forward => :ok(Corridor { ..corridor, position: corridor.position + 1 })
    :knock => if corridor.is_answered { :ok(corridor) } else { :refused("nobody's in") }
  }
}
