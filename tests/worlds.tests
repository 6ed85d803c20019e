// Domains that are too slow to search without memory, or that go in circles.

import htn { Applied, Method }

// Services are tasks, and are numbered from 1. Either way of moving one leads to the same state.
pub data Site { moved: Int = 0, stuck: Int? = none }
pub type Transfer = live(Int) | offline(Int)

pub fn services(count: Size) -> List<Int> { List.filled_by(count, i => i + 1) }

pub fn transfers(_site: Site, service: Int) -> List<Method<Int, Transfer>> {
  [
    Method { name: "live", items: [:action(:live(service))] },
    Method { name: "offline", items: [:action(:offline(service))] },
  ]
}

pub fn transfer(site: Site, action: Transfer) -> Applied<Site> {
  match action {
    :live(service) | :offline(service) if site.stuck == service => :refused("stuck")
    :live(_) | :offline(_) => :ok(Site { ..site, moved: site.moved + 1 })
  }
}

// Rooms 0 to 4 form a ring, and an action is the room to move to. A door is its two rooms, the
// lower first. The clock is none unless it's counting the moves.
pub data Ring { room: Int = 0, locked: List<(Int, Int)> = [], clock: Int? = none }

// Go leads to room 3 a door at a time, and going home is one move to room 0.
pub type Errand = go | go_home

pub fn routes(ring: Ring, errand: Errand) -> List<Method<Errand, Int>> {
  if errand == :go_home { return [Method { name: "straight", items: [:action(0)] }] }
  if ring.room == 3 { return [Method { name: "there", items: [] }] }
  neighbors = [(ring.room + 1) % 5, (ring.room + 4) % 5].sorted()
  neighbors.map(room => Method { name: "to {room}", items: [:action(room), :task(:go)] })
}

pub fn move(ring: Ring, room: Int) -> Applied<Ring> {
  if ring.locked.has((min(ring.room, room), max(ring.room, room))) {
    return :refused("the door from {ring.room} is locked")
  }

  :ok(Ring { ..ring, room, clock: ring.clock.map(moves => moves + 1) })
}

// A corridor with a door at its end. A task is where the door is.
pub data Corridor { position: Int = 0, is_answered: Bool = true }
pub type Stride = forward | knock

pub fn walk(corridor: Corridor, door: Int) -> List<Method<Int, Stride>> {
  if corridor.position == door {
    return [Method { name: "arrived", items: [:action(:knock)] }]
  }

  [Method { name: "on", items: [:action(:forward), :task(door)] }]
}

pub fn stride(corridor: Corridor, action: Stride) -> Applied<Corridor> {
  match action {
    :forward => :ok(Corridor { ..corridor, position: corridor.position + 1 })
    :knock => if corridor.is_answered { :ok(corridor) } else { :refused("nobody's in") }
  }
}
