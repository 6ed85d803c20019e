// Collects a search's dead ends, and works out which of them block it.
//
// Most dead ends are harmless: the bus isn't running, so the character walks. One is a blocker only
// if the search never reaches any of the items that were waiting behind it. How long the plan was
// at the time says nothing about that, since a detour can be long and the real obstacle early.
// A repair also gets past a dead end by getting further through the old plan than it ever has.
// circles.stet has the one exception, for a search that gets past it only to go in a circle.

import ./circles { CircleLog, Meeting }
import ./domain { Item }
import ./numbers { EntryId, MeetingId, Time }
import ./paths { Attempt, TaskPath }
import ./traces { Cause, DeadEnd, NoPlan, Trace }

// Backtracking can meet a dead end exponentially often, so those that read the same, under the same
// task and method, are merged. Going by text spares tasks and actions from being Keys, which would
// rule out floats.
data Wording { parent: Text, cause: Text }

data Entry<Task: Owned, Action: Owned> {
  cause: Cause<Task, Action>,
  within: TaskPath<Task>,
  after_adding: Attempt<Task>? = none,
  times: Size = 0,
  is_blocker: Bool = false,
}

data Blocker { entry: EntryId, blamed_at: Time }

pub type Tracer<Task: Owned + Copy + Shown, Action: Owned + Copy + Shown> {
  pub readonly now: Time = 0,
  // The waiting items that the search has never reached or passed. They're always the last ones
  // that are waiting. Those that it started with are at the very end, and are just counted. For the
  // others, it's enough to keep when each was scheduled, starting from the last.
  unreached_given: Size,
  unreached_added: List<Time> = [],
  // An entry's id is its position.
  entries: Map<Wording, Entry<Task, Action>> = Map(),
  blockers: List<Blocker> = [],
  // The last dead end, until `log_latest` moves it to the log.
  latest: Meeting<Task>? = none,
  circles: CircleLog<Task> = CircleLog(),
}

pub fn Tracer.new(waiting: Size) -> Tracer<Task, Action> { Tracer { unreached_given: waiting } }

fn Tracer.entry(self, id: EntryId) -> edit Entry<Task, Action> { @entries.value_at(Int(id)) }

fn Tracer.unreached(self) -> Int { @unreached_given + @unreached_added.size }

// Notes that the search has taken up an item, and `waiting` more are behind it.
pub inline fn Tracer.advance(edit self, waiting: Size) {
  @now += 1
  if @unreached() > waiting { @reach_next() }
}

fn Tracer.reach_next(edit self) {
  // This item was waiting behind every dead end since it was scheduled.
  if @unreached_added.is_empty() { @unreached_given -= 1 }
  scheduled_at = @unreached_added.pop() else 0
  while @blockers.last() is some(blocker) and blocker.blamed_at > scheduled_at {
    @entry(blocker.entry).is_blocker = false
    _ = @blockers.pop()
  }

  @circles.clear_after(scheduled_at)
}

// Notes that all the waiting items are an old plan's, and that the search has never reached or
// passed the last `count` of them. An earlier pass may have given up on some of those.
pub fn Tracer.follow_old_plan(edit self, count: Size) {
  // Storing anything for each of those items would make a step as slow as the old plan is long.
  claim never allocates

  @unreached_given = count
  @unreached_added.clear()
}

// Notes that the search has taken an alternative that was offered at `offered_at`. That puts
// `added` items in front of `waiting` that were there at the time.
pub inline fn Tracer.branch(edit self, offered_at: Time, waiting: Size, added: Size) {
  @unreached_given = min(@unreached_given, waiting)
  @unreached_added.truncate(waiting - @unreached_given)
  while @unreached_added.last() is some(scheduled_at) and scheduled_at >= offered_at {
    _ = @unreached_added.pop()
  }

  if @unreached() == waiting { @unreached_added.grow_by(added, @now) }
}

// Notes a dead end, with `waiting` items behind it. `after_adding` is as in a DeadEnd.
pub fn Tracer.record(
  edit self,
  take cause: Cause<Task, Action>,
  take within: TaskPath<Task>,
  waiting: Size,
  after_adding: Attempt<Task>?,
) {
  id = @merge(cause, within, after_adding)
  if @unreached() == waiting and not @entry(id).is_blocker {
    @entry(id).show_at(within, after_adding)
    @blame(id)
  }

  @latest = Meeting { entry: id, within }
}

// Counts a dead end in the entry for those that read the same.
fn Tracer.merge(
  edit self,
  take cause: Cause<Task, Action>,
  within: TaskPath<Task>,
  after_adding: Attempt<Task>?,
) -> EntryId {
  parent = if within.innermost() is some(attempt) { "{attempt}" } else { "" }
  wording = Wording { parent, cause: "{cause}" }
  id = EntryId(@entries.position_or_insert(wording, Entry { cause, within }))
  edit entry = @entry(id)
  entry.times += 1

  // If it's met both in an added task and in a later one, only the later shows what was spoiled.
  if after_adding is not none and entry.after_adding is none { entry.show_at(within, after_adding) }
  id
}

// An entry shows just one of the places where it was met.
fn Entry.show_at<Task: Owned + Copy, Action: Owned>(
  edit self,
  within: TaskPath<Task>,
  after_adding: Attempt<Task>?,
) {
  @within = within
  @after_adding = after_adding
}

// Notes that a search with memory has come back to where it was at `began_at`.
pub fn Tracer.record_circle(
  edit self,
  take task: Task,
  within: TaskPath<Task>,
  waiting: Size,
  began_at: Time,
) {
  @record(:circle(task), within, waiting, after_adding: none)
  if edit @latest is some(meeting) { meeting.circle_began_at = began_at }
  if @unreached() == waiting { @circles.blame(within, began_at, @now) }
}

// Logs the dead end that a step has met, if any, and returns the last one that has been logged. A
// search with memory calls this after each step. In any other, the log could grow exponentially.
pub inline fn Tracer.log_latest(edit self) -> MeetingId? {
  if @latest.take() is some(meeting) { @circles.add(meeting) }
  @circles.last_id()
}

// Notes that memory has spared a search from `within`, which would reach all but `waiting` items,
// and then stop at the dead end of an earlier `meeting`. That may have been worked around since,
// and if it weren't blamed again, there might be no blocker at all.
pub fn Tracer.skip(edit self, meeting: MeetingId, within: TaskPath<Task>, waiting: Size) {
  while not @unreached_added.is_empty() and @unreached() > waiting { @reach_next() }
  if @unreached() < waiting { return }

  id = @circles.meeting(meeting).entry
  if not @entry(id).is_blocker { @blame(id) }
  @circles.blame_again(meeting, spared_within: within, @now)
}

fn Tracer.blame(edit self, entry: EntryId) {
  @entry(entry).is_blocker = true
  @blockers.push(Blocker { entry, blamed_at: @now })
}

pub fn Tracer.exhausted(self, steps: Size) -> NoPlan<Task, Action> {
  claim result is :exhausted(_)

  :exhausted(@summary(steps))
}

pub fn Tracer.out_of_steps(
  self,
  steps: Size,
  next: Item<Task, Action>,
  within: TaskPath<Task>,
  take after_adding: Attempt<Task>?,
) -> NoPlan<Task, Action> {
  var details = @summary(steps)
  details.blockers.insert(0, traces.dead_end(:stopped_before(next), 1, within, after_adding))
  :out_of_steps(details)
}

fn Tracer.summary(self, steps: Size) -> Trace<Task, Action> {
  var blockers = List<DeadEnd<Task, Action>>(), avoided = List<DeadEnd<Task, Action>>()
  inside = @circles.dead_ends_inside()

  // Circles come last, since they're seldom what has to be put right.
  for are_circles in [false, true] {
    for at in 0..@entries.size {
      id = EntryId(at)
      entry = @entry(id)
      if (entry.cause is :circle(_)) != are_circles { continue }
      within = if entry.is_blocker { entry.within } else { inside.get(id) else entry.within }
      edit group = if entry.is_blocker or inside.has(id) { blockers } else { avoided }
      group.push(traces.dead_end(entry.cause, entry.times, within, entry.after_adding))
    }
  }

  Trace { blockers, avoided, steps }
}
