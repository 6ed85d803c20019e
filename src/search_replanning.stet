// The choices that only a repair has, each of which plans a scope of the old plan afresh.
// repairs.stet decides where the scopes and the last resorts are.

part of search

// If this is a repair, notes that it has reached an old node, and may replan from there.
fn Search.offer_scopes(edit self, at: Size) {
  proved require @position.agenda.size() == 0 and @position.stage != :afresh
  claim @is_level_with(old self) and @has_all_that_lasts_of(old self)
  claim every branch: Branch<State, Task, Action> {
    if @is_waiting(branch) {
      (old self).is_waiting(branch)
        or (@purpose is :repairing(_)
          and (identical(branch, @branch().replanning_task(at))
            or identical(branch, @branch().replanning_rest(at))))
    }
  }

  if @purpose is not :repairing(_) { return }
  @reached_at[at] = @tracer.now
  @drop_expired_choices()  // This frees their states.

  // This goes by index, since looping over the scopes while editing self would copy them.
  for i in 0..@purpose.scopes_at(at).size {
    @offer(:replan(@purpose.scopes_at(at)[i], at), @old_nodes[at].within)
  }
}

// Goes on from a choice to plan afresh the scope that starts at an old node.
inline fn Search.redo_scope(
  edit self,
  scope: Scope,
  at: Size,
  within: TaskPath<Task>,
  offered_at: Time,
) {
  proved require at < @old_nodes.size

  match scope {
    :task | :lasting_task => {
      :task(task, _) = @old_nodes[at].node.kind else panic("only a task can be replanned")
      @position.next_old = @old_nodes[at].end
      if @position.stage == :as_before { @position.stage = :after_a_change }
      @tracer.branch(offered_at, @waiting(), 1)
      @position.schedule([:task(task)], within)
    }
    :rest => {
      @position.next_old = at
      @position.stage = :afresh
      @tracer.branch(offered_at, @waiting(), 0)
    }
  }
}

// These can't be offered on the way like the other scopes, since they'd then be tried before the
// tasks around them, which change less of the plan.
fn Search.offer_last_resorts(edit self) {
  require @choices.is_empty()
  claim @last_resorts.is_empty()
  claim every branch: Branch<State, Task, Action> {
    @is_waiting(branch) == (old self).is_waiting(branch)
  }

  latest = @last_resorts.last() else return
  @nodes = @old_nodes[..latest].map(each => each.node)
  @choices = @last_resorts.map(at => Choice {
    position: Position { state: @start, agenda: Stack(), next_old: at, stage: :afresh },
    node_count: at,
    offered_at: 1,  // They go back to before anything was scheduled but the old plan.
    within: @old_nodes[at].within,
    alternative: :replan(:rest, at),
  })

  @last_resorts.clear()
}

fn Search.drop_expired_choices(edit self) {
  claim @choices.size <= old @choices.size
    and identical(self, Search { ..old self, choices: (old @choices)[..@choices.size] })
  claim @has_all_that_lasts_of(old self)

  while @choices.last() is some(choice) and @has_expired(choice) { _ = @choices.pop() }
}

fn Search.has_expired(self, choice: Choice<State, Task, Action>) -> Bool {
  choice.alternative is :replan(:task, at)
    and @reached_at.get(@old_nodes[at].end) is some(passed_at)
    and passed_at > choice.offered_at
}
