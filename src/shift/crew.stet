// Handing a plan to the crew, and committing the moves that it reports.
part of shift

// Hands a plan to the crew. Accepting it again changes nothing.
pub fn Shift.accept(edit self, id: Str) {
  claim @yard == old @yard and @revision == old @revision
  claim succeeds == ((old @work) is some(was) and was.id == id and was.stage is not :stopped)
  claim if self != old self {
    @work is some(work)
      and work.id == id
      and work.done == 0
      and work.plan.layout_after(0) == @yard.layout()
  }

  // The crew is then at work on the plan that the foreman saw, unless it has no moves.
  claim if (old @work) is some(was) and was.id == id and was.stage is :proposed {
    @work is some(work)
      and work.plan == was.plan
      and work.stage == if was.plan.moves.is_empty() { Stage.completed } else { :accepted }
  } else {
    self == old self
  }

  var work = copy @work_named(id)
  match work.stage {
    :proposed => work.stage = if work.plan.moves.is_empty() { :completed } else { :accepted }
    :accepted | :completed => return
    :stopped => fail Refusal.plan_closed
  }

  @work = work
}

// Commits a plan's moves up to and including `last_move`. That ends the crew's work on it, unless
// they're `still_working`. Repeating the latest report changes nothing.
pub fn Shift.report(edit self, id: Str, last_move: Size, still_working: Bool) {
  // Just the moves since the last report are made, and no wagon comes or goes.
  claim if self != old self {
    (old @work) is some(was)
      and was.id == id
      and was.stage is :accepted
      and @yard.position() == replayed((old @yard).position(), was.plan.moves[was.done..last_move])
      and @yard.is_rearranged(old @yard)
  }

  claim if succeeds { @work?.done == some(last_move) } else { self == old self }

  // The crew can always report any move from the last one that it reported.
  claim if (old @work) is some(was) and was.id == id and was.stage is :accepted {
    succeeds == (was.done <= last_move <= was.plan.moves.size)
  }

  // A crew that got no reply can send its report again, and nothing moves twice.
  claim if (old @work) is some(was) and was.id == id and was.done == last_move {
    if was.stage is :completed
        or was.stage == if still_working { Stage.accepted } else { :stopped } {
      succeeds and self == old self
    }
  }

  // The yard stays the crew's just while they say that they're working and have moves left.
  claim if succeeds {
    @work is some(work) and work.id == id and work.plan == (old @work)?.plan and match work.stage {
      :proposed => false
      :accepted => still_working and last_move < work.plan.moves.size
      :stopped => not still_working and last_move < work.plan.moves.size
      :completed => last_move == work.plan.moves.size
    }
  }

  var work = copy @work_named(id)
  if work.stage is :proposed { fail Refusal.not_accepted }
  if last_move > work.plan.moves.size { fail Refusal.no_such_move }
  stage: Stage = if last_move == work.plan.moves.size {
    :completed
  } else if still_working {
    :accepted
  } else {
    :stopped
  }

  if stage == work.stage and last_move == work.done { return }
  if work.stage is not :accepted { fail Refusal.plan_closed }
  if last_move < work.done { fail Refusal.already_further }

  proof remaining_moves_are_undisturbed(self, work, last_move)
  yard = @yard.after(work.plan.moves[work.done..last_move]) catch _ {
    panic("a kept plan's remaining moves are legal")
  }

  if last_move > work.done { @revision += 1 }
  work.stage = stage
  work.done = last_move
  @work = work
  @yard = yard
}

// Whatever has arrived or left, a kept plan's moves up to `last` are legal in the yard as it is.
// They take the wagons that they were planned to, and leave the yard as the plan shows it.
pub proof fn remaining_moves_are_undisturbed(shift: Shift, work: Work, last: Size) {
  require shift.work == some(work), work.done <= last <= work.plan.moves.size

  spec plan = work.plan
  spec reached = replayed(shift.yard.position(), plan.moves[work.done..last])
  claim shift.yard.allows_all(plan.moves[work.done..last])
  claim reached == plan.position_after(last)
  claim if plan.moves.get(last) is some(next) {
    carried(reached, next) == carried(replayed(plan.start.position(), plan.moves[..last]), next)
  }

  decreases last

  later_moves_are_undisturbed(plan, work.done, last)
  if work.done < last {
    remaining_moves_are_undisturbed(shift, work, last - 1)
    later_moves_are_undisturbed(plan, work.done, last - 1)
  }
}
