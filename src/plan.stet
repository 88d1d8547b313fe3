// A checked plan. Whatever the planner proposes becomes a Plan only by being replayed here, so
// nothing that's shown or accepted rests on the planner's being right.
import ./trains { Problem, Train, stands_at }
import ./yard { Move, Yard, replayed }

// What the planner proposes. It has a list of problems for each train, which is empty if the moves
// assemble that train.
pub data Draft {
  start: Yard,
  trains: List<Train>,
  moves: List<Move>,
  problems: List<List<Problem>>,
}

pub type BadDraft = illegal_move | train_left_out | train_not_assembled | copy_planned

pub type Plan {
  pub readonly start: Yard,
  pub readonly trains: List<Train>,
  pub readonly moves: List<Move>,
  pub readonly problems: List<List<Problem>>,
}
  claim @problems.size == @trains.size
  claim every move in @moves { move.track < @start.tracks.size }
  claim @start.allows_all(@moves)

  // Each train is either reported, or stands complete at the end.
  claim every at, train in @trains {
    not @problems[at].is_empty() or stands_at(train, @start, replayed(@start.position(), @moves))
  }

  claim reports_copies(@trains, @problems)

// A later copy of any train is reported, since the same wagons can't leave twice.
spec fn reports_copies(trains: [Train], problems: [List<Problem>]) -> Bool {
  problems.size == trains.size and every at, train in trains {
    not train.is_copy_of_any(trains[..at]) or not problems[at].is_empty()
  }
}

// Its moves are legal, and they assemble each train that it doesn't report.
spec fn Draft.is_right(self) -> Bool {
  end = replayed(@start.position(), @moves)
  @start.allows_all(@moves) and reports_copies(@trains, @problems) and every at, train in @trains {
    not @problems[at].is_empty() or stands_at(train, @start, end)
  }
}

pub fn Plan.new(take draft: Draft) -> Plan {
  claim succeeds == (old draft).is_right()
  claim if succeeds {
    result.start == (old draft).start
      and result.trains == (old draft).trains
      and result.moves == (old draft).moves
      and result.problems == (old draft).problems
  }

  Draft { start, trains, moves, problems } = take draft
  end = start.after(moves) catch _ { fail BadDraft.illegal_move }
  if problems.size != trains.size { fail BadDraft.train_left_out }
  for at, train in trains {
    if not problems[at].is_empty() { continue }
    if not train.stands_in(end) { fail BadDraft.train_not_assembled }
    if trains[..at].any(other => other.track == train.track and other.wagons == train.wagons) {
      fail BadDraft.copy_planned
    }
  }

  Plan { start, trains, moves, problems }
}

// Returns the yard once the first `done` moves have been made.
pub fn Plan.yard_after(self, done: Size) -> Yard {
  require done <= @moves.size
  claim never panics
  claim result.position() == replayed(@start.position(), @moves[..done])
  claim result.is_rearranged(@start)

  @start.after(@moves[..done]) catch _ { panic("Plan.new has made these moves") }
}

// Returns how many moves have to be made before a train is ready, or none if it has no plan.
pub fn Plan.ready_after(self, train_at: Size) -> Size? {
  require train_at < @trains.size
  claim (result is none) == not @problems[train_at].is_empty()

  // It's the number of the last move on the train's track.
  claim if result is some(needed) {
    needed <= @moves.size
      and every done: Size { @leaves_alone(@trains[train_at], done) == (done >= needed) }
  }

  if not @problems[train_at].is_empty() { return none }
  track = @trains[train_at].track
  last = @moves.find_last_where(move => @start.tracks[move.track].name == track) else return 0
  last + 1
}

// Whether a train is ready in `yard`, which is how the first `done` moves leave it. One that only
// happens to stand there, with no plan or with moves still to come on its track, isn't.
pub fn Plan.is_ready(self, train_at: Size, done: Size, yard: Yard) -> Bool {
  require train_at < @trains.size
  claim result
    == (@problems[train_at].is_empty()
      and @trains[train_at].stands_in(yard)
      and @leaves_alone(@trains[train_at], done))

  @ready_after(train_at) is some(needed) and needed <= done and @trains[train_at].stands_in(yard)
}

// No move after the first `done` is on the train's track.
pub spec fn Plan.leaves_alone(self, train: Train, done: Int) -> Bool {
  every at, move in @moves {
    at < done or @start.tracks.get(move.track)?.name != some(train.track)
  }
}

// A planned train stands complete from the last move on its track, and not only at the plan's end.
pub proof fn stands_once_left_alone(plan: Plan, train_at: Size, done: Size) {
  require train_at < plan.trains.size, done <= plan.moves.size
  require plan.problems[train_at].is_empty(), plan.leaves_alone(plan.trains[train_at], done)
  claim stands_at(
    plan.trains[train_at],
    plan.start,
    replayed(plan.start.position(), plan.moves[..done]),
  )
  decreases plan.moves.size - done

  if done < plan.moves.size { stands_once_left_alone(plan, train_at, done + 1) }
}

// A plan is saved as its draft, and is checked again when that's read.
pub Plan is StandIn {
  fn stand_in(self) -> Draft {
    Draft { start: @start, trains: @trains, moves: @moves, problems: @problems }
  }

  fn from_stand_in(take draft: Draft) -> Plan? {
    Plan.new(draft) catch _ { return none }
  }
}

pub Plan is Equal
