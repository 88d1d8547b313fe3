// A checked plan. Whatever the planner proposes becomes a Plan only by being replayed here, so
// nothing that's shown or accepted rests on the planner's being right.
import ./traffic { Event, Traffic, had_a_place, have_places, move_passes_traffic, with_traffic }
import ./trains { Problem, Train, TrainWagons, stands_at, still_reported }
import ./yard { Layout, Move, Name, Position, Yard, arrived, carried, cleared, replayed }

// What the planner proposes. It has a list of problems for each train, which is empty if the moves
// assemble that train. Only a saved plan's draft has `traffic`. `keep_off` has the positions of the
// tracks that no move may use, in order.
pub data Draft {
  start: Yard,
  trains: List<Train>,
  moves: List<Move>,
  problems: List<List<Problem>>,
  traffic: Traffic = [],
  keep_off: List<Size> = [],
}

pub type BadDraft =
  | illegal_move
  | train_left_out
  | train_not_assembled
  | copy_planned
  | traffic_in_the_way
  | no_such_place
  | bad_keep_off
  | move_on_kept_off_track

// `start`, `moves` and `keep_off` never change. Each arrival or departure is added to `traffic`,
// and brings `trains` and `problems` up to date.
pub type Plan {
  pub readonly start: Yard,
  pub readonly trains: List<Train>,
  pub readonly moves: List<Move>,
  pub readonly problems: List<List<Problem>>,
  pub readonly traffic: Traffic,
  pub readonly keep_off: List<Size>,
}
  claim @problems.size == @trains.size
  claim every move in @moves { move.track < @start.tracks.size }
  claim @start.allows_all(@moves)

  // Each train is either reported, or stands complete at the end.
  claim every at, train in @trains {
    not @problems[at].is_empty() or stands_at(train, @start, replayed(@start.position(), @moves))
  }

  claim reports_copies(@trains, @problems)
  claim every event in @traffic { is_out_of_the_way(event, @start, @trains, @moves, @problems) }
  claim every at in 0..@traffic.size { had_a_place(@traffic, at, @trains.size) }
  claim are_tracks_in_order(@keep_off, @start)
  claim every move in @moves { not @keep_off.has(move.track) }
  claim every method {
    @start == old @start and @moves == old @moves and @keep_off == old @keep_off
  }

// Each is one of the yard's tracks, and comes after the one before it.
spec fn are_tracks_in_order(tracks: [Size], start: Yard) -> Bool {
  every at, track in tracks {
    track < start.tracks.size and (at == 0 or tracks[at - 1] < track)
  }
}

// The event is on a track that no later move uses, and that no planned train needs.
spec fn is_out_of_the_way(
  event: Event,
  start: Yard,
  trains: [Train],
  moves: [Move],
  problems: [List<Problem>],
) -> Bool {
  track = start.tracks.get(event.track) else return false
  (every at, move in moves { at < event.after_move or move.track != event.track })
    and every at, train in trains { train.track != track.name or problems.get(at)?.size != 0 }
}

// A later copy of any train is reported, since the same wagons can't leave twice.
spec fn reports_copies(trains: [Train], problems: [List<Problem>]) -> Bool {
  problems.size == trains.size and every at, train in trains {
    not train.is_copy_of_any(trains[..at]) or not problems[at].is_empty()
  }
}

// Its moves are legal, and they assemble each train that it doesn't report.
spec fn Draft.is_right(self) -> Bool {
  end = replayed(@start.position(), @moves)
  @start.allows_all(@moves)
    and are_tracks_in_order(@keep_off, @start)
    and (every move in @moves { not @keep_off.has(move.track) })
    and reports_copies(@trains, @problems)
    and (every at in 0..@traffic.size { had_a_place(@traffic, at, @trains.size) })
    and (every event in @traffic { is_out_of_the_way(event, @start, @trains, @moves, @problems) })
    and every at, train in @trains {
      not @problems[at].is_empty() or stands_at(train, @start, end)
    }
}

pub fn Plan.new(take draft: Draft) -> Plan {
  claim succeeds == (old draft).is_right()
  claim if succeeds {
    result.start == (old draft).start
      and result.trains == (old draft).trains
      and result.moves == (old draft).moves
      and result.problems == (old draft).problems
      and result.traffic == (old draft).traffic
      and result.keep_off == (old draft).keep_off
  }

  Draft { start, trains, moves, problems, traffic, keep_off } = take draft
  end = start.after(moves) catch _ { fail BadDraft.illegal_move }
  if problems.size != trains.size { fail BadDraft.train_left_out }
  for at, train in trains {
    if not problems[at].is_empty() { continue }
    if not train.stands_in(end) { fail BadDraft.train_not_assembled }
    if trains[..at].any(other => other.track == train.track and other.wagons == train.wagons) {
      fail BadDraft.copy_planned
    }
  }

  last_moves = last_move_on_each_track(start.tracks.size, moves)
  for event in traffic {
    track = start.tracks.get(event.track) else fail BadDraft.traffic_in_the_way
    if event.after_move < last_moves[event.track] { fail BadDraft.traffic_in_the_way }
    for at, train in trains {
      if train.track == track.name and problems[at].is_empty() { fail BadDraft.traffic_in_the_way }
    }
  }

  if not have_places(traffic, trains.size) { fail BadDraft.no_such_place }
  for at, track in keep_off {
    if track >= start.tracks.size { fail BadDraft.bad_keep_off }
    if at > 0 and keep_off[at - 1] >= track { fail BadDraft.bad_keep_off }
    if last_moves[track] > 0 { fail BadDraft.move_on_kept_off_track }
  }

  Plan { start, trains, moves, problems, traffic, keep_off }
}

// Returns the number of each track's last move, or 0. Searching the moves for each event instead
// would slow the server's start, which checks many saved copies of the plan.
fn last_move_on_each_track(track_count: Size, moves: [Move]) -> List<Size> {
  claim result.size == track_count
  claim every track, last in result {
    last <= moves.size
      and (last == 0 or moves[last - 1].track == track)
      and every at in last..moves.size { moves[at].track != track }
  }

  var last_moves = List.filled(track_count, Size(0))
  for at, move in moves { last_moves[move.track] = at + 1 }
  last_moves
}

// Whether a move after the first `done` is on this track.
pub fn is_used_after(done: Size, track: Size, moves: [Move]) -> Bool {
  claim result == any at, move in moves { at >= done and move.track == track }

  done < moves.size and moves[done..].any(move => move.track == track)
}

// Returns the yard as the first `done` moves would leave it, if nothing had arrived or left.
pub fn Plan.planned_yard(self, done: Size) -> Yard {
  require done <= @moves.size
  claim never panics
  claim result.position() == replayed(@start.position(), @moves[..done])
  claim result.is_rearranged(@start)

  @start.after(@moves[..done]) catch _ { panic("Plan.new has made these moves") }
}

pub spec fn Plan.position_after(self, done: Size) -> Position {
  with_traffic(replayed(@start.position(), @moves.first_items(done)), @traffic, done)
}

// Returns the yard after move `done`, with all that arrived or left before a later one was
// reported. The moves can all be made first, since none comes back to a track that has had traffic.
pub fn Plan.layout_after(self, done: Size) -> Layout {
  require done <= @moves.size
  claim never panics
  claim result.shows(@start, @position_after(done))

  var layout = @planned_yard(done).layout()
  for at, event in @traffic {
    invariant every track in layout.tracks { track.wagons.size <= 500 * (at + 1) }

    // It has all of the moves, and the events so far.
    invariant layout.shows(
      @start,
      with_traffic(replayed(@start.position(), @moves[..done]), @traffic[..at], done),
    )

    if event.after_move > done { continue }
    match event.change {
      :arrival(wagons) => layout.tracks[event.track].receive(wagons)
      :departure(_, _) => layout.tracks[event.track].wagons.clear()
    }
  }

  layout
}

// Whatever has arrived or left, the moves that come after it are legal, and take the same wagons as
// they would have without it.
pub proof fn later_moves_are_undisturbed(plan: Plan, done: Size, last: Size) {
  require done <= last <= plan.moves.size
  require every event in plan.traffic { event.after_move <= done }
  claim replayed(plan.position_after(done), plan.moves[done..last]) == plan.position_after(last)
  claim if plan.moves.get(last) is some(next) {
    plan.start.allows(plan.position_after(last), next)
      and carried(plan.position_after(last), next)
        == carried(replayed(plan.start.position(), plan.moves[..last]), next)
  }

  decreases last

  if done < last {
    later_moves_are_undisturbed(plan, done, last - 1)
    planned = replayed(plan.start.position(), plan.moves[..last - 1])
    move_passes_traffic(planned, plan.traffic, last - 1, plan.moves[last - 1])
  }
}

// Returns how many moves have to be made before a train is ready, or none if it has no plan.
pub fn Plan.ready_after(self, train_at: Size) -> Size? {
  require train_at < @trains.size
  claim (result is none) == not @problems[train_at].is_empty()

  // It's the number of the last move on the train's track.
  claim if result is some(needed) {
    needed <= @moves.size
      and every done: Size { @leaves_alone(@trains[train_at], done) == (done >= needed) }
  }

  if not @problems[train_at].is_empty() { return none }
  track = @trains[train_at].track
  last = @moves.find_last_where(move => @start.tracks[move.track].name == track) else return 0
  last + 1
}

// Whether a train is ready after the first `done` moves. One that only happens to stand complete,
// with no plan or with moves still to come on its track, isn't.
pub fn Plan.is_ready(self, train_at: Size, done: Size) -> Bool {
  require train_at < @trains.size
  claim result == (@problems[train_at].is_empty() and @leaves_alone(@trains[train_at], done))
  claim if result and done <= @moves.size {
    stands_at(@trains[train_at], @start, @position_after(done))
  } by {
    stands_once_left_alone(self, train_at, done)
  }

  @ready_after(train_at) is some(needed) and needed <= done
}

// No move after the first `done` is on the train's track.
pub spec fn Plan.leaves_alone(self, train: Train, done: Int) -> Bool {
  every at, move in @moves {
    at < done or @start.tracks.get(move.track)?.name != some(train.track)
  }
}

// A planned train stands complete from the last move on its track, and not only at the plan's end.
pub proof fn stands_once_left_alone(plan: Plan, train_at: Size, done: Size) {
  require train_at < plan.trains.size, done <= plan.moves.size
  require plan.problems[train_at].is_empty(), plan.leaves_alone(plan.trains[train_at], done)
  claim stands_at(
    plan.trains[train_at],
    plan.start,
    replayed(plan.start.position(), plan.moves[..done]),
  )
  decreases plan.moves.size - done

  if done < plan.moves.size { stands_once_left_alone(plan, train_at, done + 1) }
}

// The event is the departure of this train, which was ready and hadn't left at move `done`.
spec fn Plan.was_ready(self, event: Event, name: Name, done: Size) -> Bool {
  event.change is :departure(train, _)
    and train == name
    and done < event.after_move
    and not is_used_after(done, event.track, @moves)
}

// The train is ready after move `done`, or was until it left after a later one.
pub spec fn Plan.shows_ready(self, name: Name, done: Size) -> Bool {
  (any at, train in @trains {
    train.name == name and @problems[at].is_empty() and @leaves_alone(train, done)
  }) or any event in @traffic { @was_ready(event, name, done) }
}

// Returns the trains that are ready in `layout_after(done)`, in the list's order.
pub fn Plan.ready_trains(self, done: Size) -> List<Name> {
  claim never panics
  claim every name: Name { result.has(name) == @shows_ready(name, done) }

  var places = List.filled_by(@trains.size, at => if @is_ready(at, done) {
    some(@trains[at].name)
  } else {
    none
  })

  // Undoing the departures, the latest first, puts each train back in its place.
  spec listed = places
  for at, event in reverse @traffic {
    invariant places.size
      == @trains.size + @traffic[at..].count(later => later.change is :departure(_, _))
    invariant every name: Name {
      places.has(some(name))
        == (listed.has(some(name))
          or any later in at..@traffic.size { @was_ready(@traffic[later], name, done) })
    }

    if event.change is :departure(train, place) {
      was_ready = done < event.after_move and not is_used_after(done, event.track, @moves)
      places.insert(place, if was_ready { train } else { none })
    }
  }

  places.filter_map(name => name)
}

// Takes out a train that leaves after move `done`.
pub fn Plan.depart(edit self, train_at: Size, done: Size) {
  require train_at < @trains.size
  proved require @is_ready(train_at, done)
  claim @trains == (old @trains).without(train_at)
  claim every at, event in @traffic {
    event.after_move == ((old @traffic).get(at)?.after_move else done)
  }

  claim every at, problems in (old @problems).without(train_at) {
    @problems[at].is_empty() == problems.is_empty()
  }

  claim @start.find_track((old @trains)[train_at].track) is some(track) and every number: Size {
    was = (old self).position_after(number)
    @position_after(number) == if number < done { was } else { cleared(was, track) }
  }

  claim every number in 0..done {
    every name: Name {
      @shows_ready(name, number) == (old self).shows_ready(name, number)
    }
  }

  train = @trains.remove(train_at)
  _ = @problems.remove(train_at)
  @problems = @problems.map(problems => {
    still_reported(problems, problems.filter_map(problem => problem.after_departure(train.name)))
  })

  track = @start.find_track(train.track) else panic("a planned train has a track")
  @traffic.push(Event { after_move: done, track, change: :departure(train.name, train_at) })
}

// Takes in wagons that arrive after move `done`.
pub fn Plan.arrive(edit self, track: Size, wagons: TrainWagons, done: Size) {
  proved require is_out_of_the_way(
    Event { after_move: done, track, change: :arrival(wagons) },
    @start,
    @trains,
    @moves,
    @problems,
  )
  claim @trains == old @trains
  claim every at, event in @traffic {
    event.after_move == ((old @traffic).get(at)?.after_move else done)
  }

  claim every at, problems in old @problems { @problems[at].is_empty() == problems.is_empty() }
  claim every number: Size {
    was = (old self).position_after(number)
    @position_after(number) == if number < done { was } else { arrived(was, track, wagons) }
  }

  claim every number: Size {
    every name: Name {
      @shows_ready(name, number) == (old self).shows_ready(name, number)
    }
  }

  present = Set.of(wagons)
  @problems = @problems.map(problems => {
    still_reported(problems, problems.filter(problem => not problem.is_solved_by(present)))
  })

  @traffic.push(Event { after_move: done, track, change: :arrival(wagons) })
}

// A plan is saved as its draft, and is checked again when that's read.
pub Plan is StandIn {
  fn stand_in(self) -> Draft {
    Draft {
      start: @start,
      trains: @trains,
      moves: @moves,
      problems: @problems,
      traffic: @traffic,
      keep_off: @keep_off,
    }
  }

  fn from_stand_in(take draft: Draft) -> Plan? {
    Plan.new(draft) catch _ { return none }
  }
}

pub Plan is Equal
