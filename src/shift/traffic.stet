// Departures and arrivals, and what they do to the latest plan.
part of shift

// There's a plan just if `earlier` had one. It has the same id, stage, moves and progress, and
// shows the moves before the last reported one as they were.
spec fn Shift.keeps_plan_of(self, earlier: Shift) -> Bool {
  was = earlier.work else return @work is none
  work = @work else return false
  work.continues(was)
    and work.stage == was.stage
    and work.done == was.done
    and every number in 0..was.done {
      work.plan.position_after(number) == was.plan.position_after(number) and every name: Name {
        work.plan.shows_ready(name, number) == was.plan.shows_ready(name, number)
      }
    }
}

// Takes a ready train out of the yard, the list and the plan, and returns it.
pub fn Shift.depart(edit self, name: Str) -> Train {
  spec listed_at = (old @trains).find_where(train => train.name == name)
  claim succeeds == (listed_at is some(at) and (old self).standings()[at].status is :ready)
  claim if succeeds {
    @revision == old @revision + 1 and @keeps_plan_of(old self)
  } else {
    self == old self
  }

  // Just that train's wagons leave, and no others move.
  claim if succeeds {
    (old @yard).find_track(result.track) is some(track)
      and @yard.position() == cleared((old @yard).position(), track)
      and every wagon: Name {
        @yard.places_of(wagon) == (old @yard).places_of(wagon) - result.wagons.count_of(wagon)
      }
  }

  // The other trains stay listed, and stay ready or planned if they were.
  claim if succeeds and listed_at is some(gone) {
    result == (old @trains)[gone]
      and @trains == (old @trains).without(gone)
      and every at, was in (old self).standings().without(gone) {
        (if was.status is :ready { @standings()[at].status is :ready })
          and if @work is not none { @standings()[at].status == was.status }
      }
  }

  at = @trains.find_where(train => train.name == name) else fail Refusal.no_such_train
  if @standings()[at].status is not :ready { fail Refusal.not_ready }
  track = @yard.find_track(@trains[at].track) else panic("a ready train has a track")

  if edit @work is some(work) { work.plan.depart(at, work.done) }
  @yard.clear(track)
  @revision += 1
  @trains.remove(at)
}

// A train that an arrival would make ready, though it's shown that another has this wagon.
pub data WouldTakeWagon { train: Name, wagon: Name, taken_by: Name }

// The arrival would leave no plan, and a train that's shown with a taken wagon would stand
// complete.
spec fn Shift.any_train_would_take_wagon(self, track: Size, wagons: [Name]) -> Bool {
  (@work is none or @has_move_left_on(track)) and any at, train in @trains {
    @standings()[at].has_wagon_taken()
      and stands_at(train, @yard, arrived(@yard.position(), track, wagons))
      and not train.is_copy_of_any(@trains[..at])
  }
}

// Puts new wagons at a track's open end. That drops a plan whose remaining moves use the track.
pub fn Shift.arrive(edit self, track_name: Str, wagons: TrainWagons) {
  claim succeeds
    == ((old @yard).find_track(track_name) is some(track)
      and (old @yard).can_take(track, wagons)
      and not (old self).has_ready_train_on(track_name)
      and not ((old self).is_crew_at_work() and (old self).has_move_left_on(track))
      and not (old self).any_train_would_take_wagon(track, wagons))
  claim if succeeds { @revision == old @revision + 1 } else { self == old self }

  // Just these wagons come, and no others move.
  claim if succeeds and (old @yard).find_track(track_name) is some(track) {
    @yard.position() == arrived((old @yard).position(), track, wagons) and every wagon: Name {
      @yard.places_of(wagon) == (old @yard).places_of(wagon) + wagons.count_of(wagon)
    }
  }

  claim if succeeds and (old @yard).find_track(track_name) is some(track) {
    if (old self).has_move_left_on(track) { @work is none } else { @keeps_plan_of(old self) }
  }

  // A plan never turns wagons away from a track that it keeps off, and isn't dropped for them.
  claim if (old @work) is some(was) and (old @yard).find_track(track_name) is some(track) {
    has_room = (old @yard).can_take(track, wagons) and not (old self).has_ready_train_on(track_name)
    if was.plan.keep_off.has(track) and has_room { succeeds and @work is not none }
  }

  // Under a plan that's kept, no train's status changes.
  claim if @work is not none {
    every at, was in (old self).standings() { @standings()[at].status == was.status }
  }

  // Of several reasons to refuse, the first here is the one that's given.
  track = @yard.find_track(track_name) else fail Refusal.unknown_track
  drops_plan = @has_move_left_on(track)
  if @yard.first_listed_twice(wagons) is some(wagon) { fail BadLayout.wagon_listed_twice(wagon) }
  if @has_ready_train_on(track_name) { fail Refusal.track_in_use }
  if drops_plan and @is_crew_at_work() { fail Refusal.track_in_use }
  yard = @yard.with_arrival(track, wagons)  // This fails if they don't fit.
  if @train_that_would_take_wagon(yard, drops_plan) is some(refusal) { fail refusal }

  @yard = yard
  @revision += 1
  if drops_plan { @work = none }
  if edit @work is some(work) { work.plan.arrive(track, wagons, work.done) }
}

// Returns the first train that's shown with a taken wagon, and would be ready if an arrival left
// `yard`. There's none if the plan is kept, since no status changes then.
fn Shift.train_that_would_take_wagon(self, yard: Yard, drops_plan: Bool) -> WouldTakeWagon? {
  claim (result is not none)
    == ((@work is none or drops_plan) and any at, train in @trains {
      @standings()[at].has_wagon_taken()
        and train.stands_in(yard)
        and not train.is_copy_of_any(@trains[..at])
    })

  if @work is not none and not drops_plan { return none }
  after = Shift { yard, trains: @trains }.standings()
  for at, standing in @standings() {
    if after[at].status is not :ready { continue }
    taken = standing.problems.first_where(problem => problem.kind is :wagon_taken) else continue
    return WouldTakeWagon {
      train: @trains[at].name,
      wagon: taken.wagon else panic("the problem names its wagon"),
      taken_by: taken.taken_by else panic("the problem names the other train"),
    }
  }

  none
}
