// How each wanted train stands: ready, waiting, or with no plan.
part of shift

pub type Status = ready | waiting | no_plan

pub data Standing { status: Status, problems: List<Problem> }

spec fn Standing.has_wagon_taken(self) -> Bool {
  any problem in @problems { problem.kind is :wagon_taken }
}

// Says how each of the wanted trains stands.
pub fn Shift.standings(self) -> List<Standing> {
  claim result.size == @trains.size
  claim every at, standing in result {
    if standing.status is :ready {
      @trains[at].stands_in(@yard) and standing.problems.is_empty()
    }
  }

  // No track or wagon is in two ready trains.
  claim every at, standing in result {
    every other in 0..at {
      if standing.status is :ready and result[other].status is :ready {
        not @trains[at].clashes_with(@trains[other])
      }
    }
  } by {
    standing_trains_are_apart(@trains[at], @trains[other], @yard)
  }

  // A planned train is ready just when no move that's still to come is on its track.
  claim if @work is some(work) {
    every at, standing in result {
      (standing.status is :ready)
        == (work.plan.problems[at].is_empty() and work.plan.leaves_alone(@trains[at], work.done))
    }
  }

  // Once the crew has finished, no train is left waiting.
  claim if @work?.stage == :completed {
    every standing in result { standing.status is not :waiting }
  }

  // With no plan, a train has the problems that the check finds, and is ready if it stands
  // complete.
  claim if @work is none {
    every at, standing in result {
      standing.problems == check_trains(@trains, @yard)[at]
        and (standing.status is :no_plan) == not standing.problems.is_empty()
        and (standing.status is :ready)
          == (@trains[at].stands_in(@yard) and not @trains[at].is_copy_of_any(@trains[..at]))
    }
  }

  // A train that the plan leaves out is reported.
  claim if @work is some(work) {
    every at, standing in result {
      standing.problems == work.plan.problems[at]
        and (standing.status is :no_plan) == not work.plan.problems[at].is_empty()
    }
  }

  problems = if @work is some(work) {
    copy work.plan.problems
  } else {
    check_trains(@trains, @yard)
  }

  List.filled_by(@trains.size, at => {
    status: Status = if not problems[at].is_empty() {
      :no_plan
    } else if @is_ready(at) {
      :ready
    } else {
      :waiting
    }

    Standing { status, problems: problems[at] }
  })
}

fn Shift.is_ready(self, train_at: Size) -> Bool {
  require train_at < @trains.size
  claim result
    == if @work is some(work) {
      work.plan.problems[train_at].is_empty()
        and work.plan.leaves_alone(@trains[train_at], work.done)
    } else {
      @trains[train_at].stands_in(@yard)
    }

  claim if result { @trains[train_at].stands_in(@yard) }

  work = @work else return @trains[train_at].stands_in(@yard)
  work.plan.is_ready(train_at, work.done)
}

fn Shift.has_ready_train_on(self, track_name: Str) -> Bool {
  claim result == any at, train in @trains {
    train.track == track_name and @standings()[at].status is :ready
  }

  for at, standing in @standings() {
    if standing.status is :ready and @trains[at].track == track_name { return true }
  }

  false
}
