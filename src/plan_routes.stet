// A plan's life: it's made, inspected a move at a time, accepted, and reported on by the crew.
import error
import json { Json }
import server/http { Created, Reply, Request, Response, SignedIn }
import server/verbs { Verbs }
import ./plan { Plan }
import ./refusals
import ./shift { Refusal, Shift, Stage, Work, WouldLosePlan }
import ./state { database }
import ./trains { Problem }
import ./yard { Direction, Layout, Locomotive, Name, Track, carried, replayed }

pub fn add_new_plan_route(edit router: http.Router<Text>) { router.write("POST /plans", create) }

pub fn add_kept_plan_routes(edit router: http.Router<Text>) {
  router.read("GET /plans/latest", show_latest)
  router.read("GET /plans/:id", show)
  router.read("GET /plans/:id/moves/:number", show_move)
  router.write("POST /plans/:id/accept", accept)
  router.write("POST /plans/:id/report", report)
}

// Moves are numbered from 1, so a move's number is also how many have been made once it's done.
data MoveView { number: Int, direction: Direction, track: Text, count: Int }
data PlannedTrain { name: Text, track: Text, ready_after_move: Int }
data UnplannedTrain { name: Text, problems: List<Problem> }

data PlanView is Json {
  id: Text,
  stage: Stage,
  last_completed_move: Int,
  keep_off: List<Name>,
  planned: List<PlannedTrain>,
  unplanned: List<UnplannedTrain>,
  moves: List<MoveView>,
}

// Someone who follows this view makes the plan's move at `at`, and can't mistake its track.
spec fn MoveView.describes(self, plan: Plan, at: Int) -> Bool {
  move = plan.moves.get(at) else return false
  @number == at + 1
    and @direction == move.direction
    and @count == move.count
    and every track_at, track in plan.start.tracks {
      (track.name == @track) == (track_at == move.track)
    }
}

fn move_view(plan: Plan, at: Size) -> MoveView {
  claim result.describes(plan, at)

  move = plan.moves[at]
  MoveView {
    number: at + 1,
    direction: move.direction,
    track: plan.start.tracks[move.track].name,
    count: move.count,
  }
}

fn view_of(work: Work) -> PlanView {
  claim result.id == work.id
    and result.stage == work.stage
    and result.last_completed_move == work.done
  claim result.moves.size == work.plan.moves.size
  claim every at, move in result.moves { move.describes(work.plan, at) }

  // It shows the plan's kept-off tracks, in order, and no move on one of them.
  claim result.keep_off.size == work.plan.keep_off.size
  claim every at, track in work.plan.keep_off {
    result.keep_off[at] == work.plan.start.tracks[track].name
  }

  claim every move in result.moves {
    every name in result.keep_off { move.track != name }
  }

  // Each train is listed once: with its problems if it has any, and otherwise as planned.
  claim result.planned.size + result.unplanned.size == work.plan.trains.size
  claim every at, train in work.plan.trains {
    if work.plan.problems[at].is_empty() {
      any listed in result.planned {
        listed.name == train.name
          and listed.track == train.track
          and work.plan.ready_after(at) == listed.ready_after_move
      }
    } else {
      any listed in result.unplanned {
        listed.name == train.name and listed.problems == work.plan.problems[at]
      }
    }
  }

  plan = work.plan
  var planned = List<PlannedTrain>(), unplanned = List<UnplannedTrain>()
  for at, train in plan.trains {
    if plan.ready_after(at) is some(ready_after_move) {
      planned.push(PlannedTrain { name: train.name, track: train.track, ready_after_move })
    } else {
      unplanned.push(UnplannedTrain { name: train.name, problems: plan.problems[at] })
    }
  }

  moves = List.filled_by(plan.moves.size, at => move_view(plan, at))
  PlanView {
    id: work.id,
    stage: work.stage,
    last_completed_move: work.done,
    keep_off: plan.keep_off.map(track => plan.start.tracks[track].name),
    planned,
    unplanned,
    moves,
  }
}

data PlanRequest is Json { keep_off: List<Name> = [] }

// Planning can take seconds, so it's done before the change. `propose` refuses the plan if it has
// gone out of date meanwhile.
fn create(
  caller: SignedIn<Text>,
  request: Request,
  body: http.Body,
  asked: http.Later<PlanRequest>,
) -> Response {
  PlanRequest { keep_off } = if body.bytes.is_empty() {
    PlanRequest {}
  } else {
    // The library has a code of its own for an unknown field.
    asked.read() catch e {
      fail if e.status == 400 { error.with_code(e, "bad_request") } else { e }
    }
  }

  plan = database.read(request, state => {
    state.permit(caller.id, :make_plan)
    if state.shift.is_crew_at_work() { fail refusals.error_for(:crew_at_work) }
    state.shift.next_plan(keep_off) catch Refusal(refusal) { fail refusals.error_for(refusal) }
  }) catch WouldLosePlan(lost) {
    return refusals.would_lose_plan(lost)
  }

  database.write(request, caller, (state, tx) => {
    state.permit(tx.user_id, :make_plan)
    id = tx.new_id()
    state.shift.propose(id, plan) catch e { fail refusals.error_for(e) }
    Created(view_of(work_in(state.shift, id))).respond()
  })
}

fn work_in(shift: Shift, id: Str) -> read Work {
  shift.work_named(id) catch e { fail refusals.error_for(e) }
}

fn show_latest(_: SignedIn<Text>, request: Request) -> PlanView {
  database.read(
    request,
    state => view_of(state.shift.work else fail refusals.error_for(:no_such_plan)),
  )
}

fn show(_: SignedIn<Text>, request: Request, id: Str) -> PlanView {
  database.read(request, state => view_of(work_in(state.shift, id)))
}

// The yard as it will be after a move. For number 0 that's the start, and there's no move.
data Inspection is Json {
  move: MoveView?,
  moved_wagons: List<Text>,
  locomotive: Locomotive,
  tracks: List<Track>,
  ready_trains: List<Name>,
}

fn show_move(_: SignedIn<Text>, request: Request, id: Str, number: Size) -> Inspection {
  database.read(request, state => inspect(work_in(state.shift, id).plan, number))
}

fn inspect(plan: Plan, number: Size) -> Inspection {
  claim succeeds == (number <= plan.moves.size)
  claim if succeeds {
    result.locomotive == plan.layout_after(number).locomotive
      and result.tracks == plan.layout_after(number).tracks
  }

  claim if succeeds and number == 0 { result.move is none and result.moved_wagons.is_empty() }
  claim if succeeds and number > 0 {
    before = replayed(plan.start.position(), plan.moves[..number - 1])
    result.move is some(move)
      and move.describes(plan, number - 1)
      and result.moved_wagons == carried(before, plan.moves[number - 1])
  }

  claim if succeeds {
    every name: Name {
      result.ready_trains.has(name) == plan.shows_ready(name, number)
    }
  }

  if number > plan.moves.size { fail error.not_found("The plan has no such move.") }
  Layout { locomotive, tracks } = plan.layout_after(number)
  Inspection {
    move: if number > 0 { move_view(plan, number - 1) } else { none },
    moved_wagons: if number > 0 {
      plan.planned_yard(number).just_moved(plan.moves[number - 1]).map(wagon => Text(wagon))
    } else {
      []
    },
    locomotive,
    tracks,
    ready_trains: plan.ready_trains(number),
  }
}

// Whichever move the crew reported, the yard and its ready trains are those that the foreman saw
// on inspecting that move.
pub proof fn report_commits_what_was_inspected(shift: Shift) {
  claim if shift.work is some(work) and inspect(work.plan, work.done) returns seen {
    seen.locomotive == shift.yard.locomotive
      and seen.tracks == shift.yard.tracks
      and every name: Name {
        seen.ready_trains.has(name) == any at, standing in shift.standings() {
          shift.trains[at].name == name and standing.status is :ready
        }
      }
  }
}

data Progress is Json { id: Text, stage: Stage, last_completed_move: Int, moves_left: Int }

fn progress_of(work: Work) -> Progress {
  Progress {
    id: work.id,
    stage: work.stage,
    last_completed_move: work.done,
    moves_left: work.plan.moves.size - work.done,
  }
}

fn accept(caller: SignedIn<Text>, request: Request, id: Str) -> Response {
  database.write(request, caller, (state, tx) => {
    state.permit(tx.user_id, :accept_plan)
    state.shift.accept(id) catch e { fail refusals.error_for(e) }
    http.json_of(200, progress_of(work_in(state.shift, id)))
  })
}

data Report is Json { last_completed_move: Size, still_working: Bool = false }

fn report(caller: SignedIn<Text>, request: Request, id: Str, body: Report) -> Response {
  database.write(request, caller, (state, tx) => {
    state.permit(tx.user_id, :report_moves)
    state.shift.report(id, body.last_completed_move, body.still_working) catch e {
      fail refusals.error_for(e)
    }

    http.json_of(200, progress_of(work_in(state.shift, id)))
  })
}
