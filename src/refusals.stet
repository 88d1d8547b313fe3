// What a client is told when a request is refused. Each has a code and a message, as the server
// library's own errors do.
import error
import json { Json }
import server/http { Response }
import ./shift { Refusal, WouldLosePlan, WouldTakeWagon }
import ./trains
import ./yard { BadLayout }

pub fn error_for(refusal: Refusal) -> error.Error {
  match refusal {
    :yard_changed =>
      error.conflict("The yard has changed. Read it, and try again.", code: "yard_changed")
    :too_many_trains =>
      error.bad_request("A list has at most {trains.max_trains} trains.", code: "too_many_trains")
    :train_listed_twice =>
      error.bad_request("Two trains have the same name.", code: "train_listed_twice")
    :plan_outdated => error.conflict(
      "The yard, the trains or the plan changed meanwhile. Plan again.",
      code: "plan_outdated",
    )
    :no_such_plan =>
      error.new(404, "There's no such plan, or it's out of date.", code: "no_such_plan")
    :crew_at_work =>
      error.conflict("The crew has to report its last move first.", code: "crew_at_work")
    :not_accepted => error.conflict("No foreman has accepted the plan.", code: "not_accepted")
    :plan_closed => error.conflict("The crew has ended its work on the plan.", code: "plan_closed")
    :no_such_move => error.bad_request("The plan has no such move.", code: "no_such_move")
    :already_further => error.conflict("A later move has been reported.", code: "already_further")
    :no_such_train => error.new(404, "The list has no such train.", code: "no_such_train")
    :not_ready => error.conflict("The train isn't ready.", code: "not_ready")
    :unknown_track => error.bad_request("The yard has no such track.", code: "unknown_track")
    :track_in_use =>
      error.conflict("A ready train or the crew has that track.", code: "track_in_use")
  }
}

data ErrorBody is Json { error: Text, message: Text }

// An error.Error's message is logged, and so can't name what the client sent. This one isn't.
fn unlogged_error(status: u16, code: Str, message: Str) -> Response {
  http.json(status, json.encode(ErrorBody { error: code, message }))
}

pub fn bad_layout(fault: BadLayout) -> Response {
  match fault {
    :too_many_tracks =>
      unlogged_error(400, "too_many_tracks", "A yard has at most {yard.max_tracks} tracks.")
    :too_many_wagons =>
      unlogged_error(400, "too_many_wagons", "A yard has at most {yard.max_wagons} wagons.")
    :locomotive_overloaded =>
      unlogged_error(400, "locomotive_overloaded", "The locomotive is over its limit.")
    :track_overfull(name) =>
      unlogged_error(400, "track_overfull", "Track {name} is over its capacity.")
    :track_listed_twice(name) =>
      unlogged_error(400, "track_listed_twice", "Track {name} is listed twice.")
    :wagon_listed_twice(number) =>
      unlogged_error(400, "wagon_listed_twice", "Wagon {number} is in two places.")
  }
}

pub fn would_lose_plan(lost: WouldLosePlan) -> Response {
  message = "Train {lost.train} has a plan, and would lose it with these tracks kept off "
    + "({lost.problem.name}). Name other tracks, or upload the train list again to plan afresh."
  unlogged_error(409, "train_would_lose_plan", message)
}

pub fn would_take_wagon(taken: WouldTakeWagon) -> Response {
  message = "Train {taken.train} would become ready with wagon {taken.wagon}, "
    + "which train {taken.taken_by} has. Use another track, or correct the train list."
  unlogged_error(409, "train_would_take_wagon", message)
}
