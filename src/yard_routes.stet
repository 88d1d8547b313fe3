// Reading and recording where the wagons are.
import json { Json }
import server/http { Request, Response, SignedIn }
import server/verbs { Verbs }
import ./refusals
import ./shift { Shift }
import ./state { database }
import ./yard { Layout, Locomotive, Track, Yard }

pub fn add_routes(edit router: http.Router<Text>) {
  router.read("GET /yard", show)
  router.write("PUT /yard", record)
}

// Both routes use this, so a client can read the yard, edit it and send it back.
data YardBody is Json { revision: Int, locomotive: Locomotive, tracks: List<Track> }

fn body_of(shift: Shift) -> YardBody {
  YardBody {
    revision: shift.revision,
    locomotive: shift.yard.locomotive,
    tracks: shift.yard.tracks,
  }
}

fn show(_: SignedIn<Text>, request: Request) -> YardBody {
  database.read(request, state => body_of(state.shift))
}

fn record(caller: SignedIn<Text>, request: Request, body: YardBody) -> Response {
  database.write(request, caller, (state, tx) => {
    state.permit(tx.user_id, :record_yard)
    yard = Yard.new(Layout { locomotive: body.locomotive, tracks: body.tracks }) catch fault {
      return refusals.bad_layout(fault)
    }

    state.shift.record_yard(yard, body.revision) catch e { fail refusals.error_for(e) }
    http.json_of(200, body_of(state.shift))
  })
}
