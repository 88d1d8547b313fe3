// Uploading the day's wanted trains, and seeing which are ready.
import json { Json }
import server/http { Request, Response, SignedIn }
import server/verbs { Verbs }
import ./refusals
import ./shift { Shift, Standing, Status }
import ./state { database }
import ./trains { Problem, Train }

pub fn add_routes(edit router: http.Router<Text>) {
  router.read("GET /trains", show)
  router.write("PUT /trains", upload)
}

data TrainView {
  name: Text,
  track: Text,
  wagons: List<Text>,
  status: Status,
  problems: List<Problem>,
}

data TrainsView is Json { trains: List<TrainView> }

fn view_of(shift: Shift) -> TrainsView {
  claim result.trains.size == shift.trains.size
  claim every at, view in result.trains {
    (train, standing) = (shift.trains[at], shift.standings()[at])
    view.name == train.name
      and view.track == train.track
      and view.wagons == train.wagons
      and view.status == standing.status
      and view.problems == standing.problems
  }

  var trains = List<TrainView>()
  for at, Standing { status, problems } in shift.standings() {
    Train { name, track, wagons } = shift.trains[at]
    trains.push(TrainView { name, track, wagons, status, problems })
  }

  TrainsView { trains }
}

fn show(_: SignedIn<Text>, request: Request) -> TrainsView {
  database.read(request, state => view_of(state.shift))
}

data TrainList is Json { trains: List<Train> }

fn upload(caller: SignedIn<Text>, request: Request, list: TrainList) -> Response {
  database.write(request, caller, (state, tx) => {
    state.permit(tx.user_id, :list_trains)
    state.shift.list_trains(list.trains) catch e { fail refusals.error_for(e) }
    http.json_of(200, view_of(state.shift))
  })
}
