// Recording that a train has left or that wagons have arrived, and reading the register.
import json { Json }
import server/http { Created, Reply, Request, Response, SignedIn }
import server/verbs { Verbs }
import ./refusals
import ./register { Entry }
import ./shift { Refusal, WouldTakeWagon }
import ./state { database }
import ./trains { TrainWagons }
import ./yard { BadLayout, Name }

const max_entries_shown = 500

pub fn add_routes(edit router: http.Router<Text>) {
  router.write("POST /arrivals", arrive)
  router.write("POST /departures", depart)
  router.read("GET /register", show)
}

data Arrival is Json { track: Name, wagons: TrainWagons }

fn arrive(caller: SignedIn<Text>, request: Request, body: Arrival) -> Response {
  database.write(request, caller, (state, tx) => {
    state.permit(tx.user_id, :record_traffic)
    entry = register.arrive(edit state.shift, body.track, body.wagons, tx.now) catch e {
      match e {
        Refusal(refusal) => fail refusals.error_for(refusal)
        BadLayout(fault) => return refusals.bad_layout(fault)
        WouldTakeWagon(taken) => return refusals.would_take_wagon(taken)
      }
    }

    state.register.insert(entry.revision, entry)
    Created(entry).respond()
  })
}

data Departure is Json { train: Name }

fn depart(caller: SignedIn<Text>, request: Request, body: Departure) -> Response {
  database.write(request, caller, (state, tx) => {
    state.permit(tx.user_id, :record_traffic)
    entry = register.depart(edit state.shift, body.train, tx.now) catch e {
      fail refusals.error_for(e)
    }

    state.register.insert(entry.revision, entry)
    Created(entry).respond()
  })
}

data Entries is Json { entries: List<Entry> }

fn show(_: SignedIn<Text>, request: Request) -> Entries {
  database.read(request, state => {
    var entries = state.register.all().reversed().limit(max_entries_shown).values()
    entries.reverse()
    Entries { entries }
  })
}
