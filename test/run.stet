// Tries the built server, for what a simulation can't show: real sockets and files, and speed. It
// runs in an empty folder, with the program's path in PROGRAM and its address in URL.
import exec
import json { Json }
import random
import settings
import unix
import web

data Login is Json { name: Text, password: Text }
data Session is Json { token: Text }
data NewPerson is Json { name: Text, password: Text, job: Text }

data Track { name: Text, capacity: Int, wagons: List<Text> }
data Locomotive { limit: Int }
data Yard is Json { revision: Int, locomotive: Locomotive, tracks: List<Track> }
data Train { name: Text, track: Text, wagons: List<Text> }
data Trains is Json { trains: List<Train> }
data Move { number: Int }
data Plan is Json { id: Text, moves: List<Move>, keep_off: List<Text> }
data PlanRequest is Json { keep_off: List<Text> }
data Report is Json { last_completed_move: Int }
data Standing { status: Text }
data Standings is Json { trains: List<Standing> }
data Arrival is Json { track: Text, wagons: List<Text> }
data Departure is Json { train: Text }
data Entry { revision: Int }
data Register is Json { entries: List<Entry> }

const password = "a long password"

// Starts the server, and waits until it says that it's ready.
fn start() -> exec.Child {
  program = settings.program("PROGRAM") else panic("PROGRAM isn't set")
  options = exec.Start {
    output: :pipe,
    error: :inherit,
    env: [
      exec.Variable { name: "ADMIN_NAME", value: "admin" },
      exec.Variable { name: "ADMIN_PASSWORD", value: password },
    ],
    overrides: exec.any_environment(),
  }

  :started(server) = exec.start(program, options) else panic("the server didn't start")
  if Exec.stream(server, :output)?.next() is none { panic("the server didn't start") }
  server
}

fn log_in(name: Str) -> web.Client {
  url = settings.url("URL") else panic("URL isn't set")
  var api = web.Client { site: web.site(url) }
  token = api.post_json<Session>("/login", json.encode(Login { name, password })).token
  api.auth = web.bearer_from_secret(copy token, url)
  api
}

fn send(api: web.Client, method: Str, path: Url, body: Str) {
  _ = api.request(path, web.Request { method, body: :bytes("application/json", body) })
}

// The largest day: 10,000 wagons with the longest numbers, shuffled into 200 trains on 200 tracks.
fn upload_largest_day(dispatcher: web.Client) -> Trains {
  var wagons = List.filled_by(10_000, at => at.zero_pad(32))
  tracks = List.filled_by(200, at => {
    Track { name: at.zero_pad(32), capacity: 60, wagons: copy wagons[at * 50..(at + 1) * 50] }
  })

  var rng = random.new(1)
  rng.shuffle(edit wagons)
  wanted = Trains {
    trains: List.filled_by(200, at => {
      Train {
        name: at.zero_pad(32),
        track: at.zero_pad(32),
        wagons: copy wagons[at * 50..(at + 1) * 50],
      }
    }),
  }

  send(dispatcher, "PUT", "/yard", json.encode(Yard {
    revision: 0,
    locomotive: Locomotive { limit: 30 },
    tracks,
  }))

  send(dispatcher, "PUT", "/trains", json.encode(wanted))
  wanted
}

// Names every track, in reverse order and as often as 2 MB allows.
fn keep_off_every_track(foreman: web.Client, tracks: List<Text>) {
  keep_off = List.filled_by(57_000, at => tracks[at % tracks.size]).reversed()
  plan = foreman.post_json<Plan>("/plans", json.encode(PlanRequest { keep_off }))
  if plan.keep_off != tracks or not plan.moves.is_empty() { panic("a track isn't kept off") }
}

// Makes and accepts a plan, and reports this percentage of its moves.
fn work_on_plan(foreman: web.Client, percent: Int) {
  plan = foreman.post_json<Plan>("/plans", "\{}")
  last_completed_move = plan.moves.size * percent / 100
  _ = foreman.get("/plans/{plan.id}/moves/{plan.moves.size}")
  send(foreman, "POST", "/plans/{plan.id}/accept", "\{}")
  send(foreman, "POST", "/plans/{plan.id}/report", json.encode(Report { last_completed_move }))
}

// Each train leaves, and its wagons come back in two lots.
fn leave_and_return(foreman: web.Client, trains: [Train]) {
  before = foreman.get_json<Yard>("/yard")
  for train in trains {
    send(foreman, "POST", "/departures", json.encode(Departure { train: train.name }))
    for wagons in [train.wagons[25..], train.wagons[..25]] {
      send(foreman, "POST", "/arrivals", json.encode(Arrival { track: train.track, wagons }))
    }
  }

  if foreman.get_json<Yard>("/yard").tracks != before.tracks { panic("a wagon is out of place") }
}

fn overfill_register(foreman: web.Client) {
  revision = foreman.get_json<Yard>("/yard").revision
  for at in 0..500 {
    send(foreman, "POST", "/arrivals", json.encode(Arrival { track: "Long", wagons: ["{at}"] }))
  }

  shown = foreman.get_json<Register>("/register").entries.map(entry => entry.revision)
  if shown != List.filled_by(500, at => revision + 1 + at) {
    panic("the register doesn't show the latest 500, oldest first")
  }
}

// The longest train comes and goes, with numbers that take six times their size in JSON.
fn pass_longest_train(dispatcher: web.Client) {
  send(dispatcher, "PUT", "/yard", json.encode(Yard {
    ..dispatcher.get_json<Yard>("/yard"),
    tracks: [Track { name: "Long", capacity: 500, wagons: [] }],
  }))

  wagons = List.filled_by(500, at => "{Char(u8(1))}".repeat(29) + at.zero_pad(3))
  train = Train { name: "T1", track: "Long", wagons }
  send(dispatcher, "PUT", "/trains", json.encode(Trains { trains: [train] }))
  send(dispatcher, "POST", "/arrivals", json.encode(Arrival { track: "Long", wagons }))
  send(dispatcher, "POST", "/departures", json.encode(Departure { train: "T1" }))
}

fn main() {
  var server = start()
  for job in ["dispatcher", "foreman"] {
    send(log_in("admin"), "POST", "/people", json.encode(NewPerson { name: job, password, job }))
  }

  wanted = upload_largest_day(log_in("dispatcher"))
  keep_off_every_track(log_in("foreman"), wanted.trains.map(train => train.track))
  work_on_plan(log_in("foreman"), 50)
  halfway = log_in("foreman").get_json<Yard>("/yard")

  // The crew's report is really on the disk.
  _ = exec.stop(server, :kill, 0s)
  server = start()
  foreman = log_in("foreman")
  if halfway.revision != 2 or foreman.get_json<Yard>("/yard") != halfway {
    panic("the report is lost")
  }

  work_on_plan(foreman, 100)
  assembled = foreman.get_json<Yard>("/yard").tracks.map(track => track.wagons)
  if assembled != wanted.trains.map(train => train.wagons) { panic("a train isn't on its track") }
  ready = foreman.get_json<Standings>("/trains").trains.count(train => train.status == "ready")
  if ready != 200 { panic("only {ready} trains are ready") }

  leave_and_return(foreman, wanted.trains[..5])
  pass_longest_train(log_in("dispatcher"))
  overfill_register(foreman)

  // On Windows, :term is a kill.
  stopped = exec.stop(server, :term, 10s)
  if stopped is not :exited(0) and Process.system() is not :windows {
    panic("the server didn't stop cleanly")
  }
}
