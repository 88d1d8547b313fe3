# Wagon lists into shunting moves

This is an HTTP service that works out how to assemble a port's outbound trains. The port's yard has
dead-end tracks, so a wagon can only be reached by moving those in front of it.

A dispatcher records the yard and uploads the day's trains. The service checks their wagon numbers, and
plans the pulls and pushes that assemble them. A foreman inspects the yard after each move, and accepts
the plan. The crew reports its last completed move, which updates the yard, and the rest can then be
planned again. Trains leave and wagons arrive while the crew works, and each goes in a register.

## Running it

Build the server, and start it with a name and a password for its first admin:

    stet build
    ADMIN_NAME=admin ADMIN_PASSWORD='a long password' tmp/main

It listens on `HOST` and `PORT` (127.0.0.1:8080), and keeps its data in the folder `DATA` (data/).

## One train, from the list to its departure

Run these commands in another shell, against a server that has no data yet. Long replies are wrapped
here, and your ids and times will differ.

First the admin adds a dispatcher, a foreman and a member of the crew, and each of them signs in.

```sh
call() { curl -s -w '\n' -X "$2" "127.0.0.1:8080$3" -H "Authorization: Bearer $1" --json "${4:-}"; }
field() { sed -E "s/.*\"$1\":\"([^\"]*)\".*/\1/"; }
log_in() {
  curl -s 127.0.0.1:8080/login -d "name=$1" -d 'password=a long password' | field token
}

admin=$(log_in admin)
call $admin POST /people '{"name": "dora", "password": "a long password", "job": "dispatcher"}'
call $admin POST /people '{"name": "frank", "password": "a long password", "job": "foreman"}'
call $admin POST /people '{"name": "chris", "password": "a long password", "job": "crew"}'
dora=$(log_in dora) frank=$(log_in frank) chris=$(log_in chris)
```
```json
{"id":"…","name":"dora","job":"dispatcher"}
{"id":"…","name":"frank","job":"foreman"}
{"id":"…","name":"chris","job":"crew"}
```

The dispatcher records the yard, and asks for a train T1 on Quay. T1 is `waiting`, since its wagons are
in the yard but not yet in place.

**Every list of wagons reads from the locomotive toward the buffer stop.** So a track's first wagon
is at its open end, and the locomotive's last wagon is the first that it can leave behind. Here, 900
stands in front of the two wagons that T1 needs.

```sh
call $dora PUT /yard '{"revision": 0, "locomotive": {"limit": 3}, "tracks": [
  {"name": "North", "capacity": 3, "wagons": ["900", "101", "102"]},
  {"name": "Quay", "capacity": 3}, {"name": "Spur", "capacity": 3}]}'
call $dora PUT /trains '{"trains": [{"name": "T1", "track": "Quay", "wagons": ["101", "102"]}]}'
```
```json
{"revision":1,"locomotive":{"limit":3,"wagons":[]},"tracks":[
  {"name":"North","capacity":3,"wagons":["900","101","102"]},
  {"name":"Quay","capacity":3,"wagons":[]},{"name":"Spur","capacity":3,"wagons":[]}]}
{"trains":[{"name":"T1","track":"Quay","wagons":["101","102"],"status":"waiting","problems":[]}]}
```

The dispatcher asks for a plan. The foreman reads it, and looks at the yard as move 2 will leave it.
A pull couples wagons from a track to the locomotive, and a push leaves some there.

```sh
plan=$(call $dora POST /plans | field id)
call $frank GET /plans/$plan
call $frank GET /plans/$plan/moves/2
```
```json
{"id":"…","stage":"proposed","last_completed_move":0,"keep_off":[],
  "planned":[{"name":"T1","track":"Quay","ready_after_move":2}],"unplanned":[],"moves":[
  {"number":1,"direction":"pull","track":"North","count":3},
  {"number":2,"direction":"push","track":"Quay","count":2},
  {"number":3,"direction":"push","track":"Spur","count":1}]}
{"move":{"number":2,"direction":"push","track":"Quay","count":2},"moved_wagons":["101","102"],
  "locomotive":{"limit":3,"wagons":["900"]},"tracks":[{"name":"North","capacity":3,"wagons":[]},
  {"name":"Quay","capacity":3,"wagons":["101","102"]},{"name":"Spur","capacity":3,"wagons":[]}],
  "ready_trains":["T1"]}
```

The foreman accepts the plan. The crew makes all three moves and reports the last, and T1 is `ready`.
Had the crew stopped sooner, it would have reported that move, and `POST /plans` would plan the rest.

```sh
call $frank POST /plans/$plan/accept
call $chris POST /plans/$plan/report '{"last_completed_move": 3}'
call $dora GET /trains
```
```json
{"id":"…","stage":"accepted","last_completed_move":0,"moves_left":3}
{"id":"…","stage":"completed","last_completed_move":3,"moves_left":0}
{"trains":[{"name":"T1","track":"Quay","wagons":["101","102"],"status":"ready","problems":[]}]}
```

The foreman records that T1 has left. The reply is its entry in the register, and only wagon 900 is
still in the yard.

```sh
call $frank POST /departures '{"train": "T1"}'
call $dora GET /yard
```
```json
{"revision":3,"time":"…","kind":"departure","track":"Quay","wagons":["101","102"],"train":"T1"}
{"revision":3,"locomotive":{"limit":3,"wagons":[]},"tracks":[
  {"name":"North","capacity":3,"wagons":[]},{"name":"Quay","capacity":3,"wagons":[]},
  {"name":"Spur","capacity":3,"wagons":["900"]}]}
```

## What a train's status means

- A **`ready`** train may leave. It *stands complete*, which means that its track holds its wagons, in
  the listed order, and no others. No move that's still to come is on that track.
- A **`waiting`** train isn't ready yet, and no problem has been found with it. If there's a plan,
  that plan assembles it.
- A **`no_plan`** train has failed the check against the yard, or the latest plan has left it out.
  Its `problems` say why, as in `{"kind":"unknown_wagon","wagon":"999"}`.

A train *passes the check* if it has none of the problems in the first four rows here.

| Problem | What it means |
|-|-|
| `unknown_track`, `unknown_wagon` | The yard doesn't have its track, or one of its wagons |
| `longer_than_track` | It has more wagons than its track holds |
| `wagon_listed_twice` | It names one wagon twice |
| `track_taken`, `wagon_taken` | The train in `taken_by` has its track, or one of its wagons |
| `track_kept_off` | It needs a track that the plan was told to keep off |
| `no_room_for_other_wagons` | Assembling it would leave other wagons nowhere to stand |
| `no_moves_found` | The planner found no way to assemble it |
| `plan_too_long` | The plan had too many moves before its turn came |
| `not_planned_yet` | The reasons for leaving it out have gone, so plan again |

## Routes

| Route | Who | What it does |
|-|-|-|
| `GET /yard`, `GET /trains` | anyone signed in | Shows the yard, or each train as `ready`, `waiting` or `no_plan`, with its `problems` |
| `PUT /yard` | dispatcher, foreman | Records the whole yard. `revision` is the one that you last read |
| `PUT /trains` | dispatcher | Replaces the wanted trains, and checks them against the yard |
| `POST /plans` | dispatcher, foreman | Plans from the yard as it is, carrying over the latest plan's remaining moves. An optional body names tracks to `keep_off` |
| `GET /plans/latest`, `GET /plans/:id` | anyone signed in | Shows the moves, `keep_off`, and the `planned` and `unplanned` trains |
| `GET /plans/:id/moves/:number` | anyone signed in | Shows a move's wagons and the yard after it. 0 is the start |
| `POST /plans/:id/accept` | foreman | Hands the plan to the crew |
| `POST /plans/:id/report` | crew, foreman | Commits up to `last_completed_move`. With `"still_working": true` the plan stays open |
| `POST /departures` | dispatcher, foreman | Takes a ready `train` out of the yard, the list and the plan |
| `POST /arrivals` | dispatcher, foreman | Puts new `wagons` at a `track`'s open end, unless a ready train or a crew at work has it, or a train would take another's wagon |
| `GET /register` | anyone signed in | Shows the latest 500 arrivals and departures, oldest first |
| `GET /people`, `POST /people`, `DELETE /people/:id` | admin | Lists, adds and removes people. Admins are listed too, with the job `admin`, but can't be added here |
| `POST /login`, `POST /logout`, `POST /password` | everyone | The last takes `old_password` and `new_password` |
| `GET /healthz` | everyone | Answers 200 while the server is up, with no need to sign in |

A refusal is `{"error": CODE, "message": …}`.

The limits are 200 tracks, 10,000 wagons and 200 trains, 500 wagons to a track, a train, an arrival
or the locomotive, and 32 bytes to a name or a wagon's number. A yard, a list, an arrival, a departure
or a request for a plan may take 2 MB, and any other body 64 KiB.

## The fine points

NOTES.md has the rules that must always hold, and the smaller ones that aren't given here.

### Planning again

A new plan begins with the latest one's remaining moves, but the last of them may change. If the next
move is on the same track, the two become one move with their net effect, or none if they cancel out.
After a cancellation, the move before is the last, and may change in the same way. So a remaining
"push 1 to Inbound" can become "pull 1 from Spur, push 2 to Inbound". Nothing changes up to and
including the last move on a planned train's track. Always work from the new plan's own moves.

In a new plan, if two trains pass the check against the yard and want one wagon or track, a ready one
keeps it, then one that the latest plan has planned, and otherwise the earlier in the list. Merely
standing complete, now or after the carried-over moves, puts no train ahead.

### Keeping off a track

To leave a track free, as for wagons that are due, send `POST /plans` a body such as
`{"keep_off": ["Spur"]}`. The plan makes no move on those tracks, and doesn't count their room. If one
of the latest plan's remaining moves is there, it starts afresh. The next request names its own tracks.

A train that needs such a track is left out with `track_kept_off`. But a train never loses its plan
this way, even one that nobody has accepted. The request then gets 409 `train_would_lose_plan`, which
names the train. To plan without it, upload the list again first.

### Arrivals and departures

An arrival or a departure keeps the latest plan, and shows in it from the last reported move on. But
with no crew at work, an arrival on a track that a remaining move uses drops the plan. A train that a
kept plan left out stays `no_plan` until the next, with `not_planned_yet` once its problems have gone.

With no plan, a train that stands complete is ready. So an arrival can make a train ready by
completing it, or by dropping a plan that had parked wagons on its track. If the list shows that train
with `wagon_taken`, the arrival gets 409 `train_would_take_wagon`, unless it's refused for another
reason, and nothing changes. The message names the first such train, its first taken wagon and the
train that has that wagon. Use another track, or correct the list.

### Take care

- **A train with `track_kept_off` still holds its track and its wagons** against later trains, though
  it has no plan. To free them, take it off the list or move it down.
- **Uploading the list or recording the yard judges the trains afresh.** After a stop, one that
  happens to stand complete is then ready, which can cost another its wagons or its plan.
- **In a tight yard, a plan can be many times longer than it need be.**

## Replacing an admin

1. Restart with a new `ADMIN_NAME` and its `ADMIN_PASSWORD`. The name has to be one that nobody has,
   and that no admin has had. Otherwise nobody is added, so a removed admin never comes back.
2. Sign in as the new admin, and find the old one's id in `GET /people`.
3. Send `DELETE /people/:id`, which ends the old one's sessions for good.
4. Look through the rest of the list. The people whom the old admin added stay, with the passwords
   that the admin chose unless they've changed them.

An admin can remove any admin who was added before them. Removing oneself or a later one gets 403
`outranked`. Admins who were added by a build that couldn't remove them count as added together, so
they can't remove each other, but a new one can remove them all.

## What's proved, and what's only tested

`stet prove --thorough` runs the proofs, and `stet test --thorough --scripts` runs the tests.

### Proved for every route

These proofs take the store and sign-in on trust.

- **Jobs.** Nobody in the wrong job can change the yard or the trains, make, drop or accept a plan,
  report on one, record an arrival or a departure, or give out a job.
- **The revision** goes up whenever the yard changes, and never goes down.
- **A crew at work** keeps its plan, and its reported moves are never taken back.
- **The register** never has an entry edited or removed. An entry's wagons are exactly those that the
  yard gained or lost, and a departure's are a ready train's. No wagon comes or goes without an entry
  while a crew is at work or a plan is kept.

### Proved of the functions that the routes call

These proofs cover the yard, the trains, the plan and the shift, and the functions that build the
replies for a plan, an inspection and the trains. They don't rule out a panic, which fails that request
and saves nothing.

- **The yard** never has an overfull track, an overloaded locomotive, a wagon in two places or two
  tracks with one name. Any other yard within the limits is recorded, just when it comes with the
  present revision and no crew is at work.
- **A move** never takes a wagon from behind another, and never adds or loses one. It's refused just
  when it would break a limit, it moves nothing, or its track or its wagons aren't there.
- **The check** passes a train just when its track exists and is long enough, its wagons are in the yard
  and listed once, and no train that passed before it wants that track or one of those wagons. With no
  plan, the trains that stand complete are checked first, and the rest in the list's order.
- **A ready train** stands complete. Under a plan, a train is ready just when it's planned and no move
  still to come is on its track. One that the plan left out is `no_plan`, and is listed with its
  problems. With no plan, a train is ready just when it stands complete and isn't a copy of an earlier one.
- **A plan** makes no move on a track that it shows in `keep_off`, and those are just the tracks that were
  named for it. It's accepted only for the yard and the trains as they are.
- **A report** changes the yard only under an accepted plan, and makes exactly the moves since the last
  report. It leaves the yard and the ready trains just as an inspection of that move shows them. A crew
  at work can report any move from its last one on, and none before. Repeating the latest report
  changes nothing.
- **A departure** is taken just when its train is listed and ready. Only that train's wagons go, no
  others move, and the other trains stay listed.
- **An arrival** puts its wagons at the track's open end, and moves no others. It's refused if they
  aren't new or don't fit, a ready train stands there, a crew at work has a move left there, or it would
  make a train ready that's shown with `wagon_taken`. On a kept-off track, it's never refused for the
  crew's sake, and never drops the plan.
- **A plan that's kept** through an arrival or a departure has the same id, stage and moves. Its remaining
  moves are still legal and take the same wagons, and no other train's status changes.
- **A refusal** of a yard, a list, a plan, an acceptance, a report, an arrival or a departure changes
  nothing.

### Checked on every call

The planner isn't proved. Instead, each plan is replayed before anyone sees it, and again when it's read
from the disk. It's proved that a plan passes that replay only if every move is legal and every planned
train stands complete at the end. A new plan is also refused if it touches a ready train, leaves out a
ready or planned one, or has one that fails the check when those go first. Given those checks, these
three things are proved:

- No two ready trains share a track or a wagon. A ready train stays ready until it leaves, or the yard
  or the list is replaced.
- A planned train keeps a plan for just as long, unless an arrival drops the plan.
- A train that wasn't ready or planned gets no wagon or track that an earlier one wants, if that one
  would pass the check alone and has no rival ahead of it.

### Only tested

- **Finding a plan.** The tests see that the planner finds a plan that passes the checks and leaves the
  locomotive empty. They compare it with an exhaustive search in small yards, and try it on full ones
  and on the largest day. Its plans aren't the shortest. It may report `no_moves_found` for a train
  that could be made, if that takes it over 5,000 moves, the locomotive moves only one wagon, or the
  yard is tight. A yard is tight if its wagons wouldn't fit with the longest track left empty. Kept-off
  tracks, finished trains' tracks and the wagons on them don't count toward that.
- **Planning again.** The tests cover which moves are carried over, how the last ones merge, that an
  earlier train is planned if it can be, and that a crew which keeps stopping gets there.
- **Keeping off a track.** In small yards, an exhaustive search confirms that `train_would_lose_plan` is
  given only when the planned trains need a named track. In others, the planner's limits can cause it too.
- **Reasons.** Only tests say which problems a train is given, including `wagon_taken` and
  `track_kept_off`, which of them are left after an arrival or a departure, and which refusal a request
  gets.
- **Arrivals and the register.** The tests see that a track with no move left, such as one that the crew
  has finished with, takes an arrival and keeps the plan. They also cover which entries are shown, and
  that only `PUT /yard` adds or loses a wagon without one.
- **The routes.** The tests see that each takes a valid request, passes on what it said and sends the
  answer as JSON, with its lists in the right order. They compare the server with a model of a crew
  that makes the moves it's shown, one wagon at a time.
- **People.** The tests cover signing in, that only a later admin removes an admin, and that a removed
  one can do nothing. The server library checks that on every call, and package.stet lets no code
  change an admin's rank or skip the check.
- **Races and crashes.** The tests send requests that cross, and see that a report, an arrival or a
  departure survives a crash.
