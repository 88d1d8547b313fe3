# Wagon lists into shunting moves

An HTTP service for one port's yard of dead-end tracks. A dispatcher uploads the day's trains, and
it checks their wagon numbers and plans the pulls and pushes that assemble them. A foreman inspects
the yard after each move and accepts the plan. The crew reports its last completed move, which
updates the yard, and the rest can be planned again. NOTES.md has the open questions and the rules.

## Running it

    stet build
    ADMIN_NAME=admin ADMIN_PASSWORD='a long password' tmp/main

It listens on `HOST` and `PORT` (127.0.0.1:8080), and keeps its data in the folder `DATA` (data/).

**Every list of wagons reads from the locomotive toward the buffer stop.** So a track's first wagon
is at its open end, and the locomotive's last wagon is the first that it can leave behind.

In another shell:

```sh
call() { curl -s -w '\n' -X "$2" "127.0.0.1:8080$3" -H "Authorization: Bearer $1" --json "${4:-}"; }
field() { sed -E "s/.*\"$1\":\"([^\"]*)\".*/\1/"; }
log_in() {
  curl -s 127.0.0.1:8080/login -d "name=$1" -d 'password=a long password' | field token
}

admin=$(log_in admin)
call $admin POST /people '{"name": "dora", "password": "a long password", "job": "dispatcher"}'
call $admin POST /people '{"name": "frank", "password": "a long password", "job": "foreman"}'
call $admin POST /people '{"name": "chris", "password": "a long password", "job": "crew"}'
dora=$(log_in dora) frank=$(log_in frank) chris=$(log_in chris)

call $dora PUT /yard '{"revision": 0, "locomotive": {"limit": 3}, "tracks": [
  {"name": "North", "capacity": 5, "wagons": ["101", "102", "103"]},
  {"name": "Quay", "capacity": 3}, {"name": "Spur", "capacity": 3}]}'
call $dora PUT /trains '{"trains": [
  {"name": "T1", "track": "Quay", "wagons": ["103", "101"]},
  {"name": "T2", "track": "Spur", "wagons": ["999"]}]}'  # T2 is reported: there's no wagon 999

plan=$(call $dora POST /plans | field id)
call $frank GET /plans/$plan           # the moves
call $frank GET /plans/$plan/moves/2   # the yard after move 2
call $frank POST /plans/$plan/accept
call $chris POST /plans/$plan/report '{"last_completed_move": 2}'
call $dora POST /plans                 # the rest, from where the crew stopped
```

## Routes

| Route | Who | What it does |
|-|-|-|
| `GET /yard`, `GET /trains` | anyone signed in | Shows the yard, or each train as `ready`, `waiting` or `no_plan`, with its `problems` |
| `PUT /yard` | dispatcher, foreman | Records the whole yard. `revision` is the one that you last read |
| `PUT /trains` | dispatcher | Replaces the wanted trains, and checks them against the yard |
| `POST /plans` | dispatcher, foreman | Plans from the yard as it is |
| `GET /plans/latest`, `GET /plans/:id` | anyone signed in | Shows the moves, and the `planned` and `unplanned` trains |
| `GET /plans/:id/moves/:number` | anyone signed in | Shows a move's wagons and the yard after it. 0 is the start |
| `POST /plans/:id/accept` | foreman | Hands the plan to the crew |
| `POST /plans/:id/report` | crew, foreman | Commits up to `last_completed_move`. With `"still_working": true` the plan stays open |
| `GET /people`, `POST /people`, `DELETE /people/:id` | admin | Lists, adds and removes people |
| `POST /login`, `POST /logout`, `POST /password` | everyone | The last takes `old_password` and `new_password` |

A refusal is `{"error": CODE, "message": …}`. A train's problems are `unknown_wagon`,
`wagon_listed_twice`, `wagon_taken`, `unknown_track`, `longer_than_track`, `track_taken`,
`no_room_for_other_wagons`, `no_moves_found` and `plan_too_long`.

The limits are 200 tracks, 10,000 wagons and 200 trains, 500 wagons to a track, a train or the
locomotive, 32 bytes to a name or a wagon's number, and 2 MB to a request.

## What's proved, and what isn't

**Proved**
- No yard, whether stored or shown after a move, has an overfull track, an overloaded locomotive or
  a wagon in two places. No move adds or loses a wagon.
- A move only changes where the line of wagons on one track is uncoupled, so none is taken from
  behind another. A move is refused just when it would break a limit, or its track or its wagons
  aren't there.
- A train that `GET /trains` calls ready stands on its track, in order, with nothing else there, and
  no move still to come is on that track. A train that the latest plan left out is `no_plan`.
- A report changes the yard only under an accepted plan, and leaves it as that plan's start with
  exactly the reported moves made. It can't go backward, and a refused one changes nothing.
- A plan is accepted only for the yard and the trains as they are. None of the three is replaced
  while the crew is at work.

These are about the functions in src/yard.stet, src/plan.stet and src/shift.stet. The routes that
call them and write the JSON are only tested.

**Checked on every call**
- The planner isn't proved. Each plan is replayed before anyone sees it, and is thrown out unless
  every move is legal and every train that it doesn't report stands complete at the end.
- The store refuses a change to the yard or the trains, or an acceptance, by someone in the wrong job.

**Only tested**
- That the planner finds a plan. It's compared with an exhaustive search in small yards, and tried
  on full ones and on the largest day. Its plans aren't the shortest, and in a very tight yard it
  may report `no_moves_found` for a train that could be made.
- The check of a train list against the yard, sign-in, requests that cross, and that a report
  survives a crash.
