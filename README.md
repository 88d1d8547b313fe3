# Wagon lists into shunting moves

An HTTP service for one port's yard of dead-end tracks. A dispatcher uploads the day's trains, and
it checks their wagon numbers and plans the pulls and pushes that assemble them. A foreman inspects
the yard after each move and accepts the plan. The crew reports its last completed move, which
updates the yard, and the rest can be planned again. Trains leave and wagons arrive while the crew
works, and each goes in a register. NOTES.md has the rules.

## Running it

    stet build
    ADMIN_NAME=admin ADMIN_PASSWORD='a long password' tmp/main

It listens on `HOST` and `PORT` (127.0.0.1:8080), and keeps its data in the folder `DATA` (data/).

**Every list of wagons reads from the locomotive toward the buffer stop.** So a track's first wagon
is at its open end, and the locomotive's last wagon is the first that it can leave behind.

In another shell:

```sh
call() { curl -s -w '\n' -X "$2" "127.0.0.1:8080$3" -H "Authorization: Bearer $1" --json "${4:-}"; }
field() { sed -E "s/.*\"$1\":\"([^\"]*)\".*/\1/"; }
log_in() {
  curl -s 127.0.0.1:8080/login -d "name=$1" -d 'password=a long password' | field token
}

admin=$(log_in admin)
call $admin POST /people '{"name": "dora", "password": "a long password", "job": "dispatcher"}'
call $admin POST /people '{"name": "frank", "password": "a long password", "job": "foreman"}'
call $admin POST /people '{"name": "chris", "password": "a long password", "job": "crew"}'
dora=$(log_in dora) frank=$(log_in frank) chris=$(log_in chris)

call $dora PUT /yard '{"revision": 0, "locomotive": {"limit": 3}, "tracks": [
  {"name": "North", "capacity": 5, "wagons": ["101", "102", "103"]},
  {"name": "Quay", "capacity": 3}, {"name": "Spur", "capacity": 3}]}'
call $dora PUT /trains '{"trains": [
  {"name": "T1", "track": "Quay", "wagons": ["103", "101"]},
  {"name": "T2", "track": "Spur", "wagons": ["999"]}]}'  # T2 is reported: there's no wagon 999

plan=$(call $dora POST /plans | field id)
call $frank GET /plans/$plan           # the moves
call $frank GET /plans/$plan/moves/2   # the yard after move 2
call $frank POST /plans/$plan/accept
call $chris POST /plans/$plan/report '{"last_completed_move": 2}'
call $dora POST /plans                 # the rest, from where the crew stopped
call $dora POST /plans '{"keep_off": ["Spur"]}'  # the same, with no move on Spur

call $dora POST /arrivals '{"track": "Spur", "wagons": ["999"]}'
call $frank POST /departures '{"train": "T1"}'  # refused until T1 is ready
call $chris GET /register
```

### Replacing an admin

1. Restart with a new `ADMIN_NAME` and its `ADMIN_PASSWORD`. The name has to be one that nobody has,
   and that no admin has had. Otherwise nobody is added, so a removed admin never comes back.
2. Sign in as the new admin, and find the old one's id in `GET /people`.
3. Send `DELETE /people/:id`, which ends the old one's sessions for good.
4. Look through the rest of the list. The people whom the old admin added stay, with the passwords
   that the admin chose unless they've changed them.

An admin can remove any admin who was added before them. Removing oneself or a later one gets 403
`outranked`. Admins who were added by a build that couldn't remove them count as added together, so
they can't remove each other, but a new one can remove them all.

## Routes

| Route | Who | What it does |
|-|-|-|
| `GET /yard`, `GET /trains` | anyone signed in | Shows the yard, or each train as `ready`, `waiting` or `no_plan`, with its `problems` |
| `PUT /yard` | dispatcher, foreman | Records the whole yard. `revision` is the one that you last read |
| `PUT /trains` | dispatcher | Replaces the wanted trains, and checks them against the yard |
| `POST /plans` | dispatcher, foreman | Plans from the yard as it is, carrying over the latest plan's remaining moves. An optional body names tracks to `keep_off` |
| `GET /plans/latest`, `GET /plans/:id` | anyone signed in | Shows the moves, `keep_off`, and the `planned` and `unplanned` trains |
| `GET /plans/:id/moves/:number` | anyone signed in | Shows a move's wagons and the yard after it. 0 is the start |
| `POST /plans/:id/accept` | foreman | Hands the plan to the crew |
| `POST /plans/:id/report` | crew, foreman | Commits up to `last_completed_move`. With `"still_working": true` the plan stays open |
| `POST /departures` | dispatcher, foreman | Takes a ready `train` out of the yard, the list and the plan |
| `POST /arrivals` | dispatcher, foreman | Puts new `wagons` at a `track`'s open end, unless a ready train or a crew at work has it, or a train would take another's wagon |
| `GET /register` | anyone signed in | Shows the latest 500 arrivals and departures, oldest first |
| `GET /people`, `POST /people`, `DELETE /people/:id` | admin | Lists, adds and removes people. Admins are listed too, with the job `admin`, but can't be added here |
| `POST /login`, `POST /logout`, `POST /password` | everyone | The last takes `old_password` and `new_password` |

A refusal is `{"error": CODE, "message": …}`. A train's problems are `unknown_wagon`,
`wagon_listed_twice`, `wagon_taken`, `unknown_track`, `longer_than_track`, `track_taken`,
`track_kept_off`, `no_room_for_other_wagons`, `no_moves_found`, `plan_too_long` and
`not_planned_yet`.

A new plan begins with the latest one's remaining moves, but the last of them may change. If the next
move is on the same track, the two become one move with their net effect, or none if they cancel out.
After a cancellation, the move before is the last, and may change in the same way. So a remaining
"push 1 to Inbound" can become "pull 1 from Spur, push 2 to Inbound". Nothing changes up to and
including the last move on a planned train's track. Always work from the new plan's own moves.

In a new plan, if two trains pass the check against the yard and want one wagon or track, a ready one
keeps it, then one that the latest plan has planned, and otherwise the earlier in the list. Merely
standing complete, now or after the carried-over moves, puts no train ahead.

A plan makes no move on a track in its `keep_off`, and doesn't count that track's room. If one of the
latest plan's remaining moves is there, it starts afresh. A train that needs such a track is left out
with `track_kept_off`. But a train never loses its plan this way, even one that nobody has accepted:
the request gets 409 `train_would_lose_plan`, which names the train. To plan without it, upload the list
again first. The next request names its own tracks.

An arrival or a departure keeps the latest plan, and shows in it from the last reported move on. But
with no crew at work, an arrival on a track that a remaining move uses drops the plan. A train that a
kept plan left out stays `no_plan` until the next, with `not_planned_yet` once its problems have gone.

With no plan, a train that stands complete is ready. So an arrival can make a train ready by
completing it, or by dropping a plan that had parked wagons on its track. If the list shows that train
with `wagon_taken`, the arrival gets 409 `train_would_take_wagon`, unless it's refused for another
reason, and nothing changes. The message names the first such train, its first taken wagon and the
train that has that wagon. Use another track, or correct the list.

The limits are 200 tracks, 10,000 wagons and 200 trains, 500 wagons to a track, a train, an arrival
or the locomotive, 32 bytes to a name or a wagon's number, and 2 MB to a request.

### Take care

- **A train with `track_kept_off` still holds its track and its wagons** against later trains, though
  it has no plan. To free them, take it off the list or move it down.
- **Uploading the list or recording the yard judges the trains afresh.** After a stop, one that
  happens to stand complete is then ready, which can cost another its wagons or its plan.
- **In a tight yard, a plan can be many times longer than it need be.**

## What's proved, and what isn't

**Proved**
- **The yard.** No yard, whether stored or shown after a move, has an overfull track, an overloaded
  locomotive, a wagon in two places or two tracks with one name. Every other layout that's within
  the limits is taken.
- **Moves.** A move only changes where the line of wagons on one track is uncoupled, so none is
  taken from behind another, added or lost. A move is refused just when it would break a limit, it
  moves nothing, or its track or its wagons aren't there.
- **The train list.** With no plan, trains that stand complete are checked first, and the rest in the
  list's order. One passes just when its track exists and is long enough, its wagons are in the yard
  and listed once, and no train that has passed wants that track or one of those wagons. Which
  problems a failing train is given is only tested.
- **Ready trains.** A ready train stands on its track, in order, with nothing else there. Under a
  plan, a train is ready just when it's planned and no move still to come is on its track, so none
  is waiting once the plan is completed. With no plan, it's ready just when it stands complete and
  isn't a copy of an earlier train. A train that the latest plan left out is `no_plan`, and the plan
  lists it with its problems.
- **Inspection.** The moves that a plan lists, and the wagons, the yard and the ready trains that
  the foreman sees after one, are those that a report of that move commits.
- **Kept-off tracks.** No move of a plan uses a track that it shows in `keep_off`. Those are just the
  tracks that were named for it, each once and in the yard's order, and they stay the same while it's
  kept. No plan is made if a name is unknown. An arrival on one of them is never refused for the
  crew's sake, and never drops the plan. Which trains get `track_kept_off`, which moves are carried
  over and which requests are refused are only tested.
- **Acceptance.** A plan is accepted only for the yard and the trains as they are. The crew is then
  at work, unless it has no moves, and none of the three is replaced until the crew has ended.
- **Reports.** A report changes the yard only under an accepted plan, and leaves it as that plan's
  start with exactly the reported moves, the arrivals and the departures made. It adds and loses no
  wagon. A crew at work can report any move from its last one on, and none before. It stays at work
  just when it says `still_working` and has moves left. A repeat of the latest report succeeds while
  its plan is kept, and neither that nor a refused one changes anything.
- **Departures.** A train leaves just when it's listed and ready. Only its wagons go, no others move,
  and the other trains stay listed.
- **Arrivals.** Wagons are taken just when they're new, they fit their track and the yard, no ready
  train stands there, they aren't in the way of a crew at work, and they'd make no train ready that's
  shown with `wagon_taken`. They stand at the open end, and no others move. With no crew at work,
  wagons in a plan's way drop the plan. A track that a remaining move uses always counts as in the
  way. That no other track does, such as one that the crew has finished with, is only tested, and so
  is which trains are shown with `wagon_taken`.
- **After an arrival or a departure.** The revision is one higher, and the other ready trains stay
  ready. A kept plan has the same id, stage and moves, and no other train's status under it changes.
  Its remaining moves are legal and take the same wagons, and its earlier ones show the same yard and
  ready trains. A refusal changes nothing. Which refusal is given, which problems a train is left with
  and the order of an inspection's ready trains are only tested.
- **The register.** An entry's wagons are exactly those that the yard gained or lost, and a
  departure's are a ready train's. No route edits or removes an entry. No wagon comes or goes without
  an entry while a crew is at work or a plan is kept. That only `PUT /yard` does so at other times, and
  which entries are shown, are only tested.
- **Stale edits.** The revision goes up whenever the yard changes, and never down. A possible yard
  is recorded just when it comes with the present revision and no crew is at work.
- **Jobs.** No route lets someone in the wrong job change the yard or the trains, make, drop or
  accept a plan, report on one, record an arrival or a departure, or give out a job.

**Where the proofs stop**
- The rules on jobs, on the register, on the revision's going up and on a crew's keeping its plan are
  proved for every route, taking the store and sign-in on trust. The store also checks them at every
  change, except that no wagon comes or goes without an entry.
- The rest are about the functions in src/yard.stet, src/trains.stet, src/plan.stet and
  src/shift.stet, and those that build the replies for a plan, an inspection and the trains. That a
  route passes them what the request said, sends their answer and takes a valid request is only
  tested, as are the JSON and the other replies.
- They don't rule out a panic, which fails that request and saves nothing.

**Checked on every call**
- The planner isn't proved. Each plan is replayed before anyone sees it, and again when it's read
  from the disk. It's proved that a plan passes just when:
  - every move is legal, and every planned train stands complete at the end
  - no planned train is a copy of an earlier one, with the same track and wagons
  - its arrivals and departures fit its moves and its list
  - its `keep_off` has only tracks that no move uses, each once and in order
- A new plan is also refused if it touches or leaves out a ready train, or leaves out one that the
  latest plan has. And it's refused if it has a train that fails the list's check, with the ready and
  the planned trains checked first.
- It's proved, given those checks, that a train which wasn't ready or planned gets no wagon or track
  that an earlier one wants, if that one would pass the check alone and has no rival ahead of it. That
  the earlier one is then planned, if it can be, is only tested.
- It's also proved that no two ready trains share a track or a wagon, and that until it leaves or the
  yard or the list is replaced, a ready train stays ready. A planned train keeps a plan for just as
  long, unless an arrival drops the plan.

**Only tested**
- That the planner finds a plan, that it passes the checks, and that it leaves the locomotive empty.
  It's compared with an exhaustive search in small yards, and tried on full ones and on the largest
  day. Its plans aren't the shortest. It may report `no_moves_found` for a train that could be made
  if that takes it over 5,000 moves, the locomotive moves only one wagon, or the yard is tight.
  A yard is tight if its wagons wouldn't fit with the longest track left empty. Kept-off tracks,
  finished trains' tracks and the wagons on them don't count toward that.
- That `train_would_lose_plan` is given only when the planned trains need a named track. That's
  compared with an exhaustive search in small yards. In others, the planner's limits can cause it too.
- That the rest can be planned after every stop, and that a crew which keeps stopping gets there.
- How a new plan's last carried-over moves change, and that the earlier ones don't.
- The routes, against a model of a crew that makes the moves it's shown, one wagon at a time.
- That only a later admin removes an admin, and that a removed one can do nothing. The server library
  checks that on every call, and package.stet lets no code change an admin's rank or skip the check.
- Sign-in, requests that cross, and that a report, an arrival or a departure survives a crash.
