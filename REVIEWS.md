# Reviews

## 2027-01-08, at 7396ab0

Two bugs, both in a plan that carries moves over. Neither makes an illegal move or loses a wagon.

### Bugs

**1. Planning again gives an earlier train's wagons to a later one that isn't ready.**

- Input: the locomotive is empty, with a limit of 3. North holds 101 102 103, and Quay, Spur and
  Inbound are empty, each of capacity 3. The list is T1 = 102 101 on Inbound, T2 = 101 102 on Spur and
  T3 = 103 on Quay. `POST /plans` with `{"keep_off": ["Inbound"]}` gives T1 `track_kept_off`, and T2
  `wagon_taken` by T1. Accept nothing, and `POST /plans` with no body.
- Right: T1 is planned, and T2 has `wagon_taken` by T1, as when the first request is left out.
  NOTES.md gives a wagon to a ready train, and otherwise to the earlier one. No wagon has moved, T2
  isn't ready, and the ticket says that named tracks "apply to that plan alone".
- Seen: T2 is planned (`waiting`, ready after move 3), and T1 is `no_plan`, with `wagon_taken` by T2
  for both wagons. So the train that the dispatcher put first is the one that's left behind.

**2. A new plan doesn't always begin with the latest one's remaining moves** (minor).

- Input: the ticket's day, with a limit of 2, and North (900 101), Quay, Spur (102) and Inbound, each
  of capacity 3. The list is T1 = 101 on Quay and T2 = 900 201 on Inbound. Plan, accept, and stop after
  move 2, which leaves "push one to Inbound". 201 arrives on Spur. `POST /plans` with no body.
- Right: move 1 is "push one to Inbound". README.md and NOTES.md both say that a new plan begins with
  the remaining moves, and so does the ticket on arrivals.
- Seen: the plan is "pull one from Spur, push two to Inbound". It's legal and makes T2, so the owner
  may prefer to change the promise. Fewer than 1 in 100 random plans did this.

### For the owner to decide

- **A plan that nobody accepted can block `keep_off`** (NOTES.md, question 1). On the ticket's day,
  list T1 = 101 on Quay and T2 = 102 on Inbound, and plan. Keeping off Inbound then gets 409
  `train_would_lose_plan`, where the ticket describes a plan with T2 as `track_kept_off`. A dispatcher
  who only sees from a plan that Inbound is used will meet this whenever a planned train needs it.
- **The advised way around that, uploading the list again, can cost another train its plan** after a
  stop. The limit is 1, North (capacity 4) holds 101 102, Quay (4) 104 and Spur (1) 103. T1 = 103 on
  Quay and T2 = 101 on Spur are both planned. Stop after move 5, upload the same list, and plan. T1 is
  now ready, and T2 has `no_moves_found` until T1 leaves. Rule 11 allows it, but nothing warns of it.
- **A kept-off train holds up its rivals.** On the ticket's day, list T1 = 102 on Quay and T2 = 101 on
  Quay, and keep off Spur. The plan has no moves: T2 has `track_taken` by T1, which isn't planned.

### What was tried

All of it was over HTTP, against the built program.

- About 36,000 random days in yards of 2 to 8 tracks, with `keep_off`, stops, arrivals, departures and
  restarts, and with the moves replayed by a separate model. There was no 500, no illegal move, and no
  `no_moves_found` in a yard that README.md says is roomy enough. In small yards, a bounded search
  found no plan for any request that got `train_would_lose_plan` for lack of room or moves.
- Malformed, repeated and chunked bodies, odd move numbers, odd names for people, idempotency keys,
  strangers and the wrong jobs.
- 300 races of an acceptance, a new plan and two arrivals. Kills during arrivals lost none that was
  answered. A second server on the same data, and a journal cut short, are both refused at the start.
- The limits: 10,000 wagons on 200 tracks, 200 hopeless trains (the slowest request, at 1.8 s), 600
  reports on a plan of 51,000 moves, 10,000 arrivals under one plan, and a full register.

## 2027-01-08, at 29420a4

A second review of the same code, looking where the first didn't. It found no new bug. The two above
are still there.

### For the owner to decide

- **An arrival after a stop can make a left-out train ready, with another train's wagon.** On the
  ticket's day with a limit of 1, list T1 = 900 101 on Quay and T2 = 900 on Inbound. The plan leaves T2
  out, with `wagon_taken` by T1, and parks 900 on Inbound. Stop after move 2, and let 201 arrive on
  North, which drops the plan. T2 is now `ready` and may leave, and T1 is `no_plan`, with `wagon_taken`
  by T2. Planning again doesn't undo it, and uploading the same list in place of the arrival does it
  too. NOTES.md allows this once moves are "given up". But SPEC.md says that a train with no plan is
  "never shown as ready", and the arrival's answer gives no warning.
- **In a tight yard, a plan can be many times longer than it need be.** The limit is 30. North
  (capacity 30) holds 201 to 210 and then 101 to 120, Quay (30) is full, and Spur (20) holds 401 to
  410. T1 = 101 to 120 on Spur gets 67 moves. Eight would do: pull 10 from North, push 10 to Spur, pull
  20 from North, twice pull 10 from Spur and push them to North, and push 20 to Spur. README.md only
  says that plans aren't the shortest. It's rare: of the days below that had a known answer, 99 in 100
  got a plan less than four times its length.
- **An admin can't be listed or removed.** Starting with a new `ADMIN_NAME` adds a second one, but the
  first can still sign in and give out jobs. `GET /people` shows neither, and the second gets 404 for
  `DELETE /people/:id` with the first's id. So an admin who leaves the port can't be shut out, unless
  they hand over their password.

### What was tried

All of it was over HTTP, against the built program.

- **Upgrades.** 150 data folders, written by builds of f21d9cb, 56b8f2c and d362a30, with a plan in
  each stage. Each opened with the same yard, trains, plan, inspections and register, and its day could
  be finished.
- **Known answers.** 11,739 days in yards of up to 10 tracks of 40, made by running moves backward from
  finished trains. All but 4 were planned in full, and in those the known moves use a ready train's
  track.
- **One thing changed.** About 77,000 days of up to 9 tracks, many of them tight. Where a train got
  `no_moves_found`, dropping the other left-out trains or reversing the tracks' order never got it a
  plan, and planning again did so once. `train_would_lose_plan` was never given where a fresh plan off
  that track had all of the planned trains.
- **Size.** 3,000 large days of uneven shapes took at most 1.5 s to plan. With 55,000 moves, 30,000
  unknown wagons and 400 reports, a restart took 0.1 s. A thousand days in a row left 3 MB of data.
- **Storage.** With no room to write, a change gets 507 and saves nothing, and work goes on once there's
  room. A linked folder and a copy of a live one both open. If the folder is replaced while in use, a
  report gets 503, and isn't taken.
- **People.** Removal while a crew is at work, a name used again, a changed password and a logout all
  end the old sessions, even through a kill. All of 268 people are listed.
- **The rest.** Control characters and other odd text in wagon numbers and in the names of tracks and
  trains, through a kill. Other content types for `keep_off`. README.md's example. 400 races of two
  final reports, three departures, an arrival of a departing wagon and a stale `PUT /yard`.
