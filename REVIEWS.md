# Reviews

## 2027-01-08, at 7396ab0

Two bugs, both in a plan that carries moves over. Neither makes an illegal move or loses a wagon.

### Bugs

**1. Planning again gives an earlier train's wagons to a later one that isn't ready.**

- Input: the locomotive is empty, with a limit of 3. North holds 101 102 103, and Quay, Spur and
  Inbound are empty, each of capacity 3. The list is T1 = 102 101 on Inbound, T2 = 101 102 on Spur and
  T3 = 103 on Quay. `POST /plans` with `{"keep_off": ["Inbound"]}` gives T1 `track_kept_off`, and T2
  `wagon_taken` by T1. Accept nothing, and `POST /plans` with no body.
- Right: T1 is planned, and T2 has `wagon_taken` by T1, as when the first request is left out.
  NOTES.md gives a wagon to a ready train, and otherwise to the earlier one. No wagon has moved, T2
  isn't ready, and the ticket says that named tracks "apply to that plan alone".
- Seen: T2 is planned (`waiting`, ready after move 3), and T1 is `no_plan`, with `wagon_taken` by T2
  for both wagons. So the train that the dispatcher put first is the one that's left behind.

**2. A new plan doesn't always begin with the latest one's remaining moves** (minor).

- Input: the ticket's day, with a limit of 2, and North (900 101), Quay, Spur (102) and Inbound, each
  of capacity 3. The list is T1 = 101 on Quay and T2 = 900 201 on Inbound. Plan, accept, and stop after
  move 2, which leaves "push one to Inbound". 201 arrives on Spur. `POST /plans` with no body.
- Right: move 1 is "push one to Inbound". README.md and NOTES.md both say that a new plan begins with
  the remaining moves, and so does the ticket on arrivals.
- Seen: the plan is "pull one from Spur, push two to Inbound". It's legal and makes T2, so the owner
  may prefer to change the promise. Fewer than 1 in 100 random plans did this.

### For the owner to decide

- **A plan that nobody accepted can block `keep_off`** (NOTES.md, question 1). On the ticket's day,
  list T1 = 101 on Quay and T2 = 102 on Inbound, and plan. Keeping off Inbound then gets 409
  `train_would_lose_plan`, where the ticket describes a plan with T2 as `track_kept_off`. A dispatcher
  who only sees from a plan that Inbound is used will meet this whenever a planned train needs it.
- **The advised way around that, uploading the list again, can cost another train its plan** after a
  stop. The limit is 1, North (capacity 4) holds 101 102, Quay (4) 104 and Spur (1) 103. T1 = 103 on
  Quay and T2 = 101 on Spur are both planned. Stop after move 5, upload the same list, and plan. T1 is
  now ready, and T2 has `no_moves_found` until T1 leaves. Rule 11 allows it, but nothing warns of it.
- **A kept-off train holds up its rivals.** On the ticket's day, list T1 = 102 on Quay and T2 = 101 on
  Quay, and keep off Spur. The plan has no moves: T2 has `track_taken` by T1, which isn't planned.

### What was tried

All of it was over HTTP, against the built program.

- About 36,000 random days in yards of 2 to 8 tracks, with `keep_off`, stops, arrivals, departures and
  restarts, and with the moves replayed by a separate model. There was no 500, no illegal move, and no
  `no_moves_found` in a yard that README.md says is roomy enough. In small yards, a bounded search
  found no plan for any request that got `train_would_lose_plan` for lack of room or moves.
- Malformed, repeated and chunked bodies, odd move numbers, odd names for people, idempotency keys,
  strangers and the wrong jobs.
- 300 races of an acceptance, a new plan and two arrivals. Kills during arrivals lost none that was
  answered. A second server on the same data, and a journal cut short, are both refused at the start.
- The limits: 10,000 wagons on 200 tracks, 200 hopeless trains (the slowest request, at 1.8 s), 600
  reports on a plan of 51,000 moves, 10,000 arrivals under one plan, and a full register.
