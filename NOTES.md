# Notes

## Open questions about the spec

None.

## Rules that must always hold

1. No move overfills a track or exceeds the locomotive's limit.
2. No move takes a wagon from behind another.
3. Every wagon is in exactly one place after each move.
4. A train for which no plan was found is reported, and is never shown as ready.
5. A ready train stands complete on its track, and shares no track or wagon with another ready one.
   It stays ready, and no plan touches it, until it leaves or the yard or the list is replaced.
6. A train that has a plan keeps one, wherever the crew stops, until it leaves, the yard or the list
   is replaced, or an arrival drops the plan. Only one on a remaining move's track does that, and
   never under a crew at work.
7. A crew works only from a plan that a foreman accepted, for the yard as it really is. No arrival or
   departure makes a kept plan's remaining move illegal, or changes which wagons it moves.
8. Moves change the yard only as far as the crew reported them, and never twice.
9. The yard's revision goes up whenever it changes, so a stale `PUT /yard` can't undo a report, an
   arrival or a departure.
10. Unless the whole yard is recorded, wagons enter only by a registered arrival, and leave only by a
    ready train's registered departure. No report, new or repeated, brings back one that has left or
    loses one that has arrived.
11. An entry in the register is never changed or lost.
12. No move of a plan uses a track that it shows in `keep_off`.
13. No arrival makes a train ready that was shown with `wagon_taken`.
14. A new plan never gives a wagon or a track to a later train ahead of an earlier one that passes the
    check, unless the later one was ready or had a plan.
15. Each change is made by someone whose job it is.
16. Only a later admin can remove an admin, and a removed one can do nothing.

## Other rules

- A track's capacity and the locomotive's limit are counts of wagons.
- Wagon numbers and names are compared exactly, so "101" and "101 " are two wagons.
- Recording the whole yard is for corrections, and isn't registered. A wagon that's left out is gone,
  so a locomotive or a track that's sent with no `wagons` is emptied.
- A train that doesn't match the yard stays on the list, as `no_plan`, since its wagons may yet arrive.
  That holds whether the list or the yard came last. Two trains with one name have the whole list
  refused.
- A train that passes the check keeps its wagons and its track, even when no moves are found for it.
  One that loses any of them to a rival doesn't pass, so it keeps none of them from later trains.
- A second train for the same track is planned once the first has left or is off the list.
- Trains are assembled in the list's order, but in a tight yard a plan may borrow the track of one
  that it assembled, which is then ready after a later one. It never borrows a ready train's track.
- A plan ends with wagons on the locomotive only if there was no room for them at the start.
- A new plan tries the left-out trains in the yard as the carried-over moves leave it. To plan afresh,
  upload the list again. A train that only happens to stand complete at a stop isn't ready, unless
  those moves are then given up and it passes the check.
- A train that passes the check, and stands complete once the carried-over moves are made, is left
  standing. So its track isn't lent as room, even to an earlier train.
- If starting afresh for `keep_off` would lose a train its plan, those that have one are assembled
  first.
- A train that passes the check, and stands complete on a track in `keep_off`, needs no move. So it's
  planned and ready.
- `POST /plans` refuses a body of the wrong form first, as one with an unknown field is. Then come
  `not_your_job`, `crew_at_work`, `unknown_track` and `train_would_lose_plan`.
- Under a kept plan, a departure changes only the problems that name its train: `wagon_taken` becomes
  `unknown_wagon` at once, and `track_taken` goes. A left-out train that wants a departed wagon, but
  had no `wagon_taken` for it, doesn't report it as unknown while that plan is kept. That happens if
  it was checked first, as when it's listed earlier and the other was neither ready nor planned when
  the plan was made.
- The planner stops digging for a train after 5,000 moves, and starts no more trains once a plan has
  50,000, counting those that it carries over.
- A train list has no revision, so of two uploads the later wins.
- Only the latest plan is kept. A new plan, yard or train list drops it, as may an arrival (rule 6),
  and its id then gets 404.
- A plan that's being made when wagons arrive or leave is refused with 409 `plan_outdated`. Of two
  that are made at once the later wins, but it's refused too if it lacks a train that the other has.
  So is one in which a train won by having a plan, if the list or the yard was sent again meanwhile.
- A name or a number that's blank or too long gets 400 `bad_request`, in an arrival, a departure or
  `keep_off` too. Of several wagons that an arrival lists twice, the refusal names the first.
- A report ends the crew's job, unless it says `still_working`.
- From a plan's acceptance to the crew's final report, the yard, the trains and the plan can't be
  replaced. To call a plan off, the crew or a foreman reports its last completed move, which may be 0.
- Repeating an acceptance of a plan that wasn't stopped, or the latest report, changes nothing. After
  a final report any other is refused, so a wrong one is put right by recording the yard.
- Nobody joins by themselves. An admin chooses each first password, and has no job in the yard.
- `GET /people` lists everyone in the order that they were added.
- The `role` in a login's reply is 0 for someone with a job, and 1 or more for an admin. A later
  admin's is higher.
