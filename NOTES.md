# Notes

## Open questions about the spec

1. **What are the limits measured in?** The spec doesn't say. A track's capacity and the
   locomotive's limit are both counts of wagons. If the wagons differ much in length or weight, set
   the counts for the longest and heaviest.
2. **Who chooses a train's track?** Here the dispatcher does, in the train list. A train is ready
   when that track holds its wagons, in the listed order, and no others.
3. **How do wagons arrive and leave?** The spec has no step for either. Here the dispatcher or the
   foreman records the whole yard again, which is also how a mistake in it is put right.
4. **Does the crew's report end the job?** Here it does, and the rest can then be planned again. A
   crew that reports and carries on has to say `still_working`.

## Rules that must always hold

1. No move overfills a track or exceeds the locomotive's limit.
2. No move takes a wagon from behind another.
3. Every wagon is in exactly one place after each move.
4. A train for which no plan was found is reported, and is never shown as ready.
5. A train that's shown as ready stands complete on its track, and the plan won't touch it again.
6. Moves change the yard only as far as the crew reported them, and never twice.
7. A crew works only from a plan that a foreman accepted, for the yard as it really is.
8. A train that's ready stays ready until the yard or the list is replaced, and no two ready trains
   share a track or a wagon.
9. The yard's revision goes up whenever it changes, so a stale `PUT /yard` can't undo a report.
10. Each change is made by someone whose job it is.
11. A train that has a plan keeps one, wherever the crew stops, until the yard or the list is
    replaced.

## Other rules

- Names and wagon numbers are compared exactly, with their case and spaces. No check digit is tested.
- A list is taken even if some of its trains don't match the yard, since their wagons may yet arrive.
  Two trains with one name have the whole list refused.
- If two trains want a wagon or a track, one that already stands complete keeps it. Otherwise the
  earlier gets it, if it passes the check against the yard, even when no moves are then found for it.
- A second train for the same track is planned once the first has been taken off the list.
- A train that has left shows as `no_plan`, with unknown wagons, until it's taken off the list.
- Trains are assembled in the list's order. A plan never touches the track of a train that was ready
  when it was made. In a tight yard it may borrow the track of one that it assembled itself, which is
  then ready only after that, and so perhaps after a later train.
- A new plan begins with the latest one's remaining moves, and then tries the trains that it left
  out, in the yard as those moves leave it. To plan afresh, upload the list again. A train that only
  happens to stand complete at a stop isn't ready, unless the yard or the list is then replaced.
- A plan ends with the locomotive empty, unless there was no room for its wagons at the start. A
  train that would leave other wagons nowhere to stand isn't planned.
- The planner stops digging for a train after 5,000 moves, and starts no more trains once a plan has
  50,000.
- Only the latest plan is kept. A new plan, yard or train list drops it, and its id then gets 404.
- From a plan's acceptance to the crew's final report, the yard, the trains and the plan can't be
  replaced. To call a plan off, the crew or a foreman reports its last completed move, which may be 0.
- Repeating an acceptance of a plan that wasn't stopped, or the latest report, changes nothing. After
  a final report any other is refused, so a wrong one is put right by recording the yard.
- Nobody joins by themselves. The admin chooses each first password, and has no job in the yard.
