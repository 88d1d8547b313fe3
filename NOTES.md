# Notes

## Open questions about the spec

1. **What are the limits measured in?** The spec doesn't say. A track's capacity and the
   locomotive's limit are both counts of wagons. If the wagons differ much in length or weight, set
   the counts for the longest and heaviest.
2. **Who chooses a train's track?** Here the dispatcher does, in the train list. A train is ready
   when that track holds its wagons, in the listed order, and no others.
3. **How do wagons arrive and leave?** The spec has no step for either. Here the dispatcher or the
   foreman records the whole yard again, which is also how a mistake in it is put right. A wagon
   that's left out is gone, so a locomotive or a track that's sent with no `wagons` is emptied.
4. **Does the crew's report end the job?** Here it does, and the rest can then be planned again. A
   crew that reports and carries on has to say `still_working`.
5. **Must trains be ready in the list's order?** Here they're assembled in that order, but in a
   tight yard a plan may borrow the track of one that it assembled, which is then ready after a
   later one. The alternative is to report the later train as having no plan.
6. **May a plan borrow a ready train's track?** Here it never does, so that the train can leave at
   any time. A train that needs that room has no plan until then.
7. **Should a train that can't be made hold up its rivals?** Here the earlier of two that want a
   wagon or a track gets it, if it passes the check against the yard, even when no moves are then
   found for it. The alternative is to give it to the later one, which then blocks the earlier.
8. **May a plan end with wagons on the locomotive?** Here only if there was no room for them at the
   start, so a train that would leave others nowhere to stand isn't planned, though it could be
   made.
9. **When are two wagon numbers the same?** Here they're compared exactly, as names are, and no
   check digit is tested. So "101" and "101 " are two wagons, and may be in two places. The
   alternative is to ignore spaces and case, or to take only one format.

## Rules that must always hold

1. No move overfills a track or exceeds the locomotive's limit.
2. No move takes a wagon from behind another.
3. Every wagon is in exactly one place after each move.
4. A train for which no plan was found is reported, and is never shown as ready.
5. A train that's shown as ready stands complete on its track, and the plan won't touch it again.
6. Moves change the yard only as far as the crew reported them, and never twice.
7. A crew works only from a plan that a foreman accepted, for the yard as it really is.
8. A train that's ready stays ready until the yard or the list is replaced, and no two ready trains
   share a track or a wagon.
9. The yard's revision goes up whenever it changes, so a stale `PUT /yard` can't undo a report.
10. Each change is made by someone whose job it is.
11. A train that has a plan keeps one, wherever the crew stops, until the yard or the list is
    replaced.

## Other rules

- A list is taken even if some of its trains don't match the yard, since their wagons may yet arrive.
  Two trains with one name have the whole list refused.
- If two trains want a wagon or a track, a ready one keeps it, wherever it is in the list.
- A second train for the same track is planned once the first has been taken off the list.
- A train that has left shows as `no_plan`, with unknown wagons, until it's taken off the list.
- A new plan begins with the latest one's remaining moves, and then tries the trains that it left
  out, in the yard as those moves leave it. To plan afresh, upload the list again. A train that only
  happens to stand complete at a stop isn't ready, unless the yard or the list is then replaced.
- The planner stops digging for a train after 5,000 moves, and starts no more trains once a plan has
  50,000, counting those that it carries over.
- A train list has no revision, so of two uploads the later wins.
- Only the latest plan is kept. A new plan, yard or train list drops it, and its id then gets 404.
- From a plan's acceptance to the crew's final report, the yard, the trains and the plan can't be
  replaced. To call a plan off, the crew or a foreman reports its last completed move, which may be 0.
- Repeating an acceptance of a plan that wasn't stopped, or the latest report, changes nothing. After
  a final report any other is refused, so a wrong one is put right by recording the yard.
- Nobody joins by themselves. The admin chooses each first password, and has no job in the yard.
