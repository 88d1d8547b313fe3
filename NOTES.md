# Notes

## Open questions about the spec

1. **What are the limits measured in?** The spec doesn't say. A track's capacity and the
   locomotive's limit are both counts of wagons. If the wagons differ much in length or weight, set
   the counts for the longest and heaviest.
2. **Who chooses a train's track?** Here the dispatcher does, in the train list. A train is ready
   when that track holds its wagons, in the listed order, and no others.
3. **How do wagons arrive and leave?** The spec has no step for either. Here the dispatcher or the
   foreman records the whole yard again, which is also how a mistake in it is put right.
4. **Does the crew's report end the job?** Here it does, and the rest can then be planned again. A
   crew that reports and carries on has to say `still_working`.

## Rules that must always hold

1. No move overfills a track or exceeds the locomotive's limit.
2. No move takes a wagon from behind another.
3. Every wagon is in exactly one place after each move.
4. A train for which no plan was found is reported, and is never shown as ready.
5. A train that's shown as ready stands complete on its track, and the plan won't touch it again.
6. Moves change the yard only as far as the crew reported them, and never twice.
7. A crew works only from a plan that a foreman accepted, for the yard as it really is.
