// Assembles a train as a shunter would: clear its track, and then dig out each wagon in turn.
//
// A function here that returns false has run out of room, and leaves the sketch part-way.
// `not_onto` has the tracks that one call sets nothing down on, though it may pull from them.
import ./sketch { Goal, Sketch, Turn }

// No crew could work through more, and it bounds the time that a hopeless train takes.
const max_moves_per_train = 5_000

// Where a wagon waits while the train's own track is cleared of those that were in its way.
internal type Perch = full_track | locomotive

internal fn assemble(edit sketch: Sketch, goal: Goal, perch: Perch = :full_track) -> Bool {
  if sketch.limit == 0 { return false }

  give_up_at = sketch.moves.size + max_moves_per_train
  while sketch.moves.size < give_up_at {
    if not clear(edit sketch, goal) { return false }
    placed = sketch.placed(goal)
    if placed == goal.size { return true }
    wagon = goal.turn_at(placed)
    is_fetched = fetch(edit sketch, wagon, [goal.track]) or match perch {
      :full_track => fetch_in_full_yard(edit sketch, wagon, goal)
      :locomotive => fetch_and_hold(edit sketch, wagon, goal)
    }

    if not is_fetched { return false }
    sketch.push(goal.track, 1)
  }

  false
}

// Takes away whatever stands in front of the wagons that are in place.
fn clear(edit sketch: Sketch, goal: Goal) -> Bool {
  placed = sketch.placed(goal)
  in_front = sketch.sidings[goal.track].wagons.size - placed
  pull_through(edit sketch, goal.track, in_front, 0, goal.turn_at(placed), [])
}

// Makes `wagon` the last on the locomotive.
fn fetch(edit sketch: Sketch, wagon: Turn, not_onto: [Size]) -> Bool {
  if sketch.coupled.find(wagon) is some(at) {
    return set_down(edit sketch, sketch.coupled.size - at - 1, wagon, not_onto)
  }

  (track, behind) = sketch.find(wagon) else panic("a wanted wagon is nowhere in the sketch")
  cut = sketch.sidings[track].wagons[behind..]
  var in_order = 1
  while in_order < min(cut.size, sketch.limit) and cut[in_order] == wagon + in_order {
    in_order += 1
  }

  pull_through(edit sketch, track, cut.size, in_order, wagon, not_onto)
}

// Takes over when `fetch` has filled every other track. The train's own track then holds what's in
// the way, while the wagon waits at the open end of a full track, where nothing can bury it.
fn fetch_in_full_yard(edit sketch: Sketch, wagon: Turn, goal: Goal) -> Bool {
  source = sketch.find(wagon)?.0
  perch = List.filled_by(sketch.sidings.size, track => track).first_where(track => {
    track != goal.track and source != track and sketch.sidings[track].can_give_way_to(wagon)
  }) else return false

  if sketch.room_on_locomotive() == 0 {
    if not set_down(edit sketch, 1, wagon, []) { return false }
  }

  sketch.pull(perch, 1)
  if not fetch(edit sketch, wagon, [perch]) { return false }
  sketch.push(perch, 1)
  clear(edit sketch, goal) and fetch(edit sketch, wagon, [goal.track])
}

// The same, but the wagon waits next to the locomotive, so it needs no third track.
fn fetch_and_hold(edit sketch: Sketch, wagon: Turn, goal: Goal) -> Bool {
  (source, behind) = sketch.find(wagon) else return false
  if not set_down(edit sketch, sketch.coupled.size, wagon, [source]) { return false }
  if not strip_to(edit sketch, source, behind + 1, wagon) { return false }
  sketch.pull(source, 1)
  strip_to(edit sketch, goal.track, sketch.placed(goal), wagon)
}

// Moves wagons to other tracks until this one has just `size`. Those that were coupled stay so.
fn strip_to(edit sketch: Sketch, track: Size, size: Size, next: Turn) -> Bool {
  while sketch.sidings[track].wagons.size > size {
    count = min(sketch.sidings[track].wagons.size - size, sketch.room_on_locomotive())
    if count == 0 { return false }
    sketch.pull(track, count)
    if not set_down(edit sketch, count, next, [track]) { return false }
  }

  true
}

// Takes `count` wagons off a track, and sets down as many as it must to make room for them. The
// last `together` stay coupled. `next` is the next wagon to be put in place.
fn pull_through(
  edit sketch: Sketch,
  track: Size,
  count: Size,
  together: Size,
  next: Turn,
  not_onto: [Size],
) -> Bool {
  var left = count
  while left > sketch.room_on_locomotive() {
    if left > sketch.limit and sketch.room_on_locomotive() > 0 {
      pulled = min(left - together, sketch.room_on_locomotive())
      sketch.pull(track, pulled)
      left -= pulled
    } else if not set_down_once(edit sketch, sketch.coupled.size, next, not_onto + [track]) {
      return false
    }
  }

  sketch.pull(track, left)
  true
}

// Leaves the locomotive's last `count` wagons wherever they're least in the way.
internal fn set_down(edit sketch: Sketch, count: Size, next: Turn, not_onto: [Size]) -> Bool {
  kept = sketch.coupled.size - count
  while sketch.coupled.size > kept {
    if not set_down_once(edit sketch, sketch.coupled.size - kept, next, not_onto) { return false }
  }

  true
}

// Leaves up to `count` wagons in one push. A track that's needed now is the last resort. Of the
// others it prefers one that takes them all, and then the one that's needed latest.
fn set_down_once(edit sketch: Sketch, count: Size, next: Turn, not_onto: [Size]) -> Bool {
  var choices = List<(Bool, Int, Turn, Size)>()
  for track, siding in sketch.sidings {
    taken = min(count, siding.room())
    if taken == 0 or not_onto.has(track) { continue }
    needed_at = min(siding.wanted_from, siding.wagons.min() else siding.wanted_from)
    choices.push((needed_at > next, taken, needed_at, track))
  }

  (_, taken, _, track) = choices.max() else return false
  sketch.push(track, taken)
  true
}
