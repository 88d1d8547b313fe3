// Finds the moves that assemble the wanted trains. Nothing in this folder is trusted, since
// `Plan.new` replays what it proposes.
import ../plan { Draft, Plan }
import ../trains { Problem, ProblemKind, Train, check_in_turn }
import ../yard { Move, Name, Yard }
import ./digging
import ./search
import ./sketch { Goal, Siding, Sketch, Turn, unwanted }

// Once a plan is this long, the trains that remain have to wait for the next.
const max_moves = 50_000

// A train is given by its position in the list, and a track by its position in the yard.
pub data Options {
  // These trains get their tracks and wagons first, and then the rest in the list's order.
  ahead: [Size] = [],

  // These trains may lend their tracks as room, even if they stand complete.
  may_disturb: [Size] = [],

  // The plan begins with these, which have to be legal. The last may merge with those that follow.
  first_moves: [Move] = [],

  // No move may use these tracks, even one of `first_moves`.
  keep_off: [Size] = [],
}

// The plan keeps the trains that pass the check and are standing after its first moves, and goes on
// to assemble the others.
pub fn make_plan(start: Yard, trains: [Train], options: Options = Options {}) -> Plan {
  claim result.start == start and result.trains == trains and result.keep_off == options.keep_off

  Options { ahead, first_moves, keep_off, .. } = options
  yard = start.after(first_moves) catch fault { panic("a first move can't be made: {fault}") }
  var problems = check_in_turn(trains, start, ahead)
  report_kept_off(edit problems, yard, trains, keep_off)
  (so_far, goals) = sketch_of(yard, trains, problems, options)
  var planner = Planner { sketch: Sketch { ..so_far, moves: first_moves } }
  for at, goal in goals {
    if planner.add_train(goal) is some(kind) {
      problems[at].push(Problem { kind })
      forget(edit planner.sketch, goal)
    }
  }

  var sketch = take planner.sketch

  // `has_room_for_the_rest` has seen to it that this only fails if it would have at the start.
  _ = digging.set_down(edit sketch, sketch.coupled.size, 0, [])
  Plan.new(Draft { start, trains, moves: sketch.moves, problems, keep_off }) catch fault {
    panic("the planner made a bad draft: {fault}")
  }
}

// Gives a problem to each train that passed its check, but needs a move on one of these tracks.
fn report_kept_off(
  edit problems: List<List<Problem>>,
  yard: Yard,
  trains: [Train],
  keep_off: [Size],
) {
  tracks = Set.of(keep_off.map(at => yard.tracks[at].name))
  wagons = Set.of(keep_off.flat_map(at => yard.tracks[at].wagons))
  for at, train in trains {
    if not problems[at].is_empty() or train.stands_in(yard) { continue }
    if tracks.has(train.track) or train.wagons.any(wagon => wagons.has(wagon)) {
      problems[at].push(Problem { kind: :track_kept_off })
    }
  }
}

// Also returns a goal for each train that's to be assembled, by its position in the list.
fn sketch_of(
  yard: Yard,
  trains: [Train],
  problems: [List<Problem>],
  options: Options,
) -> (Sketch, Map<Size, Goal>) {
  Options { keep_off, may_disturb, .. } = options
  var sidings = yard.tracks.map(track => Siding { wagons: [], capacity: track.capacity })
  var turns = Map<Name, Turn>(), goals = Map<Size, Goal>()
  for at, train in trains {
    if not problems[at].is_empty() { continue }
    track = yard.tracks.find_where(track => track.name == train.track)
      else panic("the train passed its check")
    if train.stands_in(yard) and (keep_off.has(track) or not may_disturb.has(at)) {
      sidings[track].is_closed = true
    } else {
      goals[at] = Goal { track, first: Turn(turns.size), size: train.wagons.size }
      sidings[track].wanted_from = Turn(turns.size)
      for _, wagon in reverse train.wagons { turns[wagon] = Turn(turns.size) }
    }
  }

  for at, track in yard.tracks {
    sidings[at].wagons = track.wagons.map(wagon => turns.get(wagon) else unwanted).reversed()
  }

  // A track that's kept off has nothing to pull, and no room.
  for track in keep_off { sidings[track] = Siding { wagons: [], capacity: 0 } }

  coupled = yard.locomotive.wagons.map(wagon => turns.get(wagon) else unwanted)
  (Sketch { sidings, coupled, limit: yard.locomotive.limit }, goals)
}

// `finished` has the trains that the sketch's moves assemble. Their tracks are closed.
type Planner { sketch: Sketch, finished: List<Goal> = [], effort: Int = search.effort_per_plan }

// Adds the moves for one train, or else changes nothing and says why.
fn Planner.add_train(edit self, goal: Goal) -> ProblemKind? {
  if not has_room_for_the_rest(@sketch, goal) { return :no_room_for_other_wagons }
  if @sketch.moves.size >= max_moves { return :plan_too_long }

  // Holding each wagon on the locomotive takes the most moves, so it's tried last.
  @sketch = @dig(goal, :full_track)
    else @dig_with_borrowed_room(goal)
    else @search_for(goal)
    else @dig(goal, :locomotive)
    else return :no_moves_found
  @finished.push(goal)
  for train in @finished { @sketch.sidings[train.track].is_closed = true }
  none
}

fn Planner.dig(self, goal: Goal, perch: digging.Perch) -> Sketch? {
  var sketch = copy @sketch
  if digging.assemble(edit sketch, goal, perch) { sketch } else { none }
}

// Also uses the room in front of this plan's finished trains, which delays their being ready.
fn Planner.dig_with_borrowed_room(self, goal: Goal) -> Sketch? {
  if @finished.is_empty() { return none }

  var sketch = @reopened()
  for train in [goal] + @finished {
    if not digging.assemble(edit sketch, train) { return none }
    sketch.sidings[train.track].is_closed = true
  }

  sketch
}

fn Planner.search_for(edit self, goal: Goal) -> Sketch? {
  var sketch = @reopened()
  for move in try search.find_moves(sketch, @finished + [goal], edit @effort) { sketch.make(move) }
  sketch
}

fn Planner.reopened(self) -> Sketch {
  var sketch = copy @sketch
  for goal in @finished { sketch.sidings[goal.track].is_closed = false }
  sketch
}

// Whether the locomotive could end up empty, once this train's track is closed too.
fn has_room_for_the_rest(sketch: Sketch, goal: Goal) -> Bool {
  wasted = sketch.sidings[goal.track].capacity - goal.size
  sketch.sidings.sum(siding => siding.room()) - wasted >= sketch.coupled.size
}

// Frees the track and the wagons of a train that has no plan.
fn forget(edit sketch: Sketch, goal: Goal) {
  sketch.sidings[goal.track].wanted_from = unwanted
  sketch.relabel(turn => if goal.first <= turn < goal.turn_at(goal.size) { unwanted } else { turn })
}
