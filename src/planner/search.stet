// A best-first search over single moves, for small yards that are too tight to dig in.
import ../yard { Move }
import ./sketch { Goal, Sketch, Turn, unwanted }

// What one plan may spend on searching. Each layout that's tried costs one for each wagon and each
// track, plus `effort_per_layout`, so this bounds both time and memory.
internal const effort_per_plan = 40_000_000
const effort_per_layout = 50

// A layout, as the move that led to it from an earlier one. The first has none.
data Node { step: (Size, Move)?, depth: Int }

// Returns moves after which every goal's train stands. It spends up to half of `effort`, so that a
// hopeless train leaves some for those after it.
internal fn find_moves(from: Sketch, goals: [Goal], edit effort: Int) -> List<Move>? {
  start = simplified(from, goals)
  cost = key_of(start).size + effort_per_layout
  give_up_at = effort / 2
  var nodes: List<Node> = [Node { step: none, depth: 0 }], seen = Set.of([key_of(start)])
  var queue = Heap<(Int, Size)>.of([(0, 0)], (a, b) => a < b)
  while queue.pop((a, b) => a < b) is some((_, at)) {
    var sketch = copy start
    for move in path_to(nodes, at) { sketch.make(move) }
    if distance(sketch, goals) == 0 { return sketch.moves }

    depth = nodes[at].depth + 1
    for move in sketch.possible_moves() {
      effort -= cost
      if effort < give_up_at { return none }
      sketch.make(move)
      if seen.add(key_of(sketch)) {
        queue.push((depth + 2 * distance(sketch, goals), nodes.size), (a, b) => a < b)
        nodes.push(Node { step: (at, move), depth })
      }

      sketch.undo(move)
    }
  }

  none
}

// Makes the wagons of later trains alike, so that layouts which differ only in those count as one.
fn simplified(from: Sketch, goals: [Goal]) -> Sketch {
  end = goals.map(goal => goal.turn_at(goal.size)).max() else panic("there's no goal")
  var sketch = Sketch { sidings: from.sidings, coupled: from.coupled, limit: from.limit }
  sketch.relabel(turn => if turn < end { turn } else { unwanted })
  sketch
}

fn key_of(sketch: Sketch) -> List<Turn> {
  var key = copy sketch.coupled
  for siding in sketch.sidings {
    key.push(unwanted - 1)  // No wagon has this turn.
    key.extend(siding.wagons)
  }

  key
}

fn path_to(nodes: [Node], last: Size) -> List<Move> {
  var moves = List<Move>(), at = last
  while nodes[at].step is some((earlier, move)) {
    moves.push(move)
    at = earlier
  }

  moves.reversed()
}

// A guess at the work that's left, which is 0 only when every train stands.
fn distance(sketch: Sketch, goals: [Goal]) -> Int {
  goals.sum(goal => {
    placed = sketch.placed(goal)
    in_front = sketch.sidings[goal.track].wagons.size - placed
    if placed == goal.size { return in_front }
    3 * (goal.size - placed) + in_front + wagons_in_the_way(sketch, goal.turn_at(placed))
  })
}

fn wagons_in_the_way(sketch: Sketch, wagon: Turn) -> Int {
  if sketch.coupled.find(wagon) is some(at) { return sketch.coupled.size - at - 1 }
  (track, behind) = sketch.find(wagon) else panic("a wanted wagon is nowhere in the sketch")
  sketch.sidings[track].wagons.size - behind
}
