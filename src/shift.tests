// The tests of the parts in shift/ use these helpers too.
import random
import ./helpers { shift_of, train, yard_of }

fn Shift.plan_as(edit self, id: Str) { @propose(id, @next_plan()) }
fn Shift.statuses(self) -> List<Status> { @standings().map(standing => standing.status) }

fn with_plan(yard: Yard, trains: [Train]) -> Shift {
  var shift = shift_of(yard, trains)
  shift.plan_as("p")
  shift
}

fn stopped_after(last_move: Size, yard: Yard, trains: [Train]) -> Shift {
  var shift = with_plan(yard, trains)
  shift.accept("p")
  shift.report("p", last_move, false)
  shift
}

// Plan "p" has four moves. The first two assemble "a", and the last two "b".
fn proposed() -> Shift {
  with_plan(yard_of(1, [(3, "abc"), (1, ""), (1, "")]), [train(1, "a"), train(2, "b")])
}

fn accepted() -> Shift {
  var shift = proposed()
  shift.accept("p")
  shift
}

// Five trains compete for four tracks and a few wagons. "x" and "y" haven't arrived yet.
fn rival_day(edit rng: random.Rng) -> Shift {
  yard = yard_of(1 + rng.below(3), [(3, "ab"), (3, ""), (3, "c"), (3, "")])
  var trains = List<Train>(), letters = copy "abcxy".bytes
  for at in 0..5 {
    rng.shuffle(edit letters)
    wanted = train(rng.below(4), letters[..1 + rng.below(2)].utf8_lossy())
    trains.push(Train { ..wanted, name: "T{at}" })
  }

  shift_of(yard, trains)
}

// Tries one thing that may happen in a day. A refusal is as good a step as any.
fn Shift.take_step(edit self, edit rng: random.Rng) {
  (track, wagon) = (Name("{rng.below(4)}"), Name(["x", "y", "z"][rng.below(3)]))
  {
    match rng.below(8) {
      0 => @plan_as("p")
      1 | 2 => @propose("p", @next_plan([track]))
      3 | 4 => {
        @accept("p")
        @report("p", min(1 + rng.below(3), @work_named("p").plan.moves.size), still_working: false)
      }
      5 | 6 => @arrive(track, [wagon])
      else => _ = @depart("T{rng.below(5)}")
    }
  } catch _ {}
}

test "nothing is replaced under a crew, until it reports" {
  var shift = accepted()
  expect shift.record_yard(Yard.empty(), 1) fails :crew_at_work
  expect shift.list_trains([]) fails :crew_at_work
  expect shift.plan_as("q") fails :crew_at_work

  shift.report("p", 0, false)
  expect shift.yard == proposed().yard
  shift.plan_as("q")
}

test "a yard that was read before the crew's report can't undo it" {
  var shift = accepted()
  shift.report("p", 2, false)
  expect shift.record_yard(proposed().yard, 1) fails :yard_changed
}
