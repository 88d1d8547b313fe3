import random
import ./helpers { Day, Few, shift_of, uneven_day }
import ./yard { all_wagons }

fn inspections(shift: Shift) -> List<Inspection> {
  plan = shift.work?.plan else return []
  List.filled_by(plan.moves.size + 1, number => inspect(plan, number))
}

fn ready_names(shift: Shift) -> List<Name> {
  var names = List<Name>()
  for at, standing in shift.standings() {
    if standing.status is :ready { names.push(shift.trains[at].name) }
  }

  names
}

// `shown` is what each move of the plan should show, and `wagons` is what the yard should have.
// Both are edited by hand at each arrival and departure.
data Busy { shift: Shift, shown: List<Inspection> = [], wagons: List<Name> }

fn Busy.edit_track(edit self, name: Str, change: fn(edit List<Name>)) {
  work = @shift.work else return @shown.clear()
  for number in work.done..@shown.size {
    for edit track in @shown[number].tracks {
      if track.name == name { change(edit track.wagons) }
    }
  }
}

fn Busy.arrive(edit self, track: Str, wagon: Name) {
  before = copy @shift
  @shift.arrive(track, [wagon]) catch _ {
    expect @shift == before
    return
  }

  @wagons.push(wagon)
  @edit_track(track, wagons => wagons.insert(0, wagon))
}

fn Busy.depart(edit self, name: Name) {
  train = @shift.depart(name)
  @wagons.retain(wagon => not train.wagons.has(wagon))
  @edit_track(train.track, wagons => wagons.clear())
  work = @shift.work else return
  for number in work.done..@shown.size {
    @shown[number].ready_trains.retain(other => other != name)
  }
}

// Makes a plan, accepts it or reports a move, whichever comes next.
fn Busy.work(edit self, still_working: Bool) {
  match @shift.work {
    some(Work { stage: :proposed, .. }) => @shift.accept("p")
    some(Work { stage: :accepted, done, .. }) => @shift.report("p", done + 1, still_working)
    else => {
      @shift.propose("p", @shift.next_plan())
      @shown = inspections(@shift)
    }
  }
}

test "on a busy day, traffic shows from the last reported move on, and disturbs nothing else" (
  seed: u64,
  capacities: [Few; 5],
) {
  set_time_limit(120s)
  Day { yard, trains } = uneven_day(seed, capacities)
  var rng = random.new(seed)
  var day = Busy { shift: shift_of(yard, trains), wagons: all_wagons(yard.locomotive, yard.tracks) }
  wanted = trains.flat_map(train => train.wagons) + ["y", "z"]

  for _ in 0..60 {
    var ready = ready_names(day.shift)
    match rng.below(6) {
      0 => day.arrive("{rng.below(4)}", wanted[rng.below(wanted.size)])
      1 if not ready.is_empty() => day.depart(ready.remove(rng.below(ready.size)))
      else => day.work(still_working: rng.below(5) > 0)
    }

    expect ready.all(name => ready_names(day.shift).has(name))
    expect all_wagons(day.shift.yard.locomotive, day.shift.yard.tracks).sorted()
      == day.wagons.sorted()
    expect inspections(day.shift) == day.shown
    if day.shift.work is some(work) {
      expect day.shown[work.done].tracks == day.shift.yard.tracks
      expect Plan.from_stand_in(work.plan.stand_in()) == work.plan
    }
  }
}
