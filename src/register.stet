// The register of arrivals and departures. Each entry comes from the change that it describes.
import json { Json }
import ./shift { Shift }
import ./trains { TrainWagons }
import ./yard { Name }

pub type Kind = arrival | departure

// `revision` is the yard's new one. Only a departure has a `train`.
pub data Entry is Json {
  revision: Int,
  time: Moment,
  kind: Kind,
  track: Name,
  wagons: TrainWagons,
  train: Name? = none,
}

pub fn arrive(edit shift: Shift, track: Name, wagons: TrainWagons, time: Moment) -> Entry {
  shift.arrive(track, wagons)
  Entry { revision: shift.revision, time, kind: :arrival, track, wagons }
}

pub fn depart(edit shift: Shift, name: Str, time: Moment) -> Entry {
  train = shift.depart(name)
  Entry {
    revision: shift.revision,
    time,
    kind: :departure,
    track: train.track,
    wagons: train.wagons,
    train: train.name,
  }
}

// Whether doing just what this entry says turns `before` into `after`.
pub fn Entry.accounts_for(self, before: Shift, after: Shift) -> Bool {
  // The rules and the routes share the two functions above, so this says what they have to write.
  claim if result {
    @revision == after.revision and every wagon: Name {
      change = after.yard.places_of(wagon) - before.yard.places_of(wagon)
      change == if @kind is :arrival { @wagons.count_of(wagon) } else { -@wagons.count_of(wagon) }
    }
  }

  claim if result and @kind is :departure {
    any at, train in before.trains {
      @train == some(train.name)
        and @track == train.track
        and @wagons == train.wagons
        and before.standings()[at].status is :ready
    }
  }

  var shift = copy before
  entry = match @train {
    some(train) => depart(edit shift, train, @time) catch _ { return false }
    none => arrive(edit shift, @track, @wagons, @time) catch _ { return false }
  }

  entry == self and shift == after
}
