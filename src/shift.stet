// The day's work at the yard, as one value. Its methods are the only ways to change it.
import server/store
import ./yard { Yard }

// `revision` goes up each time that the yard is recorded or changes.
pub type Shift { pub readonly yard: Yard = Yard.empty(), pub readonly revision: Int = 0 }

pub Shift is store.Row
pub Shift is Equal

pub fn Shift.new() -> Shift { Shift {} }

pub type Refusal = yard_changed

// Replaces the yard. `seen_revision` is the one that the caller started from, so that they can't
// undo a change that they haven't seen.
pub fn Shift.record_yard(edit self, take yard: Yard, seen_revision: Int) {
  claim if succeeds { seen_revision == old @revision and @yard == old yard }

  if seen_revision != @revision { fail Refusal.yard_changed }
  @yard = yard
  @revision += 1
}
