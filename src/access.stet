// Who may do what. Everyone who has an account works at the same yard, and may read all of it.

// An admin has no job in the yard, and only adds and removes people. This is the first one's role,
// and each later one's is higher.
pub const admin_role = 1

pub type Job = dispatcher | foreman | crew

pub type Action =
  | record_yard
  | record_traffic
  | list_trains
  | make_plan
  | accept_plan
  | report_moves

pub table may(job: Job?, action: Action) -> Bool {
  some(:dispatcher) or some(:foreman) | :record_yard or :record_traffic or :make_plan => true
  some(:dispatcher)                   | :list_trains  => true
  some(:foreman)                      | :accept_plan  => true
  some(:crew) or some(:foreman)       | :report_moves => true
  _                                   | _             => false
}
