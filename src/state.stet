// The stored data, and the rules that every change to it has to follow.
import error
import server/saved_state { Tx }
import server/store
import ./access { Action, Job }
import ./shift { Shift }

pub type State {
  pub jobs: store.Table<Text, Job> = store.Table(),  // by member id
  pub shift: Shift = Shift.new(),
}

pub State is store.Tables

pub const database = saved_state.Database<State>.new()

fn State.allows(self, user_id: Str, action: Action) -> Bool {
  access.may(@jobs.get(user_id), action)
}

pub fn State.permit(self, user_id: Str, action: Action) {
  if not @allows(user_id, action) {
    fail error.forbidden("That isn't your job.", code: "not_your_job")
  }
}

pub State is saved_state.Stored {
  keeps_members = true

  fn rules(before: State, after: State, edit tx: Tx) {
    State { jobs, shift } = after  // A new field won't compile until it's listed here.

    by_admin = tx.role >= access.admin_role or jobs.all_changes(before.jobs, (_, _, _) => false)
    tx.guard_rule("only the admin gives out jobs", by_admin)

    yard_action: Action = if before.shift.is_crew_at_work() { :report_moves } else { :record_yard }
    may_change_yard = shift.yard == before.shift.yard or before.allows(tx.user_id, yard_action)
    tx.guard_rule("the yard is changed only by those whose job it is", may_change_yard)

    is_newly_accepted = accepted_id(shift) is some(id) and accepted_id(before.shift) != id
    may_accept = not is_newly_accepted or before.allows(tx.user_id, :accept_plan)
    tx.guard_rule("only a foreman accepts a plan", may_accept)

    may_change_trains =
      shift.trains == before.shift.trains or before.allows(tx.user_id, :list_trains)
    tx.guard_rule("only a dispatcher lists the trains", may_change_trains)
  }
}

// The latest plan's id, if it has ever been accepted.
fn accepted_id(shift: Shift) -> Text? {
  if shift.work is some(work) and work.stage is not :proposed { work.id } else { none }
}
