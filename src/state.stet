// The stored data, and the rules that every change to it has to follow.
import error
import server/saved_state { Tx }
import server/store
import ./access { Action, Job }
import ./register { Entry }
import ./shift { Shift }

pub type State {
  pub jobs: store.Table<Text, Job> = store.Table(),  // by member id
  pub shift: Shift = Shift.new(),
  pub register: store.Table<Int, Entry> = store.Table(),  // by revision
}

pub State is store.Tables

pub const database = saved_state.Database<State>.new()

fn State.allows(self, user_id: Str, action: Action) -> Bool {
  // The rules and the routes both call this, so only a claim would notice a mistake in it.
  claim result
    == (@jobs.row(user_id) is some(job) and match action {
      :record_yard | :record_traffic | :make_plan => job is :dispatcher | :foreman
      :list_trains => job is :dispatcher
      :accept_plan => job is :foreman
      :report_moves => job is :crew | :foreman
    })

  access.may(@jobs.get(user_id), action)
}

pub fn State.permit(self, user_id: Str, action: Action) {
  if not @allows(user_id, action) {
    fail error.forbidden("That isn't your job.", code: "not_your_job")
  }
}

pub State is saved_state.Stored {
  keeps_members = true

  fn rules(before: State, after: State, edit tx: Tx) {
    State { jobs, shift, register } = after  // A new field won't compile until it's listed here.

    // Keep at least one rule here. Without a `proved require` of its own, this function wouldn't
    // pass on those of the groups below for each route to prove.
    by_admin = tx.role >= access.admin_role or jobs.all_changes(before.jobs, (_, _, _) => false)
    kept_by_admin = tx.keeps_rule("only the admin gives out jobs", by_admin)
    proved require kept_by_admin

    new_entry = if before.register.has(shift.revision) {
      none
    } else {
      register.get(shift.revision)
    }

    rules_for_every_change(before, after, edit tx, is_traffic: new_entry is not none)
    if new_entry is some(entry) {
      rules_for_traffic(before, shift, entry, edit tx)
    } else {
      rules_for_yard(before, shift, edit tx)
      rules_for_plan(before, shift, edit tx)
      rules_for_trains(before, shift, edit tx)
    }
  }
}

fn rules_for_every_change(before: State, after: State, edit tx: Tx, is_traffic: Bool) {
  shift = after.shift
  only_grows = after.register.all_changes(
    before.register,
    (revision, was, _) => was is none and revision == shift.revision,
  )
  kept_register =
    tx.keeps_rule("the register only gains an entry for the present revision", only_grows)
  proved require kept_register

  // Shift's methods keep these two, but a route could put a whole other Shift in its place.
  is_revised = shift.revision > before.shift.revision
    or (shift.revision == before.shift.revision and shift.yard == before.shift.yard)
  kept_revision = tx.keeps_rule("the revision goes up whenever the yard changes", is_revised)
  proved require kept_revision

  is_plan_kept = keeps_crew_plan(before.shift, shift, is_traffic)
  kept_plan = tx.keeps_rule("a crew at work keeps its plan", is_plan_kept)
  proved require kept_plan
}

// An arrival or a departure may change the yard, the plan and the trains at once. So it's held to
// exactly what its entry says, in place of the rules for each of those.
fn rules_for_traffic(before: State, shift: Shift, entry: Entry, edit tx: Tx) {
  may_register = before.allows(tx.user_id, :record_traffic)
  kept_traffic = tx.keeps_rule("only a dispatcher or a foreman records traffic", may_register)
  proved require kept_traffic

  is_true = entry.time == tx.now and entry.accounts_for(before.shift, shift)
  kept_entry = tx.keeps_rule("an entry says just what was changed, and when", is_true)
  proved require kept_entry
}

fn rules_for_yard(before: State, shift: Shift, edit tx: Tx) {
  // With no entry, only recording the yard can add or lose a wagon, and that leaves no plan. This
  // is only proved, as `is_rearranged` can't run. So it needs the exception that `keeps_rule` makes
  // for tests that break rules on purpose. package.stet lets no route skip a proof.
  if not tx.skips_proof {
    proved require shift.work is none or shift.yard.is_rearranged(before.shift.yard)
  }

  yard_action: Action = if before.shift.is_crew_at_work() { :report_moves } else { :record_yard }
  is_same_yard = shift.yard == before.shift.yard and shift.revision == before.shift.revision
  may_change_yard = is_same_yard or before.allows(tx.user_id, yard_action)
  kept_yard = tx.keeps_rule("the yard is changed only by those whose job it is", may_change_yard)
  proved require kept_yard
}

fn rules_for_plan(before: State, shift: Shift, edit tx: Tx) {
  is_work_changed = shift.work != before.shift.work
  has_been_accepted = shift.work is some(work) and work.stage is not :proposed
  may_propose = not is_work_changed or has_been_accepted or before.allows(tx.user_id, :make_plan)
  kept_proposing =
    tx.keeps_rule("only a dispatcher or a foreman makes or drops a plan", may_propose)
  proved require kept_proposing

  // With no crew at work, nothing but an acceptance can lead to another accepted plan.
  is_newly_accepted = is_work_changed and has_been_accepted and not before.shift.is_crew_at_work()
  may_accept = not is_newly_accepted or before.allows(tx.user_id, :accept_plan)
  kept_accepting = tx.keeps_rule("only a foreman accepts a plan", may_accept)
  proved require kept_accepting

  is_reported = before.shift.is_crew_at_work() and shift != before.shift
  may_report = not is_reported or before.allows(tx.user_id, :report_moves)
  kept_reporting = tx.keeps_rule("only the crew or a foreman reports moves", may_report)
  proved require kept_reporting
}

fn rules_for_trains(before: State, shift: Shift, edit tx: Tx) {
  may_change_trains = shift.trains == before.shift.trains or before.allows(tx.user_id, :list_trains)
  kept_trains = tx.keeps_rule("only a dispatcher lists the trains", may_change_trains)
  proved require kept_trains
}

// Only traffic may bring the plan's trains up to date.
fn keeps_crew_plan(before: Shift, after: Shift, is_traffic: Bool) -> Bool {
  was = before.work else return true
  if was.stage is not :accepted { return true }
  work = after.work else return false
  work.continues(was) and work.stage is not :proposed and (is_traffic or work.plan == was.plan)
}
