// The stored data, and the rules that every change to it has to follow.
import server/saved_state { Tx }
import server/store
import ./access { Job }

pub type State {
  pub jobs: store.Table<Text, Job> = store.Table(),  // by member id
}

pub State is store.Tables

pub const database = saved_state.Database<State>.new()

pub State is saved_state.Stored {
  keeps_members = true

  fn rules(before: State, after: State, edit tx: Tx) {
    State { jobs } = after  // A new field won't compile until it's listed here.

    by_admin = tx.role >= access.admin_role or jobs.all_changes(before.jobs, (_, _, _) => false)
    tx.guard_rule("only the admin gives out jobs", by_admin)
  }
}
