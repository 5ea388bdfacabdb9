// The stored data, and the rules that every change to it has to follow.
import server/saved_state { Tx }
import server/store
import ./paths { Site }

pub type State {
  pub sites: store.Table<Text, Site> = store.Table(),  // where each account works, by its id
}

pub State is store.Tables

pub const database = saved_state.Database<State>.new()

pub State is saved_state.Stored {
  keeps_members = true

  fn rules(before: State, after: State, edit tx: Tx) {
    // A new table won't compile until it's listed here.
    State { sites } = after

    by_head_office = sites.all_changes(before.sites, (_, _, _) => tx.role >= head_office_role)
    tx.guard_rule("only head office says where an account works", by_head_office)
  }
}

// The role of head office's accounts. Those of other sites have role 0.
pub const head_office_role = 1
