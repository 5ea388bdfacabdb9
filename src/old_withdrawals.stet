// Withdrawals that an earlier build stored in their versions, as `Version.old_withdrawal`. They
// block nothing there, so each is made again as the server starts.
import server/rules
import ./catalog { Catalog }
import ./state { database }
import ./versions { Card, VersionId, Versions, Withdrawal, Withdrawn }

// This has to come before any request.
pub fn carry_over() {
  for (version, withdrawal) in oldest_first(database.state().catalog.versions) {
    database.change(rules.no_caller(), (state, tx) => {
      tx.allow_when_full()
      state.catalog.withdraw(version, withdrawal)
    })
  }
}

// The order matters, since a second withdrawal of the same bytes keeps the first reason.
fn oldest_first(stored: Versions) -> List<(VersionId, Withdrawal)> {
  var found = List<(VersionId, Withdrawal)>()
  stored.for_each((id, version) => {
    if version.old_withdrawal is some(withdrawal) { found.push((id, withdrawal)) }
  })

  found.sorted_by(it => it.1.at)
}

// Whether an earlier build had already stored this withdrawal. `carry_over` has no caller, so
// `State.rules` lets such a one through without head office's role.
pub fn is_carried_over(catalog: Catalog, card: Card, withdrawn: Withdrawn) -> Bool {
  id = withdrawn.version else return false
  catalog.versions.has(id)
    and catalog.versions.get(id).old_withdrawal == some(withdrawn.withdrawal)
    and card == (catalog.family_of_version(id), catalog.versions.get(id).sha256())
}
