// Who may do what. Anyone who's signed in may read and copy any file, but may change only the files
// in their own site's folder. The routes that are only for head office take a `Staff` caller.
import error
import server/saved_state { Tx }
import ./state { State }
import ./versions { FileId }

pub fn check_may_change(state: State, tx: Tx, path: Str) {
  if not state.is_own_path(tx.user_id, path) {
    fail error.forbidden("You can only change your own site's files.", code: "other_site")
  }
}

// Finds a file that this change's caller may change.
pub fn own_file(state: State, tx: Tx, path: Str) -> FileId {
  check_may_change(state, tx, path)
  error.found(state.catalog.find(path))
}
