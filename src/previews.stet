// The routes that show what a change would do, without making it.
import error
import json { Json }
import server/http { Request, Rest, SignedIn }
import server/verbs { Verbs }
import ./catalog { Catalog }
import ./reach
import ./state { database }
import ./versions { FileId, broken_reference }

// A master may have any number of copies, and a reply has to fit in a request's time and memory.
const max_paths = 10_000

pub fn add_routes(edit router: http.Router<Text>) {
  router.read("GET /preview/update/*", update)
  router.read("GET /preview/withdrawal/:id", withdrawal)
}

data UpdatePreview is Json { follow: List<Text>, flagged: List<Text> }

fn update(_: SignedIn<Text>, request: Request, path: Rest) -> UpdatePreview {
  database.read(request, state => {
    found = reach.of_update(state.catalog, error.found(state.catalog.find(path.text)))
    UpdatePreview {
      follow: sorted_paths(state.catalog, found.follow),
      flagged: sorted_paths(state.catalog, found.flagged),
    }
  })
}

data WithdrawalPreview is Json { blocked: List<Text> }

fn withdrawal(_: SignedIn<Text>, request: Request, id: Str) -> WithdrawalPreview {
  database.read(request, state => {
    state.catalog.versions.check_exists(id)
    original = state.catalog.versions.original_of(id)
    WithdrawalPreview {
      blocked: sorted_paths(state.catalog, reach.of_withdrawal(state.catalog, original)),
    }
  })
}

fn sorted_paths(files: Catalog, ids: [FileId]) -> List<Text> {
  proved require ids.size <= max_paths
  claim is_permutation(result, ids.map(id => files.files.row(id)?.path else ""))
  claim if ids.all(id => files.files.has(id)) { broken_reference never called }

  var paths: List<Text> = ids.map(id => files.get(id).path)
  paths.sort()
  paths
}
