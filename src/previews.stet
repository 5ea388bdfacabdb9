// The routes that show what a change would do, without making it. A page may have 20 MB, so it's
// encoded inside `database.read`, which shares the core.
import error
import json { Json }
import server/http { Request, Response, Rest, SignedIn }
import server/verbs { Verbs }
import ./catalog { Catalog }
import ./queries { PreviewPaging, max_preview_paths, refuse_other_parameters }
import ./reach
import ./sources { MadeFrom }
import ./state { database }
import ./versions { FileId, broken_reference }

pub fn add_routes(edit router: http.Router<Text>) {
  router.read("GET /preview/update/*", update)
  router.read("GET /preview/withdrawal/:id", withdrawal)
}

data UpdatePreview is Json { follow: List<Text>, flagged: List<Text>, next: FileId? }

fn update(
  _: SignedIn<Text>,
  request: Request,
  path: Rest,
  sources_query: http.Later<MadeFrom>,
  paging_query: http.Later<PreviewPaging>,
) -> Response {
  refuse_other_parameters(
    request,
    ["made_from", "from", "limit"],
    "This preview's query only takes made_from, from and limit.",
  )
  named = sources_query.read().ids()
  paging = paging_query.read()
  database.read(request, state => {
    file = error.found(state.catalog.find(path.text))
    found = reach.of_update(state.catalog, file, named)
    page = page_of(found.follow + found.flagged, paging)
    flagged = Set.of(found.flagged)
    preview = UpdatePreview {
      follow: sorted_paths(state.catalog, page.ids.filter(id => not flagged.has(id))),
      flagged: sorted_paths(state.catalog, page.ids.filter(id => flagged.has(id))),
      next: page.next,
    }

    http.json_of(200, preview)
  })
}

data WithdrawalPreview is Json { blocked: List<Text>, next: FileId? }

fn withdrawal(_: SignedIn<Text>, request: Request, id: Str, paging: PreviewPaging) -> Response {
  database.read(request, state => {
    state.catalog.versions.check_exists(id)
    page = page_of(reach.of_withdrawal(state.catalog, id), paging)
    preview = WithdrawalPreview { blocked: sorted_paths(state.catalog, page.ids), next: page.next }
    http.json_of(200, preview)
  })
}

data Page { ids: List<FileId>, next: FileId? }

// Pages go by id, so a file that moves between two requests isn't missed.
fn page_of(ids: [FileId], paging: PreviewPaging) -> Page {
  claim result.ids.size <= paging.limit
  claim every id in result.ids { ids.has(id) and id >= paging.from }
  claim if result.next is not none { result.ids.size == paging.limit }

  // A file that's left out is on an earlier page or a later one.
  claim every id in ids {
    result.ids.has(id) or id < paging.from or (result.next is some(next) and id >= next)
  }

  var rest = ids.filter(id => id >= paging.from)
  rest.sort()
  Page { ids: rest.first_items(paging.limit), next: rest.get(paging.limit) }
}

fn sorted_paths(catalog: Catalog, ids: [FileId]) -> List<Text> {
  proved require ids.size <= max_preview_paths
  claim is_permutation(result, ids.map(id => catalog.files.row(id)?.path else ""))
  claim if ids.all(id => catalog.files.has(id)) { broken_reference never called }

  var paths: List<Text> = ids.map(id => catalog.get(id).path)
  paths.sort()
  paths
}
