// The routes that list, describe, download, delete and withdraw versions.
import error
import json { Json }
import server/http { Request, Response, Rest, SignedIn, Staff }
import server/verbs { Verbs }
import ./access
import ./downloads
import ./queries { ListPaging }
import ./state { database }
import ./versions { Withdrawal }
import ./views { VersionView }

pub fn add_routes(edit router: http.Router<Text>) {
  router.read("GET /history/*", list)
  router.read("GET /versions/:id", describe)
  router.stream("GET /versions/:id/content", download)
  router.write("POST /versions/:id/withdraw", withdraw)

  // Finding out whether it's blocked may walk all that it's descended from.
  router.with(http.Options { cpu: 5s }, group => group.write("DELETE /versions/:id", delete))
}

data VersionPage { versions: List<VersionView>, next: Text? }
VersionPage is Json { writes_null = true }

fn list(_: SignedIn<Text>, request: Request, path: Rest, paging: ListPaging) -> VersionPage {
  database.read(request, state => {
    file = error.found(state.catalog.find(path.text))
    page = state.catalog.versions.page_made_in(file, paging.from, paging.limit)
    VersionPage { versions: views.history(state.catalog, file, page.items), next: page.next }
  })
}

fn describe(_: SignedIn<Text>, request: Request, id: Str) -> VersionView {
  database.read(request, state => {
    state.catalog.versions.check_exists(id)
    views.version(state.catalog, id)
  })
}

fn download(_: SignedIn<Text>, edit out: http.Stream, id: Str, request: Request) {
  downloads.send(request, edit out, catalog => {
    catalog.versions.check_exists(id)
    (catalog.version_content(id), catalog.get(catalog.versions.get(id).made_in).path)
  })
}

fn delete(caller: SignedIn<Text>, request: Request, id: Str) -> Response {
  database.write(request, caller, (state, tx) => {
    state.catalog.versions.check_exists(id)
    file = state.catalog.get(state.catalog.versions.get(id).made_in)
    access.check_may_change(state, tx, file.path)
    tx.allow_when_full()  // It frees a version, and at most saves its hash.
    state.catalog.remove_version(id)
    http.empty(204)
  })
}

type Reason = Text where not it.is_blank() and it.size <= 2000, "must have 1 to 2,000 bytes"
data Why is Json { reason: Reason }

fn withdraw(caller: Staff<Text>, request: Request, id: Str, why: Why) -> Response {
  database.write(request, caller, (state, tx) => {
    tx.allow_when_full()  // A full disk mustn't keep an unsafe recipe in use.
    state.catalog.versions.check_exists(id)

    // Any version with these bytes would block the same files. This only decides which one
    // `blocked_by` names, which for a repeat is the file's first with those bytes.
    original = state.catalog.versions.original_of(id)
    state.catalog.withdraw(original, Withdrawal { reason: why.reason, at: tx.now })
    http.json_of(200, views.version(state.catalog, id))
  })
}
