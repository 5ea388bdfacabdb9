// The routes that read and change files.
import error
import json { Json }
import server/attachments
import server/http { Request, Response, Rest, SignedIn }
import server/rules
import server/verbs { Verbs }
import ./access
import ./catalog { Upload }
import ./downloads
import ./paths { FilePath, site_of }
import ./preconditions
import ./queries { refuse_other_parameters }
import ./sources { MadeFrom }
import ./state { database }
import ./views { FileView }

const max_file_bytes = 100 << 20

pub fn add_routes(edit router: http.Router<Text>) {
  router.read("GET /info/*", describe)
  router.write("POST /copy", make_copy)
  router.write("POST /move", move)
  router.stream("GET /files/*", download)

  // A file's versions may have 100,000 sources between them, and each has to leave an index.
  router.with(http.Options { cpu: 5s }, group => group.write("DELETE /files/*", delete))

  // An upload may have to walk all that its sources are descended from, a few times over.
  router.with(http.Options { max_body: max_file_bytes, stream_body: true, cpu: 1s }, group => {
    group.write_stream("PUT /files/*", upload)
  })
}

fn describe(_: SignedIn<Text>, request: Request, path: Rest) -> FileView {
  database.read(request, state => {
    views.file(state.catalog, error.found(state.catalog.find(path.text)))
  })
}

data FromTo is Json { from: FilePath, to: FilePath }

fn make_copy(caller: SignedIn<Text>, request: Request, paths: FromTo) -> Response {
  database.write(request, caller, (state, tx) => {
    access.check_may_change(state, tx, paths.to)
    parent = error.found(state.catalog.find(paths.from))
    id = tx.new_id()
    state.catalog.add_copy(id, paths.to, parent)
    http.json_of(201, views.file(state.catalog, id))
  })
}

fn move(caller: SignedIn<Text>, request: Request, paths: FromTo) -> Response {
  database.write(request, caller, (state, tx) => {
    id = access.own_file(state, tx, paths.from)
    access.check_may_change(state, tx, paths.to)
    state.catalog.move(id, paths.to)
    http.json_of(200, views.file(state.catalog, id))
  })
}

fn delete(caller: SignedIn<Text>, request: Request, path: Rest) -> Response {
  database.write(request, caller, (state, tx) => {
    id = access.own_file(state, tx, path.text)
    preconditions.check(request, state.catalog, path.text)
    tx.allow_when_full()  // It frees more than it adds, even if it saves blocked versions' hashes.
    state.catalog.remove(id)
    http.empty(204)
  })
}

fn download(_: SignedIn<Text>, edit out: http.Stream, path: Rest, request: Request) {
  downloads.send(request, edit out, catalog => {
    (catalog.file_content(error.found(catalog.find(path.text))), path.text)
  })
}

fn upload(
  caller: SignedIn<Text>,
  edit out: http.Stream,
  rest: Rest,
  query: http.Later<MadeFrom>,
  request: Request,
) {
  refuse_other_parameters(request, ["made_from"], "An upload's query only takes made_from.")
  named = query.read().ids()
  path = error.check_field("path", FilePath.of(rest.text), "must be a site and a file's name")
  attachments.receive(
    request,
    rules.caller(caller),
    database.upload_folder(),
    max_file_bytes,
    edit out,
    database,
    (state, tx) => {
      access.check_may_change(state, tx, path)
      site_of(path)
    },
    (state, tx, content) => {
      access.check_may_change(state, tx, path)
      preconditions.check(request, state.catalog, path)
      arrived = Upload { content, new_id: tx.new_id(), at: tx.now, named }
      if state.catalog.find(path) is some(id) {
        state.catalog.write(id, arrived)
        http.json_of(200, views.file(state.catalog, id))
      } else {
        id = tx.new_id()
        state.catalog.add_master(id, path, arrived)
        http.json_of(201, views.file(state.catalog, id))
      }
    },
  )
}
