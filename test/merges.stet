// A master has the most versions, and each names the most sources. On the built server, a page of
// its copies has to be found without walking all of those for each one. Its last version has to
// be deleted in time, and then the whole file.
import exec
import json { Json }
import settings
import tasks
import web

data Login is Json { name: Text, password: Text }
data Session is Json { token: Text }
data FromTo is Json { from: Text, to: Text }
data Stored is Json { version: Text }
data FilePage is Json { files: List<Stored> }

const most_versions = 10_000
const most_sources = 10

const admin = Login { name: "admin", password: "a long password" }

// Starts the server, and waits until it says that it's ready.
fn start() -> exec.Child {
  program = settings.program("PROGRAM") else panic("PROGRAM isn't set")
  env: List<exec.Variable> = [
    exec.Variable { name: "ADMIN_NAME", value: admin.name },
    exec.Variable { name: "ADMIN_PASSWORD", value: admin.password },
  ]

  options = exec.Start { output: :pipe, env, overrides: exec.any_environment() }
  :started(server) = exec.start(program, options) else panic("the server didn't start")
  if Exec.stream(server, :output)?.next() is none { panic("the server didn't start") }
  server
}

fn upload(api: web.Client, name: Str, bytes: [u8]) -> Text {
  request = web.Request { method: "PUT", body: :bytes("application/octet-stream", bytes) }
  api.request("/files/head-office/{name}", request).parse_json<Stored>().version
}

fn merge(api: web.Client, text: Str, sources: [Text]) -> Text {
  request = web.Request { method: "PUT", body: :bytes("text/plain", text) }
  api.request(
    "/files/head-office/merged?made_from={sources.join(",")}",
    request,
  ).parse_json<Stored>().version
}

fn make_copy(api: web.Client, from: Str, to: Str) {
  paths = FromTo { from: "head-office/{from}", to: "head-office/{to}" }
  _ = api.post_json<Stored>("/copy", json.encode(paths))
}

fn delete(api: web.Client, path: Url) -> Int {
  api.send(path, web.Request { method: "DELETE" }).status() else panic("there was no answer")
}

fn main() {
  url = settings.url("URL") else panic("URL isn't set")
  var api = web.Client { site: web.site(url), timeout: 120s }
  server = start()
  api.auth = web.bearer_from_secret(api.post_json<Session>("/login", json.encode(admin)).token, url)

  unrelated = upload(api, "merged", "unrelated")
  first = List.filled_by(most_sources, n => upload(api, "merged", "first {n}"))
  var latest = copy first
  for round in 2..most_versions / most_sources {
    latest = tasks.map_index(most_sources, n => merge(api, "{round} {n}", latest))
  }

  last = merge(api, "last", latest)
  for n in 0..200 { make_copy(api, "merged", "merged-{n}") }
  for (version, expected) in [(unrelated, 0), (first[0], 200)] {
    if merge(api, "last", first) != last { panic("the same bytes made another version") }
    _ = api.post_json<json.RawJson>("/versions/{version}/withdraw", `{"reason":"nuts"}`)
    page = api.get_json<FilePage>("/files?prefix=head-office/merged-&only=blocked&limit=200")
    if page.files.size != expected { panic("the wrong copies of a merge are blocked") }
  }

  if delete(api, "/versions/{unrelated}") != 204 { panic("an unused version wasn't deleted") }
  _ = upload(api, "merged", "corrected")
  if delete(api, "/versions/{latest[0]}") != 409 { panic("a source was deleted") }
  if delete(api, "/versions/{last}") != 204 { panic("a blocked merge wasn't deleted") }
  for n in 0..200 { _ = delete(api, "/files/head-office/merged-{n}") }
  if delete(api, "/files/head-office/merged") != 204 { panic("the master wasn't deleted") }

  if exec.stop(server, :term, 10s) is not :exited(0) { panic("the server didn't stop cleanly") }
}
