// Starts the built server on old-data/, which was written by a build that kept each withdrawal in
// its version. All of its files are head office's:
//
//     pie     a master that said "Pie", and then took north's bytes
//     north   a copy of it, edited to "Pie, pecans", which was withdrawn for "Nuts"
//     south   a copy of it, edited to "Pie, lemon"
//     other   another master, with north's bytes
import exec
import io
import json { Json }
import settings
import web

const old_data = embed "old-data/"
const data_folder: Path = "data"

data Session is Json { token: Text }
data Block is Json { reason: Text }
data FileRef is Json { path: Text }
data FileView is Json { version: Text, blocked_by: Block?, flagged_by: FileRef? }

fn start() -> exec.Child {
  program = settings.program("PROGRAM") else panic("PROGRAM isn't set")
  options = exec.Start { output: :pipe, overrides: exec.any_environment() }
  :started(server) = exec.start(program, options) else panic("the server didn't start")
  if Exec.stream(server, :output)?.next() is none { panic("the server didn't start") }
  server
}

fn describe(api: web.Client, name: Str) -> FileView {
  api.get_json<FileView>("/info/head-office/{name}")
}

fn check_blocks(api: web.Client) {
  if describe(api, "pie").blocked_by?.reason != some("Nuts") { panic("the master isn't blocked") }
  for (name, text) in [("south", "Pie, lemon"), ("other", "Pie, pecans")] {
    if api.request("/files/head-office/{name}", web.Request {}).body != text {
      panic("{name} isn't served")
    }
  }
}

// An edit that was stored then still knows which version it left.
fn check_rollback(api: web.Client) {
  if describe(api, "south").flagged_by is none { panic("a flag was lost") }
  upload = web.Request { method: "PUT", body: :bytes("text/plain", "Pie") }
  _ = api.request("/files/head-office/pie", upload)
  if describe(api, "south").flagged_by is not none { panic("a rollback didn't clear its flag") }
}

fn main() {
  io.make_folders("data/blobs")
  for (name, bytes) in old_data {
    io.save(data_folder.inside(name) else panic("{name} isn't a path"), bytes)
  }

  url = settings.url("URL") else panic("URL isn't set")
  var api = web.Client { site: web.site(url), timeout: 120s }, server = start()
  login = `{"name":"admin","password":"a long password"}`
  api.auth = web.bearer_from_secret(api.post_json<Session>("/login", login).token, url)
  check_blocks(api)

  north = describe(api, "north")
  if north.blocked_by is none { panic("the withdrawal was lost") }
  _ = api.post_json<json.RawJson>("/versions/{north.version}/withdraw", `{"reason":"Again"}`)
  _ = api.request("/files/head-office/north", web.Request { method: "DELETE" })

  _ = exec.stop(server, :kill, 0s)
  server = start()
  check_blocks(api)
  check_rollback(api)
  if exec.stop(server, :term, 10s) is not :exited(0) { panic("the server didn't stop cleanly") }
}
