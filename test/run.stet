// Runs the built server with the largest file, the most generations and versions, and a large chain
// of shops, and kills it to see that they're really on the disk.
import exec
import json { Json }
import settings
import tasks
import web

data Login is Json { name: Text, password: Text }
data Session is Json { token: Text }
data FromTo is Json { from: Text, to: Text }
data Stored is Json { version: Text }
data UpdatePreview is Json { follow: List<Text>, flagged: List<Text> }
data WithdrawalPreview is Json { blocked: List<Text> }

const largest_file = 100 << 20
const generations = 100
const most_versions = 10_000
const shops = 5000

const admin = Login { name: "admin", password: "a long password" }

// Starts the server, and waits until it says that it's ready.
fn start() -> exec.Child {
  program = settings.program("PROGRAM") else panic("PROGRAM isn't set")
  env: List<exec.Variable> = [
    exec.Variable { name: "ADMIN_NAME", value: admin.name },
    exec.Variable { name: "ADMIN_PASSWORD", value: admin.password },
  ]

  options = exec.Start { output: :pipe, env, overrides: exec.any_environment() }
  :started(server) = exec.start(program, options) else panic("the server didn't start")
  if Exec.stream(server, :output)?.next() is none { panic("the server didn't start") }
  server
}

fn upload(api: web.Client, name: Str, bytes: [u8]) -> Text {
  request = web.Request { method: "PUT", body: :bytes("application/octet-stream", bytes) }
  api.request("/files/head-office/{name}", request).parse_json<Stored>().version
}

fn download(api: web.Client, name: Str) -> List<u8> {
  api.request("/files/head-office/{name}", web.Request { max_body: largest_file }).body
}

fn make_copy(api: web.Client, from: Str, to: Str) {
  paths = FromTo { from: "head-office/{from}", to: "head-office/{to}" }
  _ = api.post_json<Stored>("/copy", json.encode(paths))
}

fn delete(api: web.Client, name: Str) {
  _ = api.request("/files/head-office/{name}", web.Request { method: "DELETE" })
}

fn is_full(api: web.Client, name: Str, text: Str) -> Bool {
  request = web.Request { method: "PUT", body: :bytes("text/plain", text) }
  api.send("/files/head-office/{name}", request) is :response(reply)
    and reply.status == 409
    and reply.body.contains("too_many_versions")
}

// Deleting one version makes room for one more. The rest are all deleted with their file, in one
// change, which has to fit in that change's time.
fn fill_and_delete(api: web.Client) {
  _ = upload(api, "busy", "0 0")
  second = upload(api, "busy", "0 1")

  // Uploading those two again makes no new version.
  _ = tasks.map_index(
    20,
    batch => for n in 0..most_versions / 20 { _ = upload(api, "busy", "{batch} {n}") },
  )
  if not is_full(api, "busy", "more") { panic("a file took too many versions") }
  _ = api.request("/versions/{second}", web.Request { method: "DELETE" })
  _ = upload(api, "busy", "more")
  if not is_full(api, "busy", "yet more") { panic("a deletion made too much room") }
  if api.send("/preview/update/head-office/busy", web.Request {}).status() != 409 {
    panic("a file has room for too many versions")
  }

  delete(api, "busy")
}

// So does finding and remembering the blocked ones, even in the longest chain of edits.
fn block_and_delete(api: web.Client) {
  unsafe = upload(api, "recalled", "nuts")
  make_copy(api, "recalled", "chain")
  _ = tasks.map_index(
    20,
    batch => for n in 0..most_versions / 20 { _ = upload(api, "chain", "{batch} {n}") },
  )
  _ = api.post_json<json.RawJson>("/versions/{unsafe}/withdraw", `{"reason":"nuts"}`)
  _ = upload(api, "recalled", "seeds")
  delete(api, "chain")

  make_copy(api, "recalled", "chain")
  saved = web.Request { method: "PUT", body: :bytes("text/plain", "19 499") }
  if api.send("/files/head-office/chain", saved).status() != 403 {
    panic("a blocked edit came back")
  }

  for name in ["chain", "recalled"] { delete(api, name) }
}

fn main() {
  url = settings.url("URL") else panic("URL isn't set")
  var api = web.Client { site: web.site(url), timeout: 120s }, server = start()
  api.auth = web.bearer_from_secret(api.post_json<Session>("/login", json.encode(admin)).token, url)

  first = upload(api, "card-0", "v1")
  for n in 1..=generations { make_copy(api, "card-{n - 1}", "card-{n}") }
  _ = tasks.map_index(
    20,
    batch => for n in 0..shops / 20 { make_copy(api, "card-1", "shop-{batch}-{n}") },
  )
  _ = upload(api, "card-{generations}", "edited")

  update = api.get_json<UpdatePreview>("/preview/update/head-office/card-0")
  if update.follow.size != shops + generations - 1 or update.flagged.size != 1 {
    panic("the preview of the update is wrong")
  }

  fill_and_delete(api)
  block_and_delete(api)
  poster = List.filled_by(largest_file, at => u8(at % 251))
  _ = upload(api, "card-0", poster)
  _ = api.post_json<json.RawJson>("/versions/{first}/withdraw", `{"reason":"nuts"}`)

  _ = exec.stop(server, :kill, 0s)
  server = start()
  if download(api, "card-{generations - 1}") != poster { panic("the update didn't arrive whole") }
  blocked = api.get_json<WithdrawalPreview>("/preview/withdrawal/{first}").blocked
  if blocked != ["head-office/card-{generations}"] { panic("the wrong files are blocked") }
  status = api.send("/files/head-office/card-{generations}", web.Request {}).status()
  if status != 403 { panic("a blocked file wasn't refused") }

  if exec.stop(server, :term, 10s) is not :exited(0) { panic("the server didn't stop cleanly") }
}
