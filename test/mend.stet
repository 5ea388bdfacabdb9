// Mends the largest file on the built server, and downloads a card while it's uploaded over and
// over. A scene never frees stored bytes between a download's finding and opening them, but this
// does.
import exec
import io
import json { Json }
import settings
import tasks
import web

data Session is Json { token: Text }
data Stored is Json { version: Text }

const largest_file = 100 << 20
const blobs: Path = "data/blobs"

// Starts the server, and waits until it says that it's ready.
fn start() -> exec.Child {
  program = settings.program("PROGRAM") else panic("PROGRAM isn't set")
  env: List<exec.Variable> = [
    exec.Variable { name: "ADMIN_NAME", value: "admin" },
    exec.Variable { name: "ADMIN_PASSWORD", value: "a long password" },
  ]

  options = exec.Start { output: :pipe, env, overrides: exec.any_environment() }
  :started(server) = exec.start(program, options) else panic("the server didn't start")
  if Exec.stream(server, :output)?.next() is none { panic("the server didn't start") }
  server
}

fn upload(api: web.Client, name: Str, bytes: [u8]) -> Text {
  request = web.Request { method: "PUT", body: :bytes("application/octet-stream", bytes) }
  api.request("/files/head-office/{name}", request).parse_json<Stored>().version
}

fn serves(api: web.Client, path: Url, bytes: [u8]) -> Bool {
  api.send(path, web.Request { max_body: largest_file }) is :response(reply)
    and reply.status == 200
    and reply.body == bytes
}

fn race(api: web.Client) {
  sign = "Open at 7"
  version = upload(api, "sign", sign)
  _ = tasks.map_index(
    12,
    i => for _ in 0..1000 {
      is_right = match i % 3 {
        0 => upload(api, "sign", sign) == version
        1 => serves(api, "/files/head-office/sign", sign)
        else => serves(api, "/versions/{version}/content", sign)
      }

      if not is_right { panic("an upload of the same bytes disturbed a card") }
    },
  )
}

fn main() {
  url = settings.url("URL") else panic("URL isn't set")
  var api = web.Client { site: web.site(url), timeout: 120s }, server = start()
  login = `{"name":"admin","password":"a long password"}`
  api.auth = web.bearer_from_secret(api.post_json<Session>("/login", login).token, url)

  poster = List.filled_by(largest_file, at => u8(at % 251))
  version = upload(api, "poster", poster)
  _ = exec.stop(server, :term, 10s)
  for name in io.list_names(blobs).filter(it => it.size == 32) {
    io.save(blobs.inside(name) else panic("{name} isn't a path"), poster[..4])
  }

  server = start()
  if serves(api, "/files/head-office/poster", poster) { panic("the poster wasn't damaged") }
  if upload(api, "poster", poster) != version { panic("mending made another version") }
  _ = exec.stop(server, :kill, 0s)
  server = start()
  if not serves(api, "/files/head-office/poster", poster) { panic("the poster wasn't mended") }

  race(api)
  if exec.stop(server, :term, 10s) is not :exited(0) { panic("the server didn't stop cleanly") }
}
