// The built server answers a preview's fullest page, which is 10,000 of the longest paths.
import exec
import json { Json }
import settings
import tasks
import web

data Login is Json { name: Text, password: Text }
data Session is Json { token: Text }
data FromTo is Json { from: Text, to: Text }
data Stored is Json { version: Text }
data Preview is Json { follow: List<Text> = [], blocked: List<Text> = [], next: Text? }

const fullest_page = 10_000
const longest_path = 1024

const admin = Login { name: "admin", password: "a long password" }

// Starts the server, and waits until it says that it's ready.
fn start() -> exec.Child {
  program = settings.program("PROGRAM") else panic("PROGRAM isn't set")
  env: List<exec.Variable> = [
    exec.Variable { name: "ADMIN_NAME", value: admin.name },
    exec.Variable { name: "ADMIN_PASSWORD", value: admin.password },
  ]

  options = exec.Start { output: :pipe, env, overrides: exec.any_environment() }
  :started(server) = exec.start(program, options) else panic("the server didn't start")
  if Exec.stream(server, :output)?.next() is none { panic("the server didn't start") }
  server
}

// In JSON, each of these quotes takes two bytes.
fn long_path(n: Int) -> Text { "head-office/{n.zero_pad(5)}".pad_end(longest_path, '"') }

fn preview(api: web.Client, path: Url) -> Preview {
  api.request(path, web.Request { max_body: 32 << 20 }).parse_json<Preview>()
}

fn main() {
  url = settings.url("URL") else panic("URL isn't set")
  var api = web.Client { site: web.site(url), timeout: 120s }
  server = start()
  api.auth = web.bearer_from_secret(api.post_json<Session>("/login", json.encode(admin)).token, url)

  upload = web.Request { method: "PUT", body: :bytes("text/plain", "v1") }
  version = api.request("/files/head-office/rye", upload).parse_json<Stored>().version
  _ = tasks.map_index(
    50,
    batch => for n in 0..fullest_page / 50 {
      paths = FromTo { from: "head-office/rye", to: long_path(n * 50 + batch) }
      _ = api.post_json<Stored>("/copy", json.encode(paths))
    },
  )

  update = preview(api, "/preview/update/head-office/rye")
  if update.follow != List.filled_by(fullest_page, long_path) or update.next is not none {
    panic("the preview of the update is wrong")
  }

  // A withdrawal's first page has the master too.
  move = FromTo { from: "head-office/rye", to: long_path(fullest_page) }
  _ = api.post_json<Stored>("/move", json.encode(move))
  withdrawal = preview(api, "/preview/withdrawal/{version}")
  if withdrawal.blocked.count(path => path.size == longest_path) != fullest_page
      or withdrawal.next is none {
    panic("the preview of the withdrawal is wrong")
  }

  if exec.stop(server, :term, 10s) is not :exited(0) { panic("the server didn't stop cleanly") }
}
