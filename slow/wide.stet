// One shop fills its quota with copies of a master, at the longest paths. Head office can still
// preview a change to that master, and list the copies that are blocked, on the built server. It
// takes about a minute:
//
//     stet build && PROGRAM=tmp/main stet run slow/wide.stet
import exec
import io
import json { Json }
import settings
import tasks
import web

data Session is Json { token: Text }
data FromTo is Json { from: Text, to: Text }
data Stored is Json { version: Text }
data Preview is Json { follow: List<Text> = [], blocked: List<Text> = [], next: Text? }
data FilePage is Json { files: List<Stored>, next: Text? }

const url: Url = "http://127.0.0.1:8098"
const copies = 100_000
const password = "a long password"

fn start(data_folder: Path) -> exec.Child {
  program = settings.program("PROGRAM") else panic("PROGRAM isn't set")
  env: List<exec.Variable> = [
    exec.Variable { name: "ADMIN_NAME", value: "admin" },
    exec.Variable { name: "ADMIN_PASSWORD", value: password },
    exec.Variable { name: "PORT", value: "8098" },
    exec.Variable { name: "DATA", value: data_folder.display() },
  ]

  options = exec.Start { output: :pipe, env, overrides: exec.any_environment() }
  :started(server) = exec.start(program, options) else panic("the server didn't start")
  if Exec.stream(server, :output)?.next() is none { panic("the server didn't start") }
  server
}

fn log_in(name: Str) -> web.Client {
  var api = web.Client { site: web.site(url), timeout: 120s }
  login = json.object().put("name", name).put("password", password).finish()
  api.auth = web.bearer_from_secret(api.post_json<Session>("/login", login).token, url)
  api
}

fn count_listed(api: web.Client, path: Url) -> Int {
  var listed = 0, from = ""
  loop {
    reply = api.request("{path}?from={from}", web.Request { max_body: 32 << 20 })
    page = reply.parse_json<Preview>()
    listed += page.follow.size + page.blocked.size
    from = page.next else return listed
  }
}

fn blocked_page(api: web.Client, from: Str) -> FilePage {
  api.get_json<FilePage>("/files?prefix=shop/&only=blocked&limit=200&from={from}")
}

fn main() {
  io.with_temp_folder(folder => fill_and_preview(start(folder)))
}

fn fill_and_preview(take server: exec.Child) {
  head = log_in("admin")
  account = json.object().put("name", "shop").put("password", password).put("site", "shop")
  _ = head.post_json<json.RawJson>("/accounts", account.finish())
  upload = web.Request { method: "PUT", body: :bytes("text/plain", "v1") }
  version = head.request("/files/head-office/rye", upload).parse_json<Stored>().version

  shop = log_in("shop")
  name = "\"".repeat(1000)  // In JSON, each of these takes two bytes.
  _ = tasks.map_index(
    50,
    batch => for n in 0..copies / 50 {
      paths = FromTo { from: "head-office/rye", to: "shop/{batch}-{n}{name}" }
      _ = shop.post_json<Stored>("/copy", json.encode(paths))
    },
  )

  if count_listed(head, "/preview/update/head-office/rye") != copies {
    panic("the preview of the update is wrong")
  }

  if count_listed(head, "/preview/withdrawal/{version}") != copies + 1 {
    panic("the preview of the withdrawal is wrong")
  }

  var page = blocked_page(head, "")
  for _ in 1..copies / 5000 {
    if not page.files.is_empty() { panic("a file is listed that isn't blocked") }
    page = blocked_page(head, page.next else break)
  }

  if page.next is not none { panic("a page ended too early") }
  _ = head.post_json<json.RawJson>("/versions/{version}/withdraw", `{"reason":"nuts"}`)
  if blocked_page(head, "").files.size != 200 { panic("a page of blocked files isn't full") }

  if exec.stop(server, :term, 60s) is not :exited(0) { panic("the server didn't stop cleanly") }
}
