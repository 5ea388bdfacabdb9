// Fills the built server's real quotas, of 100,000 versions and of 20 GiB, and sees that a copy can
// still be mended or go back to its parent's bytes, and that deleting a version makes room. It
// takes minutes, and 21 GiB of disk:
//
//     stet build && PROGRAM=tmp/main stet run slow/quota.stet
import exec
import io
import json { Json }
import settings
import tasks
import web

data Session is Json { token: Text }
data FileView is Json { status: Text, version: Text }

const url: Url = "http://127.0.0.1:8097"

fn start(data_folder: Path) -> exec.Child {
  program = settings.program("PROGRAM") else panic("PROGRAM isn't set")
  env: List<exec.Variable> = [
    exec.Variable { name: "ADMIN_NAME", value: "head-office" },
    exec.Variable { name: "ADMIN_PASSWORD", value: "a long password" },
    exec.Variable { name: "PORT", value: "8097" },
    exec.Variable { name: "DATA", value: data_folder.display() },
  ]

  options = exec.Start { output: :pipe, env, overrides: exec.any_environment() }
  :started(server) = exec.start(program, options) else panic("the server didn't start")
  if Exec.stream(server, :output)?.next() is none { panic("the server didn't start") }
  server
}

fn log_in(name: Str) -> web.Client {
  var api = web.Client { site: web.site(url), timeout: 120s }
  login = json.object().put("name", name).put("password", "a long password").finish()
  api.auth = web.bearer_from_secret(api.post_json<Session>("/login", login).token, url)
  api
}

fn upload(api: web.Client, site: Str, name: Str, bytes: [u8], status: Int) {
  request = web.Request { method: "PUT", body: :bytes("application/octet-stream", bytes) }
  answered = api.send("/files/{site}/{name}", request).status()
  if answered != status {
    panic("{site}/{name} got {answered else 0}, and not {status}")
  }
}

// `fill` has to use up the quota of a site that has stored one version, of four bytes.
fn try_full_site<E>(head: web.Client, site: Str, refusal: Int, fill: fn(web.Client) fails E) {
  account = json.object().put("name", site).put("password", "a long password").put("site", site)
  _ = head.post_json<json.RawJson>("/accounts", account.finish())
  api = log_in(site)
  paths = json.object().put("from", "head-office/rye").put("to", "{site}/rye")
  _ = api.post_json<FileView>("/copy", paths.finish())
  upload(api, site, "rye", "ours", 200)

  edited = api.get_json<FileView>("/info/{site}/rye").version
  fill(api)
  upload(api, site, "rye", "x", refusal)
  upload(api, site, "rye", "ours", 200)
  upload(api, site, "rye", "v1", 200)
  if api.get_json<FileView>("/info/{site}/rye").status != "following" {
    panic("{site}'s copy doesn't follow again")
  }

  _ = api.request("/versions/{edited}", web.Request { method: "DELETE" })
  upload(api, site, "rye", "mine", 200)
  upload(api, site, "rye", "x", refusal)
}

fn main() { io.with_temp_folder(folder => fill_quotas(start(folder))) }

fn fill_quotas(take server: exec.Child) {
  head = log_in("head-office")
  upload(head, "head-office", "rye", "v1", 201)

  try_full_site(head, "many", 507, api => {
    _ = tasks.map_index(
      41,
      file => for n in 0..99_999 / 41 {
        upload(api, "many", "{file}", "{n}", if n == 0 { 201 } else { 200 })
      },
    )
  })

  try_full_site(head, "large", 403, api => {
    poster = List.filled(80 << 20, u8(0))
    for n in 1..256 { upload(api, "large", "{n}", poster, 201) }
    upload(api, "large", "256", poster[4..], 201)
  })

  if exec.stop(server, :term, 60s) is not :exited(0) { panic("the server didn't stop cleanly") }
}
