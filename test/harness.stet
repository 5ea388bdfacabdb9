// What the scripts in test/ and slow/ share: running the built server, and calling it as a site.
import exec
import json { Json }
import settings
import web

pub const largest_file = 100 << 20

const admin = "admin"
const password = "a long password"

pub type Server { url: Url, env: List<exec.Variable>, child: exec.Child }

// Starts the server on the port that `stet test --scripts` gives a script, with its data in data/.
// Without `adds_admin`, that has to have the first account already.
pub fn start(adds_admin: Bool = true) -> Server {
  url = settings.url("URL") else panic("URL isn't set")
  env = if adds_admin { admin_settings() } else { [] }
  Server { url, env, child: launch(env) }
}

// For a script that's run by hand, and so isn't given a port or an empty folder.
pub fn start_in(data_folder: Path, url: Url) -> Server {
  port = url.cut_last(':').1 else panic("the URL has no port")
  var env = admin_settings()
  env.push(exec.Variable { name: "PORT", value: port })
  env.push(exec.Variable { name: "DATA", value: data_folder.display() })
  Server { url, env, child: launch(env) }
}

fn admin_settings() -> List<exec.Variable> {
  [
    exec.Variable { name: "ADMIN_NAME", value: admin },
    exec.Variable { name: "ADMIN_PASSWORD", value: password },
  ]
}

// Waits until the server says that it's ready.
fn launch(env: List<exec.Variable>) -> exec.Child {
  program = settings.program("PROGRAM") else panic("PROGRAM isn't set")
  options = exec.Start { output: :pipe, env, overrides: exec.any_environment() }
  :started(child) = exec.start(program, options) else panic("the server didn't start")
  if Exec.stream(child, :output)?.next() is none { panic("the server didn't start") }
  child
}

pub fn Server.stop(self, time_limit: Duration = 10s) {
  if exec.stop(@child, :term, time_limit) is not :exited(0) {
    panic("the server didn't stop cleanly")
  }
}

pub fn Server.start_again(edit self) { @child = launch(@env) }

pub fn Server.kill_and_restart(edit self) {
  _ = exec.stop(@child, :kill, 0s)
  @start_again()
}

// An account that's signed in. Its methods take the names of files in its own site's folder.
pub data Site { name: Text, api: web.Client }

data Session is Json { token: Text }
pub data Stored is Json { version: Text }

fn Server.log_in(self, account: Str, site: Str) -> Site {
  var api = web.Client { site: web.site(@url), timeout: 120s }
  login = json.object().put("name", account).put("password", password).finish()
  api.auth = web.bearer_from_secret(api.post_json<Session>("/login", login).token, @url)
  Site { name: site, api }
}

pub fn Server.head_office(self) -> Site { @log_in(admin, "head-office") }

pub fn Server.open_site(self, name: Str) -> Site {
  account = json.object().put("name", name).put("password", password).put("site", name)
  _ = @head_office().api.post_json<json.RawJson>("/accounts", account.finish())
  @log_in(name, name)
}

pub fn upload_of(bytes: [u8]) -> web.Request {
  web.Request { method: "PUT", body: :bytes("application/octet-stream", bytes) }
}

// Uploads bytes that have to be accepted, and returns their version.
pub fn Site.upload(self, name: Str, bytes: [u8]) -> Text {
  @api.request("/files/{@name}/{name}", upload_of(bytes)).parse_json<Stored>().version
}

pub fn Site.try_upload(self, name: Str, bytes: [u8]) -> web.SendResult {
  @api.send("/files/{@name}/{name}", upload_of(bytes))
}

pub fn Site.download(self, name: Str) -> List<u8> {
  @api.request("/files/{@name}/{name}", web.Request { max_body: largest_file }).body
}

// Every script copies head office's files.
pub fn Site.copy_file(self, from: Str, to: Str) {
  paths = json.object().put("from", "head-office/{from}").put("to", "{@name}/{to}")
  _ = @api.post_json<Stored>("/copy", paths.finish())
}

pub fn Site.delete(self, name: Str) {
  if @try_delete("/files/{@name}/{name}") != 204 { panic("{name} wasn't deleted") }
}

pub fn Site.delete_version(self, id: Str) {
  if @try_delete("/versions/{id}") != 204 { panic("version {id} wasn't deleted") }
}

// Returns the status.
pub fn Site.try_delete(self, path: Url) -> Int {
  @api.send(path, web.Request { method: "DELETE" }).status() else panic("there was no answer")
}

pub fn Site.withdraw(self, version: Str, reason: Str = "nuts") {
  why = json.object().put("reason", reason)
  _ = @api.post_json<json.RawJson>("/versions/{version}/withdraw", why.finish())
}
