// Steps for the tests that run the real server, on a simulated network, disk and clock.
import json
import server/scenarios { Reply, TestClient, anonymous, as_user, kill, start }

pub const server_settings: List<Text> = ["ADMIN_NAME=admin", "ADMIN_PASSWORD=admin password"]

pub fn try_login(name: Str, password: Str) -> Reply {
  anonymous().post("/login", json.object().put("name", name).put("password", password).finish())
}

pub fn log_in(name: Str) -> TestClient {
  as_user(name).with_login(try_login(name, "{name} password"))
}

pub fn add_account(by: TestClient, name: Str, site: Str) -> Reply {
  account = json.object().put("name", name).put("password", "{name} password").put("site", site)
  by.post("/accounts", account.finish())
}

// Returns a client who works at this site.
pub fn open_site(head_office: TestClient, site: Str) -> TestClient {
  expect add_account(head_office, site, site).status() == 201
  log_in(site)
}

// An error's code, and the status that it has to come with.
pub table Refusal | status: Int {
  blocked         | 403
  other_site      | 403
  over_quota      | 403
  not_found       | 404
  bad_source      | 409
  exists          | 409
  has_copies      | 409
  in_use          | 409
  changed         | 412
  too_many_files  | 507
}

// Returns none unless the reply has both the status and the code of one of those.
pub fn refusal_of(reply: Reply) -> Refusal? {
  Refusal.all.first_where(it => reply.status() == it.status and reply.text_at("error") == it.name)
}

pub fn upload(by: TestClient, path: Str, text: Str) -> Reply {
  by.put("/files/{path}", text, :text)
}

// Returns a file's text, or else the code of the refusal.
pub fn download(by: TestClient, path: Str) -> Text {
  reply = by.get("/files/{path}")
  if refusal_of(reply) is some(refusal) { return refusal.name }
  expect reply.status() == 200
  reply.body
}

pub fn copy_file(by: TestClient, from: Str, to: Str) -> Reply {
  by.post("/copy", json.object().put("from", from).put("to", to).finish())
}

pub fn move_file(by: TestClient, from: Str, to: Str) -> Reply {
  by.post("/move", json.object().put("from", from).put("to", to).finish())
}

pub fn withdraw(by: TestClient, version: Str, reason: Str = "undeclared nuts") -> Reply {
  by.post("/versions/{version}/withdraw", json.object().put("reason", reason).finish())
}

// Uploads bytes that have to be accepted, and returns their version.
pub fn save(by: TestClient, path: Str, text: Str) -> Text {
  upload(by, path, text).text_at("version")
}

pub fn upload_from(by: TestClient, path: Str, text: Str, made_from: [Text]) -> Reply {
  upload(by, "{path}?made_from={made_from.join(",")}", text)
}

pub fn save_from(by: TestClient, path: Str, text: Str, made_from: [Text]) -> Text {
  upload_from(by, path, text, made_from).text_at("version")
}

pub fn delete_version(by: TestClient, id: Str) -> Reply { by.delete("/versions/{id}") }

// The versions that were made in a file, newest first.
pub fn history_of(by: TestClient, path: Str) -> List<Text> {
  versions_in(by.get("/history/{path}"))
}

// The ids on a page of a history.
pub fn versions_in(page: Reply) -> List<Text> {
  List.filled_by(page.int_at("versions.size"), n => page.text_at("versions.{n}.id"))
}

// The path of the copy that a file is flagged by.
pub fn flagged_by(by: TestClient, path: Str) -> Text? {
  reply = by.get("/info/{path}")
  if reply.json_at("flagged_by") == "null" { none } else { reply.text_at("flagged_by.path") }
}

// The paths on a page of files.
pub fn paths_in(page: Reply) -> Text {
  List.filled_by(page.int_at("files.size"), n => page.text_at("files.{n}.path")).join(" ")
}

// Returns one field of what the server says about a file.
pub fn info(by: TestClient, path: Str, field: Str) -> Text { by.get("/info/{path}").text_at(field) }

pub type Damage = cut_short | changed | removed

// Stops the server, damages each stored upload that starts with this text, and starts it again.
pub fn damage(text: Str, how: Damage) {
  kill()
  scenarios.main_host().edit_disk(disk => {
    for path in disk.files.keys().filter(it => it.contains("/blobs/")) {
      if not disk.files[path].starts_with(text) { continue }
      match how {
        :cut_short => disk.files[path].truncate(4)
        :changed => disk.files[path][0] ^= 1
        :removed => disk.files.retain((other, _) => other != path)
      }
    }
  })

  start([])
}

pub data Bakery { head: TestClient, north: TestClient, south: TestClient, shop: TestClient }

// The usual choices of who has a copy. The regions copy head office's card, and the shop north's.
pub const chain: [Str] = ["north", "shop"]
pub const regions: [Str] = ["north", "south"]

// Head office has a card with this name and text, and the sites in `copied_by` have copied it.
pub fn open_bakery(name: Str = "rye", text: Str = "v1", copied_by: [Str] = chain) -> Bakery {
  head = log_in("admin")
  (north, south, shop) =
    (open_site(head, "north"), open_site(head, "south"), open_site(head, "shop"))
  expect upload(head, "head-office/{name}", text).status() == 201
  for site in copied_by {
    (by, parent) = match site {
      "north" => (north, "head-office")
      "south" => (south, "head-office")
      "shop" => (shop, "north")
      else => panic("the bakery has no such site")
    }

    expect copy_file(by, "{parent}/{name}", "{site}/{name}").status() == 201
  }

  Bakery { head, north, south, shop }
}

// What head office's card with this name says, and then each of these sites'.
pub fn cards(by: TestClient, name: Str = "rye", sites: [Str] = chain) -> Text {
  (["head-office"] + sites).map(site => download(by, "{site}/{name}")).join(" | ")
}

// Which sites have a flagged card, of head office and `chain`.
pub fn flagged(by: TestClient) -> Text {
  (["head-office"] + chain).filter(site => flagged_by(by, "{site}/rye") is not none).join(" ")
}
