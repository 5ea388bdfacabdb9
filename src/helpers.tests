// Steps for the tests that run the real server, on a simulated network, disk and clock.
import json
import server/scenarios { Reply, TestClient, anonymous, as_user }

pub const server_settings: List<Text> = ["ADMIN_NAME=admin", "ADMIN_PASSWORD=admin password"]

pub fn try_login(name: Str, password: Str) -> Reply {
  anonymous().post("/login", json.object().put("name", name).put("password", password).finish())
}

pub fn log_in(name: Str) -> TestClient {
  as_user(name).with_login(try_login(name, "{name} password"))
}

pub fn add_account(by: TestClient, name: Str, site: Str) -> Reply {
  account = json.object().put("name", name).put("password", "{name} password").put("site", site)
  by.post("/accounts", account.finish())
}

// Returns a client who works at this site.
pub fn open_site(head_office: TestClient, site: Str) -> TestClient {
  expect add_account(head_office, site, site).status() == 201
  log_in(site)
}

pub fn upload(by: TestClient, path: Str, text: Str) -> Reply {
  by.put("/files/{path}", text, :text)
}

// Returns a file's text, or else the code of the error.
pub fn download(by: TestClient, path: Str) -> Text {
  reply = by.get("/files/{path}")
  if reply.status() == 200 { reply.body } else { reply.text_at("error") }
}
