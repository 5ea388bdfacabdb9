// These tests run the real server on a simulated network, disk and clock.
import json
import server/scenarios { Reply, TestClient, anonymous, as_user, kill, start }

with scenarios

fn with_server(scene: fn()) {
  scenarios.run(main, settings: ["ADMIN_NAME=admin", "ADMIN_PASSWORD=admin password"], scene)
}

fn try_login(name: Str, password: Str) -> Reply {
  anonymous().post("/login", json.object().put("name", name).put("password", password).finish())
}

test "the first account comes from the settings, and outlasts a crash" {
  with_server(() => {
    expect try_login("admin", "admin password").status() == 200
    kill()
    start([])
    expect try_login("admin", "admin password").status() == 200
    expect try_login("admin", "a wrong password").status() == 401
  })
}
