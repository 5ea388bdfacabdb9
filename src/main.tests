// These tests run the real server on a simulated network, disk and clock.
import server/scenarios { anonymous, kill, start }
import ./helpers { add_account, download, upload, log_in, open_site, server_settings, try_login }

with scenarios

fn with_server(scene: fn()) { scenarios.run(main, settings: server_settings, scene) }

test "the first account comes from the settings, and outlasts a crash" {
  with_server(() => {
    expect try_login("admin", "admin password").status() == 200
    kill()
    start([])
    expect try_login("admin", "admin password").status() == 200
    expect try_login("admin", "a wrong password").status() == 401
  })
}

test "only head office adds and removes accounts" {
  with_server(() => {
    head = log_in("admin")
    north = open_site(head, "north")
    expect add_account(north, "mole", "head-office").status() == 403
    expect add_account(head, "north", "south").status() == 409
    expect add_account(head, "ann", "North/1").status() == 400
    expect north.delete("/accounts/admin").status() == 403

    expect add_account(head, "ann", "head-office").status() == 201
    ann = log_in("ann")
    expect ann.delete("/accounts/admin").status() == 403
    expect ann.delete("/accounts/north").status() == 204
    expect north.post("/logout", "").status() == 401
    expect head.delete("/accounts/ann").status() == 204
    expect head.delete("/accounts/ann").status() == 404
  })
}

test "an account with an email address for a name can be removed" {
  with_server(() => {
    head = log_in("admin")
    expect add_account(head, "ann@example.com", "north").status() == 201
    expect head.delete("/accounts/ann@example.com").status() == 204
  })
}

test "a new password ends the old one and its sessions" {
  with_server(() => {
    north = open_site(log_in("admin"), "north")
    change = `{"old_password":"north password","new_password":"rye and caraway"}`
    expect north.post("/password", change).status() == 200
    expect north.post("/logout", "").status() == 401
    expect try_login("north", "north password").status() == 401
    expect try_login("north", "rye and caraway").status() == 200
  })
}

test "a file is stored byte for byte, can be replaced, and outlasts a crash" {
  with_server(() => {
    head = log_in("admin")
    north = open_site(head, "north")
    expect upload(head, "head-office/cards/rye", "").status() == 201
    expect download(north, "head-office/cards/rye") == ""

    picture: List<u8> = [0, 255, 13, 10, 128]
    expect head.call_with_bytes("PUT", "/files/head-office/cards/rye", picture).status() == 200
    kill()
    start([])
    expect north.get("/files/head-office/cards/rye").bytes() == picture
    expect download(north, "head-office/cards") == "not_found"
  })
}

test "a site writes only in its own folder, and a stranger can't read" {
  with_server(() => {
    head = log_in("admin")
    north = open_site(head, "north")
    expect upload(north, "north/rye", "ours").status() == 201
    expect upload(north, each("head-office/rye", "north-east/rye"), "x").status() == 403
    expect upload(head, "north/rye", "x").status() == 403
    expect upload(north, "north", "x").status() == 400
    expect anonymous().get("/files/north/rye").status() == 401
    expect download(head, "north/rye") == "ours"
  })
}
