// Accounts and passwords.
import server/scenarios { kill, start }
import ../main { with_server }
import ./helpers { add_account, download, log_in, open_site, try_login, upload }

with scenarios

test "the first account comes from the settings, and outlasts a crash" {
  with_server(() => {
    expect try_login("admin", "admin password").status() == 200
    kill()
    start([])
    expect try_login("admin", "admin password").status() == 200
    expect try_login("admin", "a wrong password").status() == 401
  })
}

test "only head office adds and removes accounts" {
  with_server(() => {
    head = log_in("admin")
    north = open_site(head, "north")
    expect add_account(north, "mole", "head-office").status() == 403
    expect add_account(head, "north", "south").status() == 409
    expect add_account(head, "ann", "North/1").status() == 400
    expect north.delete("/accounts/admin").status() == 403

    expect add_account(head, "ann", "head-office").status() == 201
    ann = log_in("ann")
    expect ann.delete("/accounts/admin").status() == 403
    expect ann.delete("/accounts/north").status() == 204
    expect north.post("/logout", "").status() == 401
    expect head.delete("/accounts/ann").status() == 204
    expect head.delete("/accounts/ann").status() == 404
  })
}

test "an account with an email address for a name can be removed" {
  with_server(() => {
    head = log_in("admin")
    expect add_account(head, "ann@example.com", "north").status() == 201
    expect head.delete("/accounts/ann@example.com").status() == 204
  })
}

test "a new password ends the old one and its sessions" {
  with_server(() => {
    north = open_site(log_in("admin"), "north")
    change = `{"old_password":"north password","new_password":"rye and caraway"}`
    expect north.post("/password", change).status() == 200
    expect north.post("/logout", "").status() == 401
    expect try_login("north", "north password").status() == 401
    expect try_login("north", "rye and caraway").status() == 200
  })
}

test "an account outlasts the one that added it, and a site's files outlast its accounts" {
  with_server(() => {
    head = log_in("admin")
    expect add_account(head, "hal", "head-office").status() == 201
    expect add_account(log_in("hal"), "wes", "west").status() == 201
    expect head.delete("/accounts/hal").status() == 204
    expect upload(log_in("wes"), "west/sign", "Open at 7").status() == 201

    expect head.delete("/accounts/wes").status() == 204
    expect download(head, "west/sign") == "Open at 7"
    expect upload(open_site(head, "west"), "west/sign", "Open at 8").status() == 200
    expect download(head, "west/sign") == "Open at 8"
  })
}

test "accounts can't be listed" {
  with_server(() => { expect log_in("admin").get("/accounts").status() == 405 })
}
